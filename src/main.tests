// These tests run the real main on a simulated machine.
import server/scenarios {
  CommandResult, check_all_or_nothing, check_concurrent, read_file, run_command, start_command,
  write_file,
}
import ./estates { Estate, names, next_stages, summary }
import ./feed { Reply }
import ./helpers { attached, hand_over, idle_after, joined, left, moved, policy_of, server, snooze }

const policy_json = """
  \{"kinds": \{"server": \{"idle_days": 1, "thresholds": \{"cpu": 2}}},
   "warning_days": 1, "final_notice_days": 1, "snooze_days": 5, "max_snoozes": 2}
  """

// A feed for the given day of January 2020, with a quiet reading of the day before.
fn feed_json(day: Int) -> Text {
  """
    \{"resources": [\{"id": "a", "kind": "server", "owner": "ann", "monthly_cost": 12.5}],
     "attachments": [],
     "usage": \{"a": [\{"date": "2020-01-0{day - 1}", "metrics": \{"cpu": 0}}]},
     "staff_changes": [\{"type": "joined", "person": "ann"}]}
    """
}

fn with_tool(scene: fn()) {
  scenarios.run(main, autostart: false, files: [("policy", policy_json)], () => {
    for day in 2..=4 { write_file("feed{day}", feed_json(day)) }
    scene()
  })
}

fn dated(day: Int) -> Text {
  "feed{day} --policy policy --state state --today 2020-01-0{day}"
}

fn on_day(day: Int) -> Text { "{dated(day)} --replay" }

const last_report = "--last-report --state state"

fn set_clock(to: Str) {
  moment = time.parse(to) else panic("it's a valid time")
  scenarios.move_clock(moment - Moment.from_ms(scenarios.checkpoint().at))
}

fn report_of(command: Str) -> Report {
  result = run_command(command)
  expect result.exit_code == 0 and result.stderr == ""
  json.decode_strict<Report>(result.stdout)
}

fn error(exit_code: u8, message: Str) -> CommandResult {
  CommandResult { exit_code, stderr: "idle-escalation: {message}\n" }
}

fn backdated(day: Int) -> CommandResult {
  error(
    1,
    "2020-01-0{day} is in the past, so notices would be backdated. For a demo or a simulation, add --replay",
  )
}

test "a resource goes through the stages over several runs" with scenarios {
  with_tool(() => {
    expect json.encode(report_of(on_day(2)).notices)
      == `[{"to":"ann","kind":"warning","deadline":"2020-01-03","resources":["a"],"monthly_cost":12.50}]`
    expect report_of(on_day(3)).actions.map(due => due.action) == [:stop]
    expect json.encode(report_of(on_day(4)).actions)
      == `[{"action":"delete","resources":["a"],"monthly_cost":12.50}]`
  })
}

test "every field of a policy and a feed is read" with scenarios {
  with_tool(() => {
    write_file("policy", policy_json.replace(`"max_`, `"fallback_owner": "fay", "max_`))
    write_file(
      "feed2",
      """
        \{"resources": [
           \{"id": "a", "kind": "server", "owner": "ann", "monthly_cost": 1},
           \{"id": "b", "kind": "server", "owner": "bob", "monthly_cost": 2.25},
           \{"id": "c", "kind": "server", "monthly_cost": 4}],
         "attachments": [\{"resource": "a", "needs": "b"}],
         "usage": \{
           "a": [\{"date": "2020-01-01", "metrics": \{"cpu": 0}}],
           "b": [\{"date": "2020-01-01", "metrics": \{"cpu": 1.5}}],
           "c": [\{"date": "2020-01-01", "metrics": \{"cpu": 2}}]},
         "staff_changes": [
           \{"type": "joined", "person": "fay"},
           \{"type": "joined", "person": "meg"},
           \{"type": "joined", "person": "sue"},
           \{"type": "joined", "person": "ann", "manager": "fay"},
           \{"type": "joined", "person": "bob", "manager": "fay"},
           \{"type": "moved", "person": "ann", "manager": "meg"},
           \{"type": "left", "person": "ann"},
           \{"type": "left", "person": "bob", "successor": "sue"}],
         "replies": [
           \{"type": "hand_over", "resource": "c", "from": "fay", "to": "meg"},
           \{"type": "snooze", "resource": "c", "from": "meg"}]}
        """,
    )

    printed = report_of(on_day(2))
    expect printed.notices.map(due => "{due.to} {due.monthly_cost}") == ["meg 5.00", "sue 2.25"]
    expect printed.groups.map(group => group.monthly_cost) == [3.25, 4]
    expect printed.replies.map(answer => answer.refused) == [none, :nothing_to_snooze]
  })
}

// Every owner but Sue has left, as has the fallback, and Cy and Dee named each other.
fn reorganized_estate() -> Estate {
  policy = policy_of([("server", idle_after(1))], warning_days: 2, final_notice_days: 2)
  var estate = Estate(
    Policy { ..policy, snooze_days: 3, max_snoozes: 1, fallback_owner: "fin" },
    [
      server("app", "ann", 100),
      server("disk", "bob", 40.5),
      server("ring-a", "cy", 20),
      server("ring-b", "cy", 10),
      server("stray", none, 8),
      server("shop", "sue", 900),
      server("share", "sue", 60),
      server("old", "dee", 4),
    ],
    [
      attached("app", "disk"),
      attached("ring-a", "ring-b"),
      attached("ring-b", "ring-a"),
      attached("shop", "share"),
      attached("old", "share"),
    ],
    staff: ["meg", "vic", "sue", "fay"],
  )

  estate.feed.staff_changes += [
    joined("fin", "fay"),
    joined("ann", "meg"),
    joined("bob", "meg"),
    joined("cy", "meg"),
    joined("dee", "vic"),
    left("ann", "sue"),
    moved("bob", "vic"),
    left("bob"),
    left("cy", "dee"),
    left("dee", "cy"),
    left("fin"),
  ]

  estate
}

// Writes the files for a day on which everything has a reading of yesterday, and returns the
// command that runs them.
fn command_for(
  take estate: Estate,
  today: Int,
  replies: [Reply] = [],
  busy: [feed.ResourceId] = ["shop"],
) -> Text {
  estate.measure_all([today - 1], busy)
  estate.feed.replies = replies
  write_file("policy", json.encode(estate.policy))
  write_file("feed", json.encode(estate.feed))
  "feed --policy policy --state state --today {helpers.day(today)} --replay"
}

fn whom_to_chase(report: Report) -> Text {
  report.by_owner.map(one => "{one.owner} {one.monthly_cost}: {names(one.resources)}").join(", ")
}

test "stand-ins, a shared group and rings go through replies, a dry run, a repeat and refusals"
    with scenarios {
  with_tool(() => {
    set_clock("2027-02-01T00:00:00Z")
    var estate = reorganized_estate()
    var printed = report_of(command_for(estate, 2))
    expect summary(printed) == [
      "warning to sue by day 4: app",
      "warning to vic by day 4: disk ring-a ring-b",
      "warning to fay by day 4: stray",
      "warning to meg by day 4: old",
      "warned, 1 snoozes: app disk",
      "warned, 1 snoozes: ring-a ring-b",
      "warned, 1 snoozes: stray",
      "warned, 1 snoozes: old",
      "in use 900.00, needed 60.00, at stake 182.50",
    ]
    expect printed.groups[0].owners == ["sue", "vic"]
    expect whom_to_chase(printed)
      == "sue 100.00: app, vic 70.50: disk ring-a ring-b, fay 8.00: stray, meg 4.00: old"

    // The dry run's use isn't remembered.
    estate.feed.staff_changes.clear()
    printed = report_of("{command_for(estate, 3, busy: ["shop", "app"])} --dry-run")
    expect summary(printed) == [
      "withdrawal to sue: app",
      "withdrawal to vic: disk",
      "warned, 1 snoozes: ring-a ring-b",
      "warned, 1 snoozes: stray",
      "warned, 1 snoozes: old",
      "in use 1000.00, needed 100.50, at stake 42.00",
    ]

    command = command_for(estate, 3, [
      snooze("ghost", "sue"),
      snooze("app", "ann"),
      snooze("share", "sue"),
      snooze("app", "sue"),
      hand_over("disk", "vic", "fay"),
      snooze("app", "sue"),
    ])
    printed = report_of(command)
    expect printed.replies.map(answer => answer.refused)
      == [:unknown_resource, :not_the_owner, :nothing_to_snooze, none, none, :no_snoozes_left]
    expect summary(printed)[..2] == ["warning to fay by day 7: disk", "warned, 0 snoozes: app disk"]
    expect printed.groups[0].owners == ["sue", "fay"] and next_stages(printed) == [7, 4, 4, 4]
    expect whom_to_chase(printed)
      == "sue 100.00: app, fay 48.50: disk stray, vic 30.00: ring-a ring-b, meg 4.00: old"
    expect report_of(command) == printed

    var without_old = copy estate
    without_old.unlist("old")
    without_old.feed.attachments.retain(link => link.resource != "old")
    printed = report_of(command_for(without_old, 4, [snooze("disk", "fay")]))
    expect printed.replies[0].refused == :no_snoozes_left
    expect summary(printed) == [
      "final_notice to vic by day 6: ring-a ring-b",
      "final_notice to fay by day 6: stray",
      "stop: ring-a ring-b",
      "stop: stray",
      "warned, 0 snoozes: app disk",
      "stopped, 1 snoozes: ring-a ring-b",
      "stopped, 1 snoozes: stray",
      "in use 900.00, needed 60.00, at stake 178.50",
    ]

    var without_disk = copy estate
    without_disk.unlist("disk")
    expect run_command(command_for(without_disk, 6))
      == error(1, `"disk" has an attachment, but isn't among the resources`)

    printed = report_of(command_for(estate, 6, [snooze("stray", "fay")]))
    expect summary(printed) == [
      "warning to meg by day 8: old",
      "delete: ring-a ring-b",
      "warned, 0 snoozes: app disk",
      "deleting, 1 snoozes: ring-a ring-b",
      "stopped, 0 snoozes: stray",
      "warned, 1 snoozes: old",
      "in use 900.00, needed 60.00, at stake 182.50",
    ]
    expect next_stages(printed) == [7, none, 9, 8]
    expect run_command("{last_report} --dry-run")
      == error(2, "--last-report goes with --state alone (see --help)")
  })
}

test "missing days are a group's last field, which other groups don't have" with scenarios {
  with_tool(() => {
    first = run_command(on_day(2)).stdout
    expect first.contains(`"status": "warned"`) and not first.contains("missing")
    write_file("policy", policy_json.replace(`"idle_days": 1`, `"idle_days": 3`))
    expect run_command(on_day(4)).stdout
      .words()
      .list()
      .join("")
      .contains(
        `"monthly_cost":12.50,"missing":[{"resource":"a","first":"2020-01-02","last":"2020-01-02"}]}`
      )
  })
}

test "by_owner is a report's last field, even when it's empty" with scenarios {
  with_tool(() => {
    expect run_command(on_day(2)).stdout
      .words()
      .list()
      .join("")
      .ends_with(`},"by_owner":[{"owner":"ann","resources":["a"],"monthly_cost":12.50}]}`)
    write_file("feed3", feed_json(3).replace(`"cpu": 0`, `"cpu": 50`))
    expect run_command(on_day(3)).stdout.ends_with("},\n  \"by_owner\": []\n}\n")
  })
}

test "a dry run prints the same report, and its warnings don't count" with scenarios {
  with_tool(() => {
    preview = report_of("{on_day(2)} --dry-run")
    expect read_file("state/state.json") is none
    expect report_of(on_day(2)) == preview
    _ = report_of("{on_day(3)} --dry-run")
    expect report_of(on_day(4)).actions.map(due => due.action) == [:stop]
  })
}

test "a warning that couldn't be printed doesn't count" with scenarios {
  with_tool(() => {
    process = start_command(on_day(2))
    process.close_output()
    expect process.wait_for_exit(1m) == 3
    expect report_of(on_day(3)).notices.map(notice => notice.kind) == [:warning]
  })
}

test "bad input is refused with its reason" with scenarios {
  with_tool(() => {
    _ = report_of(on_day(3))
    expect run_command(on_day(2))
      == error(1, "the last run was on 2020-01-03, so the next has to be on a later day")
    expect run_command(on_day(4).replace("2020", "2920"))
      == error(1, "2920-01-04 is in the future, which only --dry-run allows")
    expect run_command(on_day(5)) == error(3, `"feed5": no such file or folder`)
    write_file("feed4", feed_json(4).replace("server", "queue"))
    expect run_command(on_day(4)) == error(1, `"a" is of a kind that the policy doesn't have`)
    write_file("feed4", feed_json(6))
    expect run_command(on_day(4)) == error(1, `"a" has a usage reading that's dated after today`)
    write_file("feed4", feed_json(4).replace("usage", "useage"))
    expect run_command(on_day(4))
      == error(1, `the feed is invalid: line 3: useage isn't allowed here. Did you mean usage?`)
    write_file("policy", policy_json.replace(`"warning_days": 1`, `"warning_days": 0`))
    expect run_command(on_day(4))
      == error(1, `the policy is invalid: "warning_days": must be 1 to 3652425`)
    expect run_command("feed4").exit_code == 2
  })
}

// A policy of 3 idle days, whose kind also has the given field.
fn policy_with(field: Str, value: Str) -> Text {
  policy_json.replace(`"idle_days": 1`, `"idle_days": 3, ` + "{json.quote(field)}: {value}")
}

fn expect_refused_by_name(field: Str, value: Str) {
  write_file("policy", policy_with(field, value))
  result = run_command(on_day(2))
  expect result.exit_code == 1 and result.stdout == "" and result.stderr.contains(field)
}

test "max_missing_days is a whole number from 0 to one less than idle_days" with scenarios {
  with_tool(() => {
    for value in "-1 3 4 1.5 null 99999999999999999999".words() {
      expect_refused_by_name("max_missing_days", value)
    }

    allowed = each(0, 1, 2)
    write_file("policy", policy_with("max_missing_days", "{allowed}"))
    expect report_of(on_day(2)).groups[0].status == if allowed == 2 { :warned } else { :unmeasured }
  })
}

test "reading_delay_days is a whole number from 0 to 30" with scenarios {
  with_tool(() => {
    for value in "-1 31 1.5 null 99999999999999999999".words() {
      expect_refused_by_name("reading_delay_days", value)
    }

    (delay, first_missing) = each(("0", "2019-12-30"), ("30", "2019-11-30"))
    write_file("policy", policy_with("reading_delay_days", delay))
    missing = report_of(on_day(2)).groups[0].missing else []
    expect missing.map(days => "{days.first}") == [first_missing]
  })
}

test "off_since can be today, and a later one is refused with its resource's id" with scenarios {
  with_tool(() => {
    feed = feed_json(2).replace("12.5", `12.5, "off_since": "2020-01-03"`)
    write_file("feed2", feed)
    expect run_command(on_day(2)) == error(1, `"a" has an off_since that's after today`)
    write_file("feed3", feed)
    expect report_of(on_day(3)).groups[0].status == :unmeasured
  })
}

test "a negative figure is refused with its resource's id" with scenarios {
  with_tool(() => {
    bad = `"d-new-kind": [{"date": "2020-01-01", "metrics": {"cpu": -1, "net": 0}}], `
    write_file("feed2", feed_json(2).replace(`"a": [`, `"c": [], ` + bad + `"a": [`))
    expect run_command(on_day(2)) == error(
      1,
      `the feed is invalid: "usage.*[0].metrics.*, line 3": can't be negative `
        + `("d-new-kind" has an invalid usage reading)`,
    )
  })
}

const good_reading = `{"date": "2020-01-01", "metrics": {"cpu": 7}}`

// Each spoils a good reading, by replacing the first text with the second.
const spoilers: List<(Text, Text)> = [
  ("7", "-1"),
  ("7", "null"),
  ("7", "1e999"),
  ("7", `"Infinity"`),
  ("7", "[".repeat(200) + "]".repeat(200)),
  ("7", `7, "cpu": 8`),
  ("cpu", `\ud83d`),
  ("01-01", "02-30"),
  (`"2020-01-01"`, "null"),
  (`"date": "2020-01-01", `, ""),
  (`, "metrics": {"cpu": 7}`, ""),
  (`"metrics"`, `"note": 1, "metrics"`),
  (good_reading, "null"),
]

test "any invalid reading is refused with the whole id of its resource" (
  earlier: Set<Text>,
  ending: Text,
  later: Set<Text>,
  is_long: Bool,
  has_bom: Bool,
) {
  // Cloud ids are often long paths that differ only at the end.
  id = if is_long { "/resource.groups[0]".repeat(100) + ending } else { ending }
  ids = Set.of(earlier.keys() + [id] + later.keys()).keys()
  for (good, bad) in spoilers {
    entries = ids.map(other => {
      second = if other == id { good_reading.replace(good, bad) } else { good_reading }
      "{json.quote(other)}: [{good_reading}, {second}]"
    })

    var source = `{"resources": [], "attachments": [], "usage": {` + entries.join(",\n") + "}}"
    if has_bom { source.insert(0, "\u{feff}\n") }
    var saved = Saved { tracker: Tracker() }
    today = Date { year: 2020, month: 1, day: 2 }
    said = saved.report_for(policy_json, source, today) catch :refused(message) { message }
    expect said.starts_with("the feed is invalid: ")
    expect said.ends_with(" ({json.quote(id)} has an invalid usage reading)")
  }
}

test "no resource is named for a fault that isn't in a reading" {
  usage = each("null", `["a", 1]`, `"a"`, `{"a": [], "a": []}`, `{"a": [3]`, `{}, "usage": {}`)
  source = `{"resources": [], "attachments": [], "usage": ` + usage + "}"
  _ = decode<Feed>(source) catch e {
    expect parse_feed(source) fails Failure.refused("the feed is invalid: {e}")
    return
  }

  panic("the feed is invalid")
}

test "from a day's first second to its last, yesterday is past and tomorrow is future"
    with scenarios {
  with_tool(() => {
    set_clock(each("2020-01-03T00:00:00Z", "2020-01-03T23:59:59Z"))
    flags = each("", " --replay", " --dry-run", " --replay --dry-run")
    is_real = not flags.contains("--dry-run")
    day = each(2, 3, 4)
    command = "{dated(day)}{flags}"
    if day == 2 and flags == "" {
      expect run_command(command) == backdated(2)
      expect read_file("state/state.json") is none
    } else if day == 4 and is_real {
      expect run_command(command)
        == error(1, "2020-01-04 is in the future, which only --dry-run allows")
      expect read_file("state/state.json") is none
    } else {
      expect report_of(command).date == Date { year: 2020, month: 1, day }
      expect (read_file("state/state.json") is not none) == is_real
    }
  })
}

test "missed days can't be run in turn, and one run for them all only warns" with scenarios {
  with_tool(() => {
    set_clock("2020-01-04T12:00:00Z")
    for day in 2..=3 { expect run_command(dated(day)) == backdated(day) }
    expect read_file("state/state.json") is none
    expect report_of(dated(4)).notices.map(notice => notice.kind) == [:warning]
  })
}

test "yesterday's report is only repeated in a dry run or a replay" with scenarios {
  with_tool(() => {
    set_clock("2020-01-02T12:00:00Z")
    first = report_of(dated(2))
    state = read_file("state/state.json")
    set_clock("2020-01-03T00:00:00Z")
    expect run_command(dated(2)) == backdated(2)
    expect read_file("state/state.json") == state
    expect report_of("{dated(2)} {each("--dry-run", "--replay")}") == first
  })
}

test "a damaged state is refused, and left as it is" with scenarios {
  with_tool(() => {
    _ = report_of(on_day(2))
    write_file("state/state.json", "[")
    expect run_command(on_day(3)).stderr.starts_with("idle-escalation: the state is damaged")
    expect run_command(last_report).stderr.starts_with("idle-escalation: the state is damaged")
    expect read_file("state/state.json") == "["
  })
}

test "a state that no run could have written is damaged" with scenarios {
  with_tool(() => {
    _ = report_of(on_day(2))
    state = read_file("state/state.json") else panic("it was saved")
    (was, now) = each((`"first":"2020`, `"first":"2021`), (`"is_final":false`, `"is_final":true`))
    write_file("state/state.json", state.replace(was, now))
    expect run_command(on_day(3)).stderr.starts_with("idle-escalation: the state is damaged")
  })
}

test "a state without thresholds takes each resource's from the next run that lists it"
    with scenarios {
  with_tool(() => {
    write_file(
      "state/state.json",
      """
        \{"tracker":\{"last_run":"2020-01-01","staff":\{"employees":\{}},"records":\{"a":\{
          "history":\{"measured":\{"first":"2019-12-31","last":"2019-12-31"}},
          "progress":\{"is_stopped":false,"snoozes_used":0}}}}}
        """,
    )

    three_days = policy_json.replace(`"idle_days": 1`, `"idle_days": 3`)
    write_file("policy", three_days.replace(`"cpu": 2`, `"cpu": 3`))
    write_file("feed2", `{"resources": [], "attachments": []}`)
    _ = report_of(on_day(2))

    write_file("policy", three_days)
    missed = `{"date": "2020-01-01", "metrics": {"cpu": 0}}`
    write_file("feed3", feed_json(3).replace(`"a": [`, `"a": [` + missed + ", "))
    expect report_of(on_day(3)).groups[0].status == :warned

    write_file("policy", three_days.replace(`"cpu": 2`, `"cpu": 1`))
    expect report_of(on_day(4)).groups[0].status == :unmeasured
  })
}

test "two runs at once act as if one ran after the other" with scenarios {
  with_tool(() => check_concurrent(on_day(2), each(on_day(2), on_day(3), last_report)))
}

test "a repeated run prints the same report, but another feed or policy that day is refused"
    with scenarios {
  with_tool(() => {
    first = report_of(on_day(2))
    expect first.notices.size == 1 and report_of(on_day(2)) == first
    state = read_file("state/state.json")
    (file, changed) = each(
      ("feed2", feed_json(2).replace("12.5", "13")),
      ("policy", policy_json.replace(`"cpu": 2`, `"cpu": 10`)),
    )
    write_file(file, changed)
    expect run_command(on_day(2)) == error(
      1,
      "the last run was on 2020-01-02, so the next has to be on a later day. "
        + "To print its report again, use --last-report",
    )
    expect read_file("state/state.json") == state
  })
}

test "a lost report is printed again on any day, and that changes nothing" with scenarios {
  with_tool(() => {
    set_clock("2020-01-02T12:00:00Z")
    lost = run_command(dated(2))
    _ = report_of("{dated(3)} --dry-run")
    state = read_file("state/state.json")
    set_clock(each("2020-01-01T12:00:00Z", "2020-01-02T13:00:00Z", "2021-06-01T00:00:00Z"))
    expect run_command(last_report) == lost and lost.exit_code == 0
    expect read_file("state/state.json") == state
  })
}

test "--last-report goes with --state alone, and a run needs both its files" with scenarios {
  with_tool(() => {
    _ = report_of(on_day(2))
    for extra in [
      "feed2",
      "--policy policy",
      "feed2 --policy policy",
      "--today 2020-01-02",
      "--dry-run",
      "--replay",
    ] {
      expect run_command("{last_report} {extra}")
        == error(2, "--last-report goes with --state alone (see --help)")
    }

    expect run_command("--last-report") == error(2, "--state is needed (see --help)")
    expect run_command("--state state") == error(2, "--policy is needed (see --help)")
    expect run_command("feed3 --state state") == error(2, "--policy is needed (see --help)")
    expect run_command("--policy policy --state state")
      == error(2, "too few arguments for FEED: expected 1 (see --help)")
  })
}

test "there's no last report before a real run has succeeded" with scenarios {
  with_tool(() => {
    expect run_command(last_report) == error(1, "no report is saved")
    _ = run_command(each("{on_day(2)} --dry-run", on_day(2).replace("feed2", "feed4")))
    expect run_command(last_report) == error(1, "no report is saved")
  })
}

test "a day that a build without by_owner saved is repeated as it was printed" with scenarios {
  with_tool(() => {
    printed = """
      \{"date": "2020-01-02",
       "notices": [\{"to": "ann", "kind": "warning", "deadline": "2020-01-03",
         "resources": ["a"], "monthly_cost": 12.50}],
       "actions": [], "replies": [],
       "groups": [\{"status": "warned", "resources": ["a"], "owners": ["ann"],
         "next_stage_on": "2020-01-03", "snoozes_left": 2, "monthly_cost": 12.50}],
       "needed": [],
       "monthly_cost": \{"in_use": 0.00, "needed": 0.00, "unmeasured": 0.00, "unowned": 0.00,
         "warned": 12.50, "stopped": 0.00, "deleting": 0.00, "at_stake": 12.50}}
      """
    text = json.pretty(printed) + "\n"

    // That build saved this for day 2.
    policy_digest = "8a361611024ca0364a24f939220851275538780c766568208b05eddbee0c9513"
    feed_digest = "50e868a0c8add1e944f2af2940e6c0b471cd4c5c419ec9ae5836ea86867f083f"
    write_file(
      "state/state.json",
      """
        \{"tracker":\{"last_run":"2020-01-02","staff":\{"employees":\{"ann":\{"has_left":false}}},
          "records":\{"a":\{
            "history":\{"measured":\{"first":"2020-01-01","last":"2020-01-01"},
              "thresholds":\{"cpu":2}},
            "progress":\{"notice":\{"to":"ann","is_final":false},"deadline":"2020-01-03",
              "is_stopped":false,"snoozes_used":0}}}},
         "last_report":\{"input_digest":"{policy_digest}{feed_digest}","text":{json.quote(text)}}}
        """,
    )

    expect run_command(on_day(2)) == CommandResult { exit_code: 0, stdout: text }
    expect run_command(last_report) == CommandResult { exit_code: 0, stdout: text }
    expect report_of(on_day(2)).by_owner == []
    next = report_of(on_day(3))
    expect next.actions.map(due => due.action) == [:stop]
    expect next.by_owner.map(entry => entry.owner) == ["ann"]
  })
}

test "whatever fails, the state is the old one or the new one" with scenarios {
  with_tool(() => {
    _ = report_of(on_day(2))
    check_all_or_nothing(on_day(3), reads: ["{on_day(4)} --dry-run", last_report])
  })
}

test "whenever a run dies, its warnings can be had without its files" with scenarios {
  with_tool(() => {
    warnings = run_command("{on_day(2)} --dry-run")
    _ = simulate(() => run_command(on_day(2)))
    write_file("feed2", feed_json(2) + "\n")
    retry = run_command(on_day(2))
    expect retry == warnings or (retry.exit_code == 1 and retry.stderr.contains("--last-report"))

    // A power cut can still undo a save that wasn't synced, and then no warning counts.
    printed = run_command(last_report)
    is_undone = retry != warnings and printed == error(1, "no report is saved")
    expect warnings == if is_undone { run_command(on_day(2)) } else { printed }
  })
}

test "a report that --last-report has printed outlasts a power cut" with scenarios {
  with_tool(() => {
    _ = report_of(on_day(2))
    _ = simulate(() => run_command(on_day(3)))
    printed = report_of(last_report)
    scenarios.power_loss()
    expect report_of(last_report) == printed
  })
}
