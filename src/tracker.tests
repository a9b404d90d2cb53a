import ./estates { Estate }
import ./feed { Attachment }
import ./helpers {
  attached, day, hand_over, joined, left, quiet, server, short_policy, snooze, used,
}
import ./report { Report }

// Ann and Bob report to Meg.
fn estate_of(resources: [Resource], attachments: [Attachment] = []) -> Estate {
  var estate = Estate(short_policy(), resources, attachments)
  estate.feed.staff_changes = [joined("ann", "meg"), joined("bob", "meg"), joined("meg")]
  estate
}

// Runs each day that's left up to `last_day`, with a reading of the day before, and lists what was
// due on them.
fn Estate.through(
  edit self,
  last_day: Int,
  busy: [ResourceId] = [],
  unmeasured: [ResourceId] = [],
) -> Text {
  var due = List<Text>()
  while @last_day < last_day {
    today = @last_day + 1
    @measure_all([today - 1], busy, except: unmeasured)
    report = @run(today)
    due.append(what_is_due(report, @feed.resources).map(line => "{today} {line}"))
  }

  due.join(", ")
}

fn what_is_due(report: Report, resources: [Resource]) -> List<Text> {
  var lines = report.replies.filter_map(answer => answer.refused.map(why => "refused {why.name}"))
  for Resource { id, .. } in resources {
    for due in report.notices {
      if due.resources.has(id) { lines.push("{id} {due.kind.name} {due.to}") }
    }

    for due in report.actions {
      if due.resources.has(id) { lines.push("{id} {due.action.name}") }
    }
  }

  lines
}

test "an idle resource is warned, stopped, and proposed for deletion until it's gone" {
  var estate = estate_of([server("a")])
  expect estate.through(10)
    == "2 a warning ann, 5 a final_notice ann, 5 a stop, 9 a delete, 10 a delete"
  estate.unlist("a")
  expect estate.through(12) == ""
}

test "what an active resource needs is spared, while an idle one that shares it goes" {
  var estate = estate_of(
    [server("web"), server("disk"), server("backup"), server("stale")],
    [attached("web", "disk"), attached("disk", "backup"), attached("stale", "disk")],
  )
  expect estate.through(9, busy: ["web"])
    == "2 stale warning ann, 5 stale final_notice ann, 5 stale stop, 9 stale delete"
}

test "real use on the last day restarts the process, also for what the resource needs" {
  var estate = estate_of([server("a"), server("b")], [attached("a", "b")])
  _ = estate.through(8)
  expect estate.through(9, busy: ["a"])
    == "9 a withdrawal ann, 9 a start, 9 b withdrawal ann, 9 b start"
  expect estate.through(13) == "11 a warning ann, 11 b warning ann"
}

test "attaching an active resource rescues one that's due for deletion" {
  var estate = estate_of([server("web"), server("disk")])
  _ = estate.through(9, busy: ["web"])
  estate.feed.attachments.push(attached("web", "disk"))
  expect estate.through(20, busy: ["web"]) == "10 disk withdrawal ann, 10 disk start"
}

test "when an owner leaves, the group waits until their manager has had full notice" {
  var estate = estate_of([server("a"), server("b", "bob")], [attached("a", "b")])
  _ = estate.through(8)
  estate.feed.staff_changes.push(left("ann"))
  expect estate.through(16)
    == "9 a warning meg, 12 a final_notice meg, 12 a stop, 16 a delete, 16 b delete"
}

test "a group with a member that nobody answers for stays where it is" {
  var estate = estate_of([server("a"), server("b", none)], [attached("a", "b")])
  expect estate.through(20) == ""
}

test "a missing reading holds the group until it arrives" {
  var estate = estate_of([server("a"), server("b")], [attached("a", "b")])
  _ = estate.through(8)
  expect estate.through(9, unmeasured: ["a"]) == ""
  estate.measure("a", quiet([8]))
  expect estate.through(10) == "10 a delete, 10 b delete"
}

test "a resource that drops out of the feed needs fresh notice when it's back" {
  var estate = estate_of([server("a")])
  _ = estate.through(7)
  estate.unlist("a")
  _ = estate.through(8)
  estate.list(server("a"))
  expect estate.through(12) == "10 a warning ann"
}

test "a run that's refused changes nothing" {
  var estate = estate_of([server("a")])
  _ = estate.through(4)
  was = copy estate.tracker
  expect estate.tracker.run(short_policy(), estate.feed, day(each(3, 4))) fails NotAfterLastRun {
    last_run: day(4),
  }

  estate.feed.staff_changes = [left("ann"), left("anne")]
  expect estate.through(5) fails NeverJoined { person: "anne" }
  expect estate.tracker == was
}

test "a deadline can be the calendar's last day, and only a granted snooze takes it past that" {
  var estate = estate_of([server("a")])
  _ = estate.through(1)
  last_day = Date { year: 9999, month: 12, day: 31 }
  estate.policy.warning_days = time.days_between(day(2), last_day)
  estate.measure("a", quiet([1]))
  expect estate.run(2).notices[0].deadline == last_day

  estate.policy = short_policy()
  estate.feed.replies = [snooze("a", "bob")]
  expect estate.through(3) == "3 refused not_the_owner"
  estate.feed.replies = [snooze("a", "ann")]
  expect estate.through(4) fails DeadlinePastCalendar {}
}

test "a snooze puts off the next stage for the whole group" {
  var estate = estate_of([server("a"), server("b", "bob")], [attached("a", "b")])
  _ = estate.through(2)
  estate.feed.replies = [snooze("b", "bob")]
  expect estate.through(10) == "10 a final_notice ann, 10 a stop, 10 b final_notice bob, 10 b stop"
  estate.feed.replies = [snooze("a", "ann")]
  expect estate.through(19) == "19 a delete, 19 b delete"
}

test "a snooze still counts once deletion has been proposed" {
  var estate = estate_of([server("a")])
  _ = estate.through(11)
  estate.feed.replies = [snooze("a", "ann")]
  expect estate.through(17) == "17 a delete"
}

test "only the owner of a resource that has a notice can snooze it" {
  var estate = estate_of([server("a")])
  estate.feed.replies = [snooze("a", "ann"), snooze("a", "bob"), snooze("b", "ann")]
  expect estate.through(2)
    == "1 refused nothing_to_snooze, 1 refused not_the_owner, 1 refused unknown_resource, "
      + "2 a warning ann"
  estate.feed.replies = [snooze("a", "ann")]
  expect estate.through(3, busy: ["a"]) == "3 refused nothing_to_snooze, 3 a withdrawal ann"
}

// Both snoozes are used on day 3, so a and b are to be stopped on day 15.
fn out_of_snoozes() -> Estate {
  var estate = estate_of([server("a"), server("b")], [attached("a", "b")])
  _ = estate.through(2)
  estate.feed.replies = [snooze("a", "ann"), snooze("a", "ann"), snooze("a", "ann")]
  expect estate.through(3) == "3 refused no_snoozes_left"
  estate
}

test "a new owner gets the time that was granted, but no new snoozes" {
  var estate = out_of_snoozes()
  estate.resource("a").owner = "bob"
  expect estate.through(4) == "4 a warning bob"
  estate.feed.replies = [snooze("a", "bob")]
  expect estate.through(14) == "5 refused no_snoozes_left"
}

test "splitting a group or adding to it earns no snoozes" {
  var estate = out_of_snoozes()
  estate.list(server("c"))
  estate.feed.attachments = [attached("c", "a")]
  expect estate.through(5) == "5 c warning ann"
  estate.feed.replies = [snooze("b", "ann"), snooze("c", "ann")]
  expect estate.through(6) == "6 refused no_snoozes_left, 6 refused no_snoozes_left"
}

test "dropping out of the feed earns no snoozes" {
  var estate = out_of_snoozes()
  estate.feed = Feed { resources: [], attachments: [] }
  _ = estate.through(4)
  estate.list(server("a"))
  expect estate.through(6) == "6 a warning ann"
  estate.feed.replies = [snooze("a", "ann")]
  expect estate.through(7) == "7 refused no_snoozes_left"
}

test "real use refills the allowance" {
  var estate = out_of_snoozes()
  _ = estate.through(4, busy: ["a"])
  expect estate.through(6) == "6 a warning ann, 6 b warning ann"
  estate.feed.replies = [snooze("a", "ann")]
  expect estate.through(13) == ""
}

test "a handover stands until the feed names another owner" {
  var estate = estate_of([server("a")])
  _ = estate.through(8)
  estate.feed.replies = [hand_over("a", "ann", "bob")]
  expect estate.through(12) == "9 a warning bob, 12 a final_notice bob, 12 a stop"
  estate.resource("a").owner = "meg"
  expect estate.through(13) == "13 a warning meg"
  estate.resource("a").owner = "ann"
  expect estate.through(14) == "14 a warning ann"
}

test "a handover outlasts feeds that name no owner" {
  var estate = estate_of([server("a")])
  _ = estate.through(2)
  estate.feed.replies = [hand_over("a", "ann", "bob")]
  expect estate.through(3) == "3 a warning bob"
  estate.resource("a").owner = none
  expect estate.through(6) == "6 a final_notice bob, 6 a stop"
  estate.resource("a").owner = "ann"
  expect estate.through(10) == "10 a delete"
}

test "a handover on a day with no named owner ends when the one that it replaces would have" {
  var estate = estate_of([server("a")])
  estate.feed.staff_changes.push(joined("cy"))
  estate.feed.replies = [hand_over("a", "ann", "bob")]
  expect estate.through(2) == "2 a warning bob"
  estate.resource("a").owner = none
  estate.feed.replies = [hand_over("a", "bob", "cy")]
  expect estate.through(3) == "3 a warning cy"
  estate.resource("a").owner = "ann"
  expect estate.through(6) == "6 a final_notice cy, 6 a stop"
  estate.resource("a").owner = "meg"
  expect estate.through(7) == "7 a warning meg"
}

test "only the owner can hand a resource over, and only to someone on the staff" {
  var estate = estate_of([server("a")])
  _ = estate.through(2)
  estate.feed.staff_changes = [left("bob")]
  estate.feed.replies = [hand_over("a", "meg", "meg"), hand_over("a", "ann", "bob")]
  expect estate.through(3) == "3 refused not_the_owner, 3 refused recipient_not_on_staff"
}

test "handing a resource to yourself gains no time" {
  var estate = estate_of([server("a")])
  _ = estate.through(8)
  estate.feed.replies = [hand_over("a", "ann", "ann")]
  expect estate.through(9) == "9 a delete"
}

test "handing a resource back and forth earns no snoozes" {
  var estate = out_of_snoozes()
  estate.feed.replies = [hand_over("a", "ann", "bob"), hand_over("a", "bob", "ann")]
  expect estate.through(4) == "4 a warning ann"
  estate.feed.replies = [snooze("a", "ann")]
  expect estate.through(5) == "5 refused no_snoozes_left"
}

// Adds a server whose last use was long before day 1, and is reported in the next feed.
fn Estate.add_once_used(edit self, id: ResourceId, needs: ResourceId) {
  @list(server(id))
  @feed.attachments.push(attached(id, needs))
  @measure(id, used(-30))
}

test "old use rescues a stopped resource that's needed through one that was never warned" {
  var estate = estate_of([server("disk")])
  _ = estate.through(8)
  estate.list(server("mount"))
  estate.feed.attachments.push(attached("mount", "disk"))
  estate.add_once_used("lab", needs: "mount")
  expect estate.through(9) == "9 disk withdrawal ann, 9 disk start"
  expect estate.through(10) == "10 disk warning ann, 10 mount warning ann, 10 lab warning ann"
}

test "old use doesn't count because a resource that needs this one has been warned" {
  var estate = estate_of([server("a")])
  _ = estate.through(2)
  estate.list(server("b"))
  estate.feed.attachments.push(attached("a", "b"))
  estate.measure("b", used(-30) + quiet([1]))
  expect estate.through(3) == "3 b warning ann"
}

test "old use restarts a resource that was warned, even if its notice has lapsed" {
  var estate = estate_of([server("a")])
  _ = estate.through(5)
  estate.resource("a").owner = none
  _ = estate.through(6)
  estate.measure("a", used(-30))
  expect estate.through(7) == "7 a start"
}

test "old use restarts a resource that was snoozed with its group, but never warned" {
  var estate = estate_of([server("a")])
  _ = estate.through(2)
  estate.list(server("b"))
  estate.feed.attachments.push(attached("a", "b"))
  estate.feed.replies = [snooze("a", "ann")]
  expect estate.through(3) == ""

  // But for this, b would be warned on day 4.
  estate.measure("b", used(-30))
  expect estate.through(5) == "5 b warning ann"
}

test "being needed by something in use refills the allowance" {
  var estate = out_of_snoozes()
  estate.add_once_used("lab", needs: "a")
  expect estate.through(4) == "4 a withdrawal ann, 4 b withdrawal ann"
  _ = estate.through(5)
  estate.feed.replies = [snooze("b", "ann")]
  expect estate.through(6) == ""
}
