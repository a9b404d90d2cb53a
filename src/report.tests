import ./estates { Estate }
import ./helpers { attached, day, number_of, quiet, server, short_policy, snooze }

// Two idle servers share a disk, and "web" is in use and needs "data". "new" has no readings.
fn office() -> Estate {
  Estate(
    short_policy(),
    [
      server("a", "ann", 1),
      server("b", "bob", 2),
      server("disk", "ann", 4.5),
      server("web", "ann", 8),
      server("data", "ann", 16),
      server("stray", none, 32),
      server("new", "bob", 64),
    ],
    [attached("a", "disk"), attached("b", "disk"), attached("web", "data")],
    staff: ["ann", "bob"],
  )
}

fn run_measured(edit estate: Estate, today: Int) -> Report {
  estate.measure_all(List.filled_by(today, on => on), busy: ["web"], except: ["new"])
  estate.run(today)
}

test "a disk that two servers share is counted once" {
  var estate = office()
  report = run_measured(edit estate, 2)
  expect report.groups.map(group => (group.status, group.monthly_cost))
    == [(:warned, 7.5), (:unowned, 32), (:unmeasured, 64)]
  expect report.needed == ["data"]
  expect report.monthly_cost == Totals {
    in_use: 8,
    needed: 16,
    unmeasured: 64,
    unowned: 32,
    warned: 7.5,
    stopped: 0,
    deleting: 0,
    at_stake: 39.5,
  }
}

test "each owner gets one notice for their own resources, and a group gets one action" {
  var estate = office()
  expect run_measured(edit estate, 2).notices == [
    NoticeDue {
      to: "ann",
      kind: :warning,
      deadline: day(5),
      resources: ["a", "disk"],
      monthly_cost: 5.5,
    },
    NoticeDue { to: "bob", kind: :warning, deadline: day(5), resources: ["b"], monthly_cost: 2 },
  ]
  expect run_measured(edit estate, 5).actions
    == [ActionDue { action: :stop, resources: ["a", "b", "disk"], monthly_cost: 7.5 }]
}

test "a group shows when its next stage is due, and the snoozes that are left" {
  var estate = office()
  for today in [2, 5] { _ = run_measured(edit estate, today) }
  estate.feed.replies = [snooze("b", "bob")]
  report = run_measured(edit estate, 6)
  expect report.replies == [Answer { reply: snooze("b", "bob"), refused: none }]
  expect report.groups[0] == Group {
    status: :stopped,
    resources: ["a", "b", "disk"],
    owners: ["ann", "bob"],
    next_stage_on: day(14),
    snoozes_left: 1,
    monthly_cost: 7.5,
  }

  estate.measure("new", quiet([5, 6]))
  estate.feed.attachments.push(attached("new", "disk"))
  group = run_measured(edit estate, 7).groups[0]
  expect group.status == :warned and group.next_stage_on == day(10) and group.snoozes_left == 1
}

test "days before the calendar begins are missing, but aren't listed" {
  start = Date { year: 0, month: 1, day: 1 }
  today = each(start, start.with_day(2))
  var estate = Estate(short_policy(), [server("read"), server("unread")], staff: [])
  estate.measure("read", quiet([number_of(start)]))
  groups = estate.run(number_of(today)).groups
  expect groups.map(group => group.status) == [:unmeasured, :unmeasured]
  expect groups[0].missing == []
  expect groups[1].missing
    == if today == start {
      []
    } else {
      [MissingDays { resource: "unread", first: start, last: start }]
    }
}
