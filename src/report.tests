import ./feed { Feed }
import ./helpers { attached, cpu_reading, day, joined, server, short_policy, snooze }
import ./tracker { Tracker }
import ./usage { Reading }

// Two idle servers share a disk, and "web" is in use and needs "data". "new" has no readings.
fn office() -> Feed {
  var feed = Feed {
    resources: [
      server("a", "ann", 1),
      server("b", "bob", 2),
      server("disk", "ann", 4.5),
      server("web", "ann", 8),
      server("data", "ann", 16),
      server("stray", none, 32),
      server("new", "bob", 64),
    ],
    attachments: [attached("a", "disk"), attached("b", "disk"), attached("web", "data")],
    staff_changes: [joined("ann"), joined("bob")],
  }

  for resource in feed.resources[..6] { feed.usage[resource.id] = [] }
  feed
}

fn report_on(edit tracker: Tracker, take feed: Feed, today: Int) -> Report {
  for id in feed.usage.keys() {
    feed.usage[id] = List.filled_by(today, on => cpu_reading(on, id == "web"))
  }

  Report(tracker.run(short_policy(), feed, day(today)), short_policy(), day(today))
}

test "a disk that two servers share is counted once" {
  var tracker = Tracker()
  report = report_on(edit tracker, office(), 2)
  expect report.groups.map(group => (group.status, group.monthly_cost))
    == [(:warned, 7.5), (:unowned, 32), (:unmeasured, 64)]
  expect report.needed == ["data"]
  expect report.monthly_cost == Totals {
    in_use: 8,
    needed: 16,
    unmeasured: 64,
    unowned: 32,
    warned: 7.5,
    stopped: 0,
    deleting: 0,
    at_stake: 39.5,
  }
}

test "each owner gets one notice for their own resources, and a group gets one action" {
  var tracker = Tracker()
  expect report_on(edit tracker, office(), 2).notices == [
    NoticeDue {
      to: "ann",
      kind: :warning,
      deadline: day(5),
      resources: ["a", "disk"],
      monthly_cost: 5.5,
    },
    NoticeDue { to: "bob", kind: :warning, deadline: day(5), resources: ["b"], monthly_cost: 2 },
  ]
  expect report_on(edit tracker, office(), 5).actions
    == [ActionDue { action: :stop, resources: ["a", "b", "disk"], monthly_cost: 7.5 }]
}

test "a group shows when its next stage is due, and the snoozes that are left" {
  var tracker = Tracker()
  for today in [2, 5] { _ = report_on(edit tracker, office(), today) }
  report = report_on(edit tracker, Feed { ..office(), replies: [snooze("b", "bob")] }, 6)
  expect report.replies == [Answer { reply: snooze("b", "bob"), refused: none }]
  expect report.groups[0] == Group {
    status: :stopped,
    resources: ["a", "b", "disk"],
    owners: ["ann", "bob"],
    next_stage_on: day(14),
    snoozes_left: 1,
    monthly_cost: 7.5,
  }

  var grown = office()
  grown.usage["new"] = []
  grown.attachments.push(attached("new", "disk"))
  group = report_on(edit tracker, grown, 7).groups[0]
  expect group.status == :warned and group.next_stage_on == day(10) and group.snoozes_left == 1
}

test "days before the calendar begins are missing, but aren't listed" {
  start = Date { year: 0, month: 1, day: 1 }
  today = each(start, start.with_day(2))
  var feed = Feed { resources: [server("read"), server("unread")], attachments: [] }
  feed.usage["read"] = [Reading { ..cpu_reading(1, false), date: start }]
  var tracker = Tracker()
  groups = Report(tracker.run(short_policy(), feed, today), short_policy(), today).groups
  expect groups.map(group => group.status) == [:unmeasured, :unmeasured]
  expect groups[0].missing == []
  expect groups[1].missing
    == if today == start {
      []
    } else {
      [MissingDays { resource: "unread", first: start, last: start }]
    }
}
