// Use from before the idle period, which is 3 days here. Day 61 is 2 March.
import ./feed { Feed, Money, ResourceId }
import ./helpers { attached, cpu_reading, day, joined, server, short_policy }
import ./policy { Idleness, Policy }
import ./report { Report }
import ./tracker { Tracker }
import ./usage { Reading }

fn weekly_policy() -> Policy {
  idleness = Idleness { idle_days: 3, thresholds: Map.of_pairs([("cpu", 2.0)]) }
  Policy { ..short_policy(), kinds: Map.of_pairs([("server", idleness)]), warning_days: 7 }
}

fn quiet(days: [Int]) -> List<Reading> { days.map(on => cpu_reading(on, false)) }
fn used(on: Int) -> List<Reading> { [cpu_reading(on, true)] }

data Estate { tracker: Tracker = Tracker(), feed: Feed = Feed { resources: [], attachments: [] } }

// Gives the next feed a resource's readings, and lists the resource from now on.
fn Estate.measure(edit self, id: ResourceId, cost: Int, readings: List<Reading>) {
  @feed.resources.push_unique(server(id, "ann", Money(cost)))
  @feed.usage[id] = readings
}

// Describes the day's notices, actions and groups, and then the costs.
fn Estate.run(edit self, today: Int) -> List<Text> {
  @feed.staff_changes.insert(0, joined("ann"))
  decisions = @tracker.run(weekly_policy(), @feed, day(today))
  report = Report(decisions, weekly_policy(), day(today))
  @feed = Feed { resources: @feed.resources, attachments: @feed.attachments }

  var lines = List<Text>()
  for notice in report.notices {
    by = notice.deadline.map(date => " by {date}") else ""
    lines.push("{notice.kind.name} to {notice.to}{by}: {names(notice.resources)}")
  }

  for due in report.actions { lines.push("{due.action.name}: {names(due.resources)}") }
  for group in report.groups {
    lines.push("{group.status.name}, {group.snoozes_left} snoozes: {names(group.resources)}")
  }

  cost = report.monthly_cost
  lines.push("in use {cost.in_use}, needed {cost.needed}, at stake {cost.at_stake}")
  lines
}

fn names(ids: [ResourceId]) -> Text { ids.map(id => "{id}").join(" ") }

test "a server that was last used weeks ago is idle, and so is the disk that it needs" {
  var estate = Estate {}
  estate.measure("lab", 300, used(15) + quiet([58, 59, 60]))
  estate.measure("lab-disk", 40, quiet([58, 59, 60]))
  estate.feed.attachments = [attached("lab", "lab-disk")]
  expect estate.run(61) == [
    "warning to ann by 2027-03-09: lab lab-disk",
    "warned, 2 snoozes: lab lab-disk",
    "in use 0.00, needed 0.00, at stake 340.00",
  ]
}

test "use on the idle period's first day counts, and before it the period's readings decide" {
  var estate = Estate {}
  estate.measure("three-days", 1, used(58) + quiet([59, 60]))
  estate.measure("four-days", 20, used(57) + quiet([58, 59, 60]))
  estate.measure("gap", 400, used(15) + quiet([58, 60]))
  expect estate.run(61) == [
    "warning to ann by 2027-03-09: four-days",
    "warned, 2 snoozes: four-days",
    "unmeasured, 2 snoozes: gap",
    "in use 1.00, needed 0.00, at stake 20.00",
  ]
}

test "old use in a later feed counts only once the resource has been warned" {
  var estate = Estate {}
  estate.measure("lab", 300, quiet([59]))
  expect estate.run(60) == ["unmeasured, 2 snoozes: lab", "in use 0.00, needed 0.00, at stake 0.00"]

  estate.measure("lab", 300, used(15) + quiet([58, 59, 60]))
  expect estate.run(61) == [
    "warning to ann by 2027-03-09: lab",
    "warned, 2 snoozes: lab",
    "in use 0.00, needed 0.00, at stake 300.00",
  ]

  estate.measure("lab", 300, used(62) + quiet([61, 63, 64, 65, 66]))
  expect estate.run(67) == ["withdrawal to ann: lab", "in use 300.00, needed 0.00, at stake 0.00"]
}

test "old use counts if the resource needs one that has been warned" {
  var estate = Estate {}
  estate.measure("lab-disk", 40, quiet([58, 59, 60]))
  expect estate.run(61) == [
    "warning to ann by 2027-03-09: lab-disk",
    "warned, 2 snoozes: lab-disk",
    "in use 0.00, needed 0.00, at stake 40.00",
  ]

  estate.measure("lab", 300, used(62) + quiet([64, 65, 66]))
  estate.measure("other", 5, used(62) + quiet([64, 65, 66]))
  estate.measure("lab-disk", 40, quiet([64, 65, 66]))
  estate.feed.attachments = [attached("lab", "lab-disk")]
  expect estate.run(67) == [
    "withdrawal to ann: lab-disk",
    "warning to ann by 2027-03-15: other",
    "warned, 2 snoozes: other",
    "in use 300.00, needed 40.00, at stake 5.00",
  ]
}

test "use is still known after a day out of the feed, whatever later readings say" {
  var estate = Estate {}
  estate.measure("lab", 300, used(61))
  expect estate.run(61) == ["in use 300.00, needed 0.00, at stake 0.00"]

  estate.feed.resources.clear()
  _ = estate.run(62)

  // Over the whole of day 61, the morning's use averages out below the threshold.
  estate.measure("lab", 300, quiet([60, 61, 62]))
  expect estate.run(63) == ["in use 300.00, needed 0.00, at stake 0.00"]
}

test "old use isn't new again after a day out of the feed" {
  var estate = Estate {}
  estate.measure("lab", 300, used(15))
  _ = estate.run(60)

  estate.feed.resources.clear()
  estate.measure("lab-disk", 40, quiet([58, 59, 60]))
  _ = estate.run(61)

  estate.measure("lab", 300, used(15) + quiet([59, 60, 61]))
  estate.measure("lab-disk", 40, quiet([61]))
  estate.feed.attachments = [attached("lab", "lab-disk")]
  expect estate.run(62) == [
    "warning to ann by 2027-03-10: lab",
    "warned, 2 snoozes: lab-disk lab",
    "in use 0.00, needed 0.00, at stake 340.00",
  ]
}
