// Ann's resources, for tests that choose each reading and look at whole reports.
import time { Date }
import ./feed { Feed, Money, ResourceId }
import ./helpers { attached, cpu_reading, day, joined, number_of, server, short_policy }
import ./policy { Idleness, Policy }
import ./report { Report }
import ./tracker { Tracker }
import ./usage { Reading }

fn weekly_policy() -> Policy {
  idleness = Idleness { idle_days: 3, thresholds: Map.of_pairs([("cpu", 2.0)]) }
  Policy { ..short_policy(), kinds: Map.of_pairs([("server", idleness)]), warning_days: 7 }
}

pub fn quiet(days: [Int]) -> List<Reading> { days.map(on => cpu_reading(on, false)) }
pub fn used(on: Int) -> List<Reading> { [cpu_reading(on, true)] }

pub data Estate {
  tracker: Tracker = Tracker(),
  policy: Policy = weekly_policy(),
  feed: Feed = Feed { resources: [], attachments: [] },
  next_stages: List<Date?> = [],  // of each group in the last report
}

// Gives the next feed a resource's readings, and lists the resource from now on.
pub fn Estate.measure(edit self, id: ResourceId, cost: Int, readings: List<Reading>) {
  @feed.resources.push_unique(server(id, "ann", Money(cost)))
  @feed.usage[id] = readings
}

// Describes the day's notices, actions and groups, and then the costs.
pub fn Estate.run(edit self, today: Int) -> List<Text> {
  @feed.staff_changes.insert(0, joined("ann"))
  decisions = @tracker.run(@policy, @feed, day(today))
  report = Report(decisions, @policy, day(today))
  @feed = Feed { resources: @feed.resources, attachments: @feed.attachments }
  @next_stages = report.groups.map(group => group.next_stage_on)

  var lines = List<Text>()
  for notice in report.notices {
    by = notice.deadline.map(date => " by day {number_of(date)}") else ""
    lines.push("{notice.kind.name} to {notice.to}{by}: {names(notice.resources)}")
  }

  for due in report.actions { lines.push("{due.action.name}: {names(due.resources)}") }
  for group in report.groups {
    lines.push("{group.status.name}, {group.snoozes_left} snoozes: {names(group.resources)}")
    for days in group.missing else [] {
      lines.push("missing days {number_of(days.first)} to {number_of(days.last)}: {days.resource}")
    }
  }

  cost = report.monthly_cost
  lines.push("in use {cost.in_use}, needed {cost.needed}, at stake {cost.at_stake}")
  lines
}

fn names(ids: [ResourceId]) -> Text { ids.map(id => "{id}").join(" ") }
