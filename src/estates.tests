// How tests run a day through the library and read its report. Every day, in what's given and in
// what's expected, is a number as `day` counts them.
import ./feed { Attachment, Feed, Resource, ResourceId }
import ./helpers { cpu_reading, day, joined, number_of }
import ./policy { Policy }
import ./report { Report }
import ./staff { Person }
import ./tracker { Tracker }
import ./usage { Reading }

pub data Estate {
  policy: Policy,
  feed: Feed,  // for the next run
  tracker: Tracker = Tracker(),
  last_day: Int = 0,  // of the last run
}

// The staff join in the first feed.
pub fn Estate.new(
  policy: Policy,
  resources: [Resource],
  attachments: [Attachment] = [],
  staff: [Person] = ["ann"],
) -> Estate {
  staff_changes = staff.map(person => joined(person))
  Estate { policy, feed: Feed { resources, attachments, staff_changes } }
}

pub fn Estate.list(edit self, resource: Resource) { @feed.resources.push(resource) }

pub fn Estate.unlist(edit self, id: ResourceId) {
  @feed.resources.retain(resource => resource.id != id)
}

pub fn Estate.resource(self, id: ResourceId) -> edit Resource {
  @feed.resources.first_where(resource => resource.id == id) else panic("it's listed")
}

// Adds readings to the next feed.
pub fn Estate.measure(edit self, id: ResourceId, readings: [Reading]) {
  @feed.usage.get_or_insert(id, []).extend(readings)
}

// Adds a reading of each day for each listed resource, which is quiet unless that one is `busy`.
pub fn Estate.measure_all(
  edit self,
  days: [Int],
  busy: [ResourceId] = [],
  except: [ResourceId] = [],
) {
  for id in @feed.resources.map(resource => resource.id) {
    if not except.has(id) { @measure(id, days.map(on => cpu_reading(on, busy.has(id)))) }
  }
}

// The resources and attachments stay in the feed, and its news is cleared.
pub fn Estate.run(edit self, today: Int) -> Report {
  decisions = @tracker.run(@policy, @feed, day(today))
  @feed = Feed { resources: @feed.resources, attachments: @feed.attachments }
  @last_day = today
  Report(decisions, @policy, day(today))
}

// Describes the notices, actions and groups, and then the costs.
pub fn summary(report: Report) -> List<Text> {
  var lines = List<Text>()
  for notice in report.notices {
    by = notice.deadline.map(date => " by day {number_of(date)}") else ""
    lines.push("{notice.kind.name} to {notice.to}{by}: {names(notice.resources)}")
  }

  for due in report.actions { lines.push("{due.action.name}: {names(due.resources)}") }
  for group in report.groups {
    lines.push("{group.status.name}, {group.snoozes_left} snoozes: {names(group.resources)}")
    for days in group.missing else [] {
      lines.push("missing days {number_of(days.first)} to {number_of(days.last)}: {days.resource}")
    }
  }

  cost = report.monthly_cost
  lines.push("in use {cost.in_use}, needed {cost.needed}, at stake {cost.at_stake}")
  lines
}

// Each group's `next_stage_on`.
pub fn next_stages(report: Report) -> List<Int?> {
  report.groups.map(group => group.next_stage_on.map(date => number_of(date)))
}

pub fn names(ids: [ResourceId]) -> Text { ids.map(id => "{id}").join(" ") }
