import time { Date }
import ./feed { Attachment, Cost, HandOver, Reply, Resource, ResourceId, Snooze }
import ./policy { Amount, Days, Delay, Idleness, Policy }
import ./staff { Change, Departure, Person, Position }
import ./usage { Reading }

// Tests count days from the start of 2027, so that day 1 is 2027-01-01.
pub fn day(number: Int) -> Date {
  Date { year: 2027, month: 1, day: 1 }.plus_days(number - 1) else panic("it's in the calendar")
}

pub fn number_of(date: Date) -> Int { time.days_between(day(0), date) }

pub fn joined(person: Person, manager: Person? = none) -> Change {
  :joined(Position { person, manager })
}

pub fn moved(person: Person, manager: Person?) -> Change { :moved(Position { person, manager }) }

pub fn left(person: Person, successor: Person? = none) -> Change {
  :left(Departure { person, successor })
}

// A kind whose only metric is "cpu".
pub fn idle_after(idle_days: Days, delay: Delay = 0, max_missing_days: Int = 0) -> Idleness {
  thresholds = Map.of_pairs<Text, Amount>([("cpu", 2.0)])
  Idleness { idle_days, thresholds, reading_delay_days: delay, max_missing_days }
}

// It allows 2 snoozes of 5 days.
pub fn policy_of(kinds: [(Str, Idleness)], warning_days: Days, final_notice_days: Days) -> Policy {
  Policy {
    kinds: Map.of(kinds, ((name, idleness)) => (Text(name), idleness)),
    warning_days,
    final_notice_days,
    snooze_days: 5,
    max_snoozes: 2,
  }
}

pub fn short_policy() -> Policy {
  policy_of([("server", idle_after(2))], warning_days: 3, final_notice_days: 4)
}

pub fn weekly_policy() -> Policy {
  policy_of([("server", idle_after(3))], warning_days: 7, final_notice_days: 4)
}

pub fn server(
  id: ResourceId,
  owner: Person? = "ann",
  monthly_cost: Cost = 10,
  kind: Str = "server",
  off_since: Date? = none,
) -> Resource {
  Resource { id, kind, monthly_cost, owner, off_since }
}

pub fn disk(id: ResourceId, owner: Person?, monthly_cost: Cost) -> Resource {
  Resource { id, kind: "disk", monthly_cost, owner }
}

pub fn attached(resource: ResourceId, needs: ResourceId) -> Attachment {
  Attachment { resource, needs }
}

pub fn cpu_reading(on: Int, is_busy: Bool) -> Reading {
  Reading { date: day(on), metrics: Map.of_pairs([("cpu", if is_busy { 50.0 } else { 0.5 })]) }
}

pub fn quiet(days: [Int]) -> List<Reading> { days.map(on => cpu_reading(on, false)) }
pub fn used(on: Int) -> List<Reading> { [cpu_reading(on, true)] }

pub fn snooze(resource: ResourceId, from: Person) -> Reply { :snooze(Snooze { resource, from }) }

pub fn hand_over(resource: ResourceId, from: Person, to: Person) -> Reply {
  :hand_over(HandOver { resource, from, to })
}
