import time { Date }
import ./feed { Attachment, Cost, HandOver, Reply, Resource, ResourceId, Snooze }
import ./policy { Idleness, Policy }
import ./staff { Change, Departure, Person, Position }
import ./usage { Reading }

// Tests count days from the start of 2027, so that day 1 is 2027-01-01.
pub fn day(number: Int) -> Date {
  Date { year: 2027, month: 1, day: 1 }.plus_days(number - 1) else panic("it's near 2027")
}

pub fn number_of(date: Date) -> Int { time.days_between(day(0), date) }

pub fn joined(person: Person, manager: Person? = none) -> Change {
  :joined(Position { person, manager })
}

pub fn moved(person: Person, manager: Person?) -> Change { :moved(Position { person, manager }) }

pub fn left(person: Person, successor: Person? = none) -> Change {
  :left(Departure { person, successor })
}

// A resource is idle after 2 days, stopped 3 days after its warning, and deleted 4 days after that.
pub fn short_policy() -> Policy {
  idleness = Idleness { idle_days: 2, thresholds: Map.of_pairs([("cpu", 2.0)]) }
  Policy {
    kinds: Map.of_pairs([("server", idleness)]),
    warning_days: 3,
    final_notice_days: 4,
    snooze_days: 5,
    max_snoozes: 2,
  }
}

pub fn server(id: ResourceId, owner: Person? = "ann", monthly_cost: Cost = 10) -> Resource {
  Resource { id, kind: "server", monthly_cost, owner }
}

pub fn attached(resource: ResourceId, needs: ResourceId) -> Attachment {
  Attachment { resource, needs }
}

pub fn cpu_reading(on: Int, is_busy: Bool) -> Reading {
  Reading { date: day(on), metrics: Map.of_pairs([("cpu", if is_busy { 50.0 } else { 0.5 })]) }
}

pub fn snooze(resource: ResourceId, from: Person) -> Reply { :snooze(Snooze { resource, from }) }

pub fn hand_over(resource: ResourceId, from: Person, to: Person) -> Reply {
  :hand_over(HandOver { resource, from, to })
}
