// Decides from daily readings whether a resource is in use, idle, or not measured enough to tell.
import json { Json }
import time { Date }
import ./policy { Amount, Days, Idleness }

pub data Reading { date: Date, metrics: Map<Text, Amount> }

pub type Activity = active | idle | unmeasured

// Consecutive days, including both ends.
data Span { first: Date, last: Date }

pub type History {
  last_used: Date? = none,
  measured: Span? = none,  // The latest unbroken run of days that have a full reading.
}

pub History is Json

pub fn History.new() -> History { History {} }

fn Reading.shows_use(self, idleness: Idleness) -> Bool {
  idleness.thresholds.any((metric, threshold) => {
    @metrics.get(metric) is some(amount) and amount > threshold
  })
}

// A reading of today isn't full, because the resource may still be used before the day ends.
fn Reading.is_full(self, idleness: Idleness, today: Date) -> Bool {
  @date < today and idleness.thresholds.all((metric, _) => @metrics.has(metric))
}

pub spec fn is_use(reading: Reading, idleness: Idleness) -> Bool {
  any metric, threshold in idleness.thresholds {
    reading.metrics.get(metric) is some(amount) and amount > threshold
  }
}

spec fn is_recent(date: Date, idleness: Idleness, today: Date) -> Bool {
  today.day_number() - date.day_number() <= idleness.idle_days
}

pub spec fn is_recent_use(reading: Reading, idleness: Idleness, today: Date) -> Bool {
  is_recent(reading.date, idleness, today) and is_use(reading, idleness)
}

pub spec fn History.has_recent_use(self, idleness: Idleness, today: Date) -> Bool {
  @last_used is some(date) and is_recent(date, idleness, today)
}

// Use isn't new if the same or a later day's use is known.
pub spec fn History.is_new_use(self, reading: Reading, idleness: Idleness) -> Bool {
  is_use(reading, idleness) and not @knows_use_since(reading.date)
}

pub spec fn History.knows_use_since(self, date: Date) -> Bool {
  @last_used is some(known) and known >= date
}

// No use is forgotten, whether it's old or among the readings, and none is made up.
pub spec fn History.remembers_use(
  self,
  was: History,
  readings: [Reading],
  idleness: Idleness,
) -> Bool {
  (if was.last_used is some(date) { @knows_use_since(date) })
    and readings.all(reading => not is_use(reading, idleness) or @knows_use_since(reading.date))
    and (@last_used == was.last_used
      or any reading in readings { is_use(reading, idleness) and @last_used == reading.date })
}

// Adds a resource's readings, which may be late, repeated or in any order, and judges it. Use from
// before the idle period only counts if it's new and `is_at_risk`, which says that the resource, or
// one that it needs, has a process to restart.
pub fn History.observe(
  edit self,
  readings: [Reading],
  idleness: Idleness,
  today: Date,
  is_at_risk: Bool,
) -> Activity {
  claim (result is :active)
    == (readings.any(reading => is_recent_use(reading, idleness, today))
      or (old self).has_recent_use(idleness, today)
      or (is_at_risk and readings.any(reading => (old self).is_new_use(reading, idleness))))

  claim @remembers_use(old self, readings, idleness)

  var has_new_use = false
  for at, reading in readings {
    invariant every seen in readings[..at] {
      if seen.shows_use(idleness) { @last_used is some(date) and date >= seen.date }
    }

    invariant if has_new_use {
      any seen in readings[..at] {
        (old self).is_new_use(seen, idleness) and @last_used == seen.date
      }
    } else {
      @last_used == old @last_used
    }

    is_latest = if @last_used is some(last) { reading.date > last } else { true }
    if is_latest and reading.shows_use(idleness) {
      @last_used = reading.date
      has_new_use = true
    }
  }

  full = readings.filter(reading => reading.is_full(idleness, today))
  @measured = extended(@measured, full.map(reading => reading.date).sorted())

  if (has_new_use and is_at_risk) or @was_used_within(idleness.idle_days, today) { return :active }
  if @was_measured_for(idleness.idle_days, today) { :idle } else { :unmeasured }
}

fn History.was_used_within(self, days: Days, today: Date) -> Bool {
  @last_used is some(date) and time.days_between(date, today) <= days
}

fn History.was_measured_for(self, days: Days, today: Date) -> Bool {
  @measured is some(span)
    and time.days_between(span.last, today) == 1
    and time.days_between(span.first, today) >= days
}

// Returns the latest unbroken run among the days of `known` and the ascending `dates`.
fn extended(known: Span?, dates: [Date]) -> Span? {
  earliest = dates.first() else return known
  var span = known else Span { first: earliest, last: earliest }
  for date in dates {
    if time.days_between(span.last, date) > 1 { span.first = date }
    if date > span.last { span.last = date }
  }

  for date in reverse dates {
    if time.days_between(date, span.first) == 1 { span.first = date }
  }

  span
}
