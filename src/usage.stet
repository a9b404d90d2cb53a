// Decides from daily readings whether a resource is in use, idle, or not measured enough to tell.
// A day that's an Int is a `day_number`.
import json { Json }
import time { Date }
import ./policy { Amount, Days, Idleness, Thresholds }
import ./spans { Gaps, Span }

part proofs/usage

pub data Reading { date: Date, metrics: Map<Text, Amount> }

pub Reading is Json

pub type Activity = active | idle | unmeasured

// `missing` has the days of the idle period that aren't measured.
pub data Finding { activity: Activity, missing: Gaps }

pub type History {
  last_used: Date? = none,

  // The latest unbroken run of measured days, and the runs before it. They aren't one list because
  // older builds saved only the latest, and a caller's own JSON of a Tracker can't be upgraded.
  measured: Span? = none,
  measured_earlier: List<Span> = [],

  // Those of the last run that listed the resource. A state from an older build has none, and its
  // days count as measured by the next run's.
  thresholds: Thresholds? = none,
}

pub History is Json { omits_defaults = true }

pub fn History.new() -> History {
  claim result.last_used is none and result.measured is none and result.thresholds is none
  claim result.measured_earlier.is_empty()

  History {}
}

fn Reading.shows_use(self, idleness: Idleness) -> Bool {
  idleness.thresholds.any((metric, threshold) => {
    @metrics.get(metric) is some(amount) and amount > threshold
  })
}

// A reading of today isn't full, because the resource may still be used before the day ends.
fn Reading.is_full(self, idleness: Idleness, today: Date) -> Bool {
  @date < today and idleness.thresholds.all((metric, _) => @metrics.has(metric))
}

pub spec fn is_use(reading: Reading, idleness: Idleness) -> Bool {
  any metric, threshold in idleness.thresholds {
    reading.metrics.get(metric) is some(amount) and amount > threshold
  }
}

pub spec fn has_quiet_reading(readings: [Reading], on: Int, idleness: Idleness) -> Bool {
  any reading in readings {
    reading.date.day_number() == on and every metric, threshold in idleness.thresholds {
      reading.metrics.get(metric) is some(amount) and amount <= threshold
    }
  }
}

pub spec fn last_idle_day(idleness: Idleness, today: Date) -> Int {
  today.day_number() - 1 - idleness.reading_delay_days
}

pub spec fn first_idle_day(idleness: Idleness, today: Date) -> Int {
  last_idle_day(idleness, today) - idleness.idle_days + 1
}

pub spec fn idle_period(idleness: Idleness, today: Date) -> [Int] {
  range_list(first_idle_day(idleness, today), last_idle_day(idleness, today) + 1)
}

spec fn is_recent(date: Date, idleness: Idleness, today: Date) -> Bool {
  date.day_number() >= first_idle_day(idleness, today)
}

pub spec fn is_recent_use(reading: Reading, idleness: Idleness, today: Date) -> Bool {
  is_recent(reading.date, idleness, today) and is_use(reading, idleness)
}

pub spec fn History.has_recent_use(self, idleness: Idleness, today: Date) -> Bool {
  @last_used is some(date) and is_recent(date, idleness, today)
}

// Use isn't new if the same or a later day's use is known.
pub spec fn History.is_new_use(self, reading: Reading, idleness: Idleness) -> Bool {
  is_use(reading, idleness) and not @knows_use_since(reading.date)
}

pub spec fn History.knows_use_since(self, date: Date) -> Bool {
  @last_used is some(known) and known >= date
}

// No use is forgotten, whether it's old or among the readings, and none is made up.
pub spec fn History.remembers_use(
  self,
  was: History,
  readings: [Reading],
  idleness: Idleness,
) -> Bool {
  (if was.last_used is some(date) { @knows_use_since(date) })
    and readings.all(reading => not is_use(reading, idleness) or @knows_use_since(reading.date))
    and (@last_used == was.last_used
      or any reading in readings { is_use(reading, idleness) and @last_used == reading.date })
}

spec fn has_full_reading(readings: [Reading], day: Int, idleness: Idleness, today: Date) -> Bool {
  day < today.day_number() and any reading in readings {
    reading.date.day_number() == day
      and every metric, _ in idleness.thresholds { reading.metrics.has(metric) }
  }
}

// The resource was off for the whole of the day, which is over.
pub spec fn is_day_off(off_since: Date?, day: Int, today: Date) -> Bool {
  off_since is some(date) and date.day_number() < day < today.day_number()
}

// The resource was used after it was said to be off, by earlier readings or by these.
spec fn History.disproves(self, off_since: Date?, readings: [Reading], idleness: Idleness) -> Bool {
  date = off_since else return false
  (@last_used is some(used) and used > date)
    or any reading in readings { reading.date > date and is_use(reading, idleness) }
}

spec fn is_stricter(now: Thresholds, was: Thresholds) -> Bool {
  any metric, threshold in now { not was.has(metric) or threshold < was[metric] }
}

spec fn History.has_measured(self, day: Int) -> Bool {
  spans.covers(@measured_earlier, day) or (@measured is some(latest) and latest.has(day))
}

// The day is measured and still counts, as none does under stricter thresholds.
spec fn History.has_measured_under(self, day: Int, idleness: Idleness) -> Bool {
  @has_measured(day) and not (@thresholds is some(was) and is_stricter(idleness.thresholds, was))
}

// The day was measured before and still counts, or has a full reading now, or is a day off by a
// date that can be believed.
spec fn History.measures(
  self,
  day: Int,
  readings: [Reading],
  off_since: Date?,
  idleness: Idleness,
  today: Date,
) -> Bool {
  @has_measured_under(day, idleness)
    or has_full_reading(readings, day, idleness, today)
    or (is_day_off(off_since, day, today) and not @disproves(off_since, readings, idleness))
}

// Each measured day was measured before, or has a reading.
pub spec fn History.measures_only_readings(self, was: History, readings: [Reading]) -> Bool {
  every day: Int {
    if @has_measured(day) {
      was.has_measured(day) or any reading in readings { reading.date.day_number() == day }
    }
  }
}

// The next run knows just which days are measured, and by which thresholds.
pub spec fn History.remembers_days(
  self,
  was: History,
  readings: [Reading],
  off_since: Date?,
  idleness: Idleness,
  today: Date,
) -> Bool {
  identical(@thresholds, some(idleness.thresholds)) and every day: Int {
    @has_measured(day) == was.measures(day, readings, off_since, idleness, today)
  }
}

spec fn History.count_missing(
  self,
  readings: [Reading],
  off_since: Date?,
  idleness: Idleness,
  today: Date,
) -> Int {
  idle_period(idleness, today)
    .count(day => not @measures(day, readings, off_since, idleness, today))
}

// All the missing days are counted, and each unbroken run of those that have dates is listed.
pub spec fn History.is_missing_just(
  self,
  missing: Gaps,
  readings: [Reading],
  off_since: Date?,
  idleness: Idleness,
  today: Date,
) -> Bool {
  first = max(first_idle_day(idleness, today), spans.first_day_of_calendar())
  missing.count == @count_missing(readings, off_since, idleness, today)
    and spans.are_runs(missing.runs)
    and every day: Int {
      spans.covers(missing.runs, day)
        == (first <= day <= last_idle_day(idleness, today)
          and not @measures(day, readings, off_since, idleness, today))
    }
}

// No more days are missing than the kind allows, and the idle period's last isn't one of them.
pub spec fn History.is_measured_with(
  self,
  readings: [Reading],
  off_since: Date?,
  idleness: Idleness,
  today: Date,
) -> Bool {
  @count_missing(readings, off_since, idleness, today) <= idleness.max_missing_days
    and @measures(last_idle_day(idleness, today), readings, off_since, idleness, today)
}

// The day is measured, has no known use since, and would still count under these thresholds.
pub spec fn History.takes_as_quiet(self, day: Int, idleness: Idleness) -> Bool {
  @has_measured_under(day, idleness) and not (@last_used is some(date) and date.day_number() >= day)
}

// Adds a resource's days off and its readings, which may be late, repeated or in any order, and
// judges it. Use from before the idle period only counts if it's new and `is_at_risk`, which says
// that the resource, or one that it needs, has a process to restart.
pub fn History.observe(
  edit self,
  readings: [Reading],
  off_since: Date?,
  idleness: Idleness,
  today: Date,
  is_at_risk: Bool,
) -> Finding {
  claim (result.activity is :active)
    == (readings.any(reading => is_recent_use(reading, idleness, today))
      or (old self).has_recent_use(idleness, today)
      or (is_at_risk and readings.any(reading => (old self).is_new_use(reading, idleness))))

  claim @remembers_use(old self, readings, idleness)
  claim @remembers_days(old self, readings, off_since, idleness, today)
  claim (old self).is_missing_just(result.missing, readings, off_since, idleness, today)
  claim (result.activity is :idle)
    == (result.activity is not :active
      and (old self).is_measured_with(readings, off_since, idleness, today))

  var has_new_use = false
  for at, reading in readings {
    invariant if has_new_use {
      any seen in readings[..at] {
        (old self).is_new_use(seen, idleness) and @last_used == seen.date
      }
    } else {
      @last_used == old @last_used
    }

    is_latest = if @last_used is some(last) { reading.date > last } else { true }
    if is_latest and reading.shows_use(idleness) {
      @last_used = reading.date
      has_new_use = true
    }
  }

  measured = @measure(readings, off_since, idleness, today)
  last_day = today.day_number() - 1 - idleness.reading_delay_days
  first_day = last_day + 1 - idleness.idle_days
  missing = spans.find_gaps(measured, first_day, last_day)
  has_recent_use = @last_used is some(date) and date.day_number() >= first_day
  if has_recent_use or (has_new_use and is_at_risk) {
    return Finding { activity: :active, missing }
  }

  is_measured = missing.count <= idleness.max_missing_days and spans.contain(measured, last_day)
  Finding { activity: if is_measured { :idle } else { :unmeasured }, missing }
}

// Returns all the days that are now measured. The readings' use has to be known already, since any
// after `off_since` shows that date to be stale.
fn History.measure(
  edit self,
  readings: [Reading],
  off_since: Date?,
  idleness: Idleness,
  today: Date,
) -> List<Span> {
  proved require every reading in readings {
    if is_use(reading, idleness) { @knows_use_since(reading.date) }
  }

  claim @last_used == old @last_used
    and @remembers_days(old self, readings, off_since, idleness, today)
  claim spans.are_runs(result)
    and every day: Int { spans.covers(result, day) == @has_measured(day) }

  @adopt_thresholds(idleness)
  var known = @measured_earlier
  if @measured is some(latest) { known.push(latest) }
  if off_since is some(date) {
    is_stale = @last_used is some(used) and used > date
    if not is_stale and spans.between(date, today) is some(off) { known.push(off) }
  }

  runs = spans.into_runs(known + fully_measured_days(readings, idleness, today))
  if runs.last() is some(latest) {
    @measured = latest
    @measured_earlier = runs[..runs.size - 1]
  }

  runs
}

// A day that was quiet by looser thresholds may have been busy by these, so it's forgotten.
fn History.adopt_thresholds(edit self, idleness: Idleness) {
  claim every day: Int {
    @has_measured(day) == (old self).has_measured_under(day, idleness)
  }

  if @thresholds is some(was)
      and idleness.thresholds.any((metric, now) => not was.has(metric) or now < was[metric]) {
    @measured = none
    @measured_earlier = []
  }

  @thresholds = idleness.thresholds
}

fn fully_measured_days(readings: [Reading], idleness: Idleness, today: Date) -> List<Span> {
  claim every day: Int {
    spans.covers(result, day) == has_full_reading(readings, day, idleness, today)
  }

  readings.filter_map(reading => {
    if reading.is_full(idleness, today) { Span(reading.date, reading.date) } else { none }
  })
}
