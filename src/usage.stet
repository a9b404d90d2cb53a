// Decides from daily readings whether a resource is in use, idle, or not measured enough to tell.
import json { Json }
import time { Date }
import ./policy { Amount, Days, Idleness, Thresholds }

part proofs/usage

pub data Reading { date: Date, metrics: Map<Text, Amount> }

pub Reading is Json

pub type Activity = active | idle | unmeasured

// Consecutive days, including both ends.
type Span { first: Date, last: Date }
  claim @first <= @last

pub Span is Json

pub type History {
  last_used: Date? = none,
  measured: Span? = none,  // The latest unbroken run of days that have a full reading.

  // Those of the last run that listed the resource. A state from an older build has none, and its
  // days count as measured by the next run's.
  thresholds: Thresholds? = none,
}

pub History is Json

pub fn History.new() -> History {
  claim result.last_used is none and result.measured is none and result.thresholds is none

  History {}
}

fn Reading.shows_use(self, idleness: Idleness) -> Bool {
  idleness.thresholds.any((metric, threshold) => {
    @metrics.get(metric) is some(amount) and amount > threshold
  })
}

// A reading of today isn't full, because the resource may still be used before the day ends.
fn Reading.is_full(self, idleness: Idleness, today: Date) -> Bool {
  @date < today and idleness.thresholds.all((metric, _) => @metrics.has(metric))
}

pub spec fn is_use(reading: Reading, idleness: Idleness) -> Bool {
  any metric, threshold in idleness.thresholds {
    reading.metrics.get(metric) is some(amount) and amount > threshold
  }
}

pub spec fn has_quiet_reading(readings: [Reading], on: Date, idleness: Idleness) -> Bool {
  any reading in readings {
    reading.date == on and every metric, threshold in idleness.thresholds {
      reading.metrics.get(metric) is some(amount) and amount <= threshold
    }
  }
}

spec fn is_recent(date: Date, idleness: Idleness, today: Date) -> Bool {
  today.day_number() - date.day_number() <= idleness.idle_days
}

pub spec fn is_recent_use(reading: Reading, idleness: Idleness, today: Date) -> Bool {
  is_recent(reading.date, idleness, today) and is_use(reading, idleness)
}

pub spec fn History.has_recent_use(self, idleness: Idleness, today: Date) -> Bool {
  @last_used is some(date) and is_recent(date, idleness, today)
}

// Use isn't new if the same or a later day's use is known.
pub spec fn History.is_new_use(self, reading: Reading, idleness: Idleness) -> Bool {
  is_use(reading, idleness) and not @knows_use_since(reading.date)
}

pub spec fn History.knows_use_since(self, date: Date) -> Bool {
  @last_used is some(known) and known >= date
}

// No use is forgotten, whether it's old or among the readings, and none is made up.
pub spec fn History.remembers_use(
  self,
  was: History,
  readings: [Reading],
  idleness: Idleness,
) -> Bool {
  (if was.last_used is some(date) { @knows_use_since(date) })
    and readings.all(reading => not is_use(reading, idleness) or @knows_use_since(reading.date))
    and (@last_used == was.last_used
      or any reading in readings { is_use(reading, idleness) and @last_used == reading.date })
}

// Here a day is its `day_number`.
spec fn covers(span: Span?, day: Int) -> Bool {
  span is some(days) and days.first.day_number() <= day <= days.last.day_number()
}

spec fn ends_before(span: Span?, today: Date) -> Bool {
  if span is some(days) { days.last < today }
}

spec fn has_full_reading(readings: [Reading], day: Int, idleness: Idleness, today: Date) -> Bool {
  day < today.day_number() and any reading in readings {
    reading.date.day_number() == day
      and every metric, _ in idleness.thresholds { reading.metrics.has(metric) }
  }
}

spec fn is_stricter(now: Thresholds, was: Thresholds) -> Bool {
  any metric, threshold in now { not was.has(metric) or threshold < was[metric] }
}

// The measured days that still count, which is none of them under stricter thresholds.
spec fn History.measured_under(self, idleness: Idleness) -> Span? {
  if @thresholds is some(was) and is_stricter(idleness.thresholds, was) { none } else { @measured }
}

// No day becomes measured without a full reading, and the next run knows by which thresholds.
pub spec fn History.measures_only(
  self,
  was: History,
  readings: [Reading],
  idleness: Idleness,
  today: Date,
) -> Bool {
  identical(@thresholds, some(idleness.thresholds)) and every day: Int {
    if covers(@measured, day) {
      covers(was.measured_under(idleness), day) or has_full_reading(readings, day, idleness, today)
    }
  }
}

// Measured days that still count are forgotten only if they come before a gap.
pub spec fn History.keeps_latest_run(
  self,
  was: History,
  readings: [Reading],
  idleness: Idleness,
  today: Date,
) -> Bool {
  every day: Int {
    if covers(was.measured_under(idleness), day)
        or has_full_reading(readings, day, idleness, today) {
      @measured is some(span) and (covers(span, day) or day < span.first.day_number() - 1)
    }
  }
}

// Each day of the idle period was measured before, or has a full reading now. Only a damaged
// history has measured today or a later day.
pub spec fn History.is_measured_with(
  self,
  readings: [Reading],
  idleness: Idleness,
  today: Date,
) -> Bool {
  ends_before(@measured_under(idleness), today)
    and every day in today.day_number() - idleness.idle_days..today.day_number() {
      covers(@measured_under(idleness), day) or has_full_reading(readings, day, idleness, today)
    }
}

// The day is measured, has no known use since, and would still count under these thresholds.
pub spec fn History.takes_as_quiet(self, date: Date, idleness: Idleness) -> Bool {
  covers(@measured_under(idleness), date.day_number()) and not @knows_use_since(date)
}

// Adds a resource's readings, which may be late, repeated or in any order, and judges it. Use from
// before the idle period only counts if it's new and `is_at_risk`, which says that the resource, or
// one that it needs, has a process to restart.
pub fn History.observe(
  edit self,
  readings: [Reading],
  idleness: Idleness,
  today: Date,
  is_at_risk: Bool,
) -> Activity {
  claim (result is :active)
    == (readings.any(reading => is_recent_use(reading, idleness, today))
      or (old self).has_recent_use(idleness, today)
      or (is_at_risk and readings.any(reading => (old self).is_new_use(reading, idleness))))

  claim @remembers_use(old self, readings, idleness)
  claim @measures_only(old self, readings, idleness, today)
  claim @keeps_latest_run(old self, readings, idleness, today)
  claim (result is :idle)
    == (result is not :active and (old self).is_measured_with(readings, idleness, today))

  var has_new_use = false
  for at, reading in readings {
    invariant if has_new_use {
      any seen in readings[..at] {
        (old self).is_new_use(seen, idleness) and @last_used == seen.date
      }
    } else {
      @last_used == old @last_used
    }

    is_latest = if @last_used is some(last) { reading.date > last } else { true }
    if is_latest and reading.shows_use(idleness) {
      @last_used = reading.date
      has_new_use = true
    }
  }

  @measure(readings, idleness, today)
  if (has_new_use and is_at_risk) or @was_used_within(idleness.idle_days, today) { return :active }
  if @was_measured_for(idleness.idle_days, today) { :idle } else { :unmeasured }
}

fn History.measure(edit self, readings: [Reading], idleness: Idleness, today: Date) {
  claim @last_used == old @last_used and @measures_only(old self, readings, idleness, today)
  claim @keeps_latest_run(old self, readings, idleness, today)
  claim @was_measured_for(idleness.idle_days, today)
    == (old self).is_measured_with(readings, idleness, today)

  @adopt_thresholds(idleness)
  dates = fully_measured_days(readings, idleness, today)
  spec known = @measured
  @measured = extended(@measured, dates)
  prove if (old self).is_measured_with(readings, idleness, today) {
    is_among(today.day_number() - 1, known, dates)
  }
}

// A day that was quiet by looser thresholds may have been busy by these, so it's forgotten.
fn History.adopt_thresholds(edit self, idleness: Idleness) {
  claim @measured == (old self).measured_under(idleness)

  if @thresholds is some(was)
      and idleness.thresholds.any((metric, now) => not was.has(metric) or now < was[metric]) {
    @measured = none
  }

  @thresholds = idleness.thresholds
}

fn fully_measured_days(readings: [Reading], idleness: Idleness, today: Date) -> List<Date> {
  claim result.is_sorted() and every date in result { date < today }
  claim every day: Int {
    result.any(date => date.day_number() == day) == has_full_reading(readings, day, idleness, today)
  }

  readings.filter(reading => reading.is_full(idleness, today)).map(reading => reading.date).sorted()
}

fn History.was_used_within(self, days: Days, today: Date) -> Bool {
  @last_used is some(date) and time.days_between(date, today) <= days
}

fn History.was_measured_for(self, days: Days, today: Date) -> Bool {
  @measured is some(span)
    and time.days_between(span.last, today) == 1
    and time.days_between(span.first, today) >= days
}

spec fn is_among(day: Int, known: Span?, dates: [Date]) -> Bool {
  covers(known, day) or any date in dates { date.day_number() == day }
}

spec fn begins_run(date: Date, known: Span?, dates: [Date]) -> Bool {
  not is_among(date.day_number() - 1, known, dates)
}

// Returns the latest unbroken run among the days of `known` and the ascending `dates`.
fn extended(known: Span?, dates: [Date]) -> Span? {
  proved require dates.is_sorted()
  claim every day: Int {
    if covers(result, day) { is_among(day, known, dates) }
  }

  claim if result is some(run) {
    begins_run(run.first, known, dates)
      and (every date in dates { date <= run.last })
      and (if known is some(was) { was.last <= run.last })
      and (dates.has(run.last) or known?.last == run.last)
  } else {
    known is none and dates.is_empty()
  }

  prove every b in 0..dates.size {
    every a in 0..b { dates[a].day_number() <= dates[b].day_number() }
  }

  earliest = dates.first() else return known
  var span = known else Span { first: earliest, last: earliest }
  for at, date in dates {
    // The run takes in all of `known`, or else it begins after a gap.
    invariant if known is some(was) {
      span.first <= was.first or (was.last < span.first and begins_run(span.first, known, dates))
    }

    invariant every done in 0..at { dates[done] <= span.last }
    invariant if known is some(was) { was.last <= span.last }

    if time.days_between(span.last, date) > 1 {
      span = Span { first: date, last: date }
    } else if date > span.last {
      span.last = date
    }
  }

  for at, date in reverse dates {
    invariant if known is some(was) {
      span.first <= was.first or (was.last < span.first and begins_run(span.first, known, dates))
    }

    invariant every done in at..dates.size { time.days_between(dates[done], span.first) != 1 }

    if time.days_between(date, span.first) == 1 { span.first = date }
  }

  span
}
