// Decides from daily readings whether a resource is in use, idle, or not measured enough to tell.
// A day that's an Int is a `day_number`.
import json { Json }
import time { Date }
import ./policy { Amount, Days, Idleness, Thresholds }
import ./spans { Gaps, Span }

part usage_terms, proofs/usage

pub data Reading { date: Date, metrics: Map<Text, Amount> }

pub Reading is Json

pub type Activity = active | idle | unmeasured

// `missing` has the days of the idle period that aren't measured.
pub data Finding { activity: Activity, missing: Gaps }

pub type History {
  last_used: Date? = none,

  // The latest unbroken run of measured days, and the runs before it. They aren't one list because
  // older builds saved only the latest, and a caller's own JSON of a Tracker can't be upgraded.
  // Running code only reaches them by `measured_runs` and `set_measured_runs`.
  measured: Span? = none,
  measured_earlier: List<Span> = [],

  // Those of the last run that listed the resource. A state from an older build has none, and its
  // days count as measured by the next run's.
  thresholds: Thresholds? = none,
}

pub History is Json { omits_defaults = true }

pub fn History.new() -> History {
  claim identical(result, History {})

  History {}
}

fn History.measured_runs(self) -> List<Span> {
  claim every day: Int { spans.covers(result, day) == @has_on_record(day) }

  var runs = @measured_earlier
  if @measured is some(latest) { runs.push(latest) }
  runs
}

fn History.set_measured_runs(edit self, runs: [Span]) {
  claim every day: Int { @has_on_record(day) == spans.covers(runs, day) }

  @measured = runs.last()
  @measured_earlier = if runs.is_empty() { [] } else { runs[..runs.size - 1] }
}

fn Reading.shows_use(self, idleness: Idleness) -> Bool {
  idleness.thresholds.any((metric, threshold) => {
    @metrics.get(metric) is some(amount) and amount > threshold
  })
}

// A reading of today isn't full, because the resource may still be used before the day ends.
fn Reading.is_full(self, idleness: Idleness, today: Date) -> Bool {
  @date < today and idleness.thresholds.all((metric, _) => @metrics.has(metric))
}

// Adds a resource's days off and its readings, which may be late, repeated or in any order, and
// judges it. Use from before the idle period only counts if it's new and `is_at_risk`, which says
// that the resource, or one that it needs, has a process to restart.
pub fn History.observe(
  edit self,
  readings: [Reading],
  off_since: Date?,
  idleness: Idleness,
  today: Date,
  is_at_risk: Bool,
) -> Finding {
  claim (result.activity is :active)
    == (readings.any(reading => is_recent_use(reading, idleness, today))
      or (old self).has_recent_use(idleness, today)
      or (is_at_risk and readings.any(reading => (old self).is_new_use(reading, idleness))))

  claim @remembers_use(old self, readings, idleness)
  claim @remembers_days(old self, readings, off_since, idleness, today)
  claim (old self).is_missing_just(result.missing, readings, off_since, idleness, today)
  claim (result.activity is :idle)
    == (result.activity is not :active
      and (old self).is_period_measured(readings, off_since, idleness, today))

  var has_new_use = false
  for at, reading in readings {
    invariant if has_new_use {
      any seen in readings[..at] {
        (old self).is_new_use(seen, idleness) and @last_used == seen.date
      }
    } else {
      @last_used == old @last_used
    }

    is_latest = if @last_used is some(last) { reading.date > last } else { true }
    if is_latest and reading.shows_use(idleness) {
      @last_used = reading.date
      has_new_use = true
    }
  }

  measured = @record_measured_days(readings, off_since, idleness, today)
  last_day = today.day_number() - 1 - idleness.reading_delay_days
  first_day = last_day + 1 - idleness.idle_days
  missing = spans.find_gaps(measured, first_day, last_day)
  has_recent_use = @last_used is some(date) and date.day_number() >= first_day
  if has_recent_use or (has_new_use and is_at_risk) {
    return Finding { activity: :active, missing }
  }

  is_measured = missing.count <= idleness.max_missing_days and spans.contain(measured, last_day)
  Finding { activity: if is_measured { :idle } else { :unmeasured }, missing }
}

// Returns all the days that are now measured. The readings' use has to be known already, since any
// after `off_since` shows that date to be stale.
fn History.record_measured_days(
  edit self,
  readings: [Reading],
  off_since: Date?,
  idleness: Idleness,
  today: Date,
) -> List<Span> {
  proved require every reading in readings {
    if is_use(reading, idleness) { @knows_use_since(reading.date) }
  }

  claim @last_used == old @last_used
    and @remembers_days(old self, readings, off_since, idleness, today)
  claim spans.are_runs(result)
    and every day: Int { spans.covers(result, day) == @has_on_record(day) }

  @adopt_thresholds(idleness)
  var known = @measured_runs()
  if off_since is some(date) {
    is_stale = @last_used is some(used) and used > date
    if not is_stale and spans.between(date, today) is some(off) { known.push(off) }
  }

  runs = spans.into_runs(known + fully_measured_days(readings, idleness, today))
  @set_measured_runs(runs)
  runs
}

// A day that was quiet by looser thresholds may have been busy by these, so it's forgotten.
fn History.adopt_thresholds(edit self, idleness: Idleness) {
  claim every day: Int {
    @has_on_record(day) == (old self).still_counts(day, idleness)
  }

  if @thresholds is some(was)
      and idleness.thresholds.any((metric, now) => not was.has(metric) or now < was[metric]) {
    @set_measured_runs([])
  }

  @thresholds = idleness.thresholds
}

fn fully_measured_days(readings: [Reading], idleness: Idleness, today: Date) -> List<Span> {
  claim every day: Int {
    spans.covers(result, day) == has_full_reading(readings, day, idleness, today)
  }

  readings.filter_map(reading => {
    if reading.is_full(idleness, today) { Span(reading.date, reading.date) } else { none }
  })
}
