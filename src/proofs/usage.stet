// Lemmas for the law on looser thresholds.
part of usage

// A run under `applied` took the history from `was` to `now`.
pub proof fn quiet_needs_a_reading(
  was: History,
  now: History,
  readings: [Reading],
  applied: Idleness,
  today: Date,
  on: Date,
  idleness: Idleness,
) {
  require now.remembers_use(was, readings, applied)
  require now.remembers_days(was, readings, applied, today)
  claim if now.takes_as_quiet(on, idleness) {
    was.takes_as_quiet(on, idleness) or has_quiet_reading(readings, on, idleness)
  }
}

pub proof fn idle_days_are_quiet(
  was: History,
  readings: [Reading],
  today: Date,
  on: Date,
  idleness: Idleness,
) {
  require 1 <= time.days_between(on, today) <= idleness.idle_days
  claim if was.is_measured_with(readings, idleness, today)
      and not was.has_recent_use(idleness, today)
      and not readings.any(reading => is_recent_use(reading, idleness, today)) {
    was.takes_as_quiet(on, idleness) or has_quiet_reading(readings, on, idleness)
  }
}
