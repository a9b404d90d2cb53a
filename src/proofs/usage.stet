// Lemmas for the law on looser thresholds.
part of usage

// A run under `applied` took the history from `was` to `now`.
pub proof fn quiet_needs_a_reading(
  was: History,
  now: History,
  readings: [Reading],
  off_since: Date?,
  applied: Idleness,
  today: Date,
  idleness: Idleness,
) {
  require now.remembers_use(was, readings, applied)
  require now.remembers_days(was, readings, off_since, applied, today)
  claim every on: Int {
    if now.takes_as_quiet(on, idleness) {
      was.takes_as_quiet(on, idleness)
        or has_quiet_reading(readings, on, idleness)
        or is_day_off(off_since, on, today)
    }
  }
}

pub proof fn idle_days_are_quiet(
  was: History,
  readings: [Reading],
  off_since: Date?,
  today: Date,
  idleness: Idleness,
  is_quiet: fn(Int) -> Bool,
) {
  require was.is_period_measured(readings, off_since, idleness, today)
  require not was.has_recent_use(idleness, today)
  require not readings.any(reading => is_recent_use(reading, idleness, today))
  require every on: Int {
    if was.takes_as_quiet(on, idleness)
        or has_quiet_reading(readings, on, idleness)
        or is_day_off(off_since, on, today) {
      is_quiet(on)
    }
  }

  claim idle_period(idleness, today).count(on => not is_quiet(on)) <= idleness.max_missing_days
  claim is_quiet(last_idle_day(idleness, today))

  prove every on in idle_period(idleness, today) {
    if was.is_day_measured(on, readings, off_since, idleness, today) { is_quiet(on) }
  }
}
