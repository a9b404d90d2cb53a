// Lemmas for the law on looser thresholds.
part of usage

// A run under `applied` took the history from `was` to `now`.
pub proof fn quiet_needs_a_reading(
  was: History,
  now: History,
  readings: [Reading],
  off_since: Date?,
  applied: Idleness,
  today: Date,
  idleness: Idleness,
) {
  require now.remembers_use(was, readings, applied)
  require now.remembers_days(was, readings, off_since, applied, today)
  claim every on: Int {
    if now.takes_as_quiet(on, idleness) {
      was.takes_as_quiet(on, idleness)
        or has_quiet_reading(readings, on, idleness)
        or is_day_off(off_since, on, today)
    }
  }
}
