// What the finance team decides: when a resource is idle, how long its owner has to react, and how
// often they may ask for more time.
import json { Json }
import ./staff { Person }

// The upper bound is the length of the calendar, from the year 0 to 9999.
pub type Days = Int where 1 <= it <= 3_652_425

// How many days late a kind's readings may be.
pub type Delay = Int where 0 <= it <= 30

// A measure of one day's usage, in whatever unit its metric has.
pub type Amount = F64 where it >= 0.0, "can't be negative"

// With no thresholds, no amount of use would ever count.
pub type Thresholds = Map<Text, Amount> where not it.is_empty(), "needs at least one metric"

// A resource is idle when no metric has been above its threshold for `idle_days` in a row. Those
// days are its idle period, which ends `reading_delay_days` before yesterday.
pub data Idleness {
  idle_days: Days,
  thresholds: Thresholds,
  reading_delay_days: Delay = 0,
  max_missing_days: Int = 0,  // how many of those days, other than the last, needn't be measured
} where 0 <= max_missing_days < idle_days, "max_missing_days must be 0 to one less than idle_days"

pub data Policy {
  kinds: Map<Text, Idleness>,
  warning_days: Days,       // from the warning to stopping
  final_notice_days: Days,  // from stopping to deletion
  snooze_days: Days,
  max_snoozes: Size,
  fallback_owner: Person? = none,
}

pub Policy is Json

internal spec fn Policy.delay_of(self, kind: Str) -> Delay {
  @kinds.get(kind)?.reading_delay_days else 0
}

// How long a group whose members have these kinds waits after each deadline. Any member's late
// reading could save the others, so it waits for its slowest.
internal fn Policy.group_delay(self, kinds: [Str]) -> Delay {
  claim every kind in kinds { @delay_of(kind) <= result }
  claim result == 0 or any kind in kinds { @delay_of(kind) == result }

  var longest: Delay = 0
  for kind in kinds { longest = max(longest, @kinds[kind].reading_delay_days) }
  longest
}
