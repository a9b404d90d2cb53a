// The terms that claims use about readings and a History. A day that's an Int is a `day_number`.
part of usage

pub spec fn is_use(reading: Reading, idleness: Idleness) -> Bool {
  any metric, threshold in idleness.thresholds {
    reading.metrics.get(metric) is some(amount) and amount > threshold
  }
}

pub spec fn has_quiet_reading(readings: [Reading], on: Int, idleness: Idleness) -> Bool {
  any reading in readings {
    reading.date.day_number() == on and every metric, threshold in idleness.thresholds {
      reading.metrics.get(metric) is some(amount) and amount <= threshold
    }
  }
}

pub spec fn last_idle_day(idleness: Idleness, today: Date) -> Int {
  today.day_number() - 1 - idleness.reading_delay_days
}

pub spec fn first_idle_day(idleness: Idleness, today: Date) -> Int {
  last_idle_day(idleness, today) - idleness.idle_days + 1
}

pub spec fn idle_period(idleness: Idleness, today: Date) -> [Int] {
  range_list(first_idle_day(idleness, today), last_idle_day(idleness, today) + 1)
}

spec fn is_recent(date: Date, idleness: Idleness, today: Date) -> Bool {
  date.day_number() >= first_idle_day(idleness, today)
}

pub spec fn is_recent_use(reading: Reading, idleness: Idleness, today: Date) -> Bool {
  is_recent(reading.date, idleness, today) and is_use(reading, idleness)
}

pub spec fn History.has_recent_use(self, idleness: Idleness, today: Date) -> Bool {
  @last_used is some(date) and is_recent(date, idleness, today)
}

// Use isn't new if the same or a later day's use is known.
pub spec fn History.is_new_use(self, reading: Reading, idleness: Idleness) -> Bool {
  is_use(reading, idleness) and not @knows_use_since(reading.date)
}

pub spec fn History.knows_use_since(self, date: Date) -> Bool {
  @last_used is some(known) and known >= date
}

// No use is forgotten, whether it's old or among the readings, and none is made up.
pub spec fn History.remembers_use(
  self,
  was: History,
  readings: [Reading],
  idleness: Idleness,
) -> Bool {
  (if was.last_used is some(date) { @knows_use_since(date) })
    and readings.all(reading => not is_use(reading, idleness) or @knows_use_since(reading.date))
    and (@last_used == was.last_used
      or any reading in readings { is_use(reading, idleness) and @last_used == reading.date })
}

spec fn has_full_reading(readings: [Reading], day: Int, idleness: Idleness, today: Date) -> Bool {
  day < today.day_number() and any reading in readings {
    reading.date.day_number() == day
      and every metric, _ in idleness.thresholds { reading.metrics.has(metric) }
  }
}

// The resource was off for the whole of the day, which is over.
pub spec fn is_day_off(off_since: Date?, day: Int, today: Date) -> Bool {
  off_since is some(date) and date.day_number() < day < today.day_number()
}

// The resource was used after it was said to be off, by earlier readings or by these.
spec fn History.disproves(self, off_since: Date?, readings: [Reading], idleness: Idleness) -> Bool {
  date = off_since else return false
  (@last_used is some(used) and used > date)
    or any reading in readings { reading.date > date and is_use(reading, idleness) }
}

spec fn is_stricter(now: Thresholds, was: Thresholds) -> Bool {
  any metric, threshold in now { not was.has(metric) or threshold < was[metric] }
}

// The history holds the day as measured, whatever today's thresholds are.
spec fn History.has_on_record(self, day: Int) -> Bool {
  spans.covers(@measured_earlier, day) or (@measured is some(latest) and latest.has(day))
}

// The day is on record and still counts, as none does under stricter thresholds.
spec fn History.still_counts(self, day: Int, idleness: Idleness) -> Bool {
  @has_on_record(day) and not (@thresholds is some(was) and is_stricter(idleness.thresholds, was))
}

// The day is measured once today's feed is taken in. It was on record and still counts, or has a
// full reading now, or is a day off by a date that can be believed.
spec fn History.is_day_measured(
  self,
  day: Int,
  readings: [Reading],
  off_since: Date?,
  idleness: Idleness,
  today: Date,
) -> Bool {
  @still_counts(day, idleness)
    or has_full_reading(readings, day, idleness, today)
    or (is_day_off(off_since, day, today) and not @disproves(off_since, readings, idleness))
}

// Each day on record was so before, or has a reading.
pub spec fn History.adds_only_days_with_readings(self, was: History, readings: [Reading]) -> Bool {
  every day: Int {
    if @has_on_record(day) {
      was.has_on_record(day) or any reading in readings { reading.date.day_number() == day }
    }
  }
}

// The next run knows just which days are measured, and by which thresholds.
pub spec fn History.remembers_days(
  self,
  was: History,
  readings: [Reading],
  off_since: Date?,
  idleness: Idleness,
  today: Date,
) -> Bool {
  identical(@thresholds, some(idleness.thresholds)) and every day: Int {
    @has_on_record(day) == was.is_day_measured(day, readings, off_since, idleness, today)
  }
}

spec fn History.count_missing(
  self,
  readings: [Reading],
  off_since: Date?,
  idleness: Idleness,
  today: Date,
) -> Int {
  idle_period(idleness, today)
    .count(day => not @is_day_measured(day, readings, off_since, idleness, today))
}

// All the missing days are counted, and each unbroken run of those that have dates is listed.
pub spec fn History.is_missing_just(
  self,
  missing: Gaps,
  readings: [Reading],
  off_since: Date?,
  idleness: Idleness,
  today: Date,
) -> Bool {
  first = max(first_idle_day(idleness, today), spans.first_day_of_calendar())
  missing.count == @count_missing(readings, off_since, idleness, today)
    and spans.are_runs(missing.runs)
    and every day: Int {
      spans.covers(missing.runs, day)
        == (first <= day <= last_idle_day(idleness, today)
          and not @is_day_measured(day, readings, off_since, idleness, today))
    }
}

// No more days are missing than the kind allows, and the idle period's last isn't one of them.
pub spec fn History.is_period_measured(
  self,
  readings: [Reading],
  off_since: Date?,
  idleness: Idleness,
  today: Date,
) -> Bool {
  @count_missing(readings, off_since, idleness, today) <= idleness.max_missing_days
    and @is_day_measured(last_idle_day(idleness, today), readings, off_since, idleness, today)
}

// The day is on record, would still count under these thresholds, and has no known use since.
pub spec fn History.takes_as_quiet(self, day: Int, idleness: Idleness) -> Bool {
  @still_counts(day, idleness) and not (@last_used is some(date) and date.day_number() >= day)
}
