// Sets of days, kept as unbroken runs so that a long run costs no more than a short one. A day
// that's an Int is a `day_number`.
import json { Json }
import time { Date, DayNumber }

part proofs/spans

// Consecutive days, including both ends.
pub type Span { pub readonly first: Date, pub readonly last: Date }
  claim @first <= @last

pub Span is Json

internal fn Span.new(first: Date, last: Date) -> Span {
  require first <= last

  Span { first, last }
}

internal spec fn Span.has(self, day: Int) -> Bool {
  @first.day_number() <= day <= @last.day_number()
}

// The days after one date and before another, if there are any.
pub fn between(after: Date, before: Date) -> Span? {
  if time.days_between(after, before) < 2 { return none }
  numbered(after.day_number() + 1, before.day_number() - 1)
}

pub spec fn covers(spans: [Span], day: Int) -> Bool {
  any span in spans { span.has(day) }
}

pub fn contain(spans: [Span], day: Int) -> Bool {
  claim result == covers(spans, day)

  spans.any(span => span.first.day_number() <= day <= span.last.day_number())
}

// They're in order, with at least a day between any two.
pub spec fn are_runs(spans: [Span]) -> Bool {
  every b in 0..spans.size {
    every a in 0..b { spans[a].last.day_number() + 1 < spans[b].first.day_number() }
  }
}

// Joins the spans that overlap or touch.
pub fn into_runs(take spans: List<Span>) -> List<Span> {
  claim are_runs(result)
  claim every day: Int { covers(result, day) == covers(old spans, day) }

  spans.sort_by_int(span => span.first.day_number())
  var runs = List<Span>()
  for at, span in spans {
    invariant every day: Int { covers(runs, day) == covers(spans[..at], day) }
    invariant if runs.last() is some(latest) {
      every later in at..spans.size { latest.first.day_number() <= spans[later].first.day_number() }
    }

    if edit runs.last() is some(run) and time.days_between(run.last, span.first) <= 1 {
      run.last = max(run.last, span.last)
    } else {
      runs.push(span)
    }
  }

  runs
}

// The days of a period that aren't covered. Those before the calendar begins have no date, so
// they're in `count` but not in `runs`.
pub data Gaps { count: Int, runs: List<Span> }

pub spec fn first_day_of_calendar() -> Int { Date { year: 0, month: 1, day: 1 }.day_number() }

// The period is from `first` to `last`, and may begin or end before the calendar does.
pub fn find_gaps(runs: [Span], first: Int, last: Int) -> Gaps {
  proved require are_runs(runs), first <= last
  claim result.count == range_list(first, last + 1).count(day => not covers(runs, day))
  claim are_runs(result.runs) and every day: Int {
    covers(result.runs, day)
      == (max(first, first_day_of_calendar()) <= day <= last and not covers(runs, day))
  }

  var count = last + 1 - first, gaps = List<Span>()
  var next = max(first, Date { year: 0, month: 1, day: 1 }.day_number())
  for at, run in runs {
    invariant count == last + 1 - first - runs[..at].sum(done => overlap(done, first, last))

    // The gaps before `next` have been found, and the runs so far reach no later day of the period.
    invariant next >= max(first, first_day_of_calendar())
    invariant are_runs(gaps) and every gap in gaps { gap.last.day_number() + 1 < next }
    invariant every done in 0..at {
      runs[done].last.day_number() < next or runs[done].first.day_number() > last or next > last
    }

    invariant every later in at..runs.size { next <= max(runs[later].first.day_number(), first) }
    invariant every day: Int {
      covers(gaps, day)
        == (max(first, first_day_of_calendar()) <= day <= min(next - 1, last)
          and not covers(runs, day))
    }

    from = max(run.first.day_number(), first)
    to = min(run.last.day_number(), last)
    if from > to { continue }

    if next < from { gaps.push(numbered(next, from - 1)) }
    count -= to + 1 - from
    next = to + 1
  }

  if next <= last { gaps.push(numbered(next, last)) }
  proof counts_uncovered(runs, first, last)
  Gaps { count, runs: gaps }
}

fn numbered(first: DayNumber, last: DayNumber) -> Span {
  Span(Date.from_day_number(first), Date.from_day_number(last))
}
