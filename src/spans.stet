// Sets of days, kept as unbroken runs so that a long run costs no more than a short one. A day
// that's an Int is a `day_number`.
import json { Json }
import time { Date }

// Consecutive days, including both ends.
pub type Span { pub readonly first: Date, pub readonly last: Date }
  claim @first <= @last

pub Span is Json

internal fn Span.new(first: Date, last: Date) -> Span {
  require first <= last

  Span { first, last }
}

internal spec fn Span.has(self, day: Int) -> Bool {
  @first.day_number() <= day <= @last.day_number()
}

pub spec fn covers(spans: [Span], day: Int) -> Bool {
  any span in spans { span.has(day) }
}

// They're in order, with at least a day between any two.
pub spec fn are_runs(spans: [Span]) -> Bool {
  every b in 0..spans.size {
    every a in 0..b { spans[a].last.day_number() + 1 < spans[b].first.day_number() }
  }
}

// Joins the spans that overlap or touch.
pub fn into_runs(take spans: List<Span>) -> List<Span> {
  claim are_runs(result)
  claim every day: Int { covers(result, day) == covers(old spans, day) }

  spans.sort_by_int(span => span.first.day_number())
  var runs = List<Span>()
  for span in spans {
    if edit runs.last() is some(run) and time.days_between(run.last, span.first) <= 1 {
      run.last = max(run.last, span.last)
    } else {
      runs.push(span)
    }
  }

  runs
}
