import ./helpers { day }

fn spans_of(ends: [(Int, Int)]) -> List<Span> {
  ends.map(((first, last)) => Span(day(first), day(last)))
}

test "spans that overlap, touch or lie within another are joined, and no others" {
  expect into_runs([]).is_empty()
  expect into_runs(spans_of([(12, 14), (7, 7), (2, 3), (1, 6), (9, 12), (7, 7)]))
    == spans_of([(1, 7), (9, 14)])
}

fn gaps_in(runs: [(Int, Int)], first: Int, last: Int) -> Gaps {
  find_gaps(into_runs(spans_of(runs)), day(first).day_number(), day(last).day_number())
}

test "gaps end where the period does" {
  runs = [(1, 2), (5, 5), (7, 9), (20, 30)]
  expect gaps_in([], 4, 11) == Gaps { count: 8, runs: spans_of([(4, 11)]) }
  expect gaps_in(runs, 4, 11) == Gaps { count: 4, runs: spans_of([(4, 4), (6, 6), (10, 11)]) }
  expect gaps_in(runs, 2, 7) == Gaps { count: 3, runs: spans_of([(3, 4), (6, 6)]) }
  expect gaps_in(runs, 21, 29) == Gaps { count: 0, runs: [] }
}
