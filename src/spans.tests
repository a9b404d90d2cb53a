import ./helpers { day }

fn spans_of(ends: [(Int, Int)]) -> List<Span> {
  ends.map(((first, last)) => Span(day(first), day(last)))
}

test "spans that overlap, touch or lie within another are joined, and no others" {
  expect into_runs([]).is_empty()
  expect into_runs(spans_of([(12, 14), (7, 7), (2, 3), (1, 6), (9, 12), (7, 7)]))
    == spans_of([(1, 7), (9, 14)])
}
