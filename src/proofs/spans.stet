// Lemmas for counting the days that runs cover.
part of spans

spec fn overlap(span: Span, first: Int, last: Int) -> Int {
  max(min(span.last.day_number(), last) + 1 - max(span.first.day_number(), first), 0)
}

proof fn counts_overlap(span: Span, first: Int, last: Int) {
  require first <= last + 1
  claim range_list(first, last + 1).count(day => span.has(day)) == overlap(span, first, last)
  decreases last + 1 - first

  if first <= last { counts_overlap(span, first, last - 1) }
}

proof fn counts_uncovered(runs: [Span], first: Int, last: Int) {
  require are_runs(runs), first <= last
  claim range_list(first, last + 1).count(day => not covers(runs, day))
    == last + 1 - first - runs.sum(run => overlap(run, first, last))

  if runs.last() is some(latest) {
    earlier = runs[..runs.size - 1]
    counts_uncovered(earlier, first, last)
    counts_overlap(latest, first, last)
  }
}
