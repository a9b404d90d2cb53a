import ./helpers { day }

fn three_days() -> Idleness {
  Idleness { idle_days: 3, thresholds: Map.of_pairs([("cpu", 2.0), ("network", 10.0)]) }
}

fn reading(on: Int, cpu: Amount = 0.0, network: Amount = 0.0) -> Reading {
  Reading { date: day(on), metrics: Map.of_pairs([("cpu", cpu), ("network", network)]) }
}

fn quiet(days: [Int]) -> List<Reading> { days.map(on => reading(on)) }

fn History.add(edit self, readings: [Reading], today: Int, is_at_risk: Bool = false) -> Activity {
  @observe(readings, none, three_days(), day(today), is_at_risk).activity
}

fn judge(readings: [Reading], today: Int) -> Activity {
  var history = History {}
  history.add(readings, today)
}

test "a resource is idle after enough quiet days, in any order" {
  expect judge([], 4) == :unmeasured
  expect judge(quiet([2, 3]), 4) == :unmeasured
  expect judge(quiet([1, 2, 3]), 4) == :idle
  expect judge(quiet([3, 1, 2, 1]), 4) == :idle
}

test "any one metric above its threshold is real use" {
  expect judge(quiet([1, 2]) + [reading(3, cpu: 2.0, network: 10.0)], 4) == :idle
  expect judge(quiet([1, 2]) + [reading(3, cpu: 2.1)], 4) == :active
  expect judge(quiet([1, 2]) + [reading(3, network: 11.0)], 4) == :active
}

test "a quiet reading doesn't cancel a busy one of the same day" {
  expect judge([reading(2, cpu: 9.0)] + quiet([1, 2, 3]), 4) == :active
}

test "a missing day or a missing metric isn't idleness" {
  expect judge(quiet([1, 2, 4, 5]), 6) == :unmeasured
  expect judge(quiet([1, 2, 3]), 5) == :unmeasured
  partial = Reading { date: day(3), metrics: Map.of_pairs([("cpu", 0.0)]) }
  expect judge(quiet([1, 2]) + [partial], 4) == :unmeasured
}

test "today's reading can show use, but not idleness" {
  expect judge(quiet([2, 3, 4]), 4) == :unmeasured
  expect judge(quiet([1, 2, 3, 4]), 4) == :idle
  expect judge(quiet([1, 2, 3]) + [reading(4, cpu: 9.0)], 4) == :active
}

test "use keeps a resource active for the idle period, even if it's reported again" {
  var history = History {}
  busy = reading(1, cpu: 9.0)
  expect history.add([busy], 2) == :active
  expect history.add(quiet([2, 3]), 4) == :active
  expect history.add([busy, reading(4)], 5, is_at_risk: each(false, true)) == :idle
}

test "use that's reported late makes a resource that's at risk active for one run" {
  var history = History {}
  expect history.add(quiet([1, 2, 3, 4, 5]), 6) == :idle
  expect history.add([reading(1, cpu: 9.0), reading(6)], 7, is_at_risk: true) == :active
  expect history.add(quiet([7]), 8, is_at_risk: true) == :idle
}

test "old use that didn't count is still known, so it isn't new once the resource is at risk" {
  var history = History {}
  expect history.add([reading(2, cpu: 9.0)] + quiet([3, 4, 5]), 6) == :idle
  expect history.add([reading(each(1, 2), cpu: 9.0), reading(6)], 7, is_at_risk: true) == :idle
}

test "a gap is mended by sending the missing days" {
  var history = History {}
  expect history.add(quiet([1, 4]), 5) == :unmeasured
  expect history.add(quiet([3, 5]), 6) == :idle
}

test "one late reading mends a gap, whatever has come since" {
  var history = History {}
  expect history.add(quiet([1]), 2) == :unmeasured
  expect history.add(quiet([3]), 4) == :unmeasured
  expect history.add(quiet([5]), 6) == :unmeasured
  six_days = Idleness { ..three_days(), idle_days: 6 }
  expect history.observe(quiet([2, 4, 6]), none, six_days, day(7), false).activity == :idle
}

test "stricter thresholds forget the days before a gap too" {
  var history = History {}
  _ = history.add(quiet([1, 3]), 4)
  stricter = Idleness { idle_days: 4, thresholds: Map.of_pairs([("cpu", 1.0)]) }
  expect history.observe(quiet([2, 3, 4]), none, stricter, day(5), false).activity == :unmeasured
}

test "years of unbroken readings are saved in as many bytes as one day's" {
  var history = History {}
  _ = history.add(quiet([1]), 2)
  size = json.encode(history).size
  for on in 2..1000 { _ = history.add(quiet([on]), on + 1) }
  expect json.encode(history).size == size
}
