import ./sample_scores { SampleTurns, max_sample_turns, times_of }

test "a summary that can be worked out by hand" {
  expect times_of([5, 2, 4, 9, 4, 7, 4, 5]).summary()
    == Summary { mean: 5.0, deviation: 2.0, best: 2, median: 4, p95: 9, worst: 9 }
}

test "one flight has no spread" {
  expect times_of([max_sample_turns]).summary()
    == Summary { mean: 200.0, deviation: 0.0, best: 200, median: 200, p95: 200, worst: 200 }
}

test "the 95th percentile leaves out one flight in twenty, and no more" {
  expect times_of(List.filled(19, SampleTurns(3)) + [SampleTurns(8)]).summary().p95 == 3
  expect times_of(List.filled(18, SampleTurns(3)) + [SampleTurns(8)]).summary().p95 == 8
}

test "a summary agrees with a sorted list of the flights" (flights: List<SampleTurns>) {
  if flights.is_empty() { return }
  summary = times_of(flights).summary()
  sorted = flights.sorted()
  n = sorted.size
  expect (summary.best, summary.worst) == (sorted[0], sorted[n - 1])
  expect summary.median == sorted[(50 * n).ceil_div(100) - 1]
  expect summary.p95 == sorted[(95 * n).ceil_div(100) - 1]

  total = sorted.sum(turns => Int(turns))
  squares = sorted.sum(turns => turns * turns)
  expect summary.mean == F64(total) / F64(n)
  expect (summary.deviation - F64(n * squares - total * total).sqrt() / F64(n)).abs() < 1e-9
}

test "adding two parts is the same as recording both" (
  first: List<SampleTurns>,
  second: List<SampleTurns>,
) {
  var times = times_of(first)
  times.add(TrimmedTimes { fastest: 0, counts: times_of(second).flights_taking })
  expect times == times_of(first + second)
}

test "trimming a part loses nothing" (first: List<SampleTurns>, second: List<SampleTurns>) {
  trimmed = times_of(second).trimmed()
  expect trimmed.counts.first() != 0 and trimmed.counts.last() != 0

  var times = times_of(first)
  times.add(trimmed)
  expect times == times_of(first + second)
}

test "the total is the sum of the flights' turns" (flights: List<SampleTurns>) {
  expect times_of(flights).total_turns() == flights.sum(turns => Int(turns))
}

test "the total is exact where an Int or a float wouldn't be" {
  times = Times { flights_taking: [0, 1, 0, 0, 1 << 62] }
  expect "{times.total_turns()}" == "18446744073709551617"
}

test "flights can be recorded together, whether or not they're all alike" (
  flights: List<SampleTurns>,
) {
  flown = each(flights, flights.map(_ => flights[0]))
  var times = Times(max_sample_turns)
  times.record_all(flown.map(turns => TurnCount(turns)))
  expect times == times_of(flown)
}
