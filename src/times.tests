type Turns = Int where 0 <= it <= 30

fn times_of(flights: [Turns]) -> Times {
  var times = Times(30)
  for turns in flights { times.record(turns) }
  times
}

test "a summary that can be worked out by hand" {
  expect times_of([5, 2, 4, 9, 4, 7, 4, 5]).summary()
    == Summary { mean: 5.0, deviation: 2.0, best: 2, median: 4, p95: 9, worst: 9 }
}

test "one flight has no spread" {
  expect times_of([30]).summary()
    == Summary { mean: 30.0, deviation: 0.0, best: 30, median: 30, p95: 30, worst: 30 }
}

test "the 95th percentile leaves out one flight in twenty, and no more" {
  expect times_of(List.filled(19, Turns(3)) + [Turns(8)]).summary().p95 == 3
  expect times_of(List.filled(18, Turns(3)) + [Turns(8)]).summary().p95 == 8
}

test "a summary agrees with a sorted list of the flights" (flights: List<Turns>) {
  if flights.is_empty() { return }
  summary = times_of(flights).summary()
  sorted = flights.sorted()
  n = sorted.size
  expect (summary.best, summary.worst) == (sorted[0], sorted[n - 1])
  expect summary.median == sorted[(50 * n).ceil_div(100) - 1]
  expect summary.p95 == sorted[(95 * n).ceil_div(100) - 1]

  total = sorted.sum(turns => Int(turns))
  squares = sorted.sum(turns => turns * turns)
  expect summary.mean == F64(total) / F64(n)
  expect (summary.deviation - F64(n * squares - total * total).sqrt() / F64(n)).abs() < 1e-9
}

test "adding two parts is the same as recording both" (first: List<Turns>, second: List<Turns>) {
  var times = times_of(first)
  times.add(TrimmedTimes { fastest: 0, counts: times_of(second).flights_taking })
  expect times == times_of(first + second)
}

test "trimming a part loses nothing" (first: List<Turns>, second: List<Turns>) {
  trimmed = times_of(second).trimmed()
  expect trimmed.counts.first() != 0 and trimmed.counts.last() != 0

  var times = times_of(first)
  times.add(trimmed)
  expect times == times_of(first + second)
}

test "the total is the sum of the flights' turns" (flights: List<Turns>) {
  expect times_of(flights).total_turns() == flights.sum(turns => Int(turns))
}

test "the total is exact where an Int or a float wouldn't be" {
  times = Times { flights_taking: [0, 1, 0, 0, 1 << 62] }
  expect "{times.total_turns()}" == "18446744073709551617"
}

test "flights can be recorded together, whether or not they're all alike" (flights: List<Turns>) {
  flown = each(flights, flights.map(_ => flights[0]))
  var times = Times(30)
  times.record_all(flown.map(turns => TurnCount(turns)))
  expect times == times_of(flown)
}
