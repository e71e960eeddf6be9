// The boarding times of many flights. They're kept as exact counts, so that parts of a contest can
// be added together in any order, and nothing is rounded until it's reported.
import ./cabin { TurnCount }

// `flights_taking[t]` is the number of flights that boarded in t turns.
pub type Times { pub readonly flights_taking: List<Int> }
  claim every flights in @flights_taking { flights >= 0 }

pub spec fn Times.taking(self, turns: Int) -> Int { @flights_taking.get(turns) else 0 }

// These are the counts of just those flights' turns.
pub spec fn Times.describes(self, flown: [Int]) -> Bool {
  every turns: Int { @taking(turns) == flown.count(taken => taken == turns) }
}

pub fn Times.new(max_turns: Size) -> Times {
  claim result.flights_taking.size == max_turns + 1 and result.flights_taking.sum() == 0
  claim every turns: Int { result.taking(turns) == 0 }

  Times { flights_taking: List.filled(max_turns + 1, 0) }
}

pub fn Times.record(edit self, turns: Size, flights: Size = 1) {
  proved require turns < @flights_taking.size, @flights_taking.sum() + flights <= Int.max_value()
  claim @flights_taking.size == old @flights_taking.size
  claim @flights_taking.sum() == (old @flights_taking).sum() + flights
  claim every other: Int {
    @taking(other) == (old self).taking(other) + if other == turns { flights } else { 0 }
  }

  @flights_taking[turns] += flights
}

pub fn Times.record_all(edit self, flown: [TurnCount]) {
  proved require every turns in flown { turns < @flights_taking.size }
  proved require @flights_taking.sum() + flown.size <= Int.max_value()
  claim @flights_taking.size == old @flights_taking.size
  claim @flights_taking.sum() == (old @flights_taking).sum() + flown.size
  claim every turns: Int {
    @taking(turns) == (old self).taking(turns) + flown.count(taken => taken == turns)
  }

  // Some policies always take the same time, and each addition to one count would wait for the
  // last.
  if flown.first() is some(first) and flown.all(taken => taken == first) {
    @record(first, flown.size)
    return
  }

  for at, taken in flown {
    invariant @flights_taking.sum() == (old @flights_taking).sum() + at

    // Each flight so far has been added to the count for its time.
    invariant every turns: Int {
      @taking(turns) == (old self).taking(turns) + flown[..at].count(each => each == turns)
    }

    @record(taken)
  }
}

// The same counts in less memory, from the fastest flight's time to the slowest's. In a huge cabin,
// those are a tiny part of all the times that a flight could take.
pub type TrimmedTimes { pub readonly fastest: Size, pub readonly counts: List<Int> }
  claim every flights in @counts { flights >= 0 }

pub spec fn TrimmedTimes.taking(self, turns: Int) -> Int { @counts.get(turns - @fastest) else 0 }

pub fn Times.trimmed(self) -> TrimmedTimes {
  claim result.fastest + result.counts.size <= @flights_taking.size
  claim result.counts.sum() == @flights_taking.sum()
  claim every turns: Int { result.taking(turns) == @taking(turns) }

  var fastest = 0, end = @flights_taking.size
  while end > 0 and @flights_taking[end - 1] == 0 { end -= 1 }
  while fastest < end and @flights_taking[fastest] == 0 { fastest += 1 }

  TrimmedTimes { fastest, counts: copy @flights_taking[fastest..end] }
}

pub fn Times.add(edit self, other: TrimmedTimes) {
  require other.fastest + other.counts.size <= @flights_taking.size
  proved require @flights_taking.sum() + other.counts.sum() <= Int.max_value()
  claim @flights_taking.size == old @flights_taking.size
  claim @flights_taking.sum() == (old @flights_taking).sum() + other.counts.sum()
  claim every turns: Int {
    @taking(turns) == (old self).taking(turns) + other.taking(turns)
  }

  for at, flights in other.counts { @flights_taking[other.fastest + at] += flights }
}

pub fn Times.flights(self) -> Int { @flights_taking.sum() }

// The total turns of the flights that each took fewer than this.
pub spec fn Times.total_below(self, limit: Int) -> Int {
  if limit <= 0 { 0 } else { @total_below(limit - 1) + (limit - 1) * @taking(limit - 1) }
}

pub fn Times.total_turns(self) -> i128 {
  claim result == @total_below(@flights_taking.size)

  var total: i128 = 0
  for turns, flights in @flights_taking { total += i128(turns) * flights }

  total
}

// `deviation` is the standard deviation of these flights themselves, so it divides by their number.
pub data Summary { mean: F64, deviation: F64, best: Size, median: Size, p95: Size, worst: Size }

// The number of flights that had boarded after this many turns.
pub spec fn Times.within(self, turns: Int) -> Int {
  @flights_taking[..(turns + 1).clamp(0, @flights_taking.size)].sum()
}

pub fn Times.summary(self) -> Summary {
  spec total = @flights_taking.sum()
  require @flights() > 0
  claim @within(result.best - 1) == 0 and @within(result.best) > 0
  claim 2 * @within(result.median - 1) < total <= 2 * @within(result.median)
  claim 100 * @within(result.p95 - 1) < 95 * total <= 100 * @within(result.p95)
  claim @within(result.worst - 1) < total and @within(result.worst) == total

  flights = @flights()
  mean = @average(turns => turns)
  Summary {
    mean,
    deviation: @average(turns => (turns - mean) * (turns - mean)).sqrt(),
    best: @nth_fastest(1),
    median: @nth_fastest(flights - flights / 2),
    p95: @nth_fastest(flights - flights / 20),
    worst: @nth_fastest(flights),
  }
}

// Averages a function of the boarding time over all the flights.
fn Times.average(self, measure: fn(F64) -> F64) -> F64 {
  var total = 0.0
  for turns, flights in @flights_taking { total += F64(flights) * measure(F64(turns)) }
  total / F64(@flights())
}

// Returns the fewest turns in which at least n of the flights had boarded.
fn Times.nth_fastest(self, n: Int) -> Size {
  proved require n > 0
  claim 0 <= @within(result - 1) < n <= @within(result) <= @flights_taking.sum()

  var boarded = 0
  for turns, flights in @flights_taking {
    boarded += flights
    if boarded >= n { return turns }
  }

  panic("n is at most the number of flights")
}
