// Why recording flights in fleets and batches gives the counts of them all.
part of contest

spec fn Results.has_one_more(self, before: Results, flight: Flight) -> Bool {
  @wins == before.wins + Int(flight.policy_turns < flight.shuffled_turns)
    and @ties == before.ties + Int(flight.policy_turns == flight.shuffled_turns)
    and @losses == before.losses + Int(flight.policy_turns > flight.shuffled_turns)
    and every turns: Int {
      @policy.taking(turns) == before.policy.taking(turns) + Int(flight.policy_turns == turns)
        and @shuffled.taking(turns)
          == before.shuffled.taking(turns) + Int(flight.shuffled_turns == turns)
    }
}

spec fn Results.has_added(self, before: Results, flown: [Flight]) -> Bool {
  @wins == before.wins + flown.count(flight => flight.policy_turns < flight.shuffled_turns)
    and @ties == before.ties + flown.count(flight => flight.policy_turns == flight.shuffled_turns)
    and @losses
      == before.losses + flown.count(flight => flight.policy_turns > flight.shuffled_turns)
    and every turns: Int {
      @policy.taking(turns)
          == before.policy.taking(turns) + flown.count(flight => flight.policy_turns == turns)
        and @shuffled.taking(turns)
          == before.shuffled.taking(turns) + flown.count(flight => flight.shuffled_turns == turns)
    }
}

spec fn Results.is_sum_of(self, one: Results, other: Results) -> Bool {
  @wins == one.wins + other.wins
    and @ties == one.ties + other.ties
    and @losses == one.losses + other.losses
    and every turns: Int {
      @policy.taking(turns) == one.policy.taking(turns) + other.policy.taking(turns)
        and @shuffled.taking(turns) == one.shuffled.taking(turns) + other.shuffled.taking(turns)
    }
}

// These are the results of the flights first..end, and can be added to a whole contest's.
spec fn Results.is_batch(self, airport: Airport, seed: u64, first: Int, end: Int) -> Bool {
  opaque

  @outcomes() == end - first
    and @describes(airport.setup().flights(seed, first, end))
    and @policy.flights_taking.size <= airport.queue.size + 1
    and @shuffled.flights_taking.size <= airport.queue.size + 1
}

proof fn flights_join(setup: Setup, seed: u64, first: Int, middle: Int, end: Int) {
  require first <= middle <= end
  claim setup.flights(seed, first, end)
    == setup.flights(seed, first, middle) + setup.flights(seed, middle, end)
  claim if end == middle + 1 {
    setup.flights(seed, middle, end) == [setup.flight(seed, middle)]
  }
}

proof fn add_one_more(
  start: Results,
  before: Results,
  after: Results,
  flown: [Flight],
  flight: Flight,
) {
  require before.has_added(start, flown), after.has_one_more(before, flight)
  claim after.has_added(start, flown + [flight])
}

proof fn add_more(
  start: Results,
  before: Results,
  after: Results,
  flown: [Flight],
  more: [Flight],
) {
  require before.has_added(start, flown), after.has_added(before, more)
  claim after.has_added(start, flown + more)
}

proof fn add_batch(
  before: Results,
  batch: Results,
  after: Results,
  flown: [Flight],
  more: [Flight],
) {
  require before.describes(flown), batch.describes(more), after.is_sum_of(before, batch)
  claim after.describes(flown + more)
}

proof fn someone_sits_down_every_turn(setup: Setup, seed: u64, number: Int) {
  claim setup.flight(seed, number).policy_turns <= setup.policy_gate.group_of.size
  claim setup.flight(seed, number).shuffled_turns <= setup.open_gate.group_of.size

  rng = stream_for(seed, number)
  gate.every_queue_is_legal(setup.open_gate, rng)
  gate.every_queue_is_legal(setup.policy_gate, gate.after_spans(setup.open_gate.spans, rng))
}

proof fn flights_decide_results(one: Results, other: Results, flown: [Flight], most_turns: Int) {
  require one.describes(flown), one.goes_up_to(most_turns)
  require other.describes(flown), other.goes_up_to(most_turns)
  claim identical(one, other)

  prove every turns in 0..=most_turns {
    one.policy.taking(turns) == other.policy.taking(turns)
      and one.shuffled.taking(turns) == other.shuffled.taking(turns)
  }
}
