// Why recording flights in fleets and batches gives the counts of them all.
part of contest

proof fn someone_sits_down_every_turn(setup: Setup, seed: u64, number: Int) {
  claim setup.flight(seed, number).policy_turns <= setup.policy_gate.group_of.size
  claim setup.flight(seed, number).shuffled_turns <= setup.open_gate.group_of.size

  rng = stream_for(seed, number)
  gate.every_queue_is_legal(setup.open_gate, rng)
  gate.every_queue_is_legal(setup.policy_gate, gate.after_spans(setup.open_gate.spans, rng))
}

proof fn flights_decide_results(one: Results, other: Results, flown: [Flight], most_turns: Int) {
  require one.describes(flown), one.goes_up_to(most_turns)
  require other.describes(flown), other.goes_up_to(most_turns)
  claim identical(one, other)

  prove every turns in 0..=most_turns {
    one.policy.taking(turns) == other.policy.taking(turns)
      and one.shuffled.taking(turns) == other.shuffled.taking(turns)
  }
}
