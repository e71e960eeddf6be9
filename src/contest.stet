// Races policies against each other and a completely shuffled queue. A race is a league of one
// policy. This module has the two ways in, `race` and `league`, and the main claims about them.
//
// The work is done by these parts, from the outside in:
// - The Field (src/field.stet) is who's in the contest: the cabin, and a Gate for each entrant,
//   which lines up its queues. There's only one, and it never changes.
// - A batch (src/batches.stet) is a run of the flights. Batches fly on all cores, and then their
//   Scores (src/score.stet) are added up.
// - An Airport (src/airport.stet) flies one batch. It reads the Field, fills a Round of up to 64
//   flights for each entrant, and records those in the Scores.
// - An Airport has a Hub (src/hub.stet) if the cabin is small enough. The Hub fills the Rounds with
//   a fleet, which is 64 flights in the lanes of a vector. If there's no Hub, or in the very rare
//   case that a random number has to be drawn again, the Airport takes the plain path, a flight at
//   a time.
// - A Hub's Lounge is its working space, where one entrant after another is lined up and timed.
//
// src/flights.stet says what each flight should come to, and both paths are proved to give that.
part proofs/contest

import ./airport { Airport }
import ./batches
import ./cabin { Passenger }
import ./field { Field, are_scores, blank_scores }
import ./flights { Flight, Setup }
import ./gate { Gate, holds_everyone_once, is_in_group_order }
import ./policy { Policy }
import ./results { Results }
import ./score { Score, duel_between }
import ./shuffles { shuffled, stream_for }
import ./times { Times }
import ./verdict { is_clearly_ahead }

pub type FlightCount = Int where it >= 1, "has to be at least 1"

// The policy's own cabin and groups, and an opponent that has the same passengers in one group.
pub spec fn setup_for(policy: Policy) -> Setup {
  Setup {
    row_of: policy.cabin.row_of,
    policy_gate: Gate(policy.group_of),
    open_gate: Gate.without_groups(policy.cabin.passenger_count()),
  }
}

// Both queues of every flight hold each passenger once, and the policy's is in its group order.
pub proof fn no_flight_breaks_the_rules(policy: Policy, seed: u64, number: Int) {
  setup = setup_for(policy)
  claim holds_everyone_once(setup.shuffled_queue(seed, number), policy.cabin.row_of.size)
  claim holds_everyone_once(setup.policy_queue(seed, number), policy.cabin.row_of.size)
  claim is_in_group_order(setup.policy_queue(seed, number), policy.group_of)

  rng = stream_for(seed, number)
  gate.every_queue_is_legal(setup.open_gate, rng)
  gate.every_queue_is_legal(setup.policy_gate, gate.after_spans(setup.open_gate.spans, rng))
}

// The opponent's queue is one shuffle of the whole cabin, which the policy's groups can't affect.
pub proof fn opponent_is_a_complete_shuffle(policy: Policy, seed: u64, number: Int) {
  in_seat_order = range_list(0, policy.cabin.row_of.size).map(passenger => Passenger(passenger))
  claim setup_for(policy).shuffled_queue(seed, number)
    == shuffled(in_seat_order, stream_for(seed, number))

  open_gate = setup_for(policy).open_gate
  prove open_gate.by_group == in_seat_order
  if open_gate.spans is [everyone] {
    prove open_gate.by_group[everyone.start..everyone.end] == in_seat_order
    prove gate.after_spans(open_gate.spans[..0], stream_for(seed, number))
      == stream_for(seed, number)
  }
}

// It can't read the clock or anything else outside, so the arguments alone decide the results.
pub fn race(policy: Policy, flights: FlightCount, seed: u64) -> Results uses nothing {
  claim result.outcomes() == flights

  // Whichever path boards them, the results are those of simulating the gates' queues turn by turn.
  claim result.describes(setup_for(policy).flights(seed, 0, flights))
  claim result.goes_up_to(policy.cabin.row_of.size)
  claim never panics
  claim terminates
  claim same as plain_race

  scores = league([policy], flights, seed)
  results = Results(scores)
  proof race_is_a_league(results, scores, Field([policy]), seed, flights)

  // The plain race describes the same flights, so its results are the same.
  proof flights_decide_results(
    results,
    plain_race(policy, flights, seed),
    setup_for(policy).flights(seed, 0, flights),
    policy.cabin.row_of.size,
  )
  results
}

// The same contest, a flight at a time and on one core.
fn plain_race(policy: Policy, flights: FlightCount, seed: u64) -> Results {
  claim result.describes(setup_for(policy).flights(seed, 0, flights))
  claim result.goes_up_to(policy.cabin.row_of.size)

  field = Field([policy])
  var airport = Airport(field, none), scores = blank_scores(field)
  airport.fly(seed, 0, flights, edit scores)
  proof race_is_a_league(Results(scores), scores, field, seed, flights)
  Results(scores)
}

// Returns a score for each policy, and then the shuffled queue's.
pub fn league(policies: [Policy], flights: FlightCount, seed: u64) -> List<Score> uses nothing {
  require policies.size > 0, every policy in policies { policy.cabin == policies[0].cabin }
  claim are_scores(result, Field(policies), seed, 0, flights)
  claim never panics
  claim terminates

  batches.fly_all(Field(policies), flights, seed)
}

// On every flight, an entrant takes the turns that its own race gives it, and so does the shuffled
// queue. Neither depends on who else enters, or in what order.
pub proof fn entrants_fly_as_they_race(policies: [Policy], entrant: Size, seed: u64, number: Int) {
  require entrant < policies.size, every policy in policies { policy.cabin == policies[0].cabin }

  raced = setup_for(policies[entrant]).flight(seed, number)
  claim Field(policies).turns(entrant, seed, number) == raced.policy_turns
  claim Field(policies).turns(policies.size, seed, number) == raced.shuffled_turns
}

// From either side, a pair's duel counts every flight once. An entrant's total is the sum of its
// turns, and nobody is clearly ahead of a rival whose total is as good.
pub proof fn every_pair_is_judged_fairly(
  scores: [Score],
  field: Field,
  entrant: Size,
  rival: Size,
  seed: u64,
  flights: FlightCount,
) {
  require are_scores(scores, field, seed, 0, flights)
  require entrant < scores.size, rival < scores.size, entrant != rival
  claim duel_between(scores, entrant, rival)
    .describes(field.leads(entrant, rival, seed, 0, flights))
  claim scores[entrant].times.total_turns() == field.times(entrant, seed, 0, flights).sum()
  claim if is_clearly_ahead(duel_between(scores, entrant, rival)) {
    scores[entrant].times.total_turns() < scores[rival].times.total_turns()
  }

  leads_mirror(field, entrant, rival, seed, flights)
  counts_give_total(
    scores[entrant].times,
    field,
    entrant,
    seed,
    flights,
    field.cabin.row_of.size + 1,
  )
  counts_give_total(scores[rival].times, field, rival, seed, flights, field.cabin.row_of.size + 1)
}
