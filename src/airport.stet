// Boards a run of flights on one core, a round at a time, and records them in the entrants' scores.
part proofs/airport

import random
import ./cabin { Passenger, TurnCount }
import ./duel { Duel, leads_of }
import ./field { Field, are_scores, is_score, times_join }
import ./fleet
import ./hub { Hub }
import ./round { Round }
import ./score { Score }
import ./scorer { Scorer }

// All that a flight needs, which is used for flight after flight. The scorer and the queue are the
// plain path's.
pub type Airport {
  pub readonly field: read Field,
  hub: Hub?,
  scorer: Scorer,
  queue: List<Passenger>,
  rounds: List<Round>,
}
  claim if @hub is some(fleet_hub) { fleet_hub.field == @field }
  claim @scorer.cabin == @field.cabin and @queue.size == @field.cabin.row_of.size
  claim @rounds.size == @field.policy_gates.size + 1

// Without a hub, every flight takes the plain path.
pub fn Airport.new(field: Field, take fleet_hub: Hub?) -> Airport {
  proved require if fleet_hub is some(given) { given.field == field }
  claim result.field == field

  Airport {
    field,
    hub: fleet_hub,
    scorer: Scorer(field.cabin),
    queue: List.filled(field.cabin.passenger_count(), Passenger(0)),
    rounds: List.filled(field.entrant_count(), [TurnCount(0); fleet.size]),
  }
}

// Boards the flights numbered first..end. Each has its own stream of random numbers, so its result
// doesn't depend on which batch it's in.
pub fn Airport.fly(edit self, seed: u64, first: Int, end: Int, edit scores: [Score]) {
  require 0 <= first <= end
  proved require are_scores(scores, @field, seed, first, first)
  claim are_scores(scores, old @field, seed, first, end)
  claim never allocates

  var next = first
  while next < end {
    // The scores have just the flights that have boarded so far.
    invariant are_scores(scores, @field, seed, first, next)

    count = min(end - next, fleet.size)
    @board_round(seed, next, count)
    for entrant, own in @rounds {
      invariant every other, score in scores {
        score.times.flights_taking.size == @queue.size + 1
          and is_score(
            score,
            @field,
            other,
            seed,
            first,
            if other < entrant { next + count } else { next },
          )
      }

      spec earlier = scores[entrant]
      scores[entrant].record(own, @rounds[..entrant], count)
      proof add_round(earlier, scores[entrant], @rounds, @field, entrant, seed, first, next, count)
    }

    next += count
  }
}

// Fills the rounds with `count` flights, which board as a fleet if they can.
fn Airport.board_round(edit self, seed: u64, first: Int, count: Size) {
  proved require 0 <= first, first + count <= Int.max_value(), count <= fleet.size
  claim every entrant, round in @rounds { @field.is_round(round, entrant, seed, first, count) }
  claim @field == old @field

  if edit @hub is some(fleet_hub) and fleet_hub.fly(seed, first, edit @rounds) { return }
  @board_one_by_one(seed, first, count)
}

// This is the plain path, which suits any cabin and any random numbers.
fn Airport.board_one_by_one(edit self, seed: u64, first: Int, count: Size) {
  proved require 0 <= first, first + count <= Int.max_value(), count <= fleet.size
  claim every entrant, round in @rounds { @field.is_round(round, entrant, seed, first, count) }
  claim @field == old @field

  for at in 0..count {
    invariant every entrant, round in @rounds { @field.is_round(round, entrant, seed, first, at) }

    var rng = random.stream(seed, first + at)

    // The shuffled queue draws first, and each policy goes on from there with a copy. So all
    // policies for one cabin meet the same queues, and none of them affects another.
    @field.open_gate.line_up(edit rng, edit @queue)
    @rounds[@field.policy_gates.size][at] = @scorer.turns(@queue)
    for entrant, policy_gate in @field.policy_gates {
      invariant every other, round in @rounds {
        is_done = other < entrant or other == @field.policy_gates.size
        @field.is_round(round, other, seed, first, at + Int(is_done))
      }

      var own_rng = copy rng
      policy_gate.line_up(edit own_rng, edit @queue)
      @rounds[entrant][at] = @scorer.turns(@queue)
    }
  }
}
