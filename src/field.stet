// The entrants of a contest, who all board one cabin. They're numbered from 0, with the policies in
// order and then the shuffled queue.
import ./cabin { Cabin, max_passengers }
import ./flights { Setup }
import ./gate { Gate, after_spans, every_queue_is_legal }
import ./policy { Policy }
import ./round { Round }
import ./score { Score }
import ./shuffles { stream_for }

pub type Field {
  pub readonly cabin: Cabin,
  pub readonly policy_gates: List<Gate>,
  pub readonly open_gate: Gate,
}
  claim every gate in @policy_gates { gate.group_of.size == @cabin.row_of.size }
  claim @open_gate.group_of.size == @cabin.row_of.size <= max_passengers

pub fn Field.new(policies: [Policy]) -> Field {
  require policies.size > 0, every policy in policies { policy.cabin == policies[0].cabin }
  claim result.cabin == policies[0].cabin and result.policy_gates.size == policies.size
  claim result.open_gate == Gate.without_groups(policies[0].cabin.passenger_count())
  claim every entrant, policy in policies { result.policy_gates[entrant] == Gate(policy.group_of) }

  cabin = policies[0].cabin
  Field {
    cabin,
    policy_gates: policies.map(policy => Gate(policy.group_of)),
    open_gate: Gate.without_groups(cabin.passenger_count()),
  }
}

pub fn Field.entrant_count(self) -> Size { @policy_gates.size + 1 }

// An entrant's own race against the shuffled queue.
pub spec fn Field.setup(self, entrant: Int) -> Setup {
  Setup {
    row_of: @cabin.row_of,
    policy_gate: @policy_gates.get(entrant) else @open_gate,
    open_gate: @open_gate,
  }
}

pub spec fn Field.turns(self, entrant: Int, seed: u64, number: Int) -> Int {
  claim 0 <= result <= @cabin.row_of.size by {
    rng = stream_for(seed, number)
    every_queue_is_legal(@open_gate, rng)
    every_queue_is_legal(@setup(entrant).policy_gate, after_spans(@open_gate.spans, rng))
  }

  flight = @setup(entrant).flight(seed, number)
  if entrant < @policy_gates.size { flight.policy_turns } else { flight.shuffled_turns }
}

// An entrant's turns on the flights numbered first..end.
pub spec fn Field.times(self, entrant: Int, seed: u64, first: Int, end: Int) -> [Int] {
  range_list(first, end).map(number => @turns(entrant, seed, number))
}

// How many fewer turns it takes than a rival on each of them.
pub spec fn Field.leads(self, entrant: Int, rival: Int, seed: u64, first: Int, end: Int) -> [Int] {
  range_list(first, end).map(number => @turns(rival, seed, number) - @turns(entrant, seed, number))
}

// The round begins with the entrant's turns on `count` flights, from number `first` on.
pub spec fn Field.is_round(
  self,
  round: Round,
  entrant: Int,
  seed: u64,
  first: Int,
  count: Int,
) -> Bool {
  count <= round.size and every at in 0..count { round[at] == @turns(entrant, seed, first + at) }
}

pub proof fn times_join(field: Field, entrant: Int, seed: u64, first: Int, middle: Int, end: Int) {
  require first <= middle <= end
  claim field.times(entrant, seed, first, end)
    == field.times(entrant, seed, first, middle) + field.times(entrant, seed, middle, end)
}

// This is the entrant's score for just the flights numbered first..end, down to each count.
pub spec fn is_score(
  score: Score,
  field: Field,
  entrant: Int,
  seed: u64,
  first: Int,
  end: Int,
) -> Bool {
  score.flights() == end - first
    and score.times.describes(field.times(entrant, seed, first, end))
    and score.duels.size == entrant
    and every rival, duel in score.duels {
      duel.describes(field.leads(entrant, rival, seed, first, end))
    }
}

// Every entrant has its score, with a count for each time up to the number of passengers.
pub spec fn are_scores(scores: [Score], field: Field, seed: u64, first: Int, end: Int) -> Bool {
  scores.size == field.policy_gates.size + 1 and every entrant, score in scores {
    is_score(score, field, entrant, seed, first, end)
      and score.times.flights_taking.size == field.cabin.row_of.size + 1
  }
}

// This is inline for the prover, which otherwise can't assume that the lists fit in memory.
pub inline fn blank_scores(field: Field) -> List<Score> {
  List.filled_by(field.entrant_count(), entrant => Score(entrant, field.cabin.passenger_count()))
}
