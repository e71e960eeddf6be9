// A race's results, which are its two scores as the policy sees them.
import ./flights { Flight }
import ./score { Score, duel_between }
import ./times { Times }

// A win is a flight that the policy boarded in fewer turns than the shuffled queue did.
pub type Results {
  pub readonly policy: Times,
  pub readonly shuffled: Times,
  pub readonly wins: Int = 0,
  pub readonly ties: Int = 0,
  pub readonly losses: Int = 0,
}
  // Each flight has one outcome, and one time for each side.
  claim @policy.flights_taking.sum() == @wins + @ties + @losses
  claim @shuffled.flights_taking.sum() == @wins + @ties + @losses
  claim @wins >= 0 and @ties >= 0 and @losses >= 0

pub spec fn Results.outcomes(self) -> Int { @wins + @ties + @losses }

// There's a count for each time from 0 to `turns`.
pub spec fn Results.goes_up_to(self, turns: Int) -> Bool {
  @policy.flights_taking.size == turns + 1 and @shuffled.flights_taking.size == turns + 1
}

// These are the results of just those flights, down to each count.
pub spec fn Results.describes(self, flown: [Flight]) -> Bool {
  @wins == flown.count(flight => flight.policy_turns < flight.shuffled_turns)
    and @ties == flown.count(flight => flight.policy_turns == flight.shuffled_turns)
    and @losses == flown.count(flight => flight.policy_turns > flight.shuffled_turns)
    and every turns: Int {
      @policy.taking(turns) == flown.count(flight => flight.policy_turns == turns)
        and @shuffled.taking(turns) == flown.count(flight => flight.shuffled_turns == turns)
    }
}

pub fn Results.new(scores: [Score]) -> Results {
  proved require scores.size == 2, scores[1].duels.size == 1
  proved require scores[0].flights() == scores[1].flights()

  duel = duel_between(scores, 0, 1)
  Results {
    policy: scores[0].times,
    shuffled: scores[1].times,
    wins: duel.wins,
    ties: duel.ties,
    losses: duel.losses,
  }
}
