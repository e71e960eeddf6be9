// How one entrant has done over many flights. A contest has a list of these, in which each pair's
// duel is kept by the later of the two.
import ./duel { Duel, leads_of }
import ./fleet
import ./round { Round }
import ./times { Times, TrimmedTimes }

pub type Score { pub readonly times: Times, pub readonly duels: List<Duel> }
  // Each flight has one time, and one outcome against each earlier entrant.
  claim every duel in @duels { duel.flights() == @times.flights_taking.sum() }

pub spec fn Score.flights(self) -> Int { @times.flights_taking.sum() }

// Entrants are numbered from 0. This is inline for the prover, which otherwise can't assume that
// the lists fit in memory.
pub inline fn Score.new(entrant: Size, max_turns: Size) -> Score {
  Score { times: Times(max_turns), duels: List.filled(entrant, Duel.unplayed()) }
}

pub spec fn Score.has_recorded(
  self,
  before: Score,
  own: Round,
  earlier: [Round],
  count: Int,
) -> Bool {
  0 <= count <= fleet.size
    and @flights() == before.flights() + count
    and (every turns: Int {
      @times.taking(turns)
        == before.times.taking(turns) + own[..count].count(taken => taken == turns)
    })
    and @duels.size == before.duels.size == earlier.size
    and every rival, duel in @duels {
      duel.has_added(before.duels[rival], leads_of(own[..count], earlier[rival][..count]))
    }
}

// Records the first `count` flights of its own round, against those of the earlier entrants.
pub fn Score.record(edit self, own: Round, earlier: [Round], count: Size) {
  require count <= fleet.size, earlier.size == @duels.size
  proved require @flights() + count <= Int.max_value()
  proved require every turns in own[..count] { turns < @times.flights_taking.size }
  claim @times.flights_taking.size == old @times.flights_taking.size
  claim @has_recorded(old self, own, earlier, count)

  @times.record_all(own[..count])
  for rival, theirs in earlier {
    // The duels from this one on are as they were.
    invariant every later in rival..earlier.size { @duels[later] == (old @duels)[later] }

    // Those before it have had the round added.
    invariant every done in 0..rival {
      @duels[done].has_added((old @duels)[done], leads_of(own[..count], earlier[done][..count]))
    }

    @duels[rival] = @duels[rival].plus(Duel(own[..count], theirs[..count]))
  }
}

// A score for some of the flights, which is waiting to be added to the rest.
pub type TrimmedScore { pub readonly times: TrimmedTimes, pub readonly duels: List<Duel> }
  claim every duel in @duels { duel.flights() == @times.counts.sum() }

pub spec fn TrimmedScore.flights(self) -> Int { @times.counts.sum() }

pub fn Score.trimmed(self) -> TrimmedScore {
  TrimmedScore { times: @times.trimmed(), duels: @duels }
}

pub spec fn Score.is_sum_of(self, one: Score, other: TrimmedScore) -> Bool {
  @flights() == one.flights() + other.flights()
    and (every turns: Int {
      @times.taking(turns) == one.times.taking(turns) + other.times.taking(turns)
    })
    and @duels.size == one.duels.size == other.duels.size
    and every rival, duel in @duels { duel.is_sum_of(one.duels[rival], other.duels[rival]) }
}

pub fn Score.add(edit self, other: TrimmedScore) {
  require other.duels.size == @duels.size
  proved require other.times.fastest + other.times.counts.size <= @times.flights_taking.size
  proved require @flights() + other.flights() <= Int.max_value()
  claim @times.flights_taking.size == old @times.flights_taking.size
  claim @is_sum_of(old self, other)

  @times.add(other.times)
  for rival, later in other.duels { @duels[rival] = @duels[rival].plus(later) }
}

// Returns how one entrant did against another.
pub fn duel_between(scores: [Score], entrant: Size, rival: Size) -> Duel {
  if rival < entrant {
    scores[entrant].duels[rival]
  } else {
    scores[rival].duels[entrant].reversed()
  }
}
