// A fleet is 64 flights that board side by side, one in each lane of a vector of bytes.
import random { Rng, apply_swaps }
import ./cabin { Cabin, Passenger, Row }
import ./dice { Dice }
import ./shuffles { stream_for }

pub const size = 2 * dice.lanes

// A row's number, if rows that have no passengers aren't counted. Rows block each other just as
// their ranks do.
pub type Rank = u8

// This is kept back from the ranks, and is beyond them all.
pub const nobody: Rank = 255

// Holds a rank for each flight. A fleet's queues are a list of these, one for each place in line.
pub type Ranks = [Rank; size]

// One flight's queue.
pub spec fn queue_in(queues: [Ranks], lane: Int) -> [Rank] {
  require 0 <= lane < size

  queues.map(ranks => ranks[lane])
}

pub spec fn ranks_of(queue: [Passenger], rank_of: [Rank]) -> [Rank] {
  queue.map(passenger => rank_of.get(passenger) else 0)
}

// The first has the dice for the first half of the lanes.
pub type FleetDice = [Dice; 2]

pub spec fn is_in_step(both_dice: FleetDice) -> Bool {
  both_dice.all(half => half.out_of_step == 0)
}

// The library's generator that a flight's dice stand for.
pub spec fn rng_in(both_dice: FleetDice, lane: Int) -> Rng {
  require 0 <= lane < size

  both_dice[lane / dice.lanes].rngs[lane % dice.lanes]
}

// The picks that a flight is about to make for a group of `count`.
pub spec fn picks_in(both_dice: FleetDice, lane: Int, count: Int) -> [Int] {
  require 0 <= lane < size

  both_dice[lane / dice.lanes].picks(lane % dice.lanes, count)
}

// Each flight has these ranks in the order that its picks give, and its dice have moved on.
pub spec fn is_shuffle(
  places: [Ranks],
  ranks: [Rank],
  before: FleetDice,
  after: FleetDice,
) -> Bool {
  (every half in 0..2 { after[half].has_rolled(before[half], ranks.size) })
    and every lane in 0..size {
      queue_in(places, lane) == apply_swaps(ranks, picks_in(before, lane, ranks.size))
    }
}

// Only the lanes of this half have changed.
pub spec fn keeps_other_half(places: [Ranks], before: [Ranks], half: Int) -> Bool {
  places.size == before.size and every place, row in places {
    every lane in 0..size {
      lane / dice.lanes == half or row[lane] == before[place][lane]
    }
  }
}

pub fn new_dice(seed: u64, first_flight: Int) -> FleetDice {
  require first_flight >= 0
  claim every lane in 0..size {
    rng_in(result, lane) == stream_for(seed, first_flight + lane)
  }

  [Dice(seed, u64(first_flight)), Dice(seed, u64(first_flight) + dice.lanes)]
}

// The ranks put every two passengers in the order that their rows do.
pub spec fn are_ranks_for(rank_of: [Rank], row_of: [Row]) -> Bool {
  rank_of.size == row_of.size and every one, rank in rank_of {
    rank < nobody and every other in 0..rank_of.size {
      (rank_of[other] <= rank) == (row_of[other] <= row_of[one])
    }
  }
}

// Returns each passenger's rank, or none if the cabin has too many passengers or rows for a fleet.
pub fn rank_passengers(cabin: Cabin) -> List<Rank>? {
  claim if result is some(rank_of) {
    rank_of.size <= dice.max_places and are_ranks_for(rank_of, cabin.row_of)
  }

  if cabin.passenger_count() > dice.max_places { return none }

  var rank_of = List<Rank>(), rank: Rank = 0
  for passenger, row in cabin.row_of {
    invariant are_ranks_for(rank_of, cabin.row_of[..passenger]) and rank == (rank_of.last() else 0)

    if passenger > 0 and row != cabin.row_of[passenger - 1] { rank += 1 }
    if rank == nobody { return none }
    rank_of.push(rank)
  }

  rank_of
}

test "empty rows have no rank" {
  expect rank_passengers(Cabin([0, 2, 0, 0, 1, 2])) == [0, 0, 1, 2, 2]
}

test "a fleet takes up to 1,024 passengers, in up to 255 rows" {
  expect rank_passengers(Cabin([1024])) is not none
  expect rank_passengers(Cabin([1025])) is none
  expect rank_passengers(Cabin(List.filled(255, Size(1))))?.last() == 254
  expect rank_passengers(Cabin(List.filled(256, Size(1)))) is none
}
