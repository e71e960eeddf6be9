// Lines up a whole fleet's passengers. Each lane gets the queue that `Gate.line_up` gives its
// flight, with ranks in place of the passengers.
import cpu/simd512
import ./dice { Dice, PlaceCount, max_places }
import ./fleet { FleetDice, Rank, Ranks }
import ./gate { Gate }
import ./tracing { Roster }

// A group's passengers, ready for the shuffle that suits their number.
type Members = alone(Rank) | few(Roster) | many(List<Rank>)

// A group, and the places in the queue that it takes.
type Call { start: Size, end: Size, members: Members }

// Scratch space for a shuffle. With eight lanes at each place, an address takes no arithmetic.
type Benches = [[[Rank; 8]; max_places]; dice.lanes / 8]

pub type FleetGate { calls: List<Call>, benches: Box<Benches> }

pub fn FleetGate.new(gate: Gate, rank_of: [Rank]) -> FleetGate {
  require rank_of.size <= max_places

  ranks = gate.by_group.map(passenger => rank_of[passenger])
  calls = gate.spans.map(span => {
    Call { start: span.start, end: span.end, members: members_of(ranks[span.start..span.end]) }
  })

  FleetGate { calls, benches: Box.of([[[Rank(0); 8]; max_places]; dice.lanes / 8]) }
}

fn members_of(ranks: [Rank]) -> Members {
  if ranks is [only] { return :alone(only) }
  if ranks.size <= tracing.max_size { :few(Roster(ranks)) } else { :many(ranks) }
}

// Fills `queues` with a new line for each flight. What it held before makes no difference.
pub fn FleetGate.line_up(edit self, edit both_dice: FleetDice, edit queues: [Ranks]) {
  claim never allocates

  for call in @calls {
    edit places = queues[call.start..call.end]
    match call.members {
      :alone(rank) => places[0] = [rank; fleet.size]
      :few(roster) => roster.shuffle(edit both_dice, edit places)
      :many(ranks) => for half in 0..2 {
        shuffle_by_swaps(ranks, edit both_dice[half], half, edit @benches, edit places)
      }
    }
  }
}

// The Fisher-Yates shuffle, for half of the fleet. The swaps take the processor's load and store
// units and the dice take its vector units, so the two overlap.
simd fn shuffle_by_swaps(
  ranks: [Rank],
  edit half_dice: Dice,
  half: Int,
  edit benches: Benches,
  edit places: [Ranks],
) {
  require 1 <= ranks.size <= max_places, places.size == ranks.size, 0 <= half < 2

  simd512.enable()
  for edit bench in benches {
    for place, rank in ranks { bench[place] = [rank; 8] }
  }

  half_dice.each_pick(ranks.size, (place, picks) => {
    edit settled = places[place]
    for at in 0..dice.lanes / 8 {
      // Stores are the bottleneck, so the eight who take this place are stored together.
      var picked: u64 = 0
      for k in 0..8 {
        pick = picks[8 * at + k]
        picked |= u64(benches[at][pick][k]) << (8 * k)
        benches[at][pick][k] = benches[at][place][k]
      }

      settled.store_le64(half * dice.lanes + 8 * at, picked)
    }
  })

  for at, bench in benches {
    places[0].store_le64(half * dice.lanes + 8 * at, bench[0].load_le64(0))
  }
}
