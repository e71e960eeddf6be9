// The Fisher-Yates shuffle for a fleet's large groups. It swaps one lane at a time, on the
// processor's load and store units, while its vector units roll the dice.
part proofs/swapping

import random { apply_swaps, are_valid_swaps }
import cpu/simd512
import ./dice { Dice, Place, max_places }
import ./fleet { FleetDice, Rank, Ranks, is_shuffle, keeps_other_half, queue_in }

// A bench has eight lanes side by side at each place, so that an address takes no arithmetic.
const bench_lanes = 8
const bench_count = dice.lanes / bench_lanes

type Bench = [Rank; bench_lanes * max_places]

// Scratch space for half of a fleet.
pub type Benches { all: Box<[Bench; bench_count]> }

pub fn Benches.new() -> Benches {
  Benches { all: Box.of([[Rank(0); bench_lanes * max_places]; bench_count]) }
}

// Fills the group's places with a new order of these ranks for each flight.
pub fn Benches.shuffle(edit self, ranks: [Rank], edit both_dice: FleetDice, edit places: [Ranks]) {
  proved require 2 <= ranks.size <= max_places, places.size == ranks.size
  claim is_shuffle(places, ranks, old both_dice, both_dice)

  for half in 0..2 {
    invariant every lane in 0..half * dice.lanes {
      queue_in(places, lane) == apply_swaps(ranks, fleet.picks_in(old both_dice, lane, ranks.size))
    }

    @shuffle_half(ranks, edit both_dice[half], half, edit places)
  }
}

simd fn Benches.shuffle_half(
  edit self,
  ranks: [Rank],
  edit half_dice: Dice,
  half: Int,
  edit places: [Ranks],
) {
  require 2 <= ranks.size <= max_places, places.size == ranks.size, 0 <= half < 2
  claim half_dice.has_rolled(old half_dice, ranks.size)
    and keeps_other_half(places, old places, half)
  claim every lane in half * dice.lanes..(half + 1) * dice.lanes {
    queue_in(places, lane)
      == apply_swaps(ranks, (old half_dice).picks(lane % dice.lanes, ranks.size))
  }

  simd512.enable()
  for at, edit bench in @all {
    invariant every done in 0..at { is_seated(@all[done], ranks, ranks.size) }

    for place, rank in ranks {
      invariant is_seated(bench, ranks, place)

      prove every k in 0..8 { byte_of(u64(rank) * 0x0101_0101_0101_0101, k) == rank } by bits
      bench.store_le64(bench_lanes * place, u64(rank) * 0x0101_0101_0101_0101)
    }
  }

  // A place's swaps wait for one step, since single picks are slow to read from a vector that has
  // only just been stored.
  var waiting = [[Place(0); dice.lanes]; 2]
  spec start = half_dice
  spec before = places
  spec var drawn_from = ranks.size
  proof nothing_is_settled_at_first(self, places, ranks, start, half)
  half_dice.each_pick(ranks.size, (place, picks) => {
    invariant drawn_from == place + 1 and keeps_other_half(places, before, half)
    invariant drawn_from == ranks.size
      or are_picks(waiting[drawn_from % 2], start, ranks.size, drawn_from)
    invariant is_settled(self, places, ranks, start, half, min(drawn_from + 1, ranks.size))

    prove are_picks(picks, start, ranks.size, place)
    spec drawn_from -= 1
    for lane in 0..dice.lanes { waiting[place % 2][lane] = picks[lane] }
    due = place + 1
    if due < places.size {
      spec (benches, line) = (self, places)
      @settle(due, waiting[due % 2], half, edit places[due])
      proof settling_is_a_swap(
        benches,
        line,
        ranks,
        start,
        half,
        due,
        waiting[due % 2],
        self,
        places[due],
      )
    }
  })

  spec (two_left, line_at_two) = (self, places)
  @settle(1, waiting[1], half, edit places[1])
  proof settling_is_a_swap(
    two_left,
    line_at_two,
    ranks,
    start,
    half,
    1,
    waiting[1],
    self,
    places[1],
  )

  spec (one_left, line_at_one) = (self, places)
  @settle(0, [Place(0); dice.lanes], half, edit places[0])
  proof settling_is_a_swap(
    one_left,
    line_at_one,
    ranks,
    start,
    half,
    0,
    [Place(0); dice.lanes],
    self,
    places[0],
  )
  prove every lane in half * dice.lanes..(half + 1) * dice.lanes {
    queue_in(places, lane) == apply_swaps(ranks, start.picks(lane % dice.lanes, ranks.size))
  } by {
    all_settled_is_shuffle(self, places, ranks, start, half, lane % dice.lanes)
  }
}

// Moves each lane's pick to this place in the queue, and leaves whoever was here in their stead.
inline fn Benches.settle(
  edit self,
  place: Size,
  picks: [Place; dice.lanes],
  half: Int,
  edit settled: Ranks,
) {
  require place < max_places, 0 <= half < 2
  claim has_settled(old self, old settled, self, settled, place, picks, half)

  for at in 0..bench_count {
    invariant every other in at..bench_count { @all[other] == (old @all)[other] }

    edit bench = @all[at]
    spec before = bench

    // Stores are the bottleneck, so those who settle are stored eight at a time.
    var picked: u64 = 0
    for lane in reverse 0..bench_lanes {
      invariant has_moved(before, bench, place, picks, at, lane)
      invariant every done in lane..bench_lanes {
        byte_of(picked, done - lane)
          == before[bench_lanes * Int(picks[bench_lanes * at + done]) + done]
      }

      from = bench_lanes * Int(picks[bench_lanes * at + lane]) + lane
      proof bytes_move_up(picked, bench[from])
      picked = (picked <<% 8) | bench[from]
      bench[from] = bench[bench_lanes * place + lane]
    }

    settled.store_le64(half * dice.lanes + bench_lanes * at, picked)
  }
}
