// The Fisher-Yates shuffle for a fleet's large groups. It swaps one lane at a time, on the
// processor's load and store units, while its vector units roll the dice.
import cpu/simd512
import ./dice { Dice, Place, max_places }
import ./fleet { FleetDice, Rank, Ranks }

// A bench has eight lanes side by side at each place, so that an address takes no arithmetic.
const bench_lanes = 8
const bench_count = dice.lanes / bench_lanes

type Bench = [Rank; bench_lanes * max_places]

// Scratch space for half of a fleet.
pub type Benches { all: Box<[Bench; bench_count]> }

pub fn Benches.new() -> Benches {
  Benches { all: Box.of([[Rank(0); bench_lanes * max_places]; bench_count]) }
}

// Fills the group's places with a new order of these ranks for each flight.
pub fn Benches.shuffle(edit self, ranks: [Rank], edit both_dice: FleetDice, edit places: [Ranks]) {
  for half in 0..2 {
    @shuffle_half(ranks, edit both_dice[half], half, edit places)
  }
}

simd fn Benches.shuffle_half(
  edit self,
  ranks: [Rank],
  edit half_dice: Dice,
  half: Int,
  edit places: [Ranks],
) {
  require 2 <= ranks.size <= max_places, places.size == ranks.size, 0 <= half < 2

  simd512.enable()
  for edit bench in @all {
    for place, rank in ranks {
      bench.store_le64(bench_lanes * place, u64(rank) * 0x0101_0101_0101_0101)
    }
  }

  // A place's swaps wait for one step, since single picks are slow to read from a vector that has
  // only just been stored.
  var waiting = [[Place(0); dice.lanes]; 2]
  half_dice.each_pick(ranks.size, (place, picks) => {
    for lane in 0..dice.lanes { waiting[place % 2][lane] = picks[lane] }
    due = Int(place) + 1
    if due < places.size { @settle(due, waiting[due % 2], half, edit places[due]) }
  })

  @settle(1, waiting[1], half, edit places[1])
  @settle(0, [Place(0); dice.lanes], half, edit places[0])
}

// Moves each lane's pick to this place in the queue, and leaves whoever was here in their stead.
inline fn Benches.settle(
  edit self,
  place: Size,
  picks: [Place; dice.lanes],
  half: Int,
  edit settled: Ranks,
) {
  for at in 0..bench_count {
    edit bench = @all[at]

    // Stores are the bottleneck, so those who settle are stored eight at a time.
    var picked: u64 = 0
    for lane in reverse 0..bench_lanes {
      from = bench_lanes * Int(picks[bench_lanes * at + lane]) + lane
      picked = (picked <<% 8) | bench[from]
      bench[from] = bench[bench_lanes * place + lane]
    }

    settled.store_le64(half * dice.lanes + bench_lanes * at, picked)
  }
}
