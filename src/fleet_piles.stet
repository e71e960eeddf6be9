// Patience sorting for a whole fleet, with no search: each passenger is compared with every pile.
//
// A pass over the queues deals onto a few piles, whose tops stay in registers. Those who fit on
// none of them stay in line for the next pass.
import masks
import cpu/simd512
import ./dice { max_places }
import ./fleet { Ranks, Turns, nobody }

const piles_per_pass = 6

// Returns how many turns each queue takes to board, and uses the queues up.
pub simd fn count_piles(edit queues: [Ranks]) -> Turns {
  require queues.size <= max_places
  claim never allocates

  simd512.enable()
  var piles = [u16(0); fleet.size], first: Size = 0
  while first < queues.size {
    // An empty pile's top is `nobody`, which anyone can cover.
    var tops = [[nobody; fleet.size]; piles_per_pass]
    for edit ranks in queues[first..] { deal(edit ranks, edit tops) }

    var started = [u8(0); fleet.size]
    for pile in 0..piles_per_pass {
      for lane in 0..fleet.size { started[lane] += u8(tops[pile][lane] != nobody) }
    }

    for lane in 0..fleet.size { piles[lane] += started[lane] }
    while first < queues.size and is_vacant(queues[first]) { first += 1 }
  }

  piles
}

// Puts each lane's passenger on the first pile whose top is bound for a row beyond theirs, and
// takes them out of the line. The tops are in order, so `min` leaves the piles before that one as
// they are.
inline fn deal(edit ranks: Ranks, edit tops: [Ranks; piles_per_pass]) {
  var dealt = [nobody; fleet.size]
  for lane in 0..fleet.size { dealt[lane] = ranks[lane] }
  for lane in 0..fleet.size {
    ranks[lane] = if tops[piles_per_pass - 1][lane] <= dealt[lane] { dealt[lane] } else { nobody }
  }

  for pile in reverse 1..piles_per_pass {
    for lane in 0..fleet.size {
      covered = min(tops[pile][lane], dealt[lane])
      tops[pile][lane] = if tops[pile - 1][lane] <= dealt[lane] {
        covered
      } else {
        tops[pile][lane]
      }
    }
  }

  for lane in 0..fleet.size { tops[0][lane] = min(tops[0][lane], dealt[lane]) }
}

inline fn is_vacant(ranks: Ranks) -> Bool { masks.bitmask_x64(lane => ranks[lane] != nobody) == 0 }
