// Patience sorting for a whole fleet, with no search: each passenger is compared with every pile.
//
// A pass over the queues deals onto a few piles, whose tops stay in registers. Those who fit on
// none of them stay in line for the next pass.
part proofs/fleet_piles

import masks
import cpu/simd512
import ./chains { longest_chain }
import ./dice { max_places }
import ./fleet { Ranks, nobody, queue_in }
import ./round { NarrowRound }

const piles_per_pass = 6

// Returns how many turns each queue takes to board, and uses the queues up.
pub simd fn count_piles(edit queues: [Ranks]) -> NarrowRound {
  require queues.size <= max_places
  claim every lane in 0..fleet.size {
    result[lane] == longest_chain(queue_in(old queues, lane), nobody)
  }

  claim never allocates

  simd512.enable()
  var piles = [u16(0); fleet.size], first: Size = 0
  while first < queues.size {
    decreases queues.size - first
    invariant every lane in 0..fleet.size {
      piles[lane] + turns_left(queues[first..], lane) == turns_left(old queues, lane)
    }

    // An empty pile's top is `nobody`, which anyone can cover.
    var tops = [[nobody; fleet.size]; piles_per_pass]
    spec line = queues[first..]
    for at, edit ranks in queues[first..] {
      // Whoever is first in line is always dealt, so each pass shortens the line.
      invariant every lane in 0..fleet.size {
        (if at == 0 { tops[piles_per_pass - 1][lane] } else { queues[first][lane] }) == nobody
      }

      invariant every lane in 0..fleet.size {
        is_pass(line[..at], queues[first..first + at], tops, lane)
      }

      spec (tops_before, left) = (tops, queues[first..first + at])
      deal(edit ranks, edit tops)
      prove every lane in 0..fleet.size { is_pass(line[..at + 1], left + [ranks], tops, lane) } by {
        deal_one_more(line[..at], left, tops_before, line[at], ranks, tops, lane)
      }
    }

    var started = [u8(0); fleet.size]
    for pile in 0..piles_per_pass {
      invariant every lane in 0..fleet.size { started[lane] == min(pile, turns_left(line, lane)) }

      for lane in 0..fleet.size { started[lane] += u8(tops[pile][lane] != nobody) }
    }

    prove every lane in 0..fleet.size {
      started[lane] + turns_left(queues[first..], lane) == turns_left(line, lane)
    } by {
      pass_counts_turns(line, queues[first..], tops, lane)
    }

    for lane in 0..fleet.size { piles[lane] += started[lane] }
    while first < queues.size and is_vacant(queues[first]) {
      invariant every lane in 0..fleet.size {
        piles[lane] + turns_left(queues[first..], lane) == turns_left(old queues, lane)
      }

      prove every lane in 0..fleet.size {
        turns_left(queues[first + 1..], lane) == turns_left(queues[first..], lane)
      } by {
        vacancy_takes_no_turn(queues[first..], lane)
      }

      first += 1
    }
  }

  piles
}

// Puts each lane's passenger on the first pile whose top is bound for a row beyond theirs, and
// takes them out of the line. The tops are in order, so `min` leaves the piles before that one as
// they are.
inline fn deal(edit ranks: Ranks, edit tops: [Ranks; piles_per_pass]) {
  claim every lane in 0..fleet.size { is_dealt(old ranks, old tops, ranks, tops, lane) }

  var dealt = [nobody; fleet.size]
  for lane in 0..fleet.size { dealt[lane] = ranks[lane] }
  for lane in 0..fleet.size {
    ranks[lane] = if tops[piles_per_pass - 1][lane] <= dealt[lane] { dealt[lane] } else { nobody }
  }

  for pile in reverse 1..piles_per_pass {
    for lane in 0..fleet.size {
      covered = min(tops[pile][lane], dealt[lane])
      tops[pile][lane] = if tops[pile - 1][lane] <= dealt[lane] {
        covered
      } else {
        tops[pile][lane]
      }
    }
  }

  for lane in 0..fleet.size { tops[0][lane] = min(tops[0][lane], dealt[lane]) }
}

inline fn is_vacant(ranks: Ranks) -> Bool {
  claim result == every rank in ranks { rank == nobody }

  masks.bitmask_x64(lane => ranks[lane] != nobody) == 0
}
