// Boarding time by patience sorting, for a cabin of any size.
//
// Deal the queue onto piles: each passenger goes on the first pile whose top is bound for a row
// beyond their own, or else starts a new pile. Pile k then holds those who stow their bags in turn
// k + 1, so the number of piles is the boarding time. It's also the length of the longest chain of
// blockers.
import ./aisle { after_one_turn, is_blocked, rows_of, turns_to_board }
import ./cabin { Passenger, Row }

// Returns how many turns the queue takes to board. `tops` is scratch space for the piles' top rows.
pub fn count_piles(queue: [Passenger], row_of: [Row], edit tops: [Row]) -> Size {
  require tops.size >= queue.size
  claim result == turns_to_board(rows_of(queue, row_of))
  claim never allocates

  spec rows = rows_of(queue, row_of)
  var piles: Size = 0
  for at, passenger in queue {
    invariant piles <= at and piles == pile_tops(rows[..at]).size
    invariant every k in 0..piles { tops[k] == pile_tops(rows[..at])[k] }
    invariant tops[..piles].is_sorted()

    row = row_of[passenger]
    pile = tops[..piles].partition_point(top => top <= row)
    proof deal_one_more(rows[..at], row, pile)
    tops[pile] = row
    if pile == piles { piles += 1 }
  }

  piles
}

// The row of the last person to stow a bag in each turn of the simulation. In a turn, those who
// stow are bound for nearer and nearer rows, so it's the nearest row of anyone standing.
spec fn pile_tops(rows: [Int]) -> [Int] {
  decreases rows.size
  claim result.size == turns_to_board(rows)

  if rows.size == 0 { [] } else { [nearest_row(rows)] + pile_tops(after_one_turn(rows)) }
}

spec fn nearest_row(rows: [Int]) -> Int {
  claim every row in rows { result <= row }
  claim rows.size == 0 or rows.has(result)

  last = rows.last() else return 0
  if rows.size == 1 { last } else { min(nearest_row(rows[..rows.size - 1]), last) }
}

// Someone who joins the end of the queue changes the simulation's tops as patience sorting says.
// Either they stow in the first turn, or they join the end of the queue that's left after it.
proof fn deal_one_more(rows: [Int], row: Int, pile: Int) {
  decreases rows.size
  require 0 <= pile <= pile_tops(rows).size
  require every k in 0..pile { pile_tops(rows)[k] <= row }
  require pile == pile_tops(rows).size or pile_tops(rows)[pile] > row
  claim pile_tops(rows + [row])
    == pile_tops(rows)[..pile] + [row] + pile_tops(rows)[min(pile + 1, pile_tops(rows).size)..]

  if pile > 0 {
    prove is_blocked(row, rows)  // The first pile's top is in their way, so they wait a turn.
    deal_one_more(after_one_turn(rows), row, pile - 1)
  }
}
