// Boarding time by patience sorting, for a cabin of any size.
//
// Deal the queue onto piles: each passenger goes on the first pile whose top is bound for a row
// beyond their own, or else starts a new pile. Pile k then holds those who stow their bags in turn
// k + 1, so the number of piles is the boarding time. It's also the length of the longest chain of
// blockers.
import ./cabin { Passenger, Row }

// Returns how many turns the queue takes to board. `tops` is scratch space for the piles' top rows.
pub fn count_piles(queue: [Passenger], row_of: [Row], edit tops: [Row]) -> Size {
  require tops.size >= queue.size
  claim never allocates

  var piles: Size = 0
  for passenger in queue {
    row = row_of[passenger]
    pile = tops[..piles].partition_point(top => top <= row)
    tops[pile] = row
    if pile == piles { piles += 1 }
  }

  piles
}
