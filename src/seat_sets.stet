// Patience sorting for a small cabin, with no search and no branch on a passenger's row.
//
// The passengers on top of the piles are kept as a set, with a bit for each seat, in a few words
// that stay in registers. Seats are numbered from the front, so the top that a newcomer covers is
// the first one in the set at or after the start of the next row. Subtracting that start's bit
// borrows from exactly that top, and `tops & (tops - start)` drops it. If there's no such top, the
// borrow runs off the end, and the set grows by a pile.
import ./cabin { Cabin, Passenger }

const word_bits = 64

// A passenger's two bits, each as a number of n words, lowest first. `next_row` is 0 when the next
// row would start beyond the last word.
type SeatBits<n> { own: [u64; n], next_row: [u64; n] }

pub type SeatSets<n> { of_passenger: List<SeatBits<n>> }

// Returns none if the cabin has too many passengers for n words.
pub fn for_cabin<n>(cabin: Cabin) -> SeatSets<n>? {
  if cabin.passenger_count() > n * word_bits { return none }

  var of_passenger = List<SeatBits<n>>()
  for passenger, row in cabin.row_of {
    next_row = cabin.row_of.partition_point(other => other <= row)
    of_passenger.push(SeatBits { own: one_bit<n>(passenger), next_row: one_bit<n>(next_row) })
  }

  SeatSets { of_passenger }
}

fn one_bit<n>(position: Size) -> [u64; n] {
  var words = [u64(0); n]
  if position < n * word_bits {
    words[position / word_bits] = u64(1) << (position % word_bits)
  }

  words
}

// Returns how many turns the queue takes to board. Nobody may be in it twice.
pub fn SeatSets.count_piles(self, queue: [Passenger]) -> Size {
  claim never allocates

  var tops = [u64(0); n]
  for passenger in queue {
    bits = @of_passenger[passenger]
    var borrow = u64(0)
    for k in 0..n {
      // Only the words above next_row's bit get a borrow, so at most one of these isn't 0.
      subtrahend = bits.next_row[k] | borrow
      borrow = u64(tops[k] < subtrahend)
      tops[k] = (tops[k] & (tops[k] -% subtrahend)) | bits.own[k]
    }
  }

  tops.sum(word => word.count_ones())
}
