// Patience sorting for a small cabin, with no search and no branch on a passenger's row.
//
// The passengers on top of the piles are kept as a set, with a bit for each seat, in a few words
// that stay in registers. Seats are numbered from the front, so the top that a newcomer covers is
// the first one in the set at or after the start of the next row. Subtracting that start's bit
// borrows from exactly that top, and `tops & (tops - start)` drops it. If there's no such top, the
// borrow runs off the end, and the set grows by a pile.
part proofs/seat_sets

import ./aisle { rows_of, turns_to_board }
import ./cabin { Cabin, Passenger, Row }
import ./chains { beyond_all_rows, longest_chain }
import ./gate { holds_everyone_once }

const word_bits = 64

// A passenger's two bits, each as a number of n words, lowest first. `next_row` is 0 when the next
// row would start beyond the last word.
type SeatBits<n> { own: [u64; n], next_row: [u64; n] }

pub type SeatSets<n> { of_passenger: List<SeatBits<n>>, pub readonly row_of: ProofOnly<List<Row>> }
  claim @row_of.is_sorted() and @row_of.size <= n * word_bits
  claim @of_passenger.size == @row_of.size
  claim every passenger, bits in @of_passenger {
    is_one_bit(bits.own, passenger)
      and is_one_bit(bits.next_row, row_start(@row_of, @row_of[passenger] + 1))
  }

// Returns none if the cabin has too many passengers for n words.
pub fn for_cabin<n>(cabin: Cabin) -> SeatSets<n>? {
  claim if result is some(sets) { sets.row_of == cabin.row_of }

  if cabin.passenger_count() > n * word_bits { return none }

  var of_passenger = List<SeatBits<n>>()
  for passenger, row in cabin.row_of {
    next_row = cabin.row_of.partition_point(other => other <= row)
    of_passenger.push(SeatBits { own: one_bit<n>(passenger), next_row: one_bit<n>(next_row) })
  }

  SeatSets { of_passenger, row_of: proof_only(cabin.row_of) }
}

fn one_bit<n>(position: Size) -> [u64; n] {
  claim is_one_bit(result, position)

  var words = [u64(0); n]
  if position < n * word_bits {
    words[position / word_bits] = u64(1) << (position % word_bits)
  }

  words
}

// Returns how many turns the queue takes to board.
pub fn SeatSets.count_piles(self, queue: [Passenger]) -> Size {
  proved require holds_everyone_once(queue, @row_of.size)
  claim result == turns_to_board(rows_of(queue, @row_of))
  claim never allocates

  var tops = [u64(0); n]
  for at, passenger in queue {
    // In front of any row, the set has as many seats as the longest chain there has passengers.
    invariant are_tops_of(tops, queue[..at], @row_of)

    bits = @of_passenger[passenger]
    spec before = tops
    spec start = row_start(@row_of, @row_of[passenger] + 1)
    var borrow = u64(0)
    for k in 0..n {
      // A borrow means that the search for a top to cover is still going.
      invariant borrow == Int(start < k * word_bits and is_searched(before, start, k * word_bits))

      proof deal_in_word(before, passenger, start, k, bits.own[k], bits.next_row[k] | borrow)

      // Only the words above next_row's bit get a borrow, so at most one of these isn't 0.
      subtrahend = bits.next_row[k] | borrow
      borrow = u64(tops[k] < subtrahend)
      tops[k] = (tops[k] & (tops[k] -% subtrahend)) | bits.own[k]
    }

    proof deal_one_more(before, tops, queue, at, @row_of)
  }

  proof tops_count_turns(tops, queue, @row_of)
  tops.sum(word => word.count_ones())
}
