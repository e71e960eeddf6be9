// Patience sorting for a whole fleet in a small cabin, in a fixed few steps for each passenger.
//
// All that matters about the piles is how many have their top in each row. A newcomer adds one to
// their own row's count, and takes one from the first row beyond it that has any. Each row has a
// bit in each of three numbers, which hold its count's binary digits, so a subtraction's borrow
// finds that row. A byte of each number covers a band of eight rows.
//
// The front row needs no count, since nobody can cover its passengers.
part proofs/fleet_counts

import cpu/simd512
import ./chains { longest_chain }
import ./fleet { Rank, Ranks, nobody, queue_in }
import ./round { NarrowRound }

const max_bands = 4
const max_count = 7

// Gives a band's bits for each rank. One instruction can look up every lane in a table of this
// size.
type BitTable = [u8; 64]

const own_bits: [BitTable; max_bands] = bit_tables(first_rank: 1)
const next_row_bits: [BitTable; max_bands] = bit_tables(first_rank: 0)

// Gives one bit to each rank from `first_rank` on, until the bands are full.
fn bit_tables(first_rank: Int) -> [BitTable; max_bands] {
  require 0 <= first_rank <= 1
  claim every band, table in result {
    every rank, bits in table { bits == bit_in_band(rank - first_rank, band) }
  }

  var tables = [[u8(0); 64]; max_bands]
  for bit in 0..8 * max_bands {
    invariant every band, table in tables {
      every rank, bits in table {
        bits == if rank - first_rank < bit { bit_in_band(rank - first_rank, band) } else { 0 }
      }
    }

    tables[bit / 8][first_rank + bit] = u8(1 << (bit % 8))
  }

  tables
}

pub type RowCounts { bands: Size, in_front_row: u16, pub readonly rank_of: ProofOnly<List<Rank>> }
  claim @bands <= max_bands and fits_bands(@rank_of, @bands)
  claim @in_front_row == @rank_of.count(rank => rank == 0)

// Takes each passenger's rank. Returns none if the cabin is too long or too wide.
pub fn for_ranks(rank_of: [Rank]) -> RowCounts? {
  claim if result is some(row_counts) { row_counts.rank_of == rank_of }

  bands = Int(rank_of.max() else 0).ceil_div(8)
  if bands > max_bands { return none }

  var row_sizes = [0; 8 * max_bands + 1]
  for at, rank in rank_of {
    invariant every row, size in row_sizes { size == rank_of[..at].count(other => other == row) }

    row_sizes[rank] += 1
  }

  if row_sizes[1..].any(size => size > max_count) { return none }
  RowCounts { bands, in_front_row: u16(row_sizes[0]), rank_of: proof_only(rank_of) }
}

// Returns how many turns each queue takes to board.
pub simd fn RowCounts.count_piles(self, queues: [Ranks]) -> NarrowRound {
  proved require every lane in 0..fleet.size { is_permutation(queue_in(queues, lane), @rank_of) }
  claim every lane in 0..fleet.size {
    result[lane] == longest_chain(queue_in(queues, lane), nobody)
  }

  claim never allocates

  prove every lane in 0..fleet.size {
    fits_bands(queue_in(queues, lane), @bands)
      and @in_front_row == longest_chain(queue_in(queues, lane), 1)
  } by {
    any_order_fits(queue_in(queues, lane), @rank_of, @bands)
  }

  simd512.enable()
  counted = match @bands {
    0..=2 => count_in_bands<2>(queues)
    3 => count_in_bands<3>(queues)
    else => count_in_bands<max_bands>(queues)
  }

  var piles = [u16(0); fleet.size]
  for lane in 0..fleet.size { piles[lane] = @in_front_row + counted[lane] }
  piles
}

// Counts the piles whose tops aren't in the front row.
inline fn count_in_bands<n>(queues: [Ranks]) -> [u8; fleet.size] {
  proved require n <= max_bands,
    every lane in 0..fleet.size { fits_bands(queue_in(queues, lane), n) }
  claim every lane in 0..fleet.size {
    result[lane]
      == longest_chain(queue_in(queues, lane), nobody) - longest_chain(queue_in(queues, lane), 1)
  }

  var ones = [[u8(0); fleet.size]; n], twos = [[u8(0); fleet.size]; n]
  var fours = [[u8(0); fleet.size]; n]
  for at, ranks in queues {
    invariant every band in 0..n {
      every lane in 0..fleet.size {
        has_counts(queues, at, lane, band, ones[band][lane], twos[band][lane], fours[band][lane])
      }
    }

    // `start` is the row at which the search for a top to cover starts in this band, if it does.
    var occupied = [u8(0); fleet.size], start = [u8(0); fleet.size]
    for band in 0..n {
      invariant every lane in 0..fleet.size {
        (occupied[lane] < start[lane]) == search_enters(queues, at, lane, band)
      }

      for lane in 0..fleet.size {
        invariant every other in 0..n {
          every each in 0..fleet.size {
            has_counts(
              queues,
              at + Int(other < band + Int(each < lane)),
              each,
              other,
              ones[other][each],
              twos[other][each],
              fours[other][each],
            )
          }
        }

        invariant every each in 0..fleet.size {
          (occupied[each] < start[each]) == search_enters(queues, at, each, band + Int(each < lane))
        }

        proof deal_in_band(
          queues,
          at,
          lane,
          band,
          n,
          ones[band][lane],
          twos[band][lane],
          fours[band][lane],
        )
        added = own_bits[band][ranks[lane] % 64]
        next_row = next_row_bits[band][ranks[lane] % 64]
        is_still_searching = occupied[lane] < start[lane]
        start[lane] = if is_still_searching { 1 } else { next_row }
        occupied[lane] = ones[band][lane] | twos[band][lane] | fours[band][lane]
        covered = occupied[lane] & ~(occupied[lane] -% start[lane])

        // Counting up carries past a 1, and counting down borrows past a 0.
        flip_ones = added | covered
        flip_twos = flip_ones & ~(ones[band][lane] ^ added)
        flip_fours = flip_twos & ~(twos[band][lane] ^ added)
        ones[band][lane] ^= flip_ones
        twos[band][lane] ^= flip_twos
        fours[band][lane] ^= flip_fours
      }
    }
  }

  var piles = [u8(0); fleet.size]
  for band in 0..n {
    invariant every lane in 0..fleet.size {
      piles[lane] == tops_in_bands(queue_in(queues, lane), band)
    }

    prove every lane in 0..fleet.size {
      tops_in_bands(queue_in(queues, lane), band + 1)
        == tops_in_bands(queue_in(queues, lane), band)
          + band_total(ones[band][lane], twos[band][lane], fours[band][lane])
    } by {
      add_up_band(queues, lane, band, ones[band][lane], twos[band][lane], fours[band][lane])
    }

    for lane in 0..fleet.size {
      piles[lane] += u8(ones[band][lane].count_ones())
        + 2 * u8(twos[band][lane].count_ones())
        + 4 * u8(fours[band][lane].count_ones())
    }
  }

  prove every lane in 0..fleet.size {
    longest_chain(queue_in(queues, lane), 8 * n + 1)
      == longest_chain(queue_in(queues, lane), nobody)
  } by {
    chains.empty_rows_add_nothing(queue_in(queues, lane), 8 * n + 1, nobody)
  }

  piles
}
