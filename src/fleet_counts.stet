// Patience sorting for a whole fleet in a small cabin, in a fixed few steps for each passenger.
//
// All that matters about the piles is how many have their top in each row. A newcomer adds one to
// their own row's count, and takes one from the first row beyond it that has any. Each row has a
// bit in each of three numbers, which hold its count's binary digits, so a subtraction's borrow
// finds that row. A byte of each number covers a band of eight rows.
//
// The front row needs no count, since nobody can cover its passengers.
import cpu/simd512
import ./fleet { Rank, Ranks, Turns }

const max_bands = 4
const max_count = 7

// Gives a band's bits for each rank. One instruction can look up every lane in a table of this
// size.
type BitTable = [u8; 64]

const own_bits: [BitTable; max_bands] = bit_tables(first_rank: 1)
const next_row_bits: [BitTable; max_bands] = bit_tables(first_rank: 0)

// Gives one bit to each rank from `first_rank` on, until the bands are full.
fn bit_tables(first_rank: Int) -> [BitTable; max_bands] {
  var tables = [[u8(0); 64]; max_bands]
  for bit in 0..8 * max_bands { tables[bit / 8][first_rank + bit] = u8(1 << (bit % 8)) }
  tables
}

pub type RowCounts { bands: Size, in_front_row: u16 }

// Takes each passenger's rank, front row first. Returns none if the cabin is too long or too wide.
pub fn for_ranks(rank_of: [Rank]) -> RowCounts? {
  bands = Int(rank_of.last() else 0).ceil_div(8)
  is_narrow = rank_of.chunks_by(rank => rank).all(row => row[0] == 0 or row.size <= max_count)
  if bands > max_bands or not is_narrow { return none }

  RowCounts { bands, in_front_row: u16(rank_of.count(rank => rank == 0)) }
}

// Returns how many turns each queue takes to board. Each has to hold this cabin's passengers.
pub simd fn RowCounts.count_piles(self, queues: [Ranks]) -> Turns {
  claim never allocates

  simd512.enable()
  counted = match @bands {
    0..=2 => count_in_bands<2>(queues)
    3 => count_in_bands<3>(queues)
    else => count_in_bands<max_bands>(queues)
  }

  var piles = [u16(0); fleet.size]
  for lane in 0..fleet.size { piles[lane] = @in_front_row + counted[lane] }
  piles
}

// Counts the piles whose tops aren't in the front row.
inline fn count_in_bands<n>(queues: [Ranks]) -> [u8; fleet.size] {
  var ones = [[u8(0); fleet.size]; n], twos = [[u8(0); fleet.size]; n]
  var fours = [[u8(0); fleet.size]; n]
  for ranks in queues {
    // `start` is the row at which the search for a top to cover starts in this band, if it does.
    var occupied = [u8(0); fleet.size], start = [u8(0); fleet.size]
    for band in 0..n {
      for lane in 0..fleet.size {
        added = own_bits[band][ranks[lane] % 64]
        next_row = next_row_bits[band][ranks[lane] % 64]
        is_still_searching = occupied[lane] < start[lane]
        start[lane] = if is_still_searching { 1 } else { next_row }
        occupied[lane] = ones[band][lane] | twos[band][lane] | fours[band][lane]
        covered = occupied[lane] & ~(occupied[lane] -% start[lane])

        // Counting up carries past a 1, and counting down borrows past a 0.
        flip_ones = added | covered
        flip_twos = flip_ones & ~(ones[band][lane] ^ added)
        flip_fours = flip_twos & ~(twos[band][lane] ^ added)
        ones[band][lane] ^= flip_ones
        twos[band][lane] ^= flip_twos
        fours[band][lane] ^= flip_fours
      }
    }
  }

  var piles = [u8(0); fleet.size]
  for band in 0..n {
    for lane in 0..fleet.size {
      piles[lane] += u8(ones[band][lane].count_ones())
        + 2 * u8(twos[band][lane].count_ones())
        + 4 * u8(fours[band][lane].count_ones())
    }
  }

  piles
}
