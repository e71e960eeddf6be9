// Why the counts add up to the boarding time: a row's count is what that row adds to the longest
// chain in front of it.
part of fleet_counts

spec fn fits_bands(ranks: [Int], bands: Int) -> Bool {
  (every rank in ranks { 0 <= rank <= 8 * bands })
    and every row in 1..=8 * max_bands { ranks.count(other => other == row) <= max_count }
}

spec fn bit_in_band(bit: Int, band: Int) -> u8 {
  if 0 <= bit - 8 * band < 8 { u8(1) << (bit - 8 * band) } else { 0 }
}

spec fn tops_in_row(queue: [Int], row: Int) -> Int {
  longest_chain(queue, row + 1) - longest_chain(queue, row)
}

spec fn tops_in_bands(queue: [Int], bands: Int) -> Int {
  longest_chain(queue, 8 * bands + 1) - longest_chain(queue, 1)
}

// The three binary digits of a band's counts.
spec data Digits { ones: u8, twos: u8, fours: u8 }

spec fn Digits.count(self, bit: Int) -> Int {
  Int(has_bit(@ones, bit)) + 2 * Int(has_bit(@twos, bit)) + 4 * Int(has_bit(@fours, bit))
}

spec fn Digits.occupied(self) -> u8 { @ones | @twos | @fours }

spec fn Digits.dealt(self, added: u8, start: u8) -> Digits {
  flip_ones = added | (@occupied() & ~(@occupied() -% start))
  flip_twos = flip_ones & ~(@ones ^ added)
  flip_fours = flip_twos & ~(@twos ^ added)
  Digits { ones: @ones ^ flip_ones, twos: @twos ^ flip_twos, fours: @fours ^ flip_fours }
}

spec fn band_total(ones: u8, twos: u8, fours: u8) -> Int {
  ones.count_ones() + 2 * twos.count_ones() + 4 * fours.count_ones()
}

spec fn ahead_of(queues: [Ranks], at: Int, lane: Int) -> [Int] {
  if 0 <= at <= queues.size and 0 <= lane < fleet.size { queue_in(queues, lane)[..at] } else { [] }
}

// The band has its rows' counts, once the first `at` passengers have been dealt.
spec fn has_counts(
  queues: [Ranks],
  at: Int,
  lane: Int,
  band: Int,
  ones: u8,
  twos: u8,
  fours: u8,
) -> Bool {
  opaque

  every bit in 0..8 {
    Digits { ones, twos, fours }.count(bit)
      == tops_in_row(ahead_of(queues, at, lane), 8 * band + bit + 1)
  }
}

// A newcomer's search for a top to cover gets as far as this row.
spec fn search_reaches(queue: [Int], rank: Int, row: Int) -> Bool {
  rank < row and longest_chain(queue, row) == longest_chain(queue, rank + 1)
}

// The search began in an earlier band, and is still going.
spec fn search_enters(queues: [Ranks], at: Int, lane: Int, band: Int) -> Bool {
  require 0 <= at < queues.size, 0 <= lane < fleet.size

  queues[at][lane] < 8 * band
    and search_reaches(ahead_of(queues, at, lane), queues[at][lane], 8 * band + 1)
}

proof fn any_order_fits(queue: [Int], ranks: [Int], bands: Int) {
  require is_permutation(queue, ranks), fits_bands(ranks, bands)
  claim fits_bands(queue, bands)
  claim longest_chain(queue, 1) == ranks.count(rank => rank == 0)

  front_row_is_a_chain(queue)
}

proof fn front_row_is_a_chain(queue: [Int]) {
  require every rank in queue { rank >= 0 }
  claim longest_chain(queue, 1) == queue.count(rank => rank == 0)
}

// The subtraction's borrow, which begins at `start`, gets as far as this bit.
spec fn borrow_reaches(occupied: u8, start: u8, bit: Int) -> Bool {
  require 0 <= bit <= 8

  start != 0 and start.trailing_zeros() <= bit and every between in 0..8 {
    if start.trailing_zeros() <= between < bit { not has_bit(occupied, between) }
  }
}

proof fn digits_count_right(ones: u8, twos: u8, fours: u8, added: u8, start: u8, bit: Int) {
  before = Digits { ones, twos, fours }

  require 0 <= bit < 8, start & (start -% 1) == 0
  require if has_bit(added, bit) {
    before.count(bit) < max_count and not borrow_reaches(before.occupied(), start, bit)
  }

  claim before.dealt(added, start).count(bit)
    == before.count(bit)
      + Int(has_bit(added, bit))
      - Int(before.count(bit) > 0 and borrow_reaches(before.occupied(), start, bit)) by bits
}

proof fn borrow_moves_on(ones: u8, twos: u8, fours: u8, start: u8, bit: Int) {
  before = Digits { ones, twos, fours }

  require 0 <= bit < 8, start & (start -% 1) == 0

  claim borrow_reaches(before.occupied(), start, 0) == (start == 1) by bits
  claim borrow_reaches(before.occupied(), start, 8) == (before.occupied() < start) by bits
  claim borrow_reaches(before.occupied(), start, bit + 1)
    == (has_bit(start, bit + 1)
      or (borrow_reaches(before.occupied(), start, bit) and before.count(bit) == 0)) by bits
}

proof fn band_bit_is_single(position: Int, band: Int, bit: Int) {
  require 0 <= bit <= 8
  claim bit_in_band(position, band) & (bit_in_band(position, band) -% 1) == 0
  claim has_bit(bit_in_band(position, band), bit) == (bit < 8 and position == 8 * band + bit)
  claim (bit_in_band(position, band) == 1) == (position == 8 * band)
}

spec fn start_in_band(queue: [Int], rank: Int, band: Int) -> u8 {
  if rank < 8 * band and search_reaches(queue, rank, 8 * band + 1) {
    1
  } else {
    bit_in_band(rank, band)
  }
}

proof fn borrow_is_the_search(queue: [Int], rank: Int, band: Int, before: Digits, bit: Int) {
  decreases bit
  require 0 <= bit <= 8
  require every each in 0..8 {
    before.count(each) == tops_in_row(queue, 8 * band + each + 1)
  }

  claim borrow_reaches(before.occupied(), start_in_band(queue, rank, band), bit)
    == (rank < 8 * band + 8 and search_reaches(queue, rank, 8 * band + bit + 1))

  if bit > 0 {
    borrow_is_the_search(queue, rank, band, before, bit - 1)
    if rank < 8 * band + bit { chains.more_rows_allow_more(queue, rank + 1, 8 * band + bit) }
  }
}

proof fn newcomer_covers_first_top(queue: [Int], rank: Int, row: Int) {
  claim tops_in_row(queue + [rank], row)
    == tops_in_row(queue, row)
      + Int(row == rank)
      - Int(tops_in_row(queue, row) > 0 and search_reaches(queue, rank, row))

  chains.more_rows_allow_more(queue, row, row + 1)
  if rank < row { chains.more_rows_allow_more(queue, rank + 1, row) }
}

proof fn own_row_has_room(queue: [Int], at: Int, row: Int) {
  require 0 <= at < queue.size, queue[at] == row, queue.count(other => other == row) <= max_count
  claim tops_in_row(queue[..at], row) < max_count

  chains.one_row_adds_its_own(queue[..at], row)
}

proof fn deal_in_band(
  queues: [Ranks],
  at: Int,
  lane: Int,
  band: Int,
  bands: Int,
  ones: u8,
  twos: u8,
  fours: u8,
) {
  require 0 <= at < queues.size, 0 <= lane < fleet.size, 0 <= band < bands <= max_bands
  require fits_bands(queue_in(queues, lane), bands),
    has_counts(queues, at, lane, band, ones, twos, fours)

  rank = queues[at][lane]
  before = Digits { ones, twos, fours }
  start = if search_enters(queues, at, lane, band) { 1 } else { next_row_bits[band][rank % 64] }
  after = before.dealt(own_bits[band][rank % 64], start)
  claim has_counts(queues, at + 1, lane, band, after.ones, after.twos, after.fours)
  claim (before.occupied() < start) == search_enters(queues, at, lane, band + 1)

  ahead = ahead_of(queues, at, lane)
  added = bit_in_band(rank - 1, band)
  prove queue_in(queues, lane)[at] == rank and rank % 64 == rank
  prove start == start_in_band(ahead, rank, band) and own_bits[band][rank % 64] == added
  prove ahead_of(queues, at + 1, lane) == ahead + [Int(rank)]
  borrow_is_the_search(ahead, rank, band, before, 8)
  borrow_moves_on(ones, twos, fours, start, 0)
  prove every bit in 0..8 {
    after.count(bit) == tops_in_row(ahead + [Int(rank)], 8 * band + bit + 1)
  } by {
    row = 8 * band + bit + 1
    prove before.count(bit) == tops_in_row(ahead, row)
    band_bit_is_single(rank - 1, band, bit)
    borrow_is_the_search(ahead, rank, band, before, bit)
    if row == rank { own_row_has_room(queue_in(queues, lane), at, row) }
    digits_count_right(ones, twos, fours, added, start, bit)
    newcomer_covers_first_top(ahead, rank, row)
  }
}

proof fn add_up_band(queues: [Ranks], lane: Int, band: Int, ones: u8, twos: u8, fours: u8) {
  require 0 <= lane < fleet.size, has_counts(queues, queues.size, lane, band, ones, twos, fours)
  claim tops_in_bands(queue_in(queues, lane), band + 1)
    == tops_in_bands(queue_in(queues, lane), band) + band_total(ones, twos, fours)

  prove ahead_of(queues, queues.size, lane) == queue_in(queues, lane)
}
