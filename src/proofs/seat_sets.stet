// Why the set's size is the boarding time: it has as many seats in front of each row as the longest
// chain in front of that row has passengers.
part of seat_sets

spec fn has_seat(words: [u64], seat: Int) -> Bool {
  0 <= seat < word_bits * words.size and has_bit(words[seat / word_bits], seat % word_bits)
}

spec fn seats_before(words: [u64], end: Int) -> Int {
  decreases end

  if end <= 0 { 0 } else { seats_before(words, end - 1) + Int(has_seat(words, end - 1)) }
}

// Word k of the set that has just this seat.
spec fn word_with(seat: Int, k: Int) -> u64 {
  if 0 <= seat - k * word_bits < word_bits { u64(1) << (seat - k * word_bits) } else { 0 }
}

spec fn is_one_bit(words: [u64], seat: Int) -> Bool {
  every k, word in words { word == word_with(seat, k) }
}

spec fn row_start(row_of: [Row], row: Int) -> Int { row_of.count(other => other < row) }

spec fn are_tops_of(tops: [u64], queue: [Passenger], row_of: [Row]) -> Bool {
  opaque
  (every seat in 0..word_bits * tops.size {
    if has_seat(tops, seat) { queue.has(seat) }
  })
    and every row: Int {
      seats_before(tops, row_start(row_of, row)) == longest_chain(rows_of(queue, row_of), row)
    }
}

// A search for a top that begins at `start` gets as far as this seat.
spec fn is_searched(tops: [u64], start: Int, seat: Int) -> Bool {
  start <= seat and every between in start..seat { not has_seat(tops, between) }
}

spec fn is_top_after(tops: [u64], newcomer: Int, start: Int, seat: Int) -> Bool {
  seat == newcomer or (has_seat(tops, seat) and not is_searched(tops, start, seat))
}

spec fn is_word_dealt(tops: [u64], newcomer: Int, start: Int, k: Int, word: u64) -> Bool {
  opaque
  every bit in 0..word_bits {
    has_bit(word, bit) == is_top_after(tops, newcomer, start, k * word_bits + bit)
  }
}

proof fn row_start_splits_seats(row_of: [Row], row: Int) {
  decreases row_of.size
  require row_of.is_sorted()
  claim every seat, other in row_of { (seat < row_start(row_of, row)) == (other < row) }

  if row_of.size > 0 { row_start_splits_seats(row_of[..row_of.size - 1], row) }
}

proof fn gap_adds_nothing(tops: [u64], start: Int, end: Int) {
  decreases end
  require 0 <= start <= end
  claim seats_before(tops, start) <= seats_before(tops, end)
  claim is_searched(tops, start, end) == (seats_before(tops, end) == seats_before(tops, start))

  if start < end { gap_adds_nothing(tops, start, end - 1) }
}

// The word has no bit in from..to.
spec fn is_clear(word: u64, from: Int, to: Int) -> Bool {
  require 0 <= from < word_bits, 0 <= to <= word_bits

  (word >> from).trailing_zeros() >= to - from
}

proof fn clear_bits_are_gap(tops: [u64], k: Int, from: Int, to: Int) {
  decreases to
  require 0 <= k < tops.size, 0 <= from < word_bits, from <= to <= word_bits
  claim is_clear(tops[k], from, to) == is_searched(tops, k * word_bits + from, k * word_bits + to)

  if from < to { clear_bits_are_gap(tops, k, from, to - 1) }
}

proof fn borrow_drops_first_bit(word: u64, from: Int, bit: Int) {
  require 0 <= from < word_bits, 0 <= bit < word_bits
  claim has_bit(word & (word -% (u64(1) << from)), bit)
    == (has_bit(word, bit) and not (from <= bit and is_clear(word, from, bit))) by bits
  claim (word < u64(1) << from) == is_clear(word, from, word_bits) by bits
  claim if from <= bit {
    is_clear(word, from, bit + 1) == (is_clear(word, from, bit) and not has_bit(word, bit))
  } by bits
}

proof fn deal_in_word(tops: [u64], newcomer: Int, start: Int, k: Int, own: u64, subtrahend: u64) {
  first = k * word_bits

  require 0 <= k < tops.size, own == word_with(newcomer, k)
  require subtrahend
    == if start < first { u64(is_searched(tops, start, first)) } else { word_with(start, k) }

  claim is_word_dealt(tops, newcomer, start, k, (tops[k] & (tops[k] -% subtrahend)) | own)
  claim (tops[k] < subtrahend)
    == (start < first + word_bits and is_searched(tops, start, first + word_bits))

  kept = tops[k] & (tops[k] -% subtrahend)
  from = max(start - first, 0)
  if subtrahend != 0 {
    prove subtrahend == u64(1) << from
    borrow_drops_first_bit(tops[k], from, 0)
  }

  prove every bit in 0..word_bits {
    has_bit(kept | own, bit) == is_top_after(tops, newcomer, start, first + bit)
  } by {
    if subtrahend != 0 {
      borrow_drops_first_bit(tops[k], from, bit)
      if from <= bit { clear_bits_are_gap(tops, k, from, bit) }
    }
  }
}

proof fn count_after_deal(before: [u64], after: [u64], newcomer: Int, start: Int, end: Int) {
  decreases end
  require 0 <= newcomer < start, not has_seat(before, newcomer), 0 <= end
  require every seat in 0..end {
    has_seat(after, seat) == is_top_after(before, newcomer, start, seat)
  }

  claim seats_before(after, end)
    == seats_before(before, end)
      + Int(newcomer < end)
      - Int(start <= end and not is_searched(before, start, end))

  if end > 0 { count_after_deal(before, after, newcomer, start, end - 1) }
}

proof fn comes_only_once(queue: [Passenger], at: Int, passenger: Int) {
  require 0 <= at < queue.size, queue[at] == passenger, holds_everyone_once(queue, queue.size)
  claim every earlier in 0..at { queue[earlier] != passenger }

  prove queue.count(other => other == passenger) == 1
}

proof fn deal_one_more(before: [u64], after: [u64], queue: [Passenger], at: Int, row_of: [Row]) {
  require 0 <= at < queue.size, holds_everyone_once(queue, row_of.size), row_of.is_sorted()
  require before.size == after.size, row_of.size <= word_bits * after.size
  require are_tops_of(before, queue[..at], row_of)
  require every k, word in after {
    is_word_dealt(before, queue[at], row_start(row_of, row_of[queue[at]] + 1), k, word)
  }

  claim are_tops_of(after, queue[..at + 1], row_of)

  newcomer = queue[at]
  own_row = row_of[newcomer]
  start = row_start(row_of, own_row + 1)
  ahead = rows_of(queue[..at], row_of)
  prove not queue[..at].has(newcomer) by { comes_only_once(queue, at, newcomer) }

  prove every seat in 0..word_bits * after.size {
    has_seat(after, seat) == is_top_after(before, newcomer, start, seat)
  }

  prove rows_of(queue[..at + 1], row_of) == ahead + [Int(own_row)]
  prove every row: Int {
    seats_before(after, row_start(row_of, row)) == longest_chain(ahead + [Int(own_row)], row)
  } by {
    end = row_start(row_of, row)
    row_start_splits_seats(row_of, row)
    count_after_deal(before, after, newcomer, start, end)
    if own_row < row { gap_adds_nothing(before, start, end) }
  }
}

proof fn count_word(tops: [u64], k: Int, bits: Int) {
  decreases bits
  require 0 <= k < tops.size, 0 <= bits <= word_bits
  claim seats_before(tops, k * word_bits + bits)
    == seats_before(tops, k * word_bits) + range_list(0, bits).count(bit => has_bit(tops[k], bit))

  if bits > 0 { count_word(tops, k, bits - 1) }
}

proof fn ones_are_bits(word: u64) {
  claim word.count_ones() == range_list(0, word_bits).count(bit => has_bit(word, bit))
}

proof fn count_words(tops: [u64], k: Int) {
  decreases k
  require 0 <= k <= tops.size
  claim seats_before(tops, k * word_bits) == tops[..k].sum(word => word.count_ones())

  if k > 0 {
    count_words(tops, k - 1)
    count_word(tops, k - 1, word_bits)
    ones_are_bits(tops[k - 1])
  }
}

proof fn tops_count_turns(tops: [u64], queue: [Passenger], row_of: [Row]) {
  require are_tops_of(tops, queue, row_of), holds_everyone_once(queue, row_of.size)
  require row_of.size <= word_bits * tops.size
  claim tops.sum(word => word.count_ones()) == turns_to_board(rows_of(queue, row_of))

  unfold are_tops_of(tops, queue, row_of)
  prove row_start(row_of, beyond_all_rows) == row_of.size
  chains.turns_are_longest_chain(rows_of(queue, row_of), beyond_all_rows)
  gap_adds_nothing(tops, row_of.size, word_bits * tops.size)
  count_words(tops, tops.size)
}
