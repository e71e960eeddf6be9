// The longest chain of blockers, and the proof that it's the simulation's boarding time. Like
// aisle.stet, this is only for claims to refer to.
import ./aisle { after_one_turn, turns_to_board }

// A limit that leaves nobody out, since a row is a Size.
pub const beyond_all_rows = (1 << 56) + 1

// The longest non-decreasing run that can be picked from the rows that are before `limit`. It
// either leaves the last passenger out, or ends with them.
pub spec fn longest_chain(rows: [Int], limit: Int) -> Int {
  decreases rows.size
  claim 0 <= result <= rows.size

  last = rows.last() else return 0
  ahead = rows[..rows.size - 1]
  if last >= limit { return longest_chain(ahead, limit) }
  max(longest_chain(ahead, limit), longest_chain(ahead, last + 1) + 1)
}

pub proof fn turns_are_longest_chain(rows: [Int], limit: Int) {
  decreases rows.size
  require every row in rows { row < limit }
  claim turns_to_board(rows) == longest_chain(rows, limit)

  if rows.size > 0 {
    a_turn_shortens_chains(rows, limit)
    turns_are_longest_chain(after_one_turn(rows), limit)
  }
}

proof fn a_turn_shortens_chains(rows: [Int], limit: Int) {
  decreases rows.size
  claim longest_chain(after_one_turn(rows), limit) == max(longest_chain(rows, limit) - 1, 0)

  if rows.last() is some(last) {
    ahead = rows[..rows.size - 1]
    a_turn_shortens_chains(ahead, limit)
    a_turn_shortens_chains(ahead, last + 1)
    is_empty_unless_someone_is_before(ahead, last + 1)
  }
}

proof fn is_empty_unless_someone_is_before(rows: [Int], limit: Int) {
  claim (longest_chain(rows, limit) > 0) == rows.any(row => row < limit)
}

pub proof fn more_rows_allow_more(rows: [Int], near: Int, far: Int) {
  require near <= far
  claim longest_chain(rows, near) <= longest_chain(rows, far)
}

// Allowing one more row adds at most that row's passengers.
pub proof fn one_row_adds_its_own(rows: [Int], row: Int) {
  claim longest_chain(rows, row + 1) <= longest_chain(rows, row) + rows.count(other => other == row)
}

pub proof fn empty_rows_add_nothing(rows: [Int], near: Int, far: Int) {
  require near <= far, every row in rows { row < near }
  claim longest_chain(rows, near) == longest_chain(rows, far)
}
