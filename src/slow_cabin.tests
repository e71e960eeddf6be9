// Two slow answers to "how long does this queue take?", written from the spec's words. Each takes
// the rows that the queue's passengers are bound for, first in line first, and calls none of the
// program's code.

// Plays the boarding out. In each turn, everyone who is still standing walks as far as they can.
// Those who reach their row with nobody in the way stow their bags, and sit down.
pub fn simulate_boarding(rows: [Size]) -> Int {
  var standing = copy rows, turns = 0
  while not standing.is_empty() {
    var still_standing = List<Size>(), person_ahead_at = Int.max_value()
    for row in standing {
      // People take up no length, so someone who is blocked waits at the blocker's own row.
      if row >= person_ahead_at { still_standing.push(row) } else { person_ahead_at = row }
    }

    standing = still_standing
    turns += 1
  }

  turns
}

// Returns the length of the longest non-decreasing run that can be picked from the rows.
pub fn longest_chain(rows: [Size]) -> Int {
  var ending_at = List.filled(rows.size, 1)
  for last in 0..rows.size {
    for earlier in 0..last {
      if rows[earlier] <= rows[last] {
        ending_at[last] = max(ending_at[last], ending_at[earlier] + 1)
      }
    }
  }

  ending_at.max() else 0
}
