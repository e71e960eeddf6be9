// The rules of the aisle, as a turn-by-turn simulation for claims to refer to. None of it is built
// into the program. A queue is given here as the rows that its passengers are bound for.

// A passenger is blocked if they're bound for the same row as someone ahead of them, or beyond.
pub spec fn is_blocked(row: Int, ahead: [Int]) -> Bool { ahead.any(other => other <= row) }

// Those who aren't blocked stow their bags and sit down. Returns the others, in their old order.
pub spec fn after_one_turn(rows: [Int]) -> [Int] {
  claim result.size <= max(rows.size - 1, 0)

  last = rows.last() else return []
  ahead = rows[..rows.size - 1]
  if is_blocked(last, ahead) { after_one_turn(ahead) + [last] } else { after_one_turn(ahead) }
}

pub spec fn turns_to_board(rows: [Int]) -> Int {
  decreases rows.size
  claim 0 <= result <= rows.size

  if rows.size == 0 { 0 } else { 1 + turns_to_board(after_one_turn(rows)) }
}

pub spec fn rows_of(queue: [Size], row_of: [Size]) -> [Int] {
  queue.map(passenger => Int(row_of.get(passenger) else 0))
}
