// Why the piles count the turns: a pass takes as many passengers off each longest chain as it
// starts piles.
part of fleet_piles

type Tops = [Ranks; piles_per_pass]

spec fn turns_left(queues: [Ranks], lane: Int) -> Int {
  require 0 <= lane < fleet.size

  longest_chain(queue_in(queues, lane), nobody)
}

// What `deal` does in one lane.
spec fn is_dealt(dealt: Ranks, before: Tops, left: Ranks, after: Tops, lane: Int) -> Bool {
  require 0 <= lane < fleet.size

  left[lane] == (if before[piles_per_pass - 1][lane] <= dealt[lane] { dealt[lane] } else { nobody })
    and every pile in 0..piles_per_pass {
      after[pile][lane]
        == if pile == 0 or before[pile - 1][lane] <= dealt[lane] {
          min(before[pile][lane], dealt[lane])
        } else {
          before[pile][lane]
        }
    }
}

// Dealing `line` has made these tops, and left `left` in line.
spec fn is_pass(line: [Ranks], left: [Ranks], tops: Tops, lane: Int) -> Bool {
  opaque

  require 0 <= lane < fleet.size

  every limit in 0..=nobody {
    is_pass_before(queue_in(line, lane), queue_in(left, lane), tops, lane, limit)
  }
}

spec fn is_pass_before(line: [Int], left: [Int], tops: Tops, lane: Int, limit: Int) -> Bool {
  require 0 <= lane < fleet.size

  longest_chain(left, limit) == max(longest_chain(line, limit) - piles_per_pass, 0)
    and every pile in 0..piles_per_pass {
      (tops[pile][lane] < limit) == (pile < longest_chain(line, limit))
    }
}

proof fn deal_one_more(
  line: [Ranks],
  left: [Ranks],
  before: Tops,
  dealt: Ranks,
  still_in_line: Ranks,
  after: Tops,
  lane: Int,
) {
  require 0 <= lane < fleet.size, is_pass(line, left, before, lane)
  require is_dealt(dealt, before, still_in_line, after, lane)
  claim is_pass(line + [dealt], left + [still_in_line], after, lane)
}

proof fn pass_counts_turns(line: [Ranks], left: [Ranks], tops: Tops, lane: Int) {
  require 0 <= lane < fleet.size, is_pass(line, left, tops, lane)
  claim every pile, top in tops { (top[lane] != nobody) == (pile < turns_left(line, lane)) }
  claim turns_left(left, lane) == max(turns_left(line, lane) - piles_per_pass, 0)
}

proof fn vacancy_takes_no_turn(queues: [Ranks], lane: Int) {
  require 0 <= lane < fleet.size, queues.size > 0, queues[0][lane] == nobody
  claim turns_left(queues[1..], lane) == turns_left(queues, lane)

  first_is_beyond(queue_in(queues, lane), nobody)
}

proof fn first_is_beyond(rows: [Int], limit: Int) {
  decreases rows.size
  require rows.size > 0, rows[0] >= limit
  claim longest_chain(rows[1..], limit) == longest_chain(rows, limit)

  if rows.size > 1 {
    ahead = rows[..rows.size - 1]
    last = rows[rows.size - 1]
    first_is_beyond(ahead, limit)
    if last < limit { first_is_beyond(ahead, last + 1) }
  }
}
