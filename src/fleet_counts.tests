import ./cabin { Cabin }
import ./sample_queues { simulated_turns, varied_queues }

type RowSize = Int where 0 <= it <= max_count
type RowSizes = List<RowSize> where it.size <= 8 * max_bands + 1

fn ranks_in(row_sizes: [Size]) -> List<Rank> {
  fleet.rank_passengers(Cabin(row_sizes)) else panic("the cabin suits a fleet")
}

fn expect_simulated_times(row_sizes: [Size], seed: u64) {
  rank_of = ranks_in(row_sizes)
  row_counts = for_ranks(rank_of) else panic("the cabin is small")
  queues = varied_queues(rank_of, seed)
  expect row_counts.count_piles(queues) == simulated_turns(queues)
}

test "each queue takes as long as the simulation says" (sizes: RowSizes, seed: u64) {
  expect_simulated_times(sizes.map(size => Size(size)), seed)
}

// With one in each row, a search can pass over whole bands.
test "cabins that just fill a band, and just don't" {
  rows = each(2, 9, 10, 17, 18, 25, 26, 33)
  expect_simulated_times(List.filled(rows, Size(each(1, max_count))), u64(rows))
}

test "the front row can be any size" { expect_simulated_times([300, 7, 2], 1) }

test "a cabin that's too long or too wide is turned down" {
  expect for_ranks(ranks_in(List.filled(34, Size(1)))) is none
  expect for_ranks(ranks_in([1, 8, 1])) is none
}
