import ./fleet { Rank }
import ./sample_queues { simulated_turns, varied_queues }

// With few rows, many passengers share one.
type NearRank = u8 where it < 6
type AnyRank = u8 where it < nobody

fn expect_simulated_times(ranks: [Rank], seed: u64) {
  var queues = varied_queues(ranks, seed)
  expected = simulated_turns(queues)
  expect count_piles(edit queues) == expected
}

test "each queue takes as long as the simulation says" (ranks: List<NearRank>, seed: u64) {
  expect_simulated_times(ranks.first_items(60).map(rank => Rank(rank)), seed)
}

test "rows may be any distance apart" (ranks: List<AnyRank>, seed: u64) {
  expect_simulated_times(ranks.first_items(60).map(rank => Rank(rank)), seed)
}

test "a cabin with the most rows" {
  expect_simulated_times(List.filled_by(300, i => Rank(i % 255)), 1)
}

test "the slowest boarding that a fleet can have" {
  var queues = List.filled(max_places, [Rank(254); fleet.size])
  expect count_piles(edit queues) == [u16(max_places); fleet.size]
}
