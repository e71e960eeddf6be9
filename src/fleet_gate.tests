import random
import ./cabin { Passenger }
import ./policy { Group }

// With few groups, many passengers share one.
type LowGroup = Int where 0 <= it < 4
type FewGroups = List<LowGroup> where it.size <= 40

// Lines up twice, so that anything left over from the first time would show.
fn expect_same_queues_as_gate(group_of: [Group], rank_of: [Rank], seed: u64, first_flight: Int) {
  plain = Gate(group_of)
  fast = FleetGate(plain, rank_of)
  var both_dice = fleet.new_dice(seed, first_flight), benches = benches_for(group_of.size)
  var rngs = List.filled_by(fleet.size, lane => random.stream(seed, first_flight + lane))
  var queues = List.filled(group_of.size, [Rank(0); fleet.size])
  var queue = List.filled(group_of.size, Passenger(0))
  for _ in 0..2 {
    fast.line_up(edit both_dice, edit benches, edit queues)
    for lane in 0..fleet.size {
      plain.line_up(edit rngs[lane], edit queue)
      expect queues.map(ranks => ranks[lane]) == queue.map(passenger => rank_of[passenger])
    }
  }
}

// Everyone has a rank of their own, so this compares whole orders.
test "each lane has its flight's queue" (groups: FewGroups, seed: u64, first_flight: u32) {
  rank_of = List.filled_by(groups.size, i => Rank(i))
  expect_same_queues_as_gate(groups.map(group => Group(group)), rank_of, seed, first_flight)
}

test "so it does on each side of every size at which the shuffle changes" {
  size = each(8, 64, 128, tracing.max_size) + each(-1, 0, 1)
  expect_same_queues_as_gate(List.filled(size, Group(0)), List.filled_by(size, i => Rank(i)), 1, 0)
}

test "so it does with one group of the largest size" {
  rank_of = List.filled_by(max_places, i => Rank(i % 255))
  expect_same_queues_as_gate(List.filled(max_places, Group(0)), rank_of, 1, 0)
}
