// With few groups, many passengers share one.
type LowGroup = Int where 0 <= it < 4

fn new_queue(gate: Gate, edit rng: random.Rng) -> List<Passenger> {
  var queue = List.filled(gate.group_of.size, Passenger(0))
  gate.line_up(edit rng, edit queue)
  queue
}

test "a queue has everyone once, in group order" (low_groups: List<LowGroup>, seed: u64) {
  group_of = low_groups.map(group => Group(group))
  gate = Gate(group_of)
  var rng = random.new(seed)
  queue = new_queue(gate, edit rng)
  expect queue.sorted() == List.filled_by(group_of.size, i => Passenger(i))
  expect queue.map(passenger => group_of[passenger]) == group_of.sorted()
  expect gate.spans.size == Set.of(group_of).size
}

test "groups are called by number, whatever the gaps between them" {
  var rng = random.new(1)
  expect new_queue(Gate([10, Int.max_value(), 0, 9]), edit rng) == [2, 3, 0, 1]
}

// Each order should come up about 400 times. The limits are five standard deviations from that.
fn expect_even_draws(gate: Gate, possible_orders: Int) {
  var rng = random.new(1), times_seen = Map<List<Passenger>, Int>()
  for _ in 0..400 * possible_orders { times_seen.increment(new_queue(gate, edit rng)) }
  expect times_seen.size == possible_orders
  for _, times in times_seen { expect 300 <= times <= 500 }
}

test "every order that the groups allow is equally likely" {
  expect_even_draws(Gate([1, 0, 1, 5, 0, 1]), 2 * 6 * 1)
}

test "without groups, every order is equally likely" {
  expect_even_draws(Gate.without_groups(4), 24)
}
