import random
import ./slow_cabin { simulate_boarding }

// Rows of up to 150 can span three words.
type RowSize = Int where 0 <= it <= 150
type RowSizes = List<RowSize> where it.size <= 8

fn seat_order(cabin: Cabin) -> List<Passenger> {
  List.filled_by(cabin.passenger_count(), i => Passenger(i))
}

fn expect_simulated_time(edit scorer: Scorer, cabin: Cabin, queue: [Passenger]) {
  expect scorer.turns(queue) == simulate_boarding(queue.map(passenger => cabin.row_of[passenger]))
}

// One scorer times all the queues, so anything left over from an earlier one would show.
fn try_queues(cabin: Cabin, seed: u64) {
  var scorer = Scorer(cabin), queue = seat_order(cabin), rng = random.new(seed)
  expect_simulated_time(edit scorer, cabin, queue)
  queue.reverse()
  expect_simulated_time(edit scorer, cabin, queue)

  // Going from nearly sorted to fully shuffled leaves both long and short gaps between the tops.
  for span in [queue.size / 8, queue.size / 2, queue.size] {
    rng.shuffle(edit queue[..span])
    expect_simulated_time(edit scorer, cabin, queue)
  }
}

test "any cabin's queues take as long as the simulation says" (sizes: RowSizes, seed: u64) {
  try_queues(Cabin(sizes.map(size => Size(size))), seed)
}

test "cabins that just fit a method, and just don't" {
  passengers = each(64, 128, 256, 512) + each(-1, 0, 1)
  row_size = each(1, 4, 6)
  sizes = List.filled(passengers / row_size, Size(row_size)) + [Size(passengers % row_size)]
  try_queues(Cabin(sizes), u64(passengers))
}

fn try_every_order(edit scorer: Scorer, cabin: Cabin, edit queue: [Passenger], from: Int) {
  if from == queue.size { expect_simulated_time(edit scorer, cabin, queue) }
  for next in from..queue.size {
    queue.swap(from, next)
    try_every_order(edit scorer, cabin, edit queue, from + 1)
    queue.swap(from, next)
  }
}

test "every queue of every cabin of six passengers" {
  // Bit i says whether a new row starts after passenger i.
  for row_breaks in 0..32 {
    var sizes: List<Size> = [1]
    for i in 0..5 {
      if (row_breaks >> i) % 2 == 1 { sizes.push(1) } else { sizes[sizes.size - 1] += 1 }
    }

    cabin = Cabin(sizes)
    var scorer = Scorer(cabin), queue = seat_order(cabin)
    try_every_order(edit scorer, cabin, edit queue, 0)
  }
}

test "the fullest row's size is the best time that any queue can have" (
  sizes: RowSizes,
  seed: u64,
) {
  cabin = Cabin(sizes.map(size => Size(size)))
  var scorer = Scorer(cabin), queue = seat_order(cabin).reversed(), rng = random.new(seed)
  expect scorer.turns(queue) == cabin.fullest_row_size()
  rng.shuffle(edit queue)
  expect scorer.turns(queue) >= cabin.fullest_row_size()
}
