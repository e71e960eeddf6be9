import random
import ./sample_seeds { out_of_step_seed }

type SmallSize = Int where 0 <= it <= 12
type SmallSizes = List<SmallSize> where it.size <= 5

// Shuffles with each lane's picks, and with the library's generator for that lane's flight. Returns
// the lanes where the two differ, and those that the dice say are out of step.
fn compare_shuffles(seed: u64, first_flight: Int, sizes: [PlaceCount]) -> (List<Int>, u32) {
  var dice = Dice(seed, u64(first_flight)), differing = List<Int>()
  var rngs = List.filled_by(lanes, lane => random.stream(seed, first_flight + lane))
  for size in sizes {
    in_order = List.filled_by(size, i => i)
    var orders = List.filled(lanes, in_order)
    dice.each_pick(size, (place, picks) => {
      for lane, pick in picks { orders[lane].swap(place, pick) }
    })

    for lane, order in orders {
      var expected = copy in_order
      rngs[lane].shuffle(edit expected)
      if order != expected { differing.push_unique(lane) }
    }
  }

  (differing, dice.out_of_step)
}

test "each lane shuffles as its flight's stream does" (seed: u64, first: u32, sizes: SmallSizes) {
  expect compare_shuffles(seed, first, sizes.map(size => PlaceCount(size))) == ([], 0)
}

// With this many choices, about one pick in a hundred is in doubt.
test "so it does in the largest shuffles, and for the last flights" {
  first_flight = each(0, Int.max_value() - lanes)
  expect compare_shuffles(7, first_flight, [max_places, max_places - 1, 2]) == ([], 0)
}

// These seeds were found by running SplitMix64 backward from the first draw of flight 5.
fn first_draw(seed: u64) -> u64 {
  var rng = random.stream(seed, 5)
  rng.next()
}

test "draws on each side of the line between two picks" {
  (seed, draw) = each(
    (u64(0x40ec_0b86_9a69_2f84), u64.max_value() / 3),
    (u64(0x2691_f1be_2c35_93a0), u64.max_value() / 3 + 1),
    (u64(0xf05f_63aa_8175_4ccd), u64.max_value() / 2),
    (u64(0xbecc_c9bf_8515_c753), u64.max_value()),
  )
  expect first_draw(seed) == draw
  expect compare_shuffles(seed, 0, [each(PlaceCount(2), 3, 4), 10]) == ([], 0)
}

test "a lane is out of step if its draw has to be thrown away, and only then" {
  (seed, draw) = each((out_of_step_seed, u64(0)), (u64(0x24c3_12bc_5ca5_e410), u64(1) << 63))
  expect first_draw(seed) == draw
  expect compare_shuffles(seed, 0, [6, 10]) == ([5], 1 << 5)

  // Eight choices share the draws evenly, so none is thrown away.
  expect compare_shuffles(seed, 0, [8, 10]) == ([], 0)
}
