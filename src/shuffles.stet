// What the library's shuffle does, in terms that proofs can follow a pick at a time. This is only
// for claims to refer to.
import random { Rng, apply_swaps }

// This is as many as a list can hold.
const max_items = 1 << 48

// A flight's own generator. The number wraps only in a last fleet's spare lanes, which aren't
// flights.
pub spec fn stream_for(seed: u64, flight: Int) -> Rng {
  random.stream(seed, Int.wrap(u64.wrap(flight)))
}

// The order that `rng.shuffle` gives.
pub spec fn shuffled<T: Exact>(items: [T], rng: Rng) -> [T] {
  claim result.size == items.size and is_permutation(result, items) by {
    swaps_lose_nothing(items, picks_for(rng, items.size))
  }

  apply_swaps(items, picks_for(rng, items.size))
}

// Item k is the place that place k + 1 is swapped with. The last of them is drawn first.
pub spec fn picks_for(rng: Rng, size: Int) -> [Int] {
  decreases size
  claim size > max_items or result.size == max(size - 1, 0)

  if size < 2 or size > max_items { return [] }
  picks_for(after_pick(rng, size), size - 1) + [pick_among(rng, size)]
}

pub spec fn after_shuffle(rng: Rng, size: Int) -> Rng {
  decreases size

  if 2 <= size <= max_items { after_shuffle(after_pick(rng, size), size - 1) } else { rng }
}

pub spec fn pick_among(rng: Rng, choices: Int) -> Int {
  require 1 <= choices <= max_items

  var own = rng
  own.below(choices)
}

pub spec fn after_pick(rng: Rng, choices: Int) -> Rng {
  require 1 <= choices <= max_items

  var own = rng
  _ = own.below(choices)
  own
}

spec fn really_shuffled(items: [Size], rng: Rng) -> ([Size], Rng) {
  require items.size <= max_items

  var own = rng, order = copy items
  own.shuffle(edit order)
  (order, own)
}

// The definitions above are right.
pub proof fn matches_library(items: [Size], rng: Rng) {
  decreases items.size
  require items.size <= max_items
  claim really_shuffled(items, rng).1 == after_shuffle(rng, items.size)
  claim really_shuffled(items, rng).0 == shuffled(items, rng)

  if items.size >= 2 {
    last = items.size - 1
    later = after_pick(rng, items.size)
    swapped = items.swapped(last, pick_among(rng, items.size))
    matches_library(swapped[..last], later)
    prove every picks: List<Int> {
      if picks.size < last {
        apply_swaps(swapped, picks) == apply_swaps(swapped[..last], picks) + [swapped[last]]
      }
    }

    prove really_shuffled(items, rng).0
      == really_shuffled(swapped[..last], later).0 + [swapped[last]]
    swaps_leave_last(swapped, picks_for(later, last))
  }
}

pub proof fn swaps_lose_nothing<T: Exact>(items: [T], picks: [Int]) {
  decreases picks.size
  claim apply_swaps(items, picks).size == items.size
  claim is_permutation(apply_swaps(items, picks), items)

  place = picks.size
  if 0 < place < items.size and 0 <= picks[place - 1] <= place {
    swapped = items.swapped(place, picks[place - 1])
    swaps_lose_nothing(swapped, picks[..place - 1])
  }
}

proof fn swaps_leave_last<T: Exact>(items: [T], picks: [Int]) {
  last = items.size - 1

  decreases picks.size
  require picks.size < last

  claim apply_swaps(items, picks) == apply_swaps(items[..last], picks) + [items[last]]

  place = picks.size
  if place > 0 and 0 <= picks[place - 1] <= place {
    swapped = items.swapped(place, picks[place - 1])
    swaps_leave_last(swapped, picks[..place - 1])
  }
}
