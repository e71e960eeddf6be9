// Why the benches give the order that swapping a plain list would. Partway through, a lane's list
// is on its bench up to some place, and in the queue from there on.
part of swapping

spec fn Benches.rank_at(self, lane: Int, place: Int) -> Rank {
  require 0 <= lane < dice.lanes, 0 <= place < max_places

  @all[lane / bench_lanes][bench_lanes * place + lane % bench_lanes]
}

// Every lane of the bench has the first `count` ranks.
spec fn is_seated(bench: Bench, ranks: [Rank], count: Int) -> Bool {
  count <= ranks.size <= max_places
    and every at in 0..bench_lanes * count { bench[at] == ranks[at / bench_lanes] }
}

// The first place is swapped with itself.
spec fn pick_at(swaps: [Int], place: Int) -> Int { swaps.get(place - 1) else 0 }

spec fn are_picks(picks: [Place; dice.lanes], start: Dice, size: Int, place: Int) -> Bool {
  every lane, pick in picks { pick == pick_at(start.picks(lane, size), place) }
}

// The list after the swaps of the places from `first` on.
spec fn swapped_from(ranks: [Rank], swaps: [Int], first: Int) -> [Rank] {
  decreases ranks.size - first
  claim result.size == ranks.size

  if not 0 <= pick_at(swaps, first) <= first < ranks.size { return ranks }
  swapped_from(ranks, swaps, first + 1).swapped(first, pick_at(swaps, first))
}

spec fn is_settled(
  benches: Benches,
  places: [Ranks],
  ranks: [Rank],
  start: Dice,
  half: Int,
  first: Int,
) -> Bool {
  opaque

  0 <= half < 2 and places.size == ranks.size <= max_places and every lane in 0..dice.lanes {
    every place, rank in swapped_from(ranks, start.picks(lane, ranks.size), first) {
      rank
        == if place < first {
          benches.rank_at(lane, place)
        } else {
          places[place][half * dice.lanes + lane]
        }
    }
  }
}

// The lanes of bench `at`, from `first_lane` on, have copied this place to their picks.
spec fn has_moved(
  before: Bench,
  after: Bench,
  place: Int,
  picks: [Place; dice.lanes],
  at: Int,
  first_lane: Int,
) -> Bool {
  0 <= place < max_places and 0 <= at < bench_count and every i, rank in after {
    lane = i % bench_lanes
    is_picked = lane >= first_lane and i / bench_lanes == picks[bench_lanes * at + lane]
    rank == if is_picked { before[bench_lanes * place + lane] } else { before[i] }
  }
}

// What `settle` does.
spec fn has_settled(
  before: Benches,
  row_before: Ranks,
  after: Benches,
  row: Ranks,
  place: Int,
  picks: [Place; dice.lanes],
  half: Int,
) -> Bool {
  (every at in 0..bench_count {
    has_moved(before.all[at], after.all[at], place, picks, at, 0)
  })
    and every lane, rank in row {
      own = lane - half * dice.lanes
      rank == if 0 <= own < dice.lanes { before.rank_at(own, picks[own]) } else { row_before[lane] }
    }
}

proof fn bytes_move_up(word: u64, lowest: u8) {
  claim byte_of((word <<% 8) | lowest, 0) == lowest
  claim every k in 1..8 { byte_of((word <<% 8) | lowest, k) == byte_of(word, k - 1) }
}

proof fn nothing_is_settled_at_first(
  benches: Benches,
  places: [Ranks],
  ranks: [Rank],
  start: Dice,
  half: Int,
) {
  require 0 <= half < 2, places.size == ranks.size
  require every at in 0..bench_count { is_seated(benches.all[at], ranks, ranks.size) }
  claim is_settled(benches, places, ranks, start, half, ranks.size)
}

proof fn settling_is_a_swap(
  before: Benches,
  places: [Ranks],
  ranks: [Rank],
  start: Dice,
  half: Int,
  place: Int,
  picks: [Place; dice.lanes],
  after: Benches,
  row: Ranks,
) {
  require 0 <= place < places.size, is_settled(before, places, ranks, start, half, place + 1)
  require are_picks(picks, start, ranks.size, place)
  require has_settled(before, places[place], after, row, place, picks, half)
  claim is_settled(after, places.with_item_at(place, row), ranks, start, half, place)
}

proof fn the_rest_is_apply_swaps(ranks: [Rank], swaps: [Int], first: Int) {
  decreases ranks.size - first
  require 1 <= first <= ranks.size, swaps.size == ranks.size - 1, are_valid_swaps(swaps)
  claim apply_swaps(swapped_from(ranks, swaps, first), swaps[..first - 1])
    == apply_swaps(ranks, swaps)

  if first < ranks.size { the_rest_is_apply_swaps(ranks, swaps, first + 1) }
}

proof fn all_settled_is_shuffle(
  benches: Benches,
  places: [Ranks],
  ranks: [Rank],
  start: Dice,
  half: Int,
  lane: Int,
) {
  require 0 <= half < 2,
    0 <= lane < dice.lanes,
    ranks.size > 0,
    is_settled(benches, places, ranks, start, half, 0)
  claim queue_in(places, half * dice.lanes + lane)
    == apply_swaps(ranks, start.picks(lane, ranks.size))

  swaps = start.picks(lane, ranks.size)
  the_rest_is_apply_swaps(ranks, swaps, 1)
}
