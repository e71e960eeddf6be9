// Why tracing each place back gives the order that swapping would.
part of tracing

// Half of each place from `first` on has the picks that these dice make.
spec fn has_picks(places: [Places], half_dice: dice.Dice, half: Int, first: Int) -> Bool {
  require 0 <= half < 2

  every place in max(first, 1)..places.size {
    every lane in 0..dice.lanes {
      places[place][half * dice.lanes + lane] == half_dice.picks(lane, places.size)[place - 1]
    }
  }
}

// Where whoever ends at `place` was, when the places before `end` had yet to be swapped.
spec fn origin_of(picks: [Places], lane: Int, place: Int, end: Int) -> Int {
  decreases end
  require 0 <= lane < fleet.size, 0 <= place < end <= picks.size

  if end == place + 1 { return picks[place][lane] }
  later = origin_of(picks, lane, place, end - 1)
  if later == picks[end - 1][lane] { end - 1 } else { later }
}

spec fn is_traced(origins: Places, picks: [Places], place: Int, end: Int) -> Bool {
  0 <= place < end <= picks.size
    and every lane, origin in origins { origin == origin_of(picks, lane, place, end) }
}

// The places before `first` have their origins, and the rest still have their picks.
spec fn is_traced_up_to(places: [Places], picks: [Places], first: Int) -> Bool {
  places.size == picks.size and every place, row in places {
    if place < first { is_traced(row, picks, place, picks.size) } else { row == picks[place] }
  }
}

proof fn origins_give_shuffle(
  ranks: [Rank],
  picks: [Places],
  swaps: [Int],
  places: [Ranks],
  lane: Int,
) {
  require 0 <= lane < fleet.size, picks.size == ranks.size, places.size == ranks.size
  require queue_in(picks, lane) == [0] + swaps, are_valid_swaps(swaps)
  require every place, row in places {
    if ranks.get(origin_of(picks, lane, place, ranks.size)) is some(rank) { row[lane] == rank }
  }

  claim queue_in(places, lane) == apply_swaps(ranks, swaps)

  shuffles.swaps_lose_nothing(ranks, swaps)
  prove every place, row in places { row[lane] == apply_swaps(ranks, swaps)[place] } by {
    trace_first_swaps(ranks, picks, swaps, lane, place, ranks.size)
  }
}

proof fn trace_first_swaps(
  ranks: [Rank],
  picks: [Places],
  swaps: [Int],
  lane: Int,
  place: Int,
  end: Int,
) {
  decreases end
  require 0 <= lane < fleet.size,
    0 <= place < ranks.size,
    0 < end <= picks.size,
    picks.size == ranks.size
  require queue_in(picks, lane) == [0] + swaps, are_valid_swaps(swaps)

  origin = if place < end { origin_of(picks, lane, place, end) } else { place }
  claim 0 <= origin and (place >= end or origin < end)
  claim apply_swaps(ranks, swaps[..end - 1]).get(place) == ranks[origin]

  if end > 1 {
    trace_first_swaps(ranks.swapped(end - 1, swaps[end - 2]), picks, swaps, lane, place, end - 1)
  }
}
