// Why a fleet's queues of ranks take as long as the gates' queues of passengers.
part of hub

spec fn stands_for(fast: FleetGate, gate: Gate, rank_of: [Rank]) -> Bool {
  gate.group_of.size == rank_of.size
    and fast.spans == gate.spans
    and fast.ranks == ranks_of(gate.by_group, rank_of)
}

spec fn always_takes(gate: Gate, row_of: [Row], turns: Int) -> Bool {
  every rng: Rng { turns_to_board(rows_of(gate.queue(rng), row_of)) == turns }
}

spec fn PolicySide.is_for(self, gate: Gate, row_of: [Row], rank_of: [Rank]) -> Bool {
  match self {
    :fixed(turns) => every each in turns { always_takes(gate, row_of, each) }
    :drawn(fast) => stands_for(fast, gate, rank_of)
  }
}

spec fn is_one_row(rows: [Int], span: Span) -> Bool {
  span.end <= rows.size and every at in span.start..span.end { rows[at] == rows[span.start] }
}

proof fn shuffles_keep_rows(gate: Gate, row_of: [Row], called: Int, rng: Rng) {
  decreases called
  require 0 <= called <= gate.spans.size
  require every span in gate.spans { is_one_row(rows_of(gate.by_group, row_of), span) }

  end = if called == 0 { 0 } else { gate.spans[called - 1].end }
  claim rows_of(lined_up(gate.by_group, gate.spans[..called], rng), row_of)
    == rows_of(gate.by_group, row_of)[..end]

  if called > 0 {
    span = gate.spans[called - 1]
    rows = rows_of(gate.by_group, row_of)
    members = gate.by_group[span.start..span.end]
    order = shuffles.shuffled(members, after_spans(gate.spans[..called - 1], rng))
    shuffles_keep_rows(gate, row_of, called - 1, rng)
    permutation_all(order, members, passenger => (row_of.get(passenger) else 0) == rows[span.start])
  }
}

proof fn swaps_move_ranks(queue: [Passenger], rank_of: [Rank], picks: [Int]) {
  decreases picks.size
  claim random.apply_swaps(ranks_of(queue, rank_of), picks)
    == ranks_of(random.apply_swaps(queue, picks), rank_of)

  place = picks.size
  if 0 < place < queue.size and 0 <= picks[place - 1] <= place {
    swapped = queue.swapped(place, picks[place - 1])
    swaps_move_ranks(swapped, rank_of, picks[..place - 1])
  }
}

proof fn lining_up_moves_ranks(queue: [Passenger], rank_of: [Rank], spans: [Span], rng: Rng) {
  decreases spans.size
  claim lined_up(ranks_of(queue, rank_of), spans, rng)
    == ranks_of(lined_up(queue, spans, rng), rank_of)

  if spans.last() is some(span) and span.start <= span.end <= queue.size {
    earlier = spans[..spans.size - 1]
    members = queue[span.start..span.end]
    lining_up_moves_ranks(queue, rank_of, earlier, rng)
    swaps_move_ranks(members, rank_of, shuffles.picks_for(after_spans(earlier, rng), members.size))
  }
}

// Chains are the same in ranks as in rows, given limits that let the same passengers in.
proof fn ranks_chain_as_rows(
  queue: [Passenger],
  rank_of: [Rank],
  row_of: [Row],
  rank_limit: Int,
  row_limit: Int,
) {
  decreases queue.size
  require are_ranks_for(rank_of, row_of), every passenger in queue { passenger < row_of.size }
  require every passenger, rank in rank_of {
    (rank < rank_limit) == (row_of[passenger] < row_limit)
  }

  claim longest_chain(ranks_of(queue, rank_of), rank_limit)
    == longest_chain(rows_of(queue, row_of), row_limit)

  if queue.last() is some(last) {
    ahead = queue[..queue.size - 1]
    ranks_chain_as_rows(ahead, rank_of, row_of, rank_limit, row_limit)
    ranks_chain_as_rows(ahead, rank_of, row_of, rank_of[last] + 1, row_of[last] + 1)
  }
}

proof fn gate_queue_in_ranks(gate: Gate, rank_of: [Rank], row_of: [Row], rng: Rng) {
  require are_ranks_for(rank_of, row_of), gate.group_of.size == row_of.size
  claim longest_chain(lined_up(ranks_of(gate.by_group, rank_of), gate.spans, rng), nobody)
    == turns_to_board(rows_of(gate.queue(rng), row_of))

  every_queue_is_legal(gate, rng)
  lining_up_moves_ranks(gate.by_group, rank_of, gate.spans, rng)
  ranks_chain_as_rows(gate.queue(rng), rank_of, row_of, nobody, beyond_all_rows)
  chains.turns_are_longest_chain(rows_of(gate.queue(rng), row_of), beyond_all_rows)
}

proof fn seat_order_holds_everyone_once(count: Int, passenger: Int) {
  require count >= 0
  claim range_list(0, count).count_of(passenger) == Int(0 <= passenger < count)
}

proof fn everyone_has_their_rank(queue: [Int], rank_of: [Rank]) {
  require every passenger in queue { 0 <= passenger < rank_of.size }
  require every passenger in 0..rank_of.size { queue.count(other => other == passenger) == 1 }
  claim is_permutation(queue.map(passenger => rank_of.get(passenger) else 0), rank_of)

  in_seat_order = range_list(0, rank_of.size)
  prove every passenger in queue + in_seat_order {
    queue.count_of(passenger) == in_seat_order.count_of(passenger)
  } by {
    seat_order_holds_everyone_once(rank_of.size, passenger)
    prove queue.count(other => other == passenger) == 1
  }

  permutation_map(queue, in_seat_order, passenger => rank_of.get(passenger) else 0)
  prove in_seat_order.map(passenger => rank_of.get(passenger) else 0) == rank_of
}

proof fn queues_are_the_gates(
  queues: [Ranks],
  fast: FleetGate,
  gate: Gate,
  rank_of: [Rank],
  row_of: [Row],
  before: fleet.FleetDice,
  after: fleet.FleetDice,
) {
  require are_ranks_for(rank_of, row_of), stands_for(fast, gate, rank_of)
  require every lane in 0..fleet.size {
    fleet_gate.is_lined_up(queue_in(queues, lane), fast.ranks, fast.spans, before, after, lane)
  }

  claim every lane in 0..fleet.size { is_permutation(queue_in(queues, lane), rank_of) }
  claim every lane in 0..fleet.size {
    if fleet.is_in_step(after) {
      longest_chain(queue_in(queues, lane), nobody)
        == turns_to_board(rows_of(gate.queue(fleet.rng_in(before, lane)), row_of))
    }
  } by {
    gate_queue_in_ranks(gate, rank_of, row_of, fleet.rng_in(before, lane))
  }

  everyone_has_their_rank(gate.by_group, rank_of)
}
