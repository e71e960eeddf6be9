// Boards a whole fleet of flights: both sides' queues, and their times.
part proofs/hub

import random { Rng }
import ./aisle { rows_of, turns_to_board }
import ./cabin { Cabin, Passenger, Row }
import ./chains { beyond_all_rows, longest_chain }
import ./dice
import ./fleet { Rank, Ranks, Turns, are_ranks_for, nobody, queue_in, ranks_of }
import ./fleet_counts { RowCounts }
import ./fleet_gate { FleetGate }
import ./fleet_piles
import ./flights { Flight, Setup }
import ./gate { Gate, Span, after_spans, every_queue_is_legal, lined_up }
import ./patience
import ./shuffles { stream_for }
import ./swapping { Benches }
import ./tracing

pub data FleetTimes { policy: Turns, shuffled: Turns }

pub spec fn FleetTimes.flight(self, lane: Int) -> Flight {
  Flight { policy_turns: @policy.get(lane) else 0, shuffled_turns: @shuffled.get(lane) else 0 }
}

pub spec fn FleetTimes.flights(self, count: Int) -> [Flight] {
  range_list(0, count).map(lane => @flight(lane))
}

// A policy that leaves nothing to chance is only timed once. It draws last, so skipping its draws
// changes nothing else.
type PolicySide = fixed(Turns) | drawn(FleetGate)

// All that a fleet needs, which is used for one fleet after another.
pub type Hub {
  policy_side: PolicySide,
  open_gate: FleetGate,
  row_counts: RowCounts?,
  benches: Benches?,
  queues: List<Ranks>,
  pub readonly setup: ProofOnly<Setup>,
  rank_of: ProofOnly<List<Rank>>,
}
  // Each part was made for this cabin and these gates.
  claim are_ranks_for(@rank_of, @setup.row_of) and @queues.size == @rank_of.size
  claim stands_for(@open_gate, @setup.open_gate, @rank_of)
  claim match @policy_side {
    :fixed(turns) => every each in turns { always_takes(@setup.policy_gate, @setup.row_of, each) }
    :drawn(policy_gate) => stands_for(policy_gate, @setup.policy_gate, @rank_of)
  }
  claim if @row_counts is some(row_counts) { row_counts.rank_of == @rank_of }
  claim @queues.size <= dice.max_places
    and (@queues.size <= tracing.max_size or @benches is not none)

// Returns none if the cabin is too large for a fleet.
pub fn for_cabin(cabin: Cabin, policy_gate: Gate, open_gate: Gate) -> Hub? {
  proved require policy_gate.group_of.size == cabin.row_of.size
  proved require open_gate.group_of.size == cabin.row_of.size
  claim if result is some(made) {
    made.setup == Setup { row_of: cabin.row_of, policy_gate, open_gate }
  }

  rank_of = try fleet.rank_passengers(cabin)
  Hub {
    policy_side: match fixed_turns(cabin, policy_gate) {
      some(turns) => :fixed([u16(turns); fleet.size])
      none => :drawn(FleetGate(policy_gate, rank_of))
    },
    open_gate: FleetGate(open_gate, rank_of),
    row_counts: fleet_counts.for_ranks(rank_of),
    benches: fleet_gate.benches_for(rank_of.size),
    queues: List.filled(rank_of.size, [Rank(0); fleet.size]),
    setup: proof_only(Setup { row_of: cabin.row_of, policy_gate, open_gate }),
    rank_of: proof_only(rank_of),
  }
}

// If no group has passengers from two rows, all of the gate's queues take this many turns.
fn fixed_turns(cabin: Cabin, gate: Gate) -> Size? {
  proved require gate.group_of.size == cabin.row_of.size
  claim if result is some(turns) { always_takes(gate, cabin.row_of, turns) }

  spec rows_in_line = rows_of(gate.by_group, cabin.row_of)
  for i, span in gate.spans {
    invariant every earlier in gate.spans[..i] { is_one_row(rows_in_line, earlier) }

    rows = gate.by_group[span.start..span.end].map(passenger => cabin.row_of[passenger])
    if rows.min() != rows.max() { return none }
    prove every at in span.start..span.end { rows_in_line[at] == rows[at - span.start] }
  }

  prove every rng: Rng { rows_of(gate.queue(rng), cabin.row_of) == rows_in_line } by {
    shuffles_keep_rows(gate, cabin.row_of, gate.spans.size, rng)
  }

  var tops = List.filled(cabin.passenger_count(), Row(0))
  patience.count_piles(gate.by_group, cabin.row_of, edit tops)
}

// Boards the fleet that begins with this flight. Returns none in the very rare case that a flight's
// dice fell out of step.
pub fn Hub.fly(edit self, seed: u64, first_flight: Int) -> FleetTimes? {
  require first_flight >= 0
  claim if result is some(times) {
    every lane in 0..fleet.size {
      times.flight(lane) == @setup.flight(seed, first_flight + lane)
    }
  }

  claim @setup == old @setup
  claim never allocates
  claim never panics
  claim terminates

  var both_dice = fleet.new_dice(seed, first_flight)
  spec fresh_dice = both_dice
  @open_gate.line_up(edit both_dice, edit @benches, edit @queues)
  spec policy_dice = both_dice
  proof queues_are_the_gates(
    @queues, @open_gate, @setup.open_gate, @rank_of, @setup.row_of, fresh_dice, both_dice,
  )
  shuffled = @turns()
  policy = match edit @policy_side {
    :fixed(turns) => turns
    :drawn(policy_gate) => {
      policy_gate.line_up(edit both_dice, edit @benches, edit @queues)
      proof queues_are_the_gates(
        @queues, policy_gate, @setup.policy_gate, @rank_of, @setup.row_of, policy_dice, both_dice,
      )
      @turns()
    }
  }

  if both_dice.any(half => half.out_of_step != 0) { return none }

  FleetTimes { policy, shuffled }
}

// Times the queues, by the fastest method that suits the cabin.
fn Hub.turns(edit self) -> Turns {
  proved require every lane in 0..fleet.size { is_permutation(queue_in(@queues, lane), @rank_of) }
  claim every lane in 0..fleet.size {
    result[lane] == longest_chain(queue_in(old @queues, lane), nobody)
  }

  match @row_counts {
    some(row_counts) => row_counts.count_piles(@queues)
    none => fleet_piles.count_piles(edit @queues)
  }
}
