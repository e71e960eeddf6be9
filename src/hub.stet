// Boards a whole fleet of flights: all the queues, and their times. Each step has its module:
// - Random picks are the library generator's, made in 16-bit pieces (src/dice.stet).
// - A group of up to 192 is shuffled by tracing each place back to its passenger
//   (src/tracing.stet), and a larger one by swaps (src/swapping.stet).
// - A cabin of up to 33 rows of 7 is timed by a count of the piles' tops in each row
//   (src/fleet_counts.stet), and any other on six piles at a time (src/fleet_piles.stet).
part proofs/hub

import random { Rng }
import ./aisle { rows_of, turns_to_board }
import ./cabin { Cabin, Passenger, Row }
import ./chains { beyond_all_rows, longest_chain }
import ./dice
import ./field { Field }
import ./fleet { FleetDice, Rank, Ranks, are_ranks_for, nobody, queue_in, ranks_of }
import ./fleet_counts { RowCounts }
import ./fleet_gate { FleetGate }
import ./fleet_piles
import ./gate { Gate, Span, after_spans, every_queue_is_legal, lined_up }
import ./patience
import ./round { NarrowRound, Round, widen }
import ./shuffles { stream_for }
import ./swapping { Benches }
import ./tracing

// A policy that leaves nothing to chance is only timed once. Nobody draws after a policy, so
// skipping its draws changes nothing else.
type PolicySide = fixed(NarrowRound) | drawn(FleetGate)

// Where a fleet's queues are lined up and timed, for one entrant after another.
type Lounge {
  row_counts: RowCounts?,
  benches: Benches?,
  queues: List<Ranks>,
  rank_of: ProofOnly<List<Rank>>,
}
  claim @queues.size == @rank_of.size
  claim if @row_counts is some(row_counts) { row_counts.rank_of == @rank_of }
  claim @queues.size <= dice.max_places
    and (@queues.size <= tracing.max_size or @benches is not none)

// All that a fleet needs, which is used for one fleet after another.
pub type Hub {
  policy_sides: List<PolicySide>,
  open_gate: FleetGate,
  lounge: Lounge,
  pub readonly field: ProofOnly<Field>,
}
  // Each part was made for this cabin and these gates.
  claim are_ranks_for(@lounge.rank_of, @field.cabin.row_of)
  claim stands_for(@open_gate, @field.open_gate, @lounge.rank_of)
  claim @policy_sides.size == @field.policy_gates.size
  claim every entrant, side in @policy_sides {
    side.is_for(@field.policy_gates[entrant], @field.cabin.row_of, @lounge.rank_of)
  }

// Returns none if the cabin is too large for a fleet.
pub fn for_field(field: Field) -> Hub? {
  claim if result is some(made) { made.field == field }

  rank_of = try fleet.rank_passengers(field.cabin)
  Hub {
    policy_sides: field.policy_gates.map(gate => side_for(field.cabin, gate, rank_of)),
    open_gate: FleetGate(field.open_gate, rank_of),
    lounge: Lounge {
      row_counts: fleet_counts.for_ranks(rank_of),
      benches: fleet_gate.benches_for(rank_of.size),
      queues: List.filled(rank_of.size, [Rank(0); fleet.size]),
      rank_of: proof_only(rank_of),
    },
    field: proof_only(field),
  }
}

fn side_for(cabin: Cabin, gate: Gate, rank_of: [Rank]) -> PolicySide {
  proved require gate.group_of.size == cabin.row_of.size == rank_of.size
  claim result.is_for(gate, cabin.row_of, rank_of)

  match fixed_turns(cabin, gate) {
    some(turns) => :fixed([u16(turns); fleet.size])
    none => :drawn(FleetGate(gate, rank_of))
  }
}

// If no group has passengers from two rows, all of the gate's queues take this many turns.
fn fixed_turns(cabin: Cabin, gate: Gate) -> Size? {
  proved require gate.group_of.size == cabin.row_of.size
  claim if result is some(turns) { always_takes(gate, cabin.row_of, turns) }

  spec rows_in_line = rows_of(gate.by_group, cabin.row_of)
  for i, span in gate.spans {
    invariant every earlier in gate.spans[..i] { is_one_row(rows_in_line, earlier) }

    rows = gate.by_group[span.start..span.end].map(passenger => cabin.row_of[passenger])
    if rows.min() != rows.max() { return none }
    prove every at in span.start..span.end { rows_in_line[at] == rows[at - span.start] }
  }

  prove every rng: Rng { rows_of(gate.queue(rng), cabin.row_of) == rows_in_line } by {
    shuffles_keep_rows(gate, cabin.row_of, gate.spans.size, rng)
  }

  var tops = List.filled(cabin.passenger_count(), Row(0))
  patience.count_piles(gate.by_group, cabin.row_of, edit tops)
}

// Boards the fleet that begins with this flight, and fills each entrant's round. Returns false in
// the very rare case that a flight's dice fell out of step.
pub fn Hub.fly(edit self, seed: u64, first_flight: Int, edit rounds: [Round]) -> Bool {
  require first_flight >= 0
  proved require rounds.size == @field.entrant_count()
  claim if result {
    every entrant, round in rounds {
      @field.is_round(round, entrant, seed, first_flight, fleet.size)
    }
  }

  claim @field == old @field
  claim never allocates
  claim never panics
  claim terminates

  var both_dice = fleet.new_dice(seed, first_flight)
  shuffled = @lounge.board(
    @open_gate,
    edit both_dice,
    proof_only(@field.open_gate),
    proof_only(@field.cabin),
  ) else return false
  widen(shuffled, edit rounds[@policy_sides.size])
  for entrant, side in @policy_sides {
    // The shuffled queue's round is filled, and so are the earlier policies'.
    invariant @field.is_round(
      rounds[@policy_sides.size],
      @policy_sides.size,
      seed,
      first_flight,
      fleet.size,
    )
    invariant every earlier in 0..entrant {
      @field.is_round(rounds[earlier], earlier, seed, first_flight, fleet.size)
    }

    turns = match side {
      :fixed(turns) => turns
      :drawn(policy_gate) => {
        var own_dice = copy both_dice
        @lounge.board(
          policy_gate,
          edit own_dice,
          proof_only(@field.policy_gates[entrant]),
          proof_only(@field.cabin),
        ) else return false
      }
    }

    prove every lane in 0..fleet.size {
      turns[lane] == @field.turns(entrant, seed, first_flight + lane)
    }

    widen(turns, edit rounds[entrant])
  }

  true
}

// Lines up a gate's queues, and times them. Returns none if the dice are out of step.
fn Lounge.board(
  edit self,
  fast: FleetGate,
  edit both_dice: FleetDice,
  gate: ProofOnly<Gate>,
  cabin: ProofOnly<Cabin>,
) -> NarrowRound? {
  proved require are_ranks_for(@rank_of, cabin.row_of), stands_for(fast, gate, @rank_of)
  claim if result is some(turns) {
    every lane in 0..fleet.size {
      rng = fleet.rng_in(old both_dice, lane)
      turns[lane] == turns_to_board(rows_of(gate.queue(rng), cabin.row_of))
        and fleet.rng_in(both_dice, lane) == after_spans(gate.spans, rng)
    }
  }

  claim @rank_of == old @rank_of

  fast.line_up(edit both_dice, edit @benches, edit @queues)
  proof queues_are_the_gates(@queues, fast, gate, @rank_of, cabin.row_of, old both_dice, both_dice)
  if both_dice.any(half => half.out_of_step != 0) { return none }
  @turns()
}

// Times the queues, by the fastest method that suits the cabin.
fn Lounge.turns(edit self) -> NarrowRound {
  proved require every lane in 0..fleet.size { is_permutation(queue_in(@queues, lane), @rank_of) }
  claim every lane in 0..fleet.size {
    result[lane] == longest_chain(queue_in(old @queues, lane), nobody)
  }

  match @row_counts {
    some(row_counts) => row_counts.count_piles(@queues)
    none => fleet_piles.count_piles(edit @queues)
  }
}
