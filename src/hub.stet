// Boards a whole fleet of flights: both sides' queues, and their times.
import ./cabin { Cabin, Row }
import ./fleet { Rank, Ranks, Turns }
import ./fleet_counts { RowCounts }
import ./fleet_gate { FleetGate }
import ./fleet_piles
import ./gate { Gate }
import ./patience
import ./swapping { Benches }

pub data FleetTimes { policy: Turns, shuffled: Turns }

// A policy that leaves nothing to chance is only timed once. It draws last, so skipping its draws
// changes nothing else.
type PolicySide = fixed(Turns) | drawn(FleetGate)

// All that a fleet needs, which is used for one fleet after another.
pub type Hub {
  policy_side: PolicySide,
  open_gate: FleetGate,
  row_counts: RowCounts?,
  benches: Benches?,
  queues: List<Ranks>,
}

// Returns none if the cabin is too large for a fleet.
pub fn for_cabin(cabin: Cabin, policy_gate: Gate, open_gate: Gate) -> Hub? {
  rank_of = try fleet.rank_passengers(cabin)
  Hub {
    policy_side: match fixed_turns(cabin, policy_gate) {
      some(turns) => :fixed([u16(turns); fleet.size])
      none => :drawn(FleetGate(policy_gate, rank_of))
    },
    open_gate: FleetGate(open_gate, rank_of),
    row_counts: fleet_counts.for_ranks(rank_of),
    benches: fleet_gate.benches_for(rank_of.size),
    queues: List.filled(rank_of.size, [Rank(0); fleet.size]),
  }
}

// If no group has passengers from two rows, all of the gate's queues take this many turns.
fn fixed_turns(cabin: Cabin, gate: Gate) -> Size? {
  for span in gate.spans {
    rows = gate.by_group[span.start..span.end].map(passenger => cabin.row_of[passenger])
    if rows.min() != rows.max() { return none }
  }

  var tops = List.filled(cabin.passenger_count(), Row(0))
  patience.count_piles(gate.by_group, cabin.row_of, edit tops)
}

// Boards the fleet that begins with this flight. Returns none in the very rare case that a flight's
// dice fell out of step.
pub fn Hub.fly(edit self, seed: u64, first_flight: Int) -> FleetTimes? {
  claim never allocates

  var both_dice = fleet.new_dice(seed, first_flight)
  @open_gate.line_up(edit both_dice, edit @benches, edit @queues)
  shuffled = @turns()
  policy = match edit @policy_side {
    :fixed(turns) => turns
    :drawn(policy_gate) => {
      policy_gate.line_up(edit both_dice, edit @benches, edit @queues)
      @turns()
    }
  }

  if both_dice.any(half => half.out_of_step != 0) { return none }

  FleetTimes { policy, shuffled }
}

// Times the queues, by the fastest method that suits the cabin.
fn Hub.turns(edit self) -> Turns {
  match @row_counts {
    some(row_counts) => row_counts.count_piles(@queues)
    none => fleet_piles.count_piles(edit @queues)
  }
}
