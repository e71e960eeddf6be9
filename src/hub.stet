// Boards a whole fleet of flights: both sides' queues, and their times.
import ./fleet { Rank, Ranks, Turns }
import ./fleet_counts { RowCounts }
import ./fleet_gate { FleetGate }
import ./fleet_piles
import ./gate { Gate }
import ./cabin { Cabin }

pub data FleetTimes { policy: Turns, shuffled: Turns }

// All that a fleet needs, which is used for one fleet after another.
pub type Hub {
  policy_gate: FleetGate,
  open_gate: FleetGate,
  queues: List<Ranks>,
  row_counts: RowCounts?,
}

// Returns none if the cabin is too large for a fleet.
pub fn for_cabin(cabin: Cabin, policy_gate: Gate, open_gate: Gate) -> Hub? {
  rank_of = try fleet.rank_passengers(cabin)
  Hub {
    policy_gate: FleetGate(policy_gate, rank_of),
    open_gate: FleetGate(open_gate, rank_of),
    row_counts: fleet_counts.for_ranks(rank_of),
    queues: List.filled(rank_of.size, [Rank(0); fleet.size]),
  }
}

// Boards the fleet that begins with this flight. Returns none in the very rare case that a flight's
// dice fell out of step.
pub fn Hub.fly(edit self, seed: u64, first_flight: Int) -> FleetTimes? {
  claim never allocates

  var both_dice = fleet.new_dice(seed, first_flight)
  @open_gate.line_up(edit both_dice, edit @queues)
  shuffled = @turns()
  @policy_gate.line_up(edit both_dice, edit @queues)
  policy = @turns()
  if both_dice.any(half => half.out_of_step != 0) { return none }

  FleetTimes { policy, shuffled }
}

// Times the queues, by the fastest method that suits the cabin.
fn Hub.turns(edit self) -> Turns {
  match @row_counts {
    some(row_counts) => row_counts.count_piles(@queues)
    none => fleet_piles.count_piles(edit @queues)
  }
}
