// Lines up a whole fleet's passengers. Each lane gets the queue that `Gate.line_up` gives its
// flight, with ranks in place of the passengers.
import ./dice { max_places }
import ./fleet { FleetDice, Rank, Ranks }
import ./gate { Gate }
import ./swapping { Benches }
import ./tracing { Roster }

// A group's passengers, ready for the shuffle that suits their number.
type Members = alone(Rank) | few(Roster) | many(List<Rank>)

// A group, and the places in the queue that it takes.
type Call { start: Size, end: Size, members: Members }
  claim if @members is :few(roster) { roster.ranks.size == @end - @start }

pub type FleetGate { calls: List<Call> }

pub fn FleetGate.new(gate: Gate, rank_of: [Rank]) -> FleetGate {
  require rank_of.size <= max_places

  ranks = gate.by_group.map(passenger => rank_of[passenger])
  calls = gate.spans.map(span => {
    Call { start: span.start, end: span.end, members: members_of(ranks[span.start..span.end]) }
  })

  FleetGate { calls }
}

fn members_of(ranks: [Rank]) -> Members {
  if ranks is [only] { return :alone(only) }
  if ranks.size <= tracing.max_size { :few(Roster(ranks)) } else { :many(ranks) }
}

// Returns the scratch space that a cabin's gates need, if any.
pub fn benches_for(passenger_count: Size) -> Benches? {
  if passenger_count > tracing.max_size { Benches() } else { none }
}

// Fills `queues` with a new line for each flight. What it held before makes no difference.
pub fn FleetGate.line_up(
  self,
  edit both_dice: FleetDice,
  edit benches: Benches?,
  edit queues: [Ranks],
) {
  claim never allocates

  for call in @calls {
    edit places = queues[call.start..call.end]
    match call.members {
      :alone(rank) => places[0] = [rank; fleet.size]
      :few(roster) => roster.shuffle(edit both_dice, edit places)
      :many(ranks) => {
        edit scratch = benches else panic("a cabin with a large group has benches")
        scratch.shuffle(ranks, edit both_dice, edit places)
      }
    }
  }
}
