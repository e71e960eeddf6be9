// Lines up a whole fleet's passengers. Each lane gets the queue that `Gate.line_up` gives its
// flight, with ranks in place of the passengers.
import random { Rng }
import ./dice { max_places }
import ./fleet { FleetDice, Rank, Ranks, is_in_step, is_shuffle, queue_in, ranks_of, rng_in }
import ./gate { Gate, Span, after_spans, fill_places, lined_up }
import ./shuffles { after_shuffle, shuffled }
import ./swapping { Benches }
import ./tracing { Roster }

// A group's passengers, ready for the shuffle that suits their number.
type Members = alone(Rank) | few(Roster) | many(List<Rank>)

spec fn Members.ranks(self) -> [Rank] {
  match self {
    :alone(rank) => [rank]
    :few(roster) => roster.ranks
    :many(ranks) => ranks
  }
}

// A group, and the places in the queue that it takes.
type Call { start: Size, end: Size, members: Members }
  claim (@members is :many(_)) == (@end - @start > tracing.max_size)

pub type FleetGate {
  calls: List<Call>,
  pub readonly spans: ProofOnly<List<Span>>,
  pub readonly ranks: ProofOnly<List<Rank>>,  // before any group is shuffled
}
  claim fill_places(@spans, @ranks.size) and @calls.size == @spans.size
  claim every i, call in @calls {
    call.start == @spans[i].start
      and call.end == @spans[i].end
      and call.members.ranks() == @ranks[call.start..call.end]
  }

pub fn FleetGate.new(gate: Gate, rank_of: [Rank]) -> FleetGate {
  require rank_of.size <= max_places
  claim result.spans == gate.spans and result.ranks == ranks_of(gate.by_group, rank_of)

  ranks = gate.by_group.map(passenger => rank_of[passenger])
  calls = gate.spans.map(span => {
    Call { start: span.start, end: span.end, members: members_of(ranks[span.start..span.end]) }
  })

  FleetGate { calls, spans: proof_only(gate.spans), ranks: proof_only(ranks) }
}

fn members_of(ranks: [Rank]) -> Members {
  claim result.ranks() == ranks and (result is :many(_)) == (ranks.size > tracing.max_size)

  if ranks is [only] { return :alone(only) }
  if ranks.size <= tracing.max_size { :few(Roster(ranks)) } else { :many(ranks) }
}

// Returns the scratch space that a cabin's gates need, if any.
pub fn benches_for(passenger_count: Size) -> Benches? {
  if passenger_count > tracing.max_size { Benches() } else { none }
}

// A flight's queue has these spans' ranks. If the dice are in step, they're in the order that
// `Gate.line_up` would give them.
pub spec fn is_lined_up(
  queue: [Rank],
  ranks: [Rank],
  spans: [Span],
  before: FleetDice,
  after: FleetDice,
  lane: Int,
) -> Bool {
  end = spans.last()?.end else 0
  0 <= lane < fleet.size
    and end <= ranks.size
    and is_permutation(queue, ranks[..end])
    and rng_in(after, lane) == after_spans(spans, rng_in(before, lane))
    and if is_in_step(after) {
      is_in_step(before) and queue == lined_up(ranks, spans, rng_in(before, lane))
    }
}

// Fills `queues` with a new line for each flight. What it held before makes no difference.
pub fn FleetGate.line_up(
  self,
  edit both_dice: FleetDice,
  edit benches: Benches?,
  edit queues: [Ranks],
) {
  proved require queues.size == @ranks.size <= max_places
  proved require queues.size <= tracing.max_size or benches is not none
  claim (benches is none) == (old benches is none)
  claim every lane in 0..fleet.size {
    is_lined_up(queue_in(queues, lane), @ranks, @spans, old both_dice, both_dice, lane)
  }

  claim never allocates

  for called, call in @calls {
    spec done = if called == 0 { 0 } else { @spans[called - 1].end }

    invariant (benches is none) == (old benches is none)
    invariant every lane in 0..fleet.size {
      is_lined_up(
        queue_in(queues[..done], lane),
        @ranks,
        @spans[..called],
        old both_dice,
        both_dice,
        lane,
      )
    }

    spec (ahead, dice_before) = (queues[..done], both_dice)
    edit places = queues[call.start..call.end]
    match call.members {
      :alone(rank) => places[0] = [rank; fleet.size]
      :few(roster) => roster.shuffle(edit both_dice, edit places)
      :many(ranks) => {
        edit scratch = benches else panic("a cabin with a large group has benches")
        scratch.shuffle(ranks, edit both_dice, edit places)
      }
    }

    prove is_shuffle(places, @ranks[call.start..call.end], dice_before, both_dice)
    prove queues[..call.end] == ahead + places
    prove every lane in 0..fleet.size {
      is_lined_up(
        queue_in(ahead + places, lane),
        @ranks,
        @spans[..called + 1],
        old both_dice,
        both_dice,
        lane,
      )
    } by {
      call_one_more(self, called, ahead, places, old both_dice, dice_before, both_dice, lane)
    }
  }

  prove queues[..queues.size] == queues and @spans[..@spans.size] == @spans
}

proof fn call_one_more(
  gate: FleetGate,
  called: Int,
  ahead: [Ranks],
  places: [Ranks],
  first: FleetDice,
  before: FleetDice,
  after: FleetDice,
  lane: Int,
) {
  require 0 <= called < gate.spans.size, 0 <= lane < fleet.size
  require is_lined_up(queue_in(ahead, lane), gate.ranks, gate.spans[..called], first, before, lane)
  require is_shuffle(
    places,
    gate.ranks[gate.spans[called].start..gate.spans[called].end],
    before,
    after,
  )
  claim is_lined_up(
    queue_in(ahead + places, lane),
    gate.ranks,
    gate.spans[..called + 1],
    first,
    after,
    lane,
  )

  span = gate.spans[called]
  members = gate.ranks[span.start..span.end]
  prove after[lane / dice.lanes].has_rolled(before[lane / dice.lanes], members.size)
  prove rng_in(after, lane) == after_shuffle(rng_in(before, lane), members.size)
  prove if is_in_step(after) {
    is_in_step(before) and queue_in(places, lane) == shuffled(members, rng_in(before, lane))
  }

  shuffles.swaps_lose_nothing(members, fleet.picks_in(before, lane, members.size))
  prove queue_in(ahead + places, lane) == queue_in(ahead, lane) + queue_in(places, lane)
}
