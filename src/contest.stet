// Races a policy against a completely shuffled queue, over many flights and on all cores.
part proofs/contest

import parallel
import random
import ./cabin { Passenger }
import ./fleet
import ./flights { Flight, Setup }
import ./gate { Gate, holds_everyone_once, is_in_group_order }
import ./hub { FleetTimes, Hub }
import ./policy { Policy }
import ./scorer { Scorer }
import ./shuffles { shuffled, stream_for }
import ./times { Times }

pub type FlightCount = Int where it >= 1, "has to be at least 1"

// The flights are shared among the cores in at most this many batches.
const max_batches = 64

// Setting up a batch allocates, so more flights mustn't mean ever more batches.
type BatchCount = Int where 1 <= it <= max_batches

// A win is a flight that the policy boarded in fewer turns than the shuffled queue did.
pub type Results {
  pub readonly policy: Times,
  pub readonly shuffled: Times,
  pub readonly wins: Int = 0,
  pub readonly ties: Int = 0,
  pub readonly losses: Int = 0,
}
  // Each flight has one outcome, and one time for each side.
  claim @policy.flights_taking.sum() == @wins + @ties + @losses
  claim @shuffled.flights_taking.sum() == @wins + @ties + @losses
  claim @wins >= 0 and @ties >= 0 and @losses >= 0

spec fn Results.outcomes(self) -> Int { @wins + @ties + @losses }

// There's a count for each time from 0 to `turns`.
spec fn Results.goes_up_to(self, turns: Int) -> Bool {
  @policy.flights_taking.size == turns + 1 and @shuffled.flights_taking.size == turns + 1
}

// These are the results of just those flights, down to each count.
pub spec fn Results.describes(self, flown: [Flight]) -> Bool {
  @wins == flown.count(flight => flight.policy_turns < flight.shuffled_turns)
    and @ties == flown.count(flight => flight.policy_turns == flight.shuffled_turns)
    and @losses == flown.count(flight => flight.policy_turns > flight.shuffled_turns)
    and every turns: Int {
      @policy.taking(turns) == flown.count(flight => flight.policy_turns == turns)
        and @shuffled.taking(turns) == flown.count(flight => flight.shuffled_turns == turns)
    }
}

// Someone sits down in every turn, so no flight takes more turns than it has passengers. This is
// inline for the prover, which otherwise can't assume that the lists fit in memory.
inline fn Results.new(passenger_count: Size) -> Results {
  Results { policy: Times(passenger_count), shuffled: Times(passenger_count) }
}

fn Results.record(edit self, policy_turns: Size, shuffled_turns: Size) {
  proved require policy_turns < @policy.flights_taking.size,
    shuffled_turns < @shuffled.flights_taking.size
  proved require @outcomes() < Int.max_value()
  claim @has_one_more(old self, Flight { policy_turns, shuffled_turns })

  @policy.record(policy_turns)
  @shuffled.record(shuffled_turns)
  @wins += Int(policy_turns < shuffled_turns)
  @ties += Int(policy_turns == shuffled_turns)
  @losses += Int(policy_turns > shuffled_turns)
}

// Records the first `count` flights of a fleet.
fn Results.record_fleet(edit self, times: FleetTimes, count: Size) {
  require count <= fleet.size
  proved require @outcomes() + count <= Int.max_value()
  proved require every lane in 0..count {
    times.policy[lane] < @policy.flights_taking.size
      and times.shuffled[lane] < @shuffled.flights_taking.size
  }

  claim @policy.flights_taking.size == old @policy.flights_taking.size
  claim @shuffled.flights_taking.size == old @shuffled.flights_taking.size
  claim @outcomes() == (old self).outcomes() + count
  claim @has_added(old self, times.flights(count))

  for lane in 0..count {
    // The lanes before this one have been counted.
    invariant @has_added(old self, times.flights(lane))

    spec before = self
    @record(times.policy[lane], times.shuffled[lane])
    proof add_one_more(old self, before, self, times.flights(lane), times.flight(lane))
    prove times.flights(lane + 1) == times.flights(lane) + [times.flight(lane)]
  }
}

fn Results.trimmed(self) -> Results {
  Results { ..self, policy: @policy.trimmed(), shuffled: @shuffled.trimmed() }
}

fn Results.add(edit self, other: Results) {
  proved require @outcomes() + other.outcomes() <= Int.max_value()
  claim @is_sum_of(old self, other)

  @policy.add(other.policy)
  @shuffled.add(other.shuffled)
  @wins += other.wins
  @ties += other.ties
  @losses += other.losses
}

// All that a flight needs. Each batch has its own, and uses it for flight after flight.
type Airport { policy_gate: Gate, open_gate: Gate, scorer: Scorer, queue: List<Passenger> }
  claim @policy_gate.group_of.size == @scorer.cabin.row_of.size
  claim @open_gate.group_of.size == @scorer.cabin.row_of.size
  claim @queue.size == @scorer.cabin.row_of.size

spec fn Airport.setup(self) -> Setup {
  Setup { row_of: @scorer.cabin.row_of, policy_gate: @policy_gate, open_gate: @open_gate }
}

fn Airport.new(policy: Policy) -> Airport {
  claim result.setup() == setup_for(policy)

  passenger_count = policy.cabin.passenger_count()
  Airport {
    policy_gate: Gate(policy.group_of),
    open_gate: Gate.without_groups(passenger_count),
    scorer: Scorer(policy.cabin),
    queue: List.filled(passenger_count, Passenger(0)),
  }
}

// Boards the flights numbered first..end. Each has its own stream of random numbers, so its result
// doesn't depend on which batch it's in.
fn Airport.fly(edit self, seed: u64, first: Int, end: Int, edit results: Results) {
  require 0 <= first <= end
  proved require results.outcomes() <= first, results.goes_up_to(@queue.size)
  claim results.goes_up_to(@queue.size)
  claim results.outcomes() == (old results).outcomes() + end - first
  claim results.has_added(old results, @setup().flights(seed, first, end))
  claim @setup() == (old self).setup()
  claim never allocates

  for flight in first..end {
    invariant results.has_added(old results, @setup().flights(seed, first, flight))

    spec before = results
    var rng = random.stream(seed, flight)

    // The opponent draws first, so that all policies for one cabin meet the same queues.
    @open_gate.line_up(edit rng, edit @queue)
    shuffled_turns = @scorer.turns(@queue)
    @policy_gate.line_up(edit rng, edit @queue)
    results.record(@scorer.turns(@queue), shuffled_turns)
    proof add_one_more(
      old results,
      before,
      results,
      @setup().flights(seed, first, flight),
      @setup().flight(seed, flight),
    )
    proof flights_join(@setup(), seed, first, flight, flight + 1)
  }
}

// Gives the same results as `fly`, but boards a fleet at a time.
fn Airport.fly_fleets(
  edit self,
  edit fleet_hub: Hub,
  seed: u64,
  first: Int,
  end: Int,
  edit results: Results,
) {
  require 0 <= first <= end
  proved require results.outcomes() <= first, results.goes_up_to(@queue.size)
  proved require fleet_hub.setup == @setup()
  claim results.goes_up_to(@queue.size)
  claim results.outcomes() == (old results).outcomes() + end - first
  claim results.has_added(old results, @setup().flights(seed, first, end))
  claim @setup() == (old self).setup()
  claim never allocates

  var next = first
  while next < end {
    invariant first <= next <= end
      and @setup() == (old self).setup()
      and fleet_hub.setup == @setup()
    invariant results.has_added(old results, @setup().flights(seed, first, next))

    spec before = results
    count = min(end - next, fleet.size)
    match fleet_hub.fly(seed, next) {
      some(times) => {
        prove times.flights(count) == @setup().flights(seed, next, next + count)
        prove every lane in 0..count {
          times.policy[lane] <= @queue.size and times.shuffled[lane] <= @queue.size
        } by {
          someone_sits_down_every_turn(@setup(), seed, next + lane)
        }

        results.record_fleet(times, count)
      }
      none => @fly(seed, next, next + count, edit results)
    }

    proof add_more(
      old results,
      before,
      results,
      @setup().flights(seed, first, next),
      @setup().flights(seed, next, next + count),
    )
    proof flights_join(@setup(), seed, first, next, next + count)
    next += count
  }
}

// The policy's own cabin and groups, and an opponent that has the same passengers in one group.
pub spec fn setup_for(policy: Policy) -> Setup {
  Setup {
    row_of: policy.cabin.row_of,
    policy_gate: Gate(policy.group_of),
    open_gate: Gate.without_groups(policy.cabin.passenger_count()),
  }
}

// Both queues of every flight hold each passenger once, and the policy's is in its group order.
pub proof fn no_flight_breaks_the_rules(policy: Policy, seed: u64, number: Int) {
  setup = setup_for(policy)
  claim holds_everyone_once(setup.shuffled_queue(seed, number), policy.cabin.row_of.size)
  claim holds_everyone_once(setup.policy_queue(seed, number), policy.cabin.row_of.size)
  claim is_in_group_order(setup.policy_queue(seed, number), policy.group_of)

  rng = stream_for(seed, number)
  gate.every_queue_is_legal(setup.open_gate, rng)
  gate.every_queue_is_legal(setup.policy_gate, gate.after_spans(setup.open_gate.spans, rng))
}

// The opponent's queue is one shuffle of the whole cabin, which the policy's groups can't affect.
pub proof fn opponent_is_a_complete_shuffle(policy: Policy, seed: u64, number: Int) {
  in_seat_order = range_list(0, policy.cabin.row_of.size).map(passenger => Passenger(passenger))
  claim setup_for(policy).shuffled_queue(seed, number)
    == shuffled(in_seat_order, stream_for(seed, number))

  open_gate = setup_for(policy).open_gate
  prove open_gate.by_group == in_seat_order
  if open_gate.spans is [everyone] {
    prove open_gate.by_group[everyone.start..everyone.end] == in_seat_order
    prove gate.after_spans(open_gate.spans[..0], stream_for(seed, number))
      == stream_for(seed, number)
  }
}

// It can't read the clock or anything else outside, so the arguments alone decide the results.
pub fn race(policy: Policy, flights: FlightCount, seed: u64) -> Results uses nothing {
  claim result.outcomes() == flights

  // Whichever path boards them, the results are those of simulating the gates' queues turn by turn.
  claim result.describes(setup_for(policy).flights(seed, 0, flights))
  claim result.goes_up_to(policy.cabin.row_of.size)
  claim never panics
  claim terminates
  claim same as plain_race

  airport = Airport(policy)
  flights_at_once = if fleet.rank_passengers(policy.cabin) is none { 1 } else { fleet.size }
  batch_count: BatchCount = min(flights.ceil_div(flights_at_once), max_batches)
  batches = parallel.filled_by(batch_count, batch => {
    first = batch_start(flights, batch_count, batch)
    fly_batch(airport, seed, first, batch_start(flights, batch_count, batch + 1))
  })

  prove every batch, results in batches {
    results.is_batch(
      airport,
      seed,
      batch_start(flights, batch_count, batch),
      batch_start(flights, batch_count, batch + 1),
    )
  }

  var total = Results(policy.cabin.passenger_count())
  for batch, results in batches {
    spec first = batch_start(flights, batch_count, batch)

    invariant total.outcomes() == first and total.goes_up_to(airport.queue.size)
    invariant total.describes(airport.setup().flights(seed, 0, first))

    spec (before, end) = (total, batch_start(flights, batch_count, batch + 1))
    prove results.is_batch(airport, seed, first, end)
    proof unfold results.is_batch(airport, seed, first, end)
    total.add(results)
    proof add_batch(
      before,
      results,
      total,
      airport.setup().flights(seed, 0, first),
      airport.setup().flights(seed, first, end),
    )
    proof flights_join(airport.setup(), seed, 0, first, end)
  }

  proof flights_decide_results(
    total,
    plain_race(policy, flights, seed),
    airport.setup().flights(seed, 0, flights),
    airport.queue.size,
  )
  total
}

// The same contest, a flight at a time and on one core.
fn plain_race(policy: Policy, flights: FlightCount, seed: u64) -> Results {
  claim result.describes(setup_for(policy).flights(seed, 0, flights))
  claim result.goes_up_to(policy.cabin.row_of.size)

  var airport = Airport(policy), results = Results(policy.cabin.passenger_count())
  airport.fly(seed, 0, flights, edit results)
  results
}

fn fly_batch(take airport: Airport, seed: u64, first: Int, end: Int) -> Results {
  proved require 0 <= first <= end
  claim result.is_batch(airport, seed, first, end)

  var results = Results(airport.queue.size)
  var fleet_hub = hub.for_cabin(airport.scorer.cabin, airport.policy_gate, airport.open_gate)
  edit own_hub = fleet_hub else {
    airport.fly(seed, first, end, edit results)
    return results
  }

  airport.fly_fleets(edit own_hub, seed, first, end, edit results)

  // Every batch's results are kept until the last batch is done. A huge cabin's aren't trimmed,
  // since their zeros take no memory until they're copied.
  results.trimmed()
}

// Returns the number of a batch's first flight. Where the flights don't divide evenly, the first
// batches have one extra.
fn batch_start(flights: Int, batches: Int, batch: Int) -> Int {
  batch * (flights / batches) + min(batch, flights % batches)
}
