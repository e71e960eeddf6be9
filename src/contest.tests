import random
import ./batches { max_batches }
import ./cabin { TurnCount }
import ./fleet
import ./hub
import ./policy { Group }
import ./sample_seeds { out_of_step_seed }
import ./slow_cabin { simulate_boarding }

type LowGroup = Int where 0 <= it < 4
type SmallRow = List<LowGroup> where it.size <= 4
type SmallMap = List<SmallRow> where it.size <= 5

// This goes past two fleets, so that there are several batches, of even and uneven sizes.
type FewFlights = Int where 1 <= it <= 150

data Seat { row: Size, group: Int }

// Calls each group in turn, shuffles it, and plays the boarding out.
fn slow_flight(seats: [Seat], edit rng: random.Rng) -> Int {
  var queue = List<Seat>()
  for group in Set.of(seats.map(seat => seat.group)).keys().sorted() {
    var called = seats.filter(seat => seat.group == group)
    rng.shuffle(edit called)
    queue.append(called)
  }

  simulate_boarding(queue.map(seat => seat.row))
}

fn expect_same_as_slow_contest(rows: [List<Group>], flights: FlightCount, seed: u64) {
  var seats = List<Seat>()
  for row, groups in rows { seats.extend(groups.map(group => Seat { row, group })) }

  var policy_turns = List<Int>(), shuffled_turns = List<Int>(), margins = List<Int>()
  for flight in 0..flights {
    var rng = random.stream(seed, flight)
    shuffled_turns.push(slow_flight(seats.map(seat => Seat { ..seat, group: 0 }), edit rng))
    policy_turns.push(slow_flight(seats, edit rng))
    margins.push(shuffled_turns[flight] - policy_turns[flight])
  }

  results = race(Policy(rows), flights, seed)
  expect results.wins == margins.count(margin => margin > 0)
  expect results.ties == margins.count(margin => margin == 0)
  expect results.losses == margins.count(margin => margin < 0)
  for turns in 0..=seats.size {
    expect results.policy.flights_taking[turns] == policy_turns.count(t => t == turns)
    expect results.shuffled.flights_taking[turns] == shuffled_turns.count(t => t == turns)
  }
}

test "a contest equals a slow one on one core" (map: SmallMap, flights: FewFlights, seed: u64) {
  expect_same_as_slow_contest(map.map(row => row.map(group => Group(group))), flights, seed)
}

test "so does one in a full-sized cabin, or one with too many passengers for a fleet" {
  rows = List.filled_by(
    each(17, 25, 33, 40, 80, 90, 171),
    row => List.filled_by(6, seat => Group((row + seat) % 3)),
  )
  expect_same_as_slow_contest(rows, 5, u64.max_value())
}

test "so does one that's too large for a fleet, in batches of one flight and of two" {
  expect_same_as_slow_contest(List.filled_by(256, row => [Group(row % 3)]), max_batches + 1, 1)
}

test "so does one whose batches have more than one fleet" {
  expect_same_as_slow_contest([[1, 2], [1], [2, 1]], max_batches * fleet.size + 10, 1)
}

test "so does one whose policy leaves nothing to chance, or only one thing" {
  expect_same_as_slow_contest([[5, 5, 1], [2, 4], [3, each(Group(3), 4)]], 70, 1)
}

fn boards_as_fleet(policies: [Policy], seed: u64) -> Bool {
  var fleet_hub = hub.for_field(Field(policies)) else panic("the cabin suits a fleet")
  var rounds = List.filled(policies.size + 1, [TurnCount(0); fleet.size])
  fleet_hub.fly(seed, 0, edit rounds)
}

// The second seed moves the draw that's thrown away from flight 5 to flight 40, and so to the other
// half of the fleet.
test "so does one in which a flight's dice fall out of step" {
  seed = out_of_step_seed -% each(u64(0), 35) *% 4 *% 0x9e37_79b9_7f4a_7c15
  expect not boards_as_fleet([Policy([[1, 2], [2, 1], [1, 1]])], seed)
  expect_same_as_slow_contest([[1, 2], [2, 1], [1, 1]], 100, seed)
}

// A hub that always left its flights to the plain path would meet every claim, and only be slow.
test "a fleet boards ordinary flights itself" {
  policy = Policy(List.filled_by(each(17, 55, 170), row => List.filled(6, Group(row / 5))))
  expect boards_as_fleet(List.filled(each(1, 3), policy), 1)
}

fn seats_of(policy: Policy) -> List<Seat> {
  List.filled_by(policy.group_of.size, passenger => {
    Seat { row: policy.cabin.row_of[passenger], group: policy.group_of[passenger] }
  })
}

// Each entrant's turns come from a slow race that the others have no part in.
fn expect_same_as_slow_races(policies: [Policy], flights: FlightCount, seed: u64) {
  everyone = seats_of(policies[0]).map(seat => Seat { ..seat, group: 0 })
  turns_of = List.filled_by(policies.size + 1, entrant => List.filled_by(flights, flight => {
    var rng = random.stream(seed, flight)
    shuffled_turns = slow_flight(everyone, edit rng)
    policy = policies.get(entrant) else return shuffled_turns
    slow_flight(seats_of(policy), edit rng)
  }))

  scores = league(policies, flights, seed)
  expect scores.size == turns_of.size
  for entrant, own in turns_of {
    expect scores[entrant].times.flights_taking
      == List.filled_by(everyone.size + 1, turns => Int(own.count(taken => taken == turns)))

    for rival in 0..entrant {
      duel = duel_between(scores, entrant, rival)
      leads = List.filled_by(flights, flight => turns_of[rival][flight] - own[flight])
      expect duel.wins == leads.count(lead => lead > 0)
      expect duel.ties == leads.count(lead => lead == 0)
      expect duel.losses == leads.count(lead => lead < 0)
      expect duel.total_lead == leads.sum()
      expect duel.squared_leads == leads.sum(lead => lead * lead)
    }
  }
}

// The second policy leaves nothing to chance.
fn varied_policies(row_sizes: [Int], count: Int, seed: u64) -> List<Policy> {
  require count <= 16, every size in row_sizes { 0 <= size <= 6 }, row_sizes.size <= 256

  var rng = random.new(seed)
  List.filled_by(count, entrant => Policy(List.filled_by(row_sizes.size, row => {
    List.filled_by(row_sizes[row], _ => Group(if entrant == 1 { row } else { rng.below(3) }))
  })))
}

type FewPolicies = Int where 1 <= it <= 4

test "a league equals its entrants' slow races" (
  map: SmallMap,
  count: FewPolicies,
  flights: FewFlights,
  seed: u64,
) {
  expect_same_as_slow_races(
    varied_policies(map.map(row => Int(row.size)), count, seed),
    flights,
    seed,
  )
}

test "so does a league of sixteen, in a fleet or on the plain path" {
  (rows, seats) = each((17, 6), (40, 6), (256, 1), (171, 6))
  expect_same_as_slow_races(varied_policies(List.filled(rows, seats), 16, 1), 3, u64.max_value())
}

test "so does a league whose batches have several flights on the plain path, or several fleets" {
  (rows, flights) = each((256, max_batches + 9), (4, max_batches * fleet.size + 10))
  expect_same_as_slow_races(varied_policies(List.filled(rows, 1), 3, 1), flights, 1)
}

test "so does a league in which a flight's dice fall out of step" {
  (policies, seed) = (varied_policies([2, 2, 2], 3, 1), out_of_step_seed)
  expect not boards_as_fleet(policies, seed)
  expect_same_as_slow_races(policies, 100, seed)
}

test "another seed gives another contest" {
  policy = Policy([[2, 2], [2, 1], [1, 1]])
  expect race(policy, 1000, 7) == race(policy, 1000, 7)
  expect race(policy, 1000, 7) != race(policy, 1000, 8)
}

test "policies for one cabin meet the same opponent" {
  expect race(Policy([[1, 1], [1, 1], [1, 1]]), 200, 7).shuffled
    == race(Policy([[3, 3], [2, 2], [1, 1]]), 200, 7).shuffled
}

// Of the 24 orders of four rows, 1, 13, 9 and 1 have a longest chain of 1, 2, 3 and 4. The limits
// are five standard deviations.
test "shuffled queues take as long as counting permutations says" {
  results = race(Policy([[4], [3], [2], [1]]), 24_000, 1)
  for turns, orders in [0, 1, 13, 9, 1] {
    deviation = F64(1000 * orders * (24 - orders) / 24).sqrt()
    expect F64(results.shuffled.flights_taking[turns] - 1000 * orders).abs() <= 5.0 * deviation
  }

  expect results.policy.flights_taking == [0, 24_000, 0, 0, 0]
}

// The report gives the fullest row's size as a perfect policy's time. Each wave here takes one seat
// from every row, starting at the back.
test "some policy always takes the perfect time, and none takes less" (map: SmallMap, seed: u64) {
  any_policy = Policy(map.map(row => row.map(group => Group(group))))
  in_waves = Policy(List.filled_by(map.size, row => {
    List.filled_by(map[row].size, wave => Group((wave + 1) * map.size - row))
  }))

  perfect = any_policy.cabin.fullest_row_size()
  expect race(in_waves, 3, seed).policy.flights_taking[perfect] == 3
  expect race(any_policy, 3, seed).policy.summary().best >= perfect
}
