// Why a league's scores give a race's results, each pair's duel and each entrant's total.
part of contest

proof fn race_is_a_league(
  results: Results,
  scores: [Score],
  field: Field,
  seed: u64,
  flights: Int,
) {
  require field.policy_gates.size == 1, are_scores(scores, field, seed, 0, flights)
  require results.policy == scores[0].times, results.shuffled == scores[1].times
  require results.wins == scores[1].duels[0].losses, results.ties == scores[1].duels[0].ties
  require results.losses == scores[1].duels[0].wins
  claim results.describes(field.setup(0).flights(seed, 0, flights))

  prove every turns: Int { counts_agree(field, seed, flights, turns) } by {
    race_counts_agree(field, seed, flights, turns)
  }

  race_counts_agree(field, seed, flights, 0)
}

spec fn counts_agree(field: Field, seed: u64, end: Int, turns: Int) -> Bool {
  (flown, leads) = (field.setup(0).flights(seed, 0, end), field.leads(1, 0, seed, 0, end))
  flown.count(flight => flight.policy_turns < flight.shuffled_turns)
      == leads.count(lead => lead < 0)
    and flown.count(flight => flight.policy_turns == flight.shuffled_turns)
      == leads.count(lead => lead == 0)
    and flown.count(flight => flight.policy_turns > flight.shuffled_turns)
      == leads.count(lead => lead > 0)
    and flown.count(flight => flight.policy_turns == turns)
      == field.times(0, seed, 0, end).count(taken => taken == turns)
    and flown.count(flight => flight.shuffled_turns == turns)
      == field.times(1, seed, 0, end).count(taken => taken == turns)
}

proof fn race_counts_agree(field: Field, seed: u64, end: Int, turns: Int) {
  decreases end
  require field.policy_gates.size == 1, end >= 0
  claim counts_agree(field, seed, end, turns)

  if end > 0 {
    (setup, last) = (field.setup(0), end - 1)
    race_counts_agree(field, seed, last, turns)
    prove setup.flights(seed, 0, end) == setup.flights(seed, 0, last) + [setup.flight(seed, last)]
    one_more_flight(field, 1, 0, seed, last)
    one_more_flight(field, 0, 1, seed, last)
  }
}

proof fn one_more_flight(field: Field, entrant: Int, rival: Int, seed: u64, last: Int) {
  require last >= 0

  turns = field.turns(entrant, seed, last)
  claim field.times(entrant, seed, 0, last + 1) == field.times(entrant, seed, 0, last) + [turns]
  claim field.leads(entrant, rival, seed, 0, last + 1)
    == field.leads(entrant, rival, seed, 0, last) + [field.turns(rival, seed, last) - turns]
}

proof fn leads_mirror(field: Field, entrant: Int, rival: Int, seed: u64, end: Int) {
  decreases end
  require end >= 0

  ours = field.leads(entrant, rival, seed, 0, end)
  theirs = field.leads(rival, entrant, seed, 0, end)
  claim ours.count(lead => lead > 0) == theirs.count(lead => lead < 0)
  claim ours.count(lead => lead == 0) == theirs.count(lead => lead == 0)
  claim ours.count(lead => lead < 0) == theirs.count(lead => lead > 0)
  claim ours.sum() == -theirs.sum()
  claim ours.sum(lead => lead * lead) == theirs.sum(lead => lead * lead)
  claim ours.sum()
    == field.times(rival, seed, 0, end).sum() - field.times(entrant, seed, 0, end).sum()

  if end > 0 { leads_mirror(field, entrant, rival, seed, end - 1) }
}

proof fn flights_decide_results(one: Results, other: Results, flown: [Flight], most_turns: Int) {
  require one.describes(flown), one.goes_up_to(most_turns)
  require other.describes(flown), other.goes_up_to(most_turns)
  claim identical(one, other)
}

// A total that's worked out from the counts is the sum of the flights' turns.
proof fn counts_give_total(
  times: Times,
  field: Field,
  entrant: Int,
  seed: u64,
  end: Int,
  limit: Int,
) {
  flown = field.times(entrant, seed, 0, end)

  decreases limit
  require times.describes(flown), end >= 0, limit >= 0

  claim times.total_below(limit) == sum_below(flown, limit)
  claim if limit > field.cabin.row_of.size { times.total_below(limit) == flown.sum() }

  if limit > 0 {
    counts_give_total(times, field, entrant, seed, end, limit - 1)
    raise_limit(field, entrant, seed, end, limit - 1)
  }
}

spec fn sum_below(flown: [Int], limit: Int) -> Int {
  flown.sum(turns => if 0 <= turns < limit { turns } else { 0 })
}

proof fn raise_limit(field: Field, entrant: Int, seed: u64, end: Int, limit: Int) {
  decreases end
  require end >= 0, limit >= 0

  flown = field.times(entrant, seed, 0, end)
  claim sum_below(flown, limit + 1)
    == sum_below(flown, limit) + limit * flown.count(taken => taken == limit)
  claim if limit >= field.cabin.row_of.size { sum_below(flown, limit + 1) == flown.sum() }

  if end > 0 {
    raise_limit(field, entrant, seed, end - 1, limit)
    one_more_flight(field, entrant, entrant, seed, end - 1)
  }
}
