// Why recording a round adds just its flights to an entrant's score.
part of airport

proof fn leads_join(
  field: Field,
  entrant: Int,
  rival: Int,
  seed: u64,
  first: Int,
  middle: Int,
  end: Int,
) {
  require first <= middle <= end
  claim field.leads(entrant, rival, seed, first, end)
    == field.leads(entrant, rival, seed, first, middle)
      + field.leads(entrant, rival, seed, middle, end)
}

proof fn add_leads(before: Duel, after: Duel, leads: [Int], more: [Int]) {
  require before.describes(leads), after.has_added(before, more)
  claim after.describes(leads + more)
}

proof fn add_round(
  before: Score,
  after: Score,
  rounds: [Round],
  field: Field,
  entrant: Int,
  seed: u64,
  first: Int,
  next: Int,
  count: Int,
) {
  require 0 <= entrant < rounds.size, first <= next, 0 <= count <= fleet.size
  require every other, round in rounds { field.is_round(round, other, seed, next, count) }
  require is_score(before, field, entrant, seed, first, next)
  require after.has_recorded(before, rounds[entrant], rounds[..entrant], count)
  claim is_score(after, field, entrant, seed, first, next + count)

  end = next + count
  prove rounds[entrant][..count] == field.times(entrant, seed, next, end)
  times_join(field, entrant, seed, first, next, end)
  prove every rival, duel in after.duels {
    duel.describes(field.leads(entrant, rival, seed, first, end))
  } by {
    more = field.leads(entrant, rival, seed, next, end)
    prove leads_of(rounds[entrant][..count], rounds[rival][..count]) == more
    leads_join(field, entrant, rival, seed, first, next, end)
    add_leads(before.duels[rival], duel, field.leads(entrant, rival, seed, first, next), more)
  }
}
