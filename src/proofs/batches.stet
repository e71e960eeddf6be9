// Why adding up the batches gives the counts of all the flights.
part of batches

// This is the entrant's score for the flights first..end, and can be added to a whole contest's.
spec fn is_part(
  score: TrimmedScore,
  field: Field,
  entrant: Int,
  seed: u64,
  first: Int,
  end: Int,
) -> Bool {
  flown = field.times(entrant, seed, first, end)
  score.flights() == end - first
    and score.times.fastest + score.times.counts.size <= field.cabin.row_of.size + 1
    and (every turns: Int {
      score.times.taking(turns) == flown.count(taken => taken == turns)
    })
    and score.duels.size == entrant
    and every rival, duel in score.duels {
      duel.describes(field.leads(entrant, rival, seed, first, end))
    }
}

spec fn is_batch(scores: [TrimmedScore], field: Field, seed: u64, first: Int, end: Int) -> Bool {
  opaque

  scores.size == field.policy_gates.size + 1
    and every entrant, score in scores { is_part(score, field, entrant, seed, first, end) }
}

proof fn add_batch(
  before: Score,
  batch: TrimmedScore,
  after: Score,
  field: Field,
  entrant: Int,
  seed: u64,
  first: Int,
  end: Int,
) {
  require 0 <= first <= end, is_score(before, field, entrant, seed, 0, first)
  require is_part(batch, field, entrant, seed, first, end), after.is_sum_of(before, batch)
  claim is_score(after, field, entrant, seed, 0, end)

  times_join(field, entrant, seed, 0, first, end)
}
