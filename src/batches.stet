// Shares a contest's flights among the cores, and adds up their scores.
part proofs/batches

import parallel
import ./airport { Airport }
import ./field { Field, are_scores, blank_scores, is_score, times_join }
import ./fleet
import ./hub
import ./score { Score, TrimmedScore }

// The flights are shared among the cores in at most this many batches.
pub const max_batches = 64

// Setting up a batch allocates, so more flights mustn't mean ever more batches.
type BatchCount = Int where 1 <= it <= max_batches

// Returns each entrant's score for the flights numbered 0..flights.
pub fn fly_all(field: Field, flights: Int, seed: u64) -> List<Score> {
  proved require flights >= 1
  claim are_scores(result, field, seed, 0, flights)

  flights_at_once = if fleet.rank_passengers(field.cabin) is none { 1 } else { fleet.size }
  batch_count: BatchCount = min(flights.ceil_div(flights_at_once), max_batches)
  batches = parallel.filled_by(batch_count, batch => {
    first = batch_start(flights, batch_count, batch)
    fly_batch(field, seed, first, batch_start(flights, batch_count, batch + 1))
  })

  prove every batch, scores in batches {
    is_batch(
      scores,
      field,
      seed,
      batch_start(flights, batch_count, batch),
      batch_start(flights, batch_count, batch + 1),
    )
  }

  var totals = blank_scores(field)
  for batch, scores in batches {
    spec first = batch_start(flights, batch_count, batch)

    invariant are_scores(totals, field, seed, 0, first)

    spec end = batch_start(flights, batch_count, batch + 1)
    prove is_batch(scores, field, seed, first, end)
    prove 0 <= first <= end <= flights
    for entrant, score in scores {
      invariant totals.size == scores.size
      invariant every other, total in totals {
        total.times.flights_taking.size == field.cabin.row_of.size + 1
          and is_score(total, field, other, seed, 0, if other < entrant { end } else { first })
      }

      spec earlier = totals[entrant]
      totals[entrant].add(score)
      proof add_batch(earlier, score, totals[entrant], field, entrant, seed, first, end)
    }
  }

  totals
}

fn fly_batch(field: Field, seed: u64, first: Int, end: Int) -> List<TrimmedScore> {
  proved require 0 <= first <= end
  claim is_batch(result, field, seed, first, end)

  var airport = Airport(field, hub.for_field(field)), scores = blank_scores(field)
  airport.fly(seed, first, end, edit scores)

  // Every batch's scores are kept until the last batch is done.
  scores.map(score => score.trimmed())
}

// Returns the number of a batch's first flight. Where the flights don't divide evenly, the first
// batches have one extra.
fn batch_start(flights: Int, batches: Int, batch: Int) -> Int {
  proved require flights >= 0, 0 <= batch <= batches, 1 <= batches <= max_batches
  claim never panics

  batch * (flights / batches) + min(batch, flights % batches)
}
