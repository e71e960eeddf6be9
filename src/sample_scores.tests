// Times and scores for flights whose turns a test chooses.
import ./cabin { TurnCount }
import ./fleet
import ./score { Score }
import ./times { Times }

pub const max_sample_turns = 200

pub type SampleTurns = Int where 0 <= it <= max_sample_turns

pub fn times_of(flights: [SampleTurns]) -> Times {
  var times = Times(max_sample_turns)
  for turns in flights { times.record(turns) }
  times
}

// Takes each entrant's turns on every flight, of at most `max_turns`, and records them a round at a
// time.
pub fn scores_of(turns: [List<TurnCount>], max_turns: Size) -> List<Score> {
  var scores = List.filled_by(turns.size, entrant => Score(entrant, max_turns))
  for first in 0..turns[0].size by fleet.size {
    count = min(turns[0].size - first, fleet.size)

    // The spare places hold a time that can't be recorded.
    var rounds = List.filled(turns.size, [TurnCount(max_turns + 1); fleet.size])
    for entrant, own in turns {
      rounds[entrant][..count].copy_from(own[first..first + count])
    }

    for entrant, own in rounds { scores[entrant].record(own, rounds[..entrant], count) }
  }

  scores
}
