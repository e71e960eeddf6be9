// Scores for flights whose times a test chooses.
import ./duel { TurnCount }
import ./fleet
import ./score { Score }

// Takes each entrant's turns on every flight.
pub fn scores_of(turns: [List<TurnCount>]) -> List<Score> {
  List.filled_by(turns.size, entrant => {
    var score = Score(entrant, turns[entrant].max() else 0)
    for flight in 0..turns[entrant].size {
      rounds = turns.map(own => [own[flight]; fleet.size])
      score.record(rounds[entrant], rounds[..entrant], 1)
    }

    score
  })
}
