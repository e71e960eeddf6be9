import ./cabin { TurnCount }
import ./sample_scores { scores_of }

const max_turns = 5

type Turns = Int where 0 <= it <= max_turns
type ThreeEntrants = List<[Turns; 3]> where it.size <= fleet.size / 2

fn by_entrant(flights: [[Turns; 3]]) -> List<List<TurnCount>> {
  List.filled_by(3, entrant => flights.map(turns => TurnCount(turns[entrant])))
}

test "each pair's duel can be read from either side" (flights: ThreeEntrants) {
  (entrant, rival) = each((0, 1), (0, 2), (1, 0), (1, 2), (2, 0), (2, 1))
  duel = duel_between(scores_of(by_entrant(flights), max_turns), entrant, rival)
  expect duel.wins == flights.count(turns => turns[entrant] < turns[rival])
  expect duel.ties == flights.count(turns => turns[entrant] == turns[rival])
  expect duel.losses == flights.count(turns => turns[entrant] > turns[rival])
}

test "adding two parts is the same as recording both" (
  first: ThreeEntrants,
  second: ThreeEntrants,
) {
  var scores = scores_of(by_entrant(first), max_turns)
  for entrant, score in scores_of(by_entrant(second), max_turns) {
    scores[entrant].add(score.trimmed())
  }

  expect scores == scores_of(by_entrant(first + second), max_turns)
}
