type Turns = Int where 0 <= it <= 5
type ThreeEntrants = List<[Turns; 3]> where it.size <= fleet.size / 2

fn scores_of(flights: [[Turns; 3]]) -> List<Score> {
  // The spare places hold a time that can't be recorded.
  var rounds = List.filled(3, [TurnCount(99); fleet.size])
  for flight, times in flights {
    for entrant, turns in times { rounds[entrant][flight] = turns }
  }

  List.filled_by(3, entrant => {
    var score = Score(entrant, 5)
    score.record(rounds[entrant], rounds[..entrant], flights.size)
    score
  })
}

test "each pair's duel can be read from either side" (flights: ThreeEntrants) {
  (entrant, rival) = each((0, 1), (0, 2), (1, 0), (1, 2), (2, 0), (2, 1))
  duel = duel_between(scores_of(flights), entrant, rival)
  expect duel.wins == flights.count(turns => turns[entrant] < turns[rival])
  expect duel.ties == flights.count(turns => turns[entrant] == turns[rival])
  expect duel.losses == flights.count(turns => turns[entrant] > turns[rival])
}

test "adding two parts is the same as recording both" (
  first: ThreeEntrants,
  second: ThreeEntrants,
) {
  var scores = scores_of(first)
  for entrant, score in scores_of(second) { scores[entrant].add(score.trimmed()) }
  expect scores == scores_of(first + second)
}
