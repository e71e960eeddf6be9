type BothTurns = List<(TurnCount, TurnCount)> where it.size <= 64

fn duel_of(flights: [(TurnCount, TurnCount)]) -> Duel {
  Duel(flights.map(turns => turns.0), flights.map(turns => turns.1))
}

test "a duel that can be worked out by hand" {
  expect Duel([3, 5, 9, 1], [4, 5, 2, 3])
    == Duel { wins: 2, ties: 1, losses: 1, total_lead: -4, squared_leads: 54 }
}

test "adding two parts is the same as counting both" (first: BothTurns, second: BothTurns) {
  expect duel_of(first).plus(duel_of(second)) == duel_of(first + second)
}

test "a reversed duel is the other side's" (flights: BothTurns) {
  expect duel_of(flights).reversed() == duel_of(flights.map(turns => (turns.1, turns.0)))
}
