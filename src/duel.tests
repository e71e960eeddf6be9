type BothTurns = List<(TurnCount, TurnCount)> where it.size <= 64

fn duel_of(flights: [(TurnCount, TurnCount)]) -> Duel {
  Duel(flights.map(turns => turns.0), flights.map(turns => turns.1))
}

fn with_leads(leads: [Int]) -> Duel {
  Duel(leads.map(lead => TurnCount(max(-lead, 0))), leads.map(lead => TurnCount(max(lead, 0))))
}

test "a duel that can be worked out by hand" {
  expect Duel([3, 5, 9, 1], [4, 5, 2, 3])
    == Duel { wins: 2, ties: 1, losses: 1, total_lead: -4, squared_leads: 54 }
}

test "adding two parts is the same as counting both" (first: BothTurns, second: BothTurns) {
  expect duel_of(first).plus(duel_of(second)) == duel_of(first + second)
}

test "a reversed duel is the other side's" (flights: BothTurns) {
  expect duel_of(flights).reversed() == duel_of(flights.map(turns => (turns.1, turns.0)))
}

test "a steady lead is clear after ten flights, and not after nine" {
  lead = each(1, 7, max_passengers)
  expect not with_leads(List.filled(9, lead)).is_clearly_ahead()
  expect with_leads(List.filled(10, lead)).is_clearly_ahead()
}

test "a side that's level or behind is never clearly ahead" {
  expect not with_leads(List.filled(100, each(0, -1))).is_clearly_ahead()
}

test "a clear lead goes by turns, and not by wins" {
  expect not with_leads(List.filled(99, 1) + [-40]).is_clearly_ahead()
  expect with_leads(List.filled(40, 20) + List.filled(60, -1)).is_clearly_ahead()
}

test "the largest leads don't overflow in 2^62 flights" {
  (second, is_clear) = each((max_passengers, true), (-max_passengers, false))
  var duel = with_leads([max_passengers, second])
  for _ in 0..61 { duel = duel.plus(duel) }
  expect duel.is_clearly_ahead() == is_clear
}
