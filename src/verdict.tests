import ./cabin { TurnCount, max_passengers }
import ./sample_scores { scores_of }

test "a race's winner needs a lead that luck can't explain" {
  (more, fewer, is_clear) = each(
    (0, 0, false),
    (9, 0, false),
    (10, 0, true),
    (501_500, 498_500, false),
    (501_501, 498_499, true),
    (Int.max_value(), 0, true),
  )
  expect has_clearly_more_wins(more, fewer) == is_clear
  expect not has_clearly_more_wins(fewer, more)
}

fn steady_race(ours: TurnCount, theirs: TurnCount, flights: Size) -> Verdict<Side> {
  of_race(
    Results(scores_of([List.filled(flights, ours), List.filled(flights, theirs)], max_turns: 3))
  )
}

test "either side can win a race of ten flights, and neither one of nine" {
  expect steady_race(1, 2, 10) == :winner(:policy, none)
  expect steady_race(2, 1, 10) == :winner(:shuffled, none)
  expect steady_race(2, 2, 10) == :too_close(:policy, :shuffled)
  expect steady_race(each(TurnCount(1), 2, 3), 2, 9) == :too_few_flights
}

fn with_leads(leads: [Int]) -> Duel {
  Duel(leads.map(lead => TurnCount(max(-lead, 0))), leads.map(lead => TurnCount(max(lead, 0))))
}

test "a steady lead is clear after ten flights, and not after nine" {
  lead = each(1, 7, max_passengers)
  expect not is_clearly_ahead(with_leads(List.filled(9, lead)))
  expect is_clearly_ahead(with_leads(List.filled(10, lead)))
}

test "a side that's level or behind is never clearly ahead" {
  expect not is_clearly_ahead(with_leads(List.filled(100, each(0, -1))))
}

test "a clear lead goes by turns, and not by wins" {
  expect not is_clearly_ahead(with_leads(List.filled(99, 1) + [-40]))
  expect is_clearly_ahead(with_leads(List.filled(40, 20) + List.filled(60, -1)))
}

test "the largest leads don't overflow in 2^62 flights" {
  (second, is_clear) = each((max_passengers, true), (-max_passengers, false))
  var duel = with_leads([max_passengers, second])
  for _ in 0..61 { duel = duel.plus(duel) }
  expect is_clearly_ahead(duel) == is_clear
}

// An entrant takes its usual turns on all of 64 flights but the first.
data Form { usual: TurnCount, first: TurnCount }

fn steady(turns: TurnCount) -> Form { Form { usual: turns, first: turns } }

fn verdict_among(forms: [Form]) -> Verdict<Size> {
  scores = scores_of(forms.map(form => [form.first] + List.filled(63, form.usual)), max_turns: 1000)
  of_league(scores, standings.from_totals(scores.map(score => score.times.total_turns())))
}

test "an entrant wins if it's clearly ahead of every rival, wherever it's listed" {
  expect verdict_among([steady(1), steady(2), steady(3)]) == :winner(0, none)
  expect verdict_among([steady(3), steady(2), steady(1)]) == :winner(2, none)
}

test "the close rival is the highest that isn't clearly behind, which needn't be second" {
  (erratic, more_erratic) = (Form { usual: 5, first: 200 }, Form { usual: 4, first: 900 })
  expect verdict_among([more_erratic, steady(6), steady(5), erratic]) == :too_close(2, 3)
}
