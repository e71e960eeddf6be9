import ./duel { TurnCount }
import ./fleet

test "equal totals share a place, and keep their order" {
  expect rank([9, 5, 7, 5, 9, 10]).map(standing => (standing.place, standing.entrant))
    == [(1, 1), (1, 3), (3, 2), (4, 0), (4, 4), (6, 5)]
}

test "totals that differ by one turn in very many don't share a place" {
  expect rank([i128.max_value(), i128.max_value() - 1])
    == [Standing { place: 1, entrant: 1 }, Standing { place: 2, entrant: 0 }]
}

// An entrant takes its usual turns on every flight of a round but the first.
data Form { usual: TurnCount, first: TurnCount }

fn steady(turns: TurnCount) -> Form { Form { usual: turns, first: turns } }

fn close_rival_among(forms: [Form]) -> Size? {
  rounds = forms.map(form => {
    var round = [form.usual; fleet.size]
    round[0] = form.first
    round
  })

  scores = List.filled_by(forms.size, entrant => {
    var score = Score(entrant, 1000)
    score.record(rounds[entrant], rounds[..entrant], fleet.size)
    score
  })

  close_rival(scores, rank(scores.map(score => score.times.total_turns())))
}

test "an entrant wins if it's clearly ahead of every rival, wherever it's listed" {
  expect close_rival_among([steady(1), steady(2), steady(3)]) is none
  expect close_rival_among([steady(3), steady(2), steady(1)]) is none
}

test "the close rival is the highest that isn't clearly behind, which needn't be second" {
  (erratic, more_erratic) = (Form { usual: 5, first: 200 }, Form { usual: 4, first: 900 })
  expect close_rival_among([more_erratic, steady(6), steady(5), erratic]) == 3
}
