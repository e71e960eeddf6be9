test "equal totals share a place, and keep their order" {
  expect from_totals([9, 5, 7, 5, 9, 10]).map(standing => (standing.place, standing.entrant))
    == [(1, 1), (1, 3), (3, 2), (4, 0), (4, 4), (6, 5)]
}

test "totals that differ by one turn in very many don't share a place" {
  expect from_totals([i128.max_value(), i128.max_value() - 1])
    == [Standing { place: 1, entrant: 1 }, Standing { place: 2, entrant: 0 }]
}
