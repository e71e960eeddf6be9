import ./sample_scores { SampleTurns, times_of }

type Flights = List<SampleTurns> where it.size > 0

test "both sides are drawn to one scale" {
  expect render("a", times_of([9, 9, 9, 10]), "b", times_of([10, 10, 12])).lines() == [
    "Turns  a                             b",
    "    9  ████████████████████████████",
    "   10  █████████▎                    ██████████████████▋",
    "   11",
    "   12                                █████████▎",
  ]
}

test "a wide range has several turns to a line" {
  lines = render("a", times_of([1]), "b", times_of([31])).lines()
  expect lines[1].starts_with("  1-2  █")
  expect lines[lines.size - 1].starts_with("   31   ")
}

test "a rare time is still marked" {
  expect [0, 1, Int.max_value()].map(flights => bar(flights, Int.max_value()))
    == ["", "·", "█".repeat(bar_columns)]
}

test "the bands count every flight once" (left: Flights, right: Flights) {
  bands = split_into_bands(times_of(left), times_of(right))
  expect bands.size <= max_lines
  expect bands.sum(band => band.left) == left.size
  expect bands.sum(band => band.right) == right.size
  for band in bands {
    expect band.left == left.count(turns => band.first <= turns <= band.last)
    expect band.right == right.count(turns => band.first <= turns <= band.last)
  }
}
