import ./contest { league }

fn report_of(names: [Text], policies: [Policy]) -> Text {
  render(names, policies, 1, league(policies, 100, 1))
}

test "the shuffled queue can win" {
  front_first = Policy([[1], [2], [3], [4]])
  expect report_of(["a", "b"], [front_first, front_first]).contains("\nWinner: shuffled queue\n")
}

test "a file's name can't send commands to the terminal" {
  text = report_of(["a\u{1b}[2J\n", "b"], [Policy([[2], [1]]), Policy([[1], [2]])])
  expect text.count("a\u{fffd}[2J\u{fffd}") == 4 and not text.contains("\u{1b}")
}

test "thousands of groups and turns are written as in a race" {
  one_by_one = Policy([List.filled_by(1200, seat => seat)])
  expect report_of(["a", "b"], [one_by_one, one_by_one])
    .contains("    1  a                1,200  1200.00     0.00  1,200   1,200       1,200  1,200\n")
}
