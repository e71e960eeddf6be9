import ./cabin { TurnCount }
import ./sample_scores { scores_of }

test "a share is never rounded to none or all" {
  expect [0, 1, 333_333, 999_999, 1_000_000].map(part => percent(part, 1_000_000))
    == ["0.0%", "<0.1%", "33.3%", ">99.9%", "100.0%"]
}

test "a file's name can't send commands to the terminal" {
  expect heading("a\u{1b}[2J\n", Policy([[1]]), 5, 1)
    == "a\u{fffd}[2J\u{fffd} against a shuffled queue\n"
      + "1 passenger in 1 row, called in 1 group\n1 flight, seed 5\n"
}

// Among these are races whose totals are equal, and one turn apart either way, with each winner.
test "a race says that its winner is behind on average, exactly if it is" {
  (wins, won_by) = (each(0, 20, 59, 60, 61), each(1, 3, 9))
  (losses, lost_by) = (each(0, 20, 59, 60, 61), each(1, 3, 9))
  ours = List.filled(wins + losses + 1, TurnCount(10))
  theirs = List.filled(wins, TurnCount(10 + won_by))
    + List.filled(losses, TurnCount(10 - lost_by))
    + [TurnCount(10)]

  lines = conclusion(Policy([[1]]), Results(scores_of([ours, theirs], max_turns: 19))).lines()
  opening = "That goes by flights won. By average turns, as in a league,"
  expected: List<Text> = match lines[0] {
    "Your policy wins!" if losses * lost_by > wins * won_by => [
      "{opening} the shuffled queue is ahead.",
    ]
    "The shuffled queue wins." if wins * won_by > losses * lost_by => [
      "{opening} your policy is ahead.",
    ]
    else => []
  }

  expect lines[1..lines.size - 2].map(line => Text(line)) == expected
}
