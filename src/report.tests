test "a share is never rounded to none or all" {
  expect [0, 1, 333_333, 999_999, 1_000_000].map(part => percent(part, 1_000_000))
    == ["0.0%", "<0.1%", "33.3%", ">99.9%", "100.0%"]
}

test "a winner needs a lead that luck can't explain" {
  expect verdict(0, 0) == :too_close
  expect verdict(9, 0) == :too_close
  expect verdict(10, 0) == :policy_wins
  expect verdict(0, 10) == :shuffled_wins
  expect verdict(501_500, 498_500) == :too_close
  expect verdict(501_501, 498_499) == :policy_wins
  expect verdict(0, Int.max_value()) == :shuffled_wins
}

test "a file's name can't send commands to the terminal" {
  expect heading("a\u{1b}[2J\n", Policy([[1]]), 5, 1)
    == "a\u{fffd}[2J\u{fffd} against a shuffled queue\n"
      + "1 passenger in 1 row, called in 1 group\n1 flight, seed 5\n"
}
