// What `race` prints.
import server/scenarios { CommandResult, run_command }
import ../main { with_tool }

// Everyone is in one row, so every queue takes three turns.
test "a contest with no luck in it" with scenarios {
  expected = """
    standard input against a shuffled queue
    3 passengers in 1 row, called in 2 groups
    1,200 flights, seed 18446744073709551615

    Turns  your policy                   shuffled queue
        3  ████████████████████████████  ████████████████████████████

    Turns to board  average  std dev  best  median  95% within  worst
    your policy        3.00     0.00     3       3           3      3
    shuffled queue     3.00     0.00     3       3           3      3

    Boarded first   flights   share
    your policy           0    0.0%
    tie               1,200  100.0%
    shuffled queue        0    0.0%

    Too close to call: luck could explain the difference in wins.
    On average, your policy takes 100.0% of the shuffled queue's time.
    A perfect policy would board this cabin in 3 turns.

    """

  with_tool(() => {
    expect run_command("race - -n 1200 --seed 18446744073709551615", input: "1 | 2 2")
      == CommandResult { stdout: expected }
  })
}

// From the back, a row at a time, every flight takes two turns. From the front it takes eight. With
// one seed, both meet the same shuffled queues.
test "each side's results are shown under its own name" with scenarios {
  (title, expected) = each(
    (
      "back-to-front",
      """
        your policy        2.00     0.00     2       2           2      2
        shuffled queue     4.38     0.81     3       4           6      7

        Boarded first   flights   share
        your policy         200  100.0%
        tie                   0    0.0%
        shuffled queue        0    0.0%

        Your policy wins!
        On average, your policy takes 45.7% of the shuffled queue's time.
        """,
    ),
    (
      "front-to-back",
      """
        your policy        8.00     0.00     8       8           8      8
        shuffled queue     4.38     0.81     3       4           6      7

        Boarded first   flights   share
        your policy           0    0.0%
        tie                   0    0.0%
        shuffled queue      200  100.0%

        The shuffled queue wins.
        On average, your policy takes 182.6% of the shuffled queue's time.
        """,
    ),
  )
  with_tool(() => {
    expect run_command("race {title} --rows 4 --seats 2 -n 200 --seed 1").stdout.contains(expected)
  })
}

test "a wide range of times is drawn two turns to a line" with scenarios {
  expected = """
    front-to-back against a shuffled queue
    72 passengers in 4 rows, called in 4 groups
    37 flights, seed 3

    Turns  your policy                   shuffled queue
    22-23                                ███▊
    24-25                                ███
    26-27                                ██████████▌
    28-29                                ███████▌
    30-31                                ▊
    32-33                                █▌
    34-35                                ▊
    36-37
    38-39
    40-41
    42-43
    44-45
    46-47
    48-49
    50-51
    52-53
    54-55
    56-57
    58-59
    60-61
    62-63
    64-65
    66-67
    68-69
    70-71
       72  ████████████████████████████

    Turns to board  average  std dev  best  median  95% within  worst
    your policy       72.00     0.00    72      72          72     72
    shuffled queue    26.84     2.76    22      27          33     34

    Boarded first   flights   share
    your policy           0    0.0%
    tie                   0    0.0%
    shuffled queue       37  100.0%

    The shuffled queue wins.
    On average, your policy takes 268.3% of the shuffled queue's time.
    A perfect policy would board this cabin in 18 turns.

    """

  with_tool(() => {
    expect run_command("race front-to-back --rows 4 --seats 18 -n 37 --seed 3")
      == CommandResult { stdout: expected }
  })
}

test "each policy that's listed can race" with scenarios {
  with_tool(() => {
    listed = run_command("list").stdout
    expect listed.lines().size == 6
    for line in listed.lines() {
      (title, _) = line.cut(' ')
      expect run_command("race {title} -n 2").stdout
        .starts_with("{title} against a shuffled queue\n102 passengers in 17 rows")
    }
  })
}

test "the seed that's printed repeats the contest" with scenarios {
  with_tool(() => {
    first = run_command("race zones.txt -n 50")
    (_, some(rest)) = first.stdout.cut_text("seed ") else panic("no seed was printed")
    expect run_command("race zones.txt -n 50 --seed {rest.lines()[0]}") == first
    expect run_command("race zones.txt -n 50") != first
  })
}
