// A race or a league needs ten flights for a verdict.
import server/scenarios { CommandResult, run_command, write_file }
import ../built_in { BuiltIn }
import ../main { with_tool }

test "a rout in nine flights isn't put down to luck" with scenarios {
  expected = """
    steffen against a shuffled queue
    102 passengers in 17 rows, called in 102 groups
    9 flights, seed 1

    Turns  your policy                   shuffled queue
       12  ████████████████████████████
       13
       14
       15
       16
       17
       18                                ██████▏
       19
       20                                ██████▏
       21                                █████████▎
       22                                ███
       23                                ███

    Turns to board  average  std dev  best  median  95% within  worst
    your policy       12.00     0.00    12      12          12     12
    shuffled queue    20.44     1.57    18      21          23     23

    Boarded first   flights   share
    your policy           9  100.0%
    tie                   0    0.0%
    shuffled queue        0    0.0%

    Too few flights to call: a verdict needs at least 10.
    On average, your policy takes 58.7% of the shuffled queue's time.
    A perfect policy would board this cabin in 6 turns.

    """

  with_tool(() => {
    expect run_command("race steffen -n 9 --seed 1") == CommandResult { stdout: expected }
  })
}

test "ten flights are enough for a winner" with scenarios {
  expected = """
    steffen against a shuffled queue
    102 passengers in 17 rows, called in 102 groups
    10 flights, seed 1

    Turns  your policy                   shuffled queue
       12  ████████████████████████████
       13
       14
       15
       16
       17
       18                                █████▌
       19
       20                                █████▌
       21                                ████████▍
       22                                ██▊
       23                                ██▊
       24                                ██▊

    Turns to board  average  std dev  best  median  95% within  worst
    your policy       12.00     0.00    12      12          12     12
    shuffled queue    20.80     1.83    18      21          24     24

    Boarded first   flights   share
    your policy          10  100.0%
    tie                   0    0.0%
    shuffled queue        0    0.0%

    Your policy wins!
    On average, your policy takes 57.7% of the shuffled queue's time.
    A perfect policy would board this cabin in 6 turns.

    """

  with_tool(() => {
    expect run_command("race steffen -n 10 --seed 1") == CommandResult { stdout: expected }
  })
}

test "nine wins out of nine are too few to call" with scenarios {
  expected = """
    League of 2 policies and a shuffled queue
    6 passengers in 6 rows
    9 flights, seed 2

    Place  entrant         groups  average  std dev  best  median  95% within  worst
        1  fast.txt             6     1.00     0.00     1       1           1      1
        2  slow.txt             6     2.00     0.00     2       2           2      2
        3  shuffled queue       1     3.44     0.50     3       3           4      4

    Head to head  against         wins  ties  losses
    fast.txt      slow.txt           9     0       0
    fast.txt      shuffled queue     9     0       0
    slow.txt      shuffled queue     9     0       0

    Too few flights to call: a verdict needs at least 10.
    A perfect policy would board this cabin in 1 turn.

    """

  with_tool(() => {
    write_file("slow.txt", "5\n6\n4\n3\n2\n1\n")
    write_file("fast.txt", "6\n5\n4\n3\n2\n1\n")
    expect run_command("league slow.txt fast.txt -n 9 --seed 2")
      == CommandResult { stdout: expected }
  })
}

type FewFlights = Int where 1 <= it <= 20
type FewRows = Int where 1 <= it <= 8

test "a contest is too few to call exactly if it has under ten flights" (
  chosen: BuiltIn,
  rows: FewRows,
  flights: FewFlights,
  seed: u64,
) with scenarios {
  rival = if chosen == :front_to_back { "steffen" } else { "front-to-back" }
  contest = each("race {chosen.title}", "league {chosen.title} {rival}")
  with_tool(() => {
    lines = run_command("{contest} --rows {rows} -n {flights} --seed {seed}").stdout.lines()
    openings: List<Text> = ["Too ", "Winner: ", "Your policy wins", "The shuffled queue wins"]
    verdicts = lines.filter(line => openings.any(opening => line.starts_with(opening)))
    expect verdicts.size == 1
    expect (verdicts[0] == "Too few flights to call: a verdict needs at least 10.")
      == (flights < 10)
  })
}
