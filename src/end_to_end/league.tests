// What `league` prints.
import server/scenarios { CommandResult, run_command, write_file }
import ../main { two_zones, with_tool }

test "a league of built-in policies" with scenarios {
  expected = """
    League of 3 policies and a shuffled queue
    102 passengers in 17 rows
    75 flights, seed 1

    Place  entrant          groups  average  std dev  best  median  95% within  worst
        1  reverse-pyramid       6    11.48     0.96     9      12          13     13
        2  steffen             102    12.00     0.00    12      12          12     12
        3  back-to-front         4    12.60     1.24    10      12          15     16
        4  shuffled queue        1    20.76     1.99    17      21          24     26

    Head to head     against         wins  ties  losses
    reverse-pyramid  steffen           37    27      11
    reverse-pyramid  back-to-front     46    20       9
    reverse-pyramid  shuffled queue    75     0       0
    steffen          back-to-front     37    26      12
    steffen          shuffled queue    75     0       0
    back-to-front    shuffled queue    75     0       0

    Winner: reverse-pyramid
    A perfect policy would board this cabin in 6 turns.

    """

  with_tool(() => {
    expect run_command("league back-to-front steffen reverse-pyramid -n 75 --seed 1")
      == CommandResult { stdout: expected }
  })
}

test "free-for-all draws its own shuffle, so it needn't tie with the shuffled queue"
    with scenarios {
  expected = """
    League of 3 policies and a shuffled queue
    15 passengers in 5 rows
    71 flights, seed 6

    Place  entrant          groups  average  std dev  best  median  95% within  worst
        1  reverse-pyramid       5     4.06     0.55     3       4           5      5
        2  outside-in            2     6.27     0.96     5       6           8      9
        3  free-for-all          1     6.69     1.18     4       7           9     10
        4  shuffled queue        1     6.73     1.10     5       7           9     10

    Head to head     against         wins  ties  losses
    reverse-pyramid  outside-in        70     1       0
    reverse-pyramid  free-for-all      69     2       0
    reverse-pyramid  shuffled queue    69     2       0
    outside-in       free-for-all      36    21      14
    outside-in       shuffled queue    34    20      17
    free-for-all     shuffled queue    24    20      27

    Winner: reverse-pyramid
    A perfect policy would board this cabin in 3 turns.

    """

  with_tool(() => {
    expect run_command(
      "league outside-in reverse-pyramid free-for-all --rows 5 --seats 3 -n 71 --seed 6"
    ) == CommandResult { stdout: expected }
  })
}

test "the shuffled queue can win a league of maps" with scenarios {
  expected = """
    League of 2 policies and a shuffled queue
    12 passengers in 3 rows
    37 flights, seed 4

    Place  entrant         groups  average  std dev  best  median  95% within  worst
        1  shuffled queue       1     6.54     0.89     5       6           8      8
        2  b.txt                2     9.46     0.79     8       9          11     11
        3  a.txt                3    12.00     0.00    12      12          12     12

    Head to head    against  wins  ties  losses
    shuffled queue  b.txt      35     2       0
    shuffled queue  a.txt      37     0       0
    b.txt           a.txt      37     0       0

    Winner: shuffled queue
    A perfect policy would board this cabin in 4 turns.

    """

  with_tool(() => {
    write_file("a.txt", "1 1 | 1 1\n2 2 | 2 2\n3 3 | 3 3\n")
    write_file("b.txt", "1 1 | 1 1\n1 1 | 1 1\n2 2 | 2 2\n")
    expect run_command("league a.txt b.txt -n 37 --seed 4") == CommandResult { stdout: expected }
  })
}

test "two maps that call the same groups share a place, and always tie" with scenarios {
  expected = """
    League of 3 policies and a shuffled queue
    7 passengers in 3 rows
    Built-in policies fitted to b.txt
    21 flights, seed 3

    Place  entrant         groups  average  std dev  best  median  95% within  worst
        1  b.txt                2     3.19     0.39     3       3           4      4
        1  a.txt                2     3.19     0.39     3       3           4      4
        3  shuffled queue       1     3.86     0.64     3       4           5      5
        4  front-to-back        3     7.00     0.00     7       7           7      7

    Head to head    against         wins  ties  losses
    b.txt           a.txt              0    21       0
    b.txt           shuffled queue    14     5       2
    b.txt           front-to-back     21     0       0
    a.txt           shuffled queue    14     5       2
    a.txt           front-to-back     21     0       0
    shuffled queue  front-to-back     21     0       0

    Too close to call between b.txt and a.txt.
    A perfect policy would board this cabin in 3 turns.

    """

  with_tool(() => {
    write_file("a.txt", "2 2 .\n2 1 1\n1 1\n")
    write_file("b.txt", ". 90 | 90\n0 0 | 90\n0 | 0\n")
    expect run_command("league b.txt front-to-back a.txt -n 21 --seed 3")
      == CommandResult { stdout: expected }
  })
}

test "the seed that's printed repeats the league" with scenarios {
  with_tool(() => {
    first = run_command("league zones.txt outside-in -n 50")
    (_, some(rest)) = first.stdout.cut_text("seed ") else panic("no seed was printed")
    expect run_command("league zones.txt outside-in -n 50 --seed {rest.lines()[0]}") == first
    expect run_command("league zones.txt outside-in -n 50") != first
  })
}

test "built-in policies are fitted to a map that's typed after them" with scenarios {
  expected = """
    League of 4 policies and a shuffled queue
    23 passengers in 6 rows
    Built-in policies fitted to standard input
    25 flights, seed 7

    Place  entrant          groups  average  std dev  best  median  95% within  worst
        1  reverse-pyramid       5     7.12     0.52     6       7           8      8
        2  standard input        3     7.28     0.92     6       7           9      9
        3  steffen              23     8.00     0.00     8       8           8      8
        4  outside-in            3     9.44     0.90     7       9          11     11
        5  shuffled queue        1    10.08     1.29     8      10          12     13

    Head to head     against         wins  ties  losses
    reverse-pyramid  standard input     9     8       8
    reverse-pyramid  steffen           20     5       0
    reverse-pyramid  outside-in        24     1       0
    reverse-pyramid  shuffled queue    24     1       0
    standard input   steffen           14     9       2
    standard input   outside-in        22     3       0
    standard input   shuffled queue    23     2       0
    steffen          outside-in        23     1       1
    steffen          shuffled queue    23     2       0
    outside-in       shuffled queue    12     5       8

    Too close to call between reverse-pyramid and standard input.
    A perfect policy would board this cabin in 6 turns.

    """

  seat_map = """
    # first class, then an empty row
      3 . | 3 3
    . . . | . . .
    . 2 2 | 2 2 2
    2 2 . | 2 2
    1 1 1 | 1 . 1
    1 1 1 | 1 1 1

    """

  with_tool(() => {
    expect run_command(
      "league outside-in - steffen reverse-pyramid -n 25 --seed 7",
      input: seat_map,
    ) == CommandResult { stdout: expected }
  })
}

test "a league names the map that its built-in policies were fitted to" with scenarios {
  expected = """
    League of 3 policies and a shuffled queue
    4 passengers in 2 rows
    Built-in policies fitted to c.txt
    21 flights, seed 1

    Place  entrant         groups  average  std dev  best  median  95% within  worst
        1  outside-in           2     2.76     0.43     2       3           3      3
        2  shuffled queue       1     2.95     0.72     2       3           4      4
        3  c.txt                2     4.00     0.00     4       4           4      4
        3  a.txt                2     4.00     0.00     4       4           4      4

    Head to head    against         wins  ties  losses
    outside-in      shuffled queue     8     7       6
    outside-in      c.txt             21     0       0
    outside-in      a.txt             21     0       0
    shuffled queue  c.txt             16     5       0
    shuffled queue  a.txt             16     5       0
    c.txt           a.txt              0    21       0

    Too close to call between outside-in and shuffled queue.
    A perfect policy would board this cabin in 2 turns.

    """

  with_tool(() => {
    write_file("a.txt", "1 . . 1\n2 . . 2\n")
    write_file("c.txt", "1 1 . .\n2 2 . .\n")
    expect run_command("league outside-in c.txt a.txt -n 21 --seed 1")
      == CommandResult { stdout: expected }
  })
}

// `map_name` is how the standings show a map, and is none for a built-in policy.
table Entrant | typed: Str    | map_name: Str? {
  steffen     | "steffen"     | none
  outside_in  | "outside-in"  | none
  file        | "zones.txt"   | "zones.txt"
  piped       | "-"           | "standard input"
  odd_name    | "a\u{1b}.txt" | "a\u{fffd}.txt"
}

test "a heading names the first map, exactly if a league has a built-in policy too" (
  drawn: List<Entrant>,
) with scenarios {
  entrants = Set.of(drawn).keys()
  if entrants.size < 2 { return }

  maps = entrants.filter_map(entrant => entrant.map_name.map(name => Text(name)))
  fitted = if 0 < maps.size < entrants.size {
    "Built-in policies fitted to {maps[0]}\n"
  } else {
    ""
  }

  with_tool(() => {
    write_file(Entrant.odd_name.typed, two_zones)
    names = entrants.map(entrant => Text(entrant.typed)).join(" ")
    report = run_command("league {names} -n 1 --seed 1", input: two_zones).stdout
    expect report.contains(" rows\n{fitted}1 flight, seed 1\n\n")
  })
}
