// These tests run the real main on a simulated machine.
import server/scenarios { CommandResult, run_command, start_command, write_file }

pub const two_zones = "2 2 | 2 2\n2 2 | 2 2\n1 1 | 1 1\n1 1 | 1 .\n"

// Starts a machine whose only file is zones.txt.
pub fn with_tool(scene: fn()) {
  scenarios.run(main, autostart: false, files: [("zones.txt", two_zones)], scene)
}

pub fn refused(message: Str) -> CommandResult {
  CommandResult { exit_code: 2, stderr: "boarding: {message}\n" }
}

test "only a built-in policy's cabin can be resized" with scenarios {
  with_tool(() => {
    expect run_command("race outside-in --rows 3 --seats 4 -n 2").stdout.lines()[1]
      == "12 passengers in 3 rows, called in 2 groups"
    expect run_command("race zones.txt {each("--rows", "--seats")} 3")
      == refused("--rows and --seats are only for built-in policies")
  })
}

test "a built-in cabin of over a million passengers is refused" with scenarios {
  command = each("race outside-in -n 1", "show steffen", "league steffen outside-in -n 1")
  shape = each(
    "--rows 166667",
    "--seats 58824",
    "--rows 101 --seats 9901",
    "--rows 1000000000000",
    "--rows 4294967296 --seats 4294967296",
    "--rows 9223372036854775807 --seats 9223372036854775807",
    "--rows 9223372036854775808",
    "--rows 1 --seats 1{"0".repeat(100)}",
  )
  with_tool(() => {
    expect run_command("{command} {shape}")
      == refused("a cabin can have at most 1,000,000 passengers")
  })
}

test "show prints a seat map" with scenarios {
  expected = """
    # steffen: one by one from the back, in every other row, windows first
    # The front row is first. The lowest group boards first.
     4 | 10  2
     7 | 13  5
     3 |  9  1

    """

  with_tool(() => {
    expect run_command("show steffen --rows 3 --seats 3") == CommandResult { stdout: expected }
    expect run_command("show stefan")
      == refused("stefan: no such built-in policy (see `boarding list`)")
  })
}

test "a command line that can't be used" with scenarios {
  arguments = each(
    "",
    "race",
    "race zones.txt -n 0",
    "race zones.txt --seed -1",
    "race steffen --rows 0",
    "race steffen --seats 0",
  )
  with_tool(() => {
    result = run_command(arguments)
    expect (result.exit_code, result.stdout) == (2, "")
  })
}

test "help is printed as plain lines" with scenarios {
  expected = """
    usage: boarding list
    list the built-in policies
      -h, --help

    """

  with_tool(() => {
    expect run_command(each("list --help", "help list")) == CommandResult { stdout: expected }
  })
}

test "a number of rows or seats that can't be used" with scenarios {
  option = each("--rows", "--seats")
  with_tool(() => {
    expect run_command("show steffen {option} 1e3")
      == refused("{option} has to be an integer (see --help)")
    expect run_command("show steffen {option} {each("0", "-1", "-99999999999999999999")}")
      == refused("{option}: has to be at least 1 (see --help)")
  })
}

test "a reader that goes away ends the tool with 141" with scenarios {
  with_tool(() => {
    process = start_command("race zones.txt -n 1")
    process.close_output()
    expect process.wait_for_exit(1m) == 141
  })
}

test "a league of built-in policies" with scenarios {
  expected = """
    League of 3 policies and a shuffled queue
    102 passengers in 17 rows
    75 flights, seed 1

    Place  entrant          groups  average  std dev  best  median  95% within  worst
        1  reverse-pyramid       6    11.48     0.96     9      12          13     13
        2  steffen             102    12.00     0.00    12      12          12     12
        3  back-to-front         4    12.60     1.24    10      12          15     16
        4  shuffled queue        1    20.76     1.99    17      21          24     26

    Head to head     against         wins  ties  losses
    reverse-pyramid  steffen           37    27      11
    reverse-pyramid  back-to-front     46    20       9
    reverse-pyramid  shuffled queue    75     0       0
    steffen          back-to-front     37    26      12
    steffen          shuffled queue    75     0       0
    back-to-front    shuffled queue    75     0       0

    Winner: reverse-pyramid
    A perfect policy would board this cabin in 6 turns.

    """

  with_tool(() => {
    expect run_command("league back-to-front steffen reverse-pyramid -n 75 --seed 1")
      == CommandResult { stdout: expected }
  })
}

test "built-in policies are fitted to a map that's typed after them" with scenarios {
  expected = """
    League of 4 policies and a shuffled queue
    23 passengers in 6 rows
    Built-in policies fitted to standard input
    25 flights, seed 7

    Place  entrant          groups  average  std dev  best  median  95% within  worst
        1  reverse-pyramid       5     7.12     0.52     6       7           8      8
        2  standard input        3     7.28     0.92     6       7           9      9
        3  steffen              23     8.00     0.00     8       8           8      8
        4  outside-in            3     9.44     0.90     7       9          11     11
        5  shuffled queue        1    10.08     1.29     8      10          12     13

    Head to head     against         wins  ties  losses
    reverse-pyramid  standard input     9     8       8
    reverse-pyramid  steffen           20     5       0
    reverse-pyramid  outside-in        24     1       0
    reverse-pyramid  shuffled queue    24     1       0
    standard input   steffen           14     9       2
    standard input   outside-in        22     3       0
    standard input   shuffled queue    23     2       0
    steffen          outside-in        23     1       1
    steffen          shuffled queue    23     2       0
    outside-in       shuffled queue    12     5       8

    Too close to call between reverse-pyramid and standard input.
    A perfect policy would board this cabin in 6 turns.

    """

  seat_map = """
    # first class, then an empty row
      3 . | 3 3
    . . . | . . .
    . 2 2 | 2 2 2
    2 2 . | 2 2
    1 1 1 | 1 . 1
    1 1 1 | 1 1 1

    """

  with_tool(() => {
    expect run_command(
      "league outside-in - steffen reverse-pyramid -n 25 --seed 7",
      input: seat_map,
    ) == CommandResult { stdout: expected }
  })
}

test "a league names the map that its built-in policies were fitted to" with scenarios {
  expected = """
    League of 3 policies and a shuffled queue
    4 passengers in 2 rows
    Built-in policies fitted to c.txt
    21 flights, seed 1

    Place  entrant         groups  average  std dev  best  median  95% within  worst
        1  outside-in           2     2.76     0.43     2       3           3      3
        2  shuffled queue       1     2.95     0.72     2       3           4      4
        3  c.txt                2     4.00     0.00     4       4           4      4
        3  a.txt                2     4.00     0.00     4       4           4      4

    Head to head    against         wins  ties  losses
    outside-in      shuffled queue     8     7       6
    outside-in      c.txt             21     0       0
    outside-in      a.txt             21     0       0
    shuffled queue  c.txt             16     5       0
    shuffled queue  a.txt             16     5       0
    c.txt           a.txt              0    21       0

    Too close to call between outside-in and shuffled queue.
    A perfect policy would board this cabin in 2 turns.

    """

  with_tool(() => {
    write_file("a.txt", "1 . . 1\n2 . . 2\n")
    write_file("c.txt", "1 1 . .\n2 2 . .\n")
    expect run_command("league outside-in c.txt a.txt -n 21 --seed 1")
      == CommandResult { stdout: expected }
  })
}

// `map_name` is how the standings show a map, and is none for a built-in policy.
table Entrant | typed: Str    | map_name: Str? {
  steffen     | "steffen"     | none
  outside_in  | "outside-in"  | none
  file        | "zones.txt"   | "zones.txt"
  piped       | "-"           | "standard input"
  odd_name    | "a\u{1b}.txt" | "a\u{fffd}.txt"
}

test "a heading names the first map, exactly if a league has a built-in policy too" (
  drawn: List<Entrant>,
) with scenarios {
  entrants = Set.of(drawn).keys()
  if entrants.size < 2 { return }

  maps = entrants.filter_map(entrant => entrant.map_name.map(name => Text(name)))
  fitted = if 0 < maps.size < entrants.size {
    "Built-in policies fitted to {maps[0]}\n"
  } else {
    ""
  }

  with_tool(() => {
    write_file(Entrant.odd_name.typed, two_zones)
    names = entrants.map(entrant => Text(entrant.typed)).join(" ")
    report = run_command("league {names} -n 1 --seed 1", input: two_zones).stdout
    expect report.contains(" rows\n{fitted}1 flight, seed 1\n\n")
  })
}

test "two maps that call the same groups share a place, and always tie" with scenarios {
  expected = """
    League of 3 policies and a shuffled queue
    7 passengers in 3 rows
    Built-in policies fitted to b.txt
    21 flights, seed 3

    Place  entrant         groups  average  std dev  best  median  95% within  worst
        1  b.txt                2     3.19     0.39     3       3           4      4
        1  a.txt                2     3.19     0.39     3       3           4      4
        3  shuffled queue       1     3.86     0.64     3       4           5      5
        4  front-to-back        3     7.00     0.00     7       7           7      7

    Head to head    against         wins  ties  losses
    b.txt           a.txt              0    21       0
    b.txt           shuffled queue    14     5       2
    b.txt           front-to-back     21     0       0
    a.txt           shuffled queue    14     5       2
    a.txt           front-to-back     21     0       0
    shuffled queue  front-to-back     21     0       0

    Too close to call between b.txt and a.txt.
    A perfect policy would board this cabin in 3 turns.

    """

  with_tool(() => {
    write_file("a.txt", "2 2 .\n2 1 1\n1 1\n")
    write_file("b.txt", ". 90 | 90\n0 0 | 90\n0 | 0\n")
    expect run_command("league b.txt front-to-back a.txt -n 21 --seed 3")
      == CommandResult { stdout: expected }
  })
}

test "a map with an extra empty row isn't the same cabin" with scenarios {
  with_tool(() => {
    write_file("a.txt", "2 2\n1 1\n")
    write_file("b.txt", "# one row more\n1 . 1\n\n2 2\n. .\n")
    expect run_command("league a.txt steffen b.txt")
      == refused("b.txt: not the same cabin as a.txt: row 3 differs")
  })
}

test "standard input can't enter twice" with scenarios {
  with_tool(() => {
    expect run_command("league - steffen -", input: "x\n")
      == refused("standard input: entered twice")
  })
}

test "a league needs a second policy" with scenarios {
  with_tool(() => {
    expect run_command("league steffen") == refused("a league takes 2 to 16 policies")
  })
}

test "a league takes sixteen policies, and not none or seventeen" with scenarios {
  names = List.filled_by(16, copies => "{"./".repeat(copies)}zones.txt").join(" ")
  with_tool(() => {
    report = run_command("league {names} -n 3").stdout
    expect report.starts_with("League of 16 policies") and report.lines().size == 10 + 17 + 136
    expect run_command(each("league", "league {names} steffen", "league {names} zones.txt"))
      == refused("a league takes 2 to 16 policies")
  })
}

// Each of these also has a fault that comes later, or a second one of its own kind.
test "a league is refused for the first of its faults" with scenarios {
  (arguments, message) = each(
    ("absent", "a league takes 2 to 16 policies"),
    ("absent steffen steffen absent", "steffen: entered twice"),
    ("steffen steffen --rows 166667", "steffen: entered twice"),
    ("zones.txt short - absent --rows 3", "standard input: the seat map has no passengers"),
    (
      "steffen absent - --rows 166667",
      "absent: no such file or built-in policy (see `boarding list`)",
    ),
    ("zones.txt short --seats 4", "--rows and --seats are only for built-in policies"),
    ("steffen zones.txt --rows 166667", "--rows and --seats are only for built-in policies"),
    (
      "steffen zones.txt ./zones.txt short narrow",
      "short: not the same cabin as zones.txt: row 2 differs",
    ),
  )
  with_tool(() => {
    write_file("short", "1 1 1 1\n")
    write_file("narrow", "1\n")
    expect run_command("league {arguments}") == refused(message)
  })
}

test "the row that differs is written without commas" with scenarios {
  with_tool(() => {
    write_file("long", "1\n".repeat(1200))
    expect run_command("league - long", input: "1\n".repeat(1201))
      == refused("long: not the same cabin as standard input: row 1201 differs")
  })
}

test "the seed that's printed repeats the league" with scenarios {
  with_tool(() => {
    first = run_command("league zones.txt outside-in -n 50")
    (_, some(rest)) = first.stdout.cut_text("seed ") else panic("no seed was printed")
    expect run_command("league zones.txt outside-in -n 50 --seed {rest.lines()[0]}") == first
    expect run_command("league zones.txt outside-in -n 50") != first
  })
}

test "a built-in policy is shown on a map's cabin" with scenarios {
  seat_map = """
    # first class, then an empty row
      3 . | 3 3
    . . . | . . .

    . 2 2 | 2 2 2  # exit row
    2 2 . | 2 2
    1 1 1 | 1 . 1
    1 1 1 | 1 1 1

    """

  expected = """
    # reverse-pyramid: diagonal bands, from the rear windows to the front aisle
    # Fitted to mine.txt
    # The front row is first. The lowest group boards first.
    4 . | 5 4
    . . . | . . .
    . 4 5 | 5 4 3
    2 3 . | 3 2
    1 2 3 | 3 . 1
    1 2 3 | 3 2 1

    """

  with_tool(() => {
    write_file("mine.txt", seat_map)
    expect run_command("show reverse-pyramid --cabin mine.txt")
      == CommandResult { stdout: expected }
  })
}

test "a cabin from standard input keeps its two aisles, and its seats are padded" with scenarios {
  seat_map = "1|1 .|1\r\n1 . | 1 1 1 | 1 1\r\n\t1 1 | . 1 1 | 1 ."
  expected = """
    # steffen: one by one from the back, in every other row, windows first
    # Fitted to standard input
    # The front row is first. The lowest group boards first.
     4 | 12  . |  2
     7  . | 23 29 21 | 13  5
     3 11 |  . 25 17 |  9  .

    """

  with_tool(() => {
    expect run_command("show steffen --cabin -", input: seat_map)
      == CommandResult { stdout: expected }
  })
}

test "only the groups that are printed set a fitted map's width" with scenarios {
  expected = """
    # steffen: one by one from the back, in every other row, windows first
    # Fitted to maps/small.txt
    # The front row is first. The lowest group boards first.
    4 . . 2
    |
    3 . . 1

    """

  with_tool(() => {
    write_file("maps/small.txt", "500 . . 500\n|\n500 . . 500\n")
    expect run_command("show steffen --cabin maps/small.txt") == CommandResult { stdout: expected }
  })
}

test "showing a policy on a cabin is refused for the first of its faults" with scenarios {
  resized = "--rows and --seats can't be used with --cabin"
  (arguments, message) = each(
    ("stefan --cabin missing.txt --rows 0", "--rows: has to be at least 1 (see --help)"),
    (
      "mine.txt --cabin mine.txt --rows 2",
      "mine.txt: no such built-in policy (see `boarding list`)",
    ),
    ("steffen --cabin missing.txt --seats 4", resized),
    ("steffen --cabin - --rows 166667", resized),
  )
  with_tool(() => {
    write_file("mine.txt", "2 2\n1 1\n")
    expect run_command("show {arguments}") == refused(message)
  })
}

test "only show takes a cabin" with scenarios {
  with_tool(() => {
    expect run_command(each("--help", "show --help")).stdout.contains("--cabin MAP")
    expect run_command("{each("race steffen", "league steffen outside-in")} --cabin zones.txt")
      == refused("unknown option --cabin (see --help)")
  })
}

type Mark = taken | empty | bar
type Marks = List<Mark> where 1 <= it.size <= 12
type MarkedRows = List<Marks> where it.size <= 9

fn read_marks(line: Str) -> List<Mark> {
  line.words().map(word => match word {
    "|" => Mark.bar
    "." => Mark.empty
    else => Mark.taken
  })
}

test "a fitted map keeps its cabin, and always ties with its policy in a league" (
  chosen: BuiltIn,
  rows: MarkedRows,
) with scenarios {
  if not rows.any(marks => marks.has(:taken)) { return }

  lines = rows.map(
    marks => marks
      .map(mark => match mark {
        :taken => "0 "
        :empty => ". "
        :bar => "|"
      })
      .join("")
  )

  with_tool(() => {
    write_file("mine", lines.join("\n"))
    shown = run_command("show {chosen.title} --cabin mine").stdout
    expect shown.lines()[3..].map(read_marks) == rows

    write_file("shown", shown)
    report = run_command("league mine shown {chosen.title} -n 20 --seed 1").stdout
    expect report.lines()
      .any(line => line.words().list() == ["shown", chosen.title, "0", "20", "0"])
  })
}

test "list describes each built-in policy" with scenarios {
  expected = """
    free-for-all     everyone at once, just like the opponent
    back-to-front    four zones of rows, starting at the back
    front-to-back    four zones of rows, starting at the door
    outside-in       window seats, then middle seats, then aisle seats
    reverse-pyramid  diagonal bands, from the rear windows to the front aisle
    steffen          one by one from the back, in every other row, windows first

    """

  with_tool(() => {
    expect run_command("list") == CommandResult { stdout: expected }
  })
}

test "an odd number of rows leaves gaps between Steffen's groups" with scenarios {
  expected = """
    # steffen: one by one from the back, in every other row, windows first
    # The front row is first. The lowest group boards first.
     6 | 15  3
    11 | 20  8
     5 | 14  2
    10 | 19  7
     4 | 13  1

    """

  with_tool(() => {
    expect run_command("show steffen --rows 5 --seats 3") == CommandResult { stdout: expected }
  })
}

test "a row's only seat is on the right of the aisle" with scenarios {
  expected = """
    # back-to-front: four zones of rows, starting at the back
    # The front row is first. The lowest group boards first.
    | 4
    | 3
    | 3
    | 2
    | 1
    | 1

    """

  with_tool(() => {
    expect run_command("show back-to-front --rows 6 --seats 1")
      == CommandResult { stdout: expected }
  })
}

test "the shuffled queue can win a league of maps" with scenarios {
  expected = """
    League of 2 policies and a shuffled queue
    12 passengers in 3 rows
    37 flights, seed 4

    Place  entrant         groups  average  std dev  best  median  95% within  worst
        1  shuffled queue       1     6.54     0.89     5       6           8      8
        2  b.txt                2     9.46     0.79     8       9          11     11
        3  a.txt                3    12.00     0.00    12      12          12     12

    Head to head    against  wins  ties  losses
    shuffled queue  b.txt      35     2       0
    shuffled queue  a.txt      37     0       0
    b.txt           a.txt      37     0       0

    Winner: shuffled queue
    A perfect policy would board this cabin in 4 turns.

    """

  with_tool(() => {
    write_file("a.txt", "1 1 | 1 1\n2 2 | 2 2\n3 3 | 3 3\n")
    write_file("b.txt", "1 1 | 1 1\n1 1 | 1 1\n2 2 | 2 2\n")
    expect run_command("league a.txt b.txt -n 37 --seed 4") == CommandResult { stdout: expected }
  })
}

test "free-for-all draws its own shuffle, so it needn't tie with the shuffled queue"
    with scenarios {
  expected = """
    League of 3 policies and a shuffled queue
    15 passengers in 5 rows
    71 flights, seed 6

    Place  entrant          groups  average  std dev  best  median  95% within  worst
        1  reverse-pyramid       5     4.06     0.55     3       4           5      5
        2  outside-in            2     6.27     0.96     5       6           8      9
        3  free-for-all          1     6.69     1.18     4       7           9     10
        4  shuffled queue        1     6.73     1.10     5       7           9     10

    Head to head     against         wins  ties  losses
    reverse-pyramid  outside-in        70     1       0
    reverse-pyramid  free-for-all      69     2       0
    reverse-pyramid  shuffled queue    69     2       0
    outside-in       free-for-all      36    21      14
    outside-in       shuffled queue    34    20      17
    free-for-all     shuffled queue    24    20      27

    Winner: reverse-pyramid
    A perfect policy would board this cabin in 3 turns.

    """

  with_tool(() => {
    expect run_command(
      "league outside-in reverse-pyramid free-for-all --rows 5 --seats 3 -n 71 --seed 6"
    ) == CommandResult { stdout: expected }
  })
}

test "resizing a map is refused before a cabin that's too large, or that differs" with scenarios {
  with_tool(() => {
    write_file("a.txt", "1 1 | 1 1\n2 2 | 2 2\n3 3 | 3 3\n")
    write_file("short.txt", "1 1\n")
    expect run_command("league steffen a.txt short.txt --rows 166667")
      == refused("--rows and --seats are only for built-in policies")
  })
}
