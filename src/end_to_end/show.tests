// What `list`, `show` and `show --cabin` print.
import server/scenarios { CommandResult, run_command, write_file }
import ../built_in { BuiltIn }
import ../main { refused, with_tool }

test "list describes each built-in policy" with scenarios {
  expected = """
    free-for-all     everyone at once, just like the opponent
    back-to-front    four zones of rows, starting at the back
    front-to-back    four zones of rows, starting at the door
    outside-in       window seats, then middle seats, then aisle seats
    reverse-pyramid  diagonal bands, from the rear windows to the front aisle
    steffen          one by one from the back, in every other row, windows first

    """

  with_tool(() => {
    expect run_command("list") == CommandResult { stdout: expected }
  })
}

test "show prints a seat map" with scenarios {
  expected = """
    # steffen: one by one from the back, in every other row, windows first
    # The front row is first. The lowest group boards first.
     4 | 10  2
     7 | 13  5
     3 |  9  1

    """

  with_tool(() => {
    expect run_command("show steffen --rows 3 --seats 3") == CommandResult { stdout: expected }
    expect run_command("show stefan")
      == refused("stefan: no such built-in policy (see `boarding list`)")
  })
}

test "an odd number of rows leaves gaps between Steffen's groups" with scenarios {
  expected = """
    # steffen: one by one from the back, in every other row, windows first
    # The front row is first. The lowest group boards first.
     6 | 15  3
    11 | 20  8
     5 | 14  2
    10 | 19  7
     4 | 13  1

    """

  with_tool(() => {
    expect run_command("show steffen --rows 5 --seats 3") == CommandResult { stdout: expected }
  })
}

test "a row's only seat is on the right of the aisle" with scenarios {
  expected = """
    # back-to-front: four zones of rows, starting at the back
    # The front row is first. The lowest group boards first.
    | 4
    | 3
    | 3
    | 2
    | 1
    | 1

    """

  with_tool(() => {
    expect run_command("show back-to-front --rows 6 --seats 1")
      == CommandResult { stdout: expected }
  })
}

test "a built-in policy is shown on a map's cabin" with scenarios {
  seat_map = """
    # first class, then an empty row
      3 . | 3 3
    . . . | . . .

    . 2 2 | 2 2 2  # exit row
    2 2 . | 2 2
    1 1 1 | 1 . 1
    1 1 1 | 1 1 1

    """

  expected = """
    # reverse-pyramid: diagonal bands, from the rear windows to the front aisle
    # Fitted to mine.txt
    # The front row is first. The lowest group boards first.
    4 . | 5 4
    . . . | . . .
    . 4 5 | 5 4 3
    2 3 . | 3 2
    1 2 3 | 3 . 1
    1 2 3 | 3 2 1

    """

  with_tool(() => {
    write_file("mine.txt", seat_map)
    expect run_command("show reverse-pyramid --cabin mine.txt")
      == CommandResult { stdout: expected }
  })
}

test "a cabin from standard input keeps its two aisles, and its seats are padded" with scenarios {
  seat_map = "1|1 .|1\r\n1 . | 1 1 1 | 1 1\r\n\t1 1 | . 1 1 | 1 ."
  expected = """
    # steffen: one by one from the back, in every other row, windows first
    # Fitted to standard input
    # The front row is first. The lowest group boards first.
     4 | 12  . |  2
     7  . | 23 29 21 | 13  5
     3 11 |  . 25 17 |  9  .

    """

  with_tool(() => {
    expect run_command("show steffen --cabin -", input: seat_map)
      == CommandResult { stdout: expected }
  })
}

test "only the groups that are printed set a fitted map's width" with scenarios {
  expected = """
    # steffen: one by one from the back, in every other row, windows first
    # Fitted to maps/small.txt
    # The front row is first. The lowest group boards first.
    4 . . 2
    |
    3 . . 1

    """

  with_tool(() => {
    write_file("maps/small.txt", "500 . . 500\n|\n500 . . 500\n")
    expect run_command("show steffen --cabin maps/small.txt") == CommandResult { stdout: expected }
  })
}

type Mark = taken | empty | bar
type Marks = List<Mark> where 1 <= it.size <= 12
type MarkedRows = List<Marks> where it.size <= 9

fn read_marks(line: Str) -> List<Mark> {
  line.words().map(word => match word {
    "|" => Mark.bar
    "." => Mark.empty
    else => Mark.taken
  })
}

test "a fitted map keeps its cabin, and always ties with its policy in a league" (
  chosen: BuiltIn,
  rows: MarkedRows,
) with scenarios {
  if not rows.any(marks => marks.has(:taken)) { return }

  lines = rows.map(
    marks => marks
      .map(mark => match mark {
        :taken => "0 "
        :empty => ". "
        :bar => "|"
      })
      .join("")
  )

  with_tool(() => {
    write_file("mine", lines.join("\n"))
    shown = run_command("show {chosen.title} --cabin mine").stdout
    expect shown.lines()[3..].map(read_marks) == rows

    write_file("shown", shown)
    report = run_command("league mine shown {chosen.title} -n 20 --seed 1").stdout
    expect report.lines()
      .any(line => line.words().list() == ["shown", chosen.title, "0", "20", "0"])
  })
}

test "showing a policy on a cabin is refused for the first of its faults" with scenarios {
  resized = "--rows and --seats can't be used with --cabin"
  (arguments, message) = each(
    ("stefan --cabin missing.txt --rows 0", "--rows: has to be at least 1 (see --help)"),
    (
      "mine.txt --cabin mine.txt --rows 2",
      "mine.txt: no such built-in policy (see `boarding list`)",
    ),
    ("steffen --cabin missing.txt --seats 4", resized),
    ("steffen --cabin - --rows 166667", resized),
  )
  with_tool(() => {
    write_file("mine.txt", "2 2\n1 1\n")
    expect run_command("show {arguments}") == refused(message)
  })
}
