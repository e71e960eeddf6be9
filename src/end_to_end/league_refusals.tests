// Which leagues are refused, and for which of their faults.
import server/scenarios { run_command, write_file }
import ../main { refused, with_tool }

test "a league needs a second policy" with scenarios {
  with_tool(() => {
    expect run_command("league steffen") == refused("a league takes 2 to 16 policies")
  })
}

test "a league takes sixteen policies, and not none or seventeen" with scenarios {
  names = List.filled_by(16, copies => "{"./".repeat(copies)}zones.txt").join(" ")
  with_tool(() => {
    report = run_command("league {names} -n 3").stdout
    expect report.starts_with("League of 16 policies") and report.lines().size == 10 + 17 + 136
    expect run_command(each("league", "league {names} steffen", "league {names} zones.txt"))
      == refused("a league takes 2 to 16 policies")
  })
}

test "standard input can't enter twice" with scenarios {
  with_tool(() => {
    expect run_command("league - steffen -", input: "x\n")
      == refused("standard input: entered twice")
  })
}

test "a map with an extra empty row isn't the same cabin" with scenarios {
  with_tool(() => {
    write_file("a.txt", "2 2\n1 1\n")
    write_file("b.txt", "# one row more\n1 . 1\n\n2 2\n. .\n")
    expect run_command("league a.txt steffen b.txt")
      == refused("b.txt: not the same cabin as a.txt: row 3 differs")
  })
}

test "the row that differs is written without commas" with scenarios {
  with_tool(() => {
    write_file("long", "1\n".repeat(1200))
    expect run_command("league - long", input: "1\n".repeat(1201))
      == refused("long: not the same cabin as standard input: row 1201 differs")
  })
}

// Each of these also has a fault that comes later, or a second one of its own kind.
test "a league is refused for the first of its faults" with scenarios {
  (arguments, message) = each(
    ("absent", "a league takes 2 to 16 policies"),
    ("absent steffen steffen absent", "steffen: entered twice"),
    ("steffen steffen --rows 166667", "steffen: entered twice"),
    ("zones.txt short - absent --rows 3", "standard input: the seat map has no passengers"),
    (
      "steffen absent - --rows 166667",
      "absent: no such file or built-in policy (see `boarding list`)",
    ),
    ("zones.txt short --seats 4", "--rows and --seats are only for built-in policies"),
    ("steffen zones.txt --rows 166667", "--rows and --seats are only for built-in policies"),
    (
      "steffen zones.txt ./zones.txt short narrow",
      "short: not the same cabin as zones.txt: row 2 differs",
    ),
  )
  with_tool(() => {
    write_file("short", "1 1 1 1\n")
    write_file("narrow", "1\n")
    expect run_command("league {arguments}") == refused(message)
  })
}

test "resizing a map is refused before a cabin that's too large, or that differs" with scenarios {
  with_tool(() => {
    write_file("a.txt", "1 1 | 1 1\n2 2 | 2 2\n3 3 | 3 3\n")
    write_file("short.txt", "1 1\n")
    expect run_command("league steffen a.txt short.txt --rows 166667")
      == refused("--rows and --seats are only for built-in policies")
  })
}
