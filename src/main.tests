// These tests run the real main on a simulated machine.
import server/scenarios { CommandResult, run_command, start_command, write_file }

const two_zones = "2 2 | 2 2\n2 2 | 2 2\n1 1 | 1 1\n1 1 | 1 .\n"

fn with_tool(scene: fn()) {
  scenarios.run(main, autostart: false, files: [("zones.txt", two_zones)], scene)
}

fn refused(message: Str) -> CommandResult {
  CommandResult { exit_code: 2, stderr: "boarding: {message}\n" }
}

// Everyone is in one row, so every queue takes three turns.
test "a contest with no luck in it" with scenarios {
  expected = """
    standard input against a shuffled queue
    3 passengers in 1 row, called in 2 groups
    1,200 flights, seed 18446744073709551615

    Turns  your policy                   shuffled queue
        3  ████████████████████████████  ████████████████████████████

    Turns to board  average  std dev  best  median  95% within  worst
    your policy        3.00     0.00     3       3           3      3
    shuffled queue     3.00     0.00     3       3           3      3

    Boarded first   flights   share
    your policy           0    0.0%
    tie               1,200  100.0%
    shuffled queue        0    0.0%

    Too close to call: luck could explain the difference in wins.
    On average, your policy takes 100.0% of the shuffled queue's time.
    A perfect policy would board this cabin in 3 turns.

    """

  with_tool(() => {
    expect run_command("race - -n 1200 --seed 18446744073709551615", input: "1 | 2 2")
      == CommandResult { stdout: expected }
  })
}

// From the back, a row at a time, every flight takes two turns. From the front it takes eight. With
// one seed, both meet the same shuffled queues.
test "each side's results are shown under its own name" with scenarios {
  (title, expected) = each(
    (
      "back-to-front",
      """
        your policy        2.00     0.00     2       2           2      2
        shuffled queue     4.38     0.81     3       4           6      7

        Boarded first   flights   share
        your policy         200  100.0%
        tie                   0    0.0%
        shuffled queue        0    0.0%

        Your policy wins!
        On average, your policy takes 45.7% of the shuffled queue's time.
        """,
    ),
    (
      "front-to-back",
      """
        your policy        8.00     0.00     8       8           8      8
        shuffled queue     4.38     0.81     3       4           6      7

        Boarded first   flights   share
        your policy           0    0.0%
        tie                   0    0.0%
        shuffled queue      200  100.0%

        The shuffled queue wins.
        On average, your policy takes 182.6% of the shuffled queue's time.
        """,
    ),
  )
  with_tool(() => {
    expect run_command("race {title} --rows 4 --seats 2 -n 200 --seed 1").stdout.contains(expected)
  })
}

test "the seed that's printed repeats the contest" with scenarios {
  with_tool(() => {
    first = run_command("race zones.txt -n 50")
    (_, some(rest)) = first.stdout.cut_text("seed ") else panic("no seed was printed")
    expect run_command("race zones.txt -n 50 --seed {rest.lines()[0]}") == first
    expect run_command("race zones.txt -n 50") != first
  })
}

test "each policy that's listed can race" with scenarios {
  with_tool(() => {
    listed = run_command("list").stdout
    expect listed.lines().size == 6
    for line in listed.lines() {
      (title, _) = line.cut(' ')
      expect run_command("race {title} -n 2").stdout
        .starts_with("{title} against a shuffled queue\n102 passengers in 17 rows")
    }
  })
}

test "only a built-in policy's cabin can be resized" with scenarios {
  with_tool(() => {
    expect run_command("race outside-in --rows 3 --seats 4 -n 2").stdout.lines()[1]
      == "12 passengers in 3 rows, called in 2 groups"
    expect run_command("race zones.txt {each("--rows", "--seats")} 3")
      == refused("--rows and --seats are only for built-in policies")
  })
}

test "a built-in cabin of over a million passengers is refused" with scenarios {
  command = each("race outside-in -n 1", "show steffen")
  shape = each(
    "--rows 166667",
    "--seats 58824",
    "--rows 101 --seats 9901",
    "--rows 1000000000000",
    "--rows 4294967296 --seats 4294967296",
    "--rows 9223372036854775807 --seats 9223372036854775807",
    "--rows 9223372036854775808",
    "--rows 1 --seats 1{"0".repeat(100)}",
  )
  with_tool(() => {
    expect run_command("{command} {shape}")
      == refused("a cabin can have at most 1,000,000 passengers")
  })
}

test "a file with a built-in policy's title is reached by a path" with scenarios {
  with_tool(() => {
    write_file("steffen", "1 2")
    expect run_command("race steffen -n 1").stdout.contains("\n102 passengers")
    expect run_command("race ./steffen -n 1").stdout.contains("\n2 passengers")
  })
}

test "show prints a seat map" with scenarios {
  expected = """
    # steffen: one by one from the back, in every other row, windows first
    # The front row is first. The lowest group boards first.
     4 | 10  2
     7 | 13  5
     3 |  9  1

    """

  with_tool(() => {
    expect run_command("show steffen --rows 3 --seats 3") == CommandResult { stdout: expected }
    expect run_command("show stefan")
      == refused("stefan: no such built-in policy (see `boarding list`)")
  })
}

test "a seat map's lines can end with a carriage return alone" with scenarios {
  seat_map = each("3 3\r2 2\r1 1\r", "3 3  # front\r2 2\r1 1\r", "# mine\r3 3\r2 2\r1 1\r")
  with_tool(() => {
    expect run_command("race - -n 1", input: seat_map).stdout.lines().get(1)
      == "6 passengers in 3 rows, called in 3 groups"
  })
}

test "a seat map that can't be used" with scenarios {
  with_tool(() => {
    write_file("typo.txt", "1 1\n1 l\n")
    expect run_command("race typo.txt")
      == refused("typo.txt: line 2: expected a group number such as 3, but found \"l\"")
    expect run_command("race -") == refused("standard input: the seat map has no passengers")
    expect run_command("race absent.txt")
      == refused("absent.txt: no such file or built-in policy (see `boarding list`)")
  })
}

fn bad_word(name: Str, line_number: Int, quote: Str) -> CommandResult {
  refused("{name}: line {line_number}: expected a group number such as 3, but found {quote}")
}

test "a no-break space between two seats is spelled out" with scenarios {
  with_tool(() => {
    write_file("pasted.txt", "2 2 # café\n1\u{a0}2\n")
    expect run_command("race pasted.txt") == bad_word("pasted.txt", 2, `"1\xc2\xa02"`)
  })
}

test "a bad word is cut after 40 bytes, even inside a character" with scenarios {
  start = "012345678901234567890123456789abcdefghi"
  (end, quoted_end) = each(("j", `j"`), ("jk", `j"...`), ("é", `\xc3"...`))
  with_tool(() => {
    expect run_command("race -", input: "1 {start}{end}\n")
      == bad_word("standard input", 1, "\"{start}{quoted_end}")
  })
}

type Padding = Int where 1 <= it <= 45

test "any bad word's first bytes can be read from its refusal" (padding: Padding, bytes: List<u8>)
    with scenarios {
  word = concat(["x".repeat(padding), bytes.filter(byte => not " \t\r\n\u{c}|#".bytes.has(byte))])
  digits = "0123456789abcdef"
  spelled = word.first_items(40).map(byte => match byte {
    ' '..='~' => "{Char(byte)}"
    else => "\\x{Char(digits[byte / 16])}{Char(digits[byte % 16])}"
  })

  more = if word.size > 40 { "..." } else { "" }
  with_tool(() => {
    write_file("map", concat(["1 ", word, " 2 y"]))
    expect run_command("race map") == bad_word("map", 1, "\"{spelled.join("")}\"{more}")
  })
}

test "a command line that can't be used" with scenarios {
  arguments = each(
    "",
    "race",
    "race zones.txt -n 0",
    "race zones.txt --seed -1",
    "race steffen --rows 0",
    "race steffen --seats 0",
  )
  with_tool(() => {
    result = run_command(arguments)
    expect (result.exit_code, result.stdout) == (2, "")
  })
}

test "a number of rows or seats that can't be used" with scenarios {
  option = each("--rows", "--seats")
  with_tool(() => {
    expect run_command("show steffen {option} 1e3")
      == refused("{option} has to be an integer (see --help)")
    expect run_command("show steffen {option} {each("0", "-1", "-99999999999999999999")}")
      == refused("{option}: has to be at least 1 (see --help)")
  })
}

test "a reader that goes away ends the tool with 141" with scenarios {
  with_tool(() => {
    process = start_command("race zones.txt -n 1")
    process.close_output()
    expect process.wait_for_exit(1m) == 141
  })
}
