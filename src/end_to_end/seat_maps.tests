// Reading a seat map, and refusing one that can't be used.
import server/scenarios { CommandResult, run_command, write_file }
import ../main { refused, with_tool }

fn bad_word(name: Str, line_number: Int, quote: Str) -> CommandResult {
  refused("{name}: line {line_number}: expected a group number such as 3, but found {quote}")
}

test "a seat map's lines can end with a carriage return alone" with scenarios {
  seat_map = each("3 3\r2 2\r1 1\r", "3 3  # front\r2 2\r1 1\r", "# mine\r3 3\r2 2\r1 1\r")
  with_tool(() => {
    expect run_command("race - -n 1", input: seat_map).stdout.lines().get(1)
      == "6 passengers in 3 rows, called in 3 groups"
  })
}

test "a map with a byte order mark and old Mac line ends races, on the largest seed"
    with scenarios {
  seat_map = "\u{feff}# old Mac line ends\r7 7 | 7 .\r. . | . .\r7 7 | 7 7  # one group\r"
  expected = """
    standard input against a shuffled queue
    7 passengers in 3 rows, called in 1 group
    71 flights, seed 18446744073709551615

    Turns  your policy                   shuffled queue
        4  ██████████████████████████    ███████████████████████████
        5  ████████████████████████████  ███████████████████████████
        6  ████████████████              ███████████████
        7  █                             ██

    Turns to board  average  std dev  best  median  95% within  worst
    your policy        4.89     0.80     4       5           6      7
    shuffled queue     4.89     0.83     4       5           6      7

    Boarded first   flights  share
    your policy          25  35.2%
    tie                  21  29.6%
    shuffled queue       25  35.2%

    Too close to call: luck could explain the difference in wins.
    On average, your policy takes 100.0% of the shuffled queue's time.
    A perfect policy would board this cabin in 4 turns.

    """

  with_tool(() => {
    expect run_command("race - -n 71 --seed 18446744073709551615", input: seat_map)
      == CommandResult { stdout: expected }
  })
}

test "a seat map that can't be used" with scenarios {
  with_tool(() => {
    write_file("typo.txt", "1 1\n1 l\n")
    expect run_command("race typo.txt")
      == refused("typo.txt: line 2: expected a group number such as 3, but found \"l\"")
    expect run_command("race -") == refused("standard input: the seat map has no passengers")
    expect run_command("race absent.txt")
      == refused("absent.txt: no such file or built-in policy (see `boarding list`)")
  })
}

test "a cabin that can't be used is refused in a race's words" with scenarios {
  with_tool(() => {
    expect run_command("show steffen --cabin -", input: "1 1\n1 x\n")
      == bad_word("standard input", 2, `"x"`)
    expect run_command("show steffen --cabin -", input: ". | .\n")
      == refused("standard input: the seat map has no passengers")

    write_file("maps/small.txt", "1")
    source = each("maps", "zones.txt/below")
    result = run_command("show steffen --cabin {source}")
    expect result.exit_code == 2 and result == run_command("race {source}")
  })
}

test "a no-break space between two seats is spelled out" with scenarios {
  with_tool(() => {
    write_file("pasted.txt", "2 2 # café\n1\u{a0}2\n")
    expect run_command("race pasted.txt") == bad_word("pasted.txt", 2, `"1\xc2\xa02"`)
  })
}

test "a bad word is cut after 40 bytes, even inside a character" with scenarios {
  start = "012345678901234567890123456789abcdefghi"
  (end, quoted_end) = each(("j", `j"`), ("jk", `j"...`), ("é", `\xc3"...`))
  with_tool(() => {
    expect run_command("race -", input: "1 {start}{end}\n")
      == bad_word("standard input", 1, "\"{start}{quoted_end}")
  })
}

type Padding = Int where 1 <= it <= 45

test "any bad word's first bytes can be read from its refusal" (padding: Padding, bytes: List<u8>)
    with scenarios {
  word = concat(["x".repeat(padding), bytes.filter(byte => not " \t\r\n\u{c}|#".bytes.has(byte))])
  digits = "0123456789abcdef"
  spelled = word.first_items(40).map(byte => match byte {
    ' '..='~' => "{Char(byte)}"
    else => "\\x{Char(digits[byte / 16])}{Char(digits[byte % 16])}"
  })

  more = if word.size > 40 { "..." } else { "" }
  with_tool(() => {
    write_file("map", concat(["1 ", word, " 2 y"]))
    expect run_command("race map") == bad_word("map", 1, "\"{spelled.join("")}\"{more}")
  })
}
