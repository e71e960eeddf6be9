// These tests run the real main on a simulated machine. Those here cover the command line and the
// output. The rest are in src/end_to_end/, with a file for each subject, and share these helpers.
import server/scenarios { CommandResult, run_command, start_command }

pub const two_zones = "2 2 | 2 2\n2 2 | 2 2\n1 1 | 1 1\n1 1 | 1 .\n"

// Starts a machine whose only file is zones.txt.
pub fn with_tool(scene: fn()) {
  scenarios.run(main, autostart: false, files: [("zones.txt", two_zones)], scene)
}

pub fn refused(message: Str) -> CommandResult {
  CommandResult { exit_code: 2, stderr: "boarding: {message}\n" }
}

test "help is printed as plain lines" with scenarios {
  expected = """
    usage: boarding list
    list the built-in policies
      -h, --help

    """

  with_tool(() => {
    expect run_command(each("list --help", "help list")) == CommandResult { stdout: expected }
  })
}

test "a command line that can't be used" with scenarios {
  arguments = each(
    "",
    "race",
    "race zones.txt -n 0",
    "race zones.txt --seed -1",
    "race steffen --rows 0",
    "race steffen --seats 0",
  )
  with_tool(() => {
    result = run_command(arguments)
    expect (result.exit_code, result.stdout) == (2, "")
  })
}

test "only show takes a cabin" with scenarios {
  with_tool(() => {
    expect run_command(each("--help", "show --help")).stdout.contains("--cabin MAP")
    expect run_command("{each("race steffen", "league steffen outside-in")} --cabin zones.txt")
      == refused("unknown option --cabin (see --help)")
  })
}

test "a number of rows or seats that can't be used" with scenarios {
  option = each("--rows", "--seats")
  with_tool(() => {
    expect run_command("show steffen {option} 1e3")
      == refused("{option} has to be an integer (see --help)")
    expect run_command("show steffen {option} {each("0", "-1", "-99999999999999999999")}")
      == refused("{option}: has to be at least 1 (see --help)")
  })
}

test "only a built-in policy's cabin can be resized" with scenarios {
  with_tool(() => {
    expect run_command("race outside-in --rows 3 --seats 4 -n 2").stdout.lines()[1]
      == "12 passengers in 3 rows, called in 2 groups"
    expect run_command("race zones.txt {each("--rows", "--seats")} 3")
      == refused("--rows and --seats are only for built-in policies")
  })
}

test "a built-in cabin of over a million passengers is refused" with scenarios {
  command = each("race outside-in -n 1", "show steffen", "league steffen outside-in -n 1")
  shape = each(
    "--rows 166667",
    "--seats 58824",
    "--rows 101 --seats 9901",
    "--rows 1000000000000",
    "--rows 4294967296 --seats 4294967296",
    "--rows 9223372036854775807 --seats 9223372036854775807",
    "--rows 9223372036854775808",
    "--rows 1 --seats 1{"0".repeat(100)}",
  )
  with_tool(() => {
    expect run_command("{command} {shape}")
      == refused("a cabin can have at most 1,000,000 passengers")
  })
}

test "a reader that goes away ends the tool with 141" with scenarios {
  with_tool(() => {
    process = start_command("race zones.txt -n 1")
    process.close_output()
    expect process.wait_for_exit(1m) == 141
  })
}
