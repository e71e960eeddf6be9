// boarding race POLICY
//
// Reads the command line and the seat map, and prints the results. No other module uses a port.
import cli
import io
import system
import ./contest { FlightCount }
import ./policy { Policy }
import ./report

// Races a boarding policy against a completely shuffled queue.
//
// A policy is a seat map: a line for each row, front row first, with a group number for each seat.
// The lowest group boards first. | is the aisle, a period is an empty seat, and # starts a comment.
type Command =
  | race(policy: cli.FileOrDash, RaceOptions)  // race a seat map's file, or - for standard input

data RaceOptions {
  flights: FlightCount = 1_000_000,  // how many flights to simulate
  seed: u64?,                        // repeat the contest that printed this seed
}

Command is cli.Cli
RaceOptions is cli.Cli { flights as "-n --flights N", seed as "--seed SEED" }

// The user asked for something that can't be done.
type Refusal { message: Text }

fn read_policy(source: cli.FileOrDash) -> Policy {
  seat_map = io.reader_or_stdin(source.path()).read_all() catch e {
    fail Refusal { message: e.unquoted() }
  }

  policy.parse(seat_map) catch e {
    problem = match e {
      :bad_seat(line, word) =>
        "line {line}: expected a group number such as 3, but found \"{word}\""
      :no_passengers => "the seat map has no passengers"
    }

    fail Refusal { message: "{policy_name(source)}: {problem}" }
  }
}

fn policy_name(source: cli.FileOrDash) -> Text {
  if source.file() is none { "standard input" } else { source.text() }
}

fn race(source: cli.FileOrDash, options: RaceOptions) -> Text {
  chosen = read_policy(source)
  seed = options.seed else u64(Random.below(1_000_000_000))  // This is short enough to type.
  report.render(policy_name(source), chosen, seed, contest.race(chosen, options.flights, seed))
}

fn run(command: Command) -> Text {
  match command {
    :race(source, options) => race(source, options)
  }
}

fn main() -> u8 {
  command = cli.read<Command>("boarding") catch e { return cli.report(e) }
  output = run(command) catch e {
    return io.report(2, "boarding: {system.unquoted_line(e.message)}")
  }

  io.with_stdout(add => add(output)) catch e {
    return io.report(3, "boarding: the output is incomplete: {e}")
  }

  0
}
