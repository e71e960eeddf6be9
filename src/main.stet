// boarding race POLICY | list | show NAME
//
// Reads the command line and the seat map, and prints the results. No other module uses a port.
import cli
import io
import system
import ./built_in { Shape }
import ./cabin { max_passengers }
import ./contest { FlightCount }
import ./policy { Policy }
import ./quote { quoted }
import ./report
import ./typed_count { TypedCount }

// Races a boarding policy against a completely shuffled queue.
//
// A policy is a seat map: a line for each row, front row first, with a group number for each seat.
// The lowest group boards first. | is the aisle, a period is an empty seat, and # starts a comment.
type Command =
  | race(policy: cli.FileOrDash, RaceOptions)  // race a built-in policy, a file, or - for stdin
  | list  // list the built-in policies
  | show(name: Text, ShowOptions)  // print a built-in policy's seat map, to start your own from

data RaceOptions {
  flights: FlightCount = 1_000_000,  // how many flights to simulate
  seed: u64?,                        // repeat the contest that printed this seed
  rows: TypedCount?,                 // rows in a built-in policy's cabin (17 by default)
  seats: TypedCount?,                // seats in each of those rows (6 by default)
}

data ShowOptions {
  rows: TypedCount?,   // rows in the cabin (17 by default)
  seats: TypedCount?,  // seats in each row (6 by default)
}

Command is cli.Cli
ShowOptions is cli.Cli { rows as "--rows N", seats as "--seats N" }

RaceOptions is cli.Cli {
  flights as "-n --flights N", seed as "--seed SEED", rows as "--rows N", seats as "--seats N"
}

// However long a file or a stream is, reading it stops at the limit for a seat map.
claim before io.Reader.read_all(_, max_bytes) { max_bytes == 32_000_000 }
claim never uses files except [io.reader_or_stdin, io.Reader.read_all]
claim never uses Stdin except [io.reader_or_stdin, io.Reader.read_all]

// The user asked for something that can't be done.
type Refusal { message: Text }

const max_map_bytes = 32_000_000
const map_limit: Text = "a seat map can have at most {max_map_bytes.with_commas()} bytes"
const cabin_limit: Text = "a cabin can have at most {max_passengers.with_commas()} passengers"

fn choose_shape(rows: TypedCount?, seats: TypedCount?) -> Shape {
  Shape.or_default(rows?.value, seats?.value) else fail Refusal { message: cabin_limit }
}

// A built-in policy's title comes before a file of that name, which ./NAME still reaches.
fn choose_policy(source: cli.FileOrDash, options: RaceOptions) -> Policy {
  if built_in.find(source.text()) is some(chosen) {
    return chosen.policy(choose_shape(options.rows, options.seats))
  }

  from_file = read_policy(source)
  if options.rows is not none or options.seats is not none {
    fail Refusal { message: "--rows and --seats are only for built-in policies" }
  }

  from_file
}

fn read_policy(source: cli.FileOrDash) -> Policy {
  seat_map = io.reader_or_stdin(source.path()).read_all(max_map_bytes) catch e {
    message = match e.reason {
      :missing => "{source.text()}: no such file or built-in policy (see `boarding list`)"
      :too_large => "{policy_name(source)}: {map_limit}"
      else => e.unquoted()
    }

    fail Refusal { message }
  }

  policy.parse(seat_map) catch e {
    problem = match e {
      :bad_seat(line, word) =>
        "line {line}: expected a group number such as 3, but found {quoted(word)}"
      :no_passengers => "the seat map has no passengers"
      :too_many_passengers => cabin_limit
    }

    fail Refusal { message: "{policy_name(source)}: {problem}" }
  }
}

fn policy_name(source: cli.FileOrDash) -> Text {
  if source.file() is none { "standard input" } else { source.text() }
}

fn race(source: cli.FileOrDash, options: RaceOptions) -> Text {
  chosen = choose_policy(source, options)
  seed = options.seed else u64(Random.below(1_000_000_000))  // This is short enough to type.
  report.render(policy_name(source), chosen, seed, contest.race(chosen, options.flights, seed))
}

fn show(name: Str, options: ShowOptions) -> Text {
  chosen = built_in.find(name)
    else fail Refusal { message: "{name}: no such built-in policy (see `boarding list`)" }

  chosen.seat_map(choose_shape(options.rows, options.seats))
}

fn run(command: Command) -> Text {
  match command {
    :race(source, options) => race(source, options)
    :list => built_in.catalog()
    :show(name, options) => show(name, options)
  }
}

fn main() -> u8 {
  command = cli.read<Command>("boarding") catch e { return cli.report(e) }
  output = run(command) catch e {
    return io.report(2, "boarding: {system.unquoted_line(e.message)}")
  }

  io.with_stdout(add => add(output)) catch e {
    return io.report(3, "boarding: the output is incomplete: {e}")
  }

  0
}
