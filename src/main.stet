// boarding race POLICY | league POLICY POLICY... | list | show NAME [--cabin MAP]
//
// Reads the command line, runs the command, and prints its output or its refusal. A contest gets
// its policies from src/lineup.stet, flies them in src/contest.stet, and words a report.
import cli
import io
import system
import ./built_in { BuiltIn }
import ./contest { FlightCount }
import ./input { Source, name_of }
import ./league_report
import ./lineup { Lineup }
import ./race_report
import ./refusal { Refusal }
import ./seat_map { TooLong, max_map_bytes }
import ./shown_map
import ./typed_count { TypedCount }
import ./typed_shape { TypedShape }

// Races a boarding policy against a completely shuffled queue, or ranks several in a league.
//
// A policy is a seat map: a line for each row, front row first, with a group number for each seat.
// The lowest group boards first. | is the aisle, a period is an empty seat, and # starts a comment.
//
// In a league, the policies and the shuffled queue board one cabin on the same flights. The first
// seat map is the cabin: other maps have to match its rows, and built-in policies are fitted to it.
// To see a built-in policy fitted to your own map, use `show NAME --cabin MAP`.
type Command =
  | race(policy: cli.FileOrDash, RaceOptions)  // race a built-in policy, a file, or - for stdin
  // rank 2 to 16 policies, and compare each pair
  | league(policy: List<cli.FileOrDash>, RaceOptions)
  | list                           // list the built-in policies
  | show(name: Text, ShowOptions)  // print a built-in policy's seat map, to start your own from

data RaceOptions {
  flights: FlightCount = 1_000_000,  // how many flights to simulate
  seed: u64?,                        // repeat the contest that printed this seed
  rows: TypedCount?,                 // rows in a built-in policy's cabin (17 by default)
  seats: TypedCount?,                // seats in each of those rows (6 by default)
}

data ShowOptions {
  rows: TypedCount?,       // rows in the cabin (17 by default)
  seats: TypedCount?,      // seats in each row (6 by default)
  cabin: cli.FileOrDash?,  // fit it to this seat map, as a league does
}

Command is cli.Cli

ShowOptions is cli.Cli {
  rows as "--rows N", seats as "--seats N", cabin as "--cabin MAP"
}

RaceOptions is cli.Cli {
  flights as "-n --flights N", seed as "--seed SEED", rows as "--rows N", seats as "--seats N"
}

// However long a file or a stream is, reading it stops at the limit for a seat map.
claim before io.Reader.read_all(_, max_bytes) { max_bytes == 32_000_000 }
claim never uses files except [io.reader_or_stdin, io.Reader.read_all, io.stat]
claim never uses Stdin except [io.reader_or_stdin, io.Reader.read_all]

// All output goes through `io.with_stdout`, so that main can tell if any was lost.
claim never uses Stdout except [io.with_stdout, cli.read]
claim before cli.read<Command>(_, _, _, _, prints_help) { not prints_help }

// A contest can't look up a title without looking for a file of that name.
claim never uses built_in.find except [input.find_built_in, show]

fn RaceOptions.shape(self) -> TypedShape { TypedShape { rows: @rows, seats: @seats } }

fn ShowOptions.shape(self) -> TypedShape { TypedShape { rows: @rows, seats: @seats } }

fn choose_seed(options: RaceOptions) -> u64 {
  options.seed else u64(Random.below(1_000_000_000))  // This is short enough to type.
}

fn race(source: Source, options: RaceOptions) -> Text {
  Lineup { names, policies, .. } = lineup.for_race(source, options.shape())
  seed = choose_seed(options)
  race_report.render(names[0], policies[0], seed, contest.race(policies[0], options.flights, seed))
}

fn league(sources: [Source], options: RaceOptions) -> Text {
  entered = lineup.for_league(sources, options.shape())
  seed = choose_seed(options)
  league_report.render(entered, seed, contest.league(entered.policies, options.flights, seed))
}

fn show(name: Str, options: ShowOptions) -> List<u8> {
  chosen = built_in.find(name) else fail Refusal.no_such_built_in(name)
  shape = options.shape()
  source = options.cabin else return shown_map.full(chosen, shape.or_default()).into_bytes()
  if shape.is_given() { fail Refusal.size_with_cabin_option }
  show_fitted(chosen, source)
}

fn show_fitted(chosen: BuiltIn, source: Source) -> List<u8> {
  // It's never too long to race, though padding can make it far longer than the map that's read.
  claim if succeeds { result.size <= 32_000_000 }

  map = input.read_map(source, if_missing: :no_such_file(source.text()))
  name = system.raw_name_bytes(name_of(source))
  shown_map.fitted(chosen, name, map, max_map_bytes) catch TooLong(_) {
    fail Refusal.fitted_map_too_long(name_of(source))
  }
}

fn run(command: Command) -> List<u8> {
  match command {
    :race(source, options) => race(source, options).into_bytes()
    :league(sources, options) => league(sources, options).into_bytes()
    :list => built_in.catalog().into_bytes()
    :show(name, options) => show(name, options)
  }
}

// Returns the exit code.
fn print(output: [u8]) -> u8 {
  io.with_stdout(add => add(output)) catch e {
    return io.report(3, "boarding: the output is incomplete: {e}")
  }

  0
}

fn main() -> u8 {
  claim if io.with_stdout failed _ { result == 3 }

  command = cli.read<Command>("boarding", prints_help: false) catch e {
    if e.reason != :help { return io.report(2, "boarding: {e} (see --help)") }
    return print(e.help.map(line => "{line.unquoted()}\n").join(""))
  }

  output = run(command) catch e {
    return io.report(2, "boarding: {system.unquoted_line(e.message())}")
  }

  print(output)
}
