// boarding race POLICY | league POLICY POLICY... | list | show NAME [--cabin MAP]
//
// Reads the command line and the seat maps, and prints the results. No other module uses a port.
import cli
import io
import system
import ./built_in { BuiltIn, Shape }
import ./contest { FlightCount }
import ./input { Source, name_of }
import ./league_report
import ./policy { Policy }
import ./refusal { Refusal }
import ./report
import ./seat_map { SeatMap, TooLong, max_map_bytes }
import ./shown_map
import ./typed_count { TypedCount }

// Races a boarding policy against a completely shuffled queue, or ranks several in a league.
//
// A policy is a seat map: a line for each row, front row first, with a group number for each seat.
// The lowest group boards first. | is the aisle, a period is an empty seat, and # starts a comment.
//
// In a league, the policies and the shuffled queue board one cabin on the same flights. The first
// seat map is the cabin: other maps have to match its rows, and built-in policies are fitted to it.
// To see a built-in policy fitted to your own map, use `show NAME --cabin MAP`.
type Command =
  | race(policy: cli.FileOrDash, RaceOptions)  // race a built-in policy, a file, or - for stdin
  // rank 2 to 16 policies, and compare each pair
  | league(policy: List<cli.FileOrDash>, RaceOptions)
  | list                           // list the built-in policies
  | show(name: Text, ShowOptions)  // print a built-in policy's seat map, to start your own from

data RaceOptions {
  flights: FlightCount = 1_000_000,  // how many flights to simulate
  seed: u64?,                        // repeat the contest that printed this seed
  rows: TypedCount?,                 // rows in a built-in policy's cabin (17 by default)
  seats: TypedCount?,                // seats in each of those rows (6 by default)
}

data ShowOptions {
  rows: TypedCount?,       // rows in the cabin (17 by default)
  seats: TypedCount?,      // seats in each row (6 by default)
  cabin: cli.FileOrDash?,  // fit it to this seat map, as a league does
}

Command is cli.Cli

ShowOptions is cli.Cli {
  rows as "--rows N", seats as "--seats N", cabin as "--cabin MAP"
}

RaceOptions is cli.Cli {
  flights as "-n --flights N", seed as "--seed SEED", rows as "--rows N", seats as "--seats N"
}

// However long a file or a stream is, reading it stops at the limit for a seat map.
claim before io.Reader.read_all(_, max_bytes) { max_bytes == 32_000_000 }
claim never uses files except [io.reader_or_stdin, io.Reader.read_all, io.stat]
claim never uses Stdin except [io.reader_or_stdin, io.Reader.read_all]

// All output goes through `io.with_stdout`, so that main can tell if any was lost.
claim never uses Stdout except [io.with_stdout, cli.read]
claim before cli.read<Command>(_, _, _, _, prints_help) { not prints_help }

// A contest can't look up a title without looking for a file of that name.
claim never uses built_in.find except [input.find_built_in, show]

const max_policies = 16

fn choose_shape(rows: TypedCount?, seats: TypedCount?) -> Shape {
  Shape.or_default(rows?.value, seats?.value) else fail Refusal.cabin_too_large
}

fn refuse_resizing(options: RaceOptions) {
  if options.rows is not none or options.seats is not none { fail Refusal.size_with_map }
}

fn choose_seed(options: RaceOptions) -> u64 {
  options.seed else u64(Random.below(1_000_000_000))  // This is short enough to type.
}

fn race(source: Source, options: RaceOptions) -> Text {
  chosen = choose_policies([source], options).policies[0]
  seed = choose_seed(options)
  report.render(name_of(source), chosen, seed, contest.race(chosen, options.flights, seed))
}

// A contest's policies, all for one cabin. If any were fitted to a map, `fitted_to` is its name.
type Lineup { policies: List<Policy>, fitted_to: Text? = none }

// A seat map, and where it is among the sources. The first gives the contest its cabin, and of the
// later ones only the policies are kept.
type FirstMap { at: Size, map: SeatMap }
type LaterMap { at: Size, policy: Policy }

// Every map is read before any cabin is refused.
fn choose_policies(sources: [Source], options: RaceOptions) -> Lineup {
  var built_ins = List<BuiltIn>(), first_map: FirstMap? = none, later_maps = List<LaterMap>()
  for at, source in sources {
    if input.find_built_in(source) is some(chosen) {
      built_ins.push(chosen)
      continue
    }

    map = input.read_map(source, if_missing: :no_such_file_or_built_in(source.text()))
    if first_map is none {
      first_map = FirstMap { at, map }
    } else {
      later_maps.push(LaterMap { at, policy: map.into_policy() })
    }
  }

  first = take first_map else {
    shape = choose_shape(options.rows, options.seats)
    return Lineup { policies: built_ins.map(chosen => chosen.policy(shape)) }
  }

  refuse_resizing(options)
  Lineup {
    fitted_to: if built_ins.is_empty() { none } else { name_of(sources[first.at]) },
    policies: on_first_map(sources, built_ins, first, later_maps),
  }
}

// Returns the policies in the order that they were typed.
fn on_first_map(
  sources: [Source],
  built_ins: [BuiltIn],
  take first: FirstMap,
  take later_maps: List<LaterMap>,
) -> List<Policy> {
  claim if succeeds {
    every policy in result { policy.cabin == (old first).map.policy.cabin }
  }

  for LaterMap { at, policy } in later_maps {
    if policy.cabin.first_different_row(first.map.policy.cabin) is some(row) {
      fail Refusal.other_cabin(name_of(sources[at]), name_of(sources[first.at]), row)
    }
  }

  var policies = built_in.fitted_to(built_ins, first.map)
  policies.insert(first.at, first.map.into_policy())
  for later in take later_maps { policies.insert(later.at, later.policy) }
  policies
}

fn league(sources: [Source], options: RaceOptions) -> Text {
  if not 2 <= sources.size <= max_policies { fail Refusal.league_size(max_policies) }

  for at, source in sources {
    if sources[..at].any(earlier => earlier.text() == source.text()) {
      fail Refusal.entered_twice(name_of(source))
    }
  }

  Lineup { policies, fitted_to } = choose_policies(sources, options)
  seed = choose_seed(options)
  scores = contest.league(policies, options.flights, seed)
  league_report.render(sources.map(name_of), policies, fitted_to, seed, scores)
}

fn show(name: Str, options: ShowOptions) -> List<u8> {
  chosen = built_in.find(name) else fail Refusal.no_such_built_in(name)

  source = options.cabin
    else return shown_map.full(chosen, choose_shape(options.rows, options.seats)).into_bytes()

  if options.rows is not none or options.seats is not none { fail Refusal.size_with_cabin_option }

  show_fitted(chosen, source)
}

fn show_fitted(chosen: BuiltIn, source: Source) -> List<u8> {
  // It's never too long to race, though padding can make it far longer than the map that's read.
  claim if succeeds { result.size <= 32_000_000 }

  map = input.read_map(source, if_missing: :no_such_file(source.text()))
  name = system.raw_name_bytes(name_of(source))
  shown_map.fitted(chosen, name, map, max_map_bytes) catch TooLong(_) {
    fail Refusal.fitted_map_too_long(name_of(source))
  }
}

fn run(command: Command) -> List<u8> {
  match command {
    :race(source, options) => race(source, options).into_bytes()
    :league(sources, options) => league(sources, options).into_bytes()
    :list => built_in.catalog().into_bytes()
    :show(name, options) => show(name, options)
  }
}

// Returns the exit code.
fn print(output: [u8]) -> u8 {
  io.with_stdout(add => add(output)) catch e {
    return io.report(3, "boarding: the output is incomplete: {e}")
  }

  0
}

fn main() -> u8 {
  claim if io.with_stdout failed _ { result == 3 }

  command = cli.read<Command>("boarding", prints_help: false) catch e {
    if e.reason != :help { return io.report(2, "boarding: {e} (see --help)") }
    return print(e.help.map(line => "{line.unquoted()}\n").join(""))
  }

  output = run(command) catch e {
    return io.report(2, "boarding: {system.unquoted_line(e.message())}")
  }

  print(output)
}
