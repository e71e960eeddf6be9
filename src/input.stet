// Finds out what a name on the command line stands for, and reads seat maps. No other module looks
// at files or standard input.
import cli
import io
import ./built_in { BuiltIn }
import ./refusal { Refusal }
import ./seat_map { SeatMap, max_map_bytes }

// A name as it was typed, which may be a built-in policy's title, a file, or - for standard input.
pub type Source = cli.FileOrDash

// What reports and refusals call it.
pub fn name_of(source: Source) -> Text {
  if source.file() is none { "standard input" } else { source.text() }
}

// Returns none if the name isn't a built-in policy's title.
pub fn find_built_in(source: Source) -> BuiltIn? {
  claim if succeeds and result is not none { is_file(source) returned false }

  chosen = try built_in.find(source.text())
  if is_file(source) { fail Refusal.title_is_a_file(chosen.title) }
  chosen
}

// Follows links. A pipe or a device counts, since a map can be read from one.
fn is_file(source: Source) -> Bool {
  path = source.path() else return false
  found = io.stat(path) catch e {
    if e.reason is :invalid { return false }  // Links that form a loop lead to no file.
    fail Refusal.title_may_be_a_file(e)
  }

  found is some(stat) and stat.kind != :folder
}

pub fn read_map(source: Source, if_missing: Refusal) -> SeatMap {
  bytes = io.reader_or_stdin(source.path()).read_all(max_map_bytes) catch e {
    match e.reason {
      :missing => fail if_missing
      :too_large => fail Refusal.map_too_long(name_of(source))
      else => fail Refusal.unreadable(e)
    }
  }

  SeatMap(bytes) catch e { fail Refusal.bad_map(name_of(source), e) }
}
