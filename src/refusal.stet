// Why a command can't be carried out, and the words that tell the user so.
import io
import ./cabin { Row, max_passengers }
import ./quote { quoted }
import ./seat_map { MapError, max_map_bytes }

pub type Refusal =
  // A name that was typed
  | no_such_built_in(name: Text)
  | no_such_file(name: Text)
  | no_such_file_or_built_in(name: Text)
  | title_is_a_file(title: Text)
  | title_may_be_a_file(io.Error)
  // A seat map
  | unreadable(io.Error)
  | map_too_long(name: Text)
  | bad_map(name: Text, MapError)
  | fitted_map_too_long(name: Text)
  // --rows and --seats
  | cabin_too_large
  | size_with_map
  | size_with_cabin_option
  // A league
  | league_size(max_policies: Int)
  | entered_twice(name: Text)
  | other_cabin(name: Text, first_map: Text, Row)

const map_limit: Text = "a seat map can have at most {max_map_bytes.with_commas()} bytes"
const cabin_limit: Text = "a cabin can have at most {max_passengers.with_commas()} passengers"

pub fn Refusal.message(self) -> Text {
  match self {
    :no_such_built_in(name) => "{name}: no such built-in policy (see `boarding list`)"
    :no_such_file(name) => "{name}: no such file"
    :no_such_file_or_built_in(name) =>
      "{name}: no such file or built-in policy (see `boarding list`)"
    :title_is_a_file(title) =>
      "{title}: both a built-in policy and a file (use ./{title}, or rename the file)"
    :title_may_be_a_file(e) => "{e.unquoted()} (it could be a file as well as a built-in policy)"
    :unreadable(e) => e.unquoted()
    :map_too_long(name) => "{name}: {map_limit}"
    :bad_map(name, fault) => "{name}: {describe(fault)}"
    :fitted_map_too_long(name) => "{name}: {map_limit}, and the fitted one would have more"
    :cabin_too_large => cabin_limit
    :size_with_map => "--rows and --seats are only for built-in policies"
    :size_with_cabin_option => "--rows and --seats can't be used with --cabin"
    :league_size(max_policies) => "a league takes 2 to {max_policies} policies"
    :entered_twice(name) => "{name}: entered twice"
    :other_cabin(name, first_map, row) =>
      "{name}: not the same cabin as {first_map}: row {row + 1} differs"
  }
}

fn describe(fault: MapError) -> Text {
  match fault {
    :bad_seat(line, word) =>
      "line {line}: expected a group number such as 3, but found {quoted(word)}"
    :no_passengers => "the seat map has no passengers"
    :too_many_passengers => cabin_limit
  }
}
