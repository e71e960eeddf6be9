// The policies that come with the program. Each fits a full single-aisle cabin of any shape, or
// the cabin of a seat map.
import ./cabin { max_passengers }
import ./policy { Group, Policy }
import ./seat_map { Position, SeatMap }

pub type Count = Int where it >= 1

pub type Shape { pub readonly rows: Count, pub readonly seats_per_row: Count }
  // A built-in cabin is only built from a Shape, so one that's too large is never started.
  claim @rows * @seats_per_row <= max_passengers

// The default cabin has 17 rows of 6. Returns none if the cabin would be too large.
pub fn Shape.or_default(rows: Count?, seats_per_row: Count?) -> Shape? {
  claim (result is none) == ((rows else 17) * (seats_per_row else 6) > 1_000_000)

  (length, width) = (rows else 17, seats_per_row else 6)
  if i128(length) * width > max_passengers { return none }
  Shape { rows: length, seats_per_row: width }
}

// The aisle is in the middle. If a row has an odd number of seats, the extra one is on the right.
pub fn seats_on_left(seats_in_row: Int) -> Int { seats_in_row / 2 }

const zones = 4

pub table BuiltIn | title: Str        | description: Str {
  free_for_all    | "free-for-all"    | "everyone at once, just like the opponent"
  back_to_front   | "back-to-front"   | "four zones of rows, starting at the back"
  front_to_back   | "front-to-back"   | "four zones of rows, starting at the door"
  outside_in      | "outside-in"      | "window seats, then middle seats, then aisle seats"
  reverse_pyramid | "reverse-pyramid" | "diagonal bands, from the rear windows to the front aisle"
  steffen         | "steffen"         | "one by one from the back, in every other row, windows first"
}

pub fn find(title: Str) -> BuiltIn? { BuiltIn.all.first_where(each => each.title == title) }

// Rows count from 0 at the door, seats from 0 at the left window, and groups from 1. It takes no
// Shape, since a map's rows times one row's seats can be far more than a cabin holds.
fn BuiltIn.group(self, rows: Int, seats_in_row: Int, row: Int, seat: Int) -> Group {
  from_back = rows - 1 - row
  zone_from_back = from_back * zones / rows
  is_on_left = seat < seats_on_left(seats_in_row)
  from_window = if is_on_left { seat } else { seats_in_row - 1 - seat }
  1 + match self {
    :free_for_all => 0
    :back_to_front => zone_from_back
    :front_to_back => row * zones / rows
    :outside_in => from_window
    :reverse_pyramid => from_window + zone_from_back
    :steffen => {
      // A wave takes one seat from every other row. Four waves fill both sides' seats at one
      // distance from the window.
      wave = 4 * from_window + 2 * (from_back % 2) + Int(is_on_left)
      wave * rows.ceil_div(2) + from_back / 2
    }
  }
}

pub fn BuiltIn.groups_by_row(self, shape: Shape) -> List<List<Group>> {
  List.filled_by(
    shape.rows,
    row => List.filled_by(
      shape.seats_per_row,
      seat => @group(shape.rows, shape.seats_per_row, row, seat),
    ),
  )
}

pub fn BuiltIn.policy(self, shape: Shape) -> Policy { Policy(@groups_by_row(shape)) }

// Fits each of these policies to the map. A passenger gets the group that their seat would have in
// a full cabin, with as many rows as the map, and each as wide as their own. It takes them all at
// once so that the passengers' positions, which are slow to find in a long map, are found once at
// most.
pub fn fitted_to(built_ins: [BuiltIn], map: SeatMap) -> List<Policy> {
  claim result.size == built_ins.size
  claim every fitted in result { fitted.cabin == map.policy.cabin }

  if built_ins.is_empty() { return [] }

  cabin = map.policy.cabin
  position_of = map.positions()
  built_ins.map(chosen => map.policy.with_groups(List.filled_by(position_of.size, passenger => {
    Position { seat, seats_in_row } = position_of[passenger]
    chosen.group(cabin.row_count, seats_in_row, cabin.row_of[passenger], seat)
  })))
}

// Returns a line for each built-in policy, with its title and what it does.
pub fn catalog() -> Text {
  BuiltIn.all.map(each => "{each.title.pad_end(16)} {each.description}\n").join("")
}
