// Reads and writes seat maps. A seat map is a policy, written as a map of its cabin:
//
//     # A line for each row, front row first. The lowest group boards first.
//     2 2 | 2 .
//     1 1 | 1 1
//
// A bar is the aisle and a period is an empty seat. Neither affects how the policy boards.
import ./cabin { max_passengers }
import ./policy { Group, Policy }

// Every byte counts toward this, including comments and blank lines.
pub const max_map_bytes = 32_000_000

pub type MapError = bad_seat(line_number: Int, word: List<u8>) | no_passengers | too_many_passengers

const byte_order_mark: [u8] = [0xEF, 0xBB, 0xBF]
const empty_seat: [u8] = ['.']
const bar: [u8] = ['|']
const line_ends = ascii_set("\r\n")

// A map that has been read and accepted. It keeps its bytes, since a policy doesn't say where the
// bars and empty seats are.
pub type SeatMap { bytes: List<u8>, pub readonly policy: Policy }

// It takes bytes, so that a comment can be in any encoding.
pub fn SeatMap.new(take bytes: List<u8>) -> SeatMap {
  policy = parse(bytes)
  SeatMap { bytes, policy }
}

// Frees the bytes, which a contest has no use for.
pub fn SeatMap.into_policy(take self) -> Policy { take @policy }

fn parse(bytes: [u8]) -> Policy {
  var policy = Policy([]), is_too_large = false
  each_row(bytes, (seats, line_number) => {
    match parse_row(seats, line_number, room: max_passengers - policy.group_of.size) {
      some(groups) => policy.add_row(groups)
      none => is_too_large = true  // Read on, since a bad word is reported first.
    }
  })

  if is_too_large { fail MapError.too_many_passengers }
  if policy.group_of.is_empty() { fail MapError.no_passengers }
  policy
}

// Where a passenger sits in their row. Seats count from 0 at the left, and include the empty ones.
pub data Position { seat: Int, seats_in_row: Int } where 0 <= seat < seats_in_row

// Returns each passenger's position. That reads the map again, since only fitting needs them.
pub fn SeatMap.positions(self) -> List<Position> {
  var position_of = List<Position>()
  each_row(@bytes, (seats, _) => {
    var taken = List<Int>(), seats_in_row = 0
    each_seat(seats, word => {
      if word != empty_seat { taken.push(seats_in_row) }
      seats_in_row += 1
    })

    for seat in taken { position_of.push(Position { seat, seats_in_row }) }
  })

  position_of
}

// Adds a full cabin's rows to the text, each with a bar after its first `seats_on_left` seats.
pub fn draw(edit text: Text, rows: [List<Group>], seats_on_left: Int) {
  width = seat_width(rows.flat_map(groups => groups))
  for groups in rows {
    var cells = groups.map(group => "{group}".pad_start(width))
    cells.insert(seats_on_left, "|")
    text.add("{cells.join(" ")}\n")
  }
}

pub type TooLong {}

// Writes the map's rows with other groups for its passengers. Its seats and bars stay as they are,
// one space apart, and its comments and blank lines go.
pub fn SeatMap.redraw(self, group_of: [Group], max_bytes: Int) -> Text {
  require group_of.size == @policy.group_of.size
  claim if succeeds { result.size <= max_bytes }

  width = seat_width(group_of)
  var text = "", passenger = 0
  each_row(@bytes, (seats, _) => {
    var is_first = true
    each_mark(seats, mark => {
      if not is_first { text.push(' ') }
      is_first = false
      if mark == bar {
        text.push('|')
      } else if mark == empty_seat {
        text.add(".".pad_start(width))
      } else {
        text.add("{group_of[passenger]}".pad_start(width))
        passenger += 1
      }

      // Give up at once, since even one row can come to many times the limit.
      if text.size > max_bytes { fail TooLong {} }
    })

    text.push('\n')
  })

  if text.size > max_bytes { fail TooLong {} }
  text
}

// A written map's seats are all as wide as its largest group.
fn seat_width(groups: [Group]) -> Size { "{groups.max() else panic("a map has a passenger")}".size }

// Visits each line that has a row, without its comment, and with its number.
fn each_row<E>(bytes: [u8], visit: fn([u8], Int) fails E) {
  var unread = bytes.strip_prefix(byte_order_mark) else bytes, line_number = 0
  while not unread.is_empty() {
    (line, rest) = cut_line(unread)
    unread = rest
    line_number += 1
    (seats, _) = line.cut('#')
    if not seats.trim().is_empty() { visit(seats, line_number) }
  }
}

// Visits a row's seats and bars, from left to right.
fn each_mark<E>(seats: [u8], visit: fn([u8]) fails E) {
  var is_first = true
  for block in seats.split('|') {
    if not is_first { visit(bar) }
    is_first = false
    for word in block.words() { visit(word) }
  }
}

fn each_seat<E>(seats: [u8], visit: fn([u8]) fails E) {
  each_mark(seats, mark => if mark != bar { visit(mark) })
}

// Returns the first line, and what follows its ending. A list of all the lines could take many
// times the map's own memory.
fn cut_line(text: [u8]) -> ([u8], [u8]) {
  (line, rest) = text.cut_in(line_ends)
  (line, text[line.size..].strip_prefix("\r\n") else rest else [])
}

// Returns none if the row has more passengers than there's room for. It still checks every word.
fn parse_row(seats: [u8], line_number: Int, room: Size) -> List<Group>? {
  var groups = List<Group>(), fits = true
  each_seat(seats, word => {
    if word == empty_seat { return }
    group = parse_group(word) else fail MapError.bad_seat(line_number, word)
    if groups.size < room { groups.push(group) } else { fits = false }
  })

  if fits { groups } else { none }
}

fn parse_group(word: [u8]) -> Group? { Group.of(try word.parse_digits(10)) }
