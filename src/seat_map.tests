test "a seat map, with every kind of mark" {
  policy = parse("# first class\n7 | 7\n\n. . | . .  # blocked\n 0 2|2\t. | 10\n")
  expect policy.cabin.row_of == [0, 0, 2, 2, 2, 2]
  expect policy.cabin.row_count == 3
  expect policy.group_of == [7, 7, 0, 2, 2, 10]
}

test "a map that was saved on Windows" {
  expect parse(concat([byte_order_mark, "2 2\r\n\r\n1 1\r\n"])) == Policy([[2, 2], [1, 1]])
}

test "a seat that isn't a group is refused, with its line" {
  word = each("A", "-1", "+1", "1.5", "1,2", "..", "9223372036854775808", "99999999999999999999")
  expect parse("# map\n1 1\n\n1 {word}\n") fails :bad_seat(4, found) and found == word
}

test "the largest group" {
  expect parse("9223372036854775807").group_of == [Int.max_value()]
}

test "a map needs a passenger" {
  expect parse(each("", "\n \n", "# 1 2 3", ". | .")) fails :no_passengers
}

test "a map reads back as it was written" (rows: List<List<Group>>) {
  seat_map = rows.map(groups => ". " + groups.map(group => "{group}").join(" ")).join("\n")
  if rows.all(groups => groups.is_empty()) {
    expect parse(seat_map) fails :no_passengers
  } else {
    policy = parse(seat_map)
    expect policy.group_of == rows.flat_map(groups => groups)
    for row, groups in rows {
      expect policy.cabin.row_of.count(r => r == row) == groups.size
    }
  }
}

table LineEnd | characters: Str {
  lf          | "\n"
  cr_lf       | "\r\n"
  cr          | "\r"
}

table Gap    | characters: Str {
  space      | " "
  tab        | "\t"
  aisle      | "|"
  wide_aisle | "  | "
}

type Seat { group: Group?, gap: Gap }

// A line that has no seats isn't a row.
type Line { is_indented: Bool, seats: List<Seat>, comment: List<u8>? }

fn Line.written(self) -> List<u8> {
  var bytes = List<u8>()
  if @is_indented { bytes.extend(" \t") }
  for seat in @seats {
    bytes.extend(if seat.group is some(group) { "{group}" } else { "." })
    bytes.extend(seat.gap.characters)
  }

  if @comment is some(comment) {
    bytes.push('#')
    bytes.extend(comment.filter(byte => byte is not '\r' | '\n'))
  }

  bytes
}

fn write_map(lines: [Line], end: LineEnd) -> List<u8> {
  lines.flat_map(line => concat([line.written(), end.characters]))
}

test "how a map is laid out never changes its cabin or groups" (lines: List<Line>, end: LineEnd) {
  rows = lines
    .filter(line => not line.seats.is_empty())
    .map(line => line.seats.filter_map(seat => seat.group))
  if rows.all(groups => groups.is_empty()) {
    expect parse(write_map(lines, end)) fails :no_passengers
  } else {
    expect parse(write_map(lines, end)) == Policy(rows)
  }
}

test "how a map is laid out never changes where people sit" (lines: List<Line>, end: LineEnd) {
  var expected = List<Position>()
  for line in lines {
    for seat, written in line.seats {
      if written.group is not none {
        expected.push(Position { seat, seats_in_row: line.seats.size })
      }
    }
  }

  if expected.is_empty() {
    expect SeatMap(write_map(lines, end)) fails :no_passengers
  } else {
    expect SeatMap(write_map(lines, end)).positions() == expected
  }
}

test "a redrawn map keeps every bar, and pads only its seats" {
  seat_map = concat([byte_order_mark, "|7||.|  # 1 | 2\r\n\u{c}\n ||\r007\t.\u{c}12345"])
  expect SeatMap(seat_map).redraw([10, 9, 0], max_bytes: 100) == "| 10 | |  . |\n| |\n 9  .  0\n"
}

test "however a map is laid out, redrawing it changes only its groups" (
  lines: List<Line>,
  end: LineEnd,
  first_group: u8,
) {
  passengers = lines.sum(line => line.seats.count(seat => seat.group is not none))
  if passengers == 0 { return }

  groups = List.filled_by(passengers, passenger => Group(first_group + passenger))
  width = "{groups[passengers - 1]}".size
  var expected = "", next_group = Int(first_group)
  for line in lines.filter(line => not line.seats.is_empty()) {
    var cells = List<Text>()
    for seat in line.seats {
      cells.push((if seat.group is none { "." } else { "{next_group}" }).pad_start(width))
      next_group += Int(seat.group is not none)
      if seat.gap is :aisle | :wide_aisle { cells.push("|") }
    }

    expected.add("{cells.join(" ")}\n")
  }

  map = SeatMap(write_map(lines, end))
  expect map.redraw(groups, max_bytes: expected.size) == expected
  expect map.redraw(groups, max_bytes: expected.size - 1) fails TooLong {}
  expect parse(expected) == map.policy.with_groups(groups)
}

test "however a map is laid out, a mistake is found on its line" (lines: List<Line>, end: LineEnd) {
  expect parse(concat([write_map(lines, end), "x"])) fails :bad_seat(line_number, "x")
    and line_number == lines.size + 1
}

test "a row fits if there's room for its passengers" (seats: List<Seat>, room: u8) {
  row = Line { is_indented: false, seats, comment: none }.written()
  groups = seats.filter_map(seat => seat.group)
  expect parse_row(row, 1, room) == if groups.size <= room { some(groups) } else { none }
  expect parse_row(concat([row, "x"]), 1, room) fails :bad_seat(1, _)
}

test "a map can mix its line endings" { expect parse("1\r\r\n2\n\r3\r\n\nx") fails :bad_seat(7, _) }

test "any bytes are read or refused, without a panic" (bytes: List<u8>) {
  policy = parse(bytes) catch _ { return }
  expect policy.cabin.passenger_count() > 0
}
