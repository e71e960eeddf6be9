// A policy gives each passenger a boarding group. It's written as a map of the cabin:
//
//     # A line for each row, front row first. The lowest group boards first.
//     2 2 | 2 .
//     1 1 | 1 1
//
// A bar is the aisle and a period is an empty seat. Both are only there for the reader.
import ./cabin { Cabin, max_passengers }

pub type Group = Int where it >= 0

pub type Policy { pub readonly cabin: Cabin = Cabin([]), pub readonly group_of: List<Group> = [] }
  // Every passenger has a group.
  claim @group_of.size == @cabin.row_of.size
  // No cabin is too large, even while it's being read.
  claim @group_of.size <= max_passengers

// Makes a policy from each row's groups, front row first.
pub fn Policy.new(rows: [List<Group>]) -> Policy {
  proved require rows.sum(groups => groups.size) <= max_passengers

  var policy = Policy {}
  for groups in rows { policy.add_row(groups) }
  policy
}

fn Policy.add_row(edit self, groups: [Group]) {
  proved require @group_of.size + groups.size <= max_passengers

  @cabin.add_row(groups.size)
  @group_of.extend(groups)
}

pub type MapError = bad_seat(line_number: Int, word: List<u8>) | no_passengers | too_many_passengers

const byte_order_mark: [u8] = [0xEF, 0xBB, 0xBF]
const line_ends = ascii_set("\r\n")

// Reads a seat map. It takes bytes, so that a comment can be in any encoding.
pub fn parse(seat_map: [u8]) -> Policy {
  var policy = Policy {}, is_too_large = false
  var unread = seat_map.strip_prefix(byte_order_mark) else seat_map, line_number = 0
  while not unread.is_empty() {
    (line, rest) = cut_line(unread)
    unread = rest
    line_number += 1
    (seats, _) = line.cut('#')
    if seats.trim().is_empty() { continue }

    match parse_row(seats, line_number, room: max_passengers - policy.group_of.size) {
      some(groups) => policy.add_row(groups)
      none => is_too_large = true  // Read on, since a bad word is reported first.
    }
  }

  if is_too_large { fail MapError.too_many_passengers }
  if policy.group_of.is_empty() { fail MapError.no_passengers }
  policy
}

// Returns the first line, and what follows its ending. A list of all the lines could take many
// times the map's own memory.
fn cut_line(text: [u8]) -> ([u8], [u8]) {
  (line, rest) = text.cut_in(line_ends)
  (line, text[line.size..].strip_prefix("\r\n") else rest else [])
}

// Returns none if the row has more passengers than there's room for. It still checks every word.
fn parse_row(seats: [u8], line_number: Int, room: Size) -> List<Group>? {
  var groups = List<Group>(), fits = true
  for block in seats.split('|') {
    for word in block.words() {
      if word == ".".bytes { continue }
      group = parse_group(word) else fail MapError.bad_seat(line_number, word)
      if groups.size < room { groups.push(group) } else { fits = false }
    }
  }

  if fits { groups } else { none }
}

fn parse_group(word: [u8]) -> Group? { Group.of(try word.parse_digits(10)) }
