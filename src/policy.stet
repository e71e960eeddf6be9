// A policy gives each passenger a boarding group. It's written as a map of the cabin:
//
//     # A line for each row, front row first. The lowest group boards first.
//     2 2 | 2 .
//     1 1 | 1 1
//
// A bar is the aisle and a period is an empty seat. Both are only there for the reader.
import ./cabin { Cabin, max_passengers }

pub type Group = Int where it >= 0

pub type Policy { pub readonly cabin: Cabin = Cabin([]), pub readonly group_of: List<Group> = [] }
  // Every passenger has a group.
  claim @group_of.size == @cabin.row_of.size
  // No cabin is too large, even while it's being read.
  claim @group_of.size <= max_passengers

// Makes a policy from each row's groups, front row first.
pub fn Policy.new(rows: [List<Group>]) -> Policy {
  var policy = Policy {}
  for groups in rows { policy.add_row(groups) }
  policy
}

fn Policy.add_row(edit self, groups: [Group]) {
  @cabin.add_row(groups.size)
  @group_of.extend(groups)
}

pub type MapError = bad_seat(line_number: Int, word: Text) | no_passengers

const byte_order_mark: [u8] = [0xEF, 0xBB, 0xBF]
const line_ends = ascii_set("\r\n")

// Reads a seat map. It takes bytes, so that a comment can be in any encoding.
pub fn parse(seat_map: [u8]) -> Policy {
  var policy = Policy {}
  text = (seat_map.strip_prefix(byte_order_mark) else seat_map).replace("\r\n", "\n")
  for index, line in text.split_in(line_ends) {
    line_number = index + 1
    (seats, _) = line.cut('#')
    if not seats.trim().is_empty() { policy.add_row(parse_row(seats, line_number)) }
  }

  if policy.group_of.is_empty() { fail MapError.no_passengers }
  policy
}

fn parse_row(seats: [u8], line_number: Int) -> List<Group> {
  var groups = List<Group>()
  for block in seats.split('|') {
    for word in block.words() {
      if word == ".".bytes { continue }
      group = parse_group(word) else fail MapError.bad_seat(line_number, word.utf8_lossy())
      groups.push(group)
    }
  }

  groups
}

fn parse_group(word: [u8]) -> Group? { Group.of(try word.parse_digits(10)) }
