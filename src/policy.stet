// A policy gives each of a cabin's passengers a boarding group, and the lowest group boards first.
// src/seat_map.stet reads and writes one as a seat map.
import ./cabin { Cabin, max_passengers }

pub type Group = Int where it >= 0

pub type Policy { pub readonly cabin: Cabin = Cabin([]), pub readonly group_of: List<Group> = [] }
  // Every passenger has a group.
  claim @group_of.size == @cabin.row_of.size
  // No cabin is too large, even while it's being read.
  claim @group_of.size <= max_passengers

// Makes a policy from each row's groups, front row first.
pub fn Policy.new(rows: [List<Group>]) -> Policy {
  proved require rows.sum(groups => groups.size) <= max_passengers

  var policy = Policy {}
  for groups in rows { policy.add_row(groups) }
  policy
}

// Adds a row at the back.
pub fn Policy.add_row(edit self, groups: [Group]) {
  proved require @group_of.size + groups.size <= max_passengers

  @cabin.add_row(groups.size)
  @group_of.extend(groups)
}

pub fn Policy.group_count(self) -> Size { Set.of(@group_of).size }

// Returns another policy for the same cabin.
pub fn Policy.with_groups(self, take group_of: List<Group>) -> Policy {
  require group_of.size == @group_of.size

  Policy { cabin: @cabin, group_of }
}
