// Who sits where. Only a passenger's row matters to the aisle, so that's all a cabin records.
part proofs/cabin

// Empty seats don't count toward this.
pub const max_passengers = 1_000_000

// Someone sits down in every turn, so no flight takes more turns than it has passengers.
pub type TurnCount = Int where 0 <= it <= max_passengers

// Passengers are numbered from 0 in seat order, from the front of the cabin to the back.
pub type Passenger = Size

// Rows are numbered from 0, starting at the door.
pub type Row = Size

pub type Cabin { pub readonly row_of: List<Row> = [], pub readonly row_count: Size = 0 }
  claim @row_of.is_sorted()
  claim every row in @row_of { row < @row_count }

// Makes a cabin from the number of passengers in each row, front row first.
pub fn Cabin.new(row_sizes: [Size]) -> Cabin {
  var cabin = Cabin {}
  for size in row_sizes { cabin.add_row(size) }
  cabin
}

// Adds a row at the back.
pub fn Cabin.add_row(edit self, passengers: Size) {
  claim @row_of.size == old @row_of.size + passengers

  @row_of.grow_by(passengers, @row_count)
  @row_count += 1
}

pub fn Cabin.passenger_count(self) -> Size { @row_of.size }

// The number of passengers in a row, or none if the cabin has no such row.
pub spec fn Cabin.row_size(self, row: Int) -> Int? {
  if 0 <= row < @row_count { @row_of.count(other => other == row) } else { none }
}

fn Cabin.row_sizes(self) -> List<Size> {
  claim result.size == @row_count and every row, size in result { size == @row_size(row) }

  var sizes = List.filled(@row_count, Size(0))
  for row in @row_of { sizes[row] += 1 }

  sizes
}

// People in one row block each other, so no queue boards in fewer turns than this.
pub fn Cabin.fullest_row_size(self) -> Size { @row_sizes().max() else 0 }

// Returns the first row that has a different number of passengers, or that only one cabin has.
pub fn Cabin.first_different_row(self, other: Cabin) -> Row? {
  claim if result is some(row) { @row_size(row) != other.row_size(row) }
  claim every row in 0..(result else max(@row_count, other.row_count)) {
    @row_size(row) == other.row_size(row)
  }

  // No map is refused for a cabin that's the same, and none is let in with another.
  claim (result is none) == (self == other)

  (ours, theirs) = (@row_sizes(), other.row_sizes())
  for row in 0..max(ours.size, theirs.size) {
    if ours.get(row) != theirs.get(row) { return row }
  }

  proof sizes_decide_cabin(self, other)
  none
}

test "passengers are numbered from the front, and an empty row still counts" {
  cabin = Cabin.new([2, 0, 3])
  expect cabin.row_of == [0, 0, 2, 2, 2]
  expect cabin.row_count == 3
  expect cabin.fullest_row_size() == 3
}

test "the first row in which two cabins differ" {
  (one, other, row) = each(
    (Cabin([2, 2, 3]), Cabin([1, 3, 3]), 0),
    (Cabin([2, 0, 3]), Cabin([2, 3]), 1),
    (Cabin([2, 2]), Cabin([2, 2, 1]), 2),
    (Cabin([2, 2]), Cabin([2, 2, 0, 1]), 2),
  )
  expect one.first_different_row(other) == row and other.first_different_row(one) == row
  expect other.first_different_row(other) is none
}
