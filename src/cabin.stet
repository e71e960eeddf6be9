// Who sits where. Only a passenger's row matters to the aisle, so that's all a cabin records.

// Empty seats don't count toward this.
pub const max_passengers = 1_000_000

// Passengers are numbered from 0 in seat order, from the front of the cabin to the back.
pub type Passenger = Size

// Rows are numbered from 0, starting at the door.
pub type Row = Size

pub type Cabin { pub readonly row_of: List<Row> = [], pub readonly row_count: Size = 0 }
  claim @row_of.is_sorted()
  claim every row in @row_of { row < @row_count }

// Makes a cabin from the number of passengers in each row, front row first.
pub fn Cabin.new(row_sizes: [Size]) -> Cabin {
  var cabin = Cabin {}
  for size in row_sizes { cabin.add_row(size) }
  cabin
}

// Adds a row at the back.
pub fn Cabin.add_row(edit self, passengers: Size) {
  claim @row_of.size == old @row_of.size + passengers

  @row_of.grow_by(passengers, @row_count)
  @row_count += 1
}

pub fn Cabin.passenger_count(self) -> Size { @row_of.size }

// People in one row block each other, so no queue boards in fewer turns than this.
pub fn Cabin.fullest_row_size(self) -> Size {
  var sizes = List.filled(@row_count, Size(0))
  for row in @row_of { sizes[row] += 1 }
  sizes.max() else 0
}

test "passengers are numbered from the front, and an empty row still counts" {
  cabin = Cabin.new([2, 0, 3])
  expect cabin.row_of == [0, 0, 2, 2, 2]
  expect cabin.row_count == 3
  expect cabin.fullest_row_size() == 3
}
