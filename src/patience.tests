import ./slow_cabin { longest_chain, simulate_boarding }

// With few rows, many passengers share one.
type NearRow = Int where 0 <= it < 6

fn turns_for(rows: [Row]) -> Size {
  var tops = List.filled(rows.size, Row(0))
  count_piles(List.filled_by(rows.size, i => Passenger(i)), rows, edit tops)
}

test "queues that can be timed by hand" {
  expect turns_for([]) == 0
  expect turns_for([7]) == 1
  expect turns_for([3, 2, 1, 0]) == 1  // Nobody has to pass anyone.
  expect turns_for([0, 1, 2, 3]) == 4
  expect turns_for([2, 2, 2]) == 3              // Someone in the same row blocks too.
  expect turns_for([4, 1, 3, 1, 2, 0, 5]) == 4  // The longest chain is 1, 1, 2, 5.
}

test "the piles, the simulation and the longest chain agree" (near_rows: List<NearRow>) {
  rows = near_rows.map(row => Row(row))
  expect turns_for(rows) == simulate_boarding(rows)
  expect turns_for(rows) == longest_chain(rows)
}

test "rows may be any distance apart" (rows: List<Row>) {
  expect turns_for(rows) == simulate_boarding(rows)
}
