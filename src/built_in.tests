import ./contest
import ./shown_map

const four_rows = Shape { rows: 4, seats_per_row: 4 }

test "each policy's groups in a small cabin" {
  expect BuiltIn.free_for_all.policy(four_rows) == Policy(List.filled(4, [1, 1, 1, 1]))
  expect BuiltIn.back_to_front.policy(four_rows)
    == Policy([[4, 4, 4, 4], [3, 3, 3, 3], [2, 2, 2, 2], [1, 1, 1, 1]])
  expect BuiltIn.front_to_back.policy(four_rows)
    == Policy([[1, 1, 1, 1], [2, 2, 2, 2], [3, 3, 3, 3], [4, 4, 4, 4]])
  expect BuiltIn.outside_in.policy(four_rows) == Policy(List.filled(4, [1, 2, 2, 1]))
  expect BuiltIn.reverse_pyramid.policy(four_rows)
    == Policy([[4, 5, 5, 4], [3, 4, 4, 3], [2, 3, 3, 2], [1, 2, 2, 1]])
  expect BuiltIn.steffen.policy(four_rows)
    == Policy([[8, 16, 14, 6], [4, 12, 10, 2], [7, 15, 13, 5], [3, 11, 9, 1]])
}

test "zones that can't be equal, and an odd number of seats" {
  expect BuiltIn.back_to_front.policy(Shape { rows: 6, seats_per_row: 1 }).group_of
    == [4, 3, 3, 2, 1, 1]
  expect BuiltIn.outside_in.policy(Shape { rows: 1, seats_per_row: 5 }).group_of == [1, 2, 3, 2, 1]
}

type Few = Int where 1 <= it <= 9

test "Steffen's method gives each seat a group of its own" (rows: Few, seats_per_row: Few) {
  policy = BuiltIn.steffen.policy(Shape { rows, seats_per_row })
  expect Set.of(policy.group_of).size == rows * seats_per_row
}

test "Steffen's method takes a turn for each of its twelve waves" {
  results = contest.race(BuiltIn.steffen.policy(Shape { rows: 17, seats_per_row: 6 }), 3, 1)
  expect results.policy.flights_taking[12] == 3
}

test "each policy is found by its title" (built_in: BuiltIn) {
  expect find(built_in.title) == built_in
}

fn fit(built_in: BuiltIn, seat_map: Str) -> Policy {
  fitted_to([built_in], SeatMap(seat_map.bytes))[0]
}

test "empty rows and seats count in fitting a policy to a map, and bars don't" {
  expect fit(:outside_in, "7 | . 7 7 7 7\n. 7 7 |\n") == Policy([[1, 3, 3, 2, 1], [2, 1]])
  expect fit(:back_to_front, "7\n. .\n\n7 7\n|\n") == Policy([[4], [], [2, 2], []])
}

type TakenSeats = List<Bool> where 1 <= it.size <= 9
type TakenRows = List<TakenSeats> where it.size <= 9

test "a fitted seat has the group that's shown for it" (built_in: BuiltIn, rows: TakenRows) {
  if not rows.any(seats => seats.has(true)) { return }

  var seat_map = "", fitted_map = ""
  for row, seats in rows {
    shown = shown_map.full(built_in, Shape { rows: rows.size, seats_per_row: seats.size })
    groups = shown.lines()[row + 2].words().filter(word => word != "|")
    for seat, is_taken in seats {
      seat_map.add(if is_taken { "0 " } else { ". " })
      fitted_map.add(if is_taken { "{groups[seat]} " } else { ". " })
    }

    seat_map.add("\n")
    fitted_map.add("\n")
  }

  expected = SeatMap(fitted_map.bytes).policy
  expect fit(built_in, seat_map) == expected
  expect SeatMap(shown_map.fitted(built_in, "mine", SeatMap(seat_map.bytes), 32_000_000)).policy
    == expected
}

test "a policy fits a map whose rows times seats are over a million" {
  seat_map = "1 {". ".repeat(1998)}1\n{".\n".repeat(1999)}"
  expect fit(:steffen, seat_map).group_of == [4000, 3000]
}
