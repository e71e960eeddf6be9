import ./policy { Policy }
import ./seat_map { TooLong }

type Few = Int where 1 <= it <= 9

test "a seat map reads back as the same policy" (chosen: BuiltIn, rows: Few, seats_per_row: Few) {
  shape = Shape.or_default(rows, seats_per_row) else panic("the cabin is small")
  expect SeatMap(full(chosen, shape).bytes).policy == chosen.policy(shape)
}

test "no name changes how a fitted map reads" (start: List<u8>, end: List<u8>) {
  name = concat([start, each("", "\n", "\r", "\r\n"), "7 7 7", end])
  expect SeatMap(fitted(:outside_in, name, SeatMap("0 0"), 32_000_000)).policy == Policy([[1, 1]])
}

test "a fitted map's comments count toward its limit" (chosen: BuiltIn, name: List<u8>) {
  map = SeatMap("0|.\n0")
  whole = fitted(chosen, name, map, 32_000_000)
  expect fitted(chosen, name, map, whole.size) == whole
  expect fitted(chosen, name, map, each(0, whole.size - 1)) fails TooLong {}
}
