// What `show` prints: a built-in policy as a seat map, under comments that say what it is.
import ./built_in { BuiltIn, Shape }
import ./seat_map { SeatMap }

fn title_comment(chosen: BuiltIn) -> Text { "# {chosen.title}: {chosen.description}\n" }

const order_comment = "# The front row is first. The lowest group boards first.\n"

// Shows the policy in a full cabin.
pub fn full(chosen: BuiltIn, shape: Shape) -> Text {
  var text = title_comment(chosen) + order_comment
  seat_map.draw(edit text, chosen.groups_by_row(shape), built_in.seats_on_left(shape.seats_per_row))
  text
}

// Shows the policy on a map's cabin. The result is bytes, since a file's name needn't be UTF-8.
pub fn fitted(chosen: BuiltIn, map_name: [u8], map: SeatMap, max_bytes: Size) -> List<u8> {
  claim if succeeds { result.size <= max_bytes }

  heading =
    concat([title_comment(chosen), "# Fitted to ", on_one_line(map_name), "\n", order_comment])
  policy = built_in.fitted_to([chosen], map)[0]
  concat([heading, map.redraw(policy.group_of, max_bytes - heading.size)])
}

// A line break would end a comment, and what follows it would be read as a row.
fn on_one_line(name: [u8]) -> List<u8> {
  claim not result.has('\n') and not result.has('\r')
  claim if not name.has('\n') and not name.has('\r') { result == name }

  var line = List<u8>()
  for byte in name {
    if byte is '\n' | '\r' { line.extend("\u{fffd}") } else { line.push(byte) }
  }

  line
}
