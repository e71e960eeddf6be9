// Draws two histograms of boarding times side by side, on one scale.
import unicode
import ./times { Times }

// Wider ranges of times are drawn with several turns to a line.
const max_lines = 30
const bar_columns = 28

// The blocks that fill 0 to 7 eighths of a column.
const partial_blocks: List<Text> = ["", "▏", "▎", "▍", "▌", "▋", "▊", "▉"]

// The flights of each side that took from `first` to `last` turns, including both.
type Band { first: Int, last: Int, left: Int, right: Int }

pub fn render(left_label: Str, left: Times, right_label: Str, right: Times) -> Text {
  bands = split_into_bands(left, right)
  tallest = bands.map(band => max(band.left, band.right)).max() else panic("there's a flight")
  var rows: List<List<Text>> = [["Turns", left_label.pad_end(bar_columns), right_label]]
  for band in bands {
    turns = if band.first == band.last { "{band.first}" } else { "{band.first}-{band.last}" }
    rows.push([turns, bar(band.left, tallest), bar(band.right, tallest)])
  }

  unicode.format_table(rows, [:right])
}

// Covers all the times of both sides, in bands of equal width.
fn split_into_bands(left: Times, right: Times) -> List<Band> {
  best = min(left.summary().best, right.summary().best)
  worst = max(left.summary().worst, right.summary().worst)
  width = (worst - best + 1).ceil_div(max_lines)
  var bands = List<Band>()
  for first in best..=worst by width {
    last = min(first + width - 1, worst)
    bands.push(Band {
      first,
      last,
      left: left.flights_taking[first..last + 1].sum(),
      right: right.flights_taking[first..last + 1].sum(),
    })
  }

  bands
}

// A dot marks flights that are too few to draw, so a blank always means none.
fn bar(flights: Int, tallest: Int) -> Text {
  eighths = Int(i128(flights) * (8 * bar_columns) / tallest)
  if eighths == 0 and flights > 0 { return "·" }
  "█".repeat(eighths / 8) + partial_blocks[eighths % 8]
}
