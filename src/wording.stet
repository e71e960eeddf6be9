// The words that a race's report and a league's have in common.
import ./cabin { Cabin }
import ./times { Summary }
import ./verdict { min_flights }

pub const shuffled_label = "shuffled queue"

pub fn cabin_size(cabin: Cabin) -> Text {
  "{cabin.passenger_count().with_noun("passenger")} in {cabin.row_count.with_noun("row")}"
}

pub fn flights_line(flights: Int, seed: u64) -> Text {
  "{flights.with_noun("flight")}, seed {seed}\n"
}

pub const summary_titles: List<Text> = [
  "average", "std dev", "best", "median", "95% within", "worst",
]

pub fn summary_cells(summary: Summary) -> List<Text> {
  whole_turns = [summary.best, summary.median, summary.p95, summary.worst]
  var cells: List<Text> = [summary.mean.to_fixed(2), summary.deviation.to_fixed(2)]
  cells + whole_turns.map(turns => turns.with_commas())
}

pub const too_few_line: Text = "Too few flights to call: a verdict needs at least {min_flights}.\n"

pub fn perfect_line(cabin: Cabin) -> Text {
  "A perfect policy would board this cabin in {cabin.fullest_row_size().with_noun("turn")}.\n"
}
