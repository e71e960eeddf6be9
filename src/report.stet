// Words a race's results for a terminal. A league's report shares the parts that are public.
import printf
import unicode
import ./cabin { Cabin }
import ./chart
import ./contest { Results }
import ./policy { Policy }
import ./times { Summary }

const policy_label = "your policy"
pub const shuffled_label = "shuffled queue"

pub fn render(policy_name: Str, policy: Policy, seed: u64, results: Results) -> Text {
  sections = [
    heading(policy_name, policy, seed, results.policy.flights()),
    chart.render(policy_label, results.policy, shuffled_label, results.shuffled),
    summary_table(results),
    win_table(results),
    conclusion(policy, results),
  ]

  sections.join("\n")
}

fn heading(policy_name: Str, policy: Policy, seed: u64, flights: Int) -> Text {
  groups = policy.group_count().with_noun("group")
  "{printf.replace_control_chars(policy_name)} against a shuffled queue\n"
    + "{cabin_size(policy.cabin)}, called in {groups}\n"
    + flights_line(flights, seed)
}

pub fn cabin_size(cabin: Cabin) -> Text {
  "{cabin.passenger_count().with_noun("passenger")} in {cabin.row_count.with_noun("row")}"
}

pub fn flights_line(flights: Int, seed: u64) -> Text {
  "{flights.with_noun("flight")}, seed {seed}\n"
}

fn summary_table(results: Results) -> Text {
  rows: List<List<Text>> = [
    ["Turns to board"] + summary_titles,
    [policy_label] + summary_cells(results.policy.summary()),
    [shuffled_label] + summary_cells(results.shuffled.summary()),
  ]

  unicode.format_table(rows, [:left, :right, :right, :right, :right, :right, :right])
}

pub const summary_titles: List<Text> = [
  "average", "std dev", "best", "median", "95% within", "worst",
]

pub fn summary_cells(summary: Summary) -> List<Text> {
  ranks = [summary.best, summary.median, summary.p95, summary.worst]
  var cells: List<Text> = [summary.mean.to_fixed(2), summary.deviation.to_fixed(2)]
  cells + ranks.map(turns => turns.with_commas())
}

fn win_table(results: Results) -> Text {
  var rows: List<List<Text>> = [["Boarded first", "flights", "share"]]
  counts = [(policy_label, results.wins), ("tie", results.ties), (shuffled_label, results.losses)]
  for (label, count) in counts {
    rows.push([label, count.with_commas(), percent(count, results.policy.flights())])
  }

  unicode.format_table(rows, [:left, :right, :right])
}

// Only none is shown as 0.0%, and only all as 100.0%.
fn percent(part: Int, whole: Int) -> Text {
  rounded = (100.0 * F64(part) / F64(whole)).to_fixed(1)
  if rounded == "0.0" and part > 0 { return "<0.1%" }
  if rounded == "100.0" and part < whole { return ">99.9%" }
  "{rounded}%"
}

table Verdict   | sentence: Str {
  policy_wins   | "Your policy wins!"
  shuffled_wins | "The shuffled queue wins."
  too_close     | "Too close to call: luck could explain the difference in wins."
}

// In fewer flights than this, no lead is more than luck could explain, in a race or a league.
pub const min_flights = 10
pub const too_few_line: Text = "Too few flights to call: a verdict needs at least {min_flights}.\n"

// A sign test. Between equals, wins minus losses has a standard deviation of the square root of
// their sum, and the winner has to lead by more than three of those.
fn verdict(wins: Int, losses: Int) -> Verdict {
  lead = i128(wins) - losses
  if lead * lead <= 9 * (i128(wins) + losses) { return :too_close }
  if lead > 0 { :policy_wins } else { :shuffled_wins }
}

fn verdict_lines(results: Results) -> Text {
  outcome = verdict(results.wins, results.losses)
  if outcome == :too_close and results.policy.flights() < min_flights { return too_few_line }

  loser = faster_loser(outcome, results) else return "{outcome.sentence}\n"
  "{outcome.sentence}\n"
    + "That goes by flights won. By average turns, as in a league, {loser} is ahead.\n"
}

// Names the side that lost the race, if it took fewer turns in all.
fn faster_loser(outcome: Verdict, results: Results) -> Text? {
  (ours, theirs) = (results.policy.total_turns(), results.shuffled.total_turns())
  match outcome {
    :policy_wins if theirs < ours => "the {shuffled_label}"
    :shuffled_wins if ours < theirs => policy_label
    else => none
  }
}

fn conclusion(policy: Policy, results: Results) -> Text {
  time_taken = 100.0 * results.policy.summary().mean / results.shuffled.summary().mean
  verdict_lines(results)
    + "On average, your policy takes {time_taken.to_fixed(1)}% of the shuffled queue's time.\n"
    + perfect_line(policy.cabin)
}

pub fn perfect_line(cabin: Cabin) -> Text {
  "A perfect policy would board this cabin in {cabin.fullest_row_size().with_noun("turn")}.\n"
}
