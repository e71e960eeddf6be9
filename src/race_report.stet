// Words a race's results for a terminal.
import printf
import unicode
import ./chart
import ./contest { Results }
import ./policy { Policy }
import ./wording { min_flights, shuffled_label, too_few_line }

const policy_label = "your policy"

pub fn render(policy_name: Str, policy: Policy, seed: u64, results: Results) -> Text {
  sections = [
    heading(policy_name, policy, seed, results.policy.flights()),
    chart.render(policy_label, results.policy, shuffled_label, results.shuffled),
    summary_table(results),
    win_table(results),
    conclusion(policy, results),
  ]

  sections.join("\n")
}

fn heading(policy_name: Str, policy: Policy, seed: u64, flights: Int) -> Text {
  groups = policy.group_count().with_noun("group")
  "{printf.replace_control_chars(policy_name)} against a shuffled queue\n"
    + "{wording.cabin_size(policy.cabin)}, called in {groups}\n"
    + wording.flights_line(flights, seed)
}

fn summary_table(results: Results) -> Text {
  rows: List<List<Text>> = [
    ["Turns to board"] + wording.summary_titles,
    [policy_label] + wording.summary_cells(results.policy.summary()),
    [shuffled_label] + wording.summary_cells(results.shuffled.summary()),
  ]

  unicode.format_table(rows, [:left, :right, :right, :right, :right, :right, :right])
}

fn win_table(results: Results) -> Text {
  var rows: List<List<Text>> = [["Boarded first", "flights", "share"]]
  counts = [(policy_label, results.wins), ("tie", results.ties), (shuffled_label, results.losses)]
  for (label, count) in counts {
    rows.push([label, count.with_commas(), percent(count, results.policy.flights())])
  }

  unicode.format_table(rows, [:left, :right, :right])
}

// Only none is shown as 0.0%, and only all as 100.0%.
fn percent(part: Int, whole: Int) -> Text {
  rounded = (100.0 * F64(part) / F64(whole)).to_fixed(1)
  if rounded == "0.0" and part > 0 { return "<0.1%" }
  if rounded == "100.0" and part < whole { return ">99.9%" }
  "{rounded}%"
}

table Verdict   | sentence: Str {
  policy_wins   | "Your policy wins!"
  shuffled_wins | "The shuffled queue wins."
  too_close     | "Too close to call: luck could explain the difference in wins."
}

// A sign test. Between equals, wins minus losses has a standard deviation of the square root of
// their sum, and the winner has to lead by more than three of those.
fn verdict(wins: Int, losses: Int) -> Verdict {
  lead = i128(wins) - losses
  if lead * lead <= 9 * (i128(wins) + losses) { return :too_close }
  if lead > 0 { :policy_wins } else { :shuffled_wins }
}

fn verdict_lines(results: Results) -> Text {
  outcome = verdict(results.wins, results.losses)
  if outcome == :too_close and results.policy.flights() < min_flights { return too_few_line }

  loser = faster_loser(outcome, results) else return "{outcome.sentence}\n"
  "{outcome.sentence}\n"
    + "That goes by flights won. By average turns, as in a league, {loser} is ahead.\n"
}

// Names the side that lost the race, if it took fewer turns in all.
fn faster_loser(outcome: Verdict, results: Results) -> Text? {
  (ours, theirs) = (results.policy.total_turns(), results.shuffled.total_turns())
  match outcome {
    :policy_wins if theirs < ours => "the {shuffled_label}"
    :shuffled_wins if ours < theirs => policy_label
    else => none
  }
}

fn conclusion(policy: Policy, results: Results) -> Text {
  time_taken = 100.0 * results.policy.summary().mean / results.shuffled.summary().mean
  verdict_lines(results)
    + "On average, your policy takes {time_taken.to_fixed(1)}% of the shuffled queue's time.\n"
    + wording.perfect_line(policy.cabin)
}
