// Words a race's results for a terminal.
import printf
import unicode
import ./chart
import ./policy { Policy }
import ./results { Results }
import ./verdict { Side, Verdict }
import ./wording { shuffled_label }

const policy_label = "your policy"

pub fn render(policy_name: Str, policy: Policy, seed: u64, results: Results) -> Text {
  sections = [
    heading(policy_name, policy, seed, results.policy.flights()),
    chart.render(policy_label, results.policy, shuffled_label, results.shuffled),
    summary_table(results),
    win_table(results),
    conclusion(policy, results),
  ]

  sections.join("\n")
}

fn heading(policy_name: Str, policy: Policy, seed: u64, flights: Int) -> Text {
  groups = policy.group_count().with_noun("group")
  "{printf.replace_control_chars(policy_name)} against a shuffled queue\n"
    + "{wording.cabin_size(policy.cabin)}, called in {groups}\n"
    + wording.flights_line(flights, seed)
}

fn summary_table(results: Results) -> Text {
  rows: List<List<Text>> = [
    ["Turns to board"] + wording.summary_titles,
    [policy_label] + wording.summary_cells(results.policy.summary()),
    [shuffled_label] + wording.summary_cells(results.shuffled.summary()),
  ]

  unicode.format_table(rows, [:left, :right, :right, :right, :right, :right, :right])
}

fn win_table(results: Results) -> Text {
  var rows: List<List<Text>> = [["Boarded first", "flights", "share"]]
  counts = [(policy_label, results.wins), ("tie", results.ties), (shuffled_label, results.losses)]
  for (label, count) in counts {
    rows.push([label, count.with_commas(), percent(count, results.policy.flights())])
  }

  unicode.format_table(rows, [:left, :right, :right])
}

// Only none is shown as 0.0%, and only all as 100.0%.
fn percent(part: Int, whole: Int) -> Text {
  rounded = (100.0 * F64(part) / F64(whole)).to_fixed(1)
  if rounded == "0.0" and part > 0 { return "<0.1%" }
  if rounded == "100.0" and part < whole { return ">99.9%" }
  "{rounded}%"
}

fn verdict_lines(outcome: Verdict<Side>) -> Text {
  match outcome {
    :too_few_flights => wording.too_few_line
    :too_close(_, _) => "Too close to call: luck could explain the difference in wins.\n"
    :winner(:policy, but_behind) => "Your policy wins!\n" + average_note(but_behind)
    :winner(:shuffled, but_behind) => "The shuffled queue wins.\n" + average_note(but_behind)
  }
}

fn average_note(ahead: Side?) -> Text {
  name: Text = match ahead {
    none => return ""
    some(:policy) => policy_label
    some(:shuffled) => "the {shuffled_label}"
  }

  "That goes by flights won. By average turns, as in a league, {name} is ahead.\n"
}

fn conclusion(policy: Policy, results: Results) -> Text {
  time_taken = 100.0 * results.policy.summary().mean / results.shuffled.summary().mean
  verdict_lines(verdict.of_race(results))
    + "On average, your policy takes {time_taken.to_fixed(1)}% of the shuffled queue's time.\n"
    + wording.perfect_line(policy.cabin)
}
