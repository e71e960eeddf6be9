// Words a league's results for a terminal.
import printf
import unicode
import ./lineup { Lineup }
import ./score { Score, duel_between }
import ./standings { Standing, rank }
import ./verdict { Verdict }
import ./wording

// The scores are the policies', and then the shuffled queue's.
pub fn render(lineup: Lineup, seed: u64, scores: [Score]) -> Text {
  policies = lineup.policies
  cabin = policies[0].cabin
  names = lineup.names.map(name => printf.replace_control_chars(name)) + [wording.shuffled_label]
  group_counts = policies.map(policy => policy.group_count()) + [1]
  ranked = rank(scores.map(score => score.times.total_turns()))
  sections = [
    "League of {policies.size} policies and a shuffled queue\n{wording.cabin_size(cabin)}\n"
      + fitted_line(lineup.fitted_to)
      + wording.flights_line(scores[0].times.flights(), seed),
    standings_table(names, group_counts, scores, ranked),
    head_to_head_table(names, scores, ranked),
    verdict_lines(verdict.of_league(scores, ranked), names) + wording.perfect_line(cabin),
  ]

  sections.join("\n")
}

fn fitted_line(map_name: Text?) -> Text {
  name = map_name else return ""
  "Built-in policies fitted to {printf.replace_control_chars(name)}\n"
}

fn standings_table(
  names: [Text],
  group_counts: [Size],
  scores: [Score],
  ranked: [Standing],
) -> Text {
  var rows: List<List<Text>> = [["Place", "entrant", "groups"] + wording.summary_titles]
  for Standing { place, entrant } in ranked {
    labels: List<Text> = ["{place}", names[entrant], group_counts[entrant].with_commas()]
    rows.push(labels + wording.summary_cells(scores[entrant].times.summary()))
  }

  unicode.format_table(rows, [
    :right,
    :left,
    :right,
    :right,
    :right,
    :right,
    :right,
    :right,
    :right,
  ])
}

fn head_to_head_table(names: [Text], scores: [Score], ranked: [Standing]) -> Text {
  var rows: List<List<Text>> = [["Head to head", "against", "wins", "ties", "losses"]]
  for at, higher in ranked {
    for lower in ranked[at + 1..] {
      duel = duel_between(scores, higher.entrant, lower.entrant)
      pair: List<Text> = [names[higher.entrant], names[lower.entrant]]
      rows.push(pair + [duel.wins, duel.ties, duel.losses].map(count => count.with_commas()))
    }
  }

  unicode.format_table(rows, [:left, :left, :right, :right, :right])
}

fn verdict_lines(outcome: Verdict<Size>, names: [Text]) -> Text {
  match outcome {
    :too_few_flights => wording.too_few_line
    :too_close(top, rival) => "Too close to call between {names[top]} and {names[rival]}.\n"
    :winner(top, none) => "Winner: {names[top]}\n"
    :winner(top, some(rival)) => "Winner: {names[top]}\n"
      + "That goes by average turns. Head to head, {names[rival]} boarded first more often.\n"
  }
}
