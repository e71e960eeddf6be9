// Words a league's results for a terminal.
import printf
import unicode
import ./lineup { Lineup }
import ./score { Score, duel_between }
import ./standings
import ./times { Summary }
import ./verdict { Verdict }
import ./wording

// What the tables say about one entrant. `number` is where its score is among the scores.
type Entrant { number: Size, place: Int, name: Text, group_count: Size, summary: Summary }

// The scores are the policies', and then the shuffled queue's.
pub fn render(lineup: Lineup, seed: u64, scores: [Score]) -> Text {
  cabin = lineup.policies[0].cabin
  in_order = standings.from_totals(scores.map(score => score.times.total_turns()))
  entrants = in_order.map(standing => Entrant {
    number: standing.entrant,
    place: standing.place,
    name: entrant_name(lineup, standing.entrant),
    group_count: lineup.policies.get(standing.entrant)?.group_count() else 1,
    summary: scores[standing.entrant].times.summary(),
  })

  sections = [
    "League of {lineup.policies.size} policies and a shuffled queue\n{wording.cabin_size(cabin)}\n"
      + fitted_line(lineup.fitted_to)
      + wording.flights_line(scores[0].times.flights(), seed),
    standings_table(entrants),
    head_to_head_table(entrants, scores),
    verdict_lines(verdict.of_league(scores, in_order), lineup) + wording.perfect_line(cabin),
  ]

  sections.join("\n")
}

fn entrant_name(lineup: Lineup, number: Size) -> Text {
  name = lineup.names.get(number) else return wording.shuffled_label
  printf.replace_control_chars(name)
}

fn fitted_line(map_name: Text?) -> Text {
  name = map_name else return ""
  "Built-in policies fitted to {printf.replace_control_chars(name)}\n"
}

fn standings_table(entrants: [Entrant]) -> Text {
  var rows: List<List<Text>> = [["Place", "entrant", "groups"] + wording.summary_titles]
  for entrant in entrants {
    labels: List<Text> = ["{entrant.place}", entrant.name, entrant.group_count.with_commas()]
    rows.push(labels + wording.summary_cells(entrant.summary))
  }

  unicode.format_table(rows, [
    :right,
    :left,
    :right,
    :right,
    :right,
    :right,
    :right,
    :right,
    :right,
  ])
}

fn head_to_head_table(entrants: [Entrant], scores: [Score]) -> Text {
  var rows: List<List<Text>> = [["Head to head", "against", "wins", "ties", "losses"]]
  for at, higher in entrants {
    for lower in entrants[at + 1..] {
      duel = duel_between(scores, higher.number, lower.number)
      pair: List<Text> = [higher.name, lower.name]
      rows.push(pair + [duel.wins, duel.ties, duel.losses].map(count => count.with_commas()))
    }
  }

  unicode.format_table(rows, [:left, :left, :right, :right, :right])
}

fn verdict_lines(outcome: Verdict<Size>, lineup: Lineup) -> Text {
  match outcome {
    :too_few_flights => wording.too_few_line
    :too_close(top, rival) =>
      "Too close to call between {entrant_name(lineup, top)} and {entrant_name(lineup, rival)}.\n"
    :winner(top, but_behind) =>
      "Winner: {entrant_name(lineup, top)}\n" + head_to_head_note(but_behind, lineup)
  }
}

fn head_to_head_note(ahead: Size?, lineup: Lineup) -> Text {
  name = entrant_name(lineup, ahead else return "")
  "That goes by average turns. Head to head, {name} boarded first more often.\n"
}
