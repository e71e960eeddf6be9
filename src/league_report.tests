import ./cabin { TurnCount }
import ./contest { league }
import ./policy { Policy }
import ./sample_scores { scores_of }

fn report_of(names: [Text], policies: [Policy]) -> Text {
  render(Lineup { names, policies }, 1, league(policies, 100, 1))
}

test "the shuffled queue can win" {
  front_first = Policy([[1], [2], [3], [4]])
  expect report_of(["a", "b"], [front_first, front_first]).contains("\nWinner: shuffled queue\n")
}

test "a file's name can't send commands to the terminal" {
  text = report_of(["a\u{1b}[2J\n", "b"], [Policy([[2], [1]]), Policy([[1], [2]])])
  expect text.count("a\u{fffd}[2J\u{fffd}") == 4 and not text.contains("\u{1b}")
}

test "thousands of groups and turns are written as in a race" {
  one_by_one = Policy([List.filled_by(1200, seat => seat)])
  expect report_of(["a", "b"], [one_by_one, one_by_one])
    .contains("    1  a                1,200  1200.00     0.00  1,200   1,200       1,200  1,200\n")
}

// Of 40 flights, an entrant takes 30 turns on its slow ones, and its usual turns on the rest.
table Form  | usual: TurnCount | slow_flights: Size {
  steady    | 3                | 0
  slower    | 4                | 0
  erratic   | 2                | 15
  wilder    | 1                | 19
  half_slow | 2                | 20
}

fn Form.turns(self) -> List<TurnCount> {
  List.filled_by(40, flight => if flight < @slow_flights { TurnCount(30) } else { @usual })
}

test "a league names the highest rival that boarded first more often than its winner, if any" {
  turns = [each(Form.all), each(Form.all), each(Form.all), each(Form.all)].map(form => form.turns())
  entered = Lineup { names: ["a", "b\n", "c"], policies: List.filled(3, Policy([[1]])) }
  lines = render(entered, 1, scores_of(turns, max_turns: 30)).lines()
  ending = lines[(lines.find_last_where(line => line == "") else panic("no verdict")) + 1..]

  names: List<Text> = ["a", "b\u{fffd}", "c", "shuffled queue"]
  var expected = List<Text>()
  if names.find_where(name => ending[0] == "Winner: {name}") is some(winner) {
    for rival in [0, 1, 2, 3].sorted_by(entrant => turns[entrant].sum(taken => Int(taken))) {
      leads = List.filled_by(40, flight => turns[rival][flight] - turns[winner][flight])
      if leads.count(lead => lead < 0) > leads.count(lead => lead > 0) {
        expected.push(
          "That goes by average turns. Head to head, {names[rival]} boarded first more often."
        )
      }
    }
  }

  expect ending[1..ending.size - 1].map(line => Text(line)) == expected.first_items(1)
}
