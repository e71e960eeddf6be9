// Decides who has won a race or a league. The reports only put the answer into words.
//
// A race goes by flights won and a league by total turns, but both ask the same question: is the
// lead more than luck could explain?
import ./duel { Duel }
import ./results { Results }
import ./score { Score, duel_between }
import ./standings { Standing }

// `but_behind` is a rival that's ahead of the winner by the other measure, if there is one.
pub type Verdict<Entrant> =
  | too_few_flights
  | too_close(Entrant, rival: Entrant)
  | winner(Entrant, but_behind: Entrant?)

// A lead is more than luck could explain if it's over this many standard deviations.
const clear_deviations = 3

// Over n flights, a lead is at most the square root of n standard deviations, and it's just that if
// it's the same on every flight. So this is the fewest flights in which anyone can win.
pub const min_flights = clear_deviations * clear_deviations + 1

claim min_flights == 10

// Takes the sum of an entrant's leads on each flight, and the sum of their squares. Between equals,
// the first has a standard deviation of the square root of the second.
fn is_beyond_luck(total_lead: i128, squared_leads: i128) -> Bool {
  proved require 0 <= squared_leads <= i128.max_value() / (clear_deviations * clear_deviations)

  if total_lead <= 0 { return false }

  // A square that's too large for an i128 is more than any number that fits in one.
  square = total_lead.checked_mul(total_lead) else return true
  square > clear_deviations * clear_deviations * squared_leads
}

pub type Side = policy | shuffled

pub fn of_race(results: Results) -> Verdict<Side> {
  if results.policy.flights() < min_flights { return :too_few_flights }

  (ours, theirs) = (results.policy.total_turns(), results.shuffled.total_turns())
  if has_clearly_more_wins(results.wins, results.losses) {
    :winner(:policy, if theirs < ours { :shuffled } else { none })
  } else if has_clearly_more_wins(results.losses, results.wins) {
    :winner(:shuffled, if ours < theirs { :policy } else { none })
  } else {
    :too_close(:policy, :shuffled)
  }
}

// A sign test, in which a win is a lead of 1 and a loss is a lead of -1.
fn has_clearly_more_wins(wins: Int, losses: Int) -> Bool {
  proved require wins >= 0, losses >= 0
  claim if result { wins + losses >= min_flights }

  is_beyond_luck(i128(wins) - losses, i128(wins) + losses)
}

// Entrants are numbered as their scores are. Where it names a rival, that's the highest in the
// standings that it could name.
pub fn of_league(scores: [Score], standings: [Standing]) -> Verdict<Size> {
  require standings.size > 0

  top = standings[0].entrant
  if scores[top].times.flights() < min_flights { return :too_few_flights }

  rivals = standings[1..].map(standing => standing.entrant)
  close = rivals.first_where(rival => not is_clearly_ahead(duel_between(scores, top, rival)))
  if close is some(rival) { return :too_close(top, rival) }
  :winner(top, rivals.first_where(rival => has_more_losses(duel_between(scores, top, rival))))
}

pub fn is_clearly_ahead(duel: Duel) -> Bool {
  claim result
    == (duel.total_lead > 0 and duel.total_lead * duel.total_lead > 9 * duel.squared_leads)
  claim never panics

  is_beyond_luck(duel.total_lead, duel.squared_leads)
}

fn has_more_losses(duel: Duel) -> Bool { duel.losses > duel.wins }

// "Too few flights" never hides a league's winner. `has_clearly_more_wins` says as much for a race.
pub proof fn nobody_is_clearly_ahead_in_too_few_flights(duel: Duel, leads: [Int]) {
  require duel.describes(leads), leads.size < min_flights
  claim not is_clearly_ahead(duel)

  squares_are_not_negative(leads, min_flights - 1, leads.sum())
}

// This is the sum of (scale * lead - offset)^2 over the leads, multiplied out.
proof fn squares_are_not_negative(leads: [Int], scale: Int, offset: Int) {
  decreases leads.size
  claim scale * scale * leads.sum(lead => lead * lead)
      - 2 * scale * offset * leads.sum()
      + leads.size * offset * offset
    >= 0

  if leads.last() is some(last) {
    squares_are_not_negative(leads[..leads.size - 1], scale, offset)
    prove (scale * last - offset) * (scale * last - offset) >= 0
  }
}
