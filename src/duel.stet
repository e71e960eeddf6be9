// How one entrant did against another, flight by flight. Its lead on a flight is how many fewer
// turns it took, which may be negative.
import ./cabin { TurnCount, max_passengers }

pub type Duel {
  pub readonly wins: Int = 0,
  pub readonly ties: Int = 0,
  pub readonly losses: Int = 0,
  pub readonly total_lead: i128 = 0,
  pub readonly squared_leads: i128 = 0,
}
  claim @wins >= 0 and @ties >= 0 and @losses >= 0 and @wins + @ties + @losses <= Int.max_value()
  // These keep the sums exact for any number of flights.
  claim -max_passengers * @losses <= @total_lead <= max_passengers * @wins
  claim 0 <= @squared_leads <= max_passengers * max_passengers * (@wins + @ties + @losses)

pub spec fn Duel.flights(self) -> Int { @wins + @ties + @losses }

// It has what `before` had, and the flights that had these leads.
pub spec fn Duel.has_added(self, before: Duel, leads: [Int]) -> Bool {
  @wins == before.wins + leads.count(lead => lead > 0)
    and @ties == before.ties + leads.count(lead => lead == 0)
    and @losses == before.losses + leads.count(lead => lead < 0)
    and @flights() == before.flights() + leads.size
    and @total_lead == before.total_lead + leads.sum()
    and @squared_leads == before.squared_leads + leads.sum(lead => lead * lead)
}

// It's the duel of just the flights that had these leads.
pub spec fn Duel.describes(self, leads: [Int]) -> Bool { @has_added(Duel {}, leads) }

pub spec fn Duel.is_sum_of(self, one: Duel, other: Duel) -> Bool {
  @wins == one.wins + other.wins
    and @ties == one.ties + other.ties
    and @losses == one.losses + other.losses
    and @total_lead == one.total_lead + other.total_lead
    and @squared_leads == one.squared_leads + other.squared_leads
}

pub spec fn leads_of(ours: [TurnCount], theirs: [TurnCount]) -> [Int] {
  range_list(0, ours.size).map(flight => (theirs.get(flight) else 0) - (ours.get(flight) else 0))
}

pub fn Duel.unplayed() -> Duel { Duel {} }

// The squared leads of this many flights fit in an Int, which is quicker to add to than an i128.
const max_flights_at_once = 1024

// Makes a duel from each side's turns on the same flights.
pub fn Duel.new(ours: [TurnCount], theirs: [TurnCount]) -> Duel {
  require ours.size == theirs.size <= max_flights_at_once
  claim result.describes(leads_of(ours, theirs))

  var wins = 0, losses = 0, total_lead = 0, squared_leads = 0
  for flight, turns in ours {
    spec done = leads_of(ours, theirs)[..flight]

    invariant wins == done.count(each => each > 0) and losses == done.count(each => each < 0)
    invariant flight - wins - losses == done.count(each => each == 0)
    invariant total_lead == done.sum() and squared_leads == done.sum(each => each * each)
    invariant 0 <= squared_leads <= max_passengers * max_passengers * flight

    lead = theirs[flight] - turns
    prove leads_of(ours, theirs)[..flight + 1] == done + [lead]
    wins += Int(lead > 0)
    losses += Int(lead < 0)
    total_lead += lead
    squared_leads += lead * lead
  }

  Duel { wins, ties: ours.size - wins - losses, losses, total_lead, squared_leads }
}

pub fn Duel.plus(self, later: Duel) -> Duel {
  proved require @flights() + later.flights() <= Int.max_value()
  claim result.is_sum_of(self, later)

  Duel {
    wins: @wins + later.wins,
    ties: @ties + later.ties,
    losses: @losses + later.losses,
    total_lead: @total_lead + later.total_lead,
    squared_leads: @squared_leads + later.squared_leads,
  }
}

// Returns the same duel, as the other side sees it.
pub fn Duel.reversed(self) -> Duel {
  Duel { ..self, wins: @losses, losses: @wins, total_lead: -@total_lead }
}
