// Puts a league's entrants in order, and decides whether it has a winner.
import ./score { Score, duel_between }

pub data Standing { place: Int, entrant: Size }

// Takes each entrant's total turns, and lists the entrants from the fewest to the most.
pub fn rank(totals: [i128]) -> List<Standing> {
  claim result.size == totals.size and every standing in result { standing.entrant < totals.size }
  claim every entrant in 0..totals.size { result.any(standing => standing.entrant == entrant) }

  // Equal totals keep their order, and share a place.
  claim every lower in 0..result.size {
    every higher in 0..lower {
      (one, other) = (result[higher].entrant, result[lower].entrant)
      totals[one] < totals[other] or (totals[one] == totals[other] and one < other)
    }
  }

  claim every standing in result {
    standing.place == 1 + totals.count(total => total < totals[standing.entrant])
  }

  var entrants = List.filled_by(totals.size, entrant => Size(entrant))
  entrants.sort_by(entrant => totals[entrant])
  entrants.map(entrant => {
    Standing { place: 1 + totals.count(total => total < totals[entrant]), entrant }
  })
}

// Returns the highest rival that the top entrant isn't clearly ahead of, or none if it has won.
pub fn close_rival(scores: [Score], standings: [Standing]) -> Size? {
  require standings.size > 0

  top = standings[0].entrant
  for rival in standings[1..] {
    if not duel_between(scores, top, rival.entrant).is_clearly_ahead() { return rival.entrant }
  }

  none
}

// Returns the highest rival that boarded first more often than the top entrant, if there is one.
pub fn rival_with_more_wins(scores: [Score], standings: [Standing]) -> Size? {
  require standings.size > 0

  top = standings[0].entrant
  for rival in standings[1..] {
    duel = duel_between(scores, top, rival.entrant)
    if duel.losses > duel.wins { return rival.entrant }
  }

  none
}
