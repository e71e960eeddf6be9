// Puts a league's entrants in order.

pub data Standing { place: Int, entrant: Size }

// Takes each entrant's total turns, and lists the entrants from the fewest to the most.
pub fn from_totals(totals: [i128]) -> List<Standing> {
  claim result.size == totals.size and every standing in result { standing.entrant < totals.size }
  claim every entrant in 0..totals.size { result.any(standing => standing.entrant == entrant) }

  // Equal totals keep their order, and share a place.
  claim every lower in 0..result.size {
    every higher in 0..lower {
      (one, other) = (result[higher].entrant, result[lower].entrant)
      totals[one] < totals[other] or (totals[one] == totals[other] and one < other)
    }
  }

  claim every standing in result {
    standing.place == 1 + totals.count(total => total < totals[standing.entrant])
  }

  var entrants = List.filled_by(totals.size, entrant => Size(entrant))
  entrants.sort_by(entrant => totals[entrant])
  entrants.map(entrant => {
    Standing { place: 1 + totals.count(total => total < totals[entrant]), entrant }
  })
}
