// A round is one entrant's turns on a fleet's worth of flights, which are recorded together. It
// comes in two widths.
import ./cabin { TurnCount }
import ./fleet

// This is the one that's recorded. The plain path fills it too, so it holds any cabin's turns.
pub type Round = [TurnCount; fleet.size]

// This is the one that a fleet's vector code counts in. A fleet has at most 1,024 passengers, so 16
// bits are enough, and a vector holds four times as many of those as it does TurnCounts.
pub type NarrowRound = [u16; fleet.size]

pub fn widen(narrow: NarrowRound, edit round: Round) {
  claim every lane in 0..fleet.size { round[lane] == narrow[lane] }

  for lane in 0..fleet.size { round[lane] = narrow[lane] }
}
