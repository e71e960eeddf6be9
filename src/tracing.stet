// The Fisher-Yates shuffle for a whole fleet, without moving anyone.
//
// Each lane would swap different places, which a vector can't do. So this asks instead where each
// place's passenger came from. The shuffle works from the last place down. Whoever ends at place i
// was at i's pick just before that swap, and undoing the earlier swaps one by one leads back to
// their start. That takes quadratic time, but only two instructions for each 64 steps.
part proofs/tracing

import random { apply_swaps, are_valid_swaps }
import cpu/simd512
import ./dice
import ./shuffles
import ./fleet { FleetDice, Rank, Ranks, is_shuffle, keeps_other_half, picks_in, queue_in }

// Beyond this size, swapping is faster.
pub const max_size = 192

// Holds a place in the group for each flight.
type Places = [u8; fleet.size]

// Loading one of these is cheaper than filling a vector with a number.
const place_numbers: List<Places> = List.filled_by(max_size, place => [u8(place); fleet.size])

// One instruction can look up an item for every lane in a table of this size.
const page_size = 64

type Page = [Rank; page_size]

// A group's ranks, before it's shuffled.
pub type Roster { pages: List<Page>, pub readonly ranks: ProofOnly<List<Rank>> }
  claim @pages.size == @ranks.size.ceil_div(page_size)
  claim every place, rank in @ranks { @pages[place / page_size][place % page_size] == rank }

pub fn Roster.new(ranks: [Rank]) -> Roster {
  claim result.ranks == ranks

  var pages = List.filled(ranks.size.ceil_div(page_size), [Rank(0); page_size])
  for place, rank in ranks { pages[place / page_size][place % page_size] = rank }
  Roster { pages, ranks: proof_only(ranks) }
}

// Fills the group's places with a new order for each flight. They hold the picks at first, then the
// places that their passengers came from, and at last those passengers' ranks.
pub simd fn Roster.shuffle(self, edit both_dice: FleetDice, edit places: [Ranks]) {
  require 1 <= places.size <= max_size, @pages.size == places.size.ceil_div(page_size)
  proved require places.size == @ranks.size
  claim is_shuffle(places, @ranks, old both_dice, both_dice)

  simd512.enable()
  places[0] = [0; fleet.size]
  for half in 0..2 {
    invariant places[0] == [0; fleet.size]
    invariant every done in 0..half {
      both_dice[done].has_rolled((old both_dice)[done], places.size)
        and has_picks(places, (old both_dice)[done], done, 1)
    }

    draw_picks(edit both_dice[half], half, edit places)
  }

  spec picks = places
  prove every lane in 0..fleet.size {
    queue_in(picks, lane) == [0] + picks_in(old both_dice, lane, places.size)
  }

  trace_origins(edit places)
  match @pages.size {
    1 => look_up<1>(@pages, edit places)
    2 => look_up<2>(@pages, edit places)
    else => look_up<3>(@pages, edit places)
  }

  prove every lane in 0..fleet.size {
    queue_in(places, lane) == apply_swaps(@ranks, picks_in(old both_dice, lane, places.size))
  } by {
    origins_give_shuffle(@ranks, picks, picks_in(old both_dice, lane, places.size), places, lane)
  }
}

inline fn draw_picks(edit half_dice: dice.Dice, half: Int, edit places: [Places]) {
  proved require 0 <= half < 2, 1 <= places.size <= max_size
  claim half_dice.has_rolled(old half_dice, places.size)
    and has_picks(places, old half_dice, half, 1)
  claim places[0] == (old places)[0] and keeps_other_half(places, old places, half)

  spec start = half_dice
  spec before = places
  spec var drawn_from = places.size
  half_dice.each_pick(places.size, (place, picks) => {
    invariant drawn_from == place + 1
    invariant has_picks(places, start, half, drawn_from)
    invariant places[0] == before[0] and keeps_other_half(places, before, half)

    prove every lane, pick in picks {
      pick == start.picks(lane, places.size)[place - 1] and pick <= place
    }

    spec drawn_from -= 1
    edit row = places[place]
    for lane in 0..dice.lanes { row[half * dice.lanes + lane] = u8.wrap(picks[lane]) }
    prove every lane, pick in picks { row[half * dice.lanes + lane] == pick }
  })
}

// This many places are traced together, so that none has to wait for its last step.
const block = 8

// Replaces each place's picks with its origins. Only the picks of later places are needed for that.
inline fn trace_origins(edit places: [Places]) {
  proved require places.size <= max_size
  claim every place, row in places { is_traced(row, old places, place, places.size) }

  var first: Size = 0
  while first + block <= places.size {
    invariant first <= places.size and is_traced_up_to(places, old places, first)

    var origins = [[u8(0); fleet.size]; block]
    for i in 0..block {
      for earlier in 0..block {
        invariant every k in 0..i {
          is_traced(origins[k], old places, first + k, first + i + Int(k < earlier))
        }

        if earlier < i { undo_swap(places, first + i, edit origins[earlier]) }
      }

      copy_row(places[first + i], edit origins[i])
    }

    for later in first + block..places.size {
      invariant every k in 0..block { is_traced(origins[k], old places, first + k, later) }

      for i in 0..block {
        invariant every k in 0..block {
          is_traced(origins[k], old places, first + k, later + Int(k < i))
        }

        undo_swap(places, later, edit origins[i])
      }
    }

    for i in 0..block { copy_row(origins[i], edit places[first + i]) }

    first += block
  }

  for place in first..places.size {
    invariant is_traced_up_to(places, old places, place)

    var origin = [u8(0); fleet.size]
    copy_row(places[place], edit origin)
    for later in place + 1..places.size {
      invariant is_traced(origin, old places, place, later)

      undo_swap(places, later, edit origin)
    }

    copy_row(origin, edit places[place])
  }
}

// Someone who was at this place's pick after its swap was at the place itself before it.
inline fn undo_swap(picks: [Places], place: Size, edit origin: Places) {
  proved require place < picks.size <= max_size
  claim every lane, from in old origin {
    origin[lane] == if from == picks[place][lane] { place } else { from }
  }

  for lane in 0..fleet.size {
    number = place_numbers[place][lane]
    origin[lane] = if origin[lane] == picks[place][lane] { number } else { origin[lane] }
  }
}

inline fn look_up<n>(pages: [Page], edit places: [Ranks]) {
  proved require pages.size == n
  claim every place, row in old places {
    every lane, origin in row {
      if origin < n * page_size {
        places[place][lane] == pages[origin / page_size][origin % page_size]
      }
    }
  }

  var held = [[Rank(0); page_size]; n]
  for page in 0..n { copy_row(pages[page], edit held[page]) }
  for edit row in places {
    var ranks = [Rank(0); fleet.size]
    for page in 0..n {
      invariant every lane, origin in row {
        if origin < page * page_size {
          ranks[lane] == pages[origin / page_size][origin % page_size]
        }
      }

      for lane in 0..fleet.size {
        rank = held[page][row[lane] % page_size]
        ranks[lane] = if row[lane] >= page * page_size { rank } else { ranks[lane] }
      }
    }

    copy_row(ranks, edit row)
  }
}

// Copied a lane at a time, a row goes into a register.
inline fn copy_row(from: [u8; 64], edit to: [u8; 64]) {
  claim to == from

  for lane in 0..64 { to[lane] = from[lane] }
}
