// The Fisher-Yates shuffle for a whole fleet, without moving anyone.
//
// Each lane would swap different places, which a vector can't do. So this asks instead where each
// place's passenger came from. The shuffle works from the last place down. Whoever ends at place i
// was at i's pick just before that swap, and undoing the earlier swaps one by one leads back to
// their start. That takes quadratic time, but only two instructions for each 64 steps.
import cpu/simd512
import ./dice
import ./fleet { FleetDice, Rank, Ranks }

// Beyond this size, swapping is faster.
pub const max_size = 192

// Holds a place in the group for each flight.
type Places = [u8; fleet.size]

// Loading one of these is cheaper than filling a vector with a number.
const place_numbers: List<Places> = List.filled_by(max_size, place => [u8(place); fleet.size])

// One instruction can look up an item for every lane in a table of this size.
const page_size = 64

type Page = [Rank; page_size]

// A group's ranks, before it's shuffled.
pub type Roster { pages: List<Page> }

pub fn Roster.new(ranks: [Rank]) -> Roster {
  var pages = List.filled(ranks.size.ceil_div(page_size), [Rank(0); page_size])
  for place, rank in ranks { pages[place / page_size][place % page_size] = rank }
  Roster { pages }
}

// Fills the group's places with a new order for each flight. They hold the picks at first, then the
// places that their passengers came from, and at last those passengers' ranks.
pub simd fn Roster.shuffle(self, edit both_dice: FleetDice, edit places: [Ranks]) {
  require 1 <= places.size <= max_size, @pages.size == places.size.ceil_div(page_size)

  simd512.enable()
  places[0] = [0; fleet.size]
  for half in 0..2 { draw_picks(edit both_dice[half], half, edit places) }
  trace_origins(edit places)
  match @pages.size {
    1 => look_up<1>(@pages, edit places)
    2 => look_up<2>(@pages, edit places)
    else => look_up<3>(@pages, edit places)
  }
}

inline fn draw_picks(edit half_dice: dice.Dice, half: Int, edit places: [Places]) {
  half_dice.each_pick(places.size, (place, picks) => {
    edit row = places[place]
    for lane in 0..dice.lanes { row[half * dice.lanes + lane] = u8.wrap(picks[lane]) }
  })
}

// This many places are traced together, so that none has to wait for its last step.
const block = 8

// Replaces each place's picks with its origins. Only the picks of later places are needed for that.
inline fn trace_origins(edit places: [Places]) {
  var first: Size = 0
  while first + block <= places.size {
    var origins = [[u8(0); fleet.size]; block]
    for i in 0..block {
      for earlier in 0..block {
        if earlier < i { undo_swap(places, first + i, edit origins[earlier]) }
      }

      copy_row(places[first + i], edit origins[i])
    }

    for later in first + block..places.size {
      for i in 0..block { undo_swap(places, later, edit origins[i]) }
    }

    for i in 0..block { copy_row(origins[i], edit places[first + i]) }
    first += block
  }

  for place in first..places.size {
    var origin = [u8(0); fleet.size]
    copy_row(places[place], edit origin)
    for later in place + 1..places.size { undo_swap(places, later, edit origin) }
    copy_row(origin, edit places[place])
  }
}

// Someone who was at this place's pick after its swap was at the place itself before it.
inline fn undo_swap(picks: [Places], place: Size, edit origin: Places) {
  for lane in 0..fleet.size {
    number = place_numbers[place][lane]
    origin[lane] = if origin[lane] == picks[place][lane] { number } else { origin[lane] }
  }
}

inline fn look_up<n>(pages: [Page], edit places: [Ranks]) {
  var held = [[Rank(0); page_size]; n]
  for page in 0..n { copy_row(pages[page], edit held[page]) }
  for edit row in places {
    var ranks = [Rank(0); fleet.size]
    for page in 0..n {
      for lane in 0..fleet.size {
        rank = held[page][row[lane] % page_size]
        ranks[lane] = if row[lane] >= page * page_size { rank } else { ranks[lane] }
      }
    }

    copy_row(ranks, edit row)
  }
}

// Copied a lane at a time, a row goes into a register.
inline fn copy_row(from: [u8; 64], edit to: [u8; 64]) {
  for lane in 0..64 { to[lane] = from[lane] }
}
