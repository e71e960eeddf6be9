// Why each lane makes the picks that the library's generator makes for its flight.
part of dice

spec fn joined(l0: u16, l1: u16, l2: u16, l3: u16) -> u64 {
  u64(l0) | (u64(l1) << 16) | (u64(l2) << 32) | (u64(l3) << 48)
}

spec fn whole(words: Words, lane: Int) -> u64 {
  require 0 <= lane < lanes

  joined(words[0][lane], words[1][lane], words[2][lane], words[3][lane])
}

// One lane of a State.
spec data Die { b: u64, next_b: u64, a: u64, sum: u64 }

spec fn State.die(self, lane: Int) -> Die {
  require 0 <= lane < lanes

  Die {
    b: whole(@b, lane),
    next_b: whole(@next_b, lane),
    a: whole(@a, lane),
    sum: whole(@sum, lane),
  }
}

spec fn Die.of(rng: Rng) -> Die {
  (a, b, c, d) = rng.stand_in()
  Die.of_words(a, b, c, d)
}

spec fn Die.of_words(a: u64, b: u64, c: u64, d: u64) -> Die {
  Die { b, next_b: a ^ b ^ c, a: a ^ b ^ d, sum: (a ^ b ^ d) ^ (a ^ b ^ c) ^ a.rotate_left(45) }
}

spec fn Die.next(self) -> Die {
  new_b = @b ^ (@b <<% 17) ^ @a
  Die { b: @next_b, next_b: new_b, a: @a.rotate_left(45) ^ @sum, sum: @sum ^ new_b }
}

spec fn Die.after(self, draws: Int) -> Die {
  decreases draws

  if draws <= 0 { self } else { @after(draws - 1).next() }
}

spec fn draw_from(b: u64) -> u64 { (b *% 5).rotate_left(7) *% 9 }

// The picks of a shuffle that never throws a draw away.
spec fn Die.picks(self, size: Int) -> [Int] {
  range_list(1, size).map(place => scale_to_range(place + 1, draw_from(@after(size - 1 - place).b)))
}

// A shuffle of `size` places keeps its first few draws.
spec fn Die.is_fair(self, size: Int, draws: Int) -> Bool {
  decreases draws

  draws <= 0
    or (@is_fair(size, draws - 1)
      and is_unbiased_draw(size - draws + 1, draw_from(@after(draws - 1).b)))
}

spec fn is_fair_pick(choices: Int, b: u64, pick: Int) -> Bool {
  pick == scale_to_range(choices, draw_from(b)) and is_unbiased_draw(choices, draw_from(b))
}

proof fn seeds_as_library(seed: u64, first_flight: u64, lane: Int) {
  require 0 <= lane < lanes

  at = seed +% first_flight *% 4 *% golden_step +% u64(lane) *% (4 *% golden_step)
  claim stream_for(seed, first_flight + lane).stand_in()
    == (
      split_mix(at +% golden_step),
      split_mix(at +% 2 *% golden_step),
      split_mix(at +% 3 *% golden_step),
      split_mix(at +% 4 *% golden_step),
    )
}

spec fn after_draw(rng: Rng) -> Rng {
  var own = rng
  _ = own.next()
  own
}

proof fn three_rules_are_a_step(a: u64, b: u64, c: u64, d: u64) {
  claim Die.of_words(a ^ d ^ b, b ^ c ^ a, c ^ a ^ (b <<% 17), (d ^ b).rotate_left(45))
    == Die.of_words(a, b, c, d).next()
}

proof fn kept_draw_is_library_pick(rng: Rng, choices: Int) {
  require 2 <= choices <= max_places, is_unbiased_draw(choices, draw_from(Die.of(rng).b))
  claim shuffles.pick_among(rng, choices) == scale_to_range(choices, draw_from(Die.of(rng).b))
  claim Die.of(shuffles.after_pick(rng, choices)) == Die.of(rng).next()

  (a, b, c, d) = rng.stand_in()
  prove shuffles.after_pick(rng, choices) == after_draw(rng)
  three_rules_are_a_step(a, b, c, d)
}

proof fn first_draw_splits_off(die: Die, size: Int, draws: Int) {
  decreases draws
  require draws >= 0
  claim die.next().after(draws) == die.after(draws + 1)
  claim die.is_fair(size, draws + 1)
    == (die.is_fair(size, 1) and die.next().is_fair(size - 1, draws))

  if draws > 0 { first_draw_splits_off(die, size, draws - 1) }
}

proof fn fair_die_follows_library(rng: Rng, size: Int) {
  decreases size
  require size <= max_places, Die.of(rng).is_fair(size, size - 1)
  claim Die.of(after_shuffle(rng, size)) == Die.of(rng).after(size - 1)
  claim picks_for(rng, size) == Die.of(rng).picks(size)

  if size >= 2 {
    die = Die.of(rng)
    first_draw_splits_off(die, size, size - 2)
    kept_draw_is_library_pick(rng, size)
    fair_die_follows_library(shuffles.after_pick(rng, size), size - 1)
    prove every draws in 0..size { die.next().after(draws) == die.after(draws + 1) } by {
      first_draw_splits_off(die, size, draws)
    }
  }
}

proof fn top_falls_short(l0: u16, l1: u16, l2: u16, l3: u16) {
  top = l3 *% scramble +% high_half(l2, scramble)
  claim (Int(draw_from(joined(l0, l1, l2, l3))) - Int(top) * (1 << 48)).floor_mod(1 << 64)
    < 9 * (1 << 45)

  b = joined(l0, l1, l2, l3)
  prove b == l0 + l1 * (1 << 16) + l2 * (1 << 32) + l3 * (1 << 48)
}

proof fn wide_gap_settles_pick(draw: Int, top: Int, choices: Int) {
  require 0 <= draw < 1 << 64, 0 <= top < 1 << 16, 2 <= choices <= max_places
  require (draw - top * (1 << 48)).floor_mod(1 << 64) < 9 * (1 << 45)
  require (-top * choices).floor_mod(1 << 16) > choices + choices / 8 + 1
  claim scale_to_range(choices, draw) == top * choices / (1 << 16)
    and is_unbiased_draw(choices, draw)

  short = (draw - top * (1 << 48)).floor_mod(1 << 64)
  prove short * choices <= 9 * (1 << 45) * choices
  prove top * choices <= 65_535 * choices
  prove top < 65_535
  prove draw == top * (1 << 48) + short
  prove draw * choices == top * choices * (1 << 48) + short * choices
}

proof fn estimate_is_right(l0: u16, l1: u16, l2: u16, l3: u16, choices: PlaceCount) {
  require choices >= 2

  top = l3 *% scramble +% high_half(l2, scramble)
  claim if top *% u16.wrap(-choices) > choices + choices / 8 + 1 {
    is_fair_pick(choices, joined(l0, l1, l2, l3), high_half(top, u16(choices)))
  }

  top_falls_short(l0, l1, l2, l3)
  if top *% u16.wrap(-choices) > choices + choices / 8 + 1 {
    wide_gap_settles_pick(draw_from(joined(l0, l1, l2, l3)), top, choices)
  }
}

proof fn exact_pick_is_right(draw: u64, choices: u64) {
  require 2 <= choices <= max_places
  claim draw.mul_high(choices) == scale_to_range(choices, draw)
  claim is_unbiased_draw(choices, draw) == (draw *% choices >= (0 -% choices) % choices)
}

proof fn clears_one_lane(left: u32) {
  require left != 0
  claim left.trailing_zeros() < lanes
  claim every lane in 0..32 {
    has_bit(left & (left - 1), lane) == (has_bit(left, lane) and lane != left.trailing_zeros())
  }
}
