// The random numbers of 32 flights at once, one flight in each lane of a vector.
//
// A seed has to give the contest that it always has. So each lane makes exactly the picks that
// `random.stream(seed, flight)` makes in `shuffle`, by a cheaper route to the same numbers.
part proofs/dice

import masks
import random { Rng, is_unbiased_draw, scale_to_range }
import cpu/simd512
import ./shuffles { after_shuffle, picks_for, stream_for }

pub const lanes = 32

pub const max_places = 1024
pub type PlaceCount = Int where 0 <= it <= max_places
pub type Place = u16 where it < max_places

// A 64-bit number for each lane, as four limbs of 16 bits, lowest first.
type Words = [[u16; lanes]; 4]

const zeros: Words = [[u16(0); lanes]; 4]

// xoshiro256** has four words, a, b, c and d, and its output depends on b alone. Where a' is the
// next value of a, and sum is a' ^ a.rotate_left(45), its step comes down to three rules:
//
//     b''  = b ^ (b << 17) ^ a'
//     a'   = a.rotate_left(45) ^ sum
//     sum' = sum ^ b'
//
// So b is kept for the coming draw, and the other three words for the draw after it.
type State { b: Words, next_b: Words, a: Words, sum: Words }

// Less than once in 2^54 picks, `shuffle` throws a draw away to stay fair, and takes another. A
// lane can't do that by itself. Its bit is set in `out_of_step`, and its picks are no longer its
// flight's.
pub type Dice {
  state: State,
  pub readonly out_of_step: u32 = 0,
  pub readonly rngs: ProofOnly<List<Rng>>,  // the library's generator for each lane's flight
}
  claim @rngs.size == lanes
  claim if @out_of_step == 0 {
    every lane, rng in @rngs { @state.die(lane) == Die.of(rng) }
  }

// Makes the dice of the flights from `first_flight` on.
pub simd fn Dice.new(seed: u64, first_flight: u64) -> Dice {
  claim result.out_of_step == 0
  claim every lane, rng in result.rngs { rng == stream_for(seed, first_flight + lane) }

  simd512.enable()
  var b = [u64(0); lanes], next_b = [u64(0); lanes], next_a = [u64(0); lanes], sum = [u64(0); lanes]
  start = seed +% first_flight *% 4 *% golden_step
  for lane in 0..lanes {
    invariant every done in 0..lane {
      Die { b: b[done], next_b: next_b[done], a: next_a[done], sum: sum[done] }
        == Die.of(stream_for(seed, first_flight + done))
    }

    proof seeds_as_library(seed, first_flight, lane)
    at = start +% u64(lane) *% (4 *% golden_step)
    a = split_mix(at +% golden_step)
    b[lane] = split_mix(at +% 2 *% golden_step)
    next_b[lane] = a ^ b[lane] ^ split_mix(at +% 3 *% golden_step)
    next_a[lane] = a ^ b[lane] ^ split_mix(at +% 4 *% golden_step)
    sum[lane] = next_a[lane] ^ next_b[lane] ^ a.rotate_left(45)
  }

  Dice {
    state: State { b: limbs(b), next_b: limbs(next_b), a: limbs(next_a), sum: limbs(sum) },
    rngs: proof_only(range_list(0, lanes).map(lane => stream_for(seed, first_flight + lane))),
  }
}

// SplitMix64 scrambles a counter that starts at the seed, and goes up by this step. Each flight is
// seeded with the next four of its numbers.
const golden_step: u64 = 0x9e37_79b9_7f4a_7c15

inline fn split_mix(counter: u64) -> u64 {
  var z = (counter ^ (counter >> 30)) *% 0xbf58_476d_1ce4_e5b9
  z = (z ^ (z >> 27)) *% 0x94d0_49bb_1331_11eb
  z ^ (z >> 31)
}

inline fn limbs(numbers: [u64; lanes]) -> Words {
  claim every lane in 0..lanes { whole(result, lane) == numbers[lane] }

  var words = zeros
  for limb in 0..4 {
    for lane in 0..lanes { words[limb][lane] = u16.wrap(numbers[lane] >> (16 * limb)) }
  }

  words
}

// The picks that a lane is about to make for `size` places. Item k is the pick for place k + 1.
pub spec fn Dice.picks(self, lane: Int, size: Int) -> [Int] {
  require 0 <= lane < lanes
  claim result.size == max(size - 1, 0) and random.are_valid_swaps(result)

  @state.die(lane).picks(size)
}

// These dice have shuffled `size` places since `before`, as the library does if they're in step.
pub spec fn Dice.has_rolled(self, before: Dice, size: Int) -> Bool {
  (every lane in 0..lanes { @rngs[lane] == after_shuffle(before.rngs[lane], size) })
    and if @out_of_step == 0 {
      before.out_of_step == 0 and every lane in 0..lanes {
        before.picks(lane, size) == picks_for(before.rngs[lane], size)
      }
    }
}

// Draws the picks that shuffle `size` places. For each place from the last down to 1, `visit` gets
// the place that each lane swaps it with, which is that one or an earlier one.
pub inline fn Dice.each_pick(edit self, size: PlaceCount, visit: fn(Int, [Place; lanes])) {
  claim @has_rolled(old self, size)

  spec start = @state
  var b = zeros, next_b = zeros, a = zeros, sum = zeros
  copy_words(@state.b, edit b)
  copy_words(@state.next_b, edit next_b)
  copy_words(@state.a, edit a)
  copy_words(@state.sum, edit sum)

  // Two draws at a time let the two values of b stay where they are, and need only one new sum.
  var left = size
  while left > 2 {
    invariant left <= size and (left >= 1 or size == 0)
    invariant @state == start and @rngs == old @rngs
    invariant every lane in 0..lanes {
      State { b, next_b, a, sum }.die(lane) == start.die(lane).after(size - left)
    }

    invariant if @out_of_step == 0 {
      old @out_of_step == 0
        and every lane in 0..lanes { start.die(lane).is_fair(size, size - left) }
    }

    spec before = State { b, next_b, a, sum }
    prove every lane in 0..lanes {
      whole(b, lane) == start.die(lane).after(size - left).b
        and whole(next_b, lane) == start.die(lane).after(size - left + 1).b
    }

    visit(left - 1, @pick(b, left))
    advance_b(edit b, a)
    advance_a(edit a, sum, zeros)
    visit(left - 2, @pick(next_b, left - 1))
    advance_b(edit next_b, a)
    advance_a(edit a, sum, b)
    mix_in(edit sum, b, next_b)
    prove every lane in 0..lanes {
      State { b, next_b, a, sum }.die(lane) == before.die(lane).next().next()
    }

    left -= 2
  }

  spec before = State { b, next_b, a, sum }
  if left == 2 {
    visit(left - 1, @pick(b, left))
    advance_b(edit b, a)
    advance_a(edit a, sum, zeros)
    mix_in(edit sum, b, zeros)
    copy_words(next_b, edit @state.b)
    copy_words(b, edit @state.next_b)
  } else {
    copy_words(b, edit @state.b)
    copy_words(next_b, edit @state.next_b)
  }

  copy_words(a, edit @state.a)
  copy_words(sum, edit @state.sum)
  prove every lane in 0..lanes { whole(zeros, lane) == 0 }
  spec rolled = @state
  prove every lane in 0..lanes {
    rolled.die(lane) == if left == 2 { before.die(lane).next() } else { before.die(lane) }
  }

  @rngs = proof_only(@rngs.map(rng => after_shuffle(rng, size)))
  prove every lane in 0..lanes {
    if @out_of_step == 0 {
      @state.die(lane) == Die.of(@rngs[lane])
        and start.die(lane).picks(size) == picks_for((old @rngs)[lane], size)
    }
  } by {
    fair_die_follows_library((old @rngs)[lane], size)
  }
}

// The compiler would skip a plain copy, and then store the whole state at every step. Copied a lane
// at a time, it stays in registers.
inline fn copy_words(from: Words, edit to: Words) {
  claim to == from

  for limb in 0..4 {
    for lane in 0..lanes { to[limb][lane] = from[limb][lane] }
  }
}

inline fn advance_b(edit b: Words, a: Words) {
  claim every lane in 0..lanes {
    whole(b, lane) == whole(old b, lane) ^ (whole(old b, lane) <<% 17) ^ whole(a, lane)
  }

  // This is b << 17. If it started as `zeros`, the compiler would keep it in memory.
  var shifted = [[u16(0); lanes]; 4]
  for lane in 0..lanes { shifted[1][lane] = b[0][lane] <<% 1 }
  for limb in 2..4 {
    for lane in 0..lanes {
      shifted[limb][lane] = (b[limb - 1][lane] <<% 1) | (b[limb - 2][lane] >> 15)
    }
  }

  mix_in(edit b, shifted, a)
}

// The sum is given in two parts, which are mixed in together.
inline fn advance_a(edit a: Words, sum: Words, rest_of_sum: Words) {
  claim every lane in 0..lanes {
    whole(a, lane)
      == whole(old a, lane).rotate_left(45) ^ whole(sum, lane) ^ whole(rest_of_sum, lane)
  }

  var rotated = zeros  // by 45 bits
  for limb in 0..4 {
    for lane in 0..lanes {
      rotated[limb][lane] = (a[(limb + 2) % 4][lane] <<% 13) | (a[(limb + 1) % 4][lane] >> 3)
    }
  }

  prove every lane in 0..lanes { whole(rotated, lane) == whole(a, lane).rotate_left(45) }

  mix_in(edit rotated, sum, rest_of_sum)
  copy_words(rotated, edit a)
}

inline fn mix_in(edit words: Words, first: Words, second: Words) {
  claim every lane in 0..lanes {
    whole(words, lane) == whole(old words, lane) ^ whole(first, lane) ^ whole(second, lane)
  }

  for limb in 0..4 {
    for lane in 0..lanes { words[limb][lane] ^= first[limb][lane] ^ second[limb][lane] }
  }
}

// A draw is `(b * 5).rotate_left(7) * 9`. That's b times this, plus less than 9 * 128.
const scramble = 5 * 128 * 9

type Choices = u16 where it <= max_places

// What a pick among some number of choices needs. Three are there twice, because a load can repeat
// 32 bits across a vector for free, and not 16. A draw is thrown away if the low 64 bits of its
// product are below 2^64 % choices.
type Factors { choices: [Choices; 2], negated: [u16; 2], slack: [u16; 2], rejected_below: u32 }

// The table has a type of its own, so that proofs know what's in it.
type FactorTable { by_choices: List<Factors> }
  claim @by_choices.size == max_places + 1
  claim every choices, factors in @by_choices { factors == factors_for(choices) }

const factor_table = FactorTable {
  by_choices: List.filled_by(max_places + 1, choices => factors_for(choices)),
}

fn factors_for(choices: PlaceCount) -> Factors {
  Factors {
    choices: [Choices(choices); 2],
    negated: [u16.wrap(-choices); 2],
    slack: [u16(choices + choices / 8 + 1); 2],
    rejected_below: if choices == 0 { 0 } else { u32((0 -% u64(choices)) % u64(choices)) },
  }
}

// Turns each lane's draw into a pick for the last of `size` places, which is the whole part of
// `size * draw / 2^64`.
inline fn Dice.pick(edit self, b: Words, size: PlaceCount) -> [Place; lanes] {
  proved require size >= 2
  claim every lane, pick in result { pick == scale_to_range(size, draw_from(whole(b, lane))) }
  claim if @out_of_step == 0 {
    old @out_of_step == 0
      and every lane in 0..lanes { is_unbiased_draw(size, draw_from(whole(b, lane))) }
  }

  claim @state == old @state and @rngs == old @rngs

  // `top` falls short of `draw / 2^48` by less than 1 + scramble / 2^16, which is under 9/8. That
  // only matters if its product leaves a small gap to the next whole number. A draw that has to be
  // thrown away leaves a small gap too, or none.
  factors = factor_table.by_choices[size]
  prove factors == factors_for(size)
  var picks = [Place(0); lanes], gaps = [u16(0); lanes], slack = [u16(0); lanes]
  for lane in 0..lanes {
    invariant every done in 0..lane {
      if gaps[done] > slack[done] { is_fair_pick(size, whole(b, done), picks[done]) }
    }

    proof estimate_is_right(b[0][lane], b[1][lane], b[2][lane], b[3][lane], size)
    top = b[3][lane] *% scramble +% high_half(b[2][lane], scramble)
    picks[lane] = Place(high_half(top, factors.choices[lane % 2]))
    gaps[lane] = top *% factors.negated[lane % 2]
    slack[lane] = factors.slack[lane % 2]
  }

  in_doubt = masks.bitmask_x32(lane => gaps[lane] <= slack[lane])
  if in_doubt != 0 { @correct(b, u64(size), in_doubt, edit picks) }

  picks
}

inline fn high_half(x: u16, y: u16) -> u16 { u16((u32(x) * u32(y)) >> 16) }

// Picks again for the lanes that are in doubt, from all 64 bits of their draws.
inline fn Dice.correct(
  edit self,
  b: Words,
  choices: u64,
  in_doubt: u32,
  edit picks: [Place; lanes],
) {
  proved require 2 <= choices <= max_places
  proved require every lane in 0..lanes {
    has_bit(in_doubt, lane) or is_fair_pick(choices, whole(b, lane), picks[lane])
  }

  claim every lane, pick in picks { pick == scale_to_range(choices, draw_from(whole(b, lane))) }
  claim if @out_of_step == 0 {
    old @out_of_step == 0
      and every lane in 0..lanes { is_unbiased_draw(choices, draw_from(whole(b, lane))) }
  }

  claim @state == old @state and @rngs == old @rngs

  // Reading single lanes of b, or of a plain copy, would keep it out of registers in the hot loop.
  var flipped = zeros
  for limb in 0..4 {
    invariant every done in 0..limb {
      every lane in 0..lanes { flipped[done][lane] == ~b[done][lane] }
    }

    for lane in 0..lanes { flipped[limb][lane] = ~b[limb][lane] }
  }

  var left = in_doubt
  while left != 0 {
    invariant every lane in 0..lanes {
      has_bit(left, lane)
        or (picks[lane] == scale_to_range(choices, draw_from(whole(b, lane)))
          and (@out_of_step != 0 or is_unbiased_draw(choices, draw_from(whole(b, lane)))))
    }

    proof clears_one_lane(left)
    lane = left.trailing_zeros()
    left &= left - 1
    var whole_b: u64 = 0
    for limb in 0..4 {
      invariant whole_b == joined(
        if limb > 0 { b[0][lane] } else { 0 },
        if limb > 1 { b[1][lane] } else { 0 },
        if limb > 2 { b[2][lane] } else { 0 },
        if limb > 3 { b[3][lane] } else { 0 },
      )

      prove ~flipped[limb][lane] == b[limb][lane]
      whole_b |= u64(~flipped[limb][lane]) << (16 * limb)
    }

    draw = (whole_b *% 5).rotate_left(7) *% 9
    prove factor_table.by_choices[Int(choices)] == factors_for(Int(choices))
    proof exact_pick_is_right(draw, choices)
    picks[lane] = Place(draw.mul_high(choices))
    if draw *% choices < factor_table.by_choices[Int(choices)].rejected_below {
      @out_of_step |= u32(1) << lane
    }
  }
}
