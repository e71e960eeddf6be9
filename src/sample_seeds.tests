// With this seed, flight 5's first draw is 0, which a fair pick among six has to throw away. So
// that flight's dice fall out of step with the rest of its fleet. It was found by running
// SplitMix64 backward from that draw. test/processors.sh reads it from this line.
pub const out_of_step_seed: u64 = 0x673b_8a0f_0f99_5632
