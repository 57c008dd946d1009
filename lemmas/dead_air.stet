// Lemmas that show that the code finds just dead air, and that it always fails the coarse check.

part of proved

proof fn dead_air_is_two_runs(frame: Frame, size: Int) {
  require 11 <= size <= 16

  spec bytes = frame.be_bytes()[..size]
  claim beacon.is_dead_air(bytes) == is_two_runs(frame, size)

  missing = 128 - 8 * size
  padding_leaves_what_arrived(frame, size)

  // Ones and then zeros are the inverse of zeros and then ones.
  carry_finds_zeros_then_ones(frame.bit_not().shr(missing))
  carry_finds_zeros_then_ones(frame.shr(missing))
}

proof fn padding_leaves_what_arrived(frame: Frame, size: Int) {
  require 11 <= size <= 16

  spec missing = 128 - 8 * size
  spec padded = beacon.padded(frame.be_bytes()[..size])
  claim padded.shr(missing) == frame.shr(missing)
  claim padded.bit_not().shr(missing) == frame.bit_not().shr(missing)
}

proof fn carry_finds_zeros_then_ones(word: U128) {
  claim beacon.is_zeros_then_ones(word) == ends_in_its_ones(word)

  prove if beacon.is_zeros_then_ones(word) {
    word == u128.max_value.shr(word.leading_zeros())
  } by bits

  prove every zeros in 0..129 { beacon.is_zeros_then_ones(u128.max_value.shr(zeros)) } by bits
}

proof fn dead_air_fails_the_coarse_check(frame: Frame, size: Int) {
  require 11 <= size <= 16

  claim if is_two_runs(frame, size) { not beacon.passes_coarse_check(frame) }

  missing = 128 - 8 * size
  prove same_coarse_part(frame, frame.shr(missing).shl(missing))
  prove same_coarse_part(frame, frame.bit_not().shr(missing).shl(missing).bit_not())

  prove every zeros in 0..129 {
    not beacon.passes_coarse_check(u128.max_value.shr(zeros).shl(missing))
      and not beacon.passes_coarse_check(u128.max_value.shr(zeros).shl(missing).bit_not())
  } by {
    cut_runs_fail_the_coarse_check(zeros, missing)
  }
}

proof fn cut_runs_fail_the_coarse_check(zeros: Int, missing: Int) {
  require 0 <= zeros <= 128, 0 <= missing <= 40

  claim not beacon.passes_coarse_check(u128.max_value.shr(zeros).shl(missing)) by bits
  claim not beacon.passes_coarse_check(u128.max_value.shr(zeros).shl(missing).bit_not()) by bits
}
