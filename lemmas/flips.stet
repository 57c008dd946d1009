// Lemmas that show that one to five flipped bits always break a check.

part of proved

// A flip changes a check's mismatch by a mark that depends only on the bit, so flips go unnoticed
// only if their marks cancel.
proof fn flips_break_a_check(frame: Frame, flips: [Bit]) {
  require is_descending(flips), 1 <= flips.size <= 5
  require beacon.passes_coarse_check(frame), beacon.passes_fine_check(frame)

  spec heard = with_flips(frame, flips)
  claim if flips[0] >= 40 { not beacon.passes_coarse_check(heard) }
  claim if flips[0] < 40 {
    not beacon.passes_fine_check(heard) and same_coarse_part(frame, heard)
  }

  a_check_passes_with_no_mismatch(frame)
  a_check_passes_with_no_mismatch(heard)
  if flips[0] >= 40 {
    flips_add_their_coarse_marks(frame, flips)
    coarse_marks_dont_cancel(flips)
  } else {
    flips_add_their_fine_marks(frame, flips)
    fine_marks_dont_cancel(flips)
  }
}

proof fn a_check_passes_with_no_mismatch(frame: Frame) {
  claim beacon.passes_coarse_check(frame) == (coarse_mismatch(frame) == 0)
  claim beacon.passes_fine_check(frame) == (fine_mismatch(frame) == 0)

  // This keeps the prover from looking inside the CRC, which is slow.
  only_equal_words_cancel(layout.coarse_check.read(frame), checks.crc24(frame.high) ^ 0xff_ffff)
}

proof fn only_equal_words_cancel(a: u64, b: u64) { claim (a ^ b == 0) == (a == b) by bits }

proof fn a_flip_adds_its_marks(frame: Frame, bit: Int) {
  require 0 <= bit < 128

  claim coarse_mismatch(flipped(frame, bit)) == coarse_mismatch(frame) ^ coarse_mark(bit)
  claim if bit < 40 {
    fine_mismatch(flipped(frame, bit)) == fine_mismatch(frame) ^ fine_mark(bit)
  }

  claim if bit < 40 { same_coarse_part(frame, flipped(frame, bit)) }

  prove every at in 0..128 {
    coarse_mismatch(flipped(frame, at)) == coarse_mismatch(frame) ^ coarse_mark(at)
  } by bits

  prove every at in 0..40 {
    fine_mismatch(flipped(frame, at)) == fine_mismatch(frame) ^ fine_mark(at)
  } by bits
}

proof fn flips_add_their_coarse_marks(frame: Frame, flips: [Bit]) {
  claim coarse_mismatch(with_flips(frame, flips)) == coarse_mismatch(frame) ^ coarse_marks(flips)

  if flips.last() is some(last) {
    rest = flips[..flips.size - 1]
    flips_add_their_coarse_marks(frame, rest)
    a_flip_adds_its_marks(with_flips(frame, rest), last)
    xor_is_associative(coarse_mismatch(frame), coarse_marks(rest), coarse_mark(last))
  }
}

proof fn flips_add_their_fine_marks(frame: Frame, flips: [Bit]) {
  require every bit in flips { bit < 40 }

  claim fine_mismatch(with_flips(frame, flips)) == fine_mismatch(frame) ^ fine_marks(flips)
  claim same_coarse_part(frame, with_flips(frame, flips))

  if flips.last() is some(last) {
    rest = flips[..flips.size - 1]
    flips_add_their_fine_marks(frame, rest)
    a_flip_adds_its_marks(with_flips(frame, rest), last)
    xor_is_associative(fine_mismatch(frame), fine_marks(rest), fine_mark(last))
  }
}

// Without this, the two proofs above need a long search.
proof fn xor_is_associative(a: u64, b: u64, c: u64) { claim (a ^ b) ^ c == a ^ (b ^ c) by bits }

// Each mark has an odd number of ones, so an odd number of marks can't cancel. That leaves two and
// four. A flip in the fine part has no coarse mark, so it doesn't count.
proof fn coarse_marks_dont_cancel(flips: [Bit]) {
  require is_descending(flips), 1 <= flips.size <= 5, flips[0] >= 40

  claim coarse_marks(flips) != 0

  if flips[flips.size - 1] < 40 {
    coarse_marks_dont_cancel(flips[..flips.size - 1])
  } else if flips.size == 2 {
    two_marks_dont_cancel(flips[0], flips[1])
  } else if flips.size == 4 {
    four_coarse_marks_dont_cancel(flips[0], flips[1], flips[2], flips[3])
  } else {
    each_mark_changes_parity(flips)
  }
}

proof fn fine_marks_dont_cancel(flips: [Bit]) {
  require is_descending(flips), 1 <= flips.size <= 5, flips[0] < 40

  claim fine_marks(flips) != 0

  if flips.size == 2 {
    two_marks_dont_cancel(flips[0], flips[1])
  } else if flips.size == 4 {
    four_fine_marks_dont_cancel(flips[0], flips[1], flips[2], flips[3])
  } else {
    each_mark_changes_parity(flips)
  }
}

proof fn two_marks_dont_cancel(first: Int, second: Int) {
  require 0 <= second < first < 128

  claim if first >= 40 { coarse_mark(first) ^ coarse_mark(second) != 0 } by bits
  claim if first < 40 { fine_mark(first) ^ fine_mark(second) != 0 } by bits
}

proof fn four_fine_marks_dont_cancel(a: Int, b: Int, c: Int, d: Int) {
  require 0 <= d < c < b < a < 40

  claim fine_mark(a) ^ fine_mark(b) ^ fine_mark(c) ^ fine_mark(d) != 0 by bits
}

// There are too many sets of four to try by bits. But marks that cancel still do if each flip moves
// up a bit, so it's enough to try the sets that begin at bit 127.
proof fn four_coarse_marks_dont_cancel(a: Int, b: Int, c: Int, d: Int) {
  require 40 <= d < c < b < a < 128
  decreases 127 - a

  claim coarse_mark(a) ^ coarse_mark(b) ^ coarse_mark(c) ^ coarse_mark(d) != 0

  if a == 127 {
    no_three_marks_cancel_the_top_one(b, c, d)
  } else {
    four_coarse_marks_dont_cancel(a + 1, b + 1, c + 1, d + 1)

    // The same step moves each of the four marks.
    next_mark_is_one_step_on(a)
    next_mark_is_one_step_on(b)
    next_mark_is_one_step_on(c)
    next_mark_is_one_step_on(d)
    words_still_cancel_after_a_step(coarse_mark(a), coarse_mark(b), coarse_mark(c), coarse_mark(d))
  }
}

proof fn no_three_marks_cancel_the_top_one(b: Int, c: Int, d: Int) {
  require 40 <= d < c < b < 127

  claim coarse_mark(127) ^ coarse_mark(b) ^ coarse_mark(c) ^ coarse_mark(d) != 0 by bits
}

proof fn next_mark_is_one_step_on(bit: Int) {
  require 40 <= bit < 127

  claim coarse_mark(bit + 1) == division_step(coarse_mark(bit)) by bits
}

proof fn words_still_cancel_after_a_step(a: u64, b: u64, c: u64, d: u64) {
  claim if a ^ b ^ c ^ d == 0 {
    division_step(a) ^ division_step(b) ^ division_step(c) ^ division_step(d) == 0
  } by bits
}

proof fn each_mark_changes_parity(flips: [Bit]) {
  claim if every bit in flips { bit >= 40 } {
    coarse_marks(flips).count_ones() % 2 == flips.size % 2
  }

  claim if every bit in flips { bit < 40 } { fine_marks(flips).count_ones() % 2 == flips.size % 2 }

  if flips.last() is some(last) {
    rest = flips[..flips.size - 1]
    each_mark_changes_parity(rest)
    marks_are_odd(last)
    if last >= 40 {
      an_odd_word_changes_parity(coarse_marks(rest), coarse_mark(last))
    } else {
      an_odd_word_changes_parity(fine_marks(rest), fine_mark(last))
    }
  }
}

proof fn marks_are_odd(bit: Int) {
  require 0 <= bit < 128

  claim if bit >= 40 { coarse_mark(bit).count_ones() % 2 == 1 } by bits
  claim if bit < 40 { fine_mark(bit).count_ones() % 2 == 1 } by bits
}

proof fn an_odd_word_changes_parity(word: u64, odd: u64) {
  require odd.count_ones() % 2 == 1

  claim (word ^ odd).count_ones() % 2 != word.count_ones() % 2 by bits
}

// The bits in which a check differs from the one that's right for its frame.
spec fn coarse_mismatch(frame: Frame) -> u64 {
  layout.coarse_check.read(frame) ^ (checks.crc24(frame.high) ^ 0xff_ffff)
}

spec fn fine_mismatch(frame: Frame) -> u64 {
  layout.fine_check.read(frame) ^ u64(checks.crc16(layout.under_fine_check.read(frame)))
}

spec fn coarse_mark(bit: Int) -> u64 {
  if bit >= 64 { return checks.crc24(u64(1) << (bit - 64)) ^ checks.crc24(0) }
  if bit >= 40 { u64(1) << (bit - 40) } else { 0 }
}

// Once the coarse part is hit, the fine check doesn't matter, so only fine bits get this mark.
spec fn fine_mark(bit: Int) -> u64 {
  if bit >= 40 { return 0 }
  if bit >= 16 {
    return u64(checks.crc16(u64(1) << (bit - 16)) ^ checks.crc16(0))
  }

  u64(1) << bit
}

spec fn coarse_marks(flips: [Bit]) -> u64 {
  last = flips.last() else return 0
  coarse_marks(flips[..flips.size - 1]) ^ coarse_mark(last)
}

spec fn fine_marks(flips: [Bit]) -> u64 {
  last = flips.last() else return 0
  fine_marks(flips[..flips.size - 1]) ^ fine_mark(last)
}

// What the coarse check's register does with a bit of zero.
spec fn division_step(register: u64) -> u64 {
  ((register <<% 1) & 0xff_ffff) ^ (if (register >> 23) & 1 == 1 { 0x65b } else { 0 })
}
