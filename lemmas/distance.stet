// Lemmas about how many bits two frames differ in.

part of proved

proof fn distances_add_up(a: Frame, b: Frame, start: Int, middle: Int, end: Int) {
  require start <= middle <= end

  claim distance(a, b, start, end) == distance(a, b, start, middle) + distance(a, b, middle, end)
}

proof fn distances_form_a_triangle(middle: Frame, a: Frame, b: Frame, start: Int, end: Int) {
  require start <= end
  decreases end - start

  claim distance(a, b, start, end)
    <= distance(middle, a, start, end) + distance(middle, b, start, end)

  if start < end { distances_form_a_triangle(middle, a, b, start, end - 1) }
}

proof fn agreeing_frames_are_equally_far(frame: Frame, a: Frame, b: Frame, start: Int, end: Int) {
  require 0 <= start <= end <= 128, beacon.agree(a, b, start, end)
  decreases end - start

  claim distance(frame, a, start, end) == distance(frame, b, start, end)

  if start < end { agreeing_frames_are_equally_far(frame, a, b, start, end - 1) }
}

proof fn coarse_distance_ignores_the_offset(frame: Frame, a: Report, b: Report) {
  require without_offset(a) == without_offset(b)

  claim distance(frame, pack(a), 40, 128) == distance(frame, pack(b), 40, 128)

  a_report_has_one_coarse_part(a, pack(a), pack(b))
  beacon.agreeing_bits_are_equal(pack(a), pack(b))
  agreeing_frames_are_equally_far(frame, pack(a), pack(b), 40, 128)
}

proof fn the_same_coarse_part_is_at_no_distance(a: Frame, b: Frame) {
  claim if same_coarse_part(a, b) { Part.coarse.distance(a, b) == 0 } by bits
}

proof fn distance_from_counts_bits(report: Report, bytes: [u8]) {
  require 11 <= bytes.size <= 16

  claim beacon.distance_from(report, bytes) == distance(beacon.padded(bytes), pack(report), 40, 128)

  ones_count_differences(beacon.padded(bytes), pack(report), 40, 128)
}

// The code counts the ones in a word, and the claims count bits one at a time.
proof fn ones_count_differences(a: Frame, b: Frame, start: Int, end: Int) {
  require 0 <= start <= end <= 128
  decreases end - start

  claim only_bits(a.bit_xor(b), start, end).count_ones() == distance(a, b, start, end)

  if start < end {
    ones_count_differences(a, b, start, end - 1)
    one_more_bit_is_counted(a, b, start, end - 1)
  } else {
    no_bits_have_no_ones(a.bit_xor(b), start)
  }
}

spec fn only_bits(word: U128, start: Int, end: Int) -> U128 {
  require 0 <= start <= end <= 128

  word.bit_and(u128.max_value.shl(start).bit_and(u128.max_value.shr(128 - end)))
}

proof fn no_bits_have_no_ones(word: U128, start: Int) {
  require 0 <= start <= 128

  claim only_bits(word, start, start).count_ones() == 0 by bits
}

proof fn one_more_bit_is_counted(a: Frame, b: Frame, start: Int, bit: Int) {
  require 0 <= start <= bit < 128

  spec before = only_bits(a.bit_xor(b), start, bit)
  spec after = only_bits(a.bit_xor(b), start, bit + 1)
  claim after.count_ones() == before.count_ones() + Int(has_one(a, bit) != has_one(b, bit))

  prove not beacon.is_one(before, bit) by bits
  prove after
    == if has_one(a, bit) != has_one(b, bit) {
      before.bit_or(U128 { low: 1 }.shl(bit))
    } else {
      before
    } by bits

  a_new_one_is_counted(before, bit)
}

proof fn a_new_one_is_counted(word: U128, bit: Int) {
  require 0 <= bit < 128, not beacon.is_one(word, bit)

  claim word.bit_or(U128 { low: 1 }.shl(bit)).count_ones() == word.count_ones() + 1

  added = word.bit_or(U128 { low: 1 }.shl(bit))
  if bit < 64 {
    prove added == U128 { ..word, low: word.low | (u64(1) << bit) }
      and (word.low >> bit) & 1 == 0 by bits
    a_new_one_is_counted_in_a_half(word.low, bit)
  } else {
    prove added == U128 { ..word, high: word.high | (u64(1) << (bit - 64)) }
      and (word.high >> (bit - 64)) & 1 == 0 by bits
    a_new_one_is_counted_in_a_half(word.high, bit - 64)
  }
}

proof fn a_new_one_is_counted_in_a_half(half: u64, bit: Int) {
  require 0 <= bit < 64, (half >> bit) & 1 == 0

  claim (half | (u64(1) << bit)).count_ones() == half.count_ones() + 1 by bits
}
