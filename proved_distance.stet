// Lemmas about how many bits two frames differ in, for the rules about reading copies together.

part of proved

spec fn distance(a: Frame, b: Frame, start: Int, end: Int) -> Int {
  range_list(start, end).count(bit => has_one(a, bit) != has_one(b, bit))
}

proof fn distances_add_up(a: Frame, b: Frame, start: Int, middle: Int, end: Int) {
  require start <= middle <= end

  claim distance(a, b, start, end) == distance(a, b, start, middle) + distance(a, b, middle, end)
}

proof fn distances_form_a_triangle(middle: Frame, a: Frame, b: Frame, start: Int, end: Int) {
  require start <= end
  decreases end - start

  claim distance(a, b, start, end)
    <= distance(middle, a, start, end) + distance(middle, b, start, end)

  if start < end { distances_form_a_triangle(middle, a, b, start, end - 1) }
}

proof fn agreeing_frames_are_equally_far(frame: Frame, a: Frame, b: Frame, start: Int, end: Int) {
  require 0 <= start <= end <= 128, beacon.agree(a, b, start, end)
  decreases end - start

  claim distance(frame, a, start, end) == distance(frame, b, start, end)

  if start < end { agreeing_frames_are_equally_far(frame, a, b, start, end - 1) }
}

proof fn coarse_distance_ignores_the_offset(frame: Frame, a: Report, b: Report) {
  require without_offset(a) == without_offset(b)

  claim distance(frame, pack(a), 40, 128) == distance(frame, pack(b), 40, 128)

  a_report_has_one_coarse_part(a, pack(a), pack(b))
  beacon.agreeing_bits_are_equal(pack(a), pack(b))
  agreeing_frames_are_equally_far(frame, pack(a), pack(b), 40, 128)
}

proof fn the_same_coarse_part_is_at_no_distance(a: Frame, b: Frame) {
  claim if same_coarse_part(a, b) { Part.coarse.distance(a, b) == 0 } by bits
}

proof fn distance_from_counts_bits(report: Report, bytes: [u8]) {
  require 11 <= bytes.size <= 16

  claim beacon.distance_from(report, bytes) == distance(beacon.padded(bytes), pack(report), 40, 128)

  ones_count_differences(beacon.padded(bytes), pack(report), 40, 128)
}

// The code counts the ones in a word, and the claims count bits one at a time.
proof fn ones_count_differences(a: Frame, b: Frame, start: Int, end: Int) {
  require 0 <= start <= end <= 128
  decreases end - start

  claim only_bits(a.bit_xor(b), start, end).count_ones() == distance(a, b, start, end)

  if start < end {
    ones_count_differences(a, b, start, end - 1)
    one_more_bit_is_counted(a, b, start, end - 1)
  } else {
    no_bits_have_no_ones(a.bit_xor(b), start)
  }
}

spec fn only_bits(word: U128, start: Int, end: Int) -> U128 {
  require 0 <= start <= end <= 128

  word.bit_and(u128.max_value.shl(start).bit_and(u128.max_value.shr(128 - end)))
}

proof fn no_bits_have_no_ones(word: U128, start: Int) {
  require 0 <= start <= 128

  claim only_bits(word, start, start).count_ones() == 0 by bits
}

proof fn one_more_bit_is_counted(a: Frame, b: Frame, start: Int, bit: Int) {
  require 0 <= start <= bit < 128

  spec before = only_bits(a.bit_xor(b), start, bit)
  spec after = only_bits(a.bit_xor(b), start, bit + 1)
  claim after.count_ones() == before.count_ones() + Int(has_one(a, bit) != has_one(b, bit))

  prove not beacon.is_one(before, bit) by bits
  prove after
    == if has_one(a, bit) != has_one(b, bit) {
      before.bit_or(U128 { low: 1 }.shl(bit))
    } else {
      before
    } by bits

  a_new_one_is_counted(before, bit)
}

proof fn a_new_one_is_counted(word: U128, bit: Int) {
  require 0 <= bit < 128, not beacon.is_one(word, bit)

  claim word.bit_or(U128 { low: 1 }.shl(bit)).count_ones() == word.count_ones() + 1

  added = word.bit_or(U128 { low: 1 }.shl(bit))
  if bit < 64 {
    prove added == U128 { ..word, low: word.low | (u64(1) << bit) }
      and (word.low >> bit) & 1 == 0 by bits
    a_new_one_is_counted_in_a_half(word.low, bit)
  } else {
    prove added == U128 { ..word, high: word.high | (u64(1) << (bit - 64)) }
      and (word.high >> (bit - 64)) & 1 == 0 by bits
    a_new_one_is_counted_in_a_half(word.high, bit - 64)
  }
}

proof fn a_new_one_is_counted_in_a_half(half: u64, bit: Int) {
  require 0 <= bit < 64, (half >> bit) & 1 == 0

  claim (half | (u64(1) << bit)).count_ones() == half.count_ones() + 1 by bits
}

proof fn emergencies_are_eight_bits_apart(a: Report, b: Report) {
  require is_same_boat_and_cell(a, b), a.emergency != b.emergency

  claim distance(pack(a), pack(b), 40, 128) >= 8

  ones_count_differences(pack(a), pack(b), 40, 128)
  frames_with_other_emergencies_differ(pack(a), pack(b))
}

proof fn frames_with_other_emergencies_differ(a: Frame, b: Frame) {
  require beacon.passes_coarse_check(a), beacon.passes_coarse_check(b)
  require layout.vessel.read(a) == layout.vessel.read(b),
    layout.reserved.read(a) == layout.reserved.read(b)
  require layout.row.read(a) == layout.row.read(b), layout.column.read(a) == layout.column.read(b)
  require layout.emergency.read(a) != layout.emergency.read(b)

  claim Part.coarse.distance(a, b) >= 8

  change = a.bit_xor(b)
  code = change.high >> 29
  prove 1 <= code <= 7 and change.high == code << 29 and b.high == a.high ^ (code << 29) by bits
  a_change_of_code_adds_its_mark(a.high, Int(code))
  inverting_both_changes_nothing(checks.crc24(a.high), checks.crc24(b.high))
  prove change.low >> 40 == layout.coarse_check.read(a) ^ layout.coarse_check.read(b) by bits
  prove only_bits(change, 40, 128)
    == U128 { high: change.high, low: (change.low >> 40) << 40 } by bits
  each_change_of_code_has_eight_ones(Int(code))
}

// What changing these bits of the emergency's code does to the coarse check.
spec fn code_mark(code: Int) -> u64 {
  require 0 <= code < 8

  checks.crc24(u64(code) << 29) ^ checks.crc24(0)
}

proof fn a_change_of_code_adds_its_mark(message: u64, code: Int) {
  require 0 <= code < 8

  claim checks.crc24(message) ^ checks.crc24(message ^ (u64(code) << 29)) == code_mark(code)

  prove every other in 0..8 {
    checks.crc24(message) ^ checks.crc24(message ^ (u64(other) << 29)) == code_mark(other)
  } by bits
}

proof fn inverting_both_changes_nothing(a: u64, b: u64) {
  claim (a ^ 0xff_ffff) ^ (b ^ 0xff_ffff) == a ^ b by bits
}

proof fn each_change_of_code_has_eight_ones(code: Int) {
  require 1 <= code < 8

  claim U128 { high: u64(code) << 29, low: code_mark(code) << 40 }.count_ones() >= 8 by bits
}
