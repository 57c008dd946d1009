// Lemmas about how many bits two frames differ in.

part of proved

proof fn distances_add_up(a: Frame, b: Frame, span: Span, middle: Int) {
  require span.start <= middle <= span.end

  claim distance(a, b, span)
    == distance(a, b, span.below(middle)) + distance(a, b, span.from(middle))
}

proof fn distances_form_a_triangle(middle: Frame, a: Frame, b: Frame, span: Span) {
  decreases span.end - span.start

  claim distance(a, b, span) <= distance(middle, a, span) + distance(middle, b, span)

  if span.start < span.end {
    distances_form_a_triangle(middle, a, b, span.below(span.end - 1))
  }
}

proof fn agreeing_frames_are_equally_far(frame: Frame, a: Frame, b: Frame, span: Span) {
  require beacon.agree(a, b, span)
  decreases span.end - span.start

  claim distance(frame, a, span) == distance(frame, b, span)

  if span.start < span.end {
    agreeing_frames_are_equally_far(frame, a, b, span.below(span.end - 1))
  }
}

proof fn coarse_distance_ignores_the_offset(frame: Frame, a: Report, b: Report) {
  require without_offset(a) == without_offset(b)

  claim distance(frame, pack(a), coarse_bits) == distance(frame, pack(b), coarse_bits)

  a_report_has_one_coarse_part(a, pack(a), pack(b))
  beacon.agreeing_bits_are_equal(pack(a), pack(b))
  agreeing_frames_are_equally_far(frame, pack(a), pack(b), coarse_bits)
}

proof fn the_same_coarse_part_is_at_no_distance(a: Frame, b: Frame) {
  claim if same_coarse_part(a, b) { Part.coarse.distance(a, b) == 0 } by bits
}

proof fn distance_from_counts_bits(report: Report, bytes: [u8]) {
  require 11 <= bytes.size <= 16

  claim beacon.distance_from(report, bytes)
    == distance(beacon.padded(bytes), pack(report), coarse_bits)

  ones_count_differences(beacon.padded(bytes), pack(report), coarse_bits)
}

// The code counts the ones in a word, and the claims count bits one at a time.
proof fn ones_count_differences(a: Frame, b: Frame, span: Span) {
  decreases span.end - span.start

  claim only_bits(a.bit_xor(b), span).count_ones() == distance(a, b, span)

  if span.start < span.end {
    ones_count_differences(a, b, span.below(span.end - 1))
    one_more_bit_is_counted(a, b, span.start, span.end - 1)
  } else {
    no_bits_have_no_ones(a.bit_xor(b), span.start)
  }
}

spec fn only_bits(word: U128, span: Span) -> U128 {
  word.bit_and(u128.max_value.shl(span.start).bit_and(u128.max_value.shr(128 - span.end)))
}

proof fn no_bits_have_no_ones(word: U128, start: Int) {
  require 0 <= start <= 128

  claim only_bits(word, Span { start, end: start }).count_ones() == 0 by bits
}

proof fn one_more_bit_is_counted(a: Frame, b: Frame, start: Int, bit: Int) {
  require 0 <= start <= bit < 128

  spec before = only_bits(a.bit_xor(b), Span { start, end: bit })
  spec after = only_bits(a.bit_xor(b), Span { start, end: bit + 1 })
  claim after.count_ones() == before.count_ones() + Int(has_one(a, bit) != has_one(b, bit))

  prove not beacon.is_one(before, bit) by bits
  prove after
    == if has_one(a, bit) != has_one(b, bit) {
      before.bit_or(U128 { low: 1 }.shl(bit))
    } else {
      before
    } by bits

  a_new_one_is_counted(before, bit)
}

proof fn a_new_one_is_counted(word: U128, bit: Int) {
  require 0 <= bit < 128, not beacon.is_one(word, bit)

  claim word.bit_or(U128 { low: 1 }.shl(bit)).count_ones() == word.count_ones() + 1

  added = word.bit_or(U128 { low: 1 }.shl(bit))
  if bit < 64 {
    prove added == U128 { ..word, low: word.low | (u64(1) << bit) }
      and (word.low >> bit) & 1 == 0 by bits
    a_new_one_is_counted_in_a_half(word.low, bit)
  } else {
    prove added == U128 { ..word, high: word.high | (u64(1) << (bit - 64)) }
      and (word.high >> (bit - 64)) & 1 == 0 by bits
    a_new_one_is_counted_in_a_half(word.high, bit - 64)
  }
}

proof fn a_new_one_is_counted_in_a_half(half: u64, bit: Int) {
  require 0 <= bit < 64, (half >> bit) & 1 == 0

  claim (half | (u64(1) << bit)).count_ones() == half.count_ones() + 1 by bits
}
