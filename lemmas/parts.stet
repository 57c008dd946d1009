// Lemmas about reading one part of a frame, whether it's intact or has a few flipped bits.

part of proved

proof fn a_copy_is_read_by_its_parts(bytes: [u8]) {
  require 11 <= bytes.size <= 16

  spec frame = beacon.padded(bytes)
  claim beacon.coarse_alone(bytes) == Part.coarse.read(frame)
  claim if bytes.size < 16 {
    beacon.whole_alone(bytes) is none
  } else if beacon.coarse_alone(bytes) is some(coarse) {
    beacon.whole_alone(bytes) == Part.fine(coarse).read(frame)
  } else {
    beacon.whole_alone(bytes) is none
  }

  bytes_fail_their_first_bad_check(frame, bytes.size)
  fields_are_at_their_bits(frame)
  if Part.coarse.read(frame) is some(coarse) {
    a_report_has_one_coarse_part(coarse, frame, pack(coarse))
    joining_a_frame_to_its_own_coarse_part(coarse, frame)
  }
}

proof fn joining_a_frame_to_its_own_coarse_part(coarse: Report, frame: Frame) {
  require same_coarse_part(frame, pack(coarse))

  claim if unpack(frame) returns report { beacon.with_fine_part(coarse, frame) == report }
  claim if unpack(frame) fails { beacon.with_fine_part(coarse, frame) is none }

  low_word_is_rejoined(pack(coarse).low, frame.low)
}

proof fn low_word_is_rejoined(start: u64, low: u64) {
  spec fine_mask = u64(0xff_ffff_ffff)
  claim if start >> 40 == low >> 40 { (start & ~fine_mask) | (low & fine_mask) == low } by bits
}

proof fn a_report_has_one_fine_part(report: Report, frame: Frame) {
  claim if beacon.with_fine_part(without_offset(report), frame) == report {
    beacon.agree(frame, pack(report), fine_bits)
  }

  start = pack(without_offset(report))
  fine_mask = u64(0xff_ffff_ffff)
  joined = Frame { high: start.high, low: (start.low & ~fine_mask) | (frame.low & fine_mask) }
  if beacon.with_fine_part(without_offset(report), frame) == report {
    prove unpack(joined) == report
    a_report_has_one_frame(report, joined, pack(report))
    beacon.agreeing_bits_are_equal(frame, joined)
  }
}

proof fn an_intact_part_is_read(report: Report, frame: Frame, part: Part) {
  require is_part_of(part, report)

  claim if beacon.agree(frame, pack(report), part.span()) {
    part.read(frame) == sent_in(part, report)
  }

  if beacon.agree(frame, pack(report), part.span()) {
    beacon.only_its_bits_are_read(part, frame, pack(report))
    a_report_has_one_coarse_part(report, pack(report), pack(without_offset(report)))
    joining_a_frame_to_its_own_coarse_part(without_offset(report), pack(report))
    prove unpack(pack(report)) == report
  }
}

// The bits that differ are a list of flips, and one to five of those always break a check.
proof fn a_light_part_is_right_or_unsound(report: Report, frame: Frame, part: Part) {
  require is_part_of(part, report)

  spec is_as_sent = beacon.agree(frame, pack(report), part.span())
  claim if distance(frame, pack(report), part.span()) <= 5 {
    part.read(frame) == if is_as_sent { sent_in(part, report) } else { none }
  }

  sent = pack(report)
  flips = differences(frame, sent, part.span())
  differences_are_flips(frame, sent, part.span())
  if flips.size == 0 {
    an_intact_part_is_read(report, frame, part)
  } else if flips.size <= 5 {
    flips_make_a_part_unsound(report, flips, part)
    beacon.only_its_bits_are_read(part, frame, with_flips(sent, flips))
  }
}

proof fn flips_make_a_part_unsound(report: Report, flips: [Bit], part: Part) {
  require is_part_of(part, report), is_descending(flips), 1 <= flips.size <= 5
  require part.span().start <= flips[0] < part.span().end

  claim part.read(with_flips(pack(report), flips)) is none

  flips_break_a_check(pack(report), flips)
  if part is :fine(coarse) {
    a_report_has_one_coarse_part(report, pack(report), pack(coarse))
    joining_a_frame_to_its_own_coarse_part(coarse, with_flips(pack(report), flips))
  }
}

proof fn differences_are_flips(frame: Frame, sent: Frame, span: Span) {
  decreases span.end - span.start

  spec flips = differences(frame, sent, span)
  claim flips.size == distance(frame, sent, span)
  claim beacon.agree(with_flips(sent, flips), frame, span)
  claim beacon.agree(with_flips(sent, flips), sent, Span { start: 0, end: span.start })

  if span.start < span.end {
    rest = span.from(span.start + 1)
    differences_are_flips(frame, sent, rest)
    distances_add_up(frame, sent, span, span.start + 1)
    a_flip_changes_one_bit(with_flips(sent, differences(frame, sent, rest)), span.start)
  }
}

proof fn a_flip_changes_one_bit(frame: Frame, bit: Int) {
  require 0 <= bit < 128

  claim every at in 0..128 {
    beacon.is_one(flipped(frame, bit), at) == (beacon.is_one(frame, at) != (at == bit))
  }
}

spec fn differences(a: Frame, b: Frame, span: Span) -> [Bit] {
  decreases span.end - span.start

  claim is_descending(result) and every bit in result { span.start <= bit < span.end }
  claim (result.size == 0) == beacon.agree(a, b, span)

  if span.start == span.end { return [] }
  higher = differences(a, b, span.from(span.start + 1))
  if has_one(a, span.start) != has_one(b, span.start) { higher + [span.start] } else { higher }
}

spec fn is_part_of(part: Part, report: Report) -> Bool {
  part == :coarse or part == :fine(without_offset(report))
}

spec fn sent_in(part: Part, report: Report) -> Report {
  if part is :coarse { without_offset(report) } else { report }
}
