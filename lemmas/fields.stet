// Lemmas about where a frame's fields are, and that its report decides all of its bits.

part of proved

proof fn fields_are_at_their_bits(frame: Frame) {
  claim layout.vessel.read(frame) == bits(frame, 127, 96)
  claim layout.emergency.read(frame) == bits(frame, 95, 93)
  claim layout.row.read(frame) == bits(frame, 92, 82)
  claim layout.column.read(frame) == bits(frame, 81, 70)
  claim layout.reserved.read(frame) == bits(frame, 69, 64)
  claim layout.coarse_check.read(frame) == bits(frame, 63, 40)
  claim layout.north.read(frame) == bits(frame, 39, 28)
  claim layout.east.read(frame) == bits(frame, 27, 16)
  claim layout.fine_check.read(frame) == bits(frame, 15, 0)
  claim frame.high == bits(frame, 127, 64)
  claim layout.under_fine_check.read(frame) == bits(frame, 63, 16)
}

proof fn a_report_has_one_frame(report: Report, a: Frame, b: Frame) {
  require beacon.holds_coarse_fix(a, report), beacon.holds_offset(a, report.offset)
  require beacon.holds_coarse_fix(b, report), beacon.holds_offset(b, report.offset)
  require beacon.passes_coarse_check(a), beacon.passes_fine_check(a)
  require beacon.passes_coarse_check(b), beacon.passes_fine_check(b)

  claim a == b

  prove a.high == b.high

  equal_fields_give_equal_bits(a, b)
}

proof fn equal_fields_give_equal_bits(a: Frame, b: Frame) {
  require layout.coarse_check.read(a) == layout.coarse_check.read(b)
  require layout.north.read(a) == layout.north.read(b), layout.east.read(a) == layout.east.read(b)

  claim layout.under_fine_check.read(a) == layout.under_fine_check.read(b) by bits
  claim if layout.fine_check.read(a) == layout.fine_check.read(b) { a.low == b.low } by bits
}

proof fn a_report_has_one_coarse_part(report: Report, a: Frame, b: Frame) {
  require beacon.holds_coarse_fix(a, report), beacon.passes_coarse_check(a)
  require beacon.holds_coarse_fix(b, report), beacon.passes_coarse_check(b)

  claim same_coarse_part(a, b)

  // In both frames, the check is all that the low word has of the coarse part.
  prove a.low >> 40 == layout.coarse_check.read(a) by bits
  prove b.low >> 40 == layout.coarse_check.read(b) by bits
}

proof fn fine_damage_spares_coarse_part(report: Report, sent: Frame, heard: Frame) {
  require beacon.holds_coarse_fix(sent, report), beacon.passes_coarse_check(sent)
  require same_coarse_part(sent, heard)

  claim beacon.holds_coarse_fix(heard, report) and beacon.passes_coarse_check(heard)
}

spec fn same_coarse_part(a: Frame, b: Frame) -> Bool {
  a.high == b.high and a.low >> 40 == b.low >> 40
}
