// Lemmas about copies from the same boat and cell whose emergencies differ.

part of proved

proof fn other_emergencies_are_found(bytes: [u8], report: Report) {
  require bytes.size == 16

  claim beacon.has_another_emergency(bytes, without_offset(report))
    == has_another_emergency_spec(bytes, report)

  prove every emergency: Emergency {
    (beacon.distance_from(Report { ..report, emergency, offset: none }, bytes) <= 1)
      == has_coarse_flips_up_to(1, bytes, pack(Report { ..report, emergency, offset: none }))
  } by {
    distance_from_counts_bits(Report { ..report, emergency, offset: none }, bytes)
  }
}

proof fn a_light_copy_has_no_other_emergency(bytes: [u8], report: Report) {
  require bytes.size == 16, is_light_copy(bytes, pack(report))

  claim not is_far(bytes, report) and not has_another_emergency_spec(bytes, report)

  prove every emergency: Emergency {
    if emergency != report.emergency {
      not has_coarse_flips_up_to(1, bytes, pack(Report { ..report, emergency, offset: none }))
    }
  } by {
    other = Report { ..report, emergency, offset: none }
    emergencies_are_eight_bits_apart(report, other)
    distances_form_a_triangle(beacon.padded(bytes), pack(report), pack(other), coarse_bits)
  }
}

proof fn emergencies_are_eight_bits_apart(a: Report, b: Report) {
  require is_same_boat_and_cell(a, b), a.emergency != b.emergency

  claim distance(pack(a), pack(b), coarse_bits) >= 8

  ones_count_differences(pack(a), pack(b), coarse_bits)
  frames_with_other_emergencies_differ(pack(a), pack(b))
}

proof fn frames_with_other_emergencies_differ(a: Frame, b: Frame) {
  require beacon.passes_coarse_check(a), beacon.passes_coarse_check(b)
  require layout.vessel.read(a) == layout.vessel.read(b),
    layout.reserved.read(a) == layout.reserved.read(b)
  require layout.row.read(a) == layout.row.read(b), layout.column.read(a) == layout.column.read(b)
  require layout.emergency.read(a) != layout.emergency.read(b)

  claim Part.coarse.distance(a, b) >= 8

  change = a.bit_xor(b)
  code = change.high >> 29
  prove 1 <= code <= 7 and change.high == code << 29 and b.high == a.high ^ (code << 29) by bits
  a_change_of_code_adds_its_mark(a.high, Int(code))
  inverting_both_changes_nothing(checks.crc24(a.high), checks.crc24(b.high))
  prove change.low >> 40 == layout.coarse_check.read(a) ^ layout.coarse_check.read(b) by bits
  prove only_bits(change, coarse_bits)
    == U128 { high: change.high, low: (change.low >> 40) << 40 } by bits
  each_change_of_code_has_eight_ones(Int(code))
}

// What changing these bits of the emergency's code does to the coarse check.
spec fn code_mark(code: Int) -> u64 {
  require 0 <= code < 8

  checks.crc24(u64(code) << 29) ^ checks.crc24(0)
}

proof fn a_change_of_code_adds_its_mark(message: u64, code: Int) {
  require 0 <= code < 8

  claim checks.crc24(message) ^ checks.crc24(message ^ (u64(code) << 29)) == code_mark(code)

  prove every other in 0..8 {
    checks.crc24(message) ^ checks.crc24(message ^ (u64(other) << 29)) == code_mark(other)
  } by bits
}

proof fn inverting_both_changes_nothing(a: u64, b: u64) {
  claim (a ^ 0xff_ffff) ^ (b ^ 0xff_ffff) == a ^ b by bits
}

proof fn each_change_of_code_has_eight_ones(code: Int) {
  require 1 <= code < 8

  claim U128 { high: u64(code) << 29, low: code_mark(code) << 40 }.count_ones() >= 8 by bits
}
