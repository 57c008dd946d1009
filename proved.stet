// What README.md says is proved of one frame, in that page's order, and then the definitions that
// those rules use. proved_area_text.stet and proved_copies.stet go on in the same way. Users can't
// import any of these files.
//
// To check a promise, read its rule's `require` and `claim` lines. The lines after those are its
// proof, and the lemmas that they call are in lemmas/. In a `pub fn`, the body is part of the rule,
// and has to return true.
//
// Bit positions are written out here, and not taken from layout.stet, so that a slip there can't
// change a rule too.

// beacon.stet's line doesn't reach this file, which it doesn't import.
must be proved

part proved_area_text, proved_copies

part lemmas/area_text, lemmas/dead_air, lemmas/distance, lemmas/drift, lemmas/emergencies
part lemmas/fields, lemmas/flips, lemmas/light_copies, lemmas/parts, lemmas/skipped_copies
part lemmas/steps, lemmas/votes

import u128 { U128 }
import ./beacon {
  Cell, Damage, Emergency, Frame, Loss, Offset, Part, Position, Report, Span, Voters, coarse_bits,
  fine_bits, pack, unpack,
}
import ./chart { angle_of, east_of, is_edge, north_of, south_of, west_of }
import ./checks
import ./layout

// The round trip.

pub fn unpacking_undoes_packing(report: Report) -> Bool {
  claim succeeds and result

  unpack(pack(report)) == report
}

pub proof fn bytes_unpack_as_their_frame_does(frame: Frame) {
  claim if unpack(frame) returns report { beacon.unpack_bytes(frame.be_bytes()) == report }
  claim if unpack(frame) fails damage { beacon.unpack_bytes(frame.be_bytes()) fails damage }
}

// So the only frames that pass are those that a beacon could have sent.
pub fn packing_undoes_unpacking(frame: Frame) -> Bool {
  claim result

  report = unpack(frame) catch _ { return true }
  proof a_report_has_one_frame(report, frame, pack(report))
  pack(report) == frame
}

// The offset. `Cell.square` itself claims that no square reaches outside its cell.

// Bits 127 to 40 are the whole coarse part, with its check.
pub proof fn offset_leaves_coarse_bits_alone(report: Report, offset: Offset?) {
  claim pack(Report { ..report, offset }).shr(40) == pack(report).shr(40)
}

// The same from a position, which could be a millionth of a degree short of the next cell.
pub proof fn moving_inside_a_cell_leaves_coarse_bits_alone(report: Report, position: Position) {
  require report.cell.area().owns(position)

  claim pack(Report.at(report.vessel, report.emergency, position)).shr(40) == pack(report).shr(40)

  prove position.cell() == report.cell

  offset_leaves_coarse_bits_alone(report, position.offset())
}

// Flipped bits.

// With one flip, this is SPEC.md's rule that flipping any single bit makes the checks fail.
//
// `flips` has the highest bit first, so that one says whether the coarse part was hit. If it was,
// nothing is read. If not, the shore gets the coarse fix that was sent, and no offset.
pub proof fn up_to_five_flips_are_caught(report: Report, flips: [Bit], size: Int) {
  require is_descending(flips), 1 <= flips.size <= 5, 11 <= size <= 16

  spec frame = with_flips(pack(report), flips)
  spec bytes = frame.be_bytes()[..size]
  spec coarse = Report { ..report, offset: none }
  claim if flips[0] >= 40 { beacon.unpack_bytes(bytes) fails Damage.coarse_check }
  claim if flips[0] < 40 and size < 16 { beacon.unpack_bytes(bytes) fails Damage.cut_short(coarse) }
  claim if flips[0] < 40 and size == 16 {
    beacon.unpack_bytes(bytes) fails Damage.fine_check(coarse)
  }

  claim if flips[0] >= 40 { unpack(frame) fails Damage.coarse_check }
  claim if flips[0] < 40 { unpack(frame) fails Damage.fine_check(coarse) }

  flips_break_a_check(pack(report), flips)
  if flips[0] < 40 { fine_damage_spares_coarse_part(report, pack(report), frame) }
  bytes_fail_their_first_bad_check(frame, size)
  fields_are_at_their_bits(frame)
}

// Reserved bits.

pub proof fn reserved_bits_are_sent_as_zero(report: Report) {
  claim bits(pack(report), 69, 64) == 0
}

pub fn reserved_bits_are_refused(frame: Frame) -> Bool {
  require bits(frame, 69, 64) != 0

  claim result

  best_reading_of_frame(frame) is none
}

// A short frame takes its own path through the code.
pub fn reserved_bits_are_refused_at_any_size(frame: Frame, size: Int) -> Bool {
  require bits(frame, 69, 64) != 0, 0 <= size <= 16

  claim result

  proof bytes_fail_their_first_bad_check(frame, size)
  best_reading_of_bytes(frame.be_bytes()[..size]) is none
}

// The search area.

// Whatever the shore can read is about the right vessel, and sends rescuers to the right place.
pub proof fn light_damage_never_misleads(
  vessel: u32,
  emergency: Emergency,
  position: Position,
  flips: [Bit],
  size: Int,
) {
  require is_descending(flips), flips.size <= 5, 0 <= size <= 16

  spec report = Report.at(vessel, emergency, position)
  spec frame = with_flips(pack(report), flips)
  claim if best_reading_of_bytes(frame.be_bytes()[..size]) is some(heard) {
    heard.vessel == vessel
      and heard.emergency == emergency
      and heard.area().south <= position.latitude <= heard.area().north
      and heard.area().west <= position.longitude <= heard.area().east
  }

  if size >= 11 and flips.size > 0 {
    up_to_five_flips_are_caught(report, flips, size)
  } else {
    bytes_fail_their_first_bad_check(frame, size)
    bytes_unpack_as_their_frame_does(frame)
    fields_are_at_their_bits(frame)
  }
}

// A lost fine part.

pub fn coarse_fix_survives_any_fine_damage(report: Report, noise: u64) -> Bool {
  require noise < 1 << 40

  claim result

  frame = pack(report).bit_xor(U128 { low: noise })
  proof fine_damage_spares_coarse_part(report, pack(report), frame)
  heard = best_reading_of_frame(frame) else return false
  heard.vessel == report.vessel
    and heard.emergency == report.emergency
    and heard.cell == report.cell
}

pub fn coarse_fix_survives_being_cut_short(report: Report, noise: u64, size: Int) -> Bool {
  require noise < 1 << 40, 11 <= size < 16

  claim result

  frame = pack(report).bit_xor(U128 { low: noise })
  proof fine_damage_spares_coarse_part(report, pack(report), frame)
  proof bytes_fail_their_first_bad_check(frame, size)
  proof fields_are_at_their_bits(frame)
  best_reading_of_bytes(frame.be_bytes()[..size]) == Report { ..report, offset: none }
}

// Fades and dead air.

// It doesn't matter what came before the fade, or whether the checks happen to match.
pub fn faded_frame_never_names_a_square(frame: Frame, size: Int) -> Bool {
  require bits(frame, 27, 0) == 0, 0 <= size <= 16

  claim result

  proof bytes_fail_their_first_bad_check(frame, size)
  _ = beacon.unpack_bytes(frame.be_bytes()[..size]) catch damage {
    return damage.coarse_report()?.offset is none
  }

  false
}

// A run of zeros and then one of ones, or the other way around. Either may be empty.
pub proof fn two_runs_are_never_a_report(first_run: Int, ones_first: Bool, size: Int) {
  require 0 <= first_run <= 128, 0 <= size <= 16

  spec zeros_then_ones = u128.max_value.shr(first_run)
  spec frame = if ones_first { zeros_then_ones.bit_not() } else { zeros_then_ones }
  claim best_reading_of_bytes(frame.be_bytes()[..size]) is none

  // These are the runs that dead air is made of, with nothing cut off.
  prove not beacon.passes_coarse_check(frame) by { cut_runs_fail_the_coarse_check(first_run, 0) }
  bytes_fail_their_first_bad_check(frame, size)
  fields_are_at_their_bits(frame)
}

// Which check failed.

// For any frame, whatever mix of faults it has.
pub proof fn a_frame_fails_its_first_bad_check(frame: Frame) {
  claim if unpack(frame) fails damage { first_damage(frame, 16) == damage }
  claim if unpack(frame) succeeds { first_damage(frame, 16) is none }

  fields_are_at_their_bits(frame)
}

// Any 16 bytes or fewer are the start of some frame. For more, see the claims of `unpack_bytes`.
pub proof fn bytes_fail_their_first_bad_check(frame: Frame, size: Int) {
  require 0 <= size <= 16

  spec bytes = frame.be_bytes()[..size]
  claim if beacon.unpack_bytes(bytes) fails damage { first_damage(frame, size) == damage }
  claim if beacon.unpack_bytes(bytes) succeeds { first_damage(frame, size) is none }

  fields_are_at_their_bits(frame)
  if size == 16 {
    a_frame_fails_its_first_bad_check(frame)
  } else if size >= 11 {
    prove bytes.load_be64(0) == frame.high
  }
}

// The layout. The claims on the CRCs are in checks.stet, and those on positions are in grid.stet.

pub proof fn each_field_holds_its_own_value(report: Report) {
  claim bits(pack(report), 127, 96) == report.vessel
  claim bits(pack(report), 95, 93) == Int(report.emergency)
  claim bits(pack(report), 92, 82) == report.cell.row
  claim bits(pack(report), 81, 70) == report.cell.column
  claim bits(pack(report), 39, 28) == (report.offset.map(offset => offset.north + 1) else 4095)
  claim bits(pack(report), 27, 16) == (report.offset.map(offset => offset.east + 1) else 4095)

  fields_are_at_their_bits(pack(report))
}

// The definitions that those rules use.

pub type Bit = Int where 0 <= it < 128

// Any set of a frame's bits can be listed this way: each one once, from the highest down.
spec fn is_descending(flips: [Bit]) -> Bool {
  every i in 1..flips.size { flips[i] < flips[i - 1] }
}

spec fn with_flips(frame: Frame, flips: [Bit]) -> Frame {
  last = flips.last() else return frame
  flipped(with_flips(frame, flips[..flips.size - 1]), last)
}

fn flipped(frame: Frame, bit: Int) -> Frame {
  require 0 <= bit < 128

  frame.bit_xor(U128 { low: 1 }.shl(bit))
}

fn bits(frame: Frame, highest: Int, lowest: Int) -> u64 {
  require 0 <= lowest <= highest < 128

  frame.shl(127 - highest).shr(127 - highest + lowest).low
}

// All that a receiver can get from `unpack`, which may be just a failure's coarse report.
fn best_reading_of_frame(frame: Frame) -> Report? {
  unpack(frame) catch damage { return damage.coarse_report() }
}

// The same from `unpack_bytes`, whose frame may be cut short.
fn best_reading_of_bytes(bytes: [u8]) -> Report? {
  beacon.unpack_bytes(bytes) catch damage { return damage.coarse_report() }
}

// README.md's table of damage, for a frame of which the first `size` bytes arrived. It repeats
// the code on purpose, so don't merge the two.
spec fn first_damage(frame: Frame, size: Int) -> Damage? {
  if size < 11 { return :wrong_size }
  if bits(frame, 63, 40) != checks.crc24(bits(frame, 127, 64)) ^ 0xff_ffff { return :coarse_check }
  if bits(frame, 69, 64) != 0 { return :reserved_bits }
  if bits(frame, 92, 82) > 1799 or bits(frame, 81, 70) > 3599 { return :cell_range }
  coarse = Report {
    vessel: u32(bits(frame, 127, 96)),
    emergency: Emergency.all[bits(frame, 95, 93)],
    cell: Cell { row: Int(bits(frame, 92, 82)), column: Int(bits(frame, 81, 70)) },
    offset: none,
  }

  if size < 16 { return :cut_short(coarse) }
  if bits(frame, 15, 0) != checks.crc16(bits(frame, 63, 16)) { return :fine_check(coarse) }
  north = bits(frame, 39, 28)
  east = bits(frame, 27, 16)
  if north == 4095 and east == 4095 { return none }
  if not (1 <= north <= 4000 and 1 <= east <= 4000) { return :offset_range(coarse) }
  none
}
