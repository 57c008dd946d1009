import ./tests/plain_frames { plain_pack }
import ./tests/samples { coarse_sample, flipped, frame_of, from_hex, sample }

// Returns the sample's frame with one field replaced, and checks that are right for it.
fn forged(field: layout.Field, value: u64) -> Frame {
  var frame = pack(sample)
  overwrite(edit frame, field, value)
  overwrite(edit frame, layout.coarse_check, coarse_check_for(frame))
  overwrite(edit frame, layout.fine_check, fine_check_for(frame))
  frame
}

fn overwrite(edit frame: Frame, field: layout.Field, value: u64) {
  frame = frame.bit_xor(U128 { low: field.read(frame) ^ value }.shl(field.lowest_bit))
}

// A round trip would still pass if pack and unpack shared a mistake.
test "pack matches a plain version" (report: Report) {
  expect pack(report).be_bytes() == plain_pack(report)
}

// These were worked out in Python. If one changes, beacons that are at sea can't be read.
test "known frames" {
  lowest = Report.at(0, :unspecified, Position { latitude: -90_000_000, longitude: -180_000_000 })
  highest =
    Report.at(0xffff_ffff, :medical, Position { latitude: 90_000_000, longitude: 180_000_000 })
  expect lowest.offset == Offset { north: 0, east: 0 }
  expect highest.offset == Offset { north: 3999, east: 3999 }
  (report, hex) = each<(Report, Str)>(
    (sample, "0e01f70a55ddb4c0d27d588f5e9da2b5"),
    (coarse_sample, "0e01f70a55ddb4c0d27d58ffffff242a"),
    (lowest, "0000000000000000477c0d0010011d90"),
    (highest, "fffffffffc1f83c015faabfa0fa00556"),
  )

  expect pack(report).hex(32) == hex
  expect unpack_bytes(from_hex(hex)) == report
}

test "a frame with a coarse check that isn't inverted is refused" {
  expect unpack_bytes(from_hex("0e01f70a55ddb4c02d82a78f4e9cd3ce")) fails :coarse_check
}

test "each emergency keeps its code" {
  expect Emergency.all
    == [:unspecified, :sinking, :fire, :collision, :aground, :adrift, :person_overboard, :medical]
}

test "unpacking undoes packing" (report: Report) { expect unpack(pack(report)) == report }

test "a flipped bit in the coarse part fails the coarse check" {
  expect unpack(frame_of(flipped(pack(sample).be_bytes(), [each(40..128)]))) fails :coarse_check
}

test "a flipped bit in the fine part fails the fine check, and leaves the coarse fix" {
  heard = flipped(pack(each(sample, coarse_sample)).be_bytes(), [each(0..40)])
  expect unpack(frame_of(heard)) fails Damage.fine_check(coarse_sample)
}

test "no two or three flipped bits get through, or leave a wrong coarse fix" {
  bytes = pack(each(sample, coarse_sample)).be_bytes()
  for first in 0..128 {
    // The first bit is the highest, so it says whether the coarse part was hit.
    damage = if first >= 40 { Damage.coarse_check } else { Damage.fine_check(coarse_sample) }
    for second in 0..first {
      twice = flipped(bytes, [first, second])
      expect unpack(frame_of(twice)) fails damage
      for third in 0..second {
        expect unpack(frame_of(flipped(twice, [third]))) fails damage
      }
    }
  }
}

test "four flipped bits in the fine part fail the fine check, and leave the coarse fix" {
  heard = flipped(pack(each(sample, coarse_sample)).be_bytes(), [39, 35, 28, 23])
  expect unpack(frame_of(heard)) fails Damage.fine_check(coarse_sample)
}

test "no one to five flipped bits in the fine part get through" {
  expect_flips_to_be_caught(pack(each(sample, coarse_sample)).be_bytes(), 40, 5)
}

// Tries each way to flip from one to `most` of the bits that are lower than `below`.
fn expect_flips_to_be_caught(bytes: [u8], below: Int, most: Int) {
  for bit in 0..below {
    heard = flipped(bytes, [bit])
    expect unpack(frame_of(heard)) fails Damage.fine_check(coarse_sample)
    if most > 1 { expect_flips_to_be_caught(heard, bit, most - 1) }
  }
}

test "a frame with reserved bits is refused, even if its checks are right" {
  expect unpack(forged(layout.reserved, u64(each(1..64)))) fails :reserved_bits
}

test "a cell that's off the grid is refused, even if its checks are right" {
  expect unpack(forged(layout.row, 1799)).cell.row == 1799
  expect unpack(forged(layout.row, each(1800, 2047))) fails :cell_range
  expect unpack(forged(layout.column, 3599)).cell.column == 3599
  expect unpack(forged(layout.column, each(3600, 4095))) fails :cell_range
}

test "silence and a stuck transmitter aren't reports" {
  expect unpack(each(u128.zero, u128.max_value)) fails :coarse_check
}

test "24 ones and then silence aren't a report" {
  frame = Frame { high: 0xffff_ff00_0000_0000 }
  expect unpack(frame) fails :coarse_check
  expect unpack_bytes(frame.be_bytes()[..11]) fails :coarse_check
}

test "an offset that's outside its cell is refused, and leaves the coarse fix" {
  field = each(layout.north, layout.east)
  expect unpack(forged(field, each(1, 4000))).cell == sample.cell
  expect unpack(forged(field, each(0, 4001, 4094, 4095))) fails Damage.offset_range(coarse_sample)
}

test "a frame that fades to zeros after its coarse part fails, and leaves the coarse fix" {
  report = Report { ..sample, vessel: 235_060_784 }
  coarse = Report { ..report, offset: none }
  faded = from_hex("0e02be3055ddb4c01762290000000000")
  expect faded[..11] == pack(report).be_bytes()[..11]
  expect unpack_bytes(faded) fails Damage.fine_check(coarse)
  expect unpack_bytes(faded[..11]) fails Damage.cut_short(coarse)
}

test "a faded frame fails even if its fine check happens to match" {
  report = Report { ..sample, vessel: 235_000_069 }
  coarse = Report { ..report, offset: none }
  faded = from_hex("0e01d10555ddb4c08e70370000000000")
  expect faded[..11] == pack(report).be_bytes()[..11]
  expect unpack_bytes(faded) fails Damage.offset_range(coarse)
}

// That isn't so for every pair of frames. See tests/limits.tests.
test "one vessel's offset isn't accepted at the end of another's frame" {
  other = Report { ..sample, vessel: 7, offset: Offset { north: 1, east: 2 } }
  fine_part = layout.Field { lowest_bit: 0, width: 40 }
  var frame = pack(sample)
  overwrite(edit frame, fine_part, fine_part.read(pack(other)))
  expect unpack(frame) fails Damage.fine_check(coarse_sample)
}

test "a report's area is its square, or its cell if it has no offset" {
  expect Report.at(235_009_802, :fire, Position { latitude: 49_957_310, longitude: -5_206_480 })
    == sample
  expect sample.area()
    == Area { south: 49_957_300, north: 49_957_325, west: -5_206_500, east: -5_206_475 }
  expect coarse_sample.area() == sample.cell.area()
}

test "a vessel on a line is reported in the square north and east of it" (
  cell: Cell,
  offset: Offset,
) {
  square = cell.square(offset)
  corner = Position { latitude: square.south, longitude: square.west }
  expect Report.at(sample.vessel, sample.emergency, corner) == Report { ..sample, cell, offset }
}

test "each kind of damage says which check failed, and what's left" {
  (damage, text, left) = each<(Damage, Str, Report?)>(
    (:wrong_size, "the frame isn't 16 bytes long", none),
    (:coarse_check, "the coarse check failed", none),
    (:reserved_bits, "a reserved bit is set", none),
    (:cell_range, "the cell isn't on the grid", none),
    (:cut_short(coarse_sample), "the frame was cut short after its coarse part", coarse_sample),
    (:fine_check(coarse_sample), "the fine check failed", coarse_sample),
    (:offset_range(coarse_sample), "the offset isn't inside the cell", coarse_sample),
  )

  expect "{damage}" == text and damage.coarse_report() == left
}

test "a frame's bytes unpack to its report" (report: Report) {
  expect unpack_bytes(pack(report).be_bytes()) == report
}

test "a frame that stops after its coarse part leaves the coarse fix" (report: Report) {
  coarse = Report { ..report, offset: none }
  for size in 11..16 {
    expect unpack_bytes(pack(report).be_bytes()[..size]) fails Damage.cut_short(coarse)
  }
}

test "what there is of a short frame is still checked" {
  size = each(11..16)
  for bit in 40..128 {
    expect unpack_bytes(flipped(pack(sample).be_bytes(), [bit])[..size]) fails :coarse_check
  }

  expect unpack_bytes(forged(layout.reserved, 1).be_bytes()[..size]) fails :reserved_bits
  expect unpack_bytes(forged(layout.row, 1800).be_bytes()[..size]) fails :cell_range
  expect unpack_bytes(forged(layout.column, 3600).be_bytes()[..size]) fails :cell_range
}

test "too few or too many bytes are refused" {
  frame = pack(sample).be_bytes()
  bytes = concat([frame, each(frame, [u8(0); 16]), frame])
  for size in 0..11 { expect unpack_bytes(bytes[..size]) fails :wrong_size }
  for size in 17..=48 { expect unpack_bytes(bytes[..size]) fails :wrong_size }
}
