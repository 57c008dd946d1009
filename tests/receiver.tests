// Compares the package, as a user sees it, with a plain receiver that follows README.md's tables
// one bit at a time. It shares no code with the package, and uses the standard library's CRCs.
import beacon { Cell, Damage, Emergency, Frame, Offset, Report }
import crc

const library_crc24 = crc.HighCrc.of(0x65b, 24)
const library_crc16 = crc.HighCrc.of(0x3d65, 16)

pub type Outcome = sound(Report) | damaged(Damage)

// What a faulty beacon could put in a frame. Each check is sent with its noise added.
pub data Fields {
  vessel: u32 = 235_009_802,
  emergency: Emergency = :fire,
  row: Bits11 = 1399,
  column: Bits12 = 1747,
  reserved: Bits6 = 0,
  coarse_noise: u16 = 0,
  north: Bits12 = 2293,
  east: Bits12 = 3741,
  fine_noise: u16 = 0,
}

pub type Bits6 = Int where 0 <= it < 64
pub type Bits11 = Int where 0 <= it < 2048
pub type Bits12 = Int where 0 <= it < 4096

test "a frame with several faults is named for the first in README.md's table" {
  coarse = Report {
    vessel: 235_009_802,
    emergency: :fire,
    cell: Cell { row: 1399, column: 1747 },
    offset: none,
  }

  // It starts with every fault, and they're mended in the table's order.
  var fields = Fields {
    coarse_noise: 1,
    reserved: 1,
    row: 1800,
    column: 3600,
    fine_noise: 1,
    east: 4001,
  }

  expect heard(sent(fields)[..10]) == :damaged(:wrong_size)
  expect heard(sent(fields)[..12]) == :damaged(:coarse_check)
  fields.coarse_noise = 0
  expect heard(sent(fields)[..12]) == :damaged(:reserved_bits)
  fields.reserved = 0
  expect heard(sent(fields)[..12]) == :damaged(:cell_range)
  fields.row = 1399
  fields.column = 1747
  expect heard(sent(fields)[..12]) == :damaged(:cut_short(coarse))
  expect heard(sent(fields)) == :damaged(:fine_check(coarse))
  fields.fine_noise = 0
  expect heard(sent(fields)) == :damaged(:offset_range(coarse))
  fields.east = 4000
  expect heard(sent(fields))
    == :sound(Report { ..coarse, offset: Offset { north: 2292, east: 3999 } })
}

test "every mix of faults is read as the plain receiver reads it" {
  agrees_at_every_size(Fields {
    row: each(1799, 1800),
    column: each(3599, 3600),
    reserved: each(0, 1, 32),
    coarse_noise: each(0, 1),
    north: each(0, 1, 4000, 4001, 4095),
    east: each(0, 1, 4000, 4001, 4095),
    fine_noise: each(0, 1),
  })
}

// Generated fields nearly always fail an early check, so those faults are mended one at a time.
test "any fields are read as the plain receiver reads them" (fields: Fields) {
  agrees_at_every_size(fields)
  agrees_at_every_size(Fields { ..fields, coarse_noise: 0 })
  agrees_at_every_size(Fields { ..fields, coarse_noise: 0, reserved: 0 })
  agrees_at_every_size(Fields { ..fields, coarse_noise: 0, reserved: 0, fine_noise: 0 })
}

test "any bytes are read as the plain receiver reads them" (bytes: List<u8>) {
  expect heard(bytes) == plain_reading(bytes)
}

fn agrees_at_every_size(fields: Fields) {
  bytes = sent(fields)
  twice = concat([bytes, bytes])
  for size in 0..=32 { expect heard(twice[..size]) == plain_reading(twice[..size]) }
  expect unpacked(Frame { high: bytes.load_be64(0), low: bytes.load_be64(8) })
    == plain_reading(bytes)
}

fn heard(bytes: [u8]) -> Outcome {
  :sound(beacon.unpack_bytes(bytes) catch damage { return :damaged(damage) })
}

fn unpacked(frame: Frame) -> Outcome {
  :sound(beacon.unpack(frame) catch damage { return :damaged(damage) })
}

pub fn plain_reading(bytes: [u8]) -> Outcome {
  if bytes.size < 11 or bytes.size > 16 { return :damaged(:wrong_size) }
  if get_bits(bytes, 63, 40) != coarse_check(bytes) { return :damaged(:coarse_check) }
  if get_bits(bytes, 69, 64) != 0 { return :damaged(:reserved_bits) }
  row = get_bits(bytes, 92, 82)
  column = get_bits(bytes, 81, 70)
  if row > 1799 or column > 3599 { return :damaged(:cell_range) }
  coarse = Report {
    vessel: u32(get_bits(bytes, 127, 96)),
    emergency: Emergency.all[get_bits(bytes, 95, 93)],
    cell: Cell { row, column },
    offset: none,
  }

  if bytes.size < 16 { return :damaged(:cut_short(coarse)) }
  if get_bits(bytes, 15, 0) != fine_check(bytes) { return :damaged(:fine_check(coarse)) }
  north = get_bits(bytes, 39, 28)
  east = get_bits(bytes, 27, 16)
  if north == 4095 and east == 4095 { return :sound(coarse) }
  if min(north, east) < 1 or max(north, east) > 4000 { return :damaged(:offset_range(coarse)) }
  :sound(Report { ..coarse, offset: Offset { north: north - 1, east: east - 1 } })
}

pub fn sent(fields: Fields) -> [u8; 16] {
  var bytes = [u8(0); 16]
  set_bits(edit bytes, 127, 96, fields.vessel)
  set_bits(edit bytes, 95, 93, Int(fields.emergency))
  set_bits(edit bytes, 92, 82, fields.row)
  set_bits(edit bytes, 81, 70, fields.column)
  set_bits(edit bytes, 69, 64, fields.reserved)
  set_bits(edit bytes, 63, 40, coarse_check(bytes) ^ Int(fields.coarse_noise))
  set_bits(edit bytes, 39, 28, fields.north)
  set_bits(edit bytes, 27, 16, fields.east)
  set_bits(edit bytes, 15, 0, fine_check(bytes) ^ Int(fields.fine_noise))
  bytes
}

fn coarse_check(bytes: [u8]) -> Int {
  Int(library_crc24.update_raw(0xff_ffff, bytes[..8]) ^ 0xff_ffff)
}

fn fine_check(bytes: [u8]) -> Int { Int(library_crc16.update_raw(0xffff, bytes[8..14])) }

fn get_bits(bytes: [u8], highest: Int, lowest: Int) -> Int {
  var value = 0
  for bit in reverse lowest..=highest {
    value = value * 2 + Int((bytes[15 - bit / 8] >> (bit % 8)) & 1)
  }

  value
}

fn set_bits(edit bytes: [u8], highest: Int, lowest: Int, value: Int) {
  for bit in lowest..=highest {
    if (value >> (bit - lowest)) & 1 == 1 { bytes[15 - bit / 8] |= u8(1) << (bit % 8) }
  }
}
