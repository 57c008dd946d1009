// A plain packer and a plain receiver, which follow README.md's tables one bit at a time. They
// share no code with the package, and use the standard library's CRCs.
import beacon { Cell, Damage, Emergency, Offset, Report }
import crc

pub const library_crc24 = crc.HighCrc.of(0x65b, 24)
pub const library_crc16 = crc.HighCrc.of(0x3d65, 16)

pub type Outcome = sound(Report) | damaged(Damage)

// What a faulty beacon could put in a frame. Each check is sent with its noise added.
pub data Fields {
  vessel: u32 = 235_009_802,
  emergency: Emergency = :fire,
  row: Bits11 = 1399,
  column: Bits12 = 1747,
  reserved: Bits6 = 0,
  coarse_noise: u16 = 0,
  north: Bits12 = 2293,
  east: Bits12 = 3741,
  fine_noise: u16 = 0,
}

pub type Bits6 = Int where 0 <= it < 64
pub type Bits11 = Int where 0 <= it < 2048
pub type Bits12 = Int where 0 <= it < 4096

pub fn plain_reading(bytes: [u8]) -> Outcome {
  if bytes.size < 11 or bytes.size > 16 { return :damaged(:wrong_size) }
  if get_bits(bytes, 63, 40) != coarse_check(bytes) { return :damaged(:coarse_check) }
  if get_bits(bytes, 69, 64) != 0 { return :damaged(:reserved_bits) }
  row = get_bits(bytes, 92, 82)
  column = get_bits(bytes, 81, 70)
  if row > 1799 or column > 3599 { return :damaged(:cell_range) }
  coarse = Report {
    vessel: u32(get_bits(bytes, 127, 96)),
    emergency: Emergency.all[get_bits(bytes, 95, 93)],
    cell: Cell { row, column },
    offset: none,
  }

  if bytes.size < 16 { return :damaged(:cut_short(coarse)) }
  if get_bits(bytes, 15, 0) != fine_check(bytes) { return :damaged(:fine_check(coarse)) }
  north = get_bits(bytes, 39, 28)
  east = get_bits(bytes, 27, 16)
  if north == 4095 and east == 4095 { return :sound(coarse) }
  if min(north, east) < 1 or max(north, east) > 4000 { return :damaged(:offset_range(coarse)) }
  :sound(Report { ..coarse, offset: Offset { north: north - 1, east: east - 1 } })
}

pub fn plain_pack(report: Report) -> [u8; 16] {
  plain_frame(Fields {
    vessel: report.vessel,
    emergency: report.emergency,
    row: report.cell.row,
    column: report.cell.column,
    north: report.offset.map(offset => offset.north + 1) else 4095,
    east: report.offset.map(offset => offset.east + 1) else 4095,
  })
}

pub fn plain_frame(fields: Fields) -> [u8; 16] {
  var bytes = [u8(0); 16]
  set_bits(edit bytes, 127, 96, fields.vessel)
  set_bits(edit bytes, 95, 93, Int(fields.emergency))
  set_bits(edit bytes, 92, 82, fields.row)
  set_bits(edit bytes, 81, 70, fields.column)
  set_bits(edit bytes, 69, 64, fields.reserved)
  set_bits(edit bytes, 63, 40, coarse_check(bytes) ^ Int(fields.coarse_noise))
  set_bits(edit bytes, 39, 28, fields.north)
  set_bits(edit bytes, 27, 16, fields.east)
  set_bits(edit bytes, 15, 0, fine_check(bytes) ^ Int(fields.fine_noise))
  bytes
}

fn coarse_check(bytes: [u8]) -> Int {
  Int(library_crc24.update_raw(0xff_ffff, bytes[..8]) ^ 0xff_ffff)
}

fn fine_check(bytes: [u8]) -> Int { Int(library_crc16.update_raw(0xffff, bytes[8..14])) }

fn get_bits(bytes: [u8], highest: Int, lowest: Int) -> Int {
  var value = 0
  for bit in reverse lowest..=highest {
    value = value * 2 + Int((bytes[15 - bit / 8] >> (bit % 8)) & 1)
  }

  value
}

fn set_bits(edit bytes: [u8], highest: Int, lowest: Int, value: Int) {
  for bit in lowest..=highest {
    if (value >> (bit - lowest)) & 1 == 1 { bytes[15 - bit / 8] |= u8(1) << (bit % 8) }
  }
}
