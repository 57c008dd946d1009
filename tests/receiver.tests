// Compares the package, as a user sees it, with the plain receiver.
import beacon { Frame, Offset, Report }
import ./plain_frames { Fields, Outcome, plain_frame, plain_reading }
import ./samples { coarse_sample, frame_of, sample }

test "a frame with several faults is named for the first in README.md's table" {
  // It starts with every fault, and they're mended in the table's order.
  var fields = Fields {
    coarse_noise: 1,
    reserved: 1,
    row: 1800,
    column: 3600,
    fine_noise: 1,
    east: 4001,
  }

  expect heard(plain_frame(fields)[..10]) == :damaged(:wrong_size)
  expect heard(plain_frame(fields)[..12]) == :damaged(:coarse_check)
  fields.coarse_noise = 0
  expect heard(plain_frame(fields)[..12]) == :damaged(:reserved_bits)
  fields.reserved = 0
  expect heard(plain_frame(fields)[..12]) == :damaged(:cell_range)
  fields.row = 1399
  fields.column = 1747
  expect heard(plain_frame(fields)[..12]) == :damaged(:cut_short(coarse_sample))
  expect heard(plain_frame(fields)) == :damaged(:fine_check(coarse_sample))
  fields.fine_noise = 0
  expect heard(plain_frame(fields)) == :damaged(:offset_range(coarse_sample))
  fields.east = 4000
  expect heard(plain_frame(fields))
    == :sound(Report { ..sample, offset: Offset { north: 2292, east: 3999 } })
}

test "every mix of faults is read as the plain receiver reads it" {
  agrees_at_every_size(Fields {
    row: each(1799, 1800),
    column: each(3599, 3600),
    reserved: each(0, 1, 32),
    coarse_noise: each(0, 1),
    north: each(0, 1, 4000, 4001, 4095),
    east: each(0, 1, 4000, 4001, 4095),
    fine_noise: each(0, 1),
  })
}

// Generated fields nearly always fail an early check, so those faults are mended one at a time.
test "any fields are read as the plain receiver reads them" (fields: Fields) {
  agrees_at_every_size(fields)
  agrees_at_every_size(Fields { ..fields, coarse_noise: 0 })
  agrees_at_every_size(Fields { ..fields, coarse_noise: 0, reserved: 0 })
  agrees_at_every_size(Fields { ..fields, coarse_noise: 0, reserved: 0, fine_noise: 0 })
}

test "any bytes are read as the plain receiver reads them" (bytes: List<u8>) {
  expect heard(bytes) == plain_reading(bytes)
}

fn agrees_at_every_size(fields: Fields) {
  bytes = plain_frame(fields)
  twice = concat([bytes, bytes])
  for size in 0..=32 { expect heard(twice[..size]) == plain_reading(twice[..size]) }
  expect unpacked(frame_of(bytes)) == plain_reading(bytes)
}

fn heard(bytes: [u8]) -> Outcome {
  :sound(beacon.unpack_bytes(bytes) catch damage { return :damaged(damage) })
}

fn unpacked(frame: Frame) -> Outcome {
  :sound(beacon.unpack(frame) catch damage { return :damaged(damage) })
}
