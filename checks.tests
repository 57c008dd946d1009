import ./tests/plain_frames { library_crc16, library_crc24 }

test "crc24 agrees with the standard library" (message: u64) {
  expect crc24(message) == library_crc24.update_raw(0xff_ffff, message.be_bytes())
}

test "crc16 agrees with the standard library" (message: Bits48) {
  expect crc16(message) == library_crc16.update_raw(0xffff, message.be_bytes()[2..])
}

// An all-zero frame is what a receiver makes of silence. The coarse check is sent inverted.
test "a message of zeros doesn't have a check of zeros" {
  expect crc24(0) != 0 and crc24(0) != 0xff_ffff and crc16(0) != 0
}
