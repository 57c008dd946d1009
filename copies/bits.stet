// Reads and sets a copy's bits.

part of beacon

// A frame's bits from `start` up to, but not including, `end`.
internal data Span { start: Int, end: Int } where 0 <= start <= end <= 128

// Returns a frame that has zeros for the bits that didn't arrive.
internal fn padded(bytes: [u8]) -> Frame {
  require coarse_part_size <= bytes.size <= frame_size

  claim result.be_bytes()[..bytes.size] == bytes

  low = bytes.load_be64(bytes.size - 8) <<% (8 * (frame_size - bytes.size))
  Frame { high: bytes.load_be64(0), low }
}

internal fn is_one(frame: Frame, bit: Int) -> Bool {
  require 0 <= bit < 128

  frame.shr(bit).low & 1 == 1
}

fn with_one(frame: Frame, bit: Int) -> Frame {
  require 0 <= bit < 128

  claim every at in 0..128 { is_one(result, at) == (at == bit or is_one(frame, at)) }

  frame.bit_or(U128 { low: 1 }.shl(bit))
}
