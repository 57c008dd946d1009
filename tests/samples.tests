// The calls that several files of tests use, and ways to damage them.
import beacon { Cell, Frame, Offset, Report }
import codec

pub const sample = Report {
  vessel: 235_009_802,
  emergency: :fire,
  cell: Cell { row: 1399, column: 1747 },
  offset: Offset { north: 2292, east: 3740 },
}

pub const coarse_sample = Report { ..sample, offset: none }

// The sample's frame, as it's sent.
pub const sent = from_hex("0e01f70a55ddb4c0d27d588f5e9da2b5")

// The same boat, 2.8 km further north.
pub const northward = from_hex("0e01f70a55ddb4c0d27d58cdde9d289d")

// The same boat, now sinking.
pub const sinking = from_hex("0e01f70a35ddb4c05417398f5e9dfcf0")

// Vessel 235092299, sinking two rows north and two columns west.
pub const second_boat = from_hex("0e03394b35e5b44095f54f0010017611")

// The same boat in two squares that touch, on either side of the cells' edge at 50° N.
pub const south_of_edge = from_hex("0e01f70a55ddb4c0d27d58fa0e9d122f")
pub const north_of_edge = from_hex("0e01f70a55e1b4c0b54fef001e9da176")

pub const pure_static = from_hex("c87cf9e40c6b34d97572d3d0b42f3b30")
pub const zeros = List.filled(16, u8(0))

pub fn from_hex(hex: Str) -> List<u8> { codec.from_hex(hex) else panic("a test's frame isn't hex") }

pub fn frame_of(bytes: [u8]) -> Frame {
  Frame { high: bytes.load_be64(0), low: bytes.load_be64(8) }
}

// Bits have their numbers in README.md's table, so bit 127 is the highest bit of the first byte.
pub fn flipped(frame: [u8], bits: [Int]) -> List<u8> {
  var bytes = copy frame
  for bit in bits { bytes[15 - bit / 8] ^= u8(1) << (bit % 8) }
  bytes
}

pub fn flipped_run(frame: [u8], highest: Int, lowest: Int) -> List<u8> {
  flipped(frame, List.filled_by(highest - lowest + 1, at => lowest + at))
}
