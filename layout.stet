// Where each field is in a frame. Bit 127 is sent first.
import u128 { U128 }

pub data Field { lowest_bit: Int, width: Int } where 0 <= lowest_bit < 128 and 1 <= width < 64

// The coarse part. Its check covers the high word, which is everything before it.
pub const vessel = Field { lowest_bit: 96, width: 32 }
pub const emergency = Field { lowest_bit: 93, width: 3 }
pub const row = Field { lowest_bit: 82, width: 11 }
pub const column = Field { lowest_bit: 70, width: 12 }
pub const reserved = Field { lowest_bit: 64, width: 6 }
pub const coarse_check = Field { lowest_bit: 40, width: 24 }

// The fine part. It has no reserved bits, so a frame's can be checked even if this part is lost.
pub const north = Field { lowest_bit: 28, width: 12 }
pub const east = Field { lowest_bit: 16, width: 12 }
pub const fine_check = Field { lowest_bit: 0, width: 16 }

// What the fine check covers. That includes the coarse check, in case the end of one frame is
// received after the start of another. For about one pair of coarse parts in 65,536, it passes.
pub const under_fine_check = Field { lowest_bit: 16, width: 48 }

pub inline fn Field.read(self, frame: U128) -> u64 { frame.shr(@lowest_bit).low & @largest() }

// Fills in a field whose bits are still zero.
pub inline fn Field.write(self, edit frame: U128, value: u64) {
  // Nothing is masked off, so each caller has to show that its value can't spill into a neighbor.
  proved require value <= @largest()

  frame = frame.bit_or(U128 { low: value }.shl(@lowest_bit))
}

pub inline fn Field.largest(self) -> u64 { (u64(1) << @width) - 1 }
