// The frame's two cyclic redundancy checks. Each reads its message from the highest bit down,
// starts from a register of all ones, and doesn't invert its result.
//
// A message fits in one word, so it's divided all at once, with no table to take up a beacon's
// flash. Write the polynomial as x^width * (1 + a), where multiplying by `a` is a few right shifts.
// The quotient is then the message times (1 + a)(1 + a^2)(1 + a^4)…, and squaring `a` just doubles
// each shift, so a few rounds pass the end of the message. The remainder is the low bits of the
// quotient times the polynomial.

pub type Bits24 = u64 where it < 1 << 24
pub type Bits48 = u64 where it < 1 << 48

// The CRC of eight bytes, by the polynomial x^24 + x^10 + x^9 + x^6 + x^4 + x^3 + x + 1.
pub fn crc24(message: u64) -> Bits24 {
  claim result == divide_bit_by_bit(message, 64, 0x65b, 24) by bits

  var q = message ^ 0xffff_ff00_0000_0000
  q ^= (q >> 14) ^ (q >> 15) ^ (q >> 18) ^ (q >> 20) ^ (q >> 21) ^ (q >> 23) ^ (q >> 24)
  q ^= (q >> 28) ^ (q >> 30) ^ (q >> 36) ^ (q >> 40) ^ (q >> 42) ^ (q >> 46) ^ (q >> 48)
  q ^= (q >> 56) ^ (q >> 60)
  (q ^ (q <<% 1) ^ (q <<% 3) ^ (q <<% 4) ^ (q <<% 6) ^ (q <<% 9) ^ (q <<% 10)) & 0xff_ffff
}

// The CRC of six bytes, by the polynomial
// x^16 + x^13 + x^12 + x^11 + x^10 + x^8 + x^6 + x^5 + x^2 + 1.
//
// With so many terms, the rounds above would take 36 shifts, and nearly double the time to pack a
// frame. These factors were found by a search, and have the same products in the bits that count.
pub fn crc16(message: Bits48) -> u16 {
  claim result == divide_bit_by_bit(message, 48, 0x3d65, 16) by bits

  var q = message ^ 0xffff_0000_0000
  q ^= (q >> 3) ^ (q >> 10) ^ (q >> 32)
  q ^= (q >> 4) ^ (q >> 7) ^ (q >> 41)
  q ^= (q >> 5) ^ (q >> 10) ^ (q >> 29)
  q ^= (q >> 8) ^ (q >> 12) ^ (q >> 24)

  // The quotient is multiplied by the polynomial one factor at a time.
  partial = q ^ (q <<% 2) ^ (q <<% 5)
  u16.wrap(partial ^ (partial <<% 6) ^ (partial <<% 10) ^ (partial <<% 13))
}

// The textbook definition of a CRC, which only the claims use.
fn divide_bit_by_bit(message: u64, size: Int, polynomial: u64, width: Int) -> u64 {
  require 0 <= size <= 64, 1 <= width <= 32

  all_ones = (u64(1) << width) - 1
  var register = all_ones
  for bit in reverse 0..size {
    carry = ((register >> (width - 1)) ^ (message >> bit)) & 1
    register = ((register <<% 1) & all_ones) ^ (if carry == 1 { polynomial } else { 0 })
  }

  register
}
