// Recognizes what a radio hears when nothing is being sent.

part of beacon

// Dead air is ones and then zeros, or zeros and then ones. Either run may be empty.
internal fn is_dead_air(bytes: [u8]) -> Bool {
  require coarse_part_size <= bytes.size <= frame_size

  frame = padded(bytes)
  missing = 8 * (frame_size - bytes.size)
  is_zeros_then_ones(frame.shr(missing)) or is_zeros_then_ones(frame.bit_not().shr(missing))
}

// Adding one carries through the last run of ones, and leaves any other ones as they are.
internal fn is_zeros_then_ones(word: U128) -> Bool {
  word.bit_and(word.wrapping_add(U128 { low: 1 })) == u128.zero
}
