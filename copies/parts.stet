// A frame's coarse and fine parts: whether one is sound, and how far it is from another frame's.

part of beacon

// The fine part is this many of a frame's lowest bits, and the coarse part is the rest.
const fine_part_bits = 8 * (frame_size - coarse_part_size)

// What a vote is on. A fine part can only be checked once the coarse part has been settled.
internal type Part = coarse | fine(Report)

internal fn Part.span(self) -> Span {
  if self is :coarse {
    Span { start: fine_part_bits, end: 128 }
  } else {
    Span { start: 0, end: fine_part_bits }
  }
}

// Returns the report if this part of `frame` is sound.
internal fn Part.read(self, frame: Frame) -> Report? {
  match self {
    :coarse => unpack_coarse(frame) catch _ { return none }
    :fine(coarse) => with_fine_part(coarse, frame)
  }
}

// Returns the report if the fine part of `frame` makes a sound frame with the coarse part.
internal fn with_fine_part(coarse: Report, frame: Frame) -> Report? {
  claim if result is some(report) { Report { ..report, offset: coarse.offset } == coarse }

  start = pack(coarse)
  fine_mask = (u64(1) << fine_part_bits) - 1
  low = (start.low & ~fine_mask) | (frame.low & fine_mask)
  unpack(Frame { high: start.high, low }) catch _ { return none }
}

// Returns how many of this part's bits differ between two frames.
internal fn Part.distance(self, a: Frame, b: Frame) -> Int {
  span = @span()
  mask = u128.max_value.shl(span.start).bit_and(u128.max_value.shr(128 - span.end))
  a.bit_xor(b).bit_and(mask).count_ones()
}

internal fn distance_from(report: Report, bytes: [u8]) -> Int {
  require coarse_part_size <= bytes.size <= frame_size

  Part.coarse.distance(padded(bytes), pack(report))
}
