// Reads a million copies on which both parts need a vote, and then a million by the longest path,
// on which the coarse part needs two. It takes a few seconds, and would take hours if its time grew
// with the square of their number.
import beacon { Frame, Position, Reading, Report }

const report =
  Report.at(235_009_802, :fire, Position { latitude: 49_957_310, longitude: -5_206_480 })

fn main() -> u8 {
  noisy = List.filled_by(1_000_000, at => with_flips(40 + at % 88, at % 40))

  // Bits 121 to 123 are ones. Each is lost in a third of the call's copies, and in all the silence.
  with_silence = List.filled_by(1_000_000, at => {
    if at < 400_000 { bit(50).be_bytes() } else { with_flips(121 + at % 3, at % 40) }
  })

  if is_voted_for(noisy) and is_voted_for(with_silence) { 0 } else { 1 }
}

fn bit(at: Int) -> Frame { Frame { low: 1 }.shl(at) }

fn with_flips(coarse: Int, fine: Int) -> [u8; 16] {
  beacon.pack(report).bit_xor(bit(coarse)).bit_xor(bit(fine)).be_bytes()
}

fn is_voted_for(frames: [[u8; 16]]) -> Bool {
  copies = frames.map(frame => frame[..])
  start = Clock.monotonic()
  reading = beacon.unpack_copies(copies)
  Console.print("{copies.size} copies took {Clock.monotonic() - start}")
  reading == Reading { report, how: :voted }
}
