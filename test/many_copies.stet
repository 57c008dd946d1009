// Reads a million copies by the longest path, on which both parts need a vote. It takes about a
// second, and would take hours if its time grew with the square of their number.
import beacon { Position, Reading, Report }

fn main() -> u8 {
  report = Report.at(235_009_802, :fire, Position { latitude: 49_957_310, longitude: -5_206_480 })
  frames = List.filled_by(1_000_000, at => {
    coarse_flip = beacon.Frame { low: 1 }.shl(40 + at % 88)
    fine_flip = beacon.Frame { low: 1 }.shl(at % 40)
    beacon.pack(report).bit_xor(coarse_flip).bit_xor(fine_flip).be_bytes()
  })

  copies = frames.map(frame => frame[..])
  start = Clock.monotonic()
  reading = beacon.unpack_copies(copies)
  Console.print("{copies.size} copies took {Clock.monotonic() - start}")
  if reading == Reading { report, how: :voted } { 0 } else { 1 }
}
