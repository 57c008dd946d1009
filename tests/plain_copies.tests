// Compares `unpack_copies` with a plain version that follows README.md's steps on lists of bits. It
// checks frames with the plain receiver, so it shares no code with the package.
import beacon { Emergency, How, Loss, Reading, Report }
import random
import ./plain_frames { Fields, plain_frame, plain_pack, plain_reading }

type Outcome = found(Reading) | lost(Loss)

// Bits are in the order that they're sent, so the coarse part is the first 88.
type Bits = List<Bool>

test "any bytes are read together as the plain version reads them" (copies: List<List<u8>>) {
  expect heard(copies) == plain_outcome(copies)
}

test "noisy copies are read together as the plain version reads them" (seed: u64) {
  var rng = random.new(seed)
  for _ in 0..20 {
    copies = noisy_copies(edit rng)
    expect heard(copies) == plain_outcome(copies)
  }
}

test "the noisy copies reach each kind of answer" {
  var rng = random.new(1), kinds = Set<Text>()
  for _ in 0..300 {
    kinds.add(match heard(noisy_copies(edit rng)) {
      :found(reading) => "{reading.how}"
      :lost(loss) => "{loss}"
    })
  }

  expect kinds.size == 6
}

// The odds work out at 89.5%, and a sample of this size is within about 1% of that.
test "three copies with 2% of their bits flipped give the square about nine times in ten" {
  :sound(report) = plain_reading(plain_frame(Fields {})) else panic("the sample frame isn't sound")
  var rng = random.new(1), squares = 0
  for _ in 0..10_000 {
    var copies = List.filled(3, bits_of(plain_frame(Fields {})))
    for edit bits in copies {
      for edit bit in bits {
        if rng.below(50) == 0 { bit = not bit }
      }
    }

    if heard(copies.map(bytes_of)) is :found(reading) {
      expect reading.report == report
      squares += 1
    }
  }

  expect 8850 <= squares <= 9050
}

fn noisy_copies(edit rng: random.Rng) -> List<List<u8>> {
  var copies = List<List<u8>>()
  for _ in 0..rng.below(7) {
    var bits = match rng.below(16) {
      0 => bits_of(plain_frame(Fields { vessel: 7 }))
      1 => bits_of(plain_frame(Fields { reserved: 1 }))
      2 => bits_of(plain_frame(Fields { row: 1800 }))
      3 => bits_of(plain_frame(Fields { north: 2294 }))
      4 => bits_of(plain_frame(Fields { north: 4095, east: 4095 }))
      5 => bits_of(plain_frame(Fields { east: 0 }))
      6 | 7 => two_runs(rng.below(129), rng.below(2) == 0)
      8 => bits_of(plain_frame(Fields { emergency: :sinking }))
      else => bits_of(plain_frame(Fields {}))
    }

    for _ in 0..rng.below(6) {
      at = rng.below(128)
      bits[at] = not bits[at]
    }

    // A burst leaves a copy near the edge of being close, or of being far.
    if rng.below(4) == 0 {
      first = rng.below(60)
      for at in first..first + rng.below(4) + (if rng.below(2) == 0 { 3 } else { 18 }) {
        bits[at] = not bits[at]
      }
    }

    bytes = bytes_of(bits)
    size = if rng.below(3) == 0 { 10 + rng.below(8) } else { 16 }
    copies.push(copy concat([bytes, bytes])[..size])
  }

  copies
}

fn two_runs(first_run: Int, ones_first: Bool) -> Bits {
  List.filled_by(128, at => (at < first_run) == ones_first)
}

fn heard(copies: [List<u8>]) -> Outcome {
  :found(beacon.unpack_copies(copies.map(bytes => bytes[..])) catch loss { return :lost(loss) })
}

fn plain_outcome(copies: [List<u8>]) -> Outcome {
  kept = copies.filter(bytes => not is_set_aside(bytes)).map(bytes => bits_of(bytes))

  sound_starts = kept.map(bits => copy bits[..88]).filter(start => coarse_of(start) is not none)
  if sound_starts.any(start => start != sound_starts[0]) { return :lost(:different_calls) }
  starts = if sound_starts.is_empty() { vote_twice(kept) } else { sound_starts }
  start = starts.first_where(bits => coarse_of(bits) is not none) else return :lost(:coarse_lost)

  close = kept.filter(bits => differences(bits[..88], start) <= 5)
  if close.filter_map(bits => whole_of(start + bits[88..])).last() is some(report) {
    is_whole = kept.any(bits => whole_of(bits) == report)
    how: How = if is_whole { :whole } else if sound_starts.is_empty() { :voted } else { :joined }
    return :found(Reading { report, how })
  }

  voters = kept.filter(bits => differences(bits[..88], start) <= 20)
  can_vouch = voters.filter(bits => bits.size == 128 and not has_another_emergency(bits, start))
  ends =
    vote(voters, 88, 128).filter(end => can_vouch.any(bits => differences(bits[88..], end) <= 4))
  if ends.filter_map(end => whole_of(start + end)) is [report] {
    return :found(Reading { report, how: :voted })
  }

  :lost(:fine_lost(coarse_of(start) else panic("the settled coarse part isn't sound")))
}

fn is_set_aside(bytes: [u8]) -> Bool {
  var runs = bits_of(bytes)
  runs.dedup()
  runs.size <= 2 or plain_reading(bytes) is :damaged(:wrong_size | :reserved_bits | :cell_range)
}

fn vote_twice(copies: [Bits]) -> List<Bits> {
  first = vote(copies, 0, 88)
  if first.any(start => coarse_of(start) is not none) { return first }
  vote(copies.filter(bits => times_outvoted(bits, copies) <= 20), 0, 88)
}

fn times_outvoted(bits: [Bool], copies: [Bits]) -> Int {
  List
    .filled_by(88, at => copies.count(other => other[at] != bits[at]))
    .count(against => 2 * against > copies.size)
}

// Returns each way of filling the ties, or none of them if there are more than five ties.
fn vote(copies: [Bits], start: Int, end: Int) -> List<Bits> {
  var ways: List<Bits> = [[]], ties = 0
  for at in start..end {
    ones = copies.count(bits => bits.get(at) == true)
    zeros = copies.count(bits => bits.get(at) == false)
    if ones == zeros {
      ties += 1
      if ties > 5 { return [] }
      ways = ways.map(way => way + [false]) + ways.map(way => way + [true])
    } else {
      for edit way in ways { way.push(ones > zeros) }
    }
  }

  ways
}

fn has_another_emergency(bits: [Bool], start: [Bool]) -> Bool {
  call = coarse_of(start) else panic("the settled coarse part isn't sound")
  Emergency.all.filter(emergency => emergency != call.emergency).any(emergency => {
    differences(bits[..88], bits_of(plain_pack(Report { ..call, emergency }))[..88]) <= 1
  })
}

fn differences(a: [Bool], b: [Bool]) -> Int {
  List.filled_by(a.size, at => a[at] != b[at]).count(differs => differs)
}

fn coarse_of(start: [Bool]) -> Report? {
  if plain_reading(bytes_of(start)) is :damaged(:cut_short(report)) { report } else { none }
}

fn whole_of(bits: [Bool]) -> Report? {
  if plain_reading(bytes_of(bits)) is :sound(report) { report } else { none }
}

fn bits_of(bytes: [u8]) -> Bits {
  List.filled_by(8 * bytes.size, at => (bytes[at / 8] >> (7 - at % 8)) & 1 == 1)
}

fn bytes_of(bits: [Bool]) -> List<u8> {
  var bytes = List.filled(bits.size / 8, u8(0))
  for at, is_one in bits {
    if is_one { bytes[at / 8] |= u8(0x80) >> (at % 8) }
  }

  bytes
}
