// Damage that gets past the checks, and lists of copies that are misread, as README.md describes
// them. These tests keep that page true.
import beacon { Cell, Damage, Frame, Offset, Position, Report, pack, unpack, unpack_bytes }

const off_cornwall = Position { latitude: 49_957_310, longitude: -5_206_480 }
const sample = Report.at(235_009_802, :fire, off_cornwall)

fn flipped(frame: Frame, bits: [Int]) -> Frame {
  var damaged = frame
  for bit in bits { damaged = damaged.bit_xor(Frame { low: 1 }.shl(bit)) }
  damaged
}

test "six flipped bits can move the offset unnoticed" {
  expect unpack(flipped(pack(sample), [39, 36, 21, 7, 5, 4]))
    == Report { ..sample, offset: Offset { north: 500, east: 3772 } }
}

// These bits are the CRC-24's polynomial.
test "eight flipped bits can change the emergency and the cell unnoticed" {
  expect unpack(flipped(pack(sample), [94, 80, 79, 76, 74, 73, 71, 70]))
    == Report { ..sample, emergency: :unspecified, cell: Cell { row: 1399, column: 136 } }
}

test "a fade that begins after bit 27 can move the offset" {
  report = Report { ..sample, vessel: 235_035_182 }
  expect unpack(pack(report).shr(27).shl(27))
    == Report { ..report, offset: Offset { north: 2292, east: 2047 } }
}

test "a fade that begins in the coarse part can leave a coarse report of the wrong cell" {
  report = Report { ..sample, vessel: 237_322_128 }
  wrong = Report { ..report, cell: Cell { row: 1399, column: 1024 }, offset: none }
  expect unpack(pack(report).shr(80).shl(80)) fails Damage.fine_check(wrong)
}

test "one vessel's offset can be accepted at the end of another's frame" {
  other = Report { ..sample, vessel: 235_092_299, offset: Offset { north: 1, east: 2 } }
  expect unpack_bytes(concat([pack(sample).be_bytes()[..11], pack(other).be_bytes()[11..]]))
    == Report { ..sample, offset: other.offset }
}

// Each of the six bits in the first test is flipped in two of the three copies.
test "copies that share their flips can vote for the wrong square" {
  first = flipped(pack(sample), [39, 36, 21, 7]).be_bytes()
  second = flipped(pack(sample), [21, 7, 5, 4]).be_bytes()
  third = flipped(pack(sample), [39, 36, 5, 4]).be_bytes()
  expect unpack_bytes(each(first, second, third)) fails :fine_check(_)
  wrong = Report { ..sample, offset: Offset { north: 500, east: 3772 } }
  expect beacon.unpack_copies([first, second, third])
    == beacon.Reading { report: wrong, how: :voted }
}

test "two calls that both need a vote can be missed" {
  other = Report.at(235_092_299, :sinking, Position { latitude: 50_100_000, longitude: -5_500_000 })
  copies = [120, 100, 80].flat_map(
    bit => [sample, other].map(report => flipped(pack(report), [bit]).be_bytes())
  )
  expect beacon.unpack_copies(copies.map(bytes => bytes[..])) fails :coarse_lost
}

test "an old square stands if the newer copies would need a vote" {
  a = sent_from(3292, 3740, [120, 30])
  b = sent_from(3292, 3740, [66, 12])
  c = sent_from(3292, 3740, [90, 3])
  expect beacon.unpack_copies([a, b, c]).report.offset == Offset { north: 3292, east: 3740 }
  expect beacon.unpack_copies([pack(sample).be_bytes(), a, b, c])
    == beacon.Reading { report: sample, how: :whole }
}

test "a drifting boat's copies with two flips each can vote for the wrong square" {
  a = sent_from(2295, 3740, [39, 21])
  b = sent_from(2297, 3746, [39, 9])
  c = sent_from(2288, 3740, [34, 13])
  wrong = Report { ..sample, offset: Offset { north: 247, east: 3772 } }
  expect beacon.unpack_copies([a, b, c]) == beacon.Reading { report: wrong, how: :voted }
}

test "stray copies can outnumber a call" {
  call = [120, 100, 80].map(bit => flipped(pack(sample), [bit]).be_bytes())
  clicks = [50, 60, 70, 80].map(bit => flipped(Frame {}, [bit]).be_bytes())
  copies = call + clicks
  expect beacon.unpack_copies(copies.map(bytes => bytes[..])) fails :coarse_lost
}

fn sent_from(north: beacon.Steps, east: beacon.Steps, flips: [Int]) -> [u8; 16] {
  flipped(pack(Report { ..sample, offset: Offset { north, east } }), flips).be_bytes()
}
