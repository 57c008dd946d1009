// Damage that gets past the checks, as README.md describes it. In each case a beacon could have
// sent the bits that are read, so only a change to the layout could refuse them. These tests keep
// that page true.
import beacon { Cell, Damage, Frame, Offset, Position, Report, pack, unpack, unpack_bytes }

const off_cornwall = Position { latitude: 49_957_310, longitude: -5_206_480 }
const sample = Report.at(235_009_802, :fire, off_cornwall)

fn flipped(frame: Frame, bits: [Int]) -> Frame {
  var damaged = frame
  for bit in bits { damaged = damaged.bit_xor(Frame { low: 1 }.shl(bit)) }
  damaged
}

test "six flipped bits can move the offset unnoticed" {
  expect unpack(flipped(pack(sample), [39, 36, 21, 7, 5, 4]))
    == Report { ..sample, offset: Offset { north: 500, east: 3772 } }
}

// These bits are the CRC-24's polynomial.
test "eight flipped bits can change the emergency and the cell unnoticed" {
  expect unpack(flipped(pack(sample), [94, 80, 79, 76, 74, 73, 71, 70]))
    == Report { ..sample, emergency: :unspecified, cell: Cell { row: 1399, column: 136 } }
}

test "a fade that begins after bit 27 can move the offset" {
  report = Report { ..sample, vessel: 235_035_182 }
  expect unpack(pack(report).shr(27).shl(27))
    == Report { ..report, offset: Offset { north: 2292, east: 2047 } }
}

test "a fade that begins in the coarse part can leave a coarse report of the wrong cell" {
  report = Report { ..sample, vessel: 237_322_128 }
  wrong = Report { ..report, cell: Cell { row: 1399, column: 1024 }, offset: none }
  expect unpack(pack(report).shr(80).shl(80)) fails Damage.fine_check(wrong)
}

test "one vessel's offset can be accepted at the end of another's frame" {
  other = Report { ..sample, vessel: 235_092_299, offset: Offset { north: 1, east: 2 } }
  expect unpack_bytes(concat([pack(sample).be_bytes()[..11], pack(other).be_bytes()[11..]]))
    == Report { ..sample, offset: other.offset }
}

// Each of the six bits in the first test is flipped in two of the three copies.
test "copies that share their flips can vote for the wrong square" {
  first = flipped(pack(sample), [39, 36, 21, 7]).be_bytes()
  second = flipped(pack(sample), [21, 7, 5, 4]).be_bytes()
  third = flipped(pack(sample), [39, 36, 5, 4]).be_bytes()
  expect unpack_bytes(each(first, second, third)) fails :fine_check(_)
  wrong = Report { ..sample, offset: Offset { north: 500, east: 3772 } }
  expect beacon.unpack_copies([first, second, third])
    == beacon.Reading { report: wrong, how: :voted }
}
