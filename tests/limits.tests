// Damage that gets past the checks, and lists of copies that are misread, as README.md describes
// them. These tests keep that page true.
import beacon { Cell, Damage, Offset, Report, pack, unpack, unpack_bytes }
import ./samples { flipped, frame_of, sample, second_boat, sent, zeros }

test "six flipped bits can move the offset unnoticed" {
  expect unpack(frame_of(flipped(sent, [39, 36, 21, 7, 5, 4])))
    == Report { ..sample, offset: Offset { north: 500, east: 3772 } }
}

// These bits are the CRC-24's polynomial.
test "eight flipped bits can change the emergency and the cell unnoticed" {
  expect unpack(frame_of(flipped(sent, [94, 80, 79, 76, 74, 73, 71, 70])))
    == Report { ..sample, emergency: :unspecified, cell: Cell { row: 1399, column: 136 } }
}

test "a fade that begins after bit 27 can move the offset" {
  report = Report { ..sample, vessel: 235_035_182 }
  expect unpack(pack(report).shr(27).shl(27))
    == Report { ..report, offset: Offset { north: 2292, east: 2047 } }
}

test "a fade that begins in the coarse part can leave a coarse report of the wrong cell" {
  report = Report { ..sample, vessel: 237_322_128 }
  wrong = Report { ..report, cell: Cell { row: 1399, column: 1024 }, offset: none }
  expect unpack(pack(report).shr(80).shl(80)) fails Damage.fine_check(wrong)
}

test "one vessel's offset can be accepted at the end of another's frame" {
  other = Report { ..sample, vessel: 235_092_299, offset: Offset { north: 1, east: 2 } }
  expect unpack_bytes(concat([sent[..11], pack(other).be_bytes()[11..]]))
    == Report { ..sample, offset: other.offset }
}

// Each of the six bits in the first test is flipped in two of the three copies.
test "copies that share their flips can vote for the wrong square" {
  first = flipped(sent, [39, 36, 21, 7])
  second = flipped(sent, [21, 7, 5, 4])
  third = flipped(sent, [39, 36, 5, 4])
  expect unpack_bytes(each(first, second, third)) fails :fine_check(_)
  wrong = Report { ..sample, offset: Offset { north: 500, east: 3772 } }
  expect beacon.unpack_copies([first, second, third])
    == beacon.Reading { report: wrong, how: :voted }
}

test "two calls that both need a vote can be missed" {
  copies = [120, 100, 80].flat_map(bit => [flipped(sent, [bit]), flipped(second_boat, [bit])])
  expect beacon.unpack_copies(copies.map(bytes => bytes[..])) fails :coarse_lost
}

test "an old square stands if the newer copies would need a vote" {
  a = sent_from(3292, 3740, [120, 30])
  b = sent_from(3292, 3740, [66, 12])
  c = sent_from(3292, 3740, [90, 3])
  expect beacon.unpack_copies([a, b, c]).report.offset == Offset { north: 3292, east: 3740 }
  expect beacon.unpack_copies([sent, a, b, c]) == beacon.Reading { report: sample, how: :whole }
}

test "a drifting boat's copies with two flips each can vote for the wrong square" {
  a = sent_from(2295, 3740, [39, 21])
  b = sent_from(2297, 3746, [39, 9])
  c = sent_from(2288, 3740, [34, 13])
  wrong = Report { ..sample, offset: Offset { north: 247, east: 3772 } }
  expect beacon.unpack_copies([a, b, c]) == beacon.Reading { report: wrong, how: :voted }
}

test "stray copies can outnumber a call" {
  flips = each<List<List<Int>>>([[120], [100], [80]], [[120, 30], [66, 12], [90, 3]])
  call = flips.map(bits => flipped(sent, bits))
  clicks = [50, 60, 70, 80].map(bit => flipped(zeros, [bit]))
  copies = call + clicks
  expect beacon.unpack_copies(copies.map(bytes => bytes[..])) fails :coarse_lost
}

fn sent_from(north: beacon.Steps, east: beacon.Steps, flips: [Int]) -> List<u8> {
  flipped(pack(Report { ..sample, offset: Offset { north, east } }).be_bytes(), flips)
}
