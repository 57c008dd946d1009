// Damage that gets past the checks, and lists of copies that are misread, as README.md describes
// them. These tests keep that page true.
import beacon {
  Cell, Damage, Loss, Offset, Reading, Report, pack, unpack, unpack_bytes, unpack_copies,
}
import ./samples {
  flipped, flipped_run, frame_of, from_hex, north_of_edge, sample, second_boat, sent, south_of_edge,
  zeros,
}

// Four copies of silence, with a click in each.
const clicks = [50, 60, 70, 80].map(bit => flipped(zeros, [bit]))

test "six flipped bits can move the offset unnoticed" {
  expect unpack(frame_of(flipped(sent, [39, 36, 21, 7, 5, 4])))
    == Report { ..sample, offset: Offset { north: 500, east: 3772 } }
}

// These bits are the CRC-24's polynomial.
test "eight flipped bits can change the emergency and the cell unnoticed" {
  expect unpack(frame_of(flipped(sent, [94, 80, 79, 76, 74, 73, 71, 70])))
    == Report { ..sample, emergency: :unspecified, cell: Cell { row: 1399, column: 136 } }
}

// Bit 29 is lost, so the bits after it move up, and a zero arrives at the end.
test "a lost bit can move the offset" {
  report = Report { ..sample, vessel: 235_021_038 }
  expect unpack_bytes(from_hex("0e0222ee55ddb4c05658588f5e9d8838")) == report
  expect unpack_bytes(from_hex("0e0222ee55ddb4c05658588f7d3b1070"))
    == Report { ..report, offset: Offset { north: 2294, east: 3386 } }
}

test "a fade that begins after bit 27 can move the offset" {
  report = Report { ..sample, vessel: 235_035_182 }
  expect unpack(pack(report).shr(27).shl(27))
    == Report { ..report, offset: Offset { north: 2292, east: 2047 } }
}

test "a fade that begins in the coarse part can leave a coarse report of the wrong cell" {
  report = Report { ..sample, vessel: 237_322_128 }
  wrong = Report { ..report, cell: Cell { row: 1399, column: 1024 }, offset: none }
  expect unpack(pack(report).shr(80).shl(80)) fails Damage.fine_check(wrong)
}

test "a fade to ones can replace an earlier square with its cell" {
  report = Report { ..sample, vessel: 235_108_445 }
  sound = from_hex("0e03785d55ddb4c038bc508f5e9d7960")
  faded = from_hex("0e03785d55ddb4c038bc50ffffffffff")
  expect unpack_bytes(sound) == report
  expect unpack_copies([sound, faded])
    == Reading { report: Report { ..report, offset: none }, how: :whole }
}

test "one vessel's offset can be accepted at the end of another's frame" {
  other = Report { ..sample, vessel: 235_092_299, offset: Offset { north: 1, east: 2 } }
  expect unpack_bytes(concat([sent[..11], pack(other).be_bytes()[11..]]))
    == Report { ..sample, offset: other.offset }
}

test "one bad copy that passes its checks overrules many good ones" {
  copies = List.filled(10, copy sent) + [flipped(sent, [39, 36, 21, 7, 5, 4])]
  wrong = Report { ..sample, offset: Offset { north: 500, east: 3772 } }
  expect unpack_copies(copies.map(bytes => bytes[..])) == Reading { report: wrong, how: :whole }
}

// Each of the six bits in the first test is flipped in two of the three copies.
test "copies that share their flips can vote for the wrong square" {
  first = flipped(sent, [39, 36, 21, 7])
  second = flipped(sent, [21, 7, 5, 4])
  third = flipped(sent, [39, 36, 5, 4])
  expect unpack_bytes(each(first, second, third)) fails :fine_check(_)
  wrong = Report { ..sample, offset: Offset { north: 500, east: 3772 } }
  expect unpack_copies([first, second, third]) == Reading { report: wrong, how: :voted }
}

test "two calls that both need a vote can be missed" {
  copies = [120, 100, 80].flat_map(bit => [flipped(sent, [bit]), flipped(second_boat, [bit])])
  expect unpack_copies(copies.map(bytes => bytes[..])) fails :coarse_lost
}

test "an old square stands if the newer copies would need a vote" {
  a = sent_from(3292, 3740, [120, 30])
  b = sent_from(3292, 3740, [66, 12])
  c = sent_from(3292, 3740, [90, 3])
  expect unpack_copies([a, b, c]).report.offset == Offset { north: 3292, east: 3740 }
  expect unpack_copies([sent, a, b, c]) == Reading { report: sample, how: :whole }
}

test "a drifting boat's copies with two flips each can vote for the wrong square" {
  a = sent_from(2295, 3740, [39, 21])
  b = sent_from(2297, 3746, [39, 9])
  c = sent_from(2288, 3740, [34, 13])
  wrong = Report { ..sample, offset: Offset { north: 247, east: 3772 } }
  expect unpack_copies([a, b, c]) == Reading { report: wrong, how: :voted }
}

test "stray copies can outnumber a call" {
  flips = each<List<List<Int>>>([[120], [100], [80]], [[120, 30], [66, 12], [90, 3]])
  call = flips.map(bits => flipped(sent, bits))
  copies = call + clicks
  expect unpack_copies(copies.map(bytes => bytes[..])) fails :coarse_lost
}

test "fewer strays can lose a badly damaged call" {
  bursts = [(123, 121), (112, 104), (88, 82), (80, 74), (54, 48)]
  call = bursts.map(((highest, lowest)) => flipped_run(sent, highest, lowest))
  copies = call + clicks
  expect unpack_copies(call.map(bytes => bytes[..])) == Reading { report: sample, how: :voted }
  expect unpack_copies(copies.map(bytes => bytes[..])) fails :coarse_lost
}

test "near silence can vote for a call that nobody sent" {
  first = from_hex("ffffffff000000000060000000000000")
  second = from_hex("fdffffff000000000200000000000000")
  invented = Report {
    vessel: 4_261_412_863,
    emergency: :unspecified,
    cell: Cell { row: 0, column: 0 },
    offset: none,
  }

  expect unpack_copies([first, second]) fails Loss.fine_lost(invented)
}

test "one boat that crosses a cell's edge is different calls" {
  expect unpack_copies([south_of_edge, north_of_edge]) fails :different_calls
}

fn sent_from(north: beacon.Steps, east: beacon.Steps, flips: [Int]) -> List<u8> {
  flipped(pack(Report { ..sample, offset: Offset { north, east } }).be_bytes(), flips)
}
