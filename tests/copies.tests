// Reading copies of a call together, case by case, in the order of README.md's steps.
import beacon {
  Cell, How, Loss, Offset, Reading, Report, is_close, pack, unpack_bytes, unpack_copies,
}
import random
import ./samples {
  coarse_sample, flipped, flipped_run, frame_of, from_hex, northward, pure_static, sample,
  second_boat, sent, sinking, zeros,
}

const moved_sample = Report { ..sample, offset: Offset { north: 2293, east: 3740 } }
const northward_sample = Report { ..sample, offset: Offset { north: 3292, east: 3740 } }

const moved = from_hex("0e01f70a55ddb4c0d27d588f6e9dd8af")
const other_vessel = from_hex("0e02be3055ddb4c0176229")

// These two were sent with checks that are right for them.
const reserved = from_hex("0e01f70a55ddb4c1d27b038f5e9d8da8")
const off_the_grid = from_hex("0e01f70a5c21b4c04ed9e78f5e9d0c9f")

const ones = List.filled(16, u8(0xff))

fn sample_as(how: How) -> Reading { Reading { report: sample, how } }

// Step 1: some copies are set aside.

test "no copies, or only copies that are set aside, give nothing" {
  ones_then_zeros = from_hex("ffffff00000000000000000000000000")
  zeros_then_ones = from_hex("0000000000000000ffffffffffffffff")
  expect unpack_copies([]) fails :coarse_lost
  expect unpack_copies([ones_then_zeros, zeros_then_ones, ones]) fails :coarse_lost
  expect unpack_copies([concat([sent, zeros[..1]]), sent[..10]]) fails :coarse_lost
}

test "a refused copy isn't a different call" {
  expect unpack_bytes(reserved) fails :reserved_bits
  expect unpack_bytes(off_the_grid) fails :cell_range
  expect unpack_copies([each(reserved, off_the_grid), sent]) == sample_as(:whole)
}

test "a refused copy's fine part isn't used" {
  refused = concat([each(reserved, off_the_grid)[..11], sent[11..]])
  expect unpack_copies([sent[..11], refused]) fails Loss.fine_lost(coarse_sample)
}

// For one vessel in 65,536, 40 ones are a sound fine part.
test "dead air's fine part isn't used" {
  coarse = Report { ..coarse_sample, vessel: 235_108_445 }
  frame = pack(coarse).be_bytes()
  expect frame[11..] == ones[11..]
  expect unpack_copies([frame[..11], ones]) fails Loss.fine_lost(coarse)
}

test "a copy that's set aside doesn't vote" {
  long = concat([reserved, zeros[..1]])
  aside = each<List<u8>>(zeros, ones, copy zeros[..11], reserved, off_the_grid, long)
  expect unpack_copies([aside, aside, aside, flipped(sent, [120]), flipped(sent, [90])])
    == sample_as(:voted)
}

// The rule on reserved bits is about the frame that's put together, and not each copy.
test "a copy takes part if noise has set a reserved bit" {
  expect unpack_copies([flipped(sent, [66]), flipped(sent, [90])]) == sample_as(:voted)
  expect unpack_copies([sent[..11], flipped(sent, [66])]) == sample_as(:joined)
}

// Step 2: the coarse part. First, one that arrived sound.

test "sound coarse parts that differ are different calls" {
  expect unpack_copies([sent, sent, other_vessel]) fails :different_calls
  other = each(
    Report { ..sample, vessel: 7 },
    Report { ..sample, emergency: :sinking },
    Report { ..sample, cell: Cell { row: 1399, column: 1748 } },
  )

  expect unpack_copies([pack(other).be_bytes(), flipped(sent, [100]), sent]) fails :different_calls
}

test "a vote doesn't overrule a part that arrived sound" {
  other = pack(Report { ..sample, vessel: 7 }).be_bytes()
  (a, b, c) = (flipped(other, [120]), flipped(other, [90]), flipped(other, [80]))
  expect unpack_copies([sent[..11], a, b, c]) fails Loss.fine_lost(coarse_sample)
  expect unpack_copies([
    flipped(sent, [100]),
    flipped(moved, [30]),
    flipped(moved, [20]),
    moved[..14],
  ]) == sample_as(:joined)
}

// Step 2: the votes on the coarse part.

test "a vote doesn't accept what a frame would be refused for" {
  refused = each(reserved, off_the_grid)
  expect unpack_copies([
    flipped(refused, [100]),
    flipped(refused, [90]),
    flipped(refused, [80]),
  ]) fails :coarse_lost
}

test "two clicks in silence don't lose a call of three lightly damaged copies" {
  (a, b, c) = (flipped(sent, [120, 30]), flipped(sent, [66, 12]), flipped(sent, [90, 3]))
  expect unpack_copies([a, b, c, flipped(zeros, [50]), flipped(zeros, [60])]) == sample_as(:voted)
}

// The two bursts share six bits, which tie, so the first vote finds nothing.
test "a copy is left out if it's outvoted on more than 20 bits, and a tie outvotes nobody" {
  (a, b, burst) = (flipped(sent, [41]), flipped(sent, [42]), flipped_run(sent, 127, 122))
  expect unpack_copies([a, b, burst, flipped_run(sent, 127, 101)]) == sample_as(:voted)
  expect unpack_copies([a, b, burst, flipped_run(sent, 127, 102)]) fails :coarse_lost
}

test "a copy isn't left out for damage to its fine part" {
  (a, b) = (flipped(sent, [120, 110, 100]), flipped_run(flipped(sent, [90, 80, 70]), 39, 0))
  (silent, click) = (flipped(zeros, [50]), flipped(zeros, [60]))
  expect unpack_copies([a, b, flipped(sent, [45]), silent, click]) == sample_as(:voted)
}

test "fewer strays don't lose a call whose copies have one flip in each part" (
  report: Report,
  seed: u64,
) {
  var rng = random.new(seed), copies = List<List<u8>>()
  frame = pack(report)
  count = 3 + rng.below(3)
  (coarse_flip, fine_flip) = (40 + rng.below(84), rng.below(36))
  for at in 0..count {
    copies.push(flipped(frame.be_bytes(), [coarse_flip + at, fine_flip + at]))
  }

  // A stray is static, or silence or a carrier with a click in it, and is nothing like the call.
  for _ in 1..count {
    stray = match rng.below(3) {
      0 => List.filled_by(16, _ => u8(rng.below(256)))
      1 => flipped(zeros, [rng.below(128)])
      else => flipped(ones, [rng.below(128)])
    }

    if frame_of(stray).bit_xor(frame).shr(40).count_ones() > 25 { copies.push(stray) }
  }

  rng.shuffle(edit copies)
  expect unpack_copies(copies.map(bytes => bytes[..])) == Reading { report, how: :voted }
}

// Step 3: the fine part. First, one that a close copy has.

test "one copy's coarse part is joined to another's fine part" {
  noisy = flipped(sent, [127, 100, 70])
  faded = concat([sent[..11], zeros[11..]])
  expect unpack_copies([sent[..11], noisy]) == sample_as(:joined)
  expect unpack_copies([noisy, sent[..11]]) == sample_as(:joined)
  expect unpack_copies([faded, faded, noisy]) == sample_as(:joined)
}

test "the fine part is that of the latest close copy that fits" {
  expect unpack_copies([sent, moved]) == Reading { report: moved_sample, how: :whole }
  expect unpack_copies([moved, sent]) == sample_as(:whole)
  expect unpack_copies([sent, flipped(moved, [100])])
    == Reading { report: moved_sample, how: :joined }
  expect unpack_copies([sent[..11], flipped(sent, [90]), flipped(moved, [100])])
    == Reading { report: moved_sample, how: :joined }
}

test "a newer close copy's fine part is used, even if an older copy is sound" {
  newer = Reading { report: northward_sample, how: :joined }
  (a, b, c) = (flipped(northward, [120]), flipped(northward, [100]), flipped(northward, [80]))
  expect unpack_copies([sent, a, b, c]) == newer
  expect unpack_copies([sent, flipped_run(northward, 127, 123)]) == newer
  expect unpack_copies([sent, flipped_run(northward, 127, 122)]) == sample_as(:whole)
}

test "the latest close copy that fits is used even if it has only the coarse fix" {
  expect unpack_copies([sent, pack(coarse_sample).be_bytes()])
    == Reading { report: coarse_sample, how: :whole }
}

test "a short copy isn't padded to make a fine part" {
  report = Report { ..sample, offset: Offset { north: 2292, east: 71 } }
  frame = pack(report).be_bytes()
  expect frame[15] == 0
  expect unpack_copies([frame[..15]]) fails Loss.fine_lost(coarse_sample)
}

test "a close copy gives its fine part, a far one doesn't, and one in between only votes" {
  expect unpack_copies([sent[..11], flipped_run(sent, 127, 123)]) == sample_as(:joined)
  expect unpack_copies([sent[..11], flipped_run(sent, 127, each(122, 108))]) == sample_as(:voted)
  expect unpack_copies([sent[..11], flipped_run(sent, 127, 107)]) fails Loss.fine_lost(
    coarse_sample
  )
}

test "static doesn't give the square" {
  expect unpack_copies([flipped(sent, [39]), flipped(sent, [30]), flipped(sent, [3]), pure_static])
    == sample_as(:voted)
  expect unpack_copies([sent[..11], pure_static]) fails Loss.fine_lost(coarse_sample)
}

// Step 3: the vote on the fine part.

test "a lost fine part leaves the coarse report" {
  noisy = flipped(sent, [20])
  expect unpack_copies([noisy, noisy]) fails Loss.fine_lost(coarse_sample)
  expect unpack_copies([sent[..each(11..16)]]) fails Loss.fine_lost(coarse_sample)
}

// This vessel's fine check is zero when both offset fields are.
test "copies that fade to zeros don't vote for a square" {
  coarse = Report { ..coarse_sample, vessel: 235_000_069 }
  faded = from_hex("0e01d10555ddb4c08e70370000000000")
  expect unpack_copies([
    flipped(faded, [120]),
    flipped(faded, [90]),
    flipped(faded, [30]),
  ]) fails Loss.fine_lost(coarse)
}

// Step 3: a copy has to vouch for what that vote finds.

test "a voted fine part has to be within four bits of a copy's" {
  (b, c) = (flipped_run(sent, 29, 25), flipped_run(sent, 19, 15))
  expect unpack_copies([flipped_run(sent, 39, 36), b, c]) == sample_as(:voted)
  expect unpack_copies([flipped_run(sent, 39, 35), b, c]) fails Loss.fine_lost(coarse_sample)
}

test "a short, far or set-aside copy doesn't vouch for a voted fine part" {
  (a, b, c) = (flipped_run(sent, 39, 35), flipped_run(sent, 29, 25), flipped_run(sent, 19, 15))
  other = each(copy sent[..15], flipped_run(sent, 127, 107), concat([reserved[..11], sent[11..]]))
  expect unpack_copies([a, b, c, other]) fails Loss.fine_lost(coarse_sample)
  expect unpack_copies([a, b, c, flipped_run(sent, 127, 108)]) == sample_as(:voted)
}

test "a drifting boat's copies with one flip each don't vote for a square that it never sent" {
  expect unpack_copies([
    from_hex("0e01f70a55ddb4c0d27d580f5e9da2b5"),
    from_hex("0e01f70a55ddb4c0d27d580f9ea6693e"),
    from_hex("0e01f70a55ddb4c0d27d58d03e9f720f"),
  ]) fails Loss.fine_lost(coarse_sample)
}

// These three fine parts vote for 2292, 3741, with a check that happens to be right for the fire.
test "a copy with another emergency doesn't vouch for a voted fine part" {
  sinking_copies = [(2299, 3741, 120), (2292, 3733, 100), (2290, 3738, 80)].map(
    ((north, east, bit)) => {
      report = Report { ..sample, emergency: :sinking, offset: Offset { north, east } }
      flipped(pack(report).be_bytes(), [bit])
    }
  )

  [a, b, c] = sinking_copies else panic("there aren't three copies")
  expect unpack_copies([sent[..11], a, b, c]) fails Loss.fine_lost(coarse_sample)
}

test "a copy that's more than one bit from another emergency still vouches" {
  with_the_fire_offset = concat([sinking[..11], sent[11..]])
  expect unpack_copies([sent[..11], flipped(with_the_fire_offset, [120])]) fails Loss.fine_lost(
    coarse_sample
  )
  expect unpack_copies([sent[..11], flipped(with_the_fire_offset, [120, 100])]) == sample_as(:voted)
}

// How the bits are counted, in the votes of steps 2 and 3.

test "copies with different flips outvote each other" {
  expect unpack_copies([flipped(sent, [120, 30]), flipped(sent, [66, 12]), flipped(sent, [90, 3])])
    == sample_as(:voted)
}

test "a vote fills five ties in each part, but not six" {
  first = flipped(sent, [127, 110, 90, 39, 30, 20])
  second = flipped(sent, [70, 40, 10, 0])
  expect unpack_copies([first, second]) == sample_as(:voted)
  expect unpack_copies([first, flipped(second, [5])]) fails Loss.fine_lost(coarse_sample)
  expect unpack_copies([first, flipped(second, [50])]) fails :coarse_lost
}

test "a short copy votes on the bits that it has" {
  first = flipped(sent, [39, 30, 29, 28, 27, 26])
  second = flipped(sent, [3])
  expect unpack_copies([first, second]) fails Loss.fine_lost(coarse_sample)
  expect unpack_copies([first, second, sent[..13]]) == sample_as(:voted)
}

test "a bit that no copy reaches is a tie" {
  expect unpack_copies([
    flipped(sent, [100])[..15],
    flipped(sent, [90])[..15],
  ]) fails Loss.fine_lost(coarse_sample)
}

test "a copy that's given twice votes twice" {
  (twice, once) = (flipped(sent, [120]), flipped(sent, [90]))
  expect unpack_copies([twice, once, twice]) fails :coarse_lost
}

// What the answer says.

test "a sound copy is read whole, alone or after copies that don't fit" {
  noisy = flipped(sent, [120, 30])
  expect unpack_copies([sent]) == sample_as(:whole)
  expect unpack_copies([noisy, noisy, sent]) == sample_as(:whole)
}

test "a reading is whole if any copy gives the same report alone" {
  expect unpack_copies([sent, flipped(sent, [100])]) == sample_as(:whole)
  expect unpack_copies([sent, northward, flipped(sent, [100])]) == sample_as(:whole)
}

test "a reading is voted if just one of its parts is" {
  expect unpack_copies([flipped(sent, [120]), flipped(sent, [90])]) == sample_as(:voted)
  expect unpack_copies([flipped(sent, [30]), flipped(sent, [3])]) == sample_as(:voted)
}

test "each kind of loss says what was lost, and what's left" {
  (loss, text, left) = each<(Loss, Str, Report?)>(
    (:different_calls, "the copies are of different calls", none),
    (:coarse_lost, "the coarse part couldn't be read from the copies", none),
    (:fine_lost(coarse_sample), "the fine part couldn't be read from the copies", coarse_sample),
  )

  expect "{loss}" == text and loss.coarse_report() == left
}

// Which copies are close to a report.

test "a copy is close if at most five bits of its coarse part differ" {
  report = each(sample, coarse_sample)
  expect is_close(sent, report) and is_close(sent[..11], report)
  expect is_close(flipped_run(sent, 127, 123), report)
  expect is_close(flipped_run(sent, 39, 0), report)
  expect not is_close(flipped_run(sent, 127, 122), report)
  expect not is_close(flipped_run(sent, 45, 40), report)
  expect not is_close(flipped(each(second_boat, sinking), [120]), report)
}

test "a copy that's set aside is never close" {
  expect not is_close(sent[..10], each(sample, coarse_sample))
  expect not is_close(concat([sent, zeros[..1]]), each(sample, coarse_sample))

  // This report's coarse part is just four bits from dead air.
  report = Report {
    vessel: 4_261_412_863,
    emergency: :unspecified,
    cell: Cell { row: 0, column: 0 },
    offset: none,
  }

  dead_air = from_hex("ffffffff000000000000000000000000")
  expect is_close(flipped(dead_air, [0]), report)
  expect not is_close(dead_air, report)
}
