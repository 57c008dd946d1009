// Reads several copies of one call together. README.md has the steps.

part of beacon

// A report that was read from copies of a call, and how it was got.
pub data Reading { report: Report, how: How }

pub type How =
  | whole   // A copy gives this report alone.
  | joined  // Each part arrived sound, but in different copies.
  | voted   // At least one part came from a vote.

// Why copies gave no report. The last case holds the coarse part's report, with no offset.
pub type Loss = different_calls | coarse_lost | fine_lost(Report)

Loss is Shown {
  fn text(self) -> Text {
    match self {
      :different_calls => "the copies are of different calls"
      :coarse_lost => "the coarse part couldn't be read from the copies"
      :fine_lost(_) => "the fine part couldn't be read from the copies"
    }
  }
}

// The fine part is this many of a frame's lowest bits, and the coarse part is the rest.
const fine_part_bits = 8 * (frame_size - coarse_part_size)

// Two sound parts differ in at least six bits, so at most one way of filling five ties is sound.
const max_ties = 5

// A copy's distance is how many bits of its coarse part differ from a call's.
const max_close_distance = 5
const far_beyond = 20

// A copy that's outvoted on more bits than this is left out of the second vote on the coarse part.
const max_outvoted = 20

// A copy with one flipped bit is then within five bits of what it sent, which is too few to make
// another sound part.
const max_corrections = 4

// What a vote is on. A fine part can only be checked once the coarse part has been settled.
internal type Part = coarse | fine(Report)

// Which copies take part in a vote, apart from those that are set aside.
internal type Voters = all | not_outvoted_in(Leads) | not_far_from(Report)

// For each bit of a frame, how many more copies give it as one than as zero. A lead of 0 is a tie.
internal type Leads = [Int; 128]

// Returns what can still be trusted in the copies, which is all but the offset, or nothing.
pub fn Loss.coarse_report(self) -> Report? {
  claim (result is not none) == (self is :fine_lost(_))
  claim if result is some(report) { self == :fine_lost(report) }
  claim never allocates

  match self {
    :different_calls | :coarse_lost => none
    :fine_lost(report) => report
  }
}

// Reads copies of one call together. Give them oldest first, each as the bytes that arrived. After
// a failure, try `Loss.coarse_report`. Whatever the answer, the copies may hold another call, and
// README.md shows how to find it with `is_close`.
pub fn unpack_copies(copies: [[u8]]) -> Reading fails Loss {
  claim never allocates

  arrived = sound_coarse_part(copies)
  coarse = arrived else vote_on_coarse_part(copies) else fail :coarse_lost
  if latest_joined(copies, coarse) is some(report) {
    if arrived_whole(copies, report) { return Reading { report, how: :whole } }
    return Reading { report, how: if arrived is none { :voted } else { :joined } }
  }

  report = vote_on_fine_part(copies, coarse) else fail :fine_lost(coarse)
  Reading { report, how: :voted }
}

// Returns whether a copy's first 11 bytes are within five bits of the report's. A copy that's set
// aside never is. One that isn't close may be of another call.
pub fn is_close(bytes: [u8], report: Report) -> Bool {
  claim never allocates

  not is_set_aside(bytes) and distance_from(report, bytes) <= max_close_distance
}

// A copy that's set aside has no sound coarse part, so this and `arrived_whole` needn't skip it.
internal fn sound_coarse_part(copies: [[u8]]) -> Report? fails Loss {
  claim fails == has_different_calls(copies)
  claim if fails { fails :different_calls }
  claim if succeeds { is_only_coarse_part(copies, result) }

  var settled: Report? = none
  for at, bytes in copies {
    invariant is_only_coarse_part(copies[..at], settled)

    coarse = coarse_alone(bytes) else continue
    if settled is some(earlier) and earlier != coarse { fail :different_calls }
    settled = coarse
  }

  settled
}

internal fn arrived_whole(copies: [[u8]], report: Report) -> Bool {
  claim result == any bytes in copies { gives_whole(bytes) == report }

  copies.any(bytes => whole_alone(bytes) == report)
}

internal fn latest_joined(copies: [[u8]], coarse: Report) -> Report? {
  claim result == last_joined(copies, coarse)

  for at, bytes in reverse copies {
    invariant last_joined(copies, coarse) == last_joined(copies[..at], coarse)

    if joined_with(coarse, bytes) is some(report) { return report }
  }

  none
}

internal fn vote_on_coarse_part(copies: [[u8]]) -> Report? {
  first = count_votes(copies, :all)
  vote(first, :coarse) else vote(count_votes(copies, :not_outvoted_in(first)), :coarse)
}

internal fn vote_on_fine_part(copies: [[u8]], coarse: Report) -> Report? {
  report = try vote(count_votes(copies, :not_far_from(coarse)), :fine(coarse))
  if is_vouched_for(copies, coarse, report) { report } else { none }
}

internal fn is_vouched_for(copies: [[u8]], coarse: Report, voted: Report) -> Bool {
  claim result == any bytes in copies { is_witness(bytes, coarse, voted) }

  copies.any(bytes => vouches_for(bytes, coarse, voted))
}

// A drifting boat's copies differ, so their vote can be a sound fine part that none of them sent.
internal fn vouches_for(bytes: [u8], coarse: Report, voted: Report) -> Bool {
  bytes.size == frame_size
    and Voters.not_far_from(coarse).include(bytes)
    and Part.fine(coarse).distance(padded(bytes), pack(voted)) <= max_corrections
    and not has_another_emergency(bytes, coarse)
}

// Such a copy isn't far, but its fine part was checked against another coarse part, so being near
// it says nothing.
internal fn has_another_emergency(bytes: [u8], coarse: Report) -> Bool {
  require coarse_part_size <= bytes.size <= frame_size

  Emergency.all.any(
    emergency => emergency != coarse.emergency
      and distance_from(Report { ..coarse, emergency }, bytes) <= 1
  )
}

internal fn Voters.include(self, bytes: [u8]) -> Bool {
  if is_set_aside(bytes) { return false }
  match self {
    :all => true
    :not_outvoted_in(leads) => count_outvoted(padded(bytes), leads) <= max_outvoted
    :not_far_from(coarse) => distance_from(coarse, bytes) <= far_beyond
  }
}

// Counts the bits of the coarse part on which most copies differ from `frame`. A tie isn't one.
internal fn count_outvoted(frame: Frame, leads: Leads) -> Int {
  claim result == outvoted_bits(frame, leads, 128)

  var count = 0
  for bit in fine_part_bits..128 {
    if leads[bit] != 0 and is_one(frame, bit) != (leads[bit] > 0) { count += 1 }
  }

  count
}

internal fn distance_from(report: Report, bytes: [u8]) -> Int {
  require coarse_part_size <= bytes.size <= frame_size

  Part.coarse.distance(padded(bytes), pack(report))
}

internal fn count_votes(copies: [[u8]], voters: Voters) -> Leads {
  claim every bit in 0..128 { result[bit] == lead(copies, voters, bit) }

  var leads = [0; 128]
  for at, bytes in copies {
    invariant every bit in 0..128 { leads[bit] == lead(copies[..at], voters, bit) }
    invariant every bit in 0..128 { -at <= leads[bit] <= at }

    if voters.include(bytes) { add_votes(edit leads, bytes) }
  }

  leads
}

fn add_votes(edit leads: Leads, bytes: [u8]) {
  require coarse_part_size <= bytes.size <= frame_size
  proved require every bit in 0..128 { Int.min_value() < leads[bit] < Int.max_value() }

  claim every bit in 0..128 { leads[bit] == (old leads)[bit] + ballot(bytes, bit) }

  frame = padded(bytes)
  for bit in 8 * (frame_size - bytes.size)..128 {
    leads[bit] += if is_one(frame, bit) { 1 } else { -1 }
  }
}

internal fn vote(leads: Leads, part: Part) -> Report? {
  claim if result is some(report) {
    any frame: Frame { follows(frame, leads, part) and part.read(frame) == report }
  }

  claim if count_ties(leads, part.start(), part.end()) > 5 {
    result is none
  } else if result is none {
    every frame: Frame {
      if follows(frame, leads, part) { part.read(frame) is none }
    }
  }

  ties = leads[part.start()..part.end()].count(lead => lead == 0)
  if ties > max_ties { return none }
  for filling in 0..1 << ties {
    invariant every tried in 0..filling { part.read(filled(leads, part, tried)) is none }

    if part.read(filled(leads, part, filling)) is some(report) { return report }
  }

  prove every frame: Frame {
    if follows(frame, leads, part) { part.read(frame) is none }
  } by {
    some_filling_gives(frame, leads, part)
  }

  none
}

// Returns a frame with the part that most copies give. Its ties take the bits of `filling` in turn.
fn filled(leads: Leads, part: Part, filling: Size) -> Frame {
  claim follows(result, leads, part)
  claim every wanted: Frame {
    if follows(wanted, leads, part)
        and filling == filling_for(wanted, leads, part.start(), part.end()) {
      agree(result, wanted, part.start(), part.end())
    }
  }

  var frame = u128.zero, rest = filling
  for bit in part.start()..part.end() {
    invariant every left in bit..128 { not is_one(frame, left) }

    invariant every wanted: Frame {
      if follows(wanted, leads, part)
          and filling == filling_for(wanted, leads, part.start(), part.end()) {
        agree(frame, wanted, part.start(), bit)
          and rest == filling_for(wanted, leads, bit, part.end())
      }
    }

    value = if leads[bit] == 0 { rest % 2 == 1 } else { leads[bit] > 0 }
    if leads[bit] == 0 { rest /= 2 }
    if value { frame = with_one(frame, bit) }
  }

  frame
}

internal fn Part.start(self) -> Int {
  if self is :coarse { fine_part_bits } else { 0 }
}

internal fn Part.end(self) -> Int {
  if self is :coarse { 128 } else { fine_part_bits }
}

// Returns how many of this part's bits differ between two frames.
internal fn Part.distance(self, a: Frame, b: Frame) -> Int {
  mask = u128.max_value.shl(@start()).bit_and(u128.max_value.shr(128 - @end()))
  a.bit_xor(b).bit_and(mask).count_ones()
}

// Returns the report if this part of `frame` is sound.
internal fn Part.read(self, frame: Frame) -> Report? {
  match self {
    :coarse => unpack_coarse(frame) catch _ { return none }
    :fine(coarse) => with_fine_part(coarse, frame)
  }
}

internal fn whole_alone(bytes: [u8]) -> Report? {
  unpack_bytes(bytes) catch _ { return none }
}

internal fn coarse_alone(bytes: [u8]) -> Report? {
  report = unpack_bytes(bytes) catch damage { return damage.coarse_report() }
  Report { ..report, offset: none }
}

internal fn joined_with(coarse: Report, bytes: [u8]) -> Report? {
  if bytes.size != frame_size or not is_close(bytes, coarse) { return none }
  with_fine_part(coarse, padded(bytes))
}

// Returns the report if the fine part of `frame` makes a sound frame with the coarse part.
internal fn with_fine_part(coarse: Report, frame: Frame) -> Report? {
  claim if result is some(report) { Report { ..report, offset: coarse.offset } == coarse }

  start = pack(coarse)
  fine_mask = (u64(1) << fine_part_bits) - 1
  low = (start.low & ~fine_mask) | (frame.low & fine_mask)
  unpack(Frame { high: start.high, low }) catch _ { return none }
}

internal fn is_set_aside(bytes: [u8]) -> Bool {
  claim result or coarse_part_size <= bytes.size <= frame_size
  claim never panics

  _ = unpack_bytes(bytes) catch damage {
    return match damage {
      :wrong_size | :reserved_bits | :cell_range => true
      :coarse_check => is_dead_air(bytes)  // Dead air never passes that check.
      :cut_short(_) | :fine_check(_) | :offset_range(_) => false
    }
  }

  false
}

// Dead air is ones and then zeros, or zeros and then ones. Either run may be empty.
internal fn is_dead_air(bytes: [u8]) -> Bool {
  require coarse_part_size <= bytes.size <= frame_size

  frame = padded(bytes)
  missing = 8 * (frame_size - bytes.size)
  is_zeros_then_ones(frame.shr(missing)) or is_zeros_then_ones(frame.bit_not().shr(missing))
}

// Adding one carries through the last run of ones, and leaves any other ones as they are.
internal fn is_zeros_then_ones(word: U128) -> Bool {
  word.bit_and(word.wrapping_add(U128 { low: 1 })) == u128.zero
}

// Returns a frame that has zeros for the bits that didn't arrive.
internal fn padded(bytes: [u8]) -> Frame {
  require coarse_part_size <= bytes.size <= frame_size

  claim result.be_bytes()[..bytes.size] == bytes

  low = bytes.load_be64(bytes.size - 8) <<% (8 * (frame_size - bytes.size))
  Frame { high: bytes.load_be64(0), low }
}

internal fn is_one(frame: Frame, bit: Int) -> Bool {
  require 0 <= bit < 128

  frame.shr(bit).low & 1 == 1
}

fn with_one(frame: Frame, bit: Int) -> Frame {
  require 0 <= bit < 128

  claim every at in 0..128 { is_one(result, at) == (at == bit or is_one(frame, at)) }

  frame.bit_or(U128 { low: 1 }.shl(bit))
}

// The claims are written in terms of these definitions, which are never compiled.

// What a copy gives a bit: 1 for a one, -1 for a zero, or 0 if it doesn't reach that far.
internal spec fn ballot(bytes: [u8], bit: Int) -> Int {
  if not (11 <= bytes.size <= 16 and 128 - 8 * bytes.size <= bit < 128) { return 0 }
  if is_one(padded(bytes), bit) { 1 } else { -1 }
}

internal spec fn takes_part(bytes: [u8]) -> Bool { bytes.size <= 16 and not is_set_aside(bytes) }

internal spec fn is_voter(bytes: [u8], voters: Voters) -> Bool {
  bytes.size <= 16 and voters.include(bytes)
}

internal spec fn lead(copies: [[u8]], voters: Voters, bit: Int) -> Int {
  copies.sum(bytes => if is_voter(bytes, voters) { ballot(bytes, bit) } else { 0 })
}

internal spec fn outvoted_bits(frame: Frame, leads: Leads, end: Int) -> Int {
  require 40 <= end <= 128

  if end == 40 { return 0 }
  side = if is_one(frame, end - 1) { 1 } else { -1 }
  outvoted_bits(frame, leads, end - 1) + Int(side * leads[end - 1] < 0)
}

internal spec fn has_different_calls(copies: [[u8]]) -> Bool {
  any a in copies {
    any b in copies {
      gives_coarse(a) is some(first) and gives_coarse(b) is some(second) and first != second
    }
  }
}

// It's none if no copy has a sound coarse part.
internal spec fn is_only_coarse_part(copies: [[u8]], coarse: Report?) -> Bool {
  (every bytes in copies { gives_coarse(bytes) is none or gives_coarse(bytes) == coarse })
    and (coarse is none or any bytes in copies { gives_coarse(bytes) == coarse })
}

internal spec fn gives_coarse(bytes: [u8]) -> Report? {
  if bytes.size <= 16 { coarse_alone(bytes) } else { none }
}

internal spec fn gives_whole(bytes: [u8]) -> Report? {
  if bytes.size <= 16 { whole_alone(bytes) } else { none }
}

internal spec fn gives_joined(coarse: Report, bytes: [u8]) -> Report? {
  if bytes.size <= 16 { joined_with(coarse, bytes) } else { none }
}

internal spec fn is_witness(bytes: [u8], coarse: Report, voted: Report) -> Bool {
  bytes.size <= 16 and vouches_for(bytes, coarse, voted)
}

internal spec fn last_joined(copies: [[u8]], coarse: Report) -> Report? {
  claim (result is none) == every bytes in copies { gives_joined(coarse, bytes) is none }
  claim result is none or any bytes in copies { gives_joined(coarse, bytes) == result }

  last = copies.last() else return none
  gives_joined(coarse, last) else last_joined(copies[..copies.size - 1], coarse)
}

// Whether a frame's part has the value that most copies give, at each bit that isn't tied.
internal spec fn follows(frame: Frame, leads: Leads, part: Part) -> Bool {
  every bit in part.start()..part.end() {
    leads[bit] == 0 or is_one(frame, bit) == (leads[bit] > 0)
  }
}

internal spec fn agree(a: Frame, b: Frame, start: Int, end: Int) -> Bool {
  require 0 <= start <= end <= 128

  every bit in start..end { is_one(a, bit) == is_one(b, bit) }
}

internal spec fn count_ties(leads: Leads, start: Int, end: Int) -> Int {
  require 0 <= start <= end <= 128

  leads[start..end].count(lead => lead == 0)
}

// The filling that gives each tie the value that it has in `frame`.
spec fn filling_for(frame: Frame, leads: Leads, start: Int, end: Int) -> Int {
  require 0 <= start <= end <= 128
  decreases end - start

  claim 0 <= result < 1 << count_ties(leads, start, end)

  if start == end { return 0 }
  rest = filling_for(frame, leads, start + 1, end)
  if leads[start] == 0 { 2 * rest + Int(is_one(frame, start)) } else { rest }
}

proof fn some_filling_gives(frame: Frame, leads: Leads, part: Part) {
  require follows(frame, leads, part), count_ties(leads, part.start(), part.end()) <= 5

  spec filling = filling_for(frame, leads, part.start(), part.end())
  claim 0 <= filling < 1 << count_ties(leads, part.start(), part.end())
  claim part.read(filled(leads, part, filling)) == part.read(frame)

  only_its_bits_are_read(part, filled(leads, part, filling), frame)
}

internal proof fn only_its_bits_are_read(part: Part, a: Frame, b: Frame) {
  require agree(a, b, part.start(), part.end())

  claim part.read(a) == part.read(b)

  agreeing_bits_are_equal(a, b)
}

internal proof fn agreeing_bits_are_equal(a: Frame, b: Frame) {
  claim agree(a, b, 40, 128) == (a.high == b.high and a.low >> 40 == b.low >> 40)
  claim agree(a, b, 0, 40) == (a.low & 0xff_ffff_ffff == b.low & 0xff_ffff_ffff)

  prove (every bit in 0..40 { is_one(a, bit) == is_one(b, bit) })
    == (a.low & 0xff_ffff_ffff == b.low & 0xff_ffff_ffff) by bits
}
