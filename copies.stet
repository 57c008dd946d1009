// Reads several copies of one call together, by README.md's three steps. What the steps are built
// from is in copies/.

part of beacon

// A report that was read from copies of a call, and how it was got.
pub data Reading { report: Report, how: How }

pub type How =
  | whole   // A copy gives this report alone.
  | joined  // Each part arrived sound, but in different copies.
  | voted   // At least one part came from a vote.

// Why copies gave no report. The last case holds the coarse part's report, with no offset.
pub type Loss = different_calls | coarse_lost | fine_lost(Report)

Loss is Shown {
  fn text(self) -> Text {
    match self {
      :different_calls => "the copies are of different calls"
      :coarse_lost => "the coarse part couldn't be read from the copies"
      :fine_lost(_) => "the fine part couldn't be read from the copies"
    }
  }
}

// A copy's distance is how many bits of its coarse part differ from a call's.
const max_close_distance = 5
const far_beyond = 20

// A copy that's outvoted on more bits than this is left out of the second vote on the coarse part.
const max_outvoted = 20

// The rule on a drifting boat is about copies that have up to this many flipped bits each.
const max_drift_flips = 1

// A copy can only vouch for a voted fine part that differs from its own in at most this many bits.
// With the copy's own flip, that's five from what it sent, which is too few for another sound part.
const max_vouching_distance = 5 - max_drift_flips

// Returns what can still be trusted in the copies, which is all but the offset, or nothing.
pub fn Loss.coarse_report(self) -> Report? {
  claim (result is not none) == (self is :fine_lost(_))
  claim if result is some(report) { self == :fine_lost(report) }
  claim never allocates

  match self {
    :different_calls | :coarse_lost => none
    :fine_lost(report) => report
  }
}

// Reads copies of one call together. Give them oldest first, each as the bytes that arrived. After
// a failure, try `Loss.coarse_report`. Whatever the answer, the copies may hold another call, and
// README.md shows how to find it with `is_close`.
pub fn unpack_copies(copies: [[u8]]) -> Reading fails Loss {
  claim never allocates

  // Step 2. There's no pass for step 1, since a list of the copies that are left would need a heap.
  arrived = sound_coarse_part(copies)
  coarse = arrived else vote_on_coarse_part(copies) else fail :coarse_lost

  // Step 3.
  if latest_joined(copies, coarse) is some(report) {
    if arrived_whole(copies, report) { return Reading { report, how: :whole } }
    return Reading { report, how: if arrived is none { :voted } else { :joined } }
  }

  report = vote_on_fine_part(copies, coarse) else fail :fine_lost(coarse)
  Reading { report, how: :voted }
}

// Returns whether a copy's first 11 bytes are within five bits of the report's. A copy that's set
// aside never is. One that isn't close may be of another call.
pub fn is_close(bytes: [u8], report: Report) -> Bool {
  claim never allocates

  not is_set_aside(bytes) and distance_from(report, bytes) <= max_close_distance
}

// Step 1: set some copies aside. The other steps skip them.

internal fn is_set_aside(bytes: [u8]) -> Bool {
  claim result or coarse_part_size <= bytes.size <= frame_size
  claim never panics

  _ = unpack_bytes(bytes) catch damage {
    return match damage {
      :wrong_size | :reserved_bits | :cell_range => true
      :coarse_check => is_dead_air(bytes)  // Dead air never passes that check.
      :cut_short(_) | :fine_check(_) | :offset_range(_) => false
    }
  }

  false
}

// Which copies take part in step 2's first vote, in its second, and in step 3's. One that's set
// aside never does.
internal type Voters = all | not_outvoted_in(Leads) | not_far_from(Report)

internal fn Voters.include(self, bytes: [u8]) -> Bool {
  if is_set_aside(bytes) { return false }
  match self {
    :all => true
    :not_outvoted_in(leads) => count_outvoted(padded(bytes), leads) <= max_outvoted
    :not_far_from(coarse) => distance_from(coarse, bytes) <= far_beyond
  }
}

// Step 2: settle the coarse part.

// A copy that's set aside has no sound coarse part, so this and `arrived_whole` needn't skip it.
internal fn sound_coarse_part(copies: [[u8]]) -> Report? fails Loss {
  claim fails == has_different_calls(copies)
  claim if fails { fails :different_calls }
  claim if succeeds { is_only_coarse_part(copies, result) }

  var settled: Report? = none
  for at, bytes in copies {
    invariant is_only_coarse_part(copies[..at], settled)

    coarse = coarse_alone(bytes) else continue
    if settled is some(earlier) and earlier != coarse { fail :different_calls }
    settled = coarse
  }

  settled
}

internal fn coarse_alone(bytes: [u8]) -> Report? {
  report = unpack_bytes(bytes) catch damage { return damage.coarse_report() }
  Report { ..report, offset: none }
}

// If the first vote finds nothing, the second leaves out the copies that were most unlike it.
internal fn vote_on_coarse_part(copies: [[u8]]) -> Report? {
  first = count_votes(copies, :all)
  vote(first, :coarse) else vote(count_votes(copies, :not_outvoted_in(first)), :coarse)
}

// Step 3: find the fine part.

// Returns the report from the latest close copy whose fine part fits the coarse part.
internal fn latest_joined(copies: [[u8]], coarse: Report) -> Report? {
  claim result == latest_joined_spec(copies, coarse)

  for at, bytes in reverse copies {
    invariant latest_joined_spec(copies, coarse) == latest_joined_spec(copies[..at], coarse)

    if joined_with(coarse, bytes) is some(report) { return report }
  }

  none
}

internal fn joined_with(coarse: Report, bytes: [u8]) -> Report? {
  if bytes.size != frame_size or not is_close(bytes, coarse) { return none }
  with_fine_part(coarse, padded(bytes))
}

internal fn arrived_whole(copies: [[u8]], report: Report) -> Bool {
  claim result == any bytes in copies { whole_alone(bytes) == report }

  copies.any(bytes => whole_alone(bytes) == report)
}

internal fn whole_alone(bytes: [u8]) -> Report? {
  unpack_bytes(bytes) catch _ { return none }
}

internal fn vote_on_fine_part(copies: [[u8]], coarse: Report) -> Report? {
  report = try vote(count_votes(copies, :not_far_from(coarse)), :fine(coarse))
  if is_vouched_for(copies, coarse, report) { report } else { none }
}

internal fn is_vouched_for(copies: [[u8]], coarse: Report, voted: Report) -> Bool {
  claim result == any bytes in copies { vouches_for(bytes, coarse, voted) }

  copies.any(bytes => vouches_for(bytes, coarse, voted))
}

// A drifting boat's copies differ, so their vote can be a sound fine part that none of them sent.
// It only counts if some copy vouches for it, by having nearly the same fine part.
internal fn vouches_for(bytes: [u8], coarse: Report, voted: Report) -> Bool {
  bytes.size == frame_size
    and Voters.not_far_from(coarse).include(bytes)
    and Part.fine(coarse).distance(padded(bytes), pack(voted)) <= max_vouching_distance
    and not has_another_emergency(bytes, coarse)
}

// Returns whether a copy may be the same boat's, from the same cell, with another emergency. Such a
// copy isn't far, but its fine check was made for another coarse part, so it can't vouch.
internal fn has_another_emergency(bytes: [u8], coarse: Report) -> Bool {
  require coarse_part_size <= bytes.size <= frame_size

  Emergency.all.any(
    emergency => emergency != coarse.emergency
      and distance_from(Report { ..coarse, emergency }, bytes) <= max_drift_flips
  )
}
