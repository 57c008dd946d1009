// The rules in NOTES.md about reading copies together, for every list of copies.

part of proved

// A part needs a vote only if it arrived intact in no copy, and only then are its doubtful bits
// limited.
pub proof fn lightly_damaged_copies_never_mislead(
  vessel: u32,
  emergency: Emergency,
  position: Position,
  copies: [[u8]],
) {
  spec report = Report.at(vessel, emergency, position)
  spec sent = pack(report)

  require every bytes in copies { is_light_copy(bytes, sent) }
  require has_intact_part(copies, sent, 40, 128) or doubtful_bits(copies, :all, sent, 40, 128) <= 5
  require has_intact_part(copies, sent, 0, 40) or doubtful_bits(copies, :all, sent, 0, 40) <= 5

  claim if best_reading_together(copies) is some(heard) {
    heard.vessel == vessel
      and heard.emergency == emergency
      and heard.area().south <= position.latitude <= heard.area().north
      and heard.area().west <= position.longitude <= heard.area().east
  }

  light_copies_give_what_was_sent(report, copies)
}

// The coarse report is right however the vote on the fine part goes.
pub proof fn light_copies_give_what_was_sent(report: Report, copies: [[u8]]) {
  spec sent = pack(report)

  require every bytes in copies { is_light_copy(bytes, sent) }
  require has_intact_part(copies, sent, 40, 128) or doubtful_bits(copies, :all, sent, 40, 128) <= 5

  claim not (beacon.unpack_copies(copies) fails Loss.different_calls)
  claim if best_reading_together(copies) is some(heard) {
    without_offset(heard) == without_offset(report)
  }

  claim if has_intact_part(copies, sent, 0, 40) or doubtful_bits(copies, :all, sent, 0, 40) <= 5 {
    if beacon.unpack_copies(copies) returns reading { reading.report == report }
  }

  claim if beacon.unpack_copies(copies) fails loss { loss.coarse_report()?.offset is none }

  sound_parts_are_what_was_sent(report, copies)
  prove every bytes in copies { has_coarse_flips_up_to(5, bytes, sent) } by {
    coarse_flips_are_flips(5, bytes, report, report)
  }

  light_coarse_parts_are_read_right(report, copies)
  light_copies_all_vote_on_the_fine_part(report, copies)
  a_close_vote_is_never_wrong(report, copies, :all, :fine(without_offset(report)))
}

// This holds however badly each copy is damaged.
pub proof fn a_clear_vote_finds_the_part_that_was_sent(report: Report, copies: [[u8]]) {
  spec sent = pack(report)
  spec coarse = without_offset(report)
  spec first = beacon.count_votes(copies, :all)
  claim if is_clear_vote(copies, :all, sent, 40, 128) {
    beacon.vote_on_coarse_part(copies) == coarse
  }

  claim if beacon.vote(first, :coarse) is none
      and is_clear_vote(copies, :not_outvoted_in(first), sent, 40, 128) {
    beacon.vote_on_coarse_part(copies) == coarse
  }

  claim if is_clear_vote(copies, :not_far_from(coarse), sent, 0, 40) {
    beacon.vote_on_fine_part(copies, coarse)
      == if any bytes in copies { vouches_for_spec(bytes, report) } { report } else { none }
  }

  a_clear_vote_is_right(report, copies, :all, :coarse)
  a_clear_vote_is_right(report, copies, :not_outvoted_in(first), :coarse)
  a_clear_vote_is_right(report, copies, :not_far_from(coarse), :fine(coarse))
  prove every bytes in copies {
    beacon.vouches_for(bytes, coarse, report) == vouches_for_spec(bytes, report)
  } by {
    vouching_matches_its_spec(bytes, report)
  }
}

pub proof fn light_copies_are_read_if_their_votes_are_clear(report: Report, copies: [[u8]]) {
  spec sent = pack(report)

  require every bytes in copies { is_light_copy(bytes, sent) }
  require has_intact_part(copies, sent, 40, 128) or is_clear_vote(copies, :all, sent, 40, 128)
  require has_intact_part(copies, sent, 0, 40) or is_clear_vote(copies, :all, sent, 0, 40)
  require any bytes in copies { has_fine_part_within(4, bytes, sent) }

  claim beacon.unpack_copies(copies).report == report

  coarse = without_offset(report)
  sound_parts_are_what_was_sent(report, copies)
  light_copies_all_vote_on_the_fine_part(report, copies)
  a_clear_vote_is_right(report, copies, :all, :coarse)
  a_clear_vote_is_right(report, copies, :all, :fine(coarse))
  prove every bytes in copies {
    if has_fine_part_within(4, bytes, sent) { beacon.vouches_for(bytes, coarse, report) }
  } by {
    a_light_copy_has_no_other_emergency(bytes, report)
    vouching_matches_its_spec(bytes, report)
  }
}

pub proof fn close_copies_are_within_five_bits(bytes: [u8], report: Report) {
  claim beacon.is_close(bytes, report)
    == (not beacon.is_set_aside(bytes) and has_coarse_flips_up_to(5, bytes, pack(report)))

  if not beacon.is_set_aside(bytes) { distance_from_counts_bits(report, bytes) }
}

// So README.md's example gets past `different_calls`.
pub proof fn close_copies_are_of_one_call(report: Report, copies: [[u8]]) {
  require every bytes in copies { bytes.size <= 16 and beacon.is_close(bytes, report) }

  claim not (beacon.unpack_copies(copies) fails Loss.different_calls)

  prove every bytes in copies { has_coarse_flips_up_to(5, bytes, pack(report)) } by {
    close_copies_are_within_five_bits(bytes, report)
  }

  sound_coarse_parts_are_what_was_sent(report, copies)
}

// Any 16 bytes or fewer are the start of some frame.
pub proof fn just_refused_copies_and_dead_air_are_set_aside(frame: Frame, size: Int) {
  require 0 <= size <= 16

  spec bytes = frame.be_bytes()[..size]
  spec is_refused = first_damage(frame, size) is some(:wrong_size | :reserved_bits | :cell_range)
  claim beacon.is_set_aside(bytes) == (is_refused or is_two_runs(frame, size))

  bytes_fail_their_first_bad_check(frame, size)
  fields_are_at_their_bits(frame)
  if size >= 11 {
    dead_air_is_two_runs(frame, size)
    dead_air_fails_the_coarse_check(frame, size)
  }
}

pub proof fn a_copy_that_is_set_aside_changes_nothing(copies: [[u8]], fewer: [[u8]], at: Int) {
  require 0 <= at < copies.size, fewer == copies[..at] + copies[at + 1..]
  require beacon.is_set_aside(copies[at])

  claim if beacon.unpack_copies(fewer) returns reading { beacon.unpack_copies(copies) == reading }
  claim if beacon.unpack_copies(fewer) fails loss { beacon.unpack_copies(copies) fails loss }

  set_aside_gives_nothing(copies[at])
  prove if beacon.sound_coarse_part(fewer) returns coarse {
    beacon.sound_coarse_part(copies) == coarse
  }

  votes_skip(copies, fewer, at, :all)
  votes_skip(copies, fewer, at, :not_outvoted_in(beacon.count_votes(fewer, :all)))

  if settled_coarse_part(fewer) is some(coarse) { the_fine_part_skips(copies, fewer, at, coarse) }
}

// Neither kind of copy is far.
pub proof fn a_square_comes_from_a_copy(copies: [[u8]]) {
  claim if beacon.unpack_copies(copies) returns reading {
    any bytes in copies {
      carries(bytes, reading.report)
        or reading.how == :voted and vouches_for_spec(bytes, reading.report)
    }
  }

  a_reading_has_the_settled_coarse_part(copies)
  if beacon.unpack_copies(copies) returns reading {
    (report, coarse) = (reading.report, without_offset(reading.report))
    prove every bytes in copies {
      (beacon.joined_with(coarse, bytes) == report) == carries(bytes, report)
        and beacon.vouches_for(bytes, coarse, report) == vouches_for_spec(bytes, report)
    } by {
      joining_is_carrying(bytes, report)
      vouching_matches_its_spec(bytes, report)
    }
  }
}

// A far copy still votes on the coarse part, so this supposes that it didn't sway that vote.
pub proof fn a_far_copy_has_no_say_in_the_square(copies: [[u8]], fewer: [[u8]], at: Int) {
  require 0 <= at < copies.size, fewer == copies[..at] + copies[at + 1..]

  claim if best_reading_together(copies) is some(heard)
      and is_far(copies[at], heard)
      and best_reading_together(fewer) is some(other)
      and without_offset(other) == without_offset(heard) {
    other == heard
      and (beacon.unpack_copies(copies) succeeds) == (beacon.unpack_copies(fewer) succeeds)
  }

  a_reading_has_the_settled_coarse_part(copies)
  a_reading_has_the_settled_coarse_part(fewer)
  if best_reading_together(copies) is some(heard) and is_far(copies[at], heard) {
    coarse_distance_ignores_the_offset(beacon.padded(copies[at]), heard, without_offset(heard))
    distance_from_counts_bits(without_offset(heard), copies[at])
    the_fine_part_skips(copies, fewer, at, without_offset(heard))
  }
}

pub proof fn reading_together_keeps_what_one_copy_gives(copies: [[u8]], at: Int) {
  require 0 <= at < copies.size, not (beacon.unpack_copies(copies) fails Loss.different_calls)

  claim if best_reading_of(copies[at]) is some(alone) {
    best_reading_together(copies) is some(heard) and without_offset(heard) == without_offset(alone)
  }

  claim if beacon.unpack_bytes(copies[at]) succeeds { beacon.unpack_copies(copies) succeeds }

  prove beacon.coarse_alone(copies[at])
    == best_reading_of(copies[at]).map(alone => without_offset(alone))

  a_reading_has_the_settled_coarse_part(copies)
  a_sound_coarse_part_joins_its_own_fine_part(copies[at])
}

pub proof fn a_single_copy_gives_what_it_gives_alone(copies: [[u8]]) {
  require copies.size == 1

  claim best_reading_together(copies) == best_reading_of(copies[0])
  claim (beacon.unpack_copies(copies) succeeds) == (beacon.unpack_bytes(copies[0]) succeeds)

  bytes = copies[0]
  prove beacon.sound_coarse_part(copies) == beacon.coarse_alone(bytes)

  if not beacon.is_set_aside(bytes) { a_copy_is_read_by_its_parts(bytes) }

  a_sound_coarse_part_joins_its_own_fine_part(bytes)
  a_single_copy_votes_for_itself(copies, :all, :coarse)
  a_single_copy_votes_for_itself(
    copies,
    :not_outvoted_in(beacon.count_votes(copies, :all)),
    :coarse,
  )
  if beacon.coarse_alone(bytes) is some(coarse) {
    a_single_copy_votes_for_itself(copies, :not_far_from(coarse), :fine(coarse))
  }
}

pub proof fn a_reading_is_whole_if_a_copy_gives_it_alone(copies: [[u8]]) {
  claim if beacon.unpack_copies(copies) returns reading {
    (reading.how == :whole) == any bytes in copies {
      beacon.unpack_bytes(bytes) returns alone and alone == reading.report
    }
  }

  prove every bytes in copies {
    if beacon.whole_alone(bytes) is some(report) {
      beacon.coarse_alone(bytes) == without_offset(report)
        and beacon.joined_with(without_offset(report), bytes) == report
    }
  } by {
    a_sound_coarse_part_joins_its_own_fine_part(bytes)
  }
}

// The square that's read is never older than one that a close copy has intact.
pub proof fn an_old_square_never_beats_a_newer_one(copies: [[u8]], at: Int, newer: Report) {
  require 0 <= at < copies.size, carries(copies[at], newer)

  claim if best_reading_together(copies) is some(heard)
      and without_offset(heard) == without_offset(newer) {
    beacon.unpack_copies(copies) succeeds
      and any later in at..copies.size { carries(copies[later], heard) }
  }

  a_reading_has_the_settled_coarse_part(copies)
  joining_is_carrying(copies[at], newer)
  latest_joined_is_no_older(copies, at, without_offset(newer))
  if best_reading_together(copies) is some(heard)
      and without_offset(heard) == without_offset(newer) {
    prove every later in at..copies.size {
      if beacon.joined_with(without_offset(newer), copies[later]) == heard {
        carries(copies[later], heard)
      }
    }
  }
}

// The coarse reports are read with today's call, `unpack_bytes`.
pub proof fn only_differing_coarse_parts_are_different_calls(copies: [[u8]]) {
  claim (beacon.unpack_copies(copies) fails Loss.different_calls) == any a in copies {
    any b in copies {
      best_reading_of(a) is some(first)
        and best_reading_of(b) is some(second)
        and without_offset(first) != without_offset(second)
    }
  }
}

spec fn is_light_copy(bytes: [u8], sent: Frame) -> Bool { has_flips_up_to(5, bytes, sent) }

// This counts the bits that arrived. It doesn't matter what a copy of the wrong size holds.
spec fn has_flips_up_to(limit: Int, bytes: [u8], sent: Frame) -> Bool {
  if 11 <= bytes.size <= 16 {
    distance(beacon.padded(bytes), sent, 128 - 8 * bytes.size, 128) <= limit
  } else {
    true
  }
}

spec fn has_coarse_flips_up_to(limit: Int, bytes: [u8], sent: Frame) -> Bool {
  if 11 <= bytes.size <= 16 { distance(beacon.padded(bytes), sent, 40, 128) <= limit } else { true }
}

spec fn has_fine_part_within(limit: Int, bytes: [u8], sent: Frame) -> Bool {
  bytes.size == 16
    and not beacon.is_set_aside(bytes)
    and distance(beacon.padded(bytes), sent, 0, 40) <= limit
}

// Whether a copy vouches for this report's fine part, so that a vote for it counts.
spec fn vouches_for_spec(bytes: [u8], report: Report) -> Bool {
  has_fine_part_within(4, bytes, pack(report))
    and not is_far(bytes, report)
    and not has_another_emergency_spec(bytes, report)
}

spec fn has_another_emergency_spec(bytes: [u8], report: Report) -> Bool {
  any emergency: Emergency {
    emergency != report.emergency
      and has_coarse_flips_up_to(1, bytes, pack(Report { ..report, emergency, offset: none }))
  }
}

spec fn is_same_boat_and_cell(a: Report, b: Report) -> Bool {
  a.vessel == b.vessel and a.cell == b.cell
}

spec fn is_far(bytes: [u8], report: Report) -> Bool {
  11 <= bytes.size <= 16 and distance(beacon.padded(bytes), pack(report), 40, 128) > 20
}

// Whether a copy isn't set aside, and has all of the bits in `start..end` as they were sent.
spec fn is_intact(bytes: [u8], sent: Frame, start: Int, end: Int) -> Bool {
  require 0 <= start <= end <= 128

  not beacon.is_set_aside(beacon.bounded(bytes))
    and 128 - 8 * bytes.size <= start
    and beacon.agree(beacon.padded(bytes), sent, start, end)
}

// Whether a copy is close to a report, and has its fine part intact.
spec fn carries(bytes: [u8], report: Report) -> Bool {
  is_intact(bytes, pack(report), 0, 40)
    and distance(beacon.padded(bytes), pack(report), 40, 128) <= 5
}

spec fn has_intact_part(copies: [[u8]], sent: Frame, start: Int, end: Int) -> Bool {
  require 0 <= start <= end <= 128

  any bytes in copies { is_intact(bytes, sent, start, end) }
}

// How many more copies have a bit right than wrong. It's 0 for a tie.
spec fn support(copies: [[u8]], voters: Voters, sent: Frame, bit: Int) -> Int {
  if has_one(sent, bit) {
    beacon.lead(copies, voters, bit)
  } else {
    -beacon.lead(copies, voters, bit)
  }
}

// How many bits of a vote are tied or wrong.
spec fn doubtful_bits(copies: [[u8]], voters: Voters, sent: Frame, start: Int, end: Int) -> Int {
  range_list(start, end).count(bit => support(copies, voters, sent, bit) <= 0)
}

// Whether a vote has no wrong bit, and at most five ties.
spec fn is_clear_vote(copies: [[u8]], voters: Voters, sent: Frame, start: Int, end: Int) -> Bool {
  (every bit in start..end { support(copies, voters, sent, bit) >= 0 })
    and doubtful_bits(copies, voters, sent, start, end) <= 5
}

spec fn has_one(frame: Frame, bit: Int) -> Bool { 0 <= bit < 128 and beacon.is_one(frame, bit) }

// Whether the first `size` bytes are zeros and then ones, or ones and then zeros.
spec fn is_two_runs(frame: Frame, size: Int) -> Bool {
  missing = 128 - 8 * size
  ends_in_its_ones(frame.shr(missing)) or ends_in_its_ones(frame.bit_not().shr(missing))
}

spec fn ends_in_its_ones(word: U128) -> Bool {
  any zeros in 0..129 { word == u128.max_value.shr(zeros) }
}

fn best_reading_together(copies: [[u8]]) -> Report? {
  reading = beacon.unpack_copies(copies) catch loss { return loss.coarse_report() }
  reading.report
}

spec fn without_offset(report: Report) -> Report { Report { ..report, offset: none } }

// The rest of this file is lemmas for the rules above.

proof fn sound_parts_are_what_was_sent(report: Report, copies: [[u8]]) {
  spec sent = pack(report)
  spec coarse = without_offset(report)

  require every bytes in copies { is_light_copy(bytes, sent) }

  spec has_coarse = has_intact_part(copies, sent, 40, 128)
  spec has_fine = has_intact_part(copies, sent, 0, 40)
  claim beacon.sound_coarse_part(copies) == if has_coarse { coarse } else { none }
  claim beacon.latest_joined_spec(copies, coarse) == if has_fine { report } else { none }

  prove every bytes in copies { gives_what_was_sent(bytes, report) } by {
    a_light_copy_gives_what_was_sent(bytes, report)
  }
}

proof fn sound_coarse_parts_are_what_was_sent(report: Report, copies: [[u8]]) {
  spec sent = pack(report)
  spec coarse = without_offset(report)

  require every bytes in copies { has_coarse_flips_up_to(5, bytes, sent) }

  claim beacon.sound_coarse_part(copies)
    == if has_intact_part(copies, sent, 40, 128) { coarse } else { none }

  prove every bytes in copies {
    beacon.coarse_alone(bytes) == if is_intact(bytes, sent, 40, 128) { coarse } else { none }
  } by {
    a_light_coarse_part_is_right_or_unsound(bytes, report)
  }
}

proof fn a_light_coarse_part_is_right_or_unsound(bytes: [u8], report: Report) {
  require has_coarse_flips_up_to(5, bytes, pack(report))

  claim beacon.coarse_alone(bytes)
    == if is_intact(bytes, pack(report), 40, 128) { without_offset(report) } else { none }

  if not beacon.is_set_aside(bytes) {
    a_copy_is_read_by_its_parts(bytes)
    a_close_part_is_right_or_unsound(report, beacon.padded(bytes), :coarse)
  }
}

// A light copy is outvoted on ten bits at most, so a second vote is the same as the first.
proof fn light_coarse_parts_are_read_right(report: Report, copies: [[u8]]) {
  spec sent = pack(report)

  require every bytes in copies { has_coarse_flips_up_to(5, bytes, sent) }
  require has_intact_part(copies, sent, 40, 128) or doubtful_bits(copies, :all, sent, 40, 128) <= 5

  claim settled_coarse_part(copies) is none or settled_coarse_part(copies) == without_offset(report)

  sound_coarse_parts_are_what_was_sent(report, copies)
  if doubtful_bits(copies, :all, sent, 40, 128) <= 5 {
    second = Voters.not_outvoted_in(beacon.count_votes(copies, :all))
    prove every bytes in copies { second.include(bytes) != beacon.is_set_aside(bytes) } by {
      if not beacon.is_set_aside(bytes) {
        only_flipped_or_doubtful_bits_are_outvoted(copies, beacon.padded(bytes), sent, 128)
      }
    }

    the_same_voters_give_the_same_leads(copies, second)
    a_close_vote_is_never_wrong(report, copies, :all, :coarse)
  }
}

proof fn only_flipped_or_doubtful_bits_are_outvoted(
  copies: [[u8]],
  frame: Frame,
  sent: Frame,
  end: Int,
) {
  require 40 <= end <= 128
  decreases end

  claim beacon.count_outvoted_spec(frame, beacon.count_votes(copies, :all), end)
    <= distance(frame, sent, 40, end) + doubtful_bits(copies, :all, sent, 40, end)

  if end > 40 {
    only_flipped_or_doubtful_bits_are_outvoted(copies, frame, sent, end - 1)
  }
}

proof fn light_copies_all_vote_on_the_fine_part(report: Report, copies: [[u8]]) {
  require every bytes in copies { is_light_copy(bytes, pack(report)) }

  spec voters = Voters.not_far_from(without_offset(report))
  claim beacon.count_votes(copies, voters) == beacon.count_votes(copies, :all)

  prove every bytes in copies { voters.include(bytes) != beacon.is_set_aside(bytes) } by {
    coarse_flips_are_flips(5, bytes, report, without_offset(report))
    if not beacon.is_set_aside(bytes) { distance_from_counts_bits(without_offset(report), bytes) }
  }

  the_same_voters_give_the_same_leads(copies, voters)
}

proof fn the_same_voters_give_the_same_leads(copies: [[u8]], voters: Voters) {
  require every bytes in copies { voters.include(bytes) != beacon.is_set_aside(bytes) }

  claim beacon.count_votes(copies, voters) == beacon.count_votes(copies, :all)

  prove every bit in 0..128 {
    beacon.lead(copies, voters, bit) == beacon.lead(copies, :all, bit)
  } by {
    the_same_voters_give_the_same_lead(copies, voters, bit)
  }
}

proof fn the_same_voters_give_the_same_lead(copies: [[u8]], voters: Voters, bit: Int) {
  require every bytes in copies { voters.include(bytes) != beacon.is_set_aside(bytes) }

  claim beacon.lead(copies, voters, bit) == beacon.lead(copies, :all, bit)

  if copies.size > 0 {
    the_same_voters_give_the_same_lead(copies[..copies.size - 1], voters, bit)

    // The last copy adds the same to each vote.
    last_copy_adds_its_ballot(copies, voters, bit)
    last_copy_adds_its_ballot(copies, :all, bit)
  }
}

fn settled_coarse_part(copies: [[u8]]) -> Report? {
  arrived = beacon.sound_coarse_part(copies) catch _ { return none }
  arrived else beacon.vote_on_coarse_part(copies)
}

proof fn a_reading_has_the_settled_coarse_part(copies: [[u8]]) {
  claim if best_reading_together(copies) is some(heard) {
    settled_coarse_part(copies) == without_offset(heard)
  } else {
    settled_coarse_part(copies) is none
  }

  prove settled_coarse_part(copies)?.offset is none
}

proof fn a_sound_coarse_part_joins_its_own_fine_part(bytes: [u8]) {
  claim if beacon.coarse_alone(bytes) is some(coarse) {
    beacon.joined_with(coarse, bytes) == beacon.whole_alone(bytes)
  }

  if beacon.coarse_alone(bytes) is some(coarse) {
    a_copy_is_read_by_its_parts(bytes)
    a_report_has_one_coarse_part(coarse, beacon.padded(bytes), pack(coarse))
    the_same_coarse_part_is_at_no_distance(beacon.padded(bytes), pack(coarse))
  }
}

proof fn joining_is_carrying(bytes: [u8], report: Report) {
  claim (beacon.joined_with(without_offset(report), bytes) == report) == carries(bytes, report)

  if bytes.size == 16 {
    (frame, coarse) = (beacon.padded(bytes), without_offset(report))
    distance_from_counts_bits(coarse, bytes)
    coarse_distance_ignores_the_offset(frame, report, coarse)
    an_intact_part_is_read(report, frame, :fine(coarse))
    a_report_has_one_fine_part(report, frame)
  }
}

proof fn a_report_has_one_fine_part(report: Report, frame: Frame) {
  claim if beacon.with_fine_part(without_offset(report), frame) == report {
    beacon.agree(frame, pack(report), 0, 40)
  }

  start = pack(without_offset(report))
  fine_mask = u64(0xff_ffff_ffff)
  joined = Frame { high: start.high, low: (start.low & ~fine_mask) | (frame.low & fine_mask) }
  if beacon.with_fine_part(without_offset(report), frame) == report {
    prove unpack(joined) == report
    a_report_has_one_frame(report, joined, pack(report))
    beacon.agreeing_bits_are_equal(frame, joined)
  }
}

proof fn latest_joined_is_no_older(copies: [[u8]], at: Int, coarse: Report) {
  require 0 <= at < copies.size

  claim if beacon.joined_with(coarse, copies[at]) is not none {
    any later in at..copies.size {
      beacon.joined_with(coarse, copies[later]) == beacon.latest_joined_spec(copies, coarse)
    }
  }

  if at < copies.size - 1 {
    latest_joined_is_no_older(copies[..copies.size - 1], at, coarse)
  }
}

proof fn vouching_matches_its_spec(bytes: [u8], report: Report) {
  claim beacon.vouches_for(bytes, without_offset(report), report) == vouches_for_spec(bytes, report)

  if bytes.size == 16 {
    coarse = without_offset(report)
    distance_from_counts_bits(coarse, bytes)
    coarse_distance_ignores_the_offset(beacon.padded(bytes), report, coarse)
    ones_count_differences(beacon.padded(bytes), pack(report), 0, 40)
    other_emergencies_are_found(bytes, report)
  }
}

proof fn other_emergencies_are_found(bytes: [u8], report: Report) {
  require bytes.size == 16

  claim beacon.has_another_emergency(bytes, without_offset(report))
    == has_another_emergency_spec(bytes, report)

  prove every emergency: Emergency {
    (beacon.distance_from(Report { ..report, emergency, offset: none }, bytes) <= 1)
      == has_coarse_flips_up_to(1, bytes, pack(Report { ..report, emergency, offset: none }))
  } by {
    distance_from_counts_bits(Report { ..report, emergency, offset: none }, bytes)
  }
}

proof fn a_light_copy_has_no_other_emergency(bytes: [u8], report: Report) {
  require bytes.size == 16, is_light_copy(bytes, pack(report))

  claim not is_far(bytes, report) and not has_another_emergency_spec(bytes, report)

  prove every emergency: Emergency {
    if emergency != report.emergency {
      not has_coarse_flips_up_to(1, bytes, pack(Report { ..report, emergency, offset: none }))
    }
  } by {
    other = Report { ..report, emergency, offset: none }
    emergencies_are_eight_bits_apart(report, other)
    distances_form_a_triangle(beacon.padded(bytes), pack(report), pack(other), 40, 128)
  }
}

proof fn last_copy_adds_its_ballot(copies: [[u8]], voters: Voters, bit: Int) {
  require copies.size > 0

  spec last = copies[copies.size - 1]
  claim beacon.lead(copies, voters, bit)
    == beacon.lead(copies[..copies.size - 1], voters, bit)
      + (if voters.include(last) { beacon.ballot(last, bit) } else { 0 })
}

proof fn coarse_flips_are_flips(limit: Int, bytes: [u8], sent: Report, call: Report) {
  require without_offset(sent) == without_offset(call), has_flips_up_to(limit, bytes, pack(sent))

  claim has_coarse_flips_up_to(limit, bytes, pack(call))

  if 11 <= bytes.size <= 16 {
    coarse_distance_ignores_the_offset(beacon.padded(bytes), sent, call)
  }
}

// Each part that arrived intact is read, and no other part is.
spec fn gives_what_was_sent(bytes: [u8], report: Report) -> Bool {
  coarse = without_offset(report)
  has_coarse = is_intact(bytes, pack(report), 40, 128)
  has_fine = is_intact(bytes, pack(report), 0, 40)
  beacon.coarse_alone(beacon.bounded(bytes)) == (if has_coarse { coarse } else { none })
    and beacon.joined_with(coarse, beacon.bounded(bytes)) == (if has_fine { report } else { none })
}

proof fn a_light_copy_gives_what_was_sent(bytes: [u8], report: Report) {
  require is_light_copy(bytes, pack(report))

  claim gives_what_was_sent(bytes, report)

  if not beacon.is_set_aside(bytes) {
    frame = beacon.padded(bytes)
    coarse = without_offset(report)
    a_copy_is_read_by_its_parts(bytes)
    distances_add_up(frame, pack(report), 128 - 8 * bytes.size, 40, 128)
    coarse_flips_are_flips(5, bytes, report, coarse)
    distance_from_counts_bits(coarse, bytes)
    a_close_part_is_right_or_unsound(report, frame, :coarse)
    a_close_part_is_right_or_unsound(report, frame, :fine(coarse))
  } else {
    set_aside_gives_nothing(bytes)
  }
}

proof fn a_copy_is_read_by_its_parts(bytes: [u8]) {
  require 11 <= bytes.size <= 16

  spec frame = beacon.padded(bytes)
  claim beacon.coarse_alone(bytes) == Part.coarse.read(frame)
  claim if bytes.size < 16 {
    beacon.whole_alone(bytes) is none
  } else if beacon.coarse_alone(bytes) is some(coarse) {
    beacon.whole_alone(bytes) == Part.fine(coarse).read(frame)
  } else {
    beacon.whole_alone(bytes) is none
  }

  bytes_fail_their_first_bad_check(frame, bytes.size)
  fields_are_at_their_bits(frame)
  if Part.coarse.read(frame) is some(coarse) {
    a_report_has_one_coarse_part(coarse, frame, pack(coarse))
    joining_a_frame_to_its_own_coarse_part(coarse, frame)
  }
}

proof fn joining_a_frame_to_its_own_coarse_part(coarse: Report, frame: Frame) {
  require same_coarse_part(frame, pack(coarse))

  claim if unpack(frame) returns report { beacon.with_fine_part(coarse, frame) == report }
  claim if unpack(frame) fails { beacon.with_fine_part(coarse, frame) is none }

  low_word_is_rejoined(pack(coarse).low, frame.low)
}

proof fn low_word_is_rejoined(start: u64, low: u64) {
  spec fine_mask = u64(0xff_ffff_ffff)
  claim if start >> 40 == low >> 40 { (start & ~fine_mask) | (low & fine_mask) == low } by bits
}

proof fn a_close_vote_is_never_wrong(report: Report, copies: [[u8]], voters: Voters, part: Part) {
  require is_part_of(part, report)

  spec found = beacon.vote(beacon.count_votes(copies, voters), part)
  claim if doubtful_bits(copies, voters, pack(report), part.start(), part.end()) <= 5 {
    found is none or found == sent_in(part, report)
  }

  leads = beacon.count_votes(copies, voters)
  if doubtful_bits(copies, voters, pack(report), part.start(), part.end()) <= 5 {
    prove every frame: Frame {
      if beacon.follows(frame, leads, part) {
        part.read(frame) is none or part.read(frame) == sent_in(part, report)
      }
    } by {
      only_doubtful_bits_differ(copies, voters, frame, pack(report), part.start(), part.end())
      a_close_part_is_right_or_unsound(report, frame, part)
    }
  }
}

proof fn a_clear_vote_is_right(report: Report, copies: [[u8]], voters: Voters, part: Part) {
  require is_part_of(part, report)

  claim if is_clear_vote(copies, voters, pack(report), part.start(), part.end()) {
    beacon.vote(beacon.count_votes(copies, voters), part) == sent_in(part, report)
  }

  if is_clear_vote(copies, voters, pack(report), part.start(), part.end()) {
    a_close_vote_is_never_wrong(report, copies, voters, part)
    ties_are_doubtful(copies, voters, pack(report), part.start(), part.end())
    an_intact_part_is_read(report, pack(report), part)
  }
}

proof fn only_doubtful_bits_differ(
  copies: [[u8]],
  voters: Voters,
  frame: Frame,
  sent: Frame,
  start: Int,
  end: Int,
) {
  require 0 <= start <= end <= 128
  require every bit in start..end { support(copies, voters, frame, bit) >= 0 }
  decreases end - start

  claim distance(frame, sent, start, end) <= doubtful_bits(copies, voters, sent, start, end)

  if start < end {
    only_doubtful_bits_differ(copies, voters, frame, sent, start, end - 1)
  }
}

proof fn ties_are_doubtful(copies: [[u8]], voters: Voters, sent: Frame, start: Int, end: Int) {
  require 0 <= start <= end <= 128
  decreases end - start

  claim beacon.count_ties(beacon.count_votes(copies, voters), start, end)
    <= doubtful_bits(copies, voters, sent, start, end)

  if start < end { ties_are_doubtful(copies, voters, sent, start, end - 1) }
}

proof fn an_intact_part_is_read(report: Report, frame: Frame, part: Part) {
  require is_part_of(part, report)

  claim if beacon.agree(frame, pack(report), part.start(), part.end()) {
    part.read(frame) == sent_in(part, report)
  }

  if beacon.agree(frame, pack(report), part.start(), part.end()) {
    beacon.only_its_bits_are_read(part, frame, pack(report))
    a_report_has_one_coarse_part(report, pack(report), pack(without_offset(report)))
    joining_a_frame_to_its_own_coarse_part(without_offset(report), pack(report))
    prove unpack(pack(report)) == report
  }
}

// The bits that differ are a list of flips, and one to five of those always break a check.
proof fn a_close_part_is_right_or_unsound(report: Report, frame: Frame, part: Part) {
  require is_part_of(part, report)

  spec is_as_sent = beacon.agree(frame, pack(report), part.start(), part.end())
  claim if distance(frame, pack(report), part.start(), part.end()) <= 5 {
    part.read(frame) == if is_as_sent { sent_in(part, report) } else { none }
  }

  sent = pack(report)
  flips = differences(frame, sent, part.start(), part.end())
  differences_are_flips(frame, sent, part.start(), part.end())
  if flips.size == 0 {
    an_intact_part_is_read(report, frame, part)
  } else if flips.size <= 5 {
    flips_make_a_part_unsound(report, flips, part)
    beacon.only_its_bits_are_read(part, frame, with_flips(sent, flips))
  }
}

proof fn flips_make_a_part_unsound(report: Report, flips: [Bit], part: Part) {
  require is_part_of(part, report), is_descending(flips), 1 <= flips.size <= 5
  require part.start() <= flips[0] < part.end()

  claim part.read(with_flips(pack(report), flips)) is none

  flips_break_a_check(pack(report), flips)
  if part is :fine(coarse) {
    a_report_has_one_coarse_part(report, pack(report), pack(coarse))
    joining_a_frame_to_its_own_coarse_part(coarse, with_flips(pack(report), flips))
  }
}

proof fn differences_are_flips(frame: Frame, sent: Frame, start: Int, end: Int) {
  require 0 <= start <= end <= 128
  decreases end - start

  spec flips = differences(frame, sent, start, end)
  claim flips.size == distance(frame, sent, start, end)
  claim beacon.agree(with_flips(sent, flips), frame, start, end)
  claim beacon.agree(with_flips(sent, flips), sent, 0, start)

  if start < end {
    differences_are_flips(frame, sent, start + 1, end)
    distances_add_up(frame, sent, start, start + 1, end)
    a_flip_changes_one_bit(with_flips(sent, differences(frame, sent, start + 1, end)), start)
  }
}

proof fn a_flip_changes_one_bit(frame: Frame, bit: Int) {
  require 0 <= bit < 128

  claim every at in 0..128 {
    beacon.is_one(flipped(frame, bit), at) == (beacon.is_one(frame, at) != (at == bit))
  }
}

spec fn differences(a: Frame, b: Frame, start: Int, end: Int) -> [Bit] {
  require 0 <= start <= end <= 128
  decreases end - start

  claim is_descending(result) and every bit in result { start <= bit < end }
  claim (result.size == 0) == beacon.agree(a, b, start, end)

  if start == end { return [] }
  higher = differences(a, b, start + 1, end)
  if has_one(a, start) != has_one(b, start) { higher + [start] } else { higher }
}

spec fn is_part_of(part: Part, report: Report) -> Bool {
  part == :coarse or part == :fine(without_offset(report))
}

spec fn sent_in(part: Part, report: Report) -> Report {
  if part is :coarse { without_offset(report) } else { report }
}

proof fn a_single_copy_votes_for_itself(copies: [[u8]], voters: Voters, part: Part) {
  require copies.size == 1

  spec bytes = copies[0]
  spec found = beacon.vote(beacon.count_votes(copies, voters), part)
  spec has_part = voters.include(bytes) and 128 - 8 * bytes.size <= part.start()
  claim found is none or has_part and found == part.read(beacon.padded(bytes))

  leads = beacon.count_votes(copies, voters)
  prove every bit in 0..128 {
    leads[bit] == if voters.include(bytes) { beacon.ballot(bytes, bit) } else { 0 }
  } by {
    last_copy_adds_its_ballot(copies, voters, bit)
  }

  if has_part {
    prove every frame: Frame {
      if beacon.follows(frame, leads, part) { part.read(frame) == part.read(beacon.padded(bytes)) }
    } by {
      beacon.only_its_bits_are_read(part, frame, beacon.padded(bytes))
    }
  } else {
    a_run_of_ties_is_counted(leads, part.start(), part.end(), 8)
  }
}

proof fn a_run_of_ties_is_counted(leads: beacon.Leads, start: Int, end: Int, ties: Int) {
  require 0 <= start <= start + ties <= end <= 128,
    every bit in start..start + ties { leads[bit] == 0 }
  decreases ties

  claim beacon.count_ties(leads, start, end) >= ties

  if ties > 0 { a_run_of_ties_is_counted(leads, start + 1, end, ties - 1) }
}

proof fn dead_air_is_two_runs(frame: Frame, size: Int) {
  require 11 <= size <= 16

  spec bytes = frame.be_bytes()[..size]
  claim beacon.is_dead_air(bytes) == is_two_runs(frame, size)

  missing = 128 - 8 * size
  padding_leaves_what_arrived(frame, size)

  // Ones and then zeros are the inverse of zeros and then ones.
  carry_finds_zeros_then_ones(frame.bit_not().shr(missing))
  carry_finds_zeros_then_ones(frame.shr(missing))
}

proof fn padding_leaves_what_arrived(frame: Frame, size: Int) {
  require 11 <= size <= 16

  spec missing = 128 - 8 * size
  spec padded = beacon.padded(frame.be_bytes()[..size])
  claim padded.shr(missing) == frame.shr(missing)
  claim padded.bit_not().shr(missing) == frame.bit_not().shr(missing)
}

proof fn carry_finds_zeros_then_ones(word: U128) {
  claim beacon.is_zeros_then_ones(word) == ends_in_its_ones(word)

  prove if beacon.is_zeros_then_ones(word) {
    word == u128.max_value.shr(word.leading_zeros())
  } by bits

  prove every zeros in 0..129 { beacon.is_zeros_then_ones(u128.max_value.shr(zeros)) } by bits
}

proof fn dead_air_fails_the_coarse_check(frame: Frame, size: Int) {
  require 11 <= size <= 16

  claim if is_two_runs(frame, size) { not beacon.passes_coarse_check(frame) }

  missing = 128 - 8 * size
  prove same_coarse_part(frame, frame.shr(missing).shl(missing))
  prove same_coarse_part(frame, frame.bit_not().shr(missing).shl(missing).bit_not())

  prove every zeros in 0..129 {
    not beacon.passes_coarse_check(u128.max_value.shr(zeros).shl(missing))
      and not beacon.passes_coarse_check(u128.max_value.shr(zeros).shl(missing).bit_not())
  } by {
    cut_runs_fail_the_coarse_check(zeros, missing)
  }
}

proof fn cut_runs_fail_the_coarse_check(zeros: Int, missing: Int) {
  require 0 <= zeros <= 128, 0 <= missing <= 40

  claim not beacon.passes_coarse_check(u128.max_value.shr(zeros).shl(missing)) by bits
  claim not beacon.passes_coarse_check(u128.max_value.shr(zeros).shl(missing).bit_not()) by bits
}

proof fn the_fine_part_skips(copies: [[u8]], fewer: [[u8]], at: Int, coarse: Report) {
  require 0 <= at < copies.size, fewer == copies[..at] + copies[at + 1..]
  require not Voters.not_far_from(coarse).include(copies[at])

  claim beacon.latest_joined_spec(copies, coarse) == beacon.latest_joined_spec(fewer, coarse)
  claim beacon.vote_on_fine_part(copies, coarse) == beacon.vote_on_fine_part(fewer, coarse)

  latest_joined_skips(copies[..at], copies[at], copies[at + 1..], coarse)
  votes_skip(copies, fewer, at, :not_far_from(coarse))
}

proof fn votes_skip(copies: [[u8]], fewer: [[u8]], at: Int, voters: Voters) {
  require 0 <= at < copies.size, fewer == copies[..at] + copies[at + 1..]
  require not voters.include(copies[at])

  claim beacon.count_votes(copies, voters) == beacon.count_votes(fewer, voters)

  prove every bit in 0..128 {
    beacon.lead(copies, voters, bit) == beacon.lead(fewer, voters, bit)
  } by {
    lead_skips(copies[..at], copies[at], copies[at + 1..], voters, bit)
  }
}

proof fn lead_skips(before: [[u8]], aside: [u8], after: [[u8]], voters: Voters, bit: Int) {
  require not voters.include(aside)

  claim beacon.lead(before + [aside] + after, voters, bit)
    == beacon.lead(before + after, voters, bit)

  leads_add_up(before + [aside], after, voters, bit)
  leads_add_up(before, [aside], voters, bit)
  leads_add_up(before, after, voters, bit)
  prove beacon.lead([aside], voters, bit) == 0
}

proof fn leads_add_up(a: [[u8]], b: [[u8]], voters: Voters, bit: Int) {
  claim beacon.lead(a + b, voters, bit) == beacon.lead(a, voters, bit) + beacon.lead(b, voters, bit)
}

proof fn set_aside_gives_nothing(bytes: [u8]) {
  require beacon.is_set_aside(bytes)

  claim beacon.coarse_alone(bytes) is none and beacon.whole_alone(bytes) is none
  claim every coarse: Report { beacon.joined_with(coarse, bytes) is none }
}

proof fn latest_joined_skips(before: [[u8]], aside: [u8], after: [[u8]], coarse: Report) {
  require beacon.joined_with(coarse, aside) is none

  claim beacon.latest_joined_spec(before + [aside] + after, coarse)
    == beacon.latest_joined_spec(before + after, coarse)

  if after.size > 0 {
    latest_joined_skips(before, aside, after[..after.size - 1], coarse)
  }
}
