// What README.md says is proved of reading copies together, in that page's order, and then the
// definitions that those rules use. The few that the code's own claims use too, such as `lead` and
// `coarse_bits`, are in copies/definitions.stet.

part of proved

// Lightly damaged copies.

// A part needs a vote only if it arrived intact in no copy, and only then are its doubtful bits
// limited.
pub proof fn lightly_damaged_copies_never_mislead(
  vessel: u32,
  emergency: Emergency,
  position: Position,
  copies: [[u8]],
) {
  spec report = Report.at(vessel, emergency, position)
  spec sent = pack(report)

  require every bytes in copies { is_light_copy(bytes, sent) }
  require has_intact_part(copies, sent, coarse_bits)
    or doubtful_bits(copies, :all, sent, coarse_bits) <= 5
  require has_intact_part(copies, sent, fine_bits)
    or doubtful_bits(copies, :all, sent, fine_bits) <= 5

  claim if best_reading_of_copies(copies) is some(heard) {
    heard.vessel == vessel
      and heard.emergency == emergency
      and heard.area().south <= position.latitude <= heard.area().north
      and heard.area().west <= position.longitude <= heard.area().east
  }

  light_copies_give_what_was_sent(report, copies)
}

// The coarse report is right however the vote on the fine part goes.
pub proof fn light_copies_give_what_was_sent(report: Report, copies: [[u8]]) {
  spec sent = pack(report)

  require every bytes in copies { is_light_copy(bytes, sent) }
  require has_intact_part(copies, sent, coarse_bits)
    or doubtful_bits(copies, :all, sent, coarse_bits) <= 5

  claim not (beacon.unpack_copies(copies) fails Loss.different_calls)
  claim if best_reading_of_copies(copies) is some(heard) {
    without_offset(heard) == without_offset(report)
  }

  claim if has_intact_part(copies, sent, fine_bits)
      or doubtful_bits(copies, :all, sent, fine_bits) <= 5 {
    if beacon.unpack_copies(copies) returns reading { reading.report == report }
  }

  claim if beacon.unpack_copies(copies) fails loss { loss.coarse_report()?.offset is none }

  sound_parts_are_what_was_sent(report, copies)
  light_coarse_parts_are_read_right(report, copies)
  light_copies_all_vote_on_the_fine_part(report, copies)
  a_vote_with_few_doubts_is_never_wrong(report, copies, :all, :fine(without_offset(report)))
}

pub proof fn light_copies_are_read_if_their_votes_are_clear(report: Report, copies: [[u8]]) {
  spec sent = pack(report)

  require every bytes in copies { is_light_copy(bytes, sent) }
  require has_intact_part(copies, sent, coarse_bits)
    or is_clear_vote(copies, :all, sent, coarse_bits)
  require has_intact_part(copies, sent, fine_bits) or is_clear_vote(copies, :all, sent, fine_bits)
  require any bytes in copies { has_fine_part_within(4, bytes, sent) }

  claim beacon.unpack_copies(copies).report == report

  sound_parts_are_what_was_sent(report, copies)
  light_copies_all_vote_on_the_fine_part(report, copies)
  a_clear_vote_is_right(report, copies, :all, :coarse)
  a_clear_vote_is_right(report, copies, :all, :fine(without_offset(report)))
  light_copies_can_vouch(report, copies)
}

// Votes. `vote` itself claims that it finds nothing if there are more than five ties.

// This holds however badly each copy is damaged.
pub proof fn a_clear_vote_finds_the_part_that_was_sent(report: Report, copies: [[u8]]) {
  spec sent = pack(report)
  spec coarse = without_offset(report)
  spec first = beacon.count_votes(copies, :all)
  claim if is_clear_vote(copies, :all, sent, coarse_bits) {
    beacon.vote_on_coarse_part(copies) == coarse
  }

  claim if beacon.vote(first, :coarse) is none
      and is_clear_vote(copies, :not_outvoted_in(first), sent, coarse_bits) {
    beacon.vote_on_coarse_part(copies) == coarse
  }

  claim if is_clear_vote(copies, :not_far_from(coarse), sent, fine_bits) {
    beacon.vote_on_fine_part(copies, coarse)
      == if any bytes in copies { vouches_for_spec(bytes, report) } { report } else { none }
  }

  a_clear_vote_is_right(report, copies, :all, :coarse)
  a_clear_vote_is_right(report, copies, :not_outvoted_in(first), :coarse)
  a_clear_vote_is_right(report, copies, :not_far_from(coarse), :fine(coarse))
  step_3_matches_its_specs(copies, report)
}

// A drifting boat.

// If the boat's emergency changed, this supposes that the vessel and the cell are read right.
pub proof fn a_drifting_boat_only_gets_a_square_that_it_sent(
  boat: Report,
  sent: [Report],
  copies: [[u8]],
) {
  require are_drifting_copies(boat, sent, copies)

  claim if beacon.unpack_copies(copies) returns reading
      and is_same_boat_and_cell(reading.report, boat) {
    sent.has(reading.report)
  }

  claim if every report in sent { report.emergency == boat.emergency } {
    if best_reading_of_copies(copies) is some(heard) {
      without_offset(heard) == without_offset(boat)
    }
  }

  one_flip_each_gives_a_square_that_was_sent(boat, sent, copies)
  if every report in sent { report.emergency == boat.emergency } {
    one_flip_each_gives_the_coarse_part(boat, copies)
  }
}

// Where a square comes from.

// It's from a close copy that has that fine part, or from a vote that a copy vouches for. So a far
// copy can't supply it.
pub proof fn a_square_comes_from_a_copy(copies: [[u8]]) {
  claim if beacon.unpack_copies(copies) returns reading {
    any bytes in copies {
      carries(bytes, reading.report)
        or reading.how == :voted and vouches_for_spec(bytes, reading.report)
    }
  }

  a_reading_has_the_settled_coarse_part(copies)
  if beacon.unpack_copies(copies) returns reading {
    step_3_matches_its_specs(copies, reading.report)
  }
}

// A far copy still votes on the coarse part, so this supposes that it didn't sway that vote.
pub proof fn a_far_copy_has_no_say_in_the_square(copies: [[u8]], fewer: [[u8]], at: Int) {
  require 0 <= at < copies.size, fewer == copies[..at] + copies[at + 1..]

  claim if best_reading_of_copies(copies) is some(heard)
      and is_far(copies[at], heard)
      and best_reading_of_copies(fewer) is some(other)
      and without_offset(other) == without_offset(heard) {
    other == heard
      and (beacon.unpack_copies(copies) succeeds) == (beacon.unpack_copies(fewer) succeeds)
  }

  a_reading_has_the_settled_coarse_part(copies)
  a_reading_has_the_settled_coarse_part(fewer)
  if best_reading_of_copies(copies) is some(heard) and is_far(copies[at], heard) {
    a_far_copy_is_no_voter(copies[at], heard)
    the_fine_part_skips(copies, fewer, at, without_offset(heard))
  }
}

// The square that's read is never older than one that a close copy has intact.
pub proof fn an_old_square_never_beats_a_newer_one(copies: [[u8]], at: Int, newer: Report) {
  require 0 <= at < copies.size, carries(copies[at], newer)

  claim if best_reading_of_copies(copies) is some(heard)
      and without_offset(heard) == without_offset(newer) {
    beacon.unpack_copies(copies) succeeds
      and any later in at..copies.size { carries(copies[later], heard) }
  }

  a_reading_has_the_settled_coarse_part(copies)
  joining_is_carrying(copies[at], newer)
  latest_joined_is_no_older(copies, at, without_offset(newer))
  if best_reading_of_copies(copies) is some(heard) { step_3_matches_its_specs(copies, heard) }
}

// Different calls.

// Each copy's coarse part is what `unpack_bytes` gives for it alone.
pub proof fn only_differing_coarse_parts_are_different_calls(copies: [[u8]]) {
  claim (beacon.unpack_copies(copies) fails Loss.different_calls) == any a in copies {
    any b in copies {
      best_reading_of_bytes(a) is some(first)
        and best_reading_of_bytes(b) is some(second)
        and without_offset(first) != without_offset(second)
    }
  }
}

// Reading together and alone.

pub proof fn reading_together_keeps_what_one_copy_gives(copies: [[u8]], at: Int) {
  require 0 <= at < copies.size, not (beacon.unpack_copies(copies) fails Loss.different_calls)

  claim if best_reading_of_bytes(copies[at]) is some(alone) {
    best_reading_of_copies(copies) is some(heard) and without_offset(heard) == without_offset(alone)
  }

  claim if beacon.unpack_bytes(copies[at]) succeeds { beacon.unpack_copies(copies) succeeds }

  coarse_alone_drops_the_offset(copies[at])
  a_reading_has_the_settled_coarse_part(copies)
  a_sound_coarse_part_joins_its_own_fine_part(copies[at])
}

pub proof fn a_single_copy_gives_what_it_gives_alone(copies: [[u8]]) {
  require copies.size == 1

  claim best_reading_of_copies(copies) == best_reading_of_bytes(copies[0])
  claim (beacon.unpack_copies(copies) succeeds) == (beacon.unpack_bytes(copies[0]) succeeds)

  votes_add_nothing_to_a_single_copy(copies)
  a_sound_coarse_part_joins_its_own_fine_part(copies[0])
}

pub proof fn a_reading_is_whole_if_a_copy_gives_it_alone(copies: [[u8]]) {
  claim if beacon.unpack_copies(copies) returns reading {
    (reading.how == :whole) == any bytes in copies {
      beacon.unpack_bytes(bytes) returns alone and alone == reading.report
    }
  }

  sound_copies_give_both_parts(copies)
}

// Copies that are set aside.

// Any 16 bytes or fewer are the start of some frame.
pub proof fn just_refused_copies_and_dead_air_are_set_aside(frame: Frame, size: Int) {
  require 0 <= size <= 16

  spec bytes = frame.be_bytes()[..size]
  spec is_refused = first_damage(frame, size) is some(:wrong_size | :reserved_bits | :cell_range)
  claim beacon.is_set_aside(bytes) == (is_refused or is_two_runs(frame, size))

  bytes_fail_their_first_bad_check(frame, size)
  fields_are_at_their_bits(frame)
  if size >= 11 {
    dead_air_is_two_runs(frame, size)
    dead_air_fails_the_coarse_check(frame, size)
  }
}

pub proof fn a_copy_that_is_set_aside_changes_nothing(copies: [[u8]], fewer: [[u8]], at: Int) {
  require 0 <= at < copies.size, fewer == copies[..at] + copies[at + 1..]
  require beacon.is_set_aside(copies[at])

  claim if beacon.unpack_copies(fewer) returns reading { beacon.unpack_copies(copies) == reading }
  claim if beacon.unpack_copies(fewer) fails loss { beacon.unpack_copies(copies) fails loss }

  the_coarse_part_skips(copies, fewer, at)
  if settled_coarse_part(fewer) is some(coarse) { the_fine_part_skips(copies, fewer, at, coarse) }
  set_aside_gives_nothing(copies[at])
}

// Close copies.

pub proof fn close_copies_are_within_five_bits(bytes: [u8], report: Report) {
  claim beacon.is_close(bytes, report)
    == (not beacon.is_set_aside(bytes) and has_coarse_flips_up_to(5, bytes, pack(report)))

  if not beacon.is_set_aside(bytes) { distance_from_counts_bits(report, bytes) }
}

// So README.md's `hear` gets past `different_calls`.
pub proof fn close_copies_are_of_one_call(report: Report, copies: [[u8]]) {
  require every bytes in copies { bytes.size <= 16 and beacon.is_close(bytes, report) }

  claim not (beacon.unpack_copies(copies) fails Loss.different_calls)

  close_copies_have_light_coarse_parts(report, copies)
  sound_coarse_parts_are_what_was_sent(report, copies)
}

// The definitions that those rules use. First, of a reading.

// All that a receiver can get from `unpack_copies`, which may be just a failure's coarse report.
fn best_reading_of_copies(copies: [[u8]]) -> Report? {
  reading = beacon.unpack_copies(copies) catch loss { return loss.coarse_report() }
  reading.report
}

spec fn without_offset(report: Report) -> Report { Report { ..report, offset: none } }

spec fn is_same_boat_and_cell(a: Report, b: Report) -> Bool {
  a.vessel == b.vessel and a.cell == b.cell
}

// Definitions of how damaged a copy is.

// How many of the bits in `span` differ between two frames.
spec fn distance(a: Frame, b: Frame, span: Span) -> Int {
  range_list(span.start, span.end).count(bit => has_one(a, bit) != has_one(b, bit))
}

spec fn has_one(frame: Frame, bit: Int) -> Bool { 0 <= bit < 128 and beacon.is_one(frame, bit) }

spec fn bits_that_arrived(bytes: [u8]) -> Span {
  require bytes.size <= 16

  Span { start: 128 - 8 * bytes.size, end: 128 }
}

// "Light" damage is five flipped bits or fewer, here and in the lemmas.
spec fn is_light_copy(bytes: [u8], sent: Frame) -> Bool { has_flips_up_to(5, bytes, sent) }

// This counts the bits that arrived. It doesn't matter what a copy of the wrong size holds.
spec fn has_flips_up_to(limit: Int, bytes: [u8], sent: Frame) -> Bool {
  if 11 <= bytes.size <= 16 {
    distance(beacon.padded(bytes), sent, bits_that_arrived(bytes)) <= limit
  } else {
    true
  }
}

spec fn has_coarse_flips_up_to(limit: Int, bytes: [u8], sent: Frame) -> Bool {
  if 11 <= bytes.size <= 16 {
    distance(beacon.padded(bytes), sent, coarse_bits) <= limit
  } else {
    true
  }
}

spec fn has_fine_part_within(limit: Int, bytes: [u8], sent: Frame) -> Bool {
  bytes.size == 16
    and not beacon.is_set_aside(bytes)
    and distance(beacon.padded(bytes), sent, fine_bits) <= limit
}

// Whether one boat sent all of `sent` from one cell, and each copy is at most a flip from one of
// those.
spec fn are_drifting_copies(boat: Report, sent: [Report], copies: [[u8]]) -> Bool {
  (every report in sent { is_same_boat_and_cell(report, boat) }) and every bytes in copies {
    any report in sent { has_flips_up_to(1, bytes, pack(report)) }
  }
}

// Whether a copy isn't set aside, and has all of the bits in `span` as they were sent.
spec fn is_intact(bytes: [u8], sent: Frame, span: Span) -> Bool {
  not beacon.is_set_aside(beacon.bounded(bytes))
    and 128 - 8 * bytes.size <= span.start
    and beacon.agree(beacon.padded(bytes), sent, span)
}

spec fn has_intact_part(copies: [[u8]], sent: Frame, span: Span) -> Bool {
  any bytes in copies { is_intact(bytes, sent, span) }
}

// Whether the first `size` bytes are zeros and then ones, or ones and then zeros.
spec fn is_two_runs(frame: Frame, size: Int) -> Bool {
  missing = 128 - 8 * size
  ends_in_its_ones(frame.shr(missing)) or ends_in_its_ones(frame.bit_not().shr(missing))
}

spec fn ends_in_its_ones(word: U128) -> Bool {
  any zeros in 0..129 { word == u128.max_value.shr(zeros) }
}

// Definitions of what a copy may do in step 3.

// Whether a copy is close to a report, and has its fine part intact.
spec fn carries(bytes: [u8], report: Report) -> Bool {
  is_intact(bytes, pack(report), fine_bits)
    and distance(beacon.padded(bytes), pack(report), coarse_bits) <= 5
}

spec fn is_far(bytes: [u8], report: Report) -> Bool {
  11 <= bytes.size <= 16 and distance(beacon.padded(bytes), pack(report), coarse_bits) > 20
}

// Whether a copy vouches for this report's fine part, so that a vote for it counts.
spec fn vouches_for_spec(bytes: [u8], report: Report) -> Bool {
  has_fine_part_within(4, bytes, pack(report))
    and not is_far(bytes, report)
    and not has_another_emergency_spec(bytes, report)
}

spec fn has_another_emergency_spec(bytes: [u8], report: Report) -> Bool {
  any emergency: Emergency {
    emergency != report.emergency
      and has_coarse_flips_up_to(1, bytes, pack(Report { ..report, emergency, offset: none }))
  }
}

// Definitions of how a vote went.

// How many more copies have a bit right than wrong. It's 0 for a tie.
spec fn support(copies: [[u8]], voters: Voters, sent: Frame, bit: Int) -> Int {
  if has_one(sent, bit) {
    beacon.lead(copies, voters, bit)
  } else {
    -beacon.lead(copies, voters, bit)
  }
}

// How many bits of a vote are tied or wrong.
spec fn doubtful_bits(copies: [[u8]], voters: Voters, sent: Frame, span: Span) -> Int {
  range_list(span.start, span.end).count(bit => support(copies, voters, sent, bit) <= 0)
}

// Whether a vote has no wrong bit, and at most five ties.
spec fn is_clear_vote(copies: [[u8]], voters: Voters, sent: Frame, span: Span) -> Bool {
  (every bit in span.start..span.end { support(copies, voters, sent, bit) >= 0 })
    and doubtful_bits(copies, voters, sent, span) <= 5
}
