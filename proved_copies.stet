// The rules in NOTES.md about reading copies together, for every list of copies.

part of proved

// Any 16 bytes or fewer are the start of some frame.
pub proof fn just_refused_copies_and_dead_air_are_set_aside(frame: Frame, size: Int) {
  require 0 <= size <= 16

  spec bytes = frame.be_bytes()[..size]
  spec is_refused = first_damage(frame, size) is some(:wrong_size | :reserved_bits | :cell_range)
  claim beacon.is_set_aside(bytes) == (is_refused or is_two_runs(frame, size))

  bytes_fail_their_first_bad_check(frame, size)
  fields_are_at_their_bits(frame)
  if size >= 11 {
    dead_air_is_two_runs(frame, size)
    dead_air_fails_the_coarse_check(frame, size)
  }
}

pub proof fn a_copy_that_is_set_aside_changes_nothing(copies: [[u8]], fewer: [[u8]], at: Int) {
  require 0 <= at < copies.size, fewer == copies[..at] + copies[at + 1..]
  require beacon.is_set_aside(copies[at])

  claim if beacon.unpack_copies(fewer) returns reading { beacon.unpack_copies(copies) == reading }
  claim if beacon.unpack_copies(fewer) fails loss { beacon.unpack_copies(copies) fails loss }

  (before, aside, after) = (copies[..at], copies[at], copies[at + 1..])
  prove copies == before + [aside] + after
  set_aside_gives_nothing(aside)
  prove every bytes in fewer { copies.has(bytes) }
  prove every bytes in copies { bytes == aside or fewer.has(bytes) }
  prove beacon.has_different_calls(copies) == beacon.has_different_calls(fewer)
  prove if beacon.sound_coarse_part(fewer) returns coarse {
    beacon.sound_coarse_part(copies) == coarse
  }

  prove every bit in 0..128 { beacon.lead(copies, bit) == beacon.lead(fewer, bit) } by {
    lead_skips(before, aside, after, bit)
  }

  prove beacon.count_votes(copies) == beacon.count_votes(fewer)
  last_whole_skips(before, aside, after)
  prove every coarse: Report {
    beacon.last_joined(copies, coarse) == beacon.last_joined(fewer, coarse)
  } by {
    last_joined_skips(before, aside, after, coarse)
  }
}

pub proof fn reading_together_keeps_what_one_copy_gives(copies: [[u8]], at: Int) {
  require 0 <= at < copies.size, not (beacon.unpack_copies(copies) fails Loss.different_calls)

  claim if best_reading_of(copies[at]) is some(alone) {
    best_reading_together(copies) is some(heard) and without_offset(heard) == without_offset(alone)
  }

  claim if beacon.unpack_bytes(copies[at]) succeeds { beacon.unpack_copies(copies).how == :whole }

  prove beacon.gives_coarse(copies[at])
    == best_reading_of(copies[at]).map(alone => without_offset(alone))
  prove every bytes in copies {
    if beacon.gives_whole(bytes) is some(report) {
      beacon.gives_coarse(bytes) == without_offset(report)
    }
  }
}

// The coarse reports are read with today's call, `unpack_bytes`.
pub proof fn only_differing_coarse_parts_are_different_calls(copies: [[u8]]) {
  claim (beacon.unpack_copies(copies) fails Loss.different_calls) == any a in copies {
    any b in copies {
      best_reading_of(a) is some(first)
        and best_reading_of(b) is some(second)
        and without_offset(first) != without_offset(second)
    }
  }
}

// Whether the first `size` bytes are zeros and then ones, or ones and then zeros.
spec fn is_two_runs(frame: Frame, size: Int) -> Bool {
  missing = 128 - 8 * size
  ends_in_its_ones(frame.shr(missing)) or ends_in_its_ones(frame.bit_not().shr(missing))
}

spec fn ends_in_its_ones(word: U128) -> Bool {
  any zeros in 0..129 { word == u128.max_value.shr(zeros) }
}

fn best_reading_together(copies: [[u8]]) -> Report? {
  reading = beacon.unpack_copies(copies) catch loss { return loss.coarse_report() }
  reading.report
}

spec fn without_offset(report: Report) -> Report { Report { ..report, offset: none } }

// The rest of this file is lemmas for the rules above.

proof fn dead_air_is_two_runs(frame: Frame, size: Int) {
  require 11 <= size <= 16

  spec bytes = frame.be_bytes()[..size]
  claim beacon.is_dead_air(bytes) == is_two_runs(frame, size)

  missing = 128 - 8 * size
  padding_leaves_what_arrived(frame, size)
  carry_finds_zeros_then_ones(frame.shr(missing))
  carry_finds_zeros_then_ones(frame.bit_not().shr(missing))
}

proof fn padding_leaves_what_arrived(frame: Frame, size: Int) {
  require 11 <= size <= 16

  spec missing = 128 - 8 * size
  spec padded = beacon.padded(frame.be_bytes()[..size])
  claim padded.shr(missing) == frame.shr(missing) by { cases size }
  claim padded.bit_not().shr(missing) == frame.bit_not().shr(missing) by { cases size }
}

proof fn carry_finds_zeros_then_ones(word: U128) {
  claim beacon.is_zeros_then_ones(word) == ends_in_its_ones(word)

  prove if beacon.is_zeros_then_ones(word) {
    word == u128.max_value.shr(word.leading_zeros())
  } by bits

  prove every zeros in 0..129 { beacon.is_zeros_then_ones(u128.max_value.shr(zeros)) } by bits
}

proof fn dead_air_fails_the_coarse_check(frame: Frame, size: Int) {
  require 11 <= size <= 16

  claim if is_two_runs(frame, size) { not beacon.passes_coarse_check(frame) }

  missing = 128 - 8 * size
  prove same_coarse_part(frame, frame.shr(missing).shl(missing)) by { cases size }
  prove same_coarse_part(frame, frame.bit_not().shr(missing).shl(missing).bit_not()) by {
    cases size
  }

  prove every zeros in 0..129 {
    not beacon.passes_coarse_check(u128.max_value.shr(zeros).shl(missing))
      and not beacon.passes_coarse_check(u128.max_value.shr(zeros).shl(missing).bit_not())
  } by {
    cut_runs_fail_the_coarse_check(zeros, missing)
  }
}

proof fn cut_runs_fail_the_coarse_check(zeros: Int, missing: Int) {
  require 0 <= zeros <= 128, 0 <= missing <= 40

  claim not beacon.passes_coarse_check(u128.max_value.shr(zeros).shl(missing)) by bits
  claim not beacon.passes_coarse_check(u128.max_value.shr(zeros).shl(missing).bit_not()) by bits
}

proof fn lead_skips(before: [[u8]], aside: [u8], after: [[u8]], bit: Int) {
  require not beacon.takes_part(aside)

  claim beacon.lead(before + [aside] + after, bit) == beacon.lead(before + after, bit)

  leads_add_up(before + [aside], after, bit)
  leads_add_up(before, [aside], bit)
  leads_add_up(before, after, bit)
  prove beacon.lead([aside], bit) == 0
}

proof fn leads_add_up(a: [[u8]], b: [[u8]], bit: Int) {
  claim beacon.lead(a + b, bit) == beacon.lead(a, bit) + beacon.lead(b, bit)
}

proof fn set_aside_gives_nothing(bytes: [u8]) {
  require not beacon.takes_part(bytes)

  claim beacon.gives_coarse(bytes) is none and beacon.gives_whole(bytes) is none
  claim every coarse: Report { beacon.gives_joined(coarse, bytes) is none }
}

proof fn last_whole_skips(before: [[u8]], aside: [u8], after: [[u8]]) {
  require beacon.gives_whole(aside) is none

  claim beacon.last_whole(before + [aside] + after) == beacon.last_whole(before + after)

  if after.size > 0 { last_whole_skips(before, aside, after[..after.size - 1]) }
}

proof fn last_joined_skips(before: [[u8]], aside: [u8], after: [[u8]], coarse: Report) {
  require beacon.gives_joined(coarse, aside) is none

  claim beacon.last_joined(before + [aside] + after, coarse)
    == beacon.last_joined(before + after, coarse)

  if after.size > 0 {
    last_joined_skips(before, aside, after[..after.size - 1], coarse)
  }
}
