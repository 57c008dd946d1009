// Lemmas that say what steps 2 and 3 give, in the terms that the rules use.

part of proved

fn settled_coarse_part(copies: [[u8]]) -> Report? {
  arrived = beacon.sound_coarse_part(copies) catch _ { return none }
  arrived else beacon.vote_on_coarse_part(copies)
}

proof fn a_reading_has_the_settled_coarse_part(copies: [[u8]]) {
  claim if best_reading_of_copies(copies) is some(heard) {
    settled_coarse_part(copies) == without_offset(heard)
  } else {
    settled_coarse_part(copies) is none
  }

  prove settled_coarse_part(copies)?.offset is none
}

proof fn coarse_alone_drops_the_offset(bytes: [u8]) {
  claim beacon.coarse_alone(bytes)
    == best_reading_of_bytes(bytes).map(alone => without_offset(alone))
}

proof fn sound_copies_give_both_parts(copies: [[u8]]) {
  claim every bytes in copies {
    if beacon.whole_alone(bytes) is some(report) {
      beacon.coarse_alone(bytes) == without_offset(report)
        and beacon.joined_with(without_offset(report), bytes) == report
    }
  } by {
    a_sound_coarse_part_joins_its_own_fine_part(bytes)
  }
}

proof fn a_sound_coarse_part_joins_its_own_fine_part(bytes: [u8]) {
  claim if beacon.coarse_alone(bytes) is some(coarse) {
    beacon.joined_with(coarse, bytes) == beacon.whole_alone(bytes)
  }

  if beacon.coarse_alone(bytes) is some(coarse) {
    a_copy_is_read_by_its_parts(bytes)
    a_report_has_one_coarse_part(coarse, beacon.padded(bytes), pack(coarse))
    the_same_coarse_part_is_at_no_distance(beacon.padded(bytes), pack(coarse))
  }
}

proof fn joining_is_carrying(bytes: [u8], report: Report) {
  claim (beacon.joined_with(without_offset(report), bytes) == report) == carries(bytes, report)

  if bytes.size == 16 {
    (frame, coarse) = (beacon.padded(bytes), without_offset(report))
    distance_from_counts_bits(coarse, bytes)
    coarse_distance_ignores_the_offset(frame, report, coarse)
    an_intact_part_is_read(report, frame, :fine(coarse))
    a_report_has_one_fine_part(report, frame)
  }
}

proof fn latest_joined_is_no_older(copies: [[u8]], at: Int, coarse: Report) {
  require 0 <= at < copies.size

  claim if beacon.joined_with(coarse, copies[at]) is not none {
    any later in at..copies.size {
      beacon.joined_with(coarse, copies[later]) == beacon.latest_joined_spec(copies, coarse)
    }
  }

  if at < copies.size - 1 {
    latest_joined_is_no_older(copies[..copies.size - 1], at, coarse)
  }
}

proof fn vouching_matches_its_spec(bytes: [u8], report: Report) {
  claim beacon.vouches_for(bytes, without_offset(report), report) == vouches_for_spec(bytes, report)

  if bytes.size == 16 {
    coarse = without_offset(report)
    distance_from_counts_bits(coarse, bytes)
    coarse_distance_ignores_the_offset(beacon.padded(bytes), report, coarse)
    ones_count_differences(beacon.padded(bytes), pack(report), fine_bits)
    other_emergencies_are_found(bytes, report)
  }
}

proof fn step_3_matches_its_specs(copies: [[u8]], report: Report) {
  spec coarse = without_offset(report)
  claim every bytes in copies {
    (beacon.joined_with(coarse, bytes) == report) == carries(bytes, report)
      and beacon.vouches_for(bytes, coarse, report) == vouches_for_spec(bytes, report)
  } by {
    joining_is_carrying(bytes, report)
    vouching_matches_its_spec(bytes, report)
  }
}
