// Lemmas about copies of one frame that have at most five flipped bits each.

part of proved

proof fn sound_parts_are_what_was_sent(report: Report, copies: [[u8]]) {
  spec sent = pack(report)
  spec coarse = without_offset(report)

  require every bytes in copies { is_light_copy(bytes, sent) }

  spec has_coarse = has_intact_part(copies, sent, coarse_bits)
  spec has_fine = has_intact_part(copies, sent, fine_bits)
  claim beacon.sound_coarse_part(copies) == if has_coarse { coarse } else { none }
  claim beacon.latest_joined_spec(copies, coarse) == if has_fine { report } else { none }

  prove every bytes in copies { gives_what_was_sent(bytes, report) } by {
    a_light_copy_gives_what_was_sent(bytes, report)
  }
}

// Each part that arrived intact is read, and no other part is.
spec fn gives_what_was_sent(bytes: [u8], report: Report) -> Bool {
  coarse = without_offset(report)
  has_coarse = is_intact(bytes, pack(report), coarse_bits)
  has_fine = is_intact(bytes, pack(report), fine_bits)
  beacon.coarse_alone(beacon.bounded(bytes)) == (if has_coarse { coarse } else { none })
    and beacon.joined_with(coarse, beacon.bounded(bytes)) == (if has_fine { report } else { none })
}

proof fn a_light_copy_gives_what_was_sent(bytes: [u8], report: Report) {
  require is_light_copy(bytes, pack(report))

  claim gives_what_was_sent(bytes, report)

  if not beacon.is_set_aside(bytes) {
    frame = beacon.padded(bytes)
    coarse = without_offset(report)
    a_copy_is_read_by_its_parts(bytes)
    distances_add_up(frame, pack(report), bits_that_arrived(bytes), coarse_bits.start)
    coarse_flips_are_flips(5, bytes, report, coarse)
    distance_from_counts_bits(coarse, bytes)
    a_light_part_is_right_or_unsound(report, frame, :coarse)
    a_light_part_is_right_or_unsound(report, frame, :fine(coarse))
  }
}

proof fn sound_coarse_parts_are_what_was_sent(report: Report, copies: [[u8]]) {
  spec sent = pack(report)
  spec coarse = without_offset(report)

  require every bytes in copies { has_coarse_flips_up_to(5, bytes, sent) }

  claim beacon.sound_coarse_part(copies)
    == if has_intact_part(copies, sent, coarse_bits) { coarse } else { none }

  prove every bytes in copies {
    beacon.coarse_alone(bytes) == if is_intact(bytes, sent, coarse_bits) { coarse } else { none }
  } by {
    a_light_coarse_part_is_right_or_unsound(bytes, report)
  }
}

proof fn a_light_coarse_part_is_right_or_unsound(bytes: [u8], report: Report) {
  require has_coarse_flips_up_to(5, bytes, pack(report))

  claim beacon.coarse_alone(bytes)
    == if is_intact(bytes, pack(report), coarse_bits) { without_offset(report) } else { none }

  if not beacon.is_set_aside(bytes) {
    a_copy_is_read_by_its_parts(bytes)
    a_light_part_is_right_or_unsound(report, beacon.padded(bytes), :coarse)
  }
}

// A light copy is outvoted on ten bits at most, so a second vote is the same as the first.
proof fn light_coarse_parts_are_read_right(report: Report, copies: [[u8]]) {
  spec sent = pack(report)

  require every bytes in copies { has_coarse_flips_up_to(5, bytes, sent) }
  require has_intact_part(copies, sent, coarse_bits)
    or doubtful_bits(copies, :all, sent, coarse_bits) <= 5

  claim settled_coarse_part(copies) is none or settled_coarse_part(copies) == without_offset(report)

  sound_coarse_parts_are_what_was_sent(report, copies)
  if doubtful_bits(copies, :all, sent, coarse_bits) <= 5 {
    second = Voters.not_outvoted_in(beacon.count_votes(copies, :all))
    prove every bytes in copies { second.include(bytes) != beacon.is_set_aside(bytes) } by {
      if not beacon.is_set_aside(bytes) {
        only_flipped_or_doubtful_bits_are_outvoted(copies, beacon.padded(bytes), sent, coarse_bits)
      }
    }

    the_same_voters_give_the_same_leads(copies, second)
    a_vote_with_few_doubts_is_never_wrong(report, copies, :all, :coarse)
  }
}

proof fn light_copies_all_vote_on_the_fine_part(report: Report, copies: [[u8]]) {
  require every bytes in copies { is_light_copy(bytes, pack(report)) }

  spec voters = Voters.not_far_from(without_offset(report))
  claim beacon.count_votes(copies, voters) == beacon.count_votes(copies, :all)

  prove every bytes in copies { voters.include(bytes) != beacon.is_set_aside(bytes) } by {
    coarse_flips_are_flips(5, bytes, report, without_offset(report))
    if not beacon.is_set_aside(bytes) { distance_from_counts_bits(without_offset(report), bytes) }
  }
}

proof fn coarse_flips_are_flips(limit: Int, bytes: [u8], sent: Report, call: Report) {
  require without_offset(sent) == without_offset(call), has_flips_up_to(limit, bytes, pack(sent))

  claim has_coarse_flips_up_to(limit, bytes, pack(call))

  if 11 <= bytes.size <= 16 {
    coarse_distance_ignores_the_offset(beacon.padded(bytes), sent, call)
  }
}

proof fn close_copies_have_light_coarse_parts(report: Report, copies: [[u8]]) {
  require every bytes in copies { bytes.size <= 16 and beacon.is_close(bytes, report) }

  claim every bytes in copies { has_coarse_flips_up_to(5, bytes, pack(report)) } by {
    close_copies_are_within_five_bits(bytes, report)
  }
}

proof fn light_copies_can_vouch(report: Report, copies: [[u8]]) {
  require every bytes in copies { is_light_copy(bytes, pack(report)) }

  claim every bytes in copies {
    if has_fine_part_within(4, bytes, pack(report)) {
      beacon.vouches_for(bytes, without_offset(report), report)
    }
  } by {
    a_light_copy_has_no_other_emergency(bytes, report)
    vouching_matches_its_spec(bytes, report)
  }
}
