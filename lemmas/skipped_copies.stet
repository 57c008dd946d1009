// Lemmas that show that a copy that a step skips makes no difference to it.

part of proved

proof fn set_aside_gives_nothing(bytes: [u8]) {
  require beacon.is_set_aside(bytes)

  claim beacon.coarse_alone(bytes) is none and beacon.whole_alone(bytes) is none
  claim every coarse: Report { beacon.joined_with(coarse, bytes) is none }
}

proof fn a_far_copy_is_no_voter(bytes: [u8], report: Report) {
  require is_far(bytes, report)

  claim not Voters.not_far_from(without_offset(report)).include(bytes)

  coarse_distance_ignores_the_offset(beacon.padded(bytes), report, without_offset(report))
  distance_from_counts_bits(without_offset(report), bytes)
}

proof fn the_coarse_part_skips(copies: [[u8]], fewer: [[u8]], at: Int) {
  require 0 <= at < copies.size, fewer == copies[..at] + copies[at + 1..]
  require beacon.is_set_aside(copies[at])

  claim if beacon.sound_coarse_part(fewer) returns coarse {
    beacon.sound_coarse_part(copies) == coarse
  }

  claim beacon.vote_on_coarse_part(copies) == beacon.vote_on_coarse_part(fewer)

  votes_skip(copies, fewer, at, :all)
  votes_skip(copies, fewer, at, :not_outvoted_in(beacon.count_votes(fewer, :all)))
}

proof fn the_fine_part_skips(copies: [[u8]], fewer: [[u8]], at: Int, coarse: Report) {
  require 0 <= at < copies.size, fewer == copies[..at] + copies[at + 1..]
  require not Voters.not_far_from(coarse).include(copies[at])

  claim beacon.latest_joined_spec(copies, coarse) == beacon.latest_joined_spec(fewer, coarse)
  claim beacon.vote_on_fine_part(copies, coarse) == beacon.vote_on_fine_part(fewer, coarse)

  latest_joined_skips(copies[..at], copies[at], copies[at + 1..], coarse)
  votes_skip(copies, fewer, at, :not_far_from(coarse))
}

proof fn latest_joined_skips(before: [[u8]], aside: [u8], after: [[u8]], coarse: Report) {
  require beacon.joined_with(coarse, aside) is none

  claim beacon.latest_joined_spec(before + [aside] + after, coarse)
    == beacon.latest_joined_spec(before + after, coarse)

  if after.size > 0 {
    latest_joined_skips(before, aside, after[..after.size - 1], coarse)
  }
}

proof fn votes_skip(copies: [[u8]], fewer: [[u8]], at: Int, voters: Voters) {
  require 0 <= at < copies.size, fewer == copies[..at] + copies[at + 1..]
  require not voters.include(copies[at])

  claim beacon.count_votes(copies, voters) == beacon.count_votes(fewer, voters)
}
