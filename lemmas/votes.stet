// Lemmas about what a vote finds.

part of proved

proof fn a_vote_with_few_doubts_is_never_wrong(
  report: Report,
  copies: [[u8]],
  voters: Voters,
  part: Part,
) {
  require is_part_of(part, report)

  spec found = beacon.vote(beacon.count_votes(copies, voters), part)
  claim if doubtful_bits(copies, voters, pack(report), part.span()) <= 5 {
    found is none or found == sent_in(part, report)
  }

  leads = beacon.count_votes(copies, voters)
  if doubtful_bits(copies, voters, pack(report), part.span()) <= 5 {
    prove every frame: Frame {
      if beacon.follows(frame, leads, part) {
        part.read(frame) is none or part.read(frame) == sent_in(part, report)
      }
    } by {
      only_doubtful_bits_differ(copies, voters, frame, pack(report), part.span())
      a_light_part_is_right_or_unsound(report, frame, part)
    }
  }
}

proof fn a_clear_vote_is_right(report: Report, copies: [[u8]], voters: Voters, part: Part) {
  require is_part_of(part, report)

  claim if is_clear_vote(copies, voters, pack(report), part.span()) {
    beacon.vote(beacon.count_votes(copies, voters), part) == sent_in(part, report)
  }

  if is_clear_vote(copies, voters, pack(report), part.span()) {
    a_vote_with_few_doubts_is_never_wrong(report, copies, voters, part)
    ties_are_doubtful(copies, voters, pack(report), part.span())
    an_intact_part_is_read(report, pack(report), part)
  }
}

proof fn only_doubtful_bits_differ(
  copies: [[u8]],
  voters: Voters,
  frame: Frame,
  sent: Frame,
  span: Span,
) {
  require every bit in span.start..span.end { support(copies, voters, frame, bit) >= 0 }
  decreases span.end - span.start

  claim distance(frame, sent, span) <= doubtful_bits(copies, voters, sent, span)

  if span.start < span.end {
    only_doubtful_bits_differ(copies, voters, frame, sent, span.below(span.end - 1))
  }
}

proof fn ties_are_doubtful(copies: [[u8]], voters: Voters, sent: Frame, span: Span) {
  decreases span.end - span.start

  claim beacon.count_ties(beacon.count_votes(copies, voters), span)
    <= doubtful_bits(copies, voters, sent, span)

  if span.start < span.end {
    ties_are_doubtful(copies, voters, sent, span.below(span.end - 1))
  }
}

proof fn only_flipped_or_doubtful_bits_are_outvoted(
  copies: [[u8]],
  frame: Frame,
  sent: Frame,
  span: Span,
) {
  decreases span.end - span.start

  claim beacon.count_outvoted_spec(frame, beacon.count_votes(copies, :all), span)
    <= distance(frame, sent, span) + doubtful_bits(copies, :all, sent, span)

  if span.start < span.end {
    only_flipped_or_doubtful_bits_are_outvoted(copies, frame, sent, span.below(span.end - 1))
  }
}

proof fn the_same_voters_give_the_same_leads(copies: [[u8]], voters: Voters) {
  require every bytes in copies { voters.include(bytes) != beacon.is_set_aside(bytes) }

  claim beacon.count_votes(copies, voters) == beacon.count_votes(copies, :all)
}

proof fn last_copy_adds_its_ballot(copies: [[u8]], voters: Voters, bit: Int) {
  require copies.size > 0

  spec last = copies[copies.size - 1]
  claim beacon.lead(copies, voters, bit)
    == beacon.lead(copies[..copies.size - 1], voters, bit)
      + (if voters.include(last) { beacon.ballot(last, bit) } else { 0 })
}

proof fn votes_add_nothing_to_a_single_copy(copies: [[u8]]) {
  require copies.size == 1

  spec bytes = copies[0]
  claim beacon.sound_coarse_part(copies) == beacon.coarse_alone(bytes)
  claim if beacon.coarse_alone(bytes) is some(coarse) {
    beacon.whole_alone(bytes) is not none or beacon.vote_on_fine_part(copies, coarse) is none
  } else {
    beacon.vote_on_coarse_part(copies) is none
  }

  if not beacon.is_set_aside(bytes) { a_copy_is_read_by_its_parts(bytes) }

  second = Voters.not_outvoted_in(beacon.count_votes(copies, :all))
  a_single_copy_votes_for_itself(copies, :all, :coarse)
  a_single_copy_votes_for_itself(copies, second, :coarse)
  if beacon.coarse_alone(bytes) is some(coarse) {
    a_single_copy_votes_for_itself(copies, :not_far_from(coarse), :fine(coarse))
  }
}

proof fn a_single_copy_votes_for_itself(copies: [[u8]], voters: Voters, part: Part) {
  require copies.size == 1

  spec bytes = copies[0]
  spec found = beacon.vote(beacon.count_votes(copies, voters), part)
  spec has_part = voters.include(bytes) and 128 - 8 * bytes.size <= part.span().start
  claim found is none or has_part and found == part.read(beacon.padded(bytes))

  leads = beacon.count_votes(copies, voters)
  prove every bit in 0..128 {
    leads[bit] == if voters.include(bytes) { beacon.ballot(bytes, bit) } else { 0 }
  } by {
    last_copy_adds_its_ballot(copies, voters, bit)
  }

  if has_part {
    prove every frame: Frame {
      if beacon.follows(frame, leads, part) { part.read(frame) == part.read(beacon.padded(bytes)) }
    } by {
      beacon.only_its_bits_are_read(part, frame, beacon.padded(bytes))
    }
  } else {
    a_run_of_ties_is_counted(leads, part.span(), 8)
  }
}

proof fn no_voters_find_nothing(copies: [[u8]], voters: Voters) {
  require every bytes in copies { beacon.is_set_aside(bytes) }

  claim beacon.vote(beacon.count_votes(copies, voters), :coarse) is none

  prove every bit in 0..128 { beacon.lead(copies, voters, bit) == 0 }
}

proof fn a_run_of_ties_is_counted(leads: beacon.Leads, span: Span, ties: Int) {
  require 0 <= ties <= span.end - span.start,
    every bit in span.start..span.start + ties { leads[bit] == 0 }
  decreases ties

  claim beacon.count_ties(leads, span) >= ties

  if ties > 0 {
    a_run_of_ties_is_counted(leads, span.from(span.start + 1), ties - 1)
  }
}
