// Lemmas about a drifting boat's copies, which have at most one flipped bit each.

part of proved

proof fn one_flip_each_gives_a_square_that_was_sent(boat: Report, sent: [Report], copies: [[u8]]) {
  require are_drifting_copies(boat, sent, copies)

  claim if beacon.unpack_copies(copies) returns reading
      and is_same_boat_and_cell(reading.report, boat) {
    sent.has(reading.report)
  }

  if beacon.unpack_copies(copies) returns reading and is_same_boat_and_cell(reading.report, boat) {
    a_square_comes_from_a_copy(copies)
    prove every bytes in copies {
      if carries(bytes, reading.report) or vouches_for_spec(bytes, reading.report) {
        sent.has(reading.report)
      }
    } by {
      prove every report in sent {
        if has_flips_up_to(1, bytes, pack(report)) { report == reading.report }
      } by {
        a_source_with_one_flip_sent_the_square(bytes, report, reading.report)
      }
    }
  }
}

// A copy's one flip, and the four bits that it may be from a vote, are too few to turn one sound
// fine part into another.
proof fn a_source_with_one_flip_sent_the_square(bytes: [u8], sent: Report, heard: Report) {
  require is_same_boat_and_cell(sent, heard),
    has_flips_up_to(1, bytes, pack(sent)),
    carries(bytes, heard) or vouches_for_spec(bytes, heard)

  claim heard == sent

  frame = beacon.padded(bytes)
  coarse_flips_are_flips(1, bytes, sent, without_offset(sent))
  coarse_flips_are_flips(1, bytes, sent, sent)
  joining_is_carrying(bytes, heard)
  if sent.emergency != heard.emergency {
    emergencies_are_eight_bits_apart(sent, heard)
    distances_form_a_triangle(frame, pack(sent), pack(heard), coarse_bits)
  } else if carries(bytes, heard) {
    a_light_copy_gives_what_was_sent(bytes, sent)
  } else {
    distances_form_a_triangle(frame, pack(heard), pack(sent), fine_bits)
    a_light_part_is_right_or_unsound(sent, pack(heard), :fine(without_offset(sent)))
    an_intact_part_is_read(heard, pack(heard), :fine(without_offset(heard)))
  }
}

// With a flip each, no three bits can each be wrong in half of the copies.
proof fn one_flip_each_gives_the_coarse_part(report: Report, copies: [[u8]]) {
  spec sent = pack(report)

  require every bytes in copies { has_coarse_flips_up_to(1, bytes, sent) }

  claim if best_reading_of_copies(copies) is some(heard) {
    without_offset(heard) == without_offset(report)
  }

  a_reading_has_the_settled_coarse_part(copies)
  if any bytes in copies { not beacon.is_set_aside(bytes) } {
    doubtful = doubtful_list(copies, sent, coarse_bits)
    if doubtful.size >= 3 {
      three_bits_have_support(copies, sent, doubtful[0], doubtful[1], doubtful[2])
    }

    light_coarse_parts_are_read_right(report, copies)
  } else {
    // Neither vote has any voters.
    no_voters_find_nothing(copies, :all)
    no_voters_find_nothing(copies, :not_outvoted_in(beacon.count_votes(copies, :all)))
  }
}

spec fn doubtful_list(copies: [[u8]], sent: Frame, span: Span) -> [Int] {
  decreases span.end - span.start

  claim result.size == doubtful_bits(copies, :all, sent, span)
  claim every bit in result {
    span.start <= bit < span.end and support(copies, :all, sent, bit) <= 0
  }

  claim every at in 1..result.size { result[at - 1] < result[at] }

  if span.start == span.end { return [] }
  lower = doubtful_list(copies, sent, span.below(span.end - 1))
  if support(copies, :all, sent, span.end - 1) <= 0 { lower + [span.end - 1] } else { lower }
}

proof fn three_bits_have_support(copies: [[u8]], sent: Frame, a: Int, b: Int, c: Int) {
  require coarse_bits.start <= a < b < c < coarse_bits.end
  require every bytes in copies { has_coarse_flips_up_to(1, bytes, sent) }

  claim support(copies, :all, sent, a)
      + support(copies, :all, sent, b)
      + support(copies, :all, sent, c)
    >= Int(any bytes in copies { not beacon.is_set_aside(bytes) })

  if copies.last() is some(last) {
    rest = copies[..copies.size - 1]
    three_bits_have_support(rest, sent, a, b, c)
    last_copy_adds_its_ballot(copies, :all, a)
    last_copy_adds_its_ballot(copies, :all, b)
    last_copy_adds_its_ballot(copies, :all, c)
    if not beacon.is_set_aside(last) {
      two_differences_are_counted(beacon.padded(last), sent, a, b)
      two_differences_are_counted(beacon.padded(last), sent, a, c)
      two_differences_are_counted(beacon.padded(last), sent, b, c)
    }
  }
}

proof fn two_differences_are_counted(a: Frame, b: Frame, low: Int, high: Int) {
  require coarse_bits.start <= low < high < coarse_bits.end

  claim if has_one(a, low) != has_one(b, low) and has_one(a, high) != has_one(b, high) {
    distance(a, b, coarse_bits) >= 2
  }

  distances_add_up(a, b, coarse_bits, low + 1)
  distances_add_up(a, b, coarse_bits.from(low + 1), high + 1)
}
