// Counts what the copies give each bit, and finds the sound part that most of them give.

part of beacon

// Two sound parts differ in at least six bits, so at most one way of filling five ties is sound.
const max_ties = 5

// For each bit of a frame, how many more copies give it as one than as zero. A lead of 0 is a tie.
internal type Leads = [Int; 128]

internal fn count_votes(copies: [[u8]], voters: Voters) -> Leads {
  claim every bit in 0..128 { result[bit] == lead(copies, voters, bit) }

  var leads = [0; 128]
  for at, bytes in copies {
    invariant every bit in 0..128 { leads[bit] == lead(copies[..at], voters, bit) }

    if voters.include(bytes) { add_votes(edit leads, bytes) }
  }

  leads
}

fn add_votes(edit leads: Leads, bytes: [u8]) {
  require coarse_part_size <= bytes.size <= frame_size
  proved require every bit in 0..128 { Int.min_value() < leads[bit] < Int.max_value() }

  claim every bit in 0..128 { leads[bit] == (old leads)[bit] + ballot(bytes, bit) }

  frame = padded(bytes)
  for bit in 8 * (frame_size - bytes.size)..128 {
    leads[bit] += if is_one(frame, bit) { 1 } else { -1 }
  }
}

internal fn vote(leads: Leads, part: Part) -> Report? {
  claim if result is some(report) {
    any frame: Frame { follows(frame, leads, part) and part.read(frame) == report }
  }

  claim if count_ties(leads, part.span()) > 5 {
    result is none
  } else if result is none {
    every frame: Frame {
      if follows(frame, leads, part) { part.read(frame) is none }
    }
  }

  span = part.span()
  ties = leads[span.start..span.end].count(lead => lead == 0)
  if ties > max_ties { return none }
  for filling in 0..1 << ties {
    invariant every tried in 0..filling { part.read(filled(leads, part, tried)) is none }

    if part.read(filled(leads, part, filling)) is some(report) { return report }
  }

  prove every frame: Frame {
    if follows(frame, leads, part) { part.read(frame) is none }
  } by {
    some_filling_gives(frame, leads, part)
  }

  none
}

// Returns a frame with the part that most copies give. Its ties take the bits of `filling` in turn.
fn filled(leads: Leads, part: Part, filling: Size) -> Frame {
  claim follows(result, leads, part)
  claim every wanted: Frame {
    if follows(wanted, leads, part) and filling == filling_for(wanted, leads, part.span()) {
      agree(result, wanted, part.span())
    }
  }

  span = part.span()
  var frame = u128.zero, rest = filling
  for bit in span.start..span.end {
    invariant every left in bit..128 { not is_one(frame, left) }

    invariant every wanted: Frame {
      if follows(wanted, leads, part) and filling == filling_for(wanted, leads, span) {
        agree(frame, wanted, span.below(bit)) and rest == filling_for(wanted, leads, span.from(bit))
      }
    }

    value = if leads[bit] == 0 { rest % 2 == 1 } else { leads[bit] > 0 }
    if leads[bit] == 0 { rest /= 2 }
    if value { frame = with_one(frame, bit) }
  }

  frame
}

// Counts the bits of the coarse part on which most copies differ from `frame`. A tie isn't one.
internal fn count_outvoted(frame: Frame, leads: Leads) -> Int {
  claim result == count_outvoted_spec(frame, leads, coarse_bits)

  var count = 0
  for bit in fine_part_bits..128 {
    invariant count == count_outvoted_spec(frame, leads, coarse_bits.below(bit))

    if leads[bit] != 0 and is_one(frame, bit) != (leads[bit] > 0) { count += 1 }
  }

  count
}
