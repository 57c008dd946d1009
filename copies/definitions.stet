// The claims about copies are written in terms of these definitions, which are never compiled.

part of beacon

internal spec fn takes_part(bytes: [u8]) -> Bool { bytes.size <= 16 and not is_set_aside(bytes) }

internal spec fn is_voter(bytes: [u8], voters: Voters) -> Bool {
  bytes.size <= 16 and voters.include(bytes)
}

internal spec fn gives_coarse(bytes: [u8]) -> Report? {
  if bytes.size <= 16 { coarse_alone(bytes) } else { none }
}

internal spec fn gives_whole(bytes: [u8]) -> Report? {
  if bytes.size <= 16 { whole_alone(bytes) } else { none }
}

internal spec fn gives_joined(coarse: Report, bytes: [u8]) -> Report? {
  if bytes.size <= 16 { joined_with(coarse, bytes) } else { none }
}

internal spec fn is_witness(bytes: [u8], coarse: Report, voted: Report) -> Bool {
  bytes.size <= 16 and vouches_for(bytes, coarse, voted)
}

internal spec fn has_different_calls(copies: [[u8]]) -> Bool {
  any a in copies {
    any b in copies {
      gives_coarse(a) is some(first) and gives_coarse(b) is some(second) and first != second
    }
  }
}

// It's none if no copy has a sound coarse part.
internal spec fn is_only_coarse_part(copies: [[u8]], coarse: Report?) -> Bool {
  (every bytes in copies { gives_coarse(bytes) is none or gives_coarse(bytes) == coarse })
    and (coarse is none or any bytes in copies { gives_coarse(bytes) == coarse })
}

internal spec fn last_joined(copies: [[u8]], coarse: Report) -> Report? {
  claim (result is none) == every bytes in copies { gives_joined(coarse, bytes) is none }
  claim result is none or any bytes in copies { gives_joined(coarse, bytes) == result }

  last = copies.last() else return none
  gives_joined(coarse, last) else last_joined(copies[..copies.size - 1], coarse)
}

// What a copy gives a bit: 1 for a one, -1 for a zero, or 0 if it doesn't reach that far.
internal spec fn ballot(bytes: [u8], bit: Int) -> Int {
  if not (11 <= bytes.size <= 16 and 128 - 8 * bytes.size <= bit < 128) { return 0 }
  if is_one(padded(bytes), bit) { 1 } else { -1 }
}

internal spec fn lead(copies: [[u8]], voters: Voters, bit: Int) -> Int {
  copies.sum(bytes => if is_voter(bytes, voters) { ballot(bytes, bit) } else { 0 })
}

internal spec fn outvoted_bits(frame: Frame, leads: Leads, end: Int) -> Int {
  require 40 <= end <= 128

  if end == 40 { return 0 }
  side = if is_one(frame, end - 1) { 1 } else { -1 }
  outvoted_bits(frame, leads, end - 1) + Int(side * leads[end - 1] < 0)
}

// Whether a frame's part has the value that most copies give, at each bit that isn't tied.
internal spec fn follows(frame: Frame, leads: Leads, part: Part) -> Bool {
  every bit in part.start()..part.end() {
    leads[bit] == 0 or is_one(frame, bit) == (leads[bit] > 0)
  }
}

internal spec fn agree(a: Frame, b: Frame, start: Int, end: Int) -> Bool {
  require 0 <= start <= end <= 128

  every bit in start..end { is_one(a, bit) == is_one(b, bit) }
}

internal spec fn count_ties(leads: Leads, start: Int, end: Int) -> Int {
  require 0 <= start <= end <= 128

  leads[start..end].count(lead => lead == 0)
}
