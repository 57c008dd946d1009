// The claims about copies are written in terms of these definitions, which are never compiled.
// One whose name ends in `_spec` says what the function of that name has to return.

part of beacon

// A frame's two parts. They're written out, so that a slip in `Part.span` can't change a rule too.
internal const coarse_bits = Span { start: 40, end: 128 }
internal const fine_bits = Span { start: 0, end: 40 }

// A proof's lists may be of any size, but code only takes one that fits in memory. So a definition
// passes a copy through this before it gives it to the code. A copy that's too long becomes an
// empty one, which the code treats the same way, since both are the wrong size.
internal spec fn bounded(bytes: [u8]) -> [u8] {
  if bytes.size <= 16 { bytes } else { [] }
}

internal spec fn has_different_calls(copies: [[u8]]) -> Bool {
  any a in copies {
    any b in copies {
      coarse_alone(bounded(a)) is some(first)
        and coarse_alone(bounded(b)) is some(second)
        and first != second
    }
  }
}

// It's none if no copy has a sound coarse part.
internal spec fn is_only_coarse_part(copies: [[u8]], coarse: Report?) -> Bool {
  (every bytes in copies {
    coarse_alone(bounded(bytes)) is none or coarse_alone(bounded(bytes)) == coarse
  }) and (coarse is none or any bytes in copies { coarse_alone(bounded(bytes)) == coarse })
}

internal spec fn latest_joined_spec(copies: [[u8]], coarse: Report) -> Report? {
  claim (result is none) == every bytes in copies { joined_with(coarse, bounded(bytes)) is none }
  claim result is none or any bytes in copies { joined_with(coarse, bounded(bytes)) == result }

  last = copies.last() else return none
  joined_with(coarse, bounded(last)) else latest_joined_spec(copies[..copies.size - 1], coarse)
}

// What a copy gives a bit: 1 for a one, -1 for a zero, or 0 if it doesn't reach that far.
internal spec fn ballot(bytes: [u8], bit: Int) -> Int {
  if not (11 <= bytes.size <= 16 and 128 - 8 * bytes.size <= bit < 128) { return 0 }
  if is_one(padded(bytes), bit) { 1 } else { -1 }
}

// It's opaque so that a proof about a sum of these doesn't search the code of `include`.
internal spec fn counted_ballot(bytes: [u8], voters: Voters, bit: Int) -> Int {
  opaque
  if voters.include(bounded(bytes)) { ballot(bytes, bit) } else { 0 }
}

internal spec fn lead(copies: [[u8]], voters: Voters, bit: Int) -> Int {
  copies.sum(bytes => counted_ballot(bytes, voters, bit))
}

internal spec fn count_outvoted_spec(frame: Frame, leads: Leads, span: Span) -> Int {
  decreases span.end - span.start

  if span.start == span.end { return 0 }
  bit = span.end - 1
  side = if is_one(frame, bit) { 1 } else { -1 }
  count_outvoted_spec(frame, leads, span.below(bit)) + Int(side * leads[bit] < 0)
}

// Whether a frame's part has the value that most copies give, at each bit that isn't tied.
internal spec fn follows(frame: Frame, leads: Leads, part: Part) -> Bool {
  every bit in part.span().start..part.span().end {
    leads[bit] == 0 or is_one(frame, bit) == (leads[bit] > 0)
  }
}

// The two spans that `bit` cuts this one into. The second begins with it.
internal spec fn Span.below(self, bit: Int) -> Span {
  require @start <= bit <= @end

  Span { ..self, end: bit }
}

internal spec fn Span.from(self, bit: Int) -> Span {
  require @start <= bit <= @end

  Span { ..self, start: bit }
}

internal spec fn agree(a: Frame, b: Frame, span: Span) -> Bool {
  every bit in span.start..span.end { is_one(a, bit) == is_one(b, bit) }
}

internal spec fn count_ties(leads: Leads, span: Span) -> Int {
  leads[span.start..span.end].count(lead => lead == 0)
}
