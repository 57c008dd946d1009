// Lemmas for the claims of `vote`, which show that it tries every way of filling the ties.

part of beacon

// The filling that gives each tie the value that it has in `frame`.
spec fn filling_for(frame: Frame, leads: Leads, span: Span) -> Int {
  decreases span.end - span.start

  claim 0 <= result < 1 << count_ties(leads, span)

  if span.start == span.end { return 0 }
  rest = filling_for(frame, leads, span.from(span.start + 1))
  if leads[span.start] == 0 { 2 * rest + Int(is_one(frame, span.start)) } else { rest }
}

proof fn some_filling_gives(frame: Frame, leads: Leads, part: Part) {
  require follows(frame, leads, part), count_ties(leads, part.span()) <= 5

  spec filling = filling_for(frame, leads, part.span())
  claim 0 <= filling < 1 << count_ties(leads, part.span())
  claim part.read(filled(leads, part, filling)) == part.read(frame)

  only_its_bits_are_read(part, filled(leads, part, filling), frame)
}

internal proof fn only_its_bits_are_read(part: Part, a: Frame, b: Frame) {
  require agree(a, b, part.span())

  claim part.read(a) == part.read(b)

  agreeing_bits_are_equal(a, b)
}

internal proof fn agreeing_bits_are_equal(a: Frame, b: Frame) {
  claim agree(a, b, coarse_bits) == (a.high == b.high and a.low >> 40 == b.low >> 40)
  claim agree(a, b, fine_bits) == (a.low & 0xff_ffff_ffff == b.low & 0xff_ffff_ffff)

  prove (every bit in 0..40 { is_one(a, bit) == is_one(b, bit) })
    == (a.low & 0xff_ffff_ffff == b.low & 0xff_ffff_ffff) by bits
}
