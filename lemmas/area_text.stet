// Lemmas about how an area's edges are rounded, and how many characters they take.

part of proved

proof fn a_grid_line_is_near_either_way(line: beacon.Longitude) {
  require line % 25 == 0

  claim 0 <= 60 * line - 1000 * (line * 6).floor_div(100) <= 500
  claim 0 <= 1000 * (line * 6).ceil_div(100) - 60 * line <= 500
}

spec fn begins_a_character(byte: u8) -> Bool { byte & 0xc0 != 0x80 }

proof fn characters_are_counted_by_first_bytes(text: [u8]) {
  claim text.char_count() == text.count(begins_a_character)

  if text.size > 0 { characters_are_counted_by_first_bytes(text[..text.size - 1]) }
}

proof fn an_edge_has_one_wide_character(edge: [u8], width: Int, positive: Ascii, negative: Ascii) {
  require is_edge(edge, width, positive, negative)

  claim edge.count(begins_a_character) == width + 9
}
