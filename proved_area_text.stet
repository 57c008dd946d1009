// What README.md says is proved of an area's line of text, in that page's order. The rules read the
// line's bytes as a person would, by the definitions at the end of chart.stet.

part of proved

pub proof fn every_line_has_the_form(report: Report) {
  spec line = report.area_text()
  claim line.size == 60
  claim line
    == south_of(line) + " to " + north_of(line) + ", " + west_of(line) + " to " + east_of(line)
  claim is_edge(south_of(line), 2, 'N', 'S') and is_edge(north_of(line), 2, 'N', 'S')
  claim is_edge(west_of(line), 3, 'E', 'W') and is_edge(east_of(line), 3, 'E', 'W')
}

pub proof fn every_line_has_56_characters(report: Report) {
  claim report.area_text().char_count() == 56

  spec line = report.area_text()
  every_line_has_the_form(report)
  an_edge_has_one_wide_character(south_of(line), 2, 'N', 'S')
  an_edge_has_one_wide_character(north_of(line), 2, 'N', 'S')
  an_edge_has_one_wide_character(west_of(line), 3, 'E', 'W')
  an_edge_has_one_wide_character(east_of(line), 3, 'E', 'W')
  characters_are_counted_by_first_bytes(line)
}

pub proof fn printed_edges_are_near(report: Report) {
  spec line = report.area_text()
  spec area = report.area()
  claim is_near(south_of(line), area.south) and is_near(north_of(line), area.north)
  claim is_near(west_of(line), area.west) and is_near(east_of(line), area.east)

  a_grid_line_is_near_either_way(area.south)
  a_grid_line_is_near_either_way(area.north)
  a_grid_line_is_near_either_way(area.west)
  a_grid_line_is_near_either_way(area.east)
}

// A crew that searches just what's printed mustn't miss the vessel.
pub proof fn the_printed_area_leaves_nobody_out(report: Report, position: Position) {
  require report.area().contains(position)

  spec line = report.area_text()
  claim angle_of(south_of(line)) <= 60 * position.latitude <= angle_of(north_of(line))
  claim angle_of(west_of(line)) <= 60 * position.longitude <= angle_of(east_of(line))
}

// Half a thousandth of a minute is 500 millionths of one.
spec fn is_near(edge: [u8], millionths_of_a_degree: Int) -> Bool {
  -500 <= angle_of(edge) - 60 * millionths_of_a_degree <= 500
}
