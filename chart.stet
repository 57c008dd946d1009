// Writes an area as it's read on a chart, in degrees and minutes.
import ./grid { Area }

// An angle in thousandths of a minute, with north and east positive.
type Angle = Int where -180 * 60_000 <= it <= 180 * 60_000

// The grid's lines are 1.5 thousandths of a minute apart, so each is either on a thousandth or
// halfway between two. Rounding outward therefore gives a nearest thousandth. It also keeps the
// whole area inside the printed one, which rounding halves away from zero wouldn't.
pub fn area_text(area: Area) -> Text {
  south = latitude_text(rounded_down(area.south))
  north = latitude_text(rounded_up(area.north))
  west = longitude_text(rounded_down(area.west))
  east = longitude_text(rounded_up(area.east))
  "{south} to {north}, {west} to {east}"
}

// These take millionths of a degree, of which 100 make six thousandths of a minute.
fn rounded_down(millionths: grid.Longitude) -> Angle { (millionths * 6).floor_div(100) }
fn rounded_up(millionths: grid.Longitude) -> Angle { (millionths * 6).ceil_div(100) }

fn latitude_text(angle: Angle) -> Text {
  angle_text(angle, 2, if angle < 0 { 'S' } else { 'N' })
}

fn longitude_text(angle: Angle) -> Text {
  angle_text(angle, 3, if angle < 0 { 'W' } else { 'E' })
}

fn angle_text(angle: Angle, degree_digits: Int, letter: Char) -> Text {
  size = angle.abs()
  degrees = (size / 60_000).zero_pad(degree_digits)
  minutes = (size % 60_000 / 1000).zero_pad(2)
  thousandths = (size % 1000).zero_pad(3)
  "{degrees}°{minutes}.{thousandths}'{letter}"
}
