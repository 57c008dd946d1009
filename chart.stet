// Writes an area as it's read on a chart, in degrees and minutes.
import ./grid { Area }

// An angle in thousandths of a minute, with north and east positive.
type Angle = Int where -180 * 60_000 <= it <= 180 * 60_000

// The grid's lines are 1.5 thousandths of a minute apart, so each is either on a thousandth or
// halfway between two. Rounding outward therefore gives a nearest thousandth. It also keeps the
// whole area inside the printed one, which rounding halves away from zero wouldn't.
pub fn area_text(area: Area) -> Text {
  south = latitude_text(rounded_down(area.south))
  north = latitude_text(rounded_up(area.north))
  west = longitude_text(rounded_down(area.west))
  east = longitude_text(rounded_up(area.east))
  "{south} to {north}, {west} to {east}"
}

// These take millionths of a degree, of which 100 make six thousandths of a minute.
fn rounded_down(millionths: grid.Longitude) -> Angle { (millionths * 6).floor_div(100) }
fn rounded_up(millionths: grid.Longitude) -> Angle { (millionths * 6).ceil_div(100) }

fn latitude_text(angle: Angle) -> Text {
  proved require -90 * 60_000 <= angle <= 90 * 60_000
  claim result.size == 12 and is_edge(result, 2, 'N', 'S') and angle_of(result) == 1000 * angle

  angle_text(angle, 2, if angle < 0 { 'S' } else { 'N' })
}

fn longitude_text(angle: Angle) -> Text {
  claim result.size == 13 and is_edge(result, 3, 'E', 'W') and angle_of(result) == 1000 * angle

  angle_text(angle, 3, if angle < 0 { 'W' } else { 'E' })
}

fn angle_text(angle: Angle, degree_digits: Int, letter: Char) -> Text {
  size = angle.abs()
  degrees = (size / 60_000).zero_pad(degree_digits)
  minutes = (size % 60_000 / 1000).zero_pad(2)
  thousandths = (size % 1000).zero_pad(3)
  "{degrees}°{minutes}.{thousandths}'{letter}"
}

// The claims read a line by these definitions, which are never compiled.

// A degree sign takes two bytes.
pub spec fn south_of(line: [u8]) -> [u8] { line[0..12] }
pub spec fn north_of(line: [u8]) -> [u8] { line[16..28] }
pub spec fn west_of(line: [u8]) -> [u8] { line[30..43] }
pub spec fn east_of(line: [u8]) -> [u8] { line[47..60] }

// An edge has `width` digits of degrees, and minutes under 60. Zero takes the positive letter.
pub spec fn is_edge(edge: [u8], width: Int, positive: u8, negative: u8) -> Bool {
  opaque
  if width < 0 or edge.size != width + 10 { return false }
  degrees = edge[..width]
  minutes = edge[width + 2..width + 4]
  thousandths = edge[width + 5..width + 8]
  letter = edge[width + 9]
  edge == degrees + "°" + minutes + "." + thousandths + "'" + [letter]
    and are_digits(degrees)
    and are_digits(minutes)
    and are_digits(thousandths)
    and value_of_digits(minutes, 10) < 60
    and (letter == positive or (letter == negative and angle_of(edge) != 0))
}

spec fn are_digits(text: [u8]) -> Bool {
  every byte in text { '0' <= byte <= '9' }
}

// What an edge says, in millionths of a minute, with north and east positive.
pub spec fn angle_of(edge: [u8]) -> Int {
  opaque
  if edge.size < 10 { return 0 }
  width = edge.size - 10
  degrees = value_of_digits(edge[..width], 10)
  minutes = value_of_digits(edge[width + 2..width + 4], 10)
  thousandths = value_of_digits(edge[width + 5..width + 8], 10)
  size = 60_000_000 * degrees + 1_000_000 * minutes + 1000 * thousandths
  if edge[width + 9] is 'S' | 'W' { -size } else { size }
}
