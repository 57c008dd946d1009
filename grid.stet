// The grid that positions are sent on. Cells are a tenth of a degree on a side, and each is divided
// into 4,000 by 4,000 squares. Both are counted northward and eastward, from 90° S, 180° W.
//
// All angles are in millionths of a degree, with north and east positive.

const cell_size = 100_000
const step_size = 25

pub type Latitude = Int where -90_000_000 <= it <= 90_000_000
pub type Longitude = Int where -180_000_000 <= it <= 180_000_000

pub type Row = Int where 0 <= it < 1800
pub type Column = Int where 0 <= it < 3600

// A distance from a cell's south or west edge, in steps of 25 millionths of a degree.
pub type Steps = Int where 0 <= it < 4000

pub data Position { latitude: Latitude, longitude: Longitude }

// The coarse fix.
pub data Cell { row: Row, column: Column }

// The fine fix, which picks a square inside a cell.
pub data Offset { north: Steps, east: Steps }

// A rectangle on the chart, including its edges.
pub data Area { south: Latitude, north: Latitude, west: Longitude, east: Longitude }

// Returns none unless both angles, in millionths of a degree, are on the globe.
pub fn Position.of(latitude: Int, longitude: Int) -> Position? {
  claim (result is not none)
    == (-90_000_000 <= latitude <= 90_000_000 and -180_000_000 <= longitude <= 180_000_000)
  claim if result is some(position) {
    position.latitude == latitude and position.longitude == longitude
  }

  claim never allocates

  Position { latitude: try Latitude.of(latitude), longitude: try Longitude.of(longitude) }
}

pub fn Position.cell(self) -> Cell {
  claim result.area().contains(self) and result.area().owns(self)

  Cell { row: @north_of_origin() / cell_size, column: @east_of_origin() / cell_size }
}

// Returns where this position is within its cell. It rounds down, because the nearest step could be
// the first of the next cell.
pub fn Position.offset(self) -> Offset {
  claim @cell().square(result).contains(self) and @cell().square(result).owns(self)

  Offset {
    north: @north_of_origin() % cell_size / step_size,
    east: @east_of_origin() % cell_size / step_size,
  }
}

// A position on a line belongs to the square north or east of it. There's none beyond 90° N or
// 180° E, so those two lines belong to the last square.
fn Position.north_of_origin(self) -> Int { min(@latitude + 90_000_000, 179_999_999) }
fn Position.east_of_origin(self) -> Int { min(@longitude + 180_000_000, 359_999_999) }

pub fn Cell.area(self) -> Area {
  claim result.north - result.south == 100_000 and result.east - result.west == 100_000
  claim result.south == -90_000_000 + 100_000 * @row
  claim result.west == -180_000_000 + 100_000 * @column

  south = @row * cell_size - 90_000_000
  west = @column * cell_size - 180_000_000
  Area { south, north: south + cell_size, west, east: west + cell_size }
}

// Returns the part of this cell that an offset picks.
pub fn Cell.square(self, offset: Offset) -> Area {
  claim result.north - result.south == 25 and result.east - result.west == 25
  claim result.south == @area().south + 25 * offset.north
  claim result.west == @area().west + 25 * offset.east

  // No offset reaches into a neighboring cell.
  claim @area().south <= result.south and result.north <= @area().north
  claim @area().west <= result.west and result.east <= @area().east

  whole = @area()
  south = whole.south + offset.north * step_size
  west = whole.west + offset.east * step_size
  Area { south, north: south + step_size, west, east: west + step_size }
}

pub fn Area.contains(self, position: Position) -> Bool {
  claim result
    == not (position.latitude < @south
      or position.latitude > @north
      or position.longitude < @west
      or position.longitude > @east)

  @south <= position.latitude <= @north and @west <= position.longitude <= @east
}

// Two neighbors both contain the line between them, but the one north or east of it owns it.
pub spec fn Area.owns(self, position: Position) -> Bool {
  @south <= position.latitude
    and @west <= position.longitude
    and (position.latitude < @north or @north == 90_000_000)
    and (position.longitude < @east or @east == 180_000_000)
}
