fn fix(latitude: Latitude, longitude: Longitude) -> (Cell, Offset) {
  position = Position { latitude, longitude }
  (position.cell(), position.offset())
}

test "a position off Cornwall, worked by hand" {
  (cell, offset) = fix(49_957_310, -5_206_480)
  expect cell == Cell { row: 1399, column: 1747 }
  expect offset == Offset { north: 2292, east: 3740 }
  expect cell.area()
    == Area { south: 49_900_000, north: 50_000_000, west: -5_300_000, east: -5_200_000 }
  expect cell.square(offset)
    == Area { south: 49_957_300, north: 49_957_325, west: -5_206_500, east: -5_206_475 }
}

test "a position just short of a cell's edge stays in that cell" {
  expect fix(-1, -1) == (Cell { row: 899, column: 1799 }, Offset { north: 3999, east: 3999 })
  expect fix(0, 0) == (Cell { row: 900, column: 1800 }, Offset { north: 0, east: 0 })
}

test "the poles and both sides of the 180th meridian are on the grid" {
  expect fix(-90_000_000, -180_000_000)
    == (Cell { row: 0, column: 0 }, Offset { north: 0, east: 0 })
  expect fix(90_000_000, 180_000_000)
    == (Cell { row: 1799, column: 3599 }, Offset { north: 3999, east: 3999 })
}

test "only a position that's on the globe is accepted" {
  expect Position.of(90_000_000, -180_000_000)
    == Position { latitude: 90_000_000, longitude: -180_000_000 }
  expect Position.of(each(-90_000_001, 90_000_001), 0) is none
  expect Position.of(0, each(-180_000_001, 180_000_001)) is none
}

test "an area has its edges and nothing beyond them" {
  area = Area { south: 10, north: 20, west: 30, east: 40 }
  expect area.contains(Position { latitude: each(10, 20), longitude: each(30, 40) })
  expect not area.contains(Position { latitude: each(9, 21), longitude: 35 })
  expect not area.contains(Position { latitude: 15, longitude: each(29, 41) })
}

test "a square's southwest corner is in that square" (cell: Cell, offset: Offset) {
  square = cell.square(offset)
  expect fix(square.south, square.west) == (cell, offset)
}
