// A report's area in degrees and minutes.
import beacon { Latitude, Longitude, Position, Report, unpack_bytes }
import ./samples { from_hex }

const frame = from_hex("0e01f70a55ddb4c0d27d588f5e9ee51a")

fn report_at(latitude: Latitude, longitude: Longitude) -> Report {
  Report.at(235_009_802, :fire, Position { latitude, longitude })
}

fn square_text(latitude: Latitude, longitude: Longitude) -> Text {
  report_at(latitude, longitude).area_text()
}

fn cell_text(latitude: Latitude, longitude: Longitude) -> Text {
  Report { ..report_at(latitude, longitude), offset: none }.area_text()
}

test "a report gives its square, whether it was made or read" {
  report = each(report_at(49_957_310, -5_206_460), unpack_bytes(frame))
  expect report.area_text() == "49°57.438'N to 49°57.440'N, 005°12.389'W to 005°12.387'W"
}

test "a frame that's cut short gives its cell" {
  report = unpack_bytes(frame[..11]) catch damage {
    damage.coarse_report() else panic("the coarse part was lost")
  }

  expect report.area_text() == "49°54.000'N to 50°00.000'N, 005°18.000'W to 005°12.000'W"
}

test "the south edge comes first in the southern hemisphere too" {
  expect square_text(-33_856_760, 151_215_310)
    == "33°51.407'S to 33°51.405'S, 151°12.918'E to 151°12.920'E"
}

test "degrees, minutes and thousandths are padded with zeros" {
  expect square_text(1_050_010, 3_016_660)
    == "01°03.000'N to 01°03.002'N, 003°00.999'E to 003°01.001'E"
}

test "the equator is N and the prime meridian is E, from either side" {
  expect square_text(0, 0) == "00°00.000'N to 00°00.002'N, 000°00.000'E to 000°00.002'E"
  expect square_text(-1, -1) == "00°00.002'S to 00°00.000'N, 000°00.002'W to 000°00.000'E"
  expect cell_text(-50_000, -50_000) == "00°06.000'S to 00°00.000'N, 000°06.000'W to 000°00.000'E"
}

test "the 180th meridian is E as an east edge, and W as a west edge" {
  expect cell_text(90_000_000, 180_000_000)
    == "89°54.000'N to 90°00.000'N, 179°54.000'E to 180°00.000'E"
  expect cell_text(-90_000_000, -180_000_000)
    == "90°00.000'S to 89°54.000'S, 180°00.000'W to 179°54.000'W"
}

test "minutes stay under 60 beside a whole degree" {
  expect square_text(49_999_999, -5_999_999)
    == "49°59.998'N to 50°00.000'N, 006°00.000'W to 005°59.998'W"
}

// The first vessel is at 49°57.43956'N, 005°12.38856'E, so it would be outside a square that began
// at 57.440 or 12.389. The second is its mirror image.
test "an edge that's halfway goes outward, even where that's toward zero" {
  expect square_text(49_957_326, 5_206_476)
    == "49°57.439'N to 49°57.441'N, 005°12.388'E to 005°12.390'E"
  expect square_text(-49_957_326, -5_206_476)
    == "49°57.441'S to 49°57.439'S, 005°12.390'W to 005°12.388'W"
}

test "an area itself still prints in millionths of a degree" {
  expect "{report_at(49_957_310, -5_206_460).area()}"
    == "Area \{ south: 49957300, north: 49957325, west: -5206475, east: -5206450 }"
}
