// Packs a small boat's distress report into a 128-bit frame, and unpacks it on shore. README.md has
// the frame's layout.

pub module

part copies
part copies/bits, copies/dead_air, copies/parts, copies/vote
part copies/definitions, copies/vote_lemmas

must be proved
must not panic
must terminate

import u128 { U128 }
import ./chart
import ./checks
import ./grid
import ./layout

pub type Frame = U128

pub type Position = grid.Position
pub type Latitude = grid.Latitude
pub type Longitude = grid.Longitude
pub type Cell = grid.Cell
pub type Row = grid.Row
pub type Column = grid.Column
pub type Offset = grid.Offset
pub type Steps = grid.Steps
pub type Area = grid.Area

// A case's position is its code in the frame, so the order can't change. All eight codes are used.
pub type Emergency =
  | unspecified
  | sinking
  | fire
  | collision
  | aground
  | adrift
  | person_overboard
  | medical

// A report with no offset has only the coarse fix.
pub data Report { vessel: u32, emergency: Emergency, cell: Cell, offset: Offset? }

// The first check that a frame failed. They're made in this order. In the last three cases the
// coarse part has passed, and the case holds its report, with no offset.
pub type Damage =
  | wrong_size
  | coarse_check
  | reserved_bits
  | cell_range
  | cut_short(Report)
  | fine_check(Report)
  | offset_range(Report)

Damage is Shown {
  fn text(self) -> Text {
    match self {
      :wrong_size => "the frame isn't 16 bytes long"
      :coarse_check => "the coarse check failed"
      :reserved_bits => "a reserved bit is set"
      :cell_range => "the cell isn't on the grid"
      :cut_short(_) => "the frame was cut short after its coarse part"
      :fine_check(_) => "the fine check failed"
      :offset_range(_) => "the offset isn't inside the cell"
    }
  }
}

const frame_size = 16
const coarse_part_size = 11

// Both offset fields hold this when there's only a coarse fix.
const no_offset: u64 = 0xfff

// Returns what can still be trusted in a damaged frame, which is all but its offset, or nothing.
pub fn Damage.coarse_report(self) -> Report? {
  claim (result is not none) == (self is :cut_short(_) | :fine_check(_) | :offset_range(_))
  claim if result is some(report) {
    self == :cut_short(report) or self == :fine_check(report) or self == :offset_range(report)
  }

  claim never allocates

  match self {
    :wrong_size | :coarse_check | :reserved_bits | :cell_range => none
    :cut_short(report) | :fine_check(report) | :offset_range(report) => report
  }
}

// Returns a report with both the coarse and the fine fix of a position.
pub fn Report.at(vessel: u32, emergency: Emergency, position: Position) -> Report {
  claim result.vessel == vessel and result.emergency == emergency and result.offset is not none
  claim result.area().contains(position) and result.area().owns(position)
  claim never allocates

  Report { vessel, emergency, cell: position.cell(), offset: position.offset() }
}

// Returns where to search: the offset's square, or the whole cell if there's no offset.
pub fn Report.area(self) -> Area {
  spec side = if @offset is none { 100_000 } else { 25 }

  claim result.north - result.south == side and result.east - result.west == side
  claim never allocates

  if @offset is some(offset) { @cell.square(offset) } else { @cell.area() }
}

// Returns where to search in degrees and minutes, as a line of 56 characters with no line ending:
// 49°57.438'N to 49°57.440'N, 005°12.389'W to 005°12.387'W
pub fn Report.area_text(self) -> Text { chart.area_text(@area()) }

// Returns the frame for a report. Its `be_bytes()` are in the order that they're sent.
pub fn pack(report: Report) -> Frame {
  claim holds_coarse_fix(result, report) and holds_offset(result, report.offset)
  claim passes_coarse_check(result) and passes_fine_check(result)
  claim never allocates

  var frame = u128.zero
  layout.vessel.write(edit frame, report.vessel)
  layout.emergency.write(edit frame, u64(Int(report.emergency)))
  layout.row.write(edit frame, u64(report.cell.row))
  layout.column.write(edit frame, u64(report.cell.column))

  // Saying this before the checks are written makes the proof much quicker.
  prove holds_coarse_fix(frame, report)

  layout.coarse_check.write(edit frame, coarse_check_for(frame))

  // Each offset is sent plus one, so that the zeros that a fade leaves aren't a place in the cell.
  (north, east) = if report.offset is some(offset) {
    (u64(offset.north + 1), u64(offset.east + 1))
  } else {
    (no_offset, no_offset)
  }

  layout.north.write(edit frame, north)
  layout.east.write(edit frame, east)

  spec coarse = coarse_check_for(frame)
  proof low_fields_are_apart(frame.high, coarse, north, east, fine_check_for(frame))
  layout.fine_check.write(edit frame, fine_check_for(frame))
  frame
}

// Returns the report only if the whole frame is sound. When it fails, try `Damage.coarse_report`.
pub fn unpack(frame: Frame) -> Report fails Damage {
  claim if succeeds {
    holds_coarse_fix(frame, result) and holds_offset(frame, result.offset)
  }

  claim if succeeds { passes_coarse_check(frame) and passes_fine_check(frame) }
  claim (fails :coarse_check) == not passes_coarse_check(frame)
  claim never allocates

  coarse = unpack_coarse(frame)
  if layout.fine_check.read(frame) != fine_check_for(frame) { fail :fine_check(coarse) }
  north = layout.north.read(frame)
  east = layout.east.read(frame)
  if north == no_offset and east == no_offset { return coarse }
  offset = Offset {
    north: Steps.of(Int(north) - 1) else fail :offset_range(coarse),
    east: Steps.of(Int(east) - 1) else fail :offset_range(coarse),
  }

  Report { ..coarse, offset }
}

// Unpacks the bytes that a radio received. If they stop after the coarse part, the failure has it.
// Don't pad a short frame, since the padding could pass for bits that were sent.
pub fn unpack_bytes(bytes: [u8]) -> Report fails Damage {
  claim if bytes.size != 16 { fails }
  claim (fails :wrong_size) == (bytes.size < 11 or bytes.size > 16)
  claim never allocates

  if not coarse_part_size <= bytes.size <= frame_size { fail :wrong_size }
  high = bytes.load_be64(0)
  if bytes.size == frame_size { return unpack(Frame { high, low: bytes.load_be64(8) }) }

  // The three bytes of the coarse check end the coarse part, and begin the low word.
  low = bytes.load_be64(coarse_part_size - 8) <<% 40
  fail :cut_short(unpack_coarse(Frame { high, low }))
}

fn unpack_coarse(frame: Frame) -> Report fails Damage {
  if layout.coarse_check.read(frame) != coarse_check_for(frame) { fail :coarse_check }
  if layout.reserved.read(frame) != 0 { fail :reserved_bits }
  row = Row.of(Int(layout.row.read(frame))) else fail :cell_range
  column = Column.of(Int(layout.column.read(frame))) else fail :cell_range
  Report {
    vessel: u32(layout.vessel.read(frame)),
    emergency: Emergency.all[layout.emergency.read(frame)],
    cell: Cell { row, column },
    offset: none,
  }
}

// If it weren't inverted, 24 ones would cancel the CRC's starting value, and silence after them
// would pass.
fn coarse_check_for(frame: Frame) -> u64 { checks.crc24(frame.high) ^ 0xff_ffff }

fn fine_check_for(frame: Frame) -> u64 { checks.crc16(layout.under_fine_check.read(frame)) }

// The claims are written in terms of these definitions, which are never compiled.

pub spec fn passes_coarse_check(frame: Frame) -> Bool {
  layout.coarse_check.read(frame) == coarse_check_for(frame)
}

pub spec fn passes_fine_check(frame: Frame) -> Bool {
  layout.fine_check.read(frame) == fine_check_for(frame)
}

pub spec fn holds_coarse_fix(frame: Frame, report: Report) -> Bool {
  layout.vessel.read(frame) == report.vessel
    and layout.emergency.read(frame) == Int(report.emergency)
    and layout.row.read(frame) == report.cell.row
    and layout.column.read(frame) == report.cell.column
    and layout.reserved.read(frame) == 0
}

pub spec fn holds_offset(frame: Frame, offset: Offset?) -> Bool {
  north = layout.north.read(frame)
  east = layout.east.read(frame)
  steps = offset else return north == 4095 and east == 4095
  north == steps.north + 1 and east == steps.east + 1
}

// This holds for any values, which saves the proof of `pack` from looking inside the CRCs.
proof fn low_fields_are_apart(high: u64, coarse: u64, north: u64, east: u64, fine: u64) {
  require coarse < 1 << 24, north < 1 << 12, east < 1 << 12, fine < 1 << 16

  spec covered = (coarse << 40) | (north << 28) | (east << 16)
  spec frame = Frame { high, low: covered | fine }
  claim layout.coarse_check.read(frame) == coarse and layout.fine_check.read(frame) == fine
  claim layout.north.read(frame) == north and layout.east.read(frame) == east
  claim layout.under_fine_check.read(frame)
    == layout.under_fine_check.read(Frame { high, low: covered })
}
