# beacon
Packs a small boat's distress report into a 128-bit frame, and unpacks it on shore. If a frame is
damaged, it says which check failed, and if only the fine offset was lost, you still get the rest.
Packing or unpacking takes about 20 ns on a server, and needs no heap or CRC tables.

Add it to your program with `stet add PATH_TO_THIS_FOLDER boats/beacon`. Then:

```stet
import boats/beacon { Position, Report }

fn main() {
  // On the beacon. Angles are in millionths of a degree, with north and east positive.
  position = Position.of(49_957_310, -5_206_480) else return
  frame = beacon.pack(Report.at(235_009_802, :fire, position))
  Console.print("sent {frame.hex(32)}")

  sent = frame.be_bytes()
  receive(sent)
  receive(with_a_flipped_bit(sent, 13))
  receive(sent[..12])
  receive(with_a_flipped_bit(sent, 2))
}

// On shore. A damaged frame may still say who is in trouble, and roughly where.
fn receive(bytes: [u8]) {
  report = beacon.unpack_bytes(bytes) catch damage {
    Console.print("damaged: {damage}")
    damage.coarse_report() else return
  }

  Console.print("vessel {report.vessel}, {report.emergency}: search {report.area_text()}")
}

fn with_a_flipped_bit(bytes: [u8; 16], at: Int) -> [u8; 16] {
  var damaged = bytes
  damaged[at] ^= 1
  damaged
}
```

It prints:

```
sent 0e01f70a55ddb4c0d27d588f5e9da2b5
vessel 235009802, fire: search 49°57.438'N to 49°57.440'N, 005°12.390'W to 005°12.388'W
damaged: the fine check failed
vessel 235009802, fire: search 49°54.000'N to 50°00.000'N, 005°18.000'W to 005°12.000'W
damaged: the frame was cut short after its coarse part
vessel 235009802, fire: search 49°54.000'N to 50°00.000'N, 005°18.000'W to 005°12.000'W
damaged: the coarse check failed
```

To run it from this folder, use `stet run demo/main.stet`.

| Call | What it does |
|-|-|
| `Position.of(latitude, longitude)` | Returns a position, or none if it's off the globe. |
| `Report.at(vessel, emergency, position)` | Makes a report with a cell and an offset. |
| `Report { vessel, emergency, cell: position.cell(), offset: none }` | Makes one with only the coarse fix. |
| `pack(report)` | Returns the `Frame`, which is a `U128`. Send its `be_bytes()`. |
| `unpack(frame)`, `unpack_bytes(bytes)` | Return the report, or fail with a `Damage`. Pass just the bytes that arrived, with no padding. |
| `damage.coarse_report()` | Returns the report without its offset, if the coarse part was sound. |
| `unpack_copies(copies)` | Reads several copies of a call together. Returns a `Reading`, or fails with a `Loss`. |
| `loss.coarse_report()` | Returns the report without its offset, if the coarse part was settled. |
| `is_close(bytes, report)` | Returns whether a copy is close to a report, as defined below. It needs no heap. |
| `report.area()` | Returns where to search: the offset's square, or else the whole cell. |
| `report.area_text()` | Returns that area as a line of text, in degrees and minutes. It can't fail, and uses the heap. |

## The area in degrees and minutes
    49°57.438'N to 49°57.440'N, 005°12.389'W to 005°12.387'W

The edges are south, north, west and east. Every line has this form, with no line ending, and is 56
characters long, which is 60 bytes of UTF-8. The equator is `N`, and the prime meridian is `E`. The
180th meridian is `W` as a west edge, and `E` as an east edge.

Minutes are rounded to the nearest thousandth. An edge that's halfway between two goes outward, so the
printed area never leaves out any of the report's. Two neighboring squares may overlap by a thousandth.

## Reading copies together
A beacon repeats its call. With 2% of bits flipped, three copies give the boat's square about one time
in five if they're read alone, and nine times in ten if they're read together.

```stet
import boats/beacon { Report }
import codec

fn main() {
  // Three copies of one boat's call, with two flipped bits each, and then another boat's call.
  arrived = [
    "0f01f70a55ddb4c0d27d588f1e9da2b5",
    "0e01f70a55ddb4c4d27d588f5e9db2b5",
    "0e01f70a51ddb4c0d27d588f5e9da2bd",
    "0e03394b35e5b44095f54f0010017611",
  ].map(hex => codec.from_hex(hex) else panic("that isn't hex"))

  hear(arrived.map(bytes => bytes[..]))
}

// The copies are oldest first, each as the bytes that arrived.
fn hear(copies: [[u8]]) {
  var unread = copy copies
  while not unread.is_empty() {
    call = print_call(one_call(unread)) else return
    others = unread.filter(bytes => not beacon.is_close(bytes, call))

    // A vote can find a call that no copy is close to. Reading on would only find it again.
    if others.size == unread.size { return }
    unread = others
  }
}

// If the copies are of different calls, keeps just those that are close to the first.
fn one_call(copies: [[u8]]) -> List<[u8]> {
  _ = beacon.unpack_copies(copies) catch loss {
    if loss is :different_calls and copies.filter_map(read_alone).first() is some(call) {
      return copies.filter(bytes => beacon.is_close(bytes, call))
    }
  }

  copy copies
}

fn print_call(copies: [[u8]]) -> Report? {
  reading = beacon.unpack_copies(copies) catch loss {
    Console.print("{loss}")
    report = try loss.coarse_report()
    Console.print(alert(report))
    return report
  }

  Console.print("{alert(reading.report)} ({reading.how})")
  reading.report
}

fn read_alone(bytes: [u8]) -> Report? {
  beacon.unpack_bytes(bytes) catch damage { return damage.coarse_report() }
}

fn alert(report: Report) -> Text {
  "vessel {report.vessel}, {report.emergency}: search {report.area_text()}"
}
```

It prints:

```
vessel 235092299, sinking: search 50°06.000'N to 50°06.002'N, 005°30.000'W to 005°29.998'W (whole)
vessel 235009802, fire: search 49°57.438'N to 49°57.440'N, 005°12.390'W to 005°12.388'W (voted)
```

**Go on to the copies that aren't close, as `hear` does,** since more than one boat may be in trouble, even
if the reading succeeds. It reads the list again for each call. If a call also has badly damaged copies,
it may print that call again, perhaps with an older square.

`unpack_copies` needs no heap, and takes under a microsecond for
each copy in a long list.

A frame's coarse part is its first 11 bytes, and its fine part is the last five. A part is sound if the
checks below find nothing wrong. A copy's distance is how many bits of its first 11 bytes differ from
the call's coarse part. It's **close** at five or fewer, unless it's set aside, and **far** at more than 20.
1. A copy is **set aside** if it fails alone as `wrong_size`, `reserved_bits` or `cell_range`. So is dead
   air, which is just ones and then zeros, or zeros and then ones. Either run may be empty.
2. The **coarse part** is that of any copy in which it's sound. If there's none, it's put to a vote. If
   that finds nothing, each copy that was outvoted on more than 20 bits is left out, and the rest vote on
   that part once more. A tie outvotes nobody.
3. The **fine part** is that of the latest close 16-byte copy whose fine part makes a sound frame with the
   coarse part, since a boat drifts. That's so even if an earlier copy is sound alone. If there's none,
   it's put to a vote of the copies that aren't far. The vote only counts if it's within four bits of the
   fine part of a 16-byte copy that took part. That can't be a copy with another emergency, which is one
   whose coarse part is within one bit of that of the same vessel and cell in another emergency.

In a vote, each bit takes the value that most copies give it. A short copy votes on the bits that it
has, and a copy that's given twice votes twice. An even split is a tie, and so is a bit that no copy
reaches. With up to five ties in the part, the vote finds the one way of filling them that makes it
sound, if there is one. With more, it finds nothing.

A `Reading` has the `report`, and `how` it was got: `whole` if some copy gives that same report alone,
`voted` if either part came from a vote, and otherwise `joined`. A `Loss` is one of these:

| Case | Meaning | Has a coarse report |
|-|-|-|
| `different_calls` | Two sound coarse parts differ | No |
| `coarse_lost` | Neither vote on the coarse part found anything, or there were no copies | No |
| `fine_lost` | The vote on the fine part found nothing, or didn't count | Yes |

## The frame
Bit 127 is sent first. A cell is 0.1° on a side (11 km from south to north), and an offset picks a
square in it that's 0.000025° on a side (under 3 m). Callers see each offset as 0 to 3999.

| Bits | Field | Value |
|-|-|-|
| 127–96 | Vessel | Any 32-bit number |
| 95–93 | Emergency | From 0: `unspecified`, `sinking`, `fire`, `collision`, `aground`, `adrift`, `person_overboard`, `medical` |
| 92–82 | Cell row | 0 to 1799, northward from 90° S |
| 81–70 | Cell column | 0 to 3599, eastward from 180° W |
| 69–64 | Reserved | 0 |
| 63–40 | Coarse check | CRC-24 of bits 127–64, with polynomial 0x00065b, and all 24 bits inverted |
| 39–28 | Offset north | 1 to 4000: the offset from the cell's south edge, plus one |
| 27–16 | Offset east | 1 to 4000: the offset from the cell's west edge, plus one. With only a coarse fix, both fields are 4095 |
| 15–0 | Fine check | CRC-16 of bits 63–16 as they're sent, with polynomial 0x3d65 |

Both CRCs start from all ones, and aren't reflected. Only the coarse check is inverted. They catch
noise, and not forgery.

A `Damage` is the first of these that applies:

| Case | Meaning | Has a coarse report |
|-|-|-|
| `wrong_size` | Fewer than 11 bytes arrived, or more than 16 | No |
| `coarse_check` | The coarse check doesn't match | No |
| `reserved_bits` | A reserved bit is set | No |
| `cell_range` | The row or the column is off the grid | No |
| `cut_short` | Only 11 to 15 bytes arrived | Yes |
| `fine_check` | The fine check doesn't match | Yes |
| `offset_range` | An offset's field is outside 1 to 4000, unless both are 4095 | Yes |

## What the checks miss
No check catches everything. Read alone, a frame never misleads the shore if it's whole, is cut short,
has up to five flipped bits, or is both cut short and flipped. Nor do such copies of one frame when
they're read together, so long as each vote that's taken has at most five bits that are tied or wrong.
Other damage may pass. In these examples the call is a fire at latitude 49,957,310 and longitude
-5,206,480, and tests/limits.tests shows each one.
- **Heavier noise.** Flipping the six bits 39, 36, 21, 7, 5 and 4 of vessel 235009802's frame moves its
  square 5 km. Flipping the eight bits 94, 80, 79, 76, 74, 73, 71 and 70 changes its emergency and cell.
- **A fade that begins after bit 27.** If the last 27 bits of vessel 235035182's frame arrive as zeros,
  it's accepted with a square 3 km to the west.
- **The end of another vessel's frame.** Vessel 235009802's first 11 bytes and vessel 235092299's last
  five are accepted, with the second one's offset. That's so for about one pair in 65,536.
- **A fade that begins in the coarse part.** It never names a square, but about one in 17 million
  leaves a wrong coarse report. If vessel 237322128's last ten bytes arrive as zeros, that report has
  the wrong cell.
- **Copies that share their flips.** Three copies of vessel 235009802's frame have four flipped bits
  each: 39, 36, 21 and 7, then 21, 7, 5 and 4, then 39, 36, 5 and 4. Each fails alone, but their vote has
  six wrong bits, and gives a square 5 km away.

## What reading together misses
Its steps can't always be right. tests/limits.tests shows each of these too.
- **A second call can still be missed.** If no copy of either call has a sound coarse part, their copies
  can spoil each other's vote, and `hear` finds neither. Nor does it find a call with too few copies to
  mend their damage.
- **An old square stands if the newer copies would need a vote.** One sound copy, and then three from
  2.8 km north with a flipped bit in each part, give the old square, as `whole`.
- **Noisier drifting copies can still mislead.** Three copies that were sent within 30 m of each other,
  with two flipped bits each, can vote for a square 5.7 km away.
- **Stray copies can outnumber a call.** Three copies that need a vote are lost beside four of silence
  with a click in each.

## What's proved
These hold for every report, and every frame that's read alone. Most are stated in proved.stet.
- Unpacking a packed report gives the same report, from the frame or from its 16 bytes. No other frame
  unpacks to that report without failing.
- Any frame, and any number of bytes, fails with the first `Damage` in the table that applies, and is
  accepted if none does. A coarse report has the vessel, emergency and cell that arrived, and no offset.
- Each field and each check is at the bits in the table, and each check covers the bits that the table
  says. The two CRC functions equal the textbook division, bit by bit.
- Changing or dropping the offset changes none of bits 127–40, and nor does moving the position inside
  its cell. No offset's square reaches outside its cell.
- Flipping any one to five bits of a packed frame fails the coarse check if one is among bits 127–40,
  even if only 11 to 15 bytes arrive. Otherwise it fails the fine check, if the whole frame arrives.
- Reserved bits are sent as zero. A frame with one set gives no report, not even a coarse one, however
  much of it arrives.
- Whatever happens to bits 39–0 of a packed frame, and even if they're cut off, its vessel, emergency
  and cell can still be read.
- A frame whose last 28 bits are zeros always fails, and never names a square.
- Ones followed by zeros, or zeros followed by ones, give no report, not even a coarse one. Either run
  may have any length, or be empty.
- The area that the shore reads contains the position that the beacon was given, at the poles and the
  180th meridian too. If up to five bits are flipped, or the frame is cut short, or both, so does any
  area that can still be read.
- `Position.of` takes just the positions on the globe, and doesn't change them. Cells and squares are
  counted as the table says. A position on a line goes to the one north or east of it, if there is one.
- No call panics or loops forever. Making a position or a report, packing, unpacking, and getting a
  coarse report or an area don't allocate. An area's text does.

These hold for the text of every report's area, and are stated in proved_area_text.stet.
- The line has the form shown above, and is 56 characters long. Minutes are under 60, the equator is `N`
  and the prime meridian is `E`.
- Each printed edge, read with its letter, is within half a thousandth of a minute of the area's own.
- Every position in the report's area is in the printed area too.

These hold for reading copies together. Most are stated in proved_copies.stet and proved_drift.stet.
- Suppose that every copy was sent as the same frame, and has at most five flipped bits, and that any
  vote has at most five bits that are tied or wrong. Then any area that's read contains the vessel, even
  if copies are cut short. If no vote has a wrong bit, and some 16-byte copy has at most four flips in its
  fine part, the report that was sent is read.
- If a part is put to a vote that has no wrong bit and at most five ties, the vote finds the part that
  was sent, however damaged each copy is. That goes for the second vote on the coarse part too. For the
  fine part, it counts just when a copy is within four bits of it, as step 3 says. A vote with more than
  five ties finds nothing.
- Suppose that one boat drifts within its cell, and each copy has at most one flipped bit. Then any report
  that's read has the right vessel, emergency and cell, and any square is one that the boat sent. If its
  emergency changes too, a reading with the right vessel and cell is still a report that it sent.
- Every square comes from a close copy that has that fine part, or from a vote that's within four bits of
  a copy that isn't far. Taking out a far copy doesn't change the square, or whether there is one, so long
  as the same coarse part is settled.
- The square that's read is never older than one that a close copy has intact.
- A reading is `whole` just when some copy gives the same report alone.
- `is_close` is true just when a copy isn't set aside, and its distance is five or less. Copies that are
  close to one report are never `different_calls`.
- Reading together fails as `different_calls` just when two copies each have a sound coarse part, and
  those differ in their vessel, emergency or cell.
- Unless it fails that way, it keeps any coarse report that one copy gives alone, and succeeds if any
  copy is sound alone.
- A single copy gives just the report or coarse report that it gives alone.
- The copies that are set aside are just those in step 1. Adding one, anywhere in the list, never
  changes the answer.
- `unpack_copies` and `is_close` never panic, loop forever or allocate.

Where the proofs stop:
- They don't say that any other damage is noticed. See "What the checks miss". If a badly damaged copy
  passes its checks, it can overrule any number of good ones.
- They don't cover a drifting boat's copies that have two or more flipped bits, or a vote on the coarse
  part among copies with different emergencies.
- They don't say that a second call is noticed. See "What reading together misses".
- They assume that there's memory for an area's text.
- They assume the standard library's claims. Allocation is checked in this package's native build, and
  not in your program or in JavaScript.

## What's checked at run time
If you build a `Position`, `Cell` or `Offset` directly, its ranges are checked in your code, which
panics on a bad number. For numbers from outside, use `Position.of`, `Row.of`, `Column.of` or
`Steps.of`.

## What's only tested
- Which emergency has which code, and the words that each `Damage` and `Loss` prints.
- Which copies are left out of the second vote on the coarse part, that every copy that isn't far votes on
  the fine part, and whether a reading is `joined` or `voted`. `unpack_copies` is compared with a plain
  version of its steps, on noisy copies of several calls.
- That `hear` ends, and prints each call in a mix of them. It's in demo/shore.stet.
- That time grows only in step with the number of copies. test/many_copies.stet reads a million.
- The nine times in ten, on 10,000 noisy calls from a boat that isn't moving.
- That one vessel's offset is refused at the end of another's frame, for one pair of frames. For a few
  pairs it isn't.
- That other implementations agree. The package is compared with four known frames, the standard
  library's CRCs, a plain packer, and a plain receiver that's given mixes of faults at each size.
