# beacon
This package packs a small boat's distress report into a 128-bit frame, and unpacks it on shore. A frame's
first 11 bytes are its **coarse part**, which has the vessel, the emergency and a **cell** about 11 km
long. The last five are its **fine part**, whose offset picks a **square** under 3 m long in that cell.
Each part has its own check, so a frame with a damaged end still gives the cell.

A beacon repeats its call, and the shore can read those copies together. With 2% of bits flipped, three
copies give the boat's square about one time in five if they're read alone, and nine times in ten together.

## How to use it
Add it to your program with `stet add PATH_TO_THIS_FOLDER boats/beacon`. This program sends one frame, and
reads it whole, damaged and cut short. To try it in this folder, use `stet run demo/main.stet`.

```stet
import boats/beacon { Position, Report }

fn main() {
  // On the beacon. Angles are in millionths of a degree, with north and east positive.
  position = Position.of(49_957_310, -5_206_480) else return
  frame = beacon.pack(Report.at(235_009_802, :fire, position))
  Console.print("sent {frame.hex(32)}")

  sent = frame.be_bytes()
  receive(sent)
  receive(with_a_flipped_bit(sent, 13))
  receive(sent[..12])
  receive(with_a_flipped_bit(sent, 2))
}

// On shore. A damaged frame may still say who is in trouble, and roughly where.
fn receive(bytes: [u8]) {
  report = beacon.unpack_bytes(bytes) catch damage {
    Console.print("damaged: {damage}")
    damage.coarse_report() else return
  }

  Console.print("vessel {report.vessel}, {report.emergency}: search {report.area_text()}")
}

fn with_a_flipped_bit(bytes: [u8; 16], at: Int) -> [u8; 16] {
  var damaged = bytes
  damaged[at] ^= 1
  damaged
}
```

It prints:

```
sent 0e01f70a55ddb4c0d27d588f5e9da2b5
vessel 235009802, fire: search 49°57.438'N to 49°57.440'N, 005°12.390'W to 005°12.388'W
damaged: the fine check failed
vessel 235009802, fire: search 49°54.000'N to 50°00.000'N, 005°18.000'W to 005°12.000'W
damaged: the frame was cut short after its coarse part
vessel 235009802, fire: search 49°54.000'N to 50°00.000'N, 005°18.000'W to 005°12.000'W
damaged: the coarse check failed
```

The next program, demo/shore.stet, reads copies together. More than one boat may be in trouble even if a
reading succeeds, so **always go on to the copies that aren't close to the call you found,** as `hear` does.

```stet
import boats/beacon { Report }
import codec

fn main() {
  // Three copies of one boat's call, with two flipped bits each, and then another boat's call.
  arrived = [
    "0f01f70a55ddb4c0d27d588f1e9da2b5",
    "0e01f70a55ddb4c4d27d588f5e9db2b5",
    "0e01f70a51ddb4c0d27d588f5e9da2bd",
    "0e03394b35e5b44095f54f0010017611",
  ].map(hex => codec.from_hex(hex) else panic("that isn't hex"))

  hear(arrived.map(bytes => bytes[..]))
}

// The copies are oldest first, each as the bytes that arrived.
fn hear(copies: [[u8]]) {
  var unread = copy copies
  while not unread.is_empty() {
    call = print_call(one_call(unread)) else return
    others = unread.filter(bytes => not beacon.is_close(bytes, call))

    // A vote can find a call that no copy is close to. Reading on would only find it again.
    if others.size == unread.size { return }
    unread = others
  }
}

// If the copies are of different calls, keeps just those that are close to the first.
fn one_call(copies: [[u8]]) -> List<[u8]> {
  _ = beacon.unpack_copies(copies) catch loss {
    if loss is :different_calls and copies.filter_map(read_alone).first() is some(call) {
      return copies.filter(bytes => beacon.is_close(bytes, call))
    }
  }

  copy copies
}

fn print_call(copies: [[u8]]) -> Report? {
  reading = beacon.unpack_copies(copies) catch loss {
    Console.print("{loss}")
    report = try loss.coarse_report()
    Console.print(alert(report))
    return report
  }

  Console.print("{alert(reading.report)} ({reading.how})")
  reading.report
}

fn read_alone(bytes: [u8]) -> Report? {
  beacon.unpack_bytes(bytes) catch damage { return damage.coarse_report() }
}

fn alert(report: Report) -> Text {
  "vessel {report.vessel}, {report.emergency}: search {report.area_text()}"
}
```

It prints:

```
vessel 235092299, sinking: search 50°06.000'N to 50°06.002'N, 005°30.000'W to 005°29.998'W (whole)
vessel 235009802, fire: search 49°57.438'N to 49°57.440'N, 005°12.390'W to 005°12.388'W (voted)
```

## What's proved
The proofs cover every input. Each file that's named here states its rules in the same order, or says where
they are. The words that aren't defined yet, such as "close", "far" and "vouch", are in the reference below.

**One frame** (proved.stet)
- Unpacking a packed report gives the same report, and no other frame unpacks to it.
- Changing the offset, or moving inside a cell, never changes the coarse part. No square reaches outside
  its cell.
- Flipping any single bit makes a check fail, and so does flipping up to five. It's the coarse check if
  any flip is in that part. Otherwise it's the fine check, unless the frame is cut short.
- Reserved bits are sent as zero, and a frame with one set gives no report, not even a coarse one.
- If a frame has at most five flipped bits, any area that's read contains the vessel, even if the frame
  is cut short.
- Whatever happens to the fine part, an intact coarse part can still be read.
- A frame whose last 28 bits are zeros always fails, and never names a square. Dead air gives no report.
- A frame of any size fails with the first `Damage` that applies, and is accepted if none does. A coarse
  report has the vessel, emergency and cell that arrived.
- Each field and check is as the frame's table says, and the CRCs equal the textbook division.
- `Position.of` takes just the positions on the globe, unchanged. Cells and squares are counted as the
  table says, and a position on a line goes to the one north or east of it, if there is one.

**The printed area** (proved_area_text.stet)
- Every line has the form and length that the reference gives, with minutes under 60.
- Each printed edge is within half a thousandth of a minute of the area's own.
- The printed area leaves out none of the report's.

**Copies that are read together** (proved_copies.stet)
- Suppose that copies of one frame have at most five flipped bits each, and that any vote has at most five
  bits that are tied or wrong. Then any area that's read contains the vessel, even if copies are cut short.
  The whole report is read if no vote has a wrong bit, and a 16-byte copy that isn't set aside has at most
  four flips in its fine part.
- A vote with no wrong bit and at most five ties finds the part that was sent, however damaged each copy
  is. A fine part then counts just when a copy vouches for it.
- Suppose that a boat drifts within its cell, and each copy has at most one flipped bit. Then any report has
  the right vessel, emergency and cell, and any square is one that the boat sent. If its emergency changes
  too, a reading with the right vessel and cell is still a report that it sent.
- Every square comes from a close copy, or from a vote that a copy vouches for. Taking out a far copy
  doesn't change the square, or whether there is one, so long as the coarse part stays the same.
- The square is never older than one that a close copy has intact.
- The answer is `different_calls` just when two sound coarse parts differ. Otherwise it keeps any coarse
  report that one copy gives alone, and succeeds if any copy would.
- A single copy gives just what it gives alone. A reading is `whole` just when a copy gives that report alone.
- Just the copies in step 1 are set aside, and adding one never changes the answer.
- `is_close` is true of just the close copies, and those are never `different_calls` among themselves.

**Every call** (claimed beside the code)
- No call of the package panics or loops forever. Making a position or a report, packing, unpacking, reading
  copies, `is_close`, and getting a coarse report or an area need no heap.

The proofs assume the standard library's claims, and that there's memory for an area's text. The use of the
heap is checked in this package's native build, and not in your program or in JavaScript.

## What's only tested
- Each emergency has the code in the table, and each `Damage` and `Loss` prints the right words.
- The right copies take part in the second coarse vote and in the fine vote, and a reading is rightly
  called `joined` or `voted`. `unpack_copies` is compared with a plain version of its steps.
- `hear` ends, and prints each call in a mix of them.
- The time to read copies grows only in step with their number, up to a million.
- The nine times in ten holds on 10,000 noisy calls from a boat that isn't moving.
- One vessel's offset is refused at the end of another's frame, for one pair of frames.
- The package agrees with four known frames, the standard library's CRCs, and a plain packer and receiver.

## What can still go wrong
The checks catch noise, and not forgery. Damage that the proofs don't cover may pass them. The frames for
these examples are in tests/limits.tests, and those for `hear` are in demo/shore.tests.
- **Heavier noise can pass.** Six flipped bits can move the square 5 km, and eight can change the emergency
  and the cell.
- **A lost bit can pass.** If the later bits move up and a zero arrives at the end, the square can move 630 m.
- **A fade to zeros can pass.** In the last 27 bits, it can move the square 3 km. If it begins in the coarse
  part it names no square, but about one in 17 million leaves a wrong coarse report.
- **A fade to ones can pass** as a frame with no offset. It then replaces an earlier copy's square with the
  whole cell.
- **The end of another vessel's frame can pass,** with that vessel's offset, for about one pair in 65,536.

Reading copies together has limits of its own.
- **One bad copy that passes its checks can overrule any number of good ones.**
- **Copies that share their flips can mislead.** Three with four flips each can vote for a square 5 km away.
- **So can a drifting boat's copies.** Three from within 30 m, with two flips each, can vote for a square
  5.7 km away. No proof covers a coarse vote among copies with different emergencies, either.
- **An old square stands if the newer copies would need a vote,** even if the boat has moved 2.8 km.
- **Stray copies can lose a call that needs a vote.** Four of silence, with a click in each, outvote three
  lightly damaged copies. They needn't outnumber a call, since the same four can lose five badly damaged ones.
- **Near silence can invent a call.** Two copies that are each two flips from dead air can fail as
  `fine_lost`, with a coarse report for vessel 4261412863 at 90° S.
- **One boat that crosses a cell's edge is `different_calls`.** `hear` prints it once for each cell.
- **A call can be missed.** If neither of two calls has a sound coarse part, their copies can spoil each
  other's vote. Nor is a call found if it has too few copies to mend their damage.
- **`hear` can print a call twice,** perhaps with an older square, if it also has badly damaged copies. It
  reads the list again for each call.

## Reference
### Calls
| Call | What it does |
|-|-|
| `Position.of(latitude, longitude)` | Returns a position, or none if it's off the globe. |
| `Report.at(vessel, emergency, position)` | Makes a report with a cell and an offset. |
| `Report { vessel, emergency, cell: position.cell(), offset: none }` | Makes one with only the coarse fix. |
| `pack(report)` | Returns the `Frame`, which is a `U128`. Send its `be_bytes()`. |
| `unpack(frame)`, `unpack_bytes(bytes)` | Return the report, or fail with a `Damage`. Pass just the bytes that arrived, with no padding. |
| `unpack_copies(copies)` | Takes copies oldest first. Returns a `Reading`, or fails with a `Loss`. |
| `damage.coarse_report()`, `loss.coarse_report()` | Return the report without its offset, if the failure has one. |
| `is_close(bytes, report)` | Returns whether a copy is close to a report. |
| `report.area()` | Returns where to search: the offset's square, or else the whole cell. |
| `report.area_text()` | Returns that area as a line of text. It uses the heap. |

Packing or unpacking takes about 20 ns on a server, with no CRC tables. Reading a long list takes under a
microsecond a copy.

If you build a `Position`, `Cell` or `Offset` directly, your code panics on a number that's out of range. For
numbers from outside, use `Position.of`, `Row.of`, `Column.of` or `Steps.of`.

### The frame
Bit 127 is sent first. A cell is 0.1° on a side, and a square is 0.000025°. Callers see each offset as 0 to 3999.

| Bits | Field | Value |
|-|-|-|
| 127–96 | Vessel | Any 32-bit number |
| 95–93 | Emergency | From 0: `unspecified`, `sinking`, `fire`, `collision`, `aground`, `adrift`, `person_overboard`, `medical` |
| 92–82 | Cell row | 0 to 1799, northward from 90° S |
| 81–70 | Cell column | 0 to 3599, eastward from 180° W |
| 69–64 | Reserved | 0 |
| 63–40 | Coarse check | CRC-24 of bits 127–64, with polynomial 0x00065b, and all 24 bits inverted |
| 39–28 | Offset north | 1 to 4000: the offset from the cell's south edge, plus one |
| 27–16 | Offset east | 1 to 4000: the offset from the cell's west edge, plus one. With only a coarse fix, both fields are 4095 |
| 15–0 | Fine check | CRC-16 of bits 63–16 as they're sent, with polynomial 0x3d65 |

Both CRCs start from all ones, and aren't reflected. A `Damage` is the first of these that applies:

| Case | Meaning | Has a coarse report |
|-|-|-|
| `wrong_size` | Fewer than 11 bytes arrived, or more than 16 | No |
| `coarse_check` | The coarse check doesn't match | No |
| `reserved_bits` | A reserved bit is set | No |
| `cell_range` | The row or the column is off the grid | No |
| `cut_short` | Only 11 to 15 bytes arrived | Yes |
| `fine_check` | The fine check doesn't match | Yes |
| `offset_range` | An offset's field is outside 1 to 4000, unless both are 4095 | Yes |

### The three steps of reading copies
A part is **sound** if the checks above find nothing wrong with it. A copy is **close** to a call if their
coarse parts differ in at most five bits and it isn't set aside. It's **far** if they differ in more than 20.

1. **Set some copies aside.** These are the copies that fail alone as `wrong_size`, `reserved_bits` or
   `cell_range`, and **dead air**, which is just ones and then zeros, or zeros and then ones. Either run may
   be empty.
2. **Settle the coarse part.** Take it from any copy in which it's sound. If there's none, put it to a vote.
   If that finds nothing, leave out each copy that was outvoted on more than 20 bits, and vote once more. A
   tie outvotes nobody.
3. **Find the fine part.** A boat drifts, so the newest one is wanted.
   - Go through the close 16-byte copies, newest first. Take the first fine part that makes a sound frame
     with the settled coarse part, even if it has no offset, or an older copy is sound alone.
   - If there's none, the copies that aren't far vote on the fine part.
   - That vote only counts if one of those copies **vouches** for it. The copy must have all 16 bytes, and a
     fine part within four bits of the voted one.
   - A copy with another emergency can't vouch. That's one whose coarse part is within one bit of what the
     same vessel would send from the same cell in a different emergency.

In a **vote**, each bit takes the value that most copies give it. A short copy votes on the bits that it has,
and a copy that's given twice votes twice. An even split is a tie, and so is a bit that no copy reaches. With
up to five ties, the vote finds the one way of filling them that makes the part sound, if there is one. With
more, it finds nothing.

A `Reading` has the `report`, and `how` it was got. That's `whole` if some copy gives the same report alone,
`voted` if either part came from a vote, and otherwise `joined`. A `Loss` is one of these:

| Case | Meaning | Has a coarse report |
|-|-|-|
| `different_calls` | Two sound coarse parts differ | No |
| `coarse_lost` | Neither vote on the coarse part found anything, or there were no copies | No |
| `fine_lost` | The vote on the fine part found nothing, or didn't count | Yes |

### The area's text
The edges are south, north, west and east, in degrees and minutes, as the examples print them. A line has 56
characters, which is 60 bytes of UTF-8, and no line ending. The equator is `N`, and the prime meridian is `E`.
The 180th meridian is `W` as a west edge, and `E` as an east edge.

Minutes are rounded to the nearest thousandth, and an edge that's halfway goes outward. So two neighboring
squares may overlap by a thousandth.
