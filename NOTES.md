# Notes

## Open questions
- **May a fade that begins in the coarse part leave the wrong cell?** About one in 17 million does, as
  README.md shows. It's taken to be heavier damage than rule 6 covers. A beacon could have sent those
  same 11 bytes, so refusing them would break rule 1.

## Rules that must always hold
1. The shore reads exactly the report that the beacon packed.
2. A fine offset never changes the coarse cell's bits, even at the cell's edge.
3. A frame with one to five flipped bits fails, and the failure names the first check that covers one.
4. Reserved bits are sent as zero, and nothing is read from a frame that has one set.
5. Damage to the fine offset never costs the shore the vessel, the emergency or the cell.
6. Any area that's read from a frame contains the vessel, if the frame is whole, is cut short, has up
   to five flipped bits, or is both cut short and flipped. README.md says what else may pass.
7. No frame can crash a receiver, and no report can crash a beacon.
8. A frame whose last 28 bits are zeros never names a square.
9. Ones followed by zeros, or zeros followed by ones, never give a report, not even a coarse one.

## Other rules
- A frame "with only the coarse fix" is either a good frame with no offset, or one whose end was damaged
  or lost. The second fails, and the failure carries the vessel, the emergency and the cell.
- One sound frame gives its square. The shore doesn't wait for a second.
- The layout in README.md is the network's, and can't change once beacons are at sea.
- The firmware imports the package as it is, so there are no exports.
- A position is rounded south and west to its square, so one on a line belongs to the square north or
  east of it. 90° N and 180° E belong to the last row and column.
- 180° E and 180° W are the same meridian, but are sent as the last column and the first.
- No vessel number is special, not even 0.
