# Notes

## Open questions
- **What is "a frame that arrives with only the coarse fix"?** The beacon may have had no fine fix, or
  the end of the frame may have been damaged or lost on the way. Both can be read. The first is a good
  frame with no offset. The second fails, as any flipped bit must, and the failure carries the
  vessel, the emergency and the cell.
- **Is the layout right for the network?** SPEC.md gives no field widths, grid, emergency kinds or
  check codes, so they were chosen here. They can't change once beacons are at sea.
- **How much damage must rule 6 survive?** No check catches everything, and README.md lists what these
  miss. Heavier noise, or the end of another vessel's frame, can pass the fine check about one time in
  65,536. Should the shore wait for a second frame before it narrows a search to a square?
- **Can a radio deliver more than 16 bytes?** One stray byte after a good frame loses the whole call, as
  `wrong_size`. The first 16 could be read instead, but that would drop a second frame without a word.
- **What does the beacon's firmware run on?** Only Stet programs can call this package, and Stet has no
  target for a microcontroller or a 32-bit processor. Firmware in C on a 64-bit one would need exports.

## Rules that must always hold
1. The shore reads exactly the report that the beacon packed.
2. A fine offset never changes the coarse cell's bits, even at the cell's edge.
3. A frame with one to five flipped bits fails, and the failure names the first check that covers one.
4. Reserved bits are sent as zero, and nothing is read from a frame that has one set.
5. Damage to the fine offset never costs the shore the vessel, the emergency or the cell.
6. Rescuers are never sent to an area that the vessel's position is outside.
7. No frame can crash a receiver, and no report can crash a beacon.
8. A frame whose last 28 bits are zeros never names a square.
9. Ones followed by zeros, or zeros followed by ones, never give a report, not even a coarse one.

## Other rules
- A position is rounded south and west to its square, so one on a line belongs to the square north or
  east of it. 90° N and 180° E belong to the last row and column.
- 180° E and 180° W are the same meridian, but are sent as the last column and the first.
- No vessel number is special, not even 0.
