# Notes

## Open questions
- **Does rule 20 cover a boat whose emergency changes as it drifts?** It's taken to, since that's still one
  boat. The four-bit limit isn't enough then. Take the first 11 bytes of vessel 235009802's fire, and three
  `sinking` copies from offsets (2299, 3741), (2292, 3733) and (2290, 3738), each with one flip in its coarse
  part. They vote for (2292, 3741), which is within four bits of one of them. So a copy that's within one bit
  of the same call with another emergency can't be the one that a vote is near, and this list is `fine_lost`.

## Rules that must always hold
1. The shore reads exactly the report that the beacon packed.
2. A fine offset never changes the coarse cell's bits, even at the cell's edge.
3. A frame that's read alone fails if it has one to five flipped bits, and the failure names the first
   check that covers one.
4. Reserved bits are sent as zero, and nothing is read from a frame that has one set, whether it's read
   alone or put together from copies.
5. Damage to the fine offset never costs the shore the vessel, the emergency or the cell.
6. Any area that's read from a frame alone contains the vessel, if the frame is whole, is cut short,
   has up to five flipped bits, or is both cut short and flipped. README.md says what else may pass.
7. No frame or list of copies can crash a receiver, and no report can crash a beacon.
8. A frame whose last 28 bits are zeros never names a square.
9. Ones followed by zeros, or zeros followed by ones, never give a report, not even a coarse one.
10. Given copies of one frame, each with at most five flipped bits and perhaps cut short, any area
    that's read contains the vessel, so long as each vote that's taken has at most five bits that are
    tied or wrong. If it has no wrong bit and at most five ties, a vote finds the part that was sent.
    For the fine part, a 16-byte copy in that vote also has to be within four bits of it.
11. Unless it fails as `different_calls`, reading together keeps any coarse report that one copy gives
    alone, and succeeds if one copy would. A single copy gives just the report or coarse report that it
    gives alone.
12. Adding a copy that's set aside, anywhere in the list, never changes the answer.
13. Reading copies together needs no heap, and its time grows only in step with their number. Asking
    whether a copy is close needs no heap either.
14. Every report has a line in degrees and minutes, which has the form in README.md and is 56 characters
    long.
15. Each printed edge is within half a thousandth of a minute of the area's own edge.
16. The printed area contains the whole of the report's area, so rules 6 and 10 hold of it too.
17. README.md's `hear` always ends, and prints the vessel and emergency with each area.
18. A far copy never supplies the fine part, nor votes on it.
19. The square that's read is never older than one that a close copy has intact.
20. Copies from one boat that drifts within its cell, each with at most one flipped bit, never give a
    square that none of them sent.

## Other rules
- A frame "with only the coarse fix" is either a good frame with no offset, or one whose end was damaged
  or lost. The second fails, and the failure carries the vessel, the emergency and the cell.
- One sound frame gives its square. The shore doesn't wait for a second.
- A copy that fails its coarse check takes part even if a reserved bit is set, since that bit may be
  noise like any other. So it may vote or give its fine part.
- The latest close copy whose fine part is sound gives it even if it has only the coarse fix, and an
  earlier one has an offset.
- A copy that's left out of the second vote on the coarse part still takes part in the fine part, unless
  it's far.
- After `different_calls`, `hear` starts with the call of the oldest copy that has a sound coarse part.
- The layout in README.md is the network's, and can't change once beacons are at sea.
- The firmware imports the package as it is, so there are no exports.
- A position is rounded south and west to its square, so one on a line belongs to the square north or
  east of it. 90° N and 180° E belong to the last row and column.
- 180° E and 180° W are the same meridian, but are sent as the last column and the first.
- No vessel number is special, not even 0.
