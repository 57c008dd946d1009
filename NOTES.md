# Notes

## Rules that must always hold
1. The shore reads exactly the report that the beacon packed.
2. A fine offset never changes the coarse cell's bits, even at the cell's edge. Damage to it never costs
   the shore the vessel, the emergency or the cell.
3. A frame that's read alone fails if it has one to five flipped bits, and the failure names the first
   check that covers one. With up to five, any area that's read contains the vessel, even if the frame is
   cut short.
4. Reserved bits are sent as zero, and nothing is read from a frame that has one set, whether it's read
   alone or put together from copies.
5. A frame whose last 28 bits are zeros never names a square. Ones followed by zeros, or zeros followed
   by ones, never give a report, not even a coarse one.
6. Every report has a line of 56 characters in degrees and minutes, in README.md's form. Each printed edge
   is within half a thousandth of a minute of the area's own, and the printed area contains all of it.
7. Given copies of one frame, each with at most five flipped bits and perhaps cut short, any area that's
   read contains the vessel, so long as each vote that's taken has at most five bits that are tied or
   wrong. If it has no wrong bit and at most five ties, a vote finds the part that was sent. For the fine
   part, a copy also has to vouch for it.
8. Copies from one boat that drifts within its cell, each with at most one flipped bit, never give a
   square that none of them sent, even if its emergency changes. So a copy with another emergency can't
   vouch for a voted square.
9. The square that's read is never older than one that a close copy has intact.
10. Adding a copy that's set aside, anywhere in the list, never changes the answer. A far copy never
    supplies the fine part, nor votes on it.
11. Unless it fails as `different_calls`, reading together keeps any coarse report that one copy gives
    alone, and succeeds if one copy would. A single copy gives just what it gives alone.
12. No frame or list of copies can crash a receiver, and no report can crash a beacon.
13. `unpack_copies` and `is_close` need no heap, and the time to read copies grows only in step with their
    number.
14. README.md's `hear` always ends, and prints the vessel and emergency with each area.
15. The layout in README.md is the network's, and can't change once beacons are at sea.

## Other rules
- A copy that fails its coarse check takes part even if a reserved bit is set, since that bit may be
  noise like any other. So it may vote or give its fine part.
- A copy that's left out of the second vote on the coarse part still takes part in the fine part, unless
  it's far.
- After `different_calls`, `hear` starts with the call of the oldest copy that has a sound coarse part.
- 90° N and 180° E belong to the last row and column. 180° W is the same meridian, but is sent as the
  first column.
- The firmware imports the package as it is, so there are no exports.
