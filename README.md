# beacon
Packs a small boat's distress report into a 128-bit frame, and unpacks it on shore.
