# Reviews

## 2027-01-07, at c385dbe
**No bug found.**

### What was tried
All of it went through a separate program that imports the package.
- 600,000 inputs were compared with a separate model of README.md's rules, with no difference. A third
  were positions, most at the edges of squares, cells, degrees and the globe, each with its frame and
  line of text. A third were frames that were flipped, faded, cut short, too long or out of range. A
  third were lists of up to seven such copies, from one boat or two.
- The ticket's eight lines, README.md's two programs, the demo, and each example in "What the checks
  miss" give what they say.
- 1.3 million noisy calls were built from a known answer, for a still boat, a drifting one and two boats.
- A fine part never fits the same vessel's frame for a neighboring cell, or for another emergency.
  Dead air needs at least four flipped bits to give a coarse report.
- A million copies take 0.24 s, and a tenth as many take 0.03 s. Packing and unpacking take 27 ns together.

### For the owner to decide
Each of these follows the rules as they're written, but could mislead a search with no warning. F is
`0e01f70a55ddb4c0d27d588f5e9da2b5`: vessel 235009802, on fire at 49°57.438'N, 005°12.390'W. F(39) is F
with bit 39 flipped.

1. **A second boat's call can go unnoticed.** G is `0e03394b35e5b44095f54f0010017611`: vessel 235092299,
   sinking. G(120), G(100) and G(80) give G's report, `voted`. With F before them, they give F's report,
   `whole`, with no sign of G. For two boats with three copies each and 2% of bits flipped, 18% of lists
   failed as `different_calls`, 49% named just one boat, and 33% gave nothing. A change of emergency is
   lost in the same way: F, and then `0e01f70a35ddb4c05417398f5e9dfcf0` (the same boat, now sinking) with
   those three flips, give `fire`. Should the caller be told when other copies are far from the answer?
2. **A drifting boat's copies can vote for a square that none of them sent.** The rule on lightly damaged
   copies is about one frame, and a boat that moves 3 m sends another. These three were sent within 40 m
   of each other, and have one flipped bit each (39, 39 and 38): `0e01f70a55ddb4c0d27d580f5e9da2b5`,
   `0e01f70a55ddb4c0d27d580f9ea6693e` and `0e01f70a55ddb4c0d27d58d03e9f720f`. They give a square at
   49°54.360'N, `voted`, which is 5.7 km south of the boat. Each alone gives the right cell. It's rare:
   it happened once in 300,000 drifting calls of four copies at 5% noise, and never in 600,000 of three at
   2%. Drift also cuts README.md's "nine times in ten" to about three in four. Should a voted square be
   passed on with its cell as a fallback?
3. **One bad copy that passes its checks overrules any number of good ones.** Ten of F and then
   F(39, 36, 21, 7, 5, 4) give a square 5 km south, `whole`. Two sound frames from vessel 235035182 and
   then its faded one, `0e025a2e55ddb4c08ad4918f58000000`, give a square 3 km west, `whole`. Should a
   jump of kilometers between copies be reported?
4. **The other gaps in "What the checks miss" are still there.** Eight flipped bits turn F into an
   `unspecified` call at 166° W. Another vessel's last five bytes move its square 9 km. Copies that share
   their flips move it 5 km. A fade in the coarse part puts vessel 237322128 at 77° W, which the owner has
   already accepted as a limit. Closing the first two would take a new layout.
