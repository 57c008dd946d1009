# Reviews

## 2027-01-07, at c385dbe
**No bug found.**

### What was tried
All of it went through a separate program that imports the package.
- 600,000 inputs were compared with a separate model of README.md's rules, with no difference. A third
  were positions, most at the edges of squares, cells, degrees and the globe, each with its frame and
  line of text. A third were frames that were flipped, faded, cut short, too long or out of range. A
  third were lists of up to seven such copies, from one boat or two.
- The ticket's eight lines, README.md's two programs, the demo, and each example in "What the checks
  miss" give what they say.
- 1.3 million noisy calls were built from a known answer, for a still boat, a drifting one and two boats.
- A fine part never fits the same vessel's frame for a neighboring cell, or for another emergency.
  Dead air needs at least four flipped bits to give a coarse report.
- A million copies take 0.24 s, and a tenth as many take 0.03 s. Packing and unpacking take 27 ns together.

### For the owner to decide
Each of these follows the rules as they're written, but could mislead a search with no warning. F is
`0e01f70a55ddb4c0d27d588f5e9da2b5`: vessel 235009802, on fire at 49°57.438'N, 005°12.390'W. F(39) is F
with bit 39 flipped.

1. **A second boat's call can go unnoticed.** G is `0e03394b35e5b44095f54f0010017611`: vessel 235092299,
   sinking. G(120), G(100) and G(80) give G's report, `voted`. With F before them, they give F's report,
   `whole`, with no sign of G. For two boats with three copies each and 2% of bits flipped, 18% of lists
   failed as `different_calls`, 49% named just one boat, and 33% gave nothing. A change of emergency is
   lost in the same way: F, and then `0e01f70a35ddb4c05417398f5e9dfcf0` (the same boat, now sinking) with
   those three flips, give `fire`. Should the caller be told when other copies are far from the answer?
2. **A drifting boat's copies can vote for a square that none of them sent.** The rule on lightly damaged
   copies is about one frame, and a boat that moves 3 m sends another. These three were sent within 40 m
   of each other, and have one flipped bit each (39, 39 and 38): `0e01f70a55ddb4c0d27d580f5e9da2b5`,
   `0e01f70a55ddb4c0d27d580f9ea6693e` and `0e01f70a55ddb4c0d27d58d03e9f720f`. They give a square at
   49°54.360'N, `voted`, which is 5.7 km south of the boat. Each alone gives the right cell. It's rare:
   it happened once in 300,000 drifting calls of four copies at 5% noise, and never in 600,000 of three at
   2%. Drift also cuts README.md's "nine times in ten" to about three in four. Should a voted square be
   passed on with its cell as a fallback?
3. **One bad copy that passes its checks overrules any number of good ones.** Ten of F and then
   F(39, 36, 21, 7, 5, 4) give a square 5 km south, `whole`. Two sound frames from vessel 235035182 and
   then its faded one, `0e025a2e55ddb4c08ad4918f58000000`, give a square 3 km west, `whole`. Should a
   jump of kilometers between copies be reported?
4. **The other gaps in "What the checks miss" are still there.** Eight flipped bits turn F into an
   `unspecified` call at 166° W. Another vessel's last five bytes move its square 9 km. Copies that share
   their flips move it 5 km. A fade in the coarse part puts vessel 237322128 at 77° W, which the owner has
   already accepted as a limit. Closing the first two would take a new layout.

## 2027-01-07, second review, at 9f07a16
**No bug found.** This one looked only where the review above didn't.

### What was tried
All of it went through separate programs that import the package.
- Other builds: 50,000 positions and 100,000 lists of copies give the same answers in the development,
  plain, release, JavaScript and Wasm builds. `stet release` of the package passes.
- Firmware: a caller that packs and reads copies releases with no C library or heap, for x86-64 and arm64.
  The first was run from C, and was right. Packing takes about 160 bytes of stack, and reading copies 2,500.
- Other kinds of damage: 624,000 frames had a bit lost or added, a byte lost, a late start, a fade to ones,
  or their bits inverted, rotated or reversed. One misled (gap 5). No repeated pair of bytes gives a report.
- Lists with static, near silence, fades, heavy noise, or a boat that crosses into another cell. It takes
  at least two flipped bits to make a fine part fit the same call from a neighboring cell.
- Two million copies take under 0.4 s for each of six kinds of copy, and time grows in step with their number.

### For the owner to decide
Each of these follows the rules as they're written. F and F(39) are as above.

1. **A copy that's pure static can give the square.** F(39), F(30) and F(3) give F's report, `voted`. Add
   `c87cf9e40c6b34d97572d3d0b42f3b30`, which gives nothing alone, and they give a square 5.6 km away,
   `joined`. About one such copy in 65,536 fits, and one is enough, so the risk grows with the list. With
   1,000 copies of static beside a sound coarse part, 1.7% of lists gave a wrong square. With 100 copies
   of one frame and 20% of bits flipped, 33 lists in 20,000 did, though the majority had every bit right
   in all 33. README.md warns only of a copy that passes its checks. Should a copy have to resemble the
   settled coarse part before its fine part is used?
2. **One old sound copy beats any number of newer ones.** N is `0e01f70a55ddb4c0d27d58cdde9d289d`: F's boat,
   2.8 km further north. N(120), N(100) and N(80) give N's report. F, followed by those three 20 times over,
   gives F's, `whole`. The ticket asked for this order, but a `Reading` doesn't say which copy it used, so
   the shore can't tell that the square is old. Should it say, or should README.md say to drop old copies?
3. **Silence with one click in it, or static, spoils a vote.** F(120, 30), F(66, 12) and F(90, 3) give F's
   report. Add two copies of 16 zero bytes, one with bit 50 set and one with bit 60, and they fail as
   `coarse_lost`. Two such copies cut README.md's nine times in ten to four, and two of static cut it to
   under five. Near silence can also invent a call: `ffffffff000000000060000000000000` and
   `fdffffff000000000200000000000000`, each two flips from dead air, give a coarse report for vessel
   4261412863 at 90° S. Should copies that are far from the rest be left out of a vote?
4. **One boat that crosses a cell's edge is `different_calls`.** `0e01f70a55ddb4c0d27d58fa0e9d122f` and
   `0e01f70a55e1b4c0b54fef001e9da176` are F's boat in two squares that touch, at 50° N. Together they give
   no report, and nor will any list that holds both. README.md's `hear` then prints each area, but with no
   vessel or emergency, so one boat looks just like two. Should that example print them?
5. **Two more kinds of damage can pass, which "What the checks miss" doesn't list.** Each is about as rare
   as the fade that it does list. If bit 29 of vessel 235021038's `0e0222ee55ddb4c05658588f5e9d8838` is
   lost, and a zero arrives at the end, its square moves 630 m. If vessel 235108445's last five bytes fade
   to ones (`0e03785d55ddb4c038bc50ffffffffff`), that's a sound frame with only the coarse fix, and it
   replaces the square from an earlier sound copy with the whole cell.
