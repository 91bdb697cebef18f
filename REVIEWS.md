# Reviews

## 2027-01-07, at 8ac1876
I called the released library from C++, and checked it with plain geometry of my own.

**Tried, and found nothing wrong:**
- About 250,000 random awkward drawings, from 6 units across to 60,000,000,000, through all four calls,
  with slack and least areas. I checked the outlines, what's material, the offsets' distances, and what
  bridges add and hold.
- Turned squares cut into tiles, then welded or subtracted with a slack. None left a hole or a crumb.
- The ticket's cases, empty input, the extreme numbers, eight threads at once, 200,000 calls in a row,
  and small stacks.
- The time for gears, lettering, traced outlines, hinges, 2,000 copies of a shape and 10,000 islands.

I saw no wrong outline to cut. Two of the bugs are in the marks, and one is in speed.

### Bugs
**1. A sharp tip or crevice is lost with no mark, if its point has a side a unit or two long.**
- Input: two discs of radius 5000, centered at (0,0) and (-9138,866). Each has 100 points, at
  multiples of 3.6 degrees, rounded to the grid. Offset them by 100.
- Right: two marks. The discs meet in two crevices of about 50 degrees, at (-4756,-1543) and
  (-4382,2409). README.md says that a tip sharper than 55 degrees is marked, and rule 5 that nothing
  thin is lost without a mark.
- Seen: no marks. Of 20,000 such pairs that cross at 45 to 50 degrees, 52 lacked a mark.
- Smaller: offset (0,0) (4994,-243) (3297,3759) by -100, and its tip of 51.5 degrees gets a mark 185
  units long. Add (0,1) as a last point, as in a path that closes a unit off, and there's no mark.
  Tips of 45 degrees or less were always marked, even with points 3 units apart.

**2. A sturdy right angle is marked as a lost thin feature.**
- Input: from the panel (0,0) (6364,6364) (2121,10607) (-4243,4243), subtract the notch (-990,3253)
  (3394,7637) (1273,9758) (-3111,5374) with a slack of 2. Offset the result by -100. These are two
  rectangles turned by 45 degrees, handled as README.md advises, and nothing is under 1400 wide.
- Right: no marks, by rule 5, and since README.md says that a corner of 60 degrees or more has none.
- Seen: a mark from (-3168,5318) to (-3058,5376), over a corner of the notch. About 1 in 200 turned
  notches had one, and as many turned tabs that were welded with a slack of 2 and offset by 100.
- With no slack: offset the square (0,0) (-4983,411) (-5394,-4572) (-411,-4983) (-1,1) by -100. Its
  first corner gets a mark about 80 units across. Without the last point it gets none.

**3. Growing many small shapes into one takes minutes and gigabytes.**
- Input: 100 by 100 dots, 2000 apart, each of radius 500 and 16 points, which is 160,000 points.
  Offset them by 40,000. That's a backing plate with a 40 mm border, for a halftone 200 mm wide.
- Right: one piece, in seconds. Offsetting by 1,500 and then by 38,500 gives one in 6 s. README.md
  gives 10 s for a million points, and its list of slow cases doesn't have this one.
- Seen: one piece, after 168 s and 6.6 GB. With 9 GB of address space it threw `std::bad_alloc`. By
  20,000 it took 58 s and 2.3 GB, and a tolerance of 50 hardly helped.

### For the owner to decide
The first four are as NOTES.md or README.md describes, but could spoil a cut.
- **A least area takes a sturdy hole without a mark.** A square hole 390 wide, offset by 100 with the
  advised 40,000, is gone with no warning, though it's nearly twice the kerf. This is the open
  question in NOTES.md.
- **A pinhole between two pieces that touch at points outlasts any least area.** Weld (0,0) (5000,0)
  (5000,5000) (0,5000) (0,2510) (10,2500) (0,2490) and (-5000,0) (-10,0) (0,2490) (-10,2500) (0,2510)
  (-10,5000) (-5000,5000) with 40,000. The gap of 200 square units between them stays.
- **A piece that's fenced in by parts is neither bridged nor called loose.** Put four squares 1000 wide
  corner to corner round a gap, and one 600 wide in the gap. `bridge` gives no bridges and nothing loose.
- **A seam that's just over the slack at one end stays open all along.** Weld (0,0) to (10000,10000)
  and (0,10000) (10000,10003) (10000,20000) (0,20000) with a slack of 2. They stay two pieces, though
  most of the seam is within the slack.
- **README.md's 10 s for a million points is for curves.** 250,000 squares took 43 s and 2.2 GB to
  shrink by 100. The million points of lettering in `large_test` took 15 s on the same machine.
