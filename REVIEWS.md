# Reviews

## 2027-01-07, at 8ac1876
I called the released library from C++, and checked it with plain geometry of my own.

**Tried, and found nothing wrong:**
- About 250,000 random awkward drawings, from 6 units across to 60,000,000,000, through all four calls,
  with slack and least areas. I checked the outlines, what's material, the offsets' distances, and what
  bridges add and hold.
- Turned squares cut into tiles, then welded or subtracted with a slack. None left a hole or a crumb.
- The ticket's cases, empty input, the extreme numbers, eight threads at once, 200,000 calls in a row,
  and small stacks.
- The time for gears, lettering, traced outlines, hinges, 2,000 copies of a shape and 10,000 islands.

I saw no wrong outline to cut. Two of the bugs are in the marks, and one is in speed.

### Bugs
**1. A sharp tip or crevice is lost with no mark, if its point has a side a unit or two long.**
- Input: two discs of radius 5000, centered at (0,0) and (-9138,866). Each has 100 points, at
  multiples of 3.6 degrees, rounded to the grid. Offset them by 100.
- Right: two marks. The discs meet in two crevices of about 50 degrees, at (-4756,-1543) and
  (-4382,2409). README.md says that a tip sharper than 55 degrees is marked, and rule 5 that nothing
  thin is lost without a mark.
- Seen: no marks. Of 20,000 such pairs that cross at 45 to 50 degrees, 52 lacked a mark.
- Smaller: offset (0,0) (4994,-243) (3297,3759) by -100, and its tip of 51.5 degrees gets a mark 185
  units long. Add (0,1) as a last point, as in a path that closes a unit off, and there's no mark.
  Tips of 45 degrees or less were always marked, even with points 3 units apart.

**2. A sturdy right angle is marked as a lost thin feature.**
- Input: from the panel (0,0) (6364,6364) (2121,10607) (-4243,4243), subtract the notch (-990,3253)
  (3394,7637) (1273,9758) (-3111,5374) with a slack of 2. Offset the result by -100. These are two
  rectangles turned by 45 degrees, handled as README.md advises, and nothing is under 1400 wide.
- Right: no marks, by rule 5, and since README.md says that a corner of 60 degrees or more has none.
- Seen: a mark from (-3168,5318) to (-3058,5376), over a corner of the notch. About 1 in 200 turned
  notches had one, and as many turned tabs that were welded with a slack of 2 and offset by 100.
- With no slack: offset the square (0,0) (-4983,411) (-5394,-4572) (-411,-4983) (-1,1) by -100. Its
  first corner gets a mark about 80 units across. Without the last point it gets none.

**3. Growing many small shapes into one takes minutes and gigabytes.**
- Input: 100 by 100 dots, 2000 apart, each of radius 500 and 16 points, which is 160,000 points.
  Offset them by 40,000. That's a backing plate with a 40 mm border, for a halftone 200 mm wide.
- Right: one piece, in seconds. Offsetting by 1,500 and then by 38,500 gives one in 6 s. README.md
  gives 10 s for a million points, and its list of slow cases doesn't have this one.
- Seen: one piece, after 168 s and 6.6 GB. With 9 GB of address space it threw `std::bad_alloc`. By
  20,000 it took 58 s and 2.3 GB, and a tolerance of 50 hardly helped.

### For the owner to decide
The first four are as NOTES.md or README.md describes, but could spoil a cut.
- **A least area takes a sturdy hole without a mark.** A square hole 390 wide, offset by 100 with the
  advised 40,000, is gone with no warning, though it's nearly twice the kerf. This is the open
  question in NOTES.md.
- **A pinhole between two pieces that touch at points outlasts any least area.** Weld (0,0) (5000,0)
  (5000,5000) (0,5000) (0,2510) (10,2500) (0,2490) and (-5000,0) (-10,0) (0,2490) (-10,2500) (0,2510)
  (-10,5000) (-5000,5000) with 40,000. The gap of 200 square units between them stays.
- **A piece that's fenced in by parts is neither bridged nor called loose.** Put four squares 1000 wide
  corner to corner round a gap, and one 600 wide in the gap. `bridge` gives no bridges and nothing loose.
- **A seam that's just over the slack at one end stays open all along.** Weld (0,0) to (10000,10000)
  and (0,10000) (10000,10003) (10000,20000) (0,20000) with a slack of 2. They stay two pieces, though
  most of the seam is within the slack.
- **README.md's 10 s for a million points is for curves.** 250,000 squares took 43 s and 2.2 GB to
  shrink by 100. The million points of lettering in `large_test` took 15 s on the same machine.

## 2027-01-07, at 70ca283
A second review of the same code, again from C++, where the first didn't look. **I found no new bug.**
The three above are still open.

**Tried, and found nothing wrong but what's listed below:**
- Where bridges go, against a search of every pair of sides, in all three directions: 37,000 nested
  drawings with 257,000 bridges. Shuffling and reversing the outlines changed no piece.
- 94,000 drawings of tiny islands along slanting walls up to 80,000,000,000 long, through all four
  calls. None threw, and bridging removed nothing.
- A slack on curved and star-shaped inlays that were flattened in two ways. Also 1,600,000 turned or
  ill-fitting sets of rectangles and triangles, against the exact drawing. None left a hair.
- Marks on 63,000 drawings of fins, slits, lenses and moats, and on 20,000 slivers that a least area
  took. No thin feature was lost without one.
- False marks on polygons, ellipses, fine circles and butt joints, and after bridging or an earlier
  offset. They showed only on curves whose sides are a unit or two long, which looks like bug 2 above.
- The time for fans, sunbursts, spirals, hatching and perforated sheets, and for bridging a million
  points in five layouts. No bridging took over 1.4 times as long as the offset, where I timed both.
- Calls before `main`, on a coroutine's stack, in each rounding mode and with floating-point traps on.
  Also README.md's example, and odd arguments to the demo.

### For the owner to decide
These are all within what README.md and NOTES.md allow. "The frame" is (0,0) to (10000,10000), with the
hole (2000,2000) to (8000,8000).
- **A bridge can hang on a hair, with no warning.** Bridge the frame, the hair (2000,5000) to
  (3500,5002) and the island (4000,4000) to (6000,6000), with a width of 400 and a reach of 5000. The
  bridge starts at the hair's end, so 2 units hold the island. Nothing is loose, and offsetting by 100
  gives no mark. The cusp between two round cutters that barely overlap does the same: a bridge 400
  wide hung on under 20 units.
- **A crumb gets a whole bridge, if the least area goes only to the last call,** as README.md advises.
  Bridge the frame and the crumb (5000,5000) to (5003,5003), with a width of 1500 and a reach of 5000.
  A stub of 5,400,000 square units now juts into the hole, and offsetting with a least area of 40,000
  keeps it. Giving the least area to the call before `bridge` too avoids that.
- **Shapes that overlap along one line are far slower if the line slants.** README.md gives 9 s and
  2 GB for 3,000. Weld the rectangles (100i,0) to (100i+100000,1000+i), for i from 0 to 999, turned by
  0.3 radians. That takes 12 s and 3.2 GB, against 1.5 s and 0.24 GB unturned. 1,500 such, each
  150,000 long, take 26 s and 6.4 GB.
- **A shape that's drawn twice loses its own slits to a slack.** One shape with the outlines (0,0) to
  (1000,200) and (400,50) to (401,150) keeps its slit with a slack of 2. Two copies of it don't.
- **A slack can leave a speck where a sharp tip just touches a cutter's edge.** From (147,-280) (9,-424)
  (3,-141), subtract (-133,-427) (145,-139) (-421,-149) with a slack of 2. The tip stays as a piece of
  half a square unit. It's too small for any useful least area to keep.
