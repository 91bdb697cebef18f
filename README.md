# outlines
A geometry library for a C++ laser cutting application. It welds, subtracts and offsets closed
outlines on an integer grid, returns pieces with their holes, and marks where an offset made a thin
feature vanish. It can leave out pinholes and crumbs, and it bridges islands, so that they don't fall
out. It's written in Stet, with a sweep line and exact arithmetic.

## Build it and run the demo
    stet release outlines.stet --lib c -o dist/c
    make
    dist/lamp dist

The demo, cpp/lamp.cpp, draws the side of a plywood lamp and runs it on a simulated machine. It
bridges the lamp's star, reports any weak bridges and loose pieces, and writes dist/before.svg and
dist/after.svg, with the marks in red. Try a wider kerf with `dist/lamp dist 3500`, or a reach that's
too short for the star with `dist/lamp dist 300 2000`.

## Call it
```cpp
#include <cstdio>
#include "outlines.hpp"

int main() {
  using namespace outlines;

  // Here a unit is a micrometer.
  Shape panel{{{{0, 0}, {50000, 0}, {50000, 30000}, {0, 30000}}}};
  Shape tab{{{{50000, 10000}, {54000, 10000}, {54000, 20000}, {50000, 20000}}}};
  Shape slot{{{{10000, 5000}, {14000, 5000}, {14000, 25000}, {10000, 25000}}}};
  Shape slit{{{{30000, 5000}, {30100, 5000}, {30100, 25000}, {30000, 25000}}}};

  Pieces part = subtract({panel, tab}, {slot, slit});
  Offset beam = offset(as_shapes(part), 100);  // Half of a 0.2 mm kerf.

  // Prints "1 piece, 1 hole, 1 mark". The slit is too narrow for the beam.
  std::printf("%zu piece, %zu hole, %zu mark\n", beam.pieces.size(), beam.pieces[0].holes.size(),
              beam.vanished.size());
}
```
Save that as example.cpp, and after `make`:

    g++ -std=c++17 -Icpp -Idist/c example.cpp dist/c/*.o dist/c/liboutlines.a -pthread -o dist/example

| Call | Returns |
|-|-|
| `weld(shapes, slack = 0, least_area = 0)` | What's in any of the shapes. |
| `subtract(shapes, cutters, slack = 0, least_area = 0)` | What's in any of the shapes and none of the cutters. |
| `offset(shapes, distance, tolerance = 1, least_area = 0)` | The weld, grown by the distance or shrunk if that's negative, and the marks. |
| `bridge(shapes, width, reach, direction = Direction::any)` | The weld with its islands joined on, the bridges, which of them are weak, and which pieces are still loose. |

Coordinates and distances may be up to 100,000,000,000 either way, a slack or a reach from 0 to that,
and a width from 10 to that. A least area is from 0 to 1,000,000,000,000,000,000. Anything else
throws `std::invalid_argument`, with a message that says which number it was.

**Shapes.** A shape is a list of outlines, which may touch, overlap or cross themselves. Its `fill`
says what's material. With `even_odd`, the default, each outline swaps material and hole, whichever
way it runs. With `nonzero`, direction counts, as in a font. Separate shapes never cancel.

**Pieces.** A piece has an outer outline, which runs counterclockwise when y is up, and holes, which
run clockwise. An outline never touches itself, and two outlines share at most single points. An
island is a piece of its own, and comes after the piece that it's in. So cut the list backward.

**Rounding.** A crossing goes to the nearest grid point, and any edge that passes within half a unit
of a corner or a crossing, in x and in y, is bent through it (snap rounding). That moves an edge by
less than one unit. A gap that's wider than half a unit may stay open, so if you turn or scale shapes
that should touch, give a slack.

**Slack** is how near counts as touching. **A slack of 2 covers turning and rounding.** For curves
that were flattened in different ways, add how far apart the flattenings may be, and a little spare.
- Two edges of different shapes or cutters are shared if they're no more than the slack apart all
  along the stretch where they run side by side. They may be parallel, meet or cross.
- A weld fills the gap between shared edges, and the pocket where such gaps meet.
- A subtraction welds its shapes like that, and its cutters too. It leaves no material between a
  cutter's edge and one that it shares. Where these clash, the cutter wins.
- Shapes that come near only at a point may be joined or not.
- Nothing changes further than the slack plus 2 units from an edge that you drew. If every corner is
  either exactly on, or further than that from, each edge of the other shapes and cutters, the answer
  is exactly that for no slack. So a slit within one letter stays as drawn.
- `offset` takes no slack, so weld first.

**What a large slack may cost you.** It can't tell a near miss from something that you meant, so keep
it well under your smallest feature.
- A weld closes any gap that narrow between shapes. A slit, a small hole or the underside of a serif
  may fill in too, if another shape's edge is within the slack of it.
- A subtraction removes any wall that thin beside a cutter, and perhaps a whole part that small. An
  edge counts even if it's buried in another shape, so a slot may widen to reach it.
- A slack that reaches across whole letters takes a great deal of time and memory. See Speed.

**Offsets.** Corners are round, as the beam is. Level and upright edges move by exactly the distance.
Others may fall short of it by `tolerance`, and rounding adds up to 1.5 units either way.

**Marks.** `vanished` has patches over what was no wider than twice the distance. That's material
for an inward offset, and gaps for an outward one. A patch covers:
- a piece or a hole that's gone
- a neck, where a piece broke or a gap sealed, and any point where two outlines touched
- a fin or a crevice that's longer than twice the distance
- the tip of a corner that's sharper than 55 degrees, but not an ordinary corner of 60 or more
- whatever the least area left out or filled, thin or not

A step or a nick of up to 2 units, in x and in y, doesn't change whether a corner is marked. Nor does
the speck that a path leaves on a corner by overshooting that far. The marks have these limits:
- **A very small distance.** Fins and tips are measured with 2 units of slack for rounding, which
  NOTES.md describes. So at a distance of under 5 units, or under 7 if it has a step, a tip may lose
  too little to be marked. Under 30, a nick may get a corner marked, since it's so much of the loss.
- **Several flaws together.** Two nicks that face each other across a corner can make a real neck, and
  a path that ties a knot can leave a crumb of its own. Those are marked.
- **Short sides.** Moving a corner by 2 units tilts a side of 30 by 4 degrees, and the corner is then
  judged as it's drawn. A burr of up to about 6 units may be taken for a nick, and have no mark.
- **A shape that's under a unit thick** may be flattened by rounding before it's offset, as
  (0,0) (100000,1) (50000,1) is. It goes with no mark.

**Least area** leaves out crumbs and fills pinholes. It's in square units, and applies to the finished
pieces. First each piece with less material than that is left out. Then each hole with less empty
space is filled. One of just that area stays, and every outline that stays is exactly as it was.
- An island is judged by itself, so it can outlast a thin frame. It isn't part of its hole's empty
  space, so a thin moat may be filled, which joins the island to the piece around it.
- An offset marks the material of each piece that it leaves out, and the empty space of each hole that
  it fills, at any distance. No mark is left out for being small.
- A weld and a subtraction have no marks. To see what their least area would take, give it to an
  offset by 0 instead.

**Choosing a least area.** Start with **the square of your kerf,** since a smaller hole is little more
than a scorch. If a unit is a micrometer, a square millimeter is 1,000,000, and a 0.2 mm kerf gives
40,000: `offset(shapes, 100, 1, 40000)`.
- Give it to the last call before you cut, which is usually the offset. An offset can make new
  pinholes and crumbs, and so can `bridge`, which takes no least area.
- Give it to the call before `bridge` too. Otherwise each crumb gets a whole bridge, and leaves a stub.
- Keep it well under the smallest hole or piece that you want, as that is *after* the offset. With
  that kerf, a round hole of 0.5 mm is cut along a circle of 0.3 mm, whose area is about 70,000.
- Only area counts. A long, narrow slit may stay where a short, wide one goes, and a hairline frame
  may go however large it looks.

**Bridges.** An island is a piece that lies in another piece's hole, at any depth. Any other piece is
a part, and is held from the start. `bridge` takes the shortest line from a held piece to an island,
which is then held too, and repeats that until no line is within the reach.
- The direction is `any`, `upright` or `level`. A touch at a point is a line of no length, which
  suits any direction.
- Where two straight sides face each other at the same distance, to within 3 units, the line crosses
  the middle of that stretch.
- A bridge is everything within half the width of its line that's in the hole which the line crosses,
  and not in an island's own hole. An odd width is rounded up. Its round ends may fall short by a
  hundredth of the width, besides rounding.
- Among level and upright edges, a level or upright bridge's length and width are exact. Otherwise
  they may be out by 3 units.
- Where a bridge meets an edge, rounding only ever adds material. So a sharp tip is never pinched
  off, a thin wall never breaks, and a part's outer outline is exactly the weld's.
- `bridges` has each line's ends, `from` the held piece `to` the island, in the order taken. `loose`
  has the positions of the pieces that are still islands.

**Weak bridges.** A bridge can land on a hair, a sharp tip or a crumb, and snap off there. `weak` has
the positions in `bridges` of those that do, so that you can try another direction.
- Take the circle of half the width round each end. A bridge is weak if, at either end, the piece that
  it lands on covers under 55 degrees of the rim in all. It's firm if both cover 60 or more.
- That goes by the weld, before any bridge is added. A crumb that's inside the circle covers none.
- A weak bridge still holds its island, which isn't loose.
- **A thin place that's further off isn't seen.** A bridge that lands on a knob is firm, however thin
  the knob's stalk is.

## What's proved, and what isn't
The proofs are about single steps, and no proof joins them into a whole weld, offset or bridging.
Those that are about a result say nothing of a call that throws `std::logic_error`.

**Proved,** for every input:
- **Refusals.** A call is refused exactly when a coordinate, the distance, the tolerance, the slack,
  the width, the reach or the least area is out of range, and the problem that it names is a real
  one.
- **Arithmetic.** Working out which side of an edge a point is on, where two edges cross, and whether
  an edge enters a grid point's square can't overflow. A crossing that's found is worked out
  exactly, and the step that rounds it gives the nearest grid point. Where a bridge meets an edge,
  it's rounded another way, which is only tested.
- **Bends.** The test for bending an edge through a grid point says yes if a place between the edge's
  ends rounds to that point, and no if no place on the edge does. Finding all such points, and
  joining them in order, are only tested.
- **Seams.** If two shapes have the same edge, with their material on opposite sides, and no third
  shape has it, the weld step leaves no line there. Nor does the subtraction step, where a cutter is
  flush with what it cuts. "The same edge" means that it has the same ends after rounding. That
  rounding splits a shared edge alike in both shapes, and that these two steps keep the other edges,
  are only tested.
- **Material and hole.** The step that applies a fill keeps an edge just where material meets empty
  space, and says which side the material is on, at any depth of nesting. The proof assumes that the
  rounded outlines are closed and don't collide, and that the sweep found the edge under each edge.
  Those are only tested.
- **Collisions.** Two edges that pass the collision check, below, don't cross or overlap, and can
  only meet end to end. A side that you get back may be several such edges in a row, so another
  outline's corner can still touch it partway along.
- **Least area.** The step that applies it returns only outlines that it was given, and changes
  nothing for a least area of 0.
- **What a least area removes.** That step leaves no piece or hole that's too small. It has one pass
  for pieces and one for holes. Each removes only what's smaller than the area that it's given, along
  with that piece's holes or that hole's islands. These proofs work out exact areas from a record of
  which outline is inside which. That the record is right, both before and after the step, is only
  tested. So is that the step as a whole keeps everything that's large enough.

**Checked on every call:** each outline closes, and no two of a result's edges collide, of those that
the sweep finds next to each other. If one of those checks or any other ever fails, the call throws
`std::logic_error` and returns nothing.

**Only tested:**
- telling whether two edges cross, and that the sweeps find every crossing and pair of neighbors
- that the steps add up to the right weld or subtraction, with no seam
- joining edges into outlines that don't touch themselves, their order, and which piece a hole is in
- all that a slack does, apart from being refused
- the offsets' distances, and all that's said of marks
- that the shortcuts for crowds of shapes change no outline and no mark
- that each call applies its least area last, to pieces before holes, and never to marks
- all that bridging does, apart from being refused: where bridges go, what they add, which are weak,
  and which pieces are loose
- that an awkward drawing never makes a guard fail, the stack that a call needs, and the C++ header

The tests compare results with a slow, plain model, on generated drawings that are full of shared
edges, near misses and self-crossings. Floating point is used only to choose the corners of the
offset's circle and of a bridge, to tell what's deep inside an offset, to measure a gap against the
slack, to measure a bridge's length and its rims, and to choose and place marks. Where a bridge meets
an edge, it's also a quick first try at which side of a line a point is on, and exact arithmetic
settles any doubt.

## Speed
`dist/large_test 10` times large drawings. On one core, a million points take about 2 s to weld or
subtract, and 10 s to offset by a kerf. If all of them vanish, it's 30 s and 2 GB. A slack of 2
takes about 1.5 times as long as none if few edges are near misses, and 2 to 3.5 times if all are.
Bridging 10,000 islands takes 0.5 to 1.2 times as long as offsetting them by a kerf, with any reach.
A least area usually adds under a tenth, and up to half to an offset that has to mark nearly
everything. Growing 10,000 dots into one backing plate, by 20 times their spacing, takes about 7 s and
0.2 GB, which is little more than growing them until they touch.

These are known to be slower than their size suggests:
- A slack that spans many curved shapes, since every edge then shares with many others. With one that
  spans the drawing, four round letters of 100 points take 5 s, six take 30 s, and nine need more than
  12 GB. With one that only spans a letter, each takes about 0.4 s.
- Offsetting by about half a part's width, when its points are only a few units apart. Shrinking a
  circle of 100,000 points, 3 units apart, by 99% takes 9 s, and three times as many take minutes.
- Welding thousands of shapes that all overlap along one line. 3,000 take 9 s and 2 GB. If the line
  slants, 1,000 take 10 s and 3.3 GB.
- Offsetting a great many separate shapes with square corners. 250,000 squares take about 40 s.
- Growing a crowd by many times its whole width. Those 10,000 dots take 15 s at 5 times, and a minute
  and 2 GB at 20 times.
- Offsetting thousands of long slanting strips that lie side by side. 5,000 take 4 s.
- Bridging between two curves that are the same distance apart all round, when their points are only
  a few units apart. Two circles of 500,000 points take 37 s, which is three times their offset.

## Where things are
| Path | What it has |
|-|-|
| outlines.stet | The four calls |
| src/ | Their steps, in order: grid, measures, gaps, crossings, snap, regions, fillings, welds, rings and sieve, then pen, crowds, offsets, marks, slivers, curls, corners and necks, then lines, forest, routes, spots, carving, bridges and rims |
| src/proofs/ | The lemmas, and the plain definitions of material and area |
| tests/ | The plain model, and the calls' tests |
| cpp/ | The C++ header, the demo and the C++ tests, which test/hosts.sh runs |
