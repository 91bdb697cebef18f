# outlines
This library prepares drawings for a laser cutter, and a C++ application calls it. You give it closed
outlines on an integer grid. It welds shapes together, subtracts slots, bridges islands so that they
don't fall out, and offsets the result to allow for the kerf, which is the width that the laser burns
away. You get back pieces with their holes, and warnings about what could spoil the cut. It's written
in Stet, with a sweep line and exact arithmetic.

## Prepare a drawing
This program takes a panel through all four calls.

```cpp
#include <iostream>
#include "outlines.hpp"

using namespace outlines;

Outline box(int64_t left, int64_t bottom, int64_t right, int64_t top) {
  return {{left, bottom}, {right, bottom}, {right, top}, {left, top}};
}

void report(const char *what, Point at) { std::cout << what << " at " << at.x << ", " << at.y << "\n"; }

int main() {
  // Here a unit is a micrometer.
  const int64_t kerf = 200, slack = 2, least_area = kerf * kerf;
  const int64_t width = 1000, reach = 5000, tolerance = 1;

  Shape panel{{box(0, 0, 60000, 30000)}};
  Shape tab{{box(60001, 10000, 64000, 20000)}};  // It misses the panel by a unit.

  // An outline inside another is a hole in the cutter, so each of these two leaves an island.
  Shape arrow{{box(5000, 5000, 20000, 25000), {{6000, 15000}, {16000, 11000}, {16000, 19000}}}};
  Shape window{{box(30000, 5000, 50000, 25000), box(37000, 12000, 43000, 18000)}};
  Shape slit{{box(55000, 5000, 55100, 25000)}};

  Pieces blank = weld({panel, tab}, slack);
  Pieces part = subtract(as_shapes(blank), {arrow, window, slit}, slack, least_area);
  Bridged held = bridge(as_shapes(part), width, reach);
  Offset beam = offset(as_shapes(held.pieces), kerf / 2, tolerance, least_area);

  std::cout << beam.pieces.size() << " pieces to cut\n";
  for (size_t at : held.weak) report("a weak bridge", held.bridges[at].to);
  for (size_t at : held.loose) report("a loose piece", held.pieces[at].outer[0]);
  for (const Piece &mark : beam.vanished) report("a mark", mark.outer[0]);
}
```
Save it as example.cpp in this folder. Then build the library, and run the program:

    stet release outlines.stet --lib c -o dist/c
    make
    g++ -std=c++17 -Icpp -Idist/c example.cpp dist/c/*.o dist/c/liboutlines.a -pthread -o dist/example
    dist/example

It prints:
```text
2 pieces to cut
a weak bridge at 6000, 15000
a loose piece at 37000, 12000
a mark at 55000, 5000
```
Look at those three warnings before you cut.
- **A weak bridge** lands on a hair, a sharp tip or a crumb, and could snap off there. This one holds
  the arrow by its tip. Try `Direction::upright` or `Direction::level` as a fourth argument.
- **A loose piece** is an island that will fall out. The window's middle is 7 mm from the panel, so it
  needs a longer reach.
- **A mark** covers something that the offset lost. The slit is narrower than the beam.

Then cut `beam.pieces` from last to first, since an island comes after the piece that it's in.

For a larger example, `dist/lamp dist` runs the side of a plywood lamp on a simulated machine, and
draws dist/before.svg and dist/after.svg, with the marks in red. You can add a kerf and a reach, as in
`dist/lamp dist 3500` or `dist/lamp dist 300 2000`.

## Choose the numbers
**The slack** is how near counts as touching. A slack of 2 covers turning, scaling and rounding. For
curves that were flattened in different ways, add how far apart they may be, and a little spare. Keep
it well under your smallest feature, because it can't tell a near miss from something that you meant.
Only `weld` and `subtract` take one, so call them first.

**The least area** leaves out crumbs and fills pinholes. Start with the square of your kerf, and keep
it well under the smallest hole or piece that you want, as that is *after* the offset. With a 0.2 mm
kerf, a hole of 0.5 mm is cut along a circle of only about 70,000 square micrometers. Give it to the
last call, since an offset or a bridge can make new pinholes and crumbs. Give it to the call before
`bridge` too, or each crumb gets a whole bridge, and leaves a stub.

**The distance** grows the material, or shrinks it if it's negative. Corners come out round, and the
tolerance is how far their straight sides may fall short.

## What's proved, and what's only tested
Some single steps are proved for every input. **That they add up to the right weld, subtraction,
offset or bridging is only tested.** No proof about a result covers a call that throws
`std::logic_error`. These are proved:
- A call is refused exactly when a number is out of range, and the problem that it names is a real one.
- Working out which side of an edge a point is on, where two edges cross, and whether an edge enters a
  grid point's square can't overflow. A crossing that's found is exact, and the step that rounds it
  gives the nearest grid point. Finding the crossings is only tested.
- The test for bending an edge through a grid point says yes if a place between its ends rounds to
  that point, and no if no place on it does. Finding and joining those points are only tested.
- The weld step leaves no line where just two shapes have the same rounded edge, with their material
  on opposite sides. Nor does the subtraction step, where a cutter is flush. That rounding splits a
  shared edge alike in both shapes, and that these steps keep the other edges, are only tested.
- The step that applies a fill keeps an edge just where material meets empty space, and knows which
  side is which, at any depth. That assumes closed outlines that don't collide, and that the sweep
  found the edge under each edge, which are only tested.
- Two edges that pass the collision check can only meet end to end. A side may be several edges in a
  row, so another outline's corner can still touch it partway along.
- The step that applies a least area keeps only outlines that it was given, and all of them for an
  area of 0. It leaves no piece or hole that's too small. Each of its two passes removes only what's
  too small, along with that piece's holes or that hole's islands. The areas rest on a record of which
  outline is inside which. That record, and that the whole step keeps all that's large enough, are
  only tested.

**Every call checks** that each outline closes, and that no two edges collide, of those that the sweep
finds next to each other. If any check fails, it throws `std::logic_error` and returns nothing.

**Everything else is only tested,** mostly against a slow, plain model on awkward generated drawings.
That includes all that a slack, an offset, the marks and bridging do, even the rounding where a bridge
meets an edge. It also includes joining edges into outlines, their order, which piece a hole is in,
when a least area is applied, the shortcuts for crowds, that no drawing makes a check fail, the stack
that a call needs, and the C++ header.

## The fine print
NOTES.md has the rules that must always hold, and the smallest details.

### Calls and shapes
| Call | Returns |
|-|-|
| `weld(shapes, slack = 0, least_area = 0)` | What's in any of the shapes. |
| `subtract(shapes, cutters, slack = 0, least_area = 0)` | What's in any of the shapes and none of the cutters. |
| `offset(shapes, distance, tolerance = 1, least_area = 0)` | The weld, grown or shrunk, and the marks. |
| `bridge(shapes, width, reach, direction = Direction::any)` | The weld with its islands joined on, the bridges, and which are weak or loose. |

- Coordinates and distances may be up to 100,000,000,000 either way, a slack or a reach from 0 to that,
  and a width from 10 to that. A tolerance is at least 1, and a least area is from 0 to 10^18 square
  units. Anything else throws `std::invalid_argument`, which names the first such argument.
- A shape's outlines may touch, overlap or cross themselves. With the `fill` of `even_odd`, the
  default, each swaps material and hole, whichever way it runs. With `nonzero`, direction counts, as
  in a font. Separate shapes never cancel.
- A piece's outer outline runs counterclockwise when y is up, and its holes run clockwise. An outline
  never touches itself, and two outlines share at most single points.
- A crossing goes to the nearest grid point. Any edge that passes within half a unit of a corner or a
  crossing, in x and in y, is bent through it, which moves it by less than a unit. So with no slack, a
  gap of over half a unit may stay open, and one of a unit or two does.
- An offset moves level and upright edges by exactly the distance. Others may fall short by the
  tolerance, and rounding adds up to 1.5 units either way.

### Slack
- Two edges of different shapes or cutters are shared if they're no more than the slack apart all
  along the stretch where they run side by side. They may be parallel, meet or cross. Shapes that come
  near only at a point may be joined or not.
- A weld fills the gap between shared edges, and the pocket where such gaps meet. A slit, a small hole
  or the underside of a serif may fill in too, if another shape's edge is within the slack of it.
- A subtraction welds its shapes, and its cutters too. It leaves no material between a cutter's edge
  and one that it shares, and where these clash, the cutter wins. So a thin wall or a whole tiny part
  may go. Even an edge that's buried in another shape counts, so a slot may widen to meet it.
- Nothing changes further than the slack plus 2 units from an edge that you drew. If every corner is
  either exactly on, or further than that from, each edge of the other shapes and cutters, the slack
  changes nothing. So a slit within one letter stays as drawn.

### Marks
Each mark in `vanished` is a patch over what was no wider than twice the distance. That's material for
an inward offset, and gaps for an outward one. It covers:
- a piece or a hole that's gone
- a neck, where a piece broke or a gap sealed, and any point where two outlines touched
- a fin or a crevice that's longer than twice the distance
- the tip of a corner that's sharper than 55 degrees, but not an ordinary corner of 60 or more
- the material that the least area left out and the empty space that it filled, thin or not, at any
  distance

A step or a nick of up to 2 units, in x and in y, doesn't change whether a corner is marked. Nor does
the speck that a path leaves on a corner by overshooting that far. The marks have these limits:
- At a distance of under 5 units, or under 7 if it has a step, a tip may lose too little to be marked.
  Under 30, a nick may get a corner marked.
- Two nicks that face each other across a corner can make a real neck, and a path that ties a knot can
  leave a crumb of its own. Those are marked.
- Several specks at one place can hide a mark. Growing (2,-2) (0,-2) (1,-2) (-2,2) (-2141,2101)
  (-4242,-40) (-2101,-2141) and (-2,0) (-1,0) (-1,1) (1,-1) (2141,-2101) (4242,40) (2101,2141) by 100
  joins them with no mark.
- Moving a corner by 2 units tilts a side of 30 by 4 degrees, and the corner is judged as it's drawn.
  A burr or a tab of up to about 6 units may be taken for a nick, and have no mark.
- A shape that's under a unit thick, such as (0,0) (100000,1) (50000,1), may be flattened by rounding
  before it's offset. It goes with no mark.

### Least area
- It applies to the finished pieces. First each piece with less material is left out, and then each
  hole with less empty space is filled. One of just that area stays. It never removes a mark.
- An island is judged by itself, so it can outlast a thin frame. It isn't part of its hole's empty
  space, so a thin moat may be filled, which joins the island to the piece around it.
- Only area counts. A long, narrow slit may stay where a short, wide one goes, and a hairline frame
  may go however large it looks.
- A weld and a subtraction have no marks. To see what their least area would take, give it to an
  offset by 0 instead.

### Bridges
An island is a piece that lies in another piece's hole, at any depth. Any other piece is a part, and is
held from the start. `bridge` takes the shortest line from a held piece to an island, which is then
held too, and repeats that until no line is within the reach. `bridges` has those lines in the order
taken, `from` the held piece `to` the island.
- A touch at a point is a line of no length, which suits any direction. Where two straight sides face
  each other at the same distance, to within 3 units, the line crosses the middle of that stretch.
- A bridge is everything within half the width of its line that's in the hole which the line crosses,
  and not in an island's own hole. An odd width is rounded up. Its round ends may fall short by a
  hundredth of the width, besides rounding.
- Among level and upright edges, a level or upright bridge's length and width are exact. Otherwise
  they may be out by 3 units.
- Where a bridge meets an edge, rounding only adds material. So a sharp tip is never pinched off, a
  thin wall never breaks, and a part's outer outline is exactly the weld's.
- Take the circle of half the width round each end, before any bridge is added. A bridge is weak if,
  at either end, the piece that it lands on covers under 55 degrees of the rim in all. It's firm if
  both cover 60 or more. A crumb inside the circle covers none. A weakly held island isn't loose.
- A thin place that's further off isn't seen. A bridge that lands on a knob is firm, however thin the
  knob's stalk is.

### Speed
`dist/large_test 10` times large drawings. On one core, a million points take about 2 s to weld or
subtract, and 10 s to offset by a kerf. If all of them vanish, it's 30 s and 2 GB. A slack of 2
takes about 1.5 times as long as none if few edges are near misses, and 2 to 3.5 times if all are.
Bridging 10,000 islands takes 0.5 to 1.2 times as long as offsetting them by a kerf, with any reach.
A least area usually adds under a tenth, and up to half to an offset that has to mark nearly
everything. Growing 10,000 dots into one backing plate, by 20 times their spacing, takes about 7 s and
0.2 GB.

These are known to be slower than their size suggests:
- A slack that spans many curved shapes. With one that spans the drawing, four round letters of 100
  points take 5 s, six take 30 s, and nine need more than 12 GB. With one that only spans a letter,
  each takes about 0.4 s.
- Offsetting by about half a part's width, when its points are only a few units apart. Shrinking a
  circle of 100,000 points, 3 units apart, by 99% takes 9 s, and three times as many take minutes.
- Welding thousands of shapes that all overlap along one line. 3,000 take 9 s and 2 GB. If the line
  slants, 1,000 take 10 s and 3.3 GB.
- Offsetting a great many separate shapes with square corners. 250,000 squares take about 40 s.
- Growing a crowd by many times its whole width. Those 10,000 dots take 15 s at 5 times, and a minute
  and 2 GB at 20 times.
- Offsetting thousands of long slanting strips that lie side by side. 5,000 take 4 s.
- Bridging between two curves that are the same distance apart all round, when their points are only
  a few units apart. Two circles of 500,000 points take 37 s, which is three times their offset.

## Where things are
| Path | What it has |
|-|-|
| outlines.stet | The four calls |
| src/ | Plain geometry: grid, measures and boxes. Welding: welds, gaps, fillings, snap, crossings, sweep_line, regions and rings. The least area: sieve. Offsets: offsets, pen and crowds. Marks: marks, slivers, curls, corners and necks. Bridges: routes, forest, lines, bridges, carving, spots and rims |
| src/proofs/ | The lemmas, and the plain definitions of material and area |
| tests/ | The plain model, and the calls' tests |
| cpp/ | The C++ header, the demo and the C++ tests, which test/hosts.sh runs with the example above |

Floating point only chooses the corners of an offset's circle and of a bridge, tells what's deep inside
an offset, measures gaps, bridges and rims, and chooses and places marks. Where a bridge meets an edge,
it's also a first try at which side of a line a point is on, and exact arithmetic settles any doubt.
