// Finds the thin features that an offset lost, and draws the patches that mark a loss.
//
// A patch is some closed curves that wind counterclockwise round what it covers.

import math { pi }
import ./boxes { Bounds }
import ./corners
import ./curls
import ./grid { Edge, Point }
import ./measures { nearest }
import ./necks { Neck }
import ./offsets { Moved }
import ./pen { Pen }
import ./regions
import ./rings { Piece, Ring }
import ./slivers
import ./snap

// Returns the region that marks what an offset lost, given the rings that a least area then took.
pub fn over_losses(take moved: Moved, taken: [Ring]) -> List<Edge> {
  var patches = List<Edge>()
  if edit moved.shrinkage is some(shrinkage) {
    slivers.remove(edit shrinkage, moved.nest, taken)
    patches = over_thin(shrinkage.before, shrinkage.after, shrinkage.pen)
  }

  patches.append(over_pieces(taken))
  offsets.covered_by(patches)
}

// Returns patches that cover each place where something thin was lost, as one region shrank to
// another.
fn over_thin(before: [Edge], after: [Edge], pen: Pen) -> List<Edge> {
  outlines = curls.rings_of(before)

  // A piece with nothing left on it is gone, however small it was. What's left never touches the
  // old edges, since even the smallest pen reaches a unit in x and y, and rounding takes back half.
  gone = rings.bare_pieces(before, outlines, after)
  broken = necks.narrower_than(outlines, 2 * pen.radius() + neck_margin)
  loss = loss_between(rings.without(before, gone), after, pen)

  var patches = over_pieces(gone.filter(ring => not ring.is_curl))
  patches.append(over_necks(broken))
  patches.append(over_hairs(loss.hairs))
  patches.append(over_fins_and_tips(loss.pieces, outlines, broken, pen))

  // A curl is only marked along with what it hangs on.
  patches.append(over_pieces(beside(patches, gone.filter(ring => ring.is_curl))))
  patches
}

// Rounding the pen and then the result can break a neck that's this much wider than the pen.
const neck_margin = 3

// Returns patches that cover some whole pieces, given all of their rings.
fn over_pieces(outlines: [Ring]) -> List<Edge> {
  outlines.flat_map(ring => patch_over(ring.corners, ring.is_hole))
}

fn over_necks(broken: [Neck]) -> List<Edge> {
  broken.flat_map(neck => grid.edges_around(round_patch(neck)))
}

// Rounding can flatten a step on even an ordinary corner, so a hair has to be longer than that.
fn over_hairs(hairs: [Hair]) -> List<Edge> {
  hairs
    .filter(ends => length_of(ends) > corners.nick)
    .flat_map(ends => unit_pen.spread_ring(ends, is_hole: false))
}

// The pen can't reach into any corner, so those are always lost. But what an ordinary corner loses
// is shorter than the pen is wide. So a short loss only counts if it's at a sharp tip, or at a
// neck, as the middle of a thin link is.
fn over_fins_and_tips(lost: [Piece], outlines: [Ring], broken: [Neck], pen: Pen) -> List<Edge> {
  pen_width = F64(2 * pen.radius())
  tips = sharp_tips(outlines, lost, pen_width)
  near_necks = boxes.Tree<Neck>.new(broken, surroundings)

  var patches = List<Edge>()
  for piece in lost {
    is_long = length_of(piece.outer) > pen_width
    if is_long or piece.outer.any(corner => tips.has(corner) or is_at_neck(corner, near_necks)) {
      patches.append(patch_over(piece.outer, is_hole: false))
      for hole in piece.holes { patches.append(patch_over(hole, is_hole: true)) }
    }
  }

  patches
}

// Returns those small rings that a patch reaches.
fn beside(patches: [Edge], specks: [Ring]) -> List<Ring> {
  if specks.is_empty() { return [] }

  tree = boxes.Tree<Edge>.new(patches, edge => Bounds.spanning(edge.start, edge.end))
  specks.filter(speck => {
    around = Bounds.of_points(speck.corners).grown(rounding_margin)
    tree.any_near(bounds => bounds.overlaps(around), edge => snap.enters(edge, around))
  })
}

const unit_pen: Pen = Pen(1, 1)

// Joining the patches rounds them again, which could flatten any thin part of one. So a patch is a
// unit thicker, unless its sides are all level or upright, and stay where they are.
fn patch_over(corners: [Point], is_hole: Bool) -> List<Edge> {
  sides = grid.edges_around(corners)
  is_slanting = sides.any(side => side.start.x != side.end.x and side.start.y != side.end.y)
  if is_slanting { unit_pen.spread_ring(corners, is_hole) } else { sides }
}

// Returns the outlines' sharp tips, of those that are on a piece which is no longer than `longest`.
//
// A tip of 53 degrees loses a length of twice the radius. But the length that's measured is
// shorter, by an amount that depends on the radius and the tolerance, so a tip is judged by its
// angle.
fn sharp_tips(outlines: [Ring], lost: [Piece], longest: F64) -> Set<Point> {
  var lost_lengths = Map<Point, F64>()
  for piece in lost {
    length = length_of(piece.outer)
    if length > longest { continue }
    for corner in piece.outer { lost_lengths[corner] = length }
  }

  var tips = Set<Point>()
  for ring in outlines {
    if ring.is_curl { continue }
    for at, corner in ring.corners {
      length = lost_lengths.get(corner) else continue
      if corners.is_sharp(ring.corners, at, length) { tips.add(corner) }
    }
  }

  tips
}

// Rounding has moved the edges of `after` a little. Without this much extra, a sliver would seem to
// be lost along every slanting edge.
const rounding_margin = 2

// A hair is a part so thin that rounding left only a line of it, which is given by its two ends.
type Hair = [Point; 2]

type Loss { pieces: List<Piece>, hairs: List<Hair> }

// Returns the part of `before` that doesn't come back when `after` is grown again.
fn loss_between(before: [Edge], after: [Edge], pen: Pen) -> Loss {
  // What comes back counts twice, so that the winding number is 0 only outside both. A line that's
  // stranded there is a hair, and not a crack or something that came back.
  regrown = pen.widened(rounding_margin).spread(rings.rings(after))
  var edges = regrown.map(edge => Edge { ..edge, weight: -2 * edge.weight })
  edges.extend(before)

  // The endless piece round reversed regions has no outline, so a frame counts it, as 1 - 2.
  is_reversed = before.first() is some(edge) and edge.weight < 0
  if is_reversed { edges.append(clockwise_frame()) }

  rounded = snap.snapped_with_traces(edges)
  Loss {
    pieces: rings.pieces(regions.region(rounded, :positive)),
    hairs: regions.stranded(rounded).map(line => [line.start, line.end]),
  }
}

fn clockwise_frame() -> List<Edge> {
  corners = [(-1, -1), (-1, 1), (1, 1), (1, -1)]
  grid.edges_around(corners.map(((x, y)) => Point { x: x * grid.limit, y: y * grid.limit }))
}

// The patch for a neck reaches a little past the neck's circle. So it has some area even if the
// neck has no width, and it joins the patch for a thin strip that starts there.
fn patch_radius(neck: Neck) -> F64 { neck.width / 2.0 + F64(2 * rounding_margin) }

// Returns a polygon that covers a circle of that radius, even after its corners are rounded.
fn round_patch(neck: Neck) -> List<Point> {
  radius = (patch_radius(neck) + 1.0) / (pi / 16.0).cos()
  List.filled_by(16, corner => {
    angle = pi / 8.0 * F64(corner)
    Point { x: nearest(neck.x + radius * angle.cos()), y: nearest(neck.y + radius * angle.sin()) }
  })
}

fn surroundings(neck: Neck) -> Bounds {
  radius = patch_radius(neck)
  low = Point { x: nearest(neck.x - radius), y: nearest(neck.y - radius) }
  Bounds { low, high: Point { x: nearest(neck.x + radius), y: nearest(neck.y + radius) } }
}

fn is_at_neck(point: Point, tree: boxes.Tree<Neck>) -> Bool {
  tree.any_near(
    bounds => bounds.is_within(0, point),
    neck => (F64(point.x) - neck.x).hypot(F64(point.y) - neck.y) <= patch_radius(neck),
  )
}

// Returns the greatest distance between two corners, to within half a percent.
fn length_of(corners: [Point]) -> F64 {
  var longest = 0.0
  for step in 0..16 {
    angle = pi * F64(step) / 16.0
    (run, rise) = (angle.cos(), angle.sin())
    var low = 0.0, high = 0.0
    for corner in corners {
      along = F64(corner.x - corners[0].x) * run + F64(corner.y - corners[0].y) * rise
      (low, high) = (min(low, along), max(high, along))
    }

    longest = max(longest, high - low)
  }

  longest
}
