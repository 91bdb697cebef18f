// What `enters` means, for one pixel and for a box of them, and why `merge` can sort edges.

part of snap

// An edge is never bent past a pixel that it goes through.
pub proof fn no_pixel_is_missed(edge: Edge, at: grid.Fraction, pixel: Point) {
  require grid.is_nearest(pixel.x, edge.start.x, edge.end.x, at)
  require grid.is_nearest(pixel.y, edge.start.y, edge.end.y, at)
  claim enters(edge, Bounds.at(pixel))

  (run, rise) = (edge.end.x - edge.start.x, edge.end.y - edge.start.y)
  (x, y) = (pixel.x - edge.start.x, pixel.y - edge.start.y)

  // How far rounding moved the point, in units of half of `1 / at.whole`.
  (moved_x, moved_y) = (2 * (x * at.whole - run * at.part), 2 * (y * at.whole - rise * at.part))
  center = 2 * (run * y - rise * x)
  is_within_corners(run, rise, moved_x, moved_y, at.whole, center)
}

proof fn is_within_corners(run: Int, rise: Int, x: Int, y: Int, whole: Int, center: Int) {
  require run > 0 or (run == 0 and rise > 0)
  require -whole < x <= whole, -whole < y <= whole, center * whole == run * y - rise * x

  spec corner = run + rise.abs()
  claim -corner < center or (run == 0 and center == -corner)
  claim center < corner or (center == corner and rise <= 0)
}

// Whether the place that's `part / whole` of the way along the edge rounds to the pixel.
pub spec fn rounds_to(edge: Edge, part: Int, whole: Int, pixel: Point) -> Bool {
  x = edge.start.x * whole + (edge.end.x - edge.start.x) * part
  y = edge.start.y * whole + (edge.end.y - edge.start.y) * part
  0 <= part <= whole
    and (2 * pixel.x - 1) * whole <= 2 * x < (2 * pixel.x + 1) * whole
    and (2 * pixel.y - 1) * whole <= 2 * y < (2 * pixel.y + 1) * whole
}

pub spec data Place { part: Int, whole: Int }

// An edge is only bent through a pixel that some place on it rounds to. So a bend is within half a
// unit of the edge, in x and in y.
pub proof fn no_pixel_is_invented(edge: Edge, pixel: Point) {
  require enters(edge, Bounds.at(pixel))
  claim any at: Place { rounds_to(edge, at.part, at.whole, pixel) }

  (run, rise) = (edge.end.x - edge.start.x, edge.end.y - edge.start.y)
  at = place_in(run, rise, pixel.x - edge.start.x, pixel.y - edge.start.y)
  prove rounds_to(edge, at.part, at.whole, pixel)
}

// Returns a place on a step from the origin that rounds to (x, y). On this scale the step meets
// each pixel's side at an even number, so it's the place where it comes in, or else the next one.
spec fn place_in(run: Int, rise: Int, x: Int, y: Int) -> Place {
  require 0 <= x <= run, min(rise, 0) <= y <= max(rise, 0)
  require -(run + rise.abs()) < 2 * (run * y - rise * x) <= run + rise.abs()
  require 2 * (run * y - rise * x) < run + rise.abs() or rise < 0
  claim 0 <= result.part <= result.whole
  claim (2 * x - 1) * result.whole <= 2 * run * result.part < (2 * x + 1) * result.whole
  claim (2 * y - 1) * result.whole <= 2 * rise * result.part < (2 * y + 1) * result.whole

  if rise == 0 { return Place { part: x, whole: run } }
  if run == 0 { return Place { part: y.abs(), whole: rise.abs() } }

  into_column = 2 * rise.abs() * (2 * x - 1)
  into_row = if rise > 0 { 2 * run * (2 * y - 1) } else { 2 * run * (-2 * y - 1) + 1 }
  Place { part: max(0, max(into_column, into_row)), whole: 4 * run * rise.abs() }
}

// If a box is accepted, so is any box around it. So the tree's search, which passes over a box that
// `enters` rejects, loses no pixel that way.
pub proof fn no_box_is_missed(edge: Edge, inner: Bounds, outer: Bounds) {
  require enters(edge, inner)
  require outer.low.x <= inner.low.x, inner.high.x <= outer.high.x
  require outer.low.y <= inner.low.y, inner.high.y <= outer.high.y
  claim enters(edge, outer)
}

// Sweep order is a true order, so a sort brings edges with the same ends together.
proof fn can_be_sorted(edges: [Edge]) {
  claim is_strict_weak_order(edges, (a, b) => a.is_before(b))
}

// Among merged edges, no other adds to an edge's weight.
pub proof fn each_is_alone(edges: [Edge]) {
  claim if are_merged(edges) {
    every edge in edges {
      every line: Edge {
        if edge.has_same_ends(line) { net_weight(edges, line) == edge.weight }
      }
    }
  }
}

// Two outlines that share a side in opposite directions, as neighbors do, cancel there.
pub proof fn opposite_steps_cancel(from: Point, to: Point, line: Edge) {
  require from != to
  claim net_weight([Edge.from_step(from, to), Edge.from_step(to, from)], line) == 0
}
