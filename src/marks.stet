// Finds the thin features that an offset lost.
//
// Everything here is about the side of the outlines that shrank. For an inward offset that's the
// material, and for an outward one it's the gaps, so the caller passes reversed regions.

import math { pi }
import ./grid { Edge, Point }
import ./offsets
import ./pen { Pen }
import ./regions
import ./rings

// Returns a region that covers each place where something thin was lost.
pub fn vanished(before: [Edge], after: [Edge], pen: Pen) -> List<Edge> {
  var patches = List<List<Point>>()

  // A piece that's narrower than the pen is gone, however small it was.
  outlines = rings.rings(before)
  for ring in outlines {
    if not ring.is_hole and pen.is_wider_than(ring.corners) { patches.push(ring.corners) }
  }

  // The pen can't reach into any corner, so those are always lost. But unless one is sharper than
  // about 55 degrees, what it loses is shorter than the pen is wide.
  for piece in take rings.pieces(out_of_reach(before, after, pen)) {
    if length_of(piece.outer) > F64(2 * pen.radius()) {
      patches.push(take piece.outer)
      patches.append(take piece.holes)
    }
  }

  offsets.covered_by(patches.flat_map(patch => grid.edges_around(patch)))
}

// Rounding has moved the edges of `after` a little. Without this much extra, a sliver would seem to
// be lost along every slanting edge.
const rounding_margin = 2

// Returns the part of `before` that doesn't come back when `after` is grown again.
fn out_of_reach(before: [Edge], after: [Edge], pen: Pen) -> List<Edge> {
  var edges = regions.reversed(pen.widened(rounding_margin).spread(rings.rings(after)))
  edges.extend(before)
  offsets.covered_by(edges)
}

// Returns the greatest distance between two corners, to within half a percent.
fn length_of(corners: [Point]) -> F64 {
  var longest = 0.0
  for step in 0..16 {
    angle = pi * F64(step) / 16.0
    (run, rise) = (angle.cos(), angle.sin())
    var low = 0.0, high = 0.0
    for corner in corners {
      along = F64(corner.x - corners[0].x) * run + F64(corner.y - corners[0].y) * rise
      (low, high) = (min(low, along), max(high, along))
    }

    longest = max(longest, high - low)
  }

  longest
}
