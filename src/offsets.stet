// Grows and shrinks regions.

import ./grid { Edge }
import ./pen { Pen }
import ./regions
import ./rings
import ./snap

pub fn grown(region: [Edge], pen: Pen) -> List<Edge> { covered_by(pen.spread(rings.rings(region))) }

// Shrinking the material is growing the empty space around it.
pub fn shrunk(region: [Edge], pen: Pen) -> List<Edge> {
  covered_by(regions.reversed(pen.spread(rings.rings(regions.reversed(region)))))
}

// Returns the region that some closed curves wind counterclockwise round.
pub fn covered_by(take edges: List<Edge>) -> List<Edge> {
  regions.region(snap.snapped([edges])[0], :positive)
}
