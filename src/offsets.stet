// Grows and shrinks regions.

import ./grid { Edge }
import ./pen { Pen }
import ./regions
import ./rings { Nest }
import ./snap

// An offset's result. Nothing shrinks if the distance is 0.
pub data Moved { nest: Nest, shrinkage: Shrinkage? }

// The side of the outlines that an offset took from, as a region before and after. For an inward
// offset that's the material. For an outward one it's the gaps, so the regions are reversed.
pub data Shrinkage { before: List<Edge>, after: List<Edge>, pen: Pen, is_of_gaps: Bool }

// Moves every edge outward by the distance, or inward if that's negative.
pub fn moved(take region: List<Edge>, distance: Int, tolerance: Int) -> Moved {
  if distance == 0 { return Moved { nest: Nest(region), shrinkage: none } }

  pen = Pen(distance.abs(), tolerance)
  if distance < 0 {
    after = shrunk(region, pen)
    nest = Nest(after)
    Moved { nest, shrinkage: Shrinkage { before: region, after, pen, is_of_gaps: false } }
  } else {
    material = grown(region, pen)
    (before, after) = (regions.reversed(region), regions.reversed(material))
    Moved { nest: Nest(material), shrinkage: Shrinkage { before, after, pen, is_of_gaps: true } }
  }
}

pub fn grown(region: [Edge], pen: Pen) -> List<Edge> { covered_by(pen.spread(rings.rings(region))) }

// Shrinking the material is growing the empty space around it.
pub fn shrunk(region: [Edge], pen: Pen) -> List<Edge> {
  covered_by(regions.reversed(pen.spread(rings.rings(regions.reversed(region)))))
}

// Returns the region that some closed curves wind counterclockwise round.
pub fn covered_by(take edges: List<Edge>) -> List<Edge> {
  regions.region(snap.snapped([edges])[0], :positive)
}
