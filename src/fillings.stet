// Welds regions together with what fills the gaps between them, and tidies up where those gaps end.
//
// Where gaps meet, as at the corner of an inlay or between four tiles, there's a pocket that isn't
// between any two edges that run side by side. Filling the gaps would leave it as a pinhole, so
// it's filled too. In a subtraction, it would be left as a crumb of material.

import ./gaps { Filler }
import ./grid { Edge, Point }
import ./measures
import ./regions
import ./rings { Ring }
import ./snap

// A filler, once it has been snapped with the shapes. Its corners are in sweep order.
pub type Filling { region: List<Edge>, corners: List<Point>, slack: Size }

// Takes a filler, and what snapping made of its rungs and walls.
pub fn Filling.new(filler: Filler, rungs: [Edge], walls: [Edge]) -> Filling {
  var edges = rungs + walls
  snap.merge(edit edges)

  // Rounding may have flattened a gap, so its walls' ends are taken from before that.
  var corners = List<Point>()
  for wall in filler.walls { corners.extend([wall.from, wall.to]) }
  for rung in rungs { corners.extend([rung.start, rung.end]) }
  corners = grid.distinct(corners)

  Filling { region: regions.region(edges, :positive), corners, slack: filler.slack }
}

// Returns what's in the filling, in any of the regions, or in a pocket that they close off.
pub fn Filling.joined_with(self, take layers: List<List<Edge>>) -> List<Edge> {
  if @corners.is_empty() { return regions.union(layers) }

  layers.push(@region)
  joined = regions.union(layers)
  without(joined, @pockets(regions.reversed(joined)))
}

// Returns the region without the crumbs of material that cutting this filling away has left.
pub fn Filling.without_crumbs(self, take region: List<Edge>) -> List<Edge> {
  if @corners.is_empty() { return region }

  crumbs = @pockets(region)
  without(region, crumbs)
}

// Whatever was inside a ring goes with it.
fn without(take region: List<Edge>, dropped: [Ring]) -> List<Edge> {
  if dropped.is_empty() {
    region
  } else {
    regions.region(rings.without(region, dropped), :positive)
  }
}

// Returns the outer rings of the region's pieces that are only pockets.
fn Filling.pockets(self, region: [Edge]) -> List<Ring> {
  rings.rings(region).filter(ring => not ring.is_hole and @is_pocket(ring, region))
}

// Whether all of the ring's edges come near to one place where it meets the filling. That keeps
// every place in it near a drawn edge, and leaves alone a slit that leads away. The extra unit is
// for rounding.
fn Filling.is_pocket(self, ring: Ring, region: [Edge]) -> Bool {
  ring.edges.any(edge => {
    corner = rings.tail(region[edge])
    @has_corner(corner)
      and ring.edges.all(
        other => measures.distance_to_edge(region[other], corner) <= F64(@slack + 1)
      )
  })
}

// The end of a rung can bend a sharp tip that passes close by, and pinch a chip off it. Returns
// the region without the pieces and holes that are such chips.
pub fn without_chips(take region: List<Edge>, fillings: [Filling]) -> List<Edge> {
  if fillings.all(filling => filling.corners.is_empty()) { return region }

  chips = rings.rings(region).filter(ring => fillings.any(filling => filling.is_chip(ring)))
  without(region, chips)
}

// In square units. The least that a filled gap and the shapes beside it can cover is about 3.
const largest_chip = 2

fn Filling.is_chip(self, ring: Ring) -> Bool {
  ring.twice_area() <= 2 * largest_chip and ring.corners.any(corner => @has_corner(corner))
}

fn Filling.has_corner(self, point: Point) -> Bool {
  @corners.get(@corners.partition_point(corner => corner.is_before(point))) == point
}
