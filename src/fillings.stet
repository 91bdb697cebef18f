// Welds regions together with what fills the gaps between them.
//
// Where gaps meet, as at the corner of an inlay or between four tiles, there's a pocket that isn't
// between any two edges that run side by side. Filling the gaps would leave it as a pinhole, so
// it's filled too. In a subtraction, it would be left as a crumb of material.

import ./boxes { Bounds }
import ./gaps { Filler }
import ./grid { Edge }
import ./regions
import ./rings { Ring }
import ./snap

// A filler, once it has been snapped with the shapes.
pub type Filling {
  region: List<Edge>,
  rung_fragments: List<Edge>,
  rungs: boxes.Tree<Edge>,
  slack: Size,
}

// Takes a filler, and what snapping made of its rungs and walls.
pub fn Filling.new(filler: Filler, take rung_fragments: List<Edge>, walls: [Edge]) -> Filling {
  var edges = walls + rung_fragments
  snap.merge(edit edges)
  Filling {
    region: regions.region(edges, :positive),
    rung_fragments,
    rungs: boxes.Tree<Edge>.new(filler.rungs, rung => Bounds.spanning(rung.start, rung.end)),
    slack: filler.slack,
  }
}

// Returns what's in the filling, in any of the regions, or in a pocket that they close off.
pub fn Filling.joined_with(self, take layers: List<List<Edge>>) -> List<Edge> {
  if @region.is_empty() { return regions.union(layers) }

  layers.push(@region)
  joined = regions.union(layers)
  pockets = @pockets(regions.reversed(joined))
  if pockets.is_empty() {
    joined
  } else {
    regions.region(rings.without(joined, pockets), :positive)
  }
}

// Returns the region without the crumbs of material that cutting this filling away has left.
pub fn Filling.without_crumbs(self, take region: List<Edge>) -> List<Edge> {
  crumbs = @pockets(region)
  if crumbs.is_empty() { region } else { regions.region(rings.without(region, crumbs), :positive) }
}

// Returns the outer rings of the region's pieces that are only pockets.
fn Filling.pockets(self, region: [Edge]) -> List<Ring> {
  if not region.any(edge => @is_rung(edge)) { return [] }
  rings.rings(region).filter(ring => not ring.is_hole and @is_pocket(ring, region))
}

fn Filling.is_rung(self, edge: Edge) -> Bool {
  at = @rung_fragments.partition_point(fragment => fragment.is_before(edge))
  @rung_fragments.get(at) is some(fragment) and fragment.has_same_ends(edge)
}

// Whether a rung closes the ring off, and all of its edges come near to one end of a rung. That
// keeps every place in it near a drawn edge, and leaves alone a slit that leads away. The extra
// unit is for rounding.
fn Filling.is_pocket(self, ring: Ring, region: [Edge]) -> Bool {
  mouth = region[ring.edges.first_where(edge => @is_rung(region[edge])) else return false]
  reach = @slack + 1
  around = Bounds.spanning(mouth.start, mouth.end).grown(reach)
  @rungs.any_near(
    bounds => bounds.overlaps(around),
    rung => [rung.start, rung.end].any(end => {
      ring.edges.all(edge => gaps.distance(region[edge], end) <= F64(reach))
    }),
  )
}
