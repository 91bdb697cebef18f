// Welds regions together with what fills the gaps between them.

import ./grid { Edge }
import ./regions
import ./snap

// A filler, once it has been snapped with the shapes.
pub type Filling { region: List<Edge> }

pub fn Filling.new(rungs: [Edge], walls: [Edge]) -> Filling {
  var edges = rungs + walls
  snap.merge(edit edges)
  Filling { region: regions.region(edges, :positive) }
}

// Returns what's in the filling or in any of the regions.
pub fn Filling.joined_with(self, take layers: List<List<Edge>>) -> List<Edge> {
  if not @region.is_empty() { layers.push(@region) }
  regions.union(layers)
}
