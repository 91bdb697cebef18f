// Finds curls. A curl is a speck of a piece or a hole which touches the larger outlines at just one
// point. A path that overshoots by a unit or two leaves one on its corner.
//
// The marks treat it as a nick in that corner. So it's no tip, its narrow necks don't count, and
// it's only marked along with what it hangs on.

import ./boxes { Bounds }
import ./grid { Edge }
import ./rings { Ring }

// Returns the region's rings, each of which says whether it's a curl.
pub fn rings_of(region: [Edge]) -> List<Ring> {
  var outlines = rings.rings(region)
  specks = outlines.filter(is_speck)
  if specks.is_empty() { return outlines }

  on_specks = Set.of(specks.flat_map(speck => speck.edges.map(edge => rings.tail(region[edge]))))
  touches = Set.of(rings.without(region, specks).map(rings.tail).filter(at => on_specks.has(at)))
  for edit ring in outlines {
    ring.is_curl =
      is_speck(ring) and ring.edges.count(edge => touches.has(rings.tail(region[edge]))) == 1
  }

  outlines
}

// Rounding the crossing can make a curl a little larger than the overshoot.
const widest_speck = 4
const largest_speck = 6  // In square units.

fn is_speck(ring: Ring) -> Bool {
  bounds = Bounds.of_points(ring.corners)
  max(bounds.width(), bounds.height()) <= widest_speck and ring.twice_area() <= 2 * largest_speck
}
