// Awkward drawings for the tests, made from a seed.

import random
import ./grid { Edge, Point }

// On a grid of a few points, nearly everything touches, overlaps or meets at a shared point.
// Scaling it up keeps those coincidences, and a nudge then turns them into near misses.
pub fn awkward_outlines(seed: u64) -> List<List<Point>> {
  var rng = random.new(seed)
  cells = [2, 3, 5, 12][rng.below(4)]
  scale = [1, 1, 2, 7, 100, 8_000_000_000][rng.below(6)]
  nudge = rng.below(2)

  var outlines = List<List<Point>>()
  for _ in 0..1 + rng.below(4) {
    var outline = List<Point>()
    for _ in 0..3 + rng.below(6) {
      x = (rng.below(cells + 1) - cells / 2) * scale + rng.below(2 * nudge + 1)
      y = (rng.below(cells + 1) - cells / 2) * scale + rng.below(2 * nudge + 1)
      outline.push(Point { x, y })
    }

    outlines.push(outline)
  }

  outlines
}

pub fn awkward_edges(seed: u64) -> List<Edge> {
  var edges = awkward_outlines(seed).flat_map(outline => grid.edges_around(outline))
  edges.sort_with((a, b) => a.is_before(b))
  edges
}
