// Snap rounding, which puts crossings on the grid without making new ones.
//
// A grid point's pixel is the square of places that round to it, and it's hot if an edge ends or
// crosses there. Each edge is bent to pass through the center of every hot pixel that it enters.
// Edges may then fall on top of each other, but they never change sides, and they only meet at
// their ends.

import ./boxes { Bounds }
import ./crossings
import ./grid { Edge, Point }

// Rounds several layers of edges together, and returns each one merged. An edge that two layers
// share is bent the same way in both, which is why a weld leaves no sliver.
pub fn snapped(take layers: List<List<Edge>>) -> List<List<Edge>> {
  for edit layer in layers { merge(edit layer) }

  pixels = hot_pixels(layers)
  layers.map(layer => bent(layer, pixels))
}

// Puts edges in sweep order, and adds up those with the same ends. An edge that's run along equally
// in both directions separates nothing, so it's dropped.
pub fn merge(edit edges: List<Edge>) {
  edges.sort_with((a, b) => a.is_before(b))

  var kept = 0
  for at in 0..edges.size {
    edge = edges[at]
    if kept > 0 and edges[kept - 1].has_same_ends(edge) {
      edges[kept - 1].weight += edge.weight
      if edges[kept - 1].weight == 0 { kept -= 1 }
    } else {
      edges[kept] = edge
      kept += 1
    }
  }

  edges.truncate(kept)
}

fn hot_pixels(layers: [List<Edge>]) -> boxes.Tree<Point> {
  // Edges of different layers mustn't cancel here, since each of them still has to be bent.
  var edges = List<Edge>()
  for layer in layers { edges.extend(layer) }
  if layers.size > 1 { edges.sort_with((a, b) => a.is_before(b)) }
  edges.dedup_by(edge => (edge.start, edge.end))

  var points = crossings.rounded_crossings(edges)
  for edge in edges { points.extend([edge.start, edge.end]) }
  points.sort_with((a, b) => a.is_before(b))
  points.dedup()
  boxes.Tree<Point>.new(points, point => Bounds.at(point))
}

fn bent(edges: [Edge], pixels: boxes.Tree<Point>) -> List<Edge> {
  var fragments = List<Edge>(), stops = List<Point>()
  for edge in edges {
    stops.clear()
    pixels.each_near(
      bounds => enters(edge, bounds),
      pixel => if enters(edge, Bounds.at(pixel)) { stops.push(pixel) },
    )

    // An edge never doubles back in x or in y, so this is the order in which it meets them.
    stops.sort_by_int(stop => stop.x - edge.start.x + (stop.y - edge.start.y).abs())
    for at in 1..stops.size {
      step = Edge.from_step(stops[at - 1], stops[at])
      fragments.push(Edge { ..step, weight: step.weight * edge.weight })
    }
  }

  merge(edit fragments)
  fragments
}

// Whether some place on the edge rounds to a grid point within the bounds.
fn enters(edge: Edge, bounds: Bounds) -> Bool {
  claim never panics

  (start, end, low, high) = (edge.start, edge.end, bounds.low, bounds.high)
  if end.x < low.x or start.x > high.x { return false }
  if max(start.y, end.y) < low.y or min(start.y, end.y) > high.y { return false }

  // How far the pixels' center is from the edge's line, and how far their corners reach, both
  // measured across that line and on one scale.
  (run, rise) = (end.x - start.x, end.y - start.y)
  center = i128(run) * (low.y + high.y - 2 * start.y) - i128(rise) * (low.x + high.x - 2 * start.x)
  corner = i128(run) * (bounds.height() + 1) + i128(rise.abs()) * (bounds.width() + 1)

  // Halves round up, so of its four corners a pixel has only the bottom left one. Only a falling
  // edge can graze that.
  -corner < center and (center < corner or (center == corner and rise < 0))
}

// An edge is never bent past a pixel that it goes through.
pub proof fn no_pixel_is_missed(edge: Edge, at: grid.Fraction, pixel: Point) {
  require edge.start.is_before(edge.end)
  require grid.is_nearest(pixel.x, edge.start.x, edge.end.x, at)
  require grid.is_nearest(pixel.y, edge.start.y, edge.end.y, at)
  claim enters(edge, Bounds.at(pixel))

  (run, rise) = (edge.end.x - edge.start.x, edge.end.y - edge.start.y)
  (x, y) = (pixel.x - edge.start.x, pixel.y - edge.start.y)

  // How far rounding moved the point, in units of half of `1 / at.whole`.
  (moved_x, moved_y) = (2 * (x * at.whole - run * at.part), 2 * (y * at.whole - rise * at.part))
  center = 2 * (run * y - rise * x)
  is_within_corners(run, rise, moved_x, moved_y, at.whole, center)
}

proof fn is_within_corners(run: Int, rise: Int, x: Int, y: Int, whole: Int, center: Int) {
  require run > 0 or (run == 0 and rise > 0)
  require -whole < x <= whole, -whole < y <= whole, center * whole == run * y - rise * x

  spec corner = run + rise.abs()
  claim -corner < center or (run == 0 and center == -corner)
  claim center < corner or (center == corner and rise <= 0)
}
