// Snap rounding, which puts crossings on the grid without making new ones.
//
// A grid point's pixel is the square of places that round to it, and it's hot if an edge ends or
// crosses there. Each edge is bent to pass through the center of every hot pixel that it enters.
// Edges may then fall on top of each other, but they never change sides, and they only meet at
// their ends.

part proofs/snap

import ./boxes { Bounds }
import ./crossings
import ./grid { Edge, Point }

// The part of an edge between two pixels that it enters. Its true ends needn't be on the grid.
pub data Span { edge: Edge, from: Point, to: Point }

// Rounds several layers of edges together, and returns each one merged. An edge that two layers
// share is bent the same way in both, which is why a weld leaves no sliver.
//
// Each list of spans makes one more layer, after the others. A span is bent just as its edge is.
pub fn snapped(take layers: List<List<Edge>>, spans: [List<Span>] = []) -> List<List<Edge>> {
  for edit layer in layers { merge(edit layer) }

  pixels = hot_pixels(layers, spans)
  var rounded = layers.map(layer => bent(layer, pixels))
  for layer in spans { rounded.push(bent_spans(layer, pixels)) }
  for edit layer in rounded { merge(edit layer) }
  rounded
}

// Rounds one layer as `snapped` does, but keeps the edges that cancel out once they're bent, with a
// weight of 0. Each is what's left of something so thin that rounding flattened it.
pub fn snapped_with_traces(take edges: List<Edge>) -> List<Edge> {
  merge(edit edges)
  var fragments = bent(edges, hot_pixels([edges]))
  fragments.sort_with((a, b) => a.is_before(b))
  fragments
    .chunks_by(edge => (edge.start, edge.end))
    .map(alike => Edge { ..alike[0], weight: alike.sum(edge => edge.weight) })
}

// Puts edges in sweep order, and adds up those with the same ends. An edge that's run along equally
// in both directions separates nothing, so it's dropped.
pub fn merge(edit edges: List<Edge>) {
  claim are_merged(edges)
  claim every line: Edge { net_weight(edges, line) == net_weight(old edges, line) }

  proof can_be_sorted(edges)
  edges.sort_with((a, b) => a.is_before(b))
  spec sorted = edges

  var kept = 0
  for at in 0..edges.size {
    invariant kept <= at and edges.size == sorted.size
    invariant every i in at..edges.size { edges[i] == sorted[i] }
    invariant every i in 0..kept {
      every j in 0..i { edges[j].is_before(edges[i]) }
    }

    invariant every i in 0..kept {
      every j in at..sorted.size { not sorted[j].is_before(edges[i]) }
    }

    invariant every line: Edge {
      net_weight(edges[..kept], line) == net_weight(sorted[..at], line)
    }

    edge = edges[at]
    if kept > 0 and edges[kept - 1].has_same_ends(edge) {
      edges[kept - 1].weight += edge.weight
      if edges[kept - 1].weight == 0 { kept -= 1 }
    } else {
      edges[kept] = edge
      kept += 1
    }
  }

  edges.truncate(kept)
}

// Whether the edges are in sweep order, and no two have the same ends.
pub spec fn are_merged(edges: [Edge]) -> Bool {
  every i in 0..edges.size {
    every j in 0..i { edges[j].is_before(edges[i]) }
  }
}

// How many outlines run from the line's start straight to its end, less those that run back.
pub spec fn net_weight(edges: [Edge], line: Edge) -> Int {
  edges.sum(edge => if edge.start == line.start and edge.end == line.end { edge.weight } else { 0 })
}

fn hot_pixels(layers: [List<Edge>], spans: [List<Span>] = []) -> boxes.Tree<Point> {
  // Edges of different layers mustn't cancel here, since each of them still has to be bent.
  var edges = List<Edge>()
  for layer in layers { edges.extend(layer) }
  for layer in spans { edges.extend(layer.map(span => span.edge)) }
  if edges.size > (layers.first()?.size else 0) { edges.sort_with((a, b) => a.is_before(b)) }
  edges.dedup_by(edge => (edge.start, edge.end))

  var points = crossings.rounded_crossings(edges)
  for edge in edges { points.extend([edge.start, edge.end]) }
  for layer in spans {
    for span in layer {
      if span.from != span.edge.start { points.push(span.from) }
      if span.to != span.edge.end { points.push(span.to) }
    }
  }

  boxes.point_tree(grid.distinct(points))
}

fn bent(edges: [Edge], pixels: boxes.Tree<Point>) -> List<Edge> {
  var fragments = List<Edge>(), stops = List<Point>()
  for edge in edges {
    bend(edge, bounds => enters(edge, bounds), pixels, edit stops, edit fragments)
  }

  fragments
}

fn bent_spans(spans: [Span], pixels: boxes.Tree<Point>) -> List<Edge> {
  var fragments = List<Edge>(), stops = List<Point>()
  for span in spans {
    (edge, around) = (span.edge, Bounds.spanning(span.from, span.to))
    bend(
      edge,
      bounds => bounds.overlaps(around) and enters(edge, bounds),
      pixels,
      edit stops,
      edit fragments,
    )
  }

  fragments
}

// Adds the fragments that join the pixels which `is_on_path` accepts. `stops` is only working
// space.
pub fn bend(
  edge: Edge,
  is_on_path: readonly fn(Bounds) -> Bool,
  pixels: boxes.Tree<Point>,
  edit stops: List<Point>,
  edit fragments: List<Edge>,
) {
  stops.clear()
  pixels.each_near(is_on_path, pixel => if is_on_path(Bounds.at(pixel)) { stops.push(pixel) })
  stops.sort_by_int(stop => progress(edge, stop))
  for at in 1..stops.size {
    step = Edge.from_step(stops[at - 1], stops[at])
    fragments.push(Edge { ..step, weight: step.weight * edge.weight })
  }
}

// An edge never doubles back in x or in y, so this grows with each pixel that it enters.
pub fn progress(edge: Edge, pixel: Point) -> Int {
  pixel.x - edge.start.x + (pixel.y - edge.start.y).abs()
}

// Whether some place on the edge rounds to a grid point within the bounds.
pub fn enters(edge: Edge, bounds: Bounds) -> Bool {
  claim never panics

  (start, end, low, high) = (edge.start, edge.end, bounds.low, bounds.high)
  if end.x < low.x or start.x > high.x { return false }
  if max(start.y, end.y) < low.y or min(start.y, end.y) > high.y { return false }

  // How far the pixels' center is from the edge's line, and how far their corners reach, both
  // measured across that line and on one scale.
  (run, rise) = (end.x - start.x, end.y - start.y)
  center = i128(run) * (low.y + high.y - 2 * start.y) - i128(rise) * (low.x + high.x - 2 * start.x)
  corner = i128(run) * (bounds.height() + 1) + i128(rise.abs()) * (bounds.width() + 1)

  // Halves round up, so of its four corners a pixel has only the bottom left one. Only a falling
  // edge can graze that.
  -corner < center and (center < corner or (center == corner and rise < 0))
}
