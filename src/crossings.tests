import ./drawings

fn by_every_pair(edges: [Edge]) -> List<Point> {
  var found = List<Point>()
  for index, edge in edges {
    for other in edges[..index] {
      if edge.crossing(other) is some(at) { found.push(edge.rounded_at(at)) }
    }
  }

  found
}

fn in_order(points: [Point]) -> List<Point> { points.sorted_by(point => (point.x, point.y)) }

test "the sweep finds each pair that crosses, once" (seed: u64) {
  for variation in 0..10 {
    edges = drawings.awkward_edges(seed +% u64(variation))
    expect in_order(rounded_crossings(edges)) == in_order(by_every_pair(edges))
  }
}

test "many edges cross at one point, where others start and end" {
  center = Point { x: 0, y: 0 }
  var edges: List<Edge> = [Edge.from_step(Point { x: 0, y: -9 }, Point { x: 0, y: 9 })]
  for y in -4..=4 {
    edges.push(Edge.from_step(Point { x: -5, y }, Point { x: 5, y: -y }))
    edges.push(Edge.from_step(Point { x: -7, y }, center))
    edges.push(Edge.from_step(center, Point { x: 7, y }))
  }

  edges.sort_with((a, b) => a.is_before(b))
  expect rounded_crossings(edges) == List.filled(10 * 9 / 2, center)
}
