fn edge(x1: Coordinate, y1: Coordinate, x2: Coordinate, y2: Coordinate) -> Edge {
  Edge.from_step(Point { x: x1, y: y1 }, Point { x: x2, y: y2 })
}

fn rounded_crossing(a: Edge, b: Edge) -> Point? { a.rounded_at(try a.crossing(b)) }

test "edges that only touch or overlap don't cross" {
  level = edge(0, 0, 4, 0)
  expect level.crosses(edge(2, -1, 2, 1))
  expect not level.crosses(each(edge(2, 0, 2, 1), edge(4, -1, 4, 1), edge(1, 0, 9, 0), level))
}

test "a crossing halfway between grid points rounds up, on both sides of zero" {
  expect rounded_crossing(edge(0, 0, 1, 1), edge(0, 1, 1, 0)) == Point { x: 1, y: 1 }
  expect rounded_crossing(edge(0, 0, -1, -1), edge(0, -1, -1, 0)) == Point { x: 0, y: 0 }
}

test "nearly parallel edges as long as the grid cross in the right place" {
  a = edge(-limit, -limit, limit, limit)
  b = edge(-limit, -limit + 1, limit, limit - 3)
  expect rounded_crossing(a, b) == Point { x: -limit / 2, y: -limit / 2 }
}

test "either edge gives the same crossing" (a: Edge, b: Edge) {
  expect rounded_crossing(a, b) == rounded_crossing(b, a)
}

test "an outline closes itself, and its repeated points are ignored" {
  (a, b, c) = (Point { x: 0, y: 0 }, Point { x: 4, y: 0 }, Point { x: 0, y: 4 })
  expect edges_around([a, b, b, c, a]) == [edge(0, 0, 4, 0), edge(4, 0, 0, 4), edge(0, 4, 0, 0)]
  expect edges_around([a]).is_empty() and edges_around([]).is_empty()
}

test "the nearest point on an edge is square to it, or else one of its ends" {
  edge = Edge.from_step(Point { x: 0, y: 0 }, Point { x: 30, y: 10 })
  expect edge.nearest_to(Point { x: 8, y: 6 }) == Point { x: 9, y: 3 }
  expect edge.nearest_to(Point { x: 5, y: 0 }) == Point { x: 5, y: 2 }  // It's at (4.5, 1.5).
  expect edge.nearest_to(Point { x: -4, y: 9 }) == edge.start
  expect edge.nearest_to(Point { x: 34, y: 0 }) == edge.end
}
