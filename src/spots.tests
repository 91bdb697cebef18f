import ./drawings { outline }
import ./measures

fn crossing_pairs(seed: u64) -> List<(Edge, Edge, Spot)> {
  edges = drawings.awkward_edges(seed)
  all = edges.flat_map(
    a => edges.filter_map(b => a.crossing(b).map(at => (a, b, Spot.along(a, at))))
  )
  copy all.first_items(20)
}

test "a crossing is exactly on both edges, and between their ends" (seed: u64) {
  for (a, b, spot) in crossing_pairs(seed) {
    for edge in [a, b] {
      expect turn(Spot.at(edge.start), spot, Spot.at(edge.end)) == 0
    }

    expect turn(Spot.at(a.start), spot, Spot.at(b.end)) == Int(a.side(b.end).sign())
  }
}

test "a shortcut stays inside its corner and close to it" (seed: u64) {
  for (wall, other, corner) in crossing_pairs(seed) {
    path = shortcut(Spot.at(wall.start), corner, Spot.at(other.end), boxes.point_tree([]))
    for point in path {
      expect wall.side(point).sign() != -wall.side(other.end).sign()
      expect other.side(point).sign() != -other.side(wall.start).sign()
      (a, b) = (measures.distance_to_edge(wall, point), measures.distance_to_edge(other, point))
      expect min(a, b) < 1.0 and max(a, b) < 1.5
    }
  }
}

test "a shortcut goes round a peg that's in its way" {
  // The corner is at (0.5, 0).
  floor = Edge.from_step(Point { x: -10, y: 0 }, Point { x: 10, y: 0 })
  corner = Spot.along(floor, Fraction { part: 21, whole: 40 })
  (from, to) = (Spot.at(floor.end), Spot.at(Point { x: 11, y: 105 }))
  expect shortcut(from, corner, to, boxes.point_tree([])) == outline([(1, 0)])
  expect shortcut(from, corner, to, boxes.point_tree(outline([(2, 14), (2, 16), (2, 9)])))
    == outline([(1, 0), (2, 14)])
}
