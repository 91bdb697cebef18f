import ./drawings

fn holds(bounds: Bounds, point: Point) -> Bool {
  bounds.low.x <= point.x <= bounds.high.x and bounds.low.y <= point.y <= bounds.high.y
}

test "a search visits each item that's near, as often as it was added" (seed: u64) {
  points = drawings.awkward_outlines(seed).flat_map(outline => outline)
  tree = point_tree(points)
  for target in points {
    var found = 0
    tree.each_near(bounds => holds(bounds, target), point => { found += Int(point == target) })
    expect found == points.count(point => point == target)
  }
}

test "a search passes over what's far away" {
  tree = point_tree(List.filled_by(10_000, i => Point { x: i % 100, y: i / 100 }))
  var visited = 0
  tree.each_near(bounds => holds(bounds, Point { x: 31, y: 77 }), _ => { visited += 1 })
  expect 1 <= visited <= 32
}
