import ./drawings { rectangle, region_of }

// Returns the ends of each route to some islands, in a frame whose hole is 1000 square.
fn ends(islands: [List<Point>], reach: Size) -> List<(Int, Int, Int, Int)> {
  frame: List<List<Point>> = [rectangle(-9, -9, 1009, 1009), rectangle(0, 0, 1000, 1000)]
  routes(Nest(region_of(frame + islands)), reach, :any)
    .map(route => (route.line.from.x, route.line.from.y, route.line.to.x, route.line.to.y))
}

test "a held island holds its neighbors and its own islands, the nearest first" {
  (ring, hole) = (rectangle(50, 300, 500, 700), rectangle(100, 350, 450, 650))
  (middle, near) = (rectangle(120, 400, 200, 500), rectangle(510, 600, 600, 800))
  far = rectangle(530, 300, 600, 400)
  expect ends([ring, hole, middle, near, far], 50)
    == [(0, 500, 50, 500), (500, 650, 510, 650), (100, 450, 120, 450), (500, 350, 530, 350)]

  expect ends([ring, hole, middle, near, far], 49).is_empty()
}

test "in a tie, the piece that was held first holds the island" {
  expect ends([rectangle(10, 100, 90, 200), rectangle(50, 250, 90, 350)], 50)
    == [(0, 150, 10, 150), (0, 300, 50, 300)]
}
