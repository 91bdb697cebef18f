fn radii() -> List<Int> {
  List.filled_by(40, i => i + 1) + [100, 999, 12_345, 100_000_000_000]
}

test "a pen is convex, and is within its tolerance and a unit of a circle" {
  for radius in radii() {
    for tolerance in [1 + radius / 100_000, 3 + radius / 1_000, Int.max_value()] {
      corners = Pen(radius, tolerance).corners
      expect corners[0] == Point { x: radius, y: 0 }
      for at, a in corners {
        (b, c) = (corners[(at + 1) % corners.size], corners[(at + 2) % corners.size])
        expect grid.turn(a, b, c) >= 0
        expect F64(a.x).hypot(F64(a.y)) < F64(radius) + 0.75

        middle = F64(a.x + b.x).hypot(F64(a.y + b.y)) / 2.0
        expect middle > F64(radius) - F64(tolerance) - 0.75
      }
    }
  }
}

test "no corner is further right than the rightmost one" (run: i8, rise: i8) {
  (origin, heading) = (Point { x: 0, y: 0 }, Point { x: run, y: rise })
  if heading == origin { return }

  for radius in radii() {
    pen = Pen(radius, 1 + radius / 1_000)
    furthest = grid.turn(origin, heading, pen.corners[pen.rightmost_corner(origin, heading)])
    expect pen.corners.all(corner => grid.turn(origin, heading, corner) >= furthest)
  }
}
