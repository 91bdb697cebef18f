// A side with its material on the left.
fn side(from: (Int, Int), to: (Int, Int)) -> Edge {
  Edge.from_step(Point { x: from.0, y: from.1 }, Point { x: to.0, y: to.1 })
}

fn line(from: (Int, Int), to: (Int, Int), length: F64) -> Line {
  Line { from: Point { x: from.0, y: from.1 }, to: Point { x: to.0, y: to.1 }, length }
}

fn chosen(from: Edge, to: Edge, direction: Direction) -> Line? {
  centered(try shortest(from, to, direction), [from], [to], direction)
}

test "the shortest line depends on the direction" {
  (slope, post) = (side((400, 300), (0, 0)), side((100, 200), (90, 900)))
  expect chosen(slope, post, :any) == line((160, 120), (100, 200), 100.0)
  expect chosen(slope, post, :upright) == line((100, 75), (100, 200), 125.0)
  expect chosen(slope, post, :level)?.from == Point { x: 267, y: 200 }
}

test "an upright line needs an x that both sides have" {
  floor = side((100, 0), (0, 0))
  expect chosen(floor, side((100, 50), (200, 50)), :upright) == line((100, 0), (100, 50), 50.0)
  expect chosen(floor, side((101, 50), (200, 50)), :upright) is none
}

test "a touch suits any direction" {
  expect chosen(side((0, 0), (0, 100)), side((50, 90), (0, 40)), each(Direction.all))
    == line((0, 40), (0, 40), 0.0)
}

test "the middle is taken if the distance varies by 3, and not if by 4" {
  (floor, direction) = (side((1000, 0), (0, 0)), each(Direction.any, Direction.upright))
  expect chosen(floor, side((200, 50), (600, 53)), direction) == line((400, 0), (400, 52), 51.5)
  expect chosen(floor, side((200, 50), (600, 54)), direction) == line((200, 0), (200, 50), 50.0)
}

test "the back of a needle doesn't face anything" {
  expect chosen(side((1000, 0), (0, 0)), side((600, 52), (200, 50)), :any)
    == line((200, 0), (200, 50), 50.0)
}

test "an upright line goes to the middle of slanting sides too" {
  expect chosen(side((400, 400), (0, 0)), side((100, 300), (900, 1100)), :upright)
    == line((250, 250), (250, 450), 200.0)
}

test "a length between level sides is exact at any size" (run: u32, gap: u32) {
  (right, top) = (23 * Int(run) + 2, 23 * Int(gap) + 1)
  (floor, ceiling) = (side((right, 0), (-right, 0)), side((1, top), (right + 1, top)))
  expect shortest(floor, ceiling, each(Direction.any, Direction.upright))?.length == F64(top)
}
