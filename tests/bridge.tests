// Examples of bridges.

import outlines { Bridge, Bridged, Piece, Point, Shape, bridge, max_coordinate, offset, weld }
import ./model { covers, hole_counts, outline, rectangle, shape, solid, turned }

fn block(left: Int, bottom: Int, right: Int, top: Int) -> Shape {
  shape(rectangle(left, bottom, right, top))
}

fn frame() -> Shape {
  Shape { outlines: [rectangle(0, 0, 10_000, 10_000), rectangle(2000, 2000, 8000, 8000)] }
}

fn framed_island() -> List<Shape> { [frame(), block(3000, 4000, 6000, 6500)] }

fn all_turned(shapes: [Shape], turn: u16) -> List<Shape> {
  shapes.map(drawn => Shape { outlines: drawn.outlines.map(corners => turned(corners, turn)) })
}

fn line(from: (Int, Int), to: (Int, Int)) -> Bridge {
  Bridge { from: Point { x: from.0, y: from.1 }, to: Point { x: to.0, y: to.1 } }
}

test "an island is joined to the nearest wall, in the middle of the side that faces it" {
  hole = outline([
    (2000, 2000),
    (2000, 5050),
    (3000, 5050),
    (3000, 4000),
    (6000, 4000),
    (6000, 6500),
    (3000, 6500),
    (3000, 5450),
    (2000, 5450),
    (2000, 8000),
    (8000, 8000),
    (8000, 2000),
  ])

  result = bridge(framed_island(), 400, 5000)
  expect result == Bridged {
    pieces: [Piece { outer: rectangle(0, 0, 10_000, 10_000), holes: [hole] }],
    bridges: [line((2000, 5250), (3000, 5250))],
    loose: [],
  }

  expect offset(result.pieces.map(model.as_shape), 100).vanished.is_empty()
  expect bridge(framed_island(), 399, 5000) == result
  expect bridge(framed_island(), 400, 5000, :level) == result
}

test "an upright bridge may be just as long as the reach" {
  held = bridge(framed_island(), 400, 1500, :upright)
  expect held.pieces.size == 1 and held.loose.is_empty()
  expect held.bridges == [line((4500, 8000), (4500, 6500))]
  expect bridge(framed_island(), 400, 1499, :upright)
    == Bridged { pieces: weld(framed_island()), bridges: [], loose: [1] }
}

test "a drawing that's turned gets the same bridge" (turn: u16) {
  result = bridge(all_turned(framed_island(), turn), 400, 5000)
  expect hole_counts(result.pieces) == [1] and result.bridges.size == 1 and result.loose.is_empty()

  wanted = turned(outline([(2000, 5250), (3000, 5250)]), turn)
  for at, end in [result.bridges[0].from, result.bridges[0].to] {
    expect F64(end.x - wanted[at].x).hypot(F64(end.y - wanted[at].y)) <= 10.0
  }

  shapes = result.pieces.map(model.as_shape)
  expect hole_counts(offset(shapes, 100).pieces) == [1]
  expect offset(shapes, -190).pieces.size == 1
}

test "an island holds its neighbor, but only once it's held itself" {
  (first, second) = (block(2500, 4000, 4000, 6000), block(4600, 4500, 5600, 5500))
  both = bridge([frame(), first, second], 400, 700)
  expect hole_counts(both.pieces) == [1] and both.loose.is_empty()
  expect both.bridges == [line((2000, 5000), (2500, 5000)), line((4000, 5000), (4600, 5000))]

  one = bridge([frame(), first, second], 400, 550)
  expect one.bridges == [line((2000, 5000), (2500, 5000))] and one.loose == [1]

  neither = bridge([frame(), block(2800, 4000, 4000, 6000), second], 400, 700)
  expect neither.bridges.is_empty() and neither.loose == [1, 2]
}

test "nothing pokes out through a thin wall" {
  (neighbor, outer) = (rectangle(-1000, 0, -50, 10_000), rectangle(0, 0, 10_000, 10_000))
  panel = Shape { outlines: [outer, rectangle(100, 100, 9900, 9900)] }
  letter = Shape { outlines: [rectangle(600, 3000, 6000, 7000), rectangle(700, 3100, 5900, 6900)] }
  result = bridge([shape(neighbor), panel, letter, block(3000, 4500, 5200, 5700)], 1000, 5000)

  expect result.bridges == [line((100, 5000), (600, 5000)), line((5900, 5100), (5200, 5100))]
  expect result.pieces.map(piece => piece.outer) == [neighbor, outer]
  expect hole_counts(result.pieces) == [0, 2] and result.loose.is_empty()
  for (x, y) in [(350, 5450), (5550, 5550)] { expect covers(result.pieces, Point { x, y }) }
  for (x, y) in [(-25, 5000), (800, 5000), (6100, 5100)] {
    expect not covers(result.pieces, Point { x, y })
  }
}

test "an island that touches at a point gets a bridge of no length, in any direction" {
  diamond = shape(outline([(2000, 5000), (4000, 3000), (6000, 5000), (4000, 7000)]))
  result = bridge([frame(), diamond], 400, 0, each(outlines.Direction.all))
  expect result.bridges == [line((2000, 5000), (2000, 5000))]
  expect hole_counts(result.pieces) == [1] and result.loose.is_empty()
  expect covers(result.pieces, Point { x: 2020, y: 5150 })
    and not covers(result.pieces, Point { x: 2020, y: 5250 })
}

test "parts are never bridged" {
  (left, right) = (rectangle(0, 0, 1000, 1000), rectangle(1010, 0, 2000, 1000))
  expect bridge([shape(left), shape(right)], 400, 5000)
    == Bridged { pieces: [solid(left), solid(right)], bridges: [], loose: [] }

  expect bridge([], 400, 5000) == Bridged { pieces: [], bridges: [], loose: [] }
}

test "a width, a reach or a point that's out of range is refused by name" {
  expect bridge([], each(9, max_coordinate + 1), 5000) fails :width_out_of_range
  expect bridge([], 400, each(-1, max_coordinate + 1)) fails :reach_out_of_range
  expect bridge([block(0, 0, 1, max_coordinate + 1)], 400, 5000) fails :shape_off_grid(_)
  expect outlines.describe(:width_out_of_range) == "the width has to be from 10 to 100000000000"
  expect outlines.describe(:reach_out_of_range) == "the reach has to be from 0 to 100000000000"
}

// cpp/large_test.cpp has this with 10,000 islands.
fn field_of_islands() -> List<Shape> {
  border = Shape {
    outlines: [rectangle(-5000, -5000, 26_000, 26_000), rectangle(0, 0, 21_000, 21_000)],
  }

  [border] + List.filled_by(100, at => {
    (x, y) = (1000 + at % 10 * 2000, 1000 + at / 10 * 2000)
    block(x, y, x + 1000, y + 1000)
  })
}

test "a field of islands is joined by the shortest bridges, and closes off no hole" {
  result = bridge(field_of_islands(), 400, max_coordinate)
  expect result.bridges.size == 100 and hole_counts(result.pieces) == [1]
  for each_bridge in result.bridges {
    (from, to) = (each_bridge.from, each_bridge.to)
    expect F64(to.x - from.x).hypot(F64(to.y - from.y)) == 1000.0
  }
}

test "the widest bridges fill their hole, and no more" {
  expect bridge(field_of_islands(), max_coordinate, 1000).pieces
    == [solid(rectangle(-5000, -5000, 26_000, 26_000))]
}

test "a needle is held by its tip, though that's far thinner than a unit" (turn: u16) {
  needle = shape(outline([(2100, 5000), (7000, 4998), (7000, 5002)]))
  result = bridge(all_turned([frame(), needle], turn), 10, 200)
  expect hole_counts(result.pieces) == [1] and result.loose.is_empty()
}

test "an island that a strip happens to touch is welded on, and isn't loose" {
  beside = block(2060, 5110, 2300, 5400)
  result = bridge([frame(), block(2050, 4960, 3000, 5040), beside], 400, 50)
  expect result.bridges == [line((2000, 5000), (2050, 5000))]
  expect result.pieces.size == 1 and result.loose.is_empty()
}

test "no bridge starts from an island that a strip happens to touch, until I bridge again" {
  beside = Shape {
    outlines: [rectangle(2060, 5110, 2900, 5900), rectangle(2200, 5400, 2800, 5800)],
  }

  shapes = [frame(), block(2050, 4960, 3000, 5040), beside, block(2230, 5500, 2600, 5700)]
  first = bridge(shapes, 400, 50)
  expect first.bridges.size == 1 and first.loose == [1]

  second = bridge(first.pieces.map(model.as_shape), 400, 50)
  expect second.bridges.size == 1 and second.loose.is_empty()
}

test "a slanting bridge is as wide as I asked, to within 3 units" (turn: u16, extra: u8) {
  width = 10 + 8 * Int(extra)
  result = bridge(all_turned(framed_island(), turn), width, 5000)
  (from, to) = (result.bridges[0].from, result.bridges[0].to)
  middle = Point { x: (from.x + to.x) / 2, y: (from.y + to.y) / 2 }

  // No other side runs the same way as the line, and about as far.
  flanks = model.sides_of(result.pieces.map(model.as_shape)).filter(side => {
    along =
      (side.to.x - side.from.x) * (to.x - from.x) + (side.to.y - side.from.y) * (to.y - from.y)
    900_000 < along.abs() < 1_100_000
  })

  expect flanks.size == 2
  across = model.distance_to([flanks[0]], middle) + model.distance_to([flanks[1]], middle)
  expect (across - F64(width)).abs() <= 3.0
}

test "a round end shows beyond a small island, and falls short by under a hundredth" (turn: u16) {
  result = bridge([frame(), block(4000, 4990, 4020, 5010)], 2000, 2000)
  (end, angle) = (Point { x: 4000, y: 5000 }, F64(turn) / 65_535.0 * 3.14 - 1.57)
  expect model.cover(result.pieces, model.moved(end, 980.0, angle)) == 1
  expect model.cover(result.pieces, model.moved(end, 1002.0, angle)) == 0
}

test "a crowd of overlapping strips keeps to half the width" {
  crumbs = List.filled_by(200, at => {
    (x, y) = (2010 + at % 20 * 17, 5000 + at / 20 * 19 + at % 7)
    block(x, y, x + 5, y + 5)
  })

  result = bridge(all_turned([frame()] + crumbs, u16(each(0..6) * 7001)), 3000, 50)
  expect result.bridges.size == 200 and hole_counts(result.pieces) == [1]

  lines = result.bridges.map(taken => model.Side { from: taken.from, to: taken.to })
  distances = result.pieces[0].holes[0].map(corner => model.distance_to(lines, corner))

  // The other four are the frame's own corners.
  expect distances.count(distance => 1470.0 <= distance <= 1503.0) == distances.size - 4
}

fn island() -> Shape { block(4000, 4000, 6000, 6000) }

test "a bridge that hangs on a hair is weak, and still holds its island" {
  result = bridge([frame(), island(), block(2000, 5000, 3500, 5002)], 400, 5000)
  expect result.bridges == [line((3500, 5001), (4000, 5001))]
  expect result.weak == [0] and result.loose.is_empty()

  without_hair = bridge([frame(), island()], 400, 5000)
  expect without_hair.bridges.size == 1 and without_hair.weak.is_empty()
}

test "a bridge from a tip of 53 degrees is weak, and one from a tip of 67 is firm" {
  half = each(750, 1000)
  triangle = shape(outline([(2000, 5000 - half), (3500, 5000), (2000, 5000 + half)]))
  result = bridge([frame(), island(), triangle], 400, 5000)
  expect result.bridges == [line((3500, 5000), (4000, 5000))]
  expect result.weak == if half == 750 { [0] } else { [] }
}

test "a bridge that lands on an island's sharp tip is weak" {
  triangle = shape(outline([(4600, 5000), (6600, 4500), (6600, 5500)]))
  result = bridge([frame(), block(2500, 4000, 4000, 6000), triangle], 400, 5000)
  expect result.bridges == [line((2000, 5000), (2500, 5000)), line((4000, 5000), (4600, 5000))]
  expect result.weak == [1]
}

test "a bridge to a crumb is weak" {
  result = bridge([frame(), block(5000, 5000, 5003, 5003)], 1500, 5000)
  expect result.bridges.size == 1 and result.weak == [0]
}

test "a tip of 54 degrees is weak and one of 61 is firm, at any angle and width" (
  turn: u16,
  extra: u8,
) {
  (degrees, half) = each((54, 764), (61, 884))
  for (root, tip) in [(1800, 3300), (6500, 5000)] {
    triangle = shape(outline([(root, 5000 - half), (tip, 5000), (root, 5000 + half)]))
    other = if root < tip { island() } else { block(1000, 3000, 4500, 7000) }
    result = bridge(all_turned([frame(), other, triangle], turn), 100 + 4 * Int(extra), 5000)
    expect result.bridges.size == 1 and result.weak.size == Int(degrees < 55)
  }
}

test "all of a piece that the rim meets counts, and no other piece does" {
  // Each of the fork's three prongs covers 23 degrees of the rim.
  prongs = [-1, 0, 1].map(at => block(2000, 4960 + 100 * at, 3500 - 10 * at * at, 5040 + 100 * at))
  expect bridge([frame(), island()] + prongs, 400, 5000).weak.is_empty()

  // Now the outer two are islands, and the last bridge starts on the middle one.
  apart = [block(2100, 4860, 3490, 4940), prongs[1], block(2100, 5060, 3490, 5140)]
  result = bridge([frame(), island()] + apart, 400, 5000)
  expect result.bridges[2] == line((3500, 5000), (4000, 5000)) and result.weak.has(2)
}

test "an island's own hole covers none of the rim" {
  wall = each(20, 100)
  letter = Shape {
    outlines: [
      rectangle(3000, 4000, 5000, 6000),
      rectangle(3000 + wall, 4000 + wall, 5000 - wall, 6000 - wall),
    ],
  }

  expect bridge([frame(), letter], 400, 5000).weak.size == Int(wall == 20)
}

test "a bridge of no length is judged on each of its two pieces" {
  half = each(900, 1200)
  kite = shape(outline([(2000, 5000), (4000, 5000 - half), (6000, 5000), (4000, 5000 + half)]))
  result = bridge([frame(), kite], 400, 0)
  expect result.bridges == [line((2000, 5000), (2000, 5000))]
  expect result.weak.size == Int(half == 900)
}

test "a bridge may be firm, though it starts on a weakly held island" {
  triangle = shape(outline([(2500, 5000), (4000, 4500), (4000, 5500)]))
  result = bridge([frame(), triangle, block(4600, 4000, 6000, 6000)], 400, 5000)
  expect result.bridges == [line((2000, 5000), (2500, 5000)), line((4000, 5000), (4600, 5000))]
  expect result.weak == [0] and result.loose.is_empty()
}

test "a bridge that lands on a knob is firm, however thin the knob's stalk is" {
  (stalk, knob) = (block(2000, 5000, 3000, 5002), block(3000, 4700, 3600, 5300))
  result = bridge([frame(), stalk, knob, island()], 400, 5000)
  expect result.bridges == [line((3600, 5000), (4000, 5000))] and result.weak.is_empty()
}
