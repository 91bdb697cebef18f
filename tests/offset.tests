import math { tau }
import outlines { Offset, Point, Shape, max_coordinate, offset, weld }
import random
import ./model { awkward_shapes, circle, hole_counts, rectangle, shape, solid }

fn sum(a: Point, b: Point) -> Point { Point { x: a.x + b.x, y: a.y + b.y } }

fn expect_true_offset(shapes: [Shape], distance: Int, tolerance: Int, seed: u64) {
  before = weld(shapes).map(model.as_shape)
  sides = model.sides_of(before)
  after = offset(shapes, distance, tolerance).pieces
  model.expect_clean(after)

  // Every new edge is at the right distance, so there's no crack or crumb anywhere.
  radius = F64(distance.abs())
  (nearest, furthest) = (radius - F64(tolerance) - 1.5, radius + 1.5)
  for side in model.sides_of(after.map(model.as_shape)) {
    expect nearest <= model.distance_to(sides, side.from) <= furthest
  }

  // A side that stands for an arc falls furthest short of it in the middle.
  doubled =
    sides.map(side => model.Side { from: sum(side.from, side.from), to: sum(side.to, side.to) })
  for side in model.sides_of(after.map(model.as_shape)) {
    expect nearest <= model.distance_to(doubled, sum(side.from, side.to)) / 2.0 <= furthest
  }

  var rng = random.new(seed)
  for start in model.probes(sides, seed, 100) {
    point = model.moved(start, 1.5 * radius * rng.float(), tau * rng.float())
    gap = model.distance_to(sides, point)
    if gap < nearest { expect model.cover(after, point) == Int(distance > 0) }
    if gap > furthest {
      expect model.cover(after, point) == Int(model.is_material(before, point))
    }
  }
}

test "an offset is clean, and changes just what's within its distance of an edge" (
  seed: u64,
  fraction: u8,
  is_inward: Bool,
) {
  shapes = awkward_shapes(seed)
  size = model.extent(shapes).x
  distance = 1 + size / (1 + Int(fraction) / 4)
  expect_true_offset(shapes, if is_inward { -distance } else { distance }, 1 + distance / 50, seed)
}

test "curves whose radius is close to the distance leave no specks" (seed: u64, change: i8) {
  // The offset of the hole's wall collapses to a knot near its center, which the island covers.
  radius = 200 + Int(change) / 16
  ring = Shape { outlines: [circle(0, 0, 900, 9), circle(0, 0, radius, 40), circle(90, 20, 30, 5)] }
  expect_true_offset([ring], 200, 1, seed)
  expect_true_offset([Shape { outlines: ring.outlines[1..] }], -200, 1, seed)
}

test "a jagged curve is offset truly, by a distance that's far larger than its dents" (seed: u64) {
  var rng = random.new(seed)
  distance = 200 + rng.below(400)
  jagged = circle(0, 0, distance + rng.below(40), 200)
    .map(corner => Point { x: corner.x + rng.below(9), y: corner.y + rng.below(9) })

  expect_true_offset([shape(jagged)], each(distance, -distance), 1, seed)
}

test "the pen dips into a notch that's wide enough to matter" (width: u8) {
  // The notch's sides are no longer than its mouth, which is up to 1,000 wide.
  half = 1 + 2 * Int(width)
  notched = model.outline([
    (-900, -900),
    (900, -900),
    (900, 0),
    (half, 0),
    (0, -half),
    (-half, 0),
    (-900, 0),
  ])
  expect_true_offset([shape(notched)], 10_000, 1, 1)
}

test "a hole vanishes if only its dents are wider than twice the distance" {
  var hole = circle(0, 0, 9_980, 1_200)
  hole.insert(301, Point { x: -26, y: 10_025 })
  hole.insert(1, Point { x: 10_025, y: 26 })
  panel = Shape { outlines: [rectangle(-50_000, -50_000, 50_000, 50_000), hole] }
  expect hole_counts(offset([panel], 10_000).pieces) == [0]
}

test "level and upright edges move by exactly the distance" {
  frame = Shape { outlines: [rectangle(0, 0, 900, 900), rectangle(300, 300, 600, 600)] }
  expect offset([frame], -100).pieces[0].outer == rectangle(100, 100, 800, 800)
  expect offset([frame], 100).pieces[0].holes == [model.rectangular_hole(400, 400, 500, 500)]
}

test "a round corner is within the tolerance, which is 1 unless it's given" {
  square = [shape(rectangle(0, 0, 900, 900))]
  expect_true_offset(square, 100_000, each(1, 2, 30), 1)
  expect offset(square, 100_000) == offset(square, 100_000, 1)
  expect offset(square, 100_000) != offset(square, 100_000, 2)
}

test "a piece or a hole vanishes if it's twice the distance wide, and not if it's any wider" {
  width = each(199..=202)
  slot = each(rectangle(0, 0, width, 700), rectangle(0, 0, 700, width))
  expect offset([shape(slot)], -100).pieces.size == Int(width > 200)

  panel = Shape { outlines: [rectangle(-900, -900, 900, 900), slot] }
  expect hole_counts(offset([panel], 100).pieces) == [Int(width > 200)]
}

test "a quarter circle has four sides, however loose the tolerance is" {
  grown = offset([shape(rectangle(0, 0, 900, 900))], 1_000, each(100, 1_000, Int.max_value()))
  expect grown.pieces[0].outer.filter(corner => corner.x >= 900 and corner.y >= 900)
    == model.outline([(1_900, 900), (1_824, 1_283), (1_607, 1_607), (1_283, 1_824), (900, 1_900)])
}

test "growing and then shrinking a rectangle gives it back" {
  panel = rectangle(0, 0, 5_000, 3_000)
  expect offset(offset([shape(panel)], 100).pieces.map(model.as_shape), -100).pieces
    == [solid(panel)]
}

test "a circle that's shrunk past its center doesn't turn inside out" {
  expect offset([shape(circle(0, 0, 1_000, 200))], each(-1_000, -1_001, -5_000)).pieces.is_empty()
}

test "an island and the letter around it keep their places as they grow" {
  squares = List.filled_by(5, depth => {
    half = 1_000 - 200 * depth
    rectangle(-half, -half, half, half)
  })

  expect hole_counts(offset([Shape { outlines: squares }], 99).pieces) == [1, 1, 0]
  expect hole_counts(offset([Shape { outlines: squares }], 150).pieces) == [0]
}

test "no distance is just a weld" (seed: u64) {
  expect offset(awkward_shapes(seed), 0)
    == Offset { pieces: weld(awkward_shapes(seed)), vanished: [] }
}

test "the largest shape can move by the largest distance" {
  far = max_coordinate
  frame = Shape { outlines: [rectangle(-far, -far, far, far), rectangle(0, 0, far - 1, far - 1)] }
  expect_true_offset([frame], each(far, -far, -far / 3), far / 100, 1)
}

test "a bad distance or tolerance is refused" {
  expect offset([], each(max_coordinate + 1, Int.min_value())) fails :distance_too_large
  expect offset([], 5, each(0, -1)) fails :tolerance_too_small
  expect offset([shape(rectangle(0, 0, Int.max_value(), 1))], 5) fails :shape_off_grid(_)
}

test "an offset may go beyond the largest coordinate, and the next call refuses that" {
  grown = offset([shape(rectangle(0, 0, max_coordinate, 1_000))], 100).pieces
  expect grown.size == 1

  (xs, ys) = (grown[0].outer.map(corner => corner.x), grown[0].outer.map(corner => corner.y))
  expect xs.min() == -100 and xs.max() == 100_000_000_100
  expect ys.min() == -100 and ys.max() == 1_100
  expect weld(grown.map(model.as_shape)) fails :shape_off_grid(_)
}
