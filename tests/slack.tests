// Welds and subtractions whose edges all but touch.

import math { tau }
import outlines { Piece, Point, Shape, max_coordinate, offset, subtract, weld }
import random
import ./model {
  awkward_shapes, circle, hole_counts, outline, rectangle, rectangular_hole, shape, solid, turned,
}

fn is_one_solid(pieces: [Piece]) -> Bool { hole_counts(pieces) == [0] }

fn cut_length(pieces: [Piece]) -> F64 {
  var total = 0.0
  for side in model.sides_of(pieces.map(model.as_shape)) {
    total += F64(side.to.x - side.from.x).hypot(F64(side.to.y - side.from.y))
  }

  total
}

fn five_joints(left: Int, turn: u16) -> List<Shape> {
  bottoms = [10_000, 40_000, 70_000, 100_000, 130_000]
  bottoms.map(y => shape(turned(rectangle(left, y, left + 3_000, y + 15_000), turn)))
}

test "a tab that misses a slanting panel is welded on" {
  panel = shape(outline([(0, 0), (98_163, 19_081), (88_622, 68_162), (-9_540, 49_081)]))
  tab = shape(outline([(19_908, 54_806), (39_541, 58_622), (37_633, 68_438), (18_000, 64_622)]))
  expect weld([panel, tab]).size == 2

  pieces = weld([panel, tab], 2)
  expect is_one_solid(pieces) and (cut_length(pieces) - 320_000.0).abs() <= 20.0
}

test "five tabs are welded on at any angle" (turn: u16) {
  pieces =
    weld([shape(turned(rectangle(0, 0, 100_000, 150_000), turn))] + five_joints(100_000, turn), 2)
  expect is_one_solid(pieces) and (cut_length(pieces) - 530_000.0).abs() <= 100.0
}

test "a notch that misses a slanting edge is opened" {
  panel = shape(outline([(0, 0), (97_437, 22_495), (86_189, 71_214), (-11_248, 48_719)]))
  notch = shape(outline([(20_233, 45_723), (39_720, 50_222), (37_471, 59_966), (17_984, 55_467)]))
  expect hole_counts(subtract([panel], [notch])) == [1]

  pieces = subtract([panel], [notch], 2)
  expect is_one_solid(pieces) and (cut_length(pieces) - 320_000.0).abs() <= 20.0

  beam = offset(pieces.map(model.as_shape), 100)
  expect is_one_solid(beam.pieces) and beam.vanished.is_empty()
}

test "five notches are opened at any angle" (turn: u16) {
  pieces =
    subtract([shape(turned(rectangle(0, 0, 100_000, 150_000), turn))], five_joints(97_000, turn), 2)
  expect is_one_solid(pieces) and (cut_length(pieces) - 530_000.0).abs() <= 100.0
}

test "two cutters leave no wall between them" {
  panel = rectangle(0, 0, 1_000, 1_000)
  slots = [shape(rectangle(100, 100, 500, 900)), shape(rectangle(502, 100, 900, 900))]
  expect hole_counts(subtract([shape(panel)], slots)) == [2]
  expect subtract([shape(panel)], slots, 2)
    == [Piece { outer: panel, holes: [rectangular_hole(100, 100, 900, 900)] }]
}

test "a subtraction welds its shapes, except where a cutter shares the seam" {
  halves = [shape(rectangle(0, 0, 500, 900)), shape(rectangle(502, 0, 900, 900))]
  expect subtract(halves, [shape(rectangle(100, 100, 499, 800))], 3)
    == [Piece { outer: rectangle(0, 0, 900, 900), holes: [rectangular_hole(100, 100, 502, 800)] }]
}

test "a notch leaves no crumb at a corner, or over a seam" {
  halves = [shape(rectangle(0, 0, 500, 900)), shape(rectangle(502, 0, 900, 900))]
  notches = [shape(rectangle(2, 2, 100, 100)), shape(rectangle(400, 800, 600, 898))]
  bottom = [(0, 100), (100, 100), (100, 0), (900, 0)]
  top = [(900, 900), (600, 900), (600, 800), (400, 800), (400, 900), (0, 900)]
  expect subtract(halves, notches, 2) == [solid(outline(bottom[..] + top))]
}

test "a cutter that's just outside takes nothing" {
  panel = rectangle(0, 0, 900, 900)
  cutter = rectangle(each(900..=903), 100, 1_000, 200)
  expect subtract([shape(panel)], [shape(cutter)], 2) == [solid(panel)]
}

test "a gap is closed if it's no wider than the slack" {
  (slack, extra) = (each(1, 2, 500), each(0, 1, 3))
  (left, right) = (rectangle(0, 0, 1_000, 1_000), rectangle(1_000 + slack + extra, 0, 2_000, 1_000))
  expect weld([shape(left), shape(right)], slack)
    == if extra == 0 { [solid(rectangle(0, 0, 2_000, 1_000))] } else { [solid(left), solid(right)] }
}

test "a gap is measured to the nearest unit" {
  // These are 2.4 and 3 units from the upper triangle.
  (left, count) = each((4, 1), (5, 2))
  upper = outline([(0, 0), (4_000, 3_000), (0, 3_000)])
  lower = outline([(left, 0), (left + 4_000, 0), (left + 4_000, 3_000)])
  expect hole_counts(weld([shape(upper), shape(lower)], 2)) == List.filled(count, 0)
}

test "a gap is closed whether its edges are parallel, meet or cross" {
  (left, right) = (each(-9..=9), each(-9, -1, 0, 4, 9))
  tab = shape(outline([(100, left), (900, right), (900, 500), (100, 500)]))
  pieces = weld([shape(rectangle(0, -500, 1_000, 0)), tab], 9)
  corners = [
    (0, -500),
    (1_000, -500),
    (1_000, 0),
    (900, 0),
    (900, 500),
    (100, 500),
    (100, 0),
    (0, 0),
  ]
  expect pieces == [solid(outline(corners))]
}

test "edges that part by more than the slack aren't shared" {
  tab = shape(outline([(100, 1), (900, 20), (900, 500), (100, 500)]))
  drawing = [shape(rectangle(0, -500, 1_000, 0)), tab]
  expect weld(drawing, 9) == weld(drawing)
}

test "a slit within one shape stays as drawn" {
  letter = Shape { outlines: [rectangle(0, 0, 1_000, 200), rectangle(400, 50, 401, 150)] }
  outer = outline([(0, 0), (1_000, 0), (1_000, 200), (200, 200), (200, 1_000), (0, 1_000)])
  expect weld([letter, shape(rectangle(0, 200, 200, 1_000))], 10)
    == [Piece { outer, holes: [rectangular_hole(400, 50, 401, 150)] }]
}

// Three rows of bricks. Four meet at each joint, or three if the middle row is shifted.
fn bricks(gap: Int, shift: Int, turn: u16) -> List<Shape> {
  List.filled_by(9, at => {
    (x, y) = (at % 3 * 9_000 + at / 3 % 2 * shift, at / 3 * 4_000)
    shape(turned(rectangle(x, y, x + 9_000 - gap, y + 4_000 - gap), turn))
  })
}

test "no pinhole is left where gaps meet" (turn: u16) {
  for shift in [0, 1, 4_500] {
    for gap in [1, 2, 300] { expect is_one_solid(weld(bricks(gap, shift, 0), gap)) }
    for gap in [0, 1, 300] { expect is_one_solid(weld(bricks(gap, shift, turn), gap + 2)) }
  }
}

test "no crumb is left where the gaps between cutters meet" (turn: u16) {
  panel = shape(rectangle(-90_000, -90_000, 90_000, 90_000))
  for shift in [0, 1, 4_500] {
    for gap in [0, 1, 300] {
      wall = bricks(gap, shift, turn)
      expect hole_counts(subtract([panel], wall, gap + 2)) == [1]
      expect subtract(wall, wall, gap + 2).is_empty()
    }
  }
}

test "no chip is pinched off a sharp tip at the end of a gap" {
  tips = [
    shape(outline([(-1_678, -3_896), (-2_607, -4_265), (-2_237, -5_194)])),
    shape(outline([(-1_677, -3_896), (-2_238, -5_194), (-1_309, -4_825)])),
  ]

  expect is_one_solid(weld(tips, 2))

  panel = shape(rectangle(-9_000, -9_000, 0, 0))
  expect hole_counts(subtract([panel], tips, 2)) == [1]
}

test "the smallest shapes are welded, and aren't taken for chips" {
  dots = [
    shape(rectangle(0, 0, 1, 1)),
    shape(rectangle(2, 0, 3, 1)),
    shape(rectangle(9, 9, 10, 10)),
  ]
  expect weld(dots, 1) == [solid(rectangle(0, 0, 3, 1)), solid(rectangle(9, 9, 10, 10))]
}

// A panel with a hole, and an inlay for it.
fn inlaid(hole: [Point], inlay: [Point], turn: u16) -> List<Shape> {
  panel = turned(rectangle(-90_000, -90_000, 90_000, 90_000), turn)
  [Shape { outlines: [panel, turned(hole, turn)] }, shape(turned(inlay, turn))]
}

test "an inlay leaves no hole or crumb at its corners, however sharp" (turn: u16) {
  // Half the base, the height, and how far each side is from the center.
  for (half, height, radius) in [(6, 8, 3), (28, 96, 21), (120, 896, 105)] {
    for gap in [1, 5] {
      (hole, inlay) = (triangle(half, height, radius, 60 + gap), triangle(half, height, radius, 60))
      expect is_one_solid(weld(inlaid(hole, inlay, turn), gap * radius + 2))
      expect subtract([shape(turned(hole, turn))], [shape(turned(inlay, turn))], gap * radius + 2)
        .is_empty()
    }
  }
}

fn triangle(half: Int, height: Int, radius: Int, scale: Int) -> List<Point> {
  corners = [(-half, -radius), (half, -radius), (0, height - radius)]
  outline(corners.map(((x, y)) => (x * scale, y * scale)))
}

// Returns a round hole and a disc that are flattened in different ways, and a slack that covers the
// gap between them. The sides may be as short as a unit.
fn round_inlay(seed: u64) -> (List<Point>, List<Point>, Int) {
  var rng = random.new(seed)
  (radius, gap) = ([40, 300, 5_000][rng.below(3)], [0, 0, 1, 6][rng.below(4)])
  (outer, inner) = (12 + rng.below(240), 12 + rng.below(240))
  sag = F64(radius + gap) * (1.0 - (tau / F64(2 * min(outer, inner))).cos())
  slack = gap + 2 + (sag.round().to_int() else panic("it's less than the radius"))
  (circle(0, 0, radius + gap, outer), circle(0, 0, radius, inner), slack)
}

test "a disc is welded into a round hole, however each was flattened" (seed: u64) {
  (hole, disc, slack) = round_inlay(seed)
  expect is_one_solid(weld(inlaid(hole, disc, 0), slack))
}

test "a disc is cut away whole by another, however each was flattened" (seed: u64) {
  (larger, smaller, slack) = round_inlay(seed)
  expect subtract([shape(larger)], [shape(smaller)], slack).is_empty()
}

test "a slit or a window that a filled gap closes off stays as drawn" {
  // The letter stands a unit above the panel, on two legs.
  width = each(1, 10, 15)
  legs = [(0, 1), (100, 1), (100, 60), (100 + width, 60), (100 + width, 1), (300, 1)]
  letter = shape(outline(legs + [(300, 200), (0, 200)]))
  expect weld([shape(rectangle(0, -100, 300, 0)), letter], 10) == [
    Piece {
      outer: rectangle(0, -100, 300, 200),
      holes: [rectangular_hole(100, 0, 100 + width, 60)],
    },
  ]
}

test "a pocket is only filled if it's small, and beside a filled gap" {
  // The pocket is under the letter, and the pinhole is in it.
  width = each(11, 12)
  legs = [(0, 1), (100, 1), (100, 11), (100 + width, 11), (100 + width, 1), (300, 1)]
  letter = Shape { outlines: [outline(legs + [(300, 200), (0, 200)]), rectangle(50, 50, 51, 51)] }
  var holes: List<List<Point>> = [rectangular_hole(50, 50, 51, 51)]
  if width == 12 { holes.push(rectangular_hole(100, 0, 112, 11)) }

  expect weld([shape(rectangle(0, -100, 300, 0)), letter], 10)
    == [Piece { outer: rectangle(0, -100, 300, 200), holes }]
}

test "an outline with no area still adds nothing" {
  panel = rectangle(0, 0, 100, 100)
  line = each(
    outline([(0, 101), (30, 101), (90, 101)]),
    outline([(0, 101), (90, 101), (90, 200), (90, 101)]),
  )

  expect weld([shape(panel), shape(line)], 2) == [solid(panel)]

  taller = rectangle(0, 0, 100, 102)
  expect subtract([shape(taller)], [shape(line)], 2) == [solid(taller)]
}

test "the largest slack spans the largest gaps" {
  (far, half) = (max_coordinate, max_coordinate / 2)
  strips = [shape(rectangle(-far, -far, -half, far)), shape(rectangle(half, -far, far, far))]
  expect weld(strips, far) == [solid(rectangle(-far, -far, far, far))]
}

test "a slack that's out of range is refused, and named" {
  slack = each(-1, max_coordinate + 1, Int.min_value(), Int.max_value())
  expect weld([], slack) fails :slack_out_of_range
  expect subtract([], [], slack) fails :slack_out_of_range
  expect outlines.describe(:slack_out_of_range) == "the slack has to be from 0 to 100000000000"
}

// Mostly a few units, and sometimes a good part of the drawing or more than all of it.
fn slack_for(shapes: [Shape], choice: u8) -> Int {
  size = model.extent(shapes).x
  [1, 2, 3, 7, size / 20, size / 4, size, max_coordinate][choice % 8]
}

test "a weld with slack is clean, and only adds material, between or near edges" (
  seed: u64,
  choice: u8,
) {
  shapes = awkward_shapes(seed)
  slack = slack_for(shapes, choice)
  pieces = weld(shapes, slack)
  model.expect_clean(pieces)

  sides = model.sides_of(shapes)
  for point in model.probes(sides + model.sides_of(pieces.map(model.as_shape)), seed, 200) {
    (depth, is_drawn) = (model.distance_to(sides, point), model.is_material(shapes, point))
    if depth > if is_drawn { 0.75 } else { F64(slack + 2) } {
      expect model.cover(pieces, point) == Int(is_drawn)
    }
  }
}

test "a weld leaves no gap between shared edges" (seed: u64, choice: u8) {
  shapes = awkward_shapes(seed)
  slack = slack_for(shapes, choice)
  pieces = weld(shapes, slack)
  for point in model.between_shared_edges(shapes, shapes, slack) {
    expect model.cover(pieces, point) == 1
  }
}

test "a subtraction with slack is clean, and only differs near edges" (
  seed: u64,
  choice: u8,
  kept: u8,
) {
  all = awkward_shapes(seed)
  (count, slack) = (1 + kept % all.size, slack_for(all, choice))
  (shapes, cutters) = (all[..count], all[count..])
  pieces = subtract(shapes, cutters, slack)
  model.expect_clean(pieces)
  expect subtract(all, [], slack) == weld(all, slack)

  sides = model.sides_of(all)
  for point in model.probes(sides + model.sides_of(pieces.map(model.as_shape)), seed, 200) {
    (depth, is_cut) = (model.distance_to(sides, point), model.is_material(cutters, point))
    if depth > if is_cut { 0.75 } else { F64(slack + 2) } {
      expect model.cover(pieces, point) == Int(model.is_material(shapes, point) and not is_cut)
    }
  }
}

test "no material is left between a cutter's edge and one that it shares" (
  seed: u64,
  choice: u8,
  cut: u8,
) {
  all = awkward_shapes(seed)
  (count, slack) = (1 + cut % all.size, slack_for(all, choice))
  pieces = subtract(all[count..], all[..count], slack)
  for point in model.between_shared_edges(all[..count], all, slack) {
    expect model.cover(pieces, point) == 0
  }
}

test "a slack changes nothing if each corner is on the other edges or well clear" (seed: u64) {
  shapes = awkward_shapes(seed)
  slack = model.harmless_slack(shapes)
  expect weld(shapes, slack) == weld(shapes)
  expect subtract(shapes[..1], shapes[1..], slack) == subtract(shapes[..1], shapes[1..])
}

test "with slack too, the order and direction of the shapes make no difference" (
  seed: u64,
  choice: u8,
) {
  shapes = awkward_shapes(seed)
  backward = shapes.reversed()
    .map(drawn => Shape { ..drawn, outlines: drawn.outlines.map(corners => corners.reversed()) })

  slack = slack_for(shapes, choice)
  expect weld(backward, slack) == weld(shapes, slack)
}
