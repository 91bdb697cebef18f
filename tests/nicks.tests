// A step or a nick of a unit or two shouldn't change whether a corner is marked.

import math { pi, tau }
import outlines { Piece, Point, Shape, offset, subtract, weld }
import random
import ./model { circle, covers, hole_counts, outline, placed, rectangle, shape }

test "a sharp tip is marked, even if its path closes a unit off" {
  corners = outline([(0, 0), (4_994, -243), (3_297, 3_759), (0, 1)])
  marks = offset([shape(corners[..each(3, 4)])], -100).vanished
  expect marks.size == 1 and covers(marks, Point { x: 0, y: 0 })
}

test "the sharp crevices where two discs cross are marked" {
  discs = [shape(circle(0, 0, 5_000, 100)), shape(circle(-9_138, 866, 5_000, 100))]
  marks = offset(discs, 100).vanished
  expect marks.size == 2
    and covers(marks, Point { x: -4_756, y: -1_543 })
    and covers(marks, Point { x: -4_382, y: 2_409 })
}

test "a right angle isn't marked, even if its path closes a unit off" {
  square = outline([(0, 0), (-4_983, 411), (-5_394, -4_572), (-411, -4_983), (-1, 1)])
  expect offset([shape(square)], each(-100, 100)).vanished.is_empty()
}

test "a turned notch that's cut with a slack isn't marked" {
  panel = outline([(0, 0), (6_364, 6_364), (2_121, 10_607), (-4_243, 4_243)])
  notch = outline([(-990, 3_253), (3_394, 7_637), (1_273, 9_758), (-3_111, 5_374)])
  notched = subtract([shape(panel)], [shape(notch)], 2)
  expect offset(notched.map(model.as_shape), -100).vanished.is_empty()
}

test "a turned tab that's welded with a slack isn't marked" {
  panel = outline([(0, 0), (79_335, 60_876), (-11_979, 179_879), (-91_314, 119_003)])
  tab = outline([(73_248, 68_810), (75_628, 70_636), (66_496, 82_536), (64_116, 80_710)])
  expect offset(weld([shape(panel), shape(tab)], 2).map(model.as_shape), 100).vanished.is_empty()
}

test "a square whose corners are rounded to a radius of 2 isn't marked, at any angle" {
  turn = F64(each(0..90)).to_radians()
  square = List.filled_by(36, at => {
    (quarter, angle) = (pi / 2.0 * F64(at / 9), pi / 16.0 * F64(at % 9))
    placed(5_000.0 + 2.0 * angle.cos(), 5_000.0 + 2.0 * angle.sin(), quarter + turn)
  })

  expect offset([shape(square)], -100).vanished.is_empty()
}

type Flaw = step | two_steps | nick | square_nick | stair | fine_sides

// Returns the points that follow a corner at the origin, on a side that runs that way. They're
// within 2 units of the side, or of the corner.
fn flawed_side(flaw: Flaw, turn: F64, edit rng: random.Rng) -> List<Point> {
  along = 1.0 + 150.0 * rng.float().powi(3)
  (width, depth) = (F64(1 + rng.below(2)), [-2.0, -1.0, 1.0, 2.0][rng.below(4)])
  spacing = [1.0, 3.0, 10.0][rng.below(3)]
  places: List<(F64, F64)> = match flaw {
    :step => return [Point { x: rng.below(5) - 2, y: rng.below(5) - 2 }]
    :two_steps => return List.filled_by(2, _ => Point { x: rng.below(3) - 1, y: rng.below(3) - 1 })
    :nick => [(along, 0.0), (along + width / 2.0, depth), (along + width, 0.0)]
    :square_nick => [(along, 0.0), (along, depth), (along + width, depth), (along + width, 0.0)]
    :stair => [(along, 0.0), (along, depth)]
    :fine_sides => List.filled_by(200, at => (spacing * F64(at + 1), 0.0))
  }

  places.map(((x, y)) => placed(x, y, turn))
}

// Rounding can stretch a nick to 3 units.
fn is_too_large(flaw: Flaw, points: [Point]) -> Bool {
  steps = List.filled_by(points.size - 1, at => {
    max((points[at + 1].x - points[at].x).abs(), (points[at + 1].y - points[at].y).abs())
  })

  flaw is not :fine_sides and steps.any(step => step > 2)
}

// A bar that comes to a flawed point at the origin, and is blunt everywhere else.
fn flawed_bar(flaw: Flaw, degrees: Int, length: F64, edit rng: random.Rng) -> List<Point>? {
  (turn, half) = (tau * rng.float(), F64(degrees).to_radians() / 2.0 * [1.0, -1.0][rng.below(2)])
  (x, y) = (length * half.cos(), length * half.sin())
  far = [(x, y), (3.0 * length, y), (3.0 * length, -y), (x, -y)].map(((a, b)) => placed(a, b, turn))

  near = flawed_side(flaw, turn + half, edit rng)
  if is_too_large(flaw, near) { return none }
  back = if flaw is :fine_sides { flawed_side(flaw, turn - half, edit rng).reversed() } else { [] }
  [Point { x: 0, y: 0 }] + near + far + back
}

test "a tip of under 55 degrees is marked and a corner of 60 isn't, whatever its flaw" (seed: u64) {
  set_time_limit(120s)
  var rng = random.new(seed)
  for flaw in Flaw.all {
    for degrees in [20, 45, 50, 54, 60, 70, 90, 120, 160] {
      distance = [30, 100, 2_000][rng.below(3)]
      length = 3_000 + 20 * distance
      bar = flawed_bar(flaw, degrees, F64(length), edit rng) else continue

      // A step may cross itself and leave a curl. Any more of a knot may leave a crumb of its own.
      is_knotted = hole_counts(weld([shape(bar)])) != [0]
      if is_knotted and flaw is not :step { continue }

      panel = rectangle(-5 * length, -5 * length, 5 * length, 5 * length)
      (drawn, sign) = [(shape(bar), -1), (Shape { outlines: [panel, bar] }, 1)][rng.below(2)]
      marks = offset([drawn], sign * distance).vanished
      expect (flaw, degrees, not marks.is_empty()) == (flaw, degrees, degrees < 55)

      // The other way, the offset only rounds the corner.
      if degrees >= 60 { expect offset([drawn], -sign * distance).vanished.is_empty() }
    }
  }
}

test "a crevice between curves is judged by the angle that they cross at" (seed: u64) {
  var rng = random.new(seed)
  (radius, sides) = [(5_000, 100), (5_000, 2_000), (1_000, 600), (500, 1_000)][rng.below(4)]
  for degrees in [45, 50, 65] {
    apart = 2.0 * F64(radius) * (F64(degrees).to_radians() / 2.0).cos()
    center = placed(apart, 0.0, tau * rng.float())
    discs = [shape(circle(0, 0, radius, sides)), shape(circle(center.x, center.y, radius, sides))]
    expect offset(discs, 100).vanished.size == if degrees < 55 { 2 } else { 0 }
  }
}

test "a spike or a fin that's a little larger than a nick is still marked" (turn: u16) {
  (start, height) = (each(20, 500), each(8, 20))
  spike = each(
    outline([(start, 0), (start + 2, -height), (start + 4, 0)]),
    outline([(start, 0), (start, -height), (start + 3, -height), (start + 3, 0)]),
  )

  panel = outline([(2_000, 0), (2_000, 2_000), (0, 2_000), (0, 0)])
  expect offset([shape(model.turned(panel + spike, turn))], -100).vanished.size == 1
}

test "a nick is marked if a piece breaks there" {
  // The strip is 202 wide, and the nick is 150 from its end.
  strip = outline([(0, 0), (149, 0), (150, 2), (151, 0), (900, 0), (900, 202), (0, 202)])
  result = offset([shape(strip)], -100)
  expect result.pieces.size == 2 and covers(result.vanished, Point { x: 150, y: 100 })
}

test "a crumb is marked unless it's a speck that hangs on a larger piece by one point" {
  (left, right) = (rectangle(-900, -900, 0, 0), rectangle(2, 2, 900, 900))
  speck = rectangle(0, 0, 2, 2)
  expect offset([shape(left), shape(speck)], -100).vanished.is_empty()

  (near, far) = (Point { x: 1, y: 1 }, Point { x: 2, y: 2 })
  expect covers(offset([shape(left), shape(speck), shape(right)], -100).vanished, near)
  expect covers(offset([shape(left), shape(rectangle(0, 0, 3, 3))], -100).vanished, far)
  expect covers(offset([shape(rectangle(-2, -2, 0, 0)), shape(speck)], -100).vanished, near)
}

test "a pinhole on an edge is marked if a piece breaks there, and doesn't hide a neck" {
  pinhole = outline([(450, 0), (451, 2), (449, 2)])
  waist = each(3, 100, 130, 202)
  bar = outline([(0, 0), (900, 0), (900, 900), (450, waist), (0, 900)])
  result = offset([Shape { outlines: [bar, pinhole] }], -100)
  expect result.pieces.size == 2 and covers(result.vanished, Point { x: 450, y: waist / 2 })
}

test "a curl is marked along with the hair or the fin that it hangs on" {
  (fin, curl) = (rectangle(0, 0, 900, 20), outline([(900, 20), (903, 22), (903, 23)]))
  body = each(rectangle(-900, -900, 0, 900), rectangle(-900, -900, -1, 900))
  marks = offset([shape(body), shape(fin), shape(curl)], -100).vanished
  expect marks.size == 1 and covers(marks, Point { x: 903, y: 23 })
}

// This is one of the limits that README.md gives.
test "several specks at one place can hide a mark" {
  left = [(2, -2), (0, -2), (1, -2), (-2, 2), (-2_141, 2_101), (-4_242, -40), (-2_101, -2_141)]
  right = [(-2, 0), (-1, 0), (-1, 1), (1, -1), (2_141, -2_101), (4_242, 40), (2_101, 2_141)]
  drawing = [shape(outline(left)), shape(outline(right))]
  expect weld(drawing).count(piece => model.twice_material(piece) > 1_000_000) == 2

  result = offset(drawing, 100)
  expect result.pieces.size == 1 and result.vanished.is_empty()
}
