// A step or a nick of a unit or two shouldn't change whether a corner is marked.

import math { pi }
import outlines { Piece, Point, offset, subtract, weld }
import ./model { circle, outline, shape }

fn is_covered(marks: [Piece], x: Int, y: Int) -> Bool { model.cover(marks, Point { x, y }) == 1 }

test "a sharp tip is marked, even if its path closes a unit off" {
  corners = outline([(0, 0), (4_994, -243), (3_297, 3_759), (0, 1)])
  marks = offset([shape(corners[..each(3, 4)])], -100).vanished
  expect marks.size == 1 and is_covered(marks, 0, 0)
}

test "the sharp crevices where two discs cross are marked" {
  discs = [shape(circle(0, 0, 5_000, 100)), shape(circle(-9_138, 866, 5_000, 100))]
  marks = offset(discs, 100).vanished
  expect marks.size == 2 and is_covered(marks, -4_756, -1_543) and is_covered(marks, -4_382, 2_409)
}

test "a right angle isn't marked, even if its path closes a unit off" {
  square = outline([(0, 0), (-4_983, 411), (-5_394, -4_572), (-411, -4_983), (-1, 1)])
  expect offset([shape(square)], -100).vanished.is_empty()
}

test "a turned notch that's cut with a slack isn't marked" {
  panel = outline([(0, 0), (6_364, 6_364), (2_121, 10_607), (-4_243, 4_243)])
  notch = outline([(-990, 3_253), (3_394, 7_637), (1_273, 9_758), (-3_111, 5_374)])
  notched = subtract([shape(panel)], [shape(notch)], 2)
  expect offset(notched.map(model.as_shape), -100).vanished.is_empty()
}

test "a turned tab that's welded with a slack isn't marked" {
  panel = outline([(0, 0), (79_335, 60_876), (-11_979, 179_879), (-91_314, 119_003)])
  tab = outline([(73_248, 68_810), (75_628, 70_636), (66_496, 82_536), (64_116, 80_710)])
  expect offset(weld([shape(panel), shape(tab)], 2).map(model.as_shape), 100).vanished.is_empty()
}

// Turns a place about the origin, and only then rounds it to the grid.
fn placed(x: F64, y: F64, turn: F64) -> Point {
  model.moved(Point { x: 0, y: 0 }, x.hypot(y), y.atan2(x) + turn)
}

test "a square whose corners are rounded to a radius of 2 isn't marked, at any angle" {
  turn = F64(each(0..90)).to_radians()
  square = List.filled_by(36, at => {
    (quarter, angle) = (pi / 2.0 * F64(at / 9), pi / 16.0 * F64(at % 9))
    placed(5_000.0 + 2.0 * angle.cos(), 5_000.0 + 2.0 * angle.sin(), quarter + turn)
  })

  expect offset([shape(square)], -100).vanished.is_empty()
}
