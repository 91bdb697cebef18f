// A step or a nick of a unit or two shouldn't change whether a corner is marked.

import outlines { Piece, Point, offset }
import ./model { circle, outline, shape }

fn is_covered(marks: [Piece], x: Int, y: Int) -> Bool { model.cover(marks, Point { x, y }) == 1 }

test "a sharp tip is marked, even if its path closes a unit off" {
  corners = outline([(0, 0), (4_994, -243), (3_297, 3_759), (0, 1)])
  marks = offset([shape(corners[..each(3, 4)])], -100).vanished
  expect marks.size == 1 and is_covered(marks, 0, 0)
}

test "the sharp crevices where two discs cross are marked" {
  discs = [shape(circle(0, 0, 5_000, 100)), shape(circle(-9_138, 866, 5_000, 100))]
  marks = offset(discs, 100).vanished
  expect marks.size == 2 and is_covered(marks, -4_756, -1_543) and is_covered(marks, -4_382, 2_409)
}
