// Examples of least areas.

import outlines { Offset, Piece, Shape, offset, subtract, weld }
import ./model { hole_counts, outline, rectangle, rectangular_hole, shape, solid }

fn panel() -> Shape { shape(rectangle(0, 0, 10_000, 10_000)) }
fn whole_panel() -> Piece { solid(rectangle(0, 0, 10_000, 10_000)) }

test "a crumb of just the least area stays, and a smaller one goes" {
  crumb = rectangle(11_000, 0, 11_030, 20)
  expect weld([panel(), shape(crumb)], least_area: 600) == [whole_panel(), solid(crumb)]
  expect weld([panel(), shape(crumb)], least_area: 601) == [whole_panel()]
}

test "an area may end in a half, and every piece may be left out" {
  triangle = outline([(0, 0), (3, 0), (0, 3)])
  expect weld([shape(triangle)], least_area: 4) == [solid(triangle)]
  expect weld([shape(triangle)], least_area: 5).is_empty()
}

test "a long, narrow slit stays where a short, wide hole is filled" {
  holes: List<List<outlines.Point>> = [
    rectangular_hole(1_000, 1_000, 1_050, 1_050),
    rectangular_hole(3_000, 3_000, 3_010, 8_000),
  ]
  (least_area, filled) = each((2_500, 0), (2_501, 1), (50_000, 1), (50_001, 2))
  expect subtract([panel()], holes.map(shape), 0, least_area)
    == [Piece { ..whole_panel(), holes: holes[filled..] }]
}

test "a strip that a cutter parts from the panel is left out" {
  cutter = shape(rectangle(10, -100, 200, 10_100))
  (strip, rest) = (solid(rectangle(0, 0, 10, 10_000)), solid(rectangle(200, 0, 10_000, 10_000)))
  expect subtract([panel()], [cutter], least_area: 100_000) == [strip, rest]
  expect subtract([panel()], [cutter], least_area: 100_001) == [rest]
}

test "the least area applies after the slack" {
  squares = [shape(rectangle(0, 0, 100, 100)), shape(rectangle(102, 0, 202, 100))]
  expect weld(squares, 2, 20_200) == [solid(rectangle(0, 0, 202, 100))]
  expect weld(squares, 0, 20_200).is_empty()
}

test "the least area applies after the offset, even one of no distance" {
  dot = [shape(rectangle(0, 0, 10, 10))]
  grown = offset(dot, 100, least_area: 10_000)
  expect grown.pieces.size == 1 and grown == offset(dot, 100)
  expect offset(dot, 0, least_area: 100) == offset(dot, 0)
  expect offset(dot, 0, least_area: 101).pieces.is_empty()
}

test "a mark stays, however small it is" {
  drawing = [panel(), shape(rectangle(11_000, 0, 11_001, 1))]
  speck = solid(rectangle(11_000, 0, 11_001, 1))
  expect offset(drawing, -100, least_area: 10_000).vanished == [speck]
  expect offset(drawing, -100, least_area: 100_000_000).vanished
    == [solid(rectangle(100, 100, 9_900, 9_900)), speck]
}

test "the largest drawing stays with the largest least area" {
  far = 100_000_000_000
  square = rectangle(-far, -far, far, far)
  expect weld([shape(square)], least_area: 1_000_000_000_000_000_000) == [solid(square)]
}

test "a huge area is compared exactly" {
  nearly_square = [shape(rectangle(0, 0, 999_999_999, 1_000_000_001))]
  expect weld(nearly_square, least_area: 999_999_999_999_999_999).size == 1
  expect weld(nearly_square, least_area: 1_000_000_000_000_000_000).is_empty()
}

test "a least area that's out of range is refused by name" {
  least_area = each(-1, 1_000_000_000_000_000_001, Int.min_value(), Int.max_value())
  expect weld([panel()], 0, least_area) fails :least_area_out_of_range
  expect subtract([panel()], [], 0, least_area) fails :least_area_out_of_range
  expect offset([panel()], each(0, 100), 1, least_area) fails :least_area_out_of_range
  expect outlines.describe(:least_area_out_of_range)
    == "the least area has to be from 0 to 1000000000000000000"
}

fn covers_all_of(marks: [Piece], square: [outlines.Point]) -> Bool {
  subtract([shape(square)], marks.map(model.as_shape)).is_empty()
}

test "a hole that an offset's least area fills is marked, and one that stays isn't" {
  small = Shape { outlines: panel().outlines + [rectangle(1_000, 1_000, 1_390, 1_390)] }
  filled = offset([small], 100, least_area: 40_000)
  expect hole_counts(filled.pieces) == [0] and filled.vanished.size == 1
  expect covers_all_of(filled.vanished, rectangle(1_100, 1_100, 1_290, 1_290))
  expect filled.vanished[0].outer.all(at => 995 <= at.x <= 1_395 and 995 <= at.y <= 1_395)

  large = Shape { outlines: panel().outlines + [rectangle(1_000, 1_000, 1_400, 1_400)] }
  kept = offset([large], 100, least_area: 40_000)
  expect hole_counts(kept.pieces) == [1] and kept.vanished.is_empty()
}

test "a piece that an offset's least area leaves out is marked, even with no distance" {
  (side, distance) = each((390, 100), (10, 0))
  result = offset([shape(rectangle(0, 0, side, side))], -distance, least_area: 40_000)
  expect result.pieces.is_empty() and result.vanished.size == 1
  expect covers_all_of(
    result.vanished,
    rectangle(distance, distance, side - distance, side - distance),
  )
}

test "a curl is marked if a least area takes it" {
  (body, curl) = (rectangle(-900, -900, 0, 0), rectangle(0, 0, 2, 2))
  expect offset([shape(body), shape(curl)], 0, least_area: 4)
    == Offset { pieces: [solid(body), solid(curl)], vanished: [] }
  expect offset([shape(body), shape(curl)], 0, least_area: 5)
    == Offset { pieces: [solid(body)], vanished: [solid(curl)] }
}

test "the mark for a filled moat leaves out its island" {
  (outer, moat) = (rectangle(0, 0, 1_000, 1_000), rectangle(200, 200, 800, 800))
  drawing = Shape { outlines: [outer, moat, rectangle(210, 210, 790, 790)] }
  expect offset([drawing], 0, least_area: 40_000) == Offset {
    pieces: [solid(outer)],
    vanished: [Piece { outer: moat, holes: [rectangular_hole(210, 210, 790, 790)] }],
  }
}

test "a sliver of a hole has its whole feature marked, even if it only goes with its piece" {
  // The slot is left 4 wide, and the piece is too small to keep.
  slot = rectangle(100, 100, 900, 304)
  result = offset([Shape { outlines: [rectangle(0, 0, 1_000, 404), slot] }], 100, 1, 1_000_000)
  expect result.pieces.is_empty() and hole_counts(result.vanished) == [0]
}
