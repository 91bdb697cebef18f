import outlines { Piece, Point, Shape, max_coordinate, weld }
import ./model { awkward_shapes, outline, rectangle, rectangular_hole, shape, solid }

test "a weld is clean, and is material just where some shape is" (seed: u64) {
  shapes = awkward_shapes(seed)
  pieces = weld(shapes)
  model.expect_clean(pieces)

  sides = model.sides_of(shapes)
  for point in model.probes(sides, seed, 200) {
    if model.distance_to(sides, point) < 0.75 { continue }
    expect model.cover(pieces, point) == Int(model.is_material(shapes, point))
  }
}

test "the order and direction of the shapes make no difference" (seed: u64) {
  shapes = awkward_shapes(seed)
  backward = shapes.reversed()
    .map(drawn => Shape { ..drawn, outlines: drawn.outlines.map(corners => corners.reversed()) })

  expect weld(backward) == weld(shapes)
}

test "an island in a letter in a frame" {
  frame = Shape { outlines: [rectangle(0, 0, 100, 100), rectangle(10, 10, 90, 90)] }
  letter = Shape { outlines: [rectangle(30, 30, 70, 70), rectangle(20, 20, 80, 80)] }
  island = rectangle(40, 40, 60, 60)
  expect weld([shape(island), letter, frame]) == [
    Piece { outer: rectangle(0, 0, 100, 100), holes: [rectangular_hole(10, 10, 90, 90)] },
    Piece { outer: rectangle(20, 20, 80, 80), holes: [rectangular_hole(30, 30, 70, 70)] },
    solid(island),
  ]
}

test "shapes that share all or part of an edge leave no line" {
  left = shape(rectangle(0, 0, 5, 9))
  expect weld([left, shape(rectangular_hole(5, 0, 8, 9))]) == [solid(rectangle(0, 0, 8, 9))]
  expect weld([left, shape(rectangle(5, 3, 8, 6))])
    == [solid(outline([(0, 0), (5, 0), (5, 3), (8, 3), (8, 6), (5, 6), (5, 9), (0, 9)]))]
}

test "a shared slanting edge leaves no sliver, whatever crosses it" (seed: u64, slant: u8) {
  // The seam runs up through the middle of the awkward shapes, and one side has a point on it.
  far = max_coordinate
  lean = Int(slant) * 100_000_002
  left = outline([(-far, -far), (-lean, -far), (lean, far), (-far, far)])
  right = outline([(-lean, -far), (far, -far), (far, far), (lean, far), (lean / 2, far / 2)])
  expect weld([shape(left), shape(right)] + awkward_shapes(seed))
    == [solid(rectangle(-far, -far, far, far))]
}

test "the fill decides what a self-crossing star's middle is" {
  star = outline([(0, 100), (-59, -81), (95, 31), (-95, 31), (59, -81)])
  expect weld([Shape { outlines: [star], fill: :even_odd }]).size == 5
  expect weld([Shape { outlines: [star], fill: :nonzero }]).map(piece => piece.outer.size) == [10]
}

test "a bow tie becomes two triangles" {
  expect weld([shape(outline([(0, 0), (8, 8), (8, 0), (0, 8)]))])
    == [solid(outline([(0, 0), (4, 4), (0, 8)])), solid(outline([(4, 4), (8, 0), (8, 8)]))]
}

test "outlines with no area add nothing" {
  expect weld([]).is_empty() and weld([Shape { outlines: [] }]).is_empty()
  for count in 0..=3 {
    expect weld([shape(outline([(0, 0), (9, 3), (3, 1)])[..count])]).is_empty()
  }
}

test "a point off the grid is refused, and named" {
  stray = Point { x: 0, y: each(max_coordinate + 1, -max_coordinate - 1, Int.min_value()) }
  drawn = Shape { outlines: [[], [], [Point { x: 0, y: 0 }, stray]] }
  expect weld([drawn]) fails :shape_off_grid(outlines.Place { shape: 0, outline: 2, point: 1 })
}

test "of two numbers that are out of range, the earlier argument is named" {
  expect weld([shape(rectangle(0, 0, max_coordinate + 1, 1))], -1) fails :shape_off_grid(_)
  expect outlines.offset([], max_coordinate + 1, 0) fails :distance_too_large
  expect outlines.bridge([], 9, -1) fails :width_out_of_range
}
