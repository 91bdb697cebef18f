import outlines { Piece, Place, Shape, max_coordinate, subtract, weld }
import ./model { awkward_shapes, outline, rectangle, rectangular_hole, shape, solid }

test "what's left is clean, and is material just where a shape is and no cutter is" (
  seed: u64,
  kept: u8,
) {
  all = awkward_shapes(seed)
  count = 1 + kept % all.size
  (shapes, cutters) = (all[..count], all[count..])
  pieces = subtract(shapes, cutters)
  model.expect_clean(pieces)

  sides = model.sides_of(all)
  for point in model.probes(sides, seed, 200) {
    if model.distance_to(sides, point) < 0.75 { continue }
    is_left = model.is_material(shapes, point) and not model.is_material(cutters, point)
    expect model.cover(pieces, point) == Int(is_left)
  }
}

test "a drawing less itself is nothing, and less nothing is its weld" (seed: u64) {
  shapes = awkward_shapes(seed)
  expect subtract(shapes, shapes).is_empty() and subtract([], shapes).is_empty()
  expect subtract(shapes, []) == weld(shapes)
}

test "a slot is a hole, a notch or a cut right through, by how far it reaches" {
  panel = [shape(rectangle(0, 0, 9, 9))]
  expect subtract(panel, [shape(rectangle(4, 2, 5, 7))])
    == [Piece { outer: rectangle(0, 0, 9, 9), holes: [rectangular_hole(4, 2, 5, 7)] }]
  expect subtract(panel, [shape(rectangle(4, 0, 5, 7))])
    == [solid(outline([(0, 0), (4, 0), (4, 7), (5, 7), (5, 0), (9, 0), (9, 9), (0, 9)]))]
  expect subtract(panel, [shape(rectangle(4, 0, 5, 9))])
    == [solid(rectangle(0, 0, 4, 9)), solid(rectangle(5, 0, 9, 9))]
}

test "one cutter cuts through shapes that overlap" {
  panel = shape(rectangle(0, 0, 9, 9))
  expect subtract([panel, panel], [shape(rectangle(4, 0, 9, 9))]) == [solid(rectangle(0, 0, 4, 9))]
}

test "cutting out a letter O leaves its middle as an island" {
  letter = Shape { outlines: [rectangle(2, 2, 8, 8), rectangle(4, 4, 6, 6)] }
  expect subtract([shape(rectangle(0, 0, 10, 10))], [letter]) == [
    Piece { outer: rectangle(0, 0, 10, 10), holes: [rectangular_hole(2, 2, 8, 8)] },
    solid(rectangle(4, 4, 6, 6)),
  ]
}

test "a cutter off the grid is refused, and named as a cutter" {
  (good, bad) = (shape(rectangle(0, 0, 1, 1)), shape(rectangle(0, 0, max_coordinate + 1, 1)))
  expect subtract([good], [good, bad]) fails :cutter_off_grid(Place {
    shape: 1,
    outline: 0,
    point: 1,
  })

  expect subtract([bad], [good]) fails :shape_off_grid(Place { shape: 0, outline: 0, point: 1 })
}
