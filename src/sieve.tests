import ./drawings { outline, rectangle, rectangular_hole, region_of }
import ./grid { Point }
import ./rings { Piece }

fn sifted_pieces(outlines: [List<Point>], least_area: Int) -> List<Piece> {
  sifted(Nest(region_of(outlines)), least_area).kept.into_pieces()
}

fn solid(outer: [Point]) -> Piece { Piece { outer, holes: [] } }

test "a piece's holes aren't material, even if they'd be filled" {
  (outer, hole) = (rectangle(0, 0, 10, 10), rectangular_hole(1, 1, 2, 2))
  expect sifted_pieces([outer, hole], 99) == [solid(outer)]
  expect sifted_pieces([outer, hole], 100).is_empty()
}

test "an island stays when the thin frame around it is left out" {
  island = rectangle(20, 20, 80, 80)
  expect sifted_pieces([rectangle(0, 0, 100, 100), rectangle(1, 1, 99, 99), island], 397)
    == [solid(island)]
}

test "filling a thin moat joins its island on, and the island's hole stays in order" {
  (panel, moat, island) =
    (rectangle(-90, -90, 190, 190), rectangular_hole(0, 0, 100, 100), rectangle(1, 1, 99, 99))
  holes = [-60, 30, 120].map(left => rectangular_hole(left, 30, left + 40, 70))
  drawing = holes + [panel, moat, island]
  expect sifted_pieces(drawing, 396) == [
    Piece { outer: panel, holes: [holes[0], moat, holes[2]] },
    Piece { outer: island, holes: [holes[1]] },
  ]

  expect sifted_pieces(drawing, 397) == [Piece { outer: panel, holes }]
}

test "an island that's left out counts as empty space in its hole" {
  (panel, hole) = (rectangle(-90, -90, 90, 90), rectangular_hole(0, 0, 10, 10))
  drawing: List<List<Point>> = [panel, hole, rectangle(1, 1, 9, 9)]
  expect sifted_pieces(drawing, 64) == [solid(panel)]
  expect sifted_pieces(drawing, each(65, 100)) == [Piece { outer: panel, holes: [hole] }]
  expect sifted_pieces(drawing, 101) == [solid(panel)]
}

test "an island still takes up room in a hole once the frame between them is left out" {
  (panel, hole, island) =
    (rectangle(-90, -90, 190, 190), rectangular_hole(0, 0, 100, 100), rectangle(3, 3, 97, 97))
  drawing: List<List<Point>> = [
    panel,
    hole,
    rectangle(1, 1, 99, 99),
    rectangle(2, 2, 98, 98),
    island,
  ]
  expect sifted_pieces(drawing, 1164) == [Piece { outer: panel, holes: [hole] }, solid(island)]
  expect sifted_pieces(drawing, 1165) == [solid(panel)]
}

test "a gap between pieces that touch at two points isn't a hole" {
  drawing: List<List<Point>> = [rectangle(0, 0, 8, 8), outline([(0, 4), (4, 5), (8, 4)])]
  expect sifted_pieces(drawing, 28) == sifted_pieces(drawing, 0)
  expect sifted_pieces(drawing, 29) == [solid(rectangle(0, 0, 8, 4))]
}
