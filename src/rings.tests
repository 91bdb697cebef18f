import sim
import tasks
import ./drawings { outline, rectangle, rectangular_hole, region_of }

fn pieces_of(outlines: [List<Point>]) -> List<Piece> { pieces(region_of(outlines)) }

test "each hole goes to the piece that it's in, and not to one around that" {
  squares = List.filled_by(5, depth => rectangle(depth, depth, 20 - depth, 20 - depth))
  expect pieces_of(squares) == [
    Piece { outer: squares[0], holes: [rectangular_hole(1, 1, 19, 19)] },
    Piece { outer: squares[2], holes: [rectangular_hole(3, 3, 17, 17)] },
    Piece { outer: squares[4], holes: [] },
  ]
}

test "a hole above another hole has the same owner" {
  panel = rectangle(0, 0, 9, 9)
  holes: List<List<Point>> = [rectangular_hole(1, 1, 8, 3), rectangular_hole(2, 5, 7, 7)]
  expect pieces_of([panel] + holes) == [Piece { outer: panel, holes }]
}

test "squares that touch at a corner are separate pieces" {
  (lower, upper) = (rectangle(0, 0, 2, 2), rectangle(2, 2, 4, 4))
  expect pieces_of([lower, upper])
    == [Piece { outer: lower, holes: [] }, Piece { outer: upper, holes: [] }]
}

test "a hole that touches the outside is still a ring of its own" {
  panel = rectangle(0, 0, 8, 8)
  hole = outline(each([(0, 0), (2, 4), (4, 2)], [(0, 4), (4, 6), (4, 2)], [(2, 4), (6, 4), (4, 0)]))
  expect pieces_of([panel, hole]) == [Piece { outer: panel, holes: [hole] }]
}

test "a hole that touches both sides parts the piece in two" {
  expect pieces_of([rectangle(0, 0, 8, 8), outline([(0, 4), (4, 6), (8, 4), (4, 2)])]) == [
    Piece { outer: outline([(0, 0), (8, 0), (8, 4), (4, 2), (0, 4)]), holes: [] },
    Piece { outer: outline([(0, 4), (4, 6), (8, 4), (8, 8), (0, 8)]), holes: [] },
  ]
}

test "a point along a straight side isn't a corner" {
  drawn = outline([(4, 0), (8, 0), (8, 8), (0, 8), (0, 3), (0, 0)])
  expect pieces_of([drawn]) == [Piece { outer: rectangle(0, 0, 8, 8), holes: [] }]
}

test "what's left above a hole keeps the hole's piece, and not its island" {
  (frame, hole, island) =
    (rectangle(0, 0, 20, 20), rectangular_hole(1, 1, 19, 9), rectangle(3, 3, 9, 7))
  region = region_of([frame, hole, island])
  above_hole = bare_pieces(region, rings(region), region_of([rectangle(2, 12, 5, 15)]))
  expect above_hole.map(ring => ring.corners) == [island]
  on_island = bare_pieces(region, rings(region), region_of([rectangle(4, 4, 5, 5)]))
  expect on_island.map(ring => ring.corners) == [frame, hole]
}

test "an outline with an edge missing is never returned" (seed: u64, choice: u8) {
  sim.allow_panics(1)
  var region = region_of(drawings.awkward_outlines(seed))
  if region.is_empty() { return }

  region.remove(choice % region.size)
  is_returned = tasks.isolated(() => rings(region).size >= 0) catch _ { false }
  expect not is_returned
}

test "an island's parent is the hole that it lies in, even if it's above another island" {
  frame: List<List<Point>> = [rectangle(0, 0, 20, 20), rectangle(1, 1, 19, 19)]
  letter: List<List<Point>> = [rectangle(2, 2, 9, 9), rectangle(3, 3, 8, 8), rectangle(4, 4, 7, 7)]
  nest = Nest(region_of(frame + letter + [rectangle(5, 12, 7, 14), rectangle(6, 22, 8, 24)]))
  expect nest.parents == [none, 0, 1, 2, 3, 1, none]
  expect nest.children()[1] == [2, 5]
  expect nest.island_pieces() == [1, 2, 3]
}

test "a piece that's only fenced in by others that touch isn't an island" {
  diamond = outline([(0, 4), (4, 7), (8, 4), (4, 1)])
  nest = Nest(region_of([rectangle(0, 0, 8, 8), diamond, rectangle(3, 3, 5, 5)]))
  expect nest.rings.size == 3 and nest.island_pieces().is_empty()
}
