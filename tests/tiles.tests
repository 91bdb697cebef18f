// Welds tiles that only meet along shared edges. There's no crossing to round, so the answer is
// known exactly: which tiles are material, which are joined, and how long the cut is.

import outlines { Piece, Point, Shape, subtract, weld }
import random
import ./model { shape }

const side = 7

data Cell { column: Int, row: Int }

fn Cell.neighbors(self) -> List<Cell> {
  [(1, 0), (-1, 0), (0, 1), (0, -1)].map(((x, y)) => Cell { column: @column + x, row: @row + y })
}

// The grid of tiles is sheared both ways, so that the shared edges can have any slope.
data Floor { lean: i8, tilt: i8 }

// A tile is two steps each way, so its center is a grid point too.
fn Floor.point(self, across: Int, up: Int) -> Point {
  Point { x: 1_000 * across + Int(@lean) * up, y: 1_000 * up + Int(@tilt) * across }
}

fn Floor.center(self, cell: Cell) -> Point { @point(2 * cell.column + 1, 2 * cell.row + 1) }

fn Floor.tile(self, cell: Cell) -> Shape {
  steps = [(0, 0), (2, 0), (2, 2), (0, 2)]
  corners = steps.map(((x, y)) => @point(2 * cell.column + x, 2 * cell.row + y))
  shape(if cell.row % 3 == 0 { corners.reversed() } else { corners })
}

// Returns the cells that can be reached from the first, across shared edges.
fn joined_to(first: Cell, cells: [Cell]) -> List<Cell> {
  var found: List<Cell> = [first], done = 0
  while done < found.size {
    for next in found[done].neighbors() {
      if cells.has(next) { found.push_unique(next) }
    }

    done += 1
  }

  found
}

fn expect_just(pieces: [Piece], cells: [Cell], floor: Floor) {
  model.expect_clean(pieces)

  var covered = List<Cell>()
  for piece in pieces {
    own = all_cells().filter(cell => model.cover([piece], floor.center(cell)) == 1)
    expect Set.of(own) == Set.of(joined_to(own[0], cells))
    covered.extend(own)
  }

  expect covered.size == cells.size and Set.of(covered) == Set.of(cells)

  // The laser cuts between a tile and empty space, and never between two tiles.
  cuts = model.sides_of(pieces.map(model.as_shape))
  for cell in cells {
    for next in cell.neighbors() {
      middle = floor.point(cell.column + next.column + 1, cell.row + next.row + 1)
      expect (model.distance_to(cuts, middle) < 1.0) == not cells.has(next)
    }
  }
}

fn all_cells() -> List<Cell> {
  List.filled_by(side * side, at => Cell { column: at % side, row: at / side })
}

test "tiles that share an edge are one piece, with no line between them" (seed: u64, floor: Floor) {
  var rng = random.new(seed)
  tenths = 4 + rng.below(6)
  cells = all_cells().filter(_ => rng.below(10) < tenths)
  expect_just(weld(cells.map(cell => floor.tile(cell))), cells, floor)

  cutters = all_cells().filter(cell => not cells.has(cell)).map(cell => floor.tile(cell))
  expect_just(subtract(all_cells().map(cell => floor.tile(cell)), cutters), cells, floor)
}
