// A slow, plain account of what a result should be, which uses none of the library's geometry.

import math { tau }
import outlines { Piece, Point, Shape }
import random
import /src/drawings

pub fn outline(corners: [(Int, Int)]) -> List<Point> { corners.map(((x, y)) => Point { x, y }) }

pub fn rectangle(left: Int, bottom: Int, right: Int, top: Int) -> List<Point> {
  outline([(left, bottom), (right, bottom), (right, top), (left, top)])
}

pub fn rectangular_hole(left: Int, bottom: Int, right: Int, top: Int) -> List<Point> {
  outline([(left, bottom), (left, top), (right, top), (right, bottom)])
}

pub fn circle(x: Int, y: Int, radius: Int, sides: Size) -> List<Point> {
  List.filled_by(sides, side => moved(Point { x, y }, F64(radius), tau * F64(side) / F64(sides)))
}

pub fn moved(point: Point, distance: F64, angle: F64) -> Point {
  run = (distance * angle.cos()).round().to_int() else panic("a test's distances are small")
  rise = (distance * angle.sin()).round().to_int() else panic("a test's distances are small")
  Point { x: point.x + run, y: point.y + rise }
}

pub fn shape(corners: [Point]) -> Shape { Shape { outlines: [corners] } }
pub fn solid(corners: [Point]) -> Piece { Piece { outer: corners, holes: [] } }
pub fn as_shape(piece: Piece) -> Shape { Shape { outlines: [piece.outer] + piece.holes } }

pub fn awkward_shapes(seed: u64) -> List<Shape> {
  var shapes = List<Shape>()
  for index, corners in drawings.awkward_outlines(seed) {
    choices = seed >> (2 * index)
    if shapes.is_empty() or (choices & 1) == 0 {
      shapes.push(Shape {
        outlines: [],
        fill: if (choices & 2) == 0 { :even_odd } else { :nonzero },
      })
    }

    shapes[shapes.size - 1].outlines.push(corners.map(corner => Point { x: corner.x, y: corner.y }))
  }

  shapes
}

pub data Side { from: Point, to: Point }

fn sides_around(corners: [Point]) -> List<Side> {
  List.filled_by(corners.size, at => Side {
    from: corners[at],
    to: corners[(at + 1) % corners.size],
  })
}

pub fn sides_of(shapes: [Shape]) -> List<Side> {
  shapes.flat_map(drawn => drawn.outlines.flat_map(corners => sides_around(corners)))
}

fn Side.area_with(self, point: Point) -> i128 {
  i128(@from.x - point.x) * (@to.y - point.y) - i128(@from.y - point.y) * (@to.x - point.x)
}

// Whether the point is on the side, and isn't one of its ends.
fn Side.passes_through(self, point: Point) -> Bool {
  along = i128(@from.x - point.x) * (@to.x - point.x) + i128(@from.y - point.y) * (@to.y - point.y)
  along < 0 and @area_with(point) == 0
}

fn Side.straddles(self, other: Side) -> Bool {
  other.area_with(@from).sign() * other.area_with(@to).sign() < 0
}

fn Side.overlaps(self, other: Side) -> Bool {
  @area_with(other.from) == 0
    and @area_with(other.to) == 0
    and (@passes_through(other.from)
      or @passes_through(other.to)
      or other.passes_through(@from)
      or other.passes_through(@to)
      or self == other
      or self == Side { from: other.to, to: other.from })
}

pub fn distance_to(sides: [Side], point: Point) -> F64 {
  var nearest = F64.infinity()
  for side in sides {
    (x, y) = (F64(point.x - side.from.x), F64(point.y - side.from.y))
    (run, rise) = (F64(side.to.x - side.from.x), F64(side.to.y - side.from.y))
    along = ((x * run + y * rise) / max(run * run + rise * rise, 1.0)).clamp(0.0, 1.0)
    nearest = min(nearest, (x - along * run).hypot(y - along * rise))
  }

  nearest
}

// Counts the sides that cross a ray to the right of the point.
fn winding(corners: [Point], point: Point) -> Int {
  sides_around(corners).sum(side => {
    is_up = side.from.y <= point.y < side.to.y and side.area_with(point) > 0
    is_down = side.to.y <= point.y < side.from.y and side.area_with(point) < 0
    Int(is_up) - Int(is_down)
  })
}

pub fn is_material(shapes: [Shape], point: Point) -> Bool {
  shapes.any(drawn => {
    total = drawn.outlines.sum(corners => winding(corners, point))
    if drawn.fill is :even_odd { total % 2 != 0 } else { total != 0 }
  })
}

// Returns how many pieces cover the point. A hole that's given to the wrong piece, or an outline
// that runs the wrong way, fails the test.
pub fn cover(pieces: [Piece], point: Point) -> Int {
  pieces.sum(piece => {
    count = winding(piece.outer, point) + piece.holes.sum(hole => winding(hole, point))
    expect count == 0 or count == 1
    count
  })
}

// Each outline starts at its lowest leftmost corner, and pieces and holes are in that order. So an
// island comes after the piece that it's in.
fn expect_in_order(pieces: [Piece]) {
  expect pieces.map(piece => (piece.outer[0].x, piece.outer[0].y)).is_sorted()
  for piece in pieces {
    expect piece.holes.map(hole => (hole[0].x, hole[0].y)).is_sorted()
    for corners in [piece.outer] + piece.holes {
      expect corners.min_by(corner => (corner.x, corner.y)) == corners[0]
    }
  }
}

// No outline touches itself, and two outlines never cross or share more than a point.
pub fn expect_clean(pieces: [Piece]) {
  expect_in_order(pieces)
  for piece in pieces {
    for index, corners in [piece.outer] + piece.holes {
      sides = sides_around(corners)
      expect sides.sum(side => side.area_with(corners[0])).sign() == if index == 0 { 1 } else { -1 }
      expect Set.of(corners).size == corners.size
      for at, side in sides {
        expect side.area_with(corners[(at + 2) % corners.size]) != 0
        expect not corners.any(corner => side.passes_through(corner))
      }
    }
  }

  sides = sides_of(pieces.map(as_shape))
  for at, side in sides {
    for other in sides[..at] {
      expect not (side.straddles(other) and other.straddles(side)) and not side.overlaps(other)
    }
  }
}

// Returns points close to the sides, where mistakes would be, and others between them.
pub fn probes(sides: [Side], seed: u64, count: Size) -> List<Point> {
  var rng = random.new(seed), points = List<Point>()
  for _ in 0..count {
    side = rng.choice(sides) else break
    to = if rng.below(2) == 0 { side.to } else { sides[rng.below(sides.size)].to }
    part = rng.below(9)
    x = side.from.x + (to.x - side.from.x) * part / 8 + rng.below(7) - 3
    points.push(Point { x, y: side.from.y + (to.y - side.from.y) * part / 8 + rng.below(7) - 3 })
  }

  points
}
