// A slow, plain account of what a result should be, which uses none of the library's geometry.

import math { tau }
import outlines { Piece, Point, Shape }
import random
import /src/drawings

pub fn outline(corners: [(Int, Int)]) -> List<Point> { corners.map(((x, y)) => Point { x, y }) }

pub fn rectangle(left: Int, bottom: Int, right: Int, top: Int) -> List<Point> {
  outline([(left, bottom), (right, bottom), (right, top), (left, top)])
}

pub fn rectangular_hole(left: Int, bottom: Int, right: Int, top: Int) -> List<Point> {
  outline([(left, bottom), (left, top), (right, top), (right, bottom)])
}

pub fn circle(x: Int, y: Int, radius: Int, sides: Size) -> List<Point> {
  List.filled_by(sides, side => moved(Point { x, y }, F64(radius), tau * F64(side) / F64(sides)))
}

pub fn moved(point: Point, distance: F64, angle: F64) -> Point {
  run = (distance * angle.cos()).round().to_int() else panic("a test's distances are small")
  rise = (distance * angle.sin()).round().to_int() else panic("a test's distances are small")
  Point { x: point.x + run, y: point.y + rise }
}

pub fn shape(corners: [Point]) -> Shape { Shape { outlines: [corners] } }
pub fn solid(corners: [Point]) -> Piece { Piece { outer: corners, holes: [] } }
pub fn as_shape(piece: Piece) -> Shape { Shape { outlines: [piece.outer] + piece.holes } }

pub fn hole_counts(pieces: [Piece]) -> List<Int> { pieces.map(piece => piece.holes.size) }

// Turns a place about the origin by an angle in radians, and only then rounds it to the grid.
pub fn placed(x: F64, y: F64, angle: F64) -> Point {
  moved(Point { x: 0, y: 0 }, x.hypot(y), y.atan2(x) + angle)
}

// Turns an outline about the origin by some 65,536ths of a circle, and rounds its corners.
pub fn turned(corners: [Point], turn: u16) -> List<Point> {
  corners.map(corner => placed(F64(corner.x), F64(corner.y), tau * F64(turn) / 65_536.0))
}

pub fn awkward_shapes(seed: u64) -> List<Shape> {
  var shapes = List<Shape>()
  for index, corners in drawings.awkward_outlines(seed) {
    choices = seed >> (2 * index)
    if shapes.is_empty() or (choices & 1) == 0 {
      shapes.push(Shape {
        outlines: [],
        fill: if (choices & 2) == 0 { :even_odd } else { :nonzero },
      })
    }

    shapes[shapes.size - 1].outlines.push(corners.map(corner => Point { x: corner.x, y: corner.y }))
  }

  shapes
}

pub data Side { from: Point, to: Point }

fn sides_around(corners: [Point]) -> List<Side> {
  List.filled_by(corners.size, at => Side {
    from: corners[at],
    to: corners[(at + 1) % corners.size],
  })
}

pub fn sides_of(shapes: [Shape]) -> List<Side> {
  shapes.flat_map(drawn => drawn.outlines.flat_map(corners => sides_around(corners)))
}

// Returns how far the drawing goes from the origin, in x and in y.
pub fn extent(shapes: [Shape]) -> Point {
  corners = sides_of(shapes).map(side => side.from)
  Point {
    x: corners.map(corner => corner.x.abs()).max() else 0,
    y: corners.map(corner => corner.y.abs()).max() else 0,
  }
}

fn Side.area_with(self, point: Point) -> i128 {
  i128(@from.x - point.x) * (@to.y - point.y) - i128(@from.y - point.y) * (@to.x - point.x)
}

// Whether the point is on the side, and isn't one of its ends.
fn Side.passes_through(self, point: Point) -> Bool {
  along = i128(@from.x - point.x) * (@to.x - point.x) + i128(@from.y - point.y) * (@to.y - point.y)
  along < 0 and @area_with(point) == 0
}

fn Side.straddles(self, other: Side) -> Bool {
  other.area_with(@from).sign() * other.area_with(@to).sign() < 0
}

fn Side.overlaps(self, other: Side) -> Bool {
  @area_with(other.from) == 0
    and @area_with(other.to) == 0
    and (@passes_through(other.from)
      or @passes_through(other.to)
      or other.passes_through(@from)
      or other.passes_through(@to)
      or self == other
      or self == Side { from: other.to, to: other.from })
}

pub fn distance_to(sides: [Side], point: Point) -> F64 {
  var nearest = F64.infinity()
  for side in sides {
    (x, y) = (F64(point.x - side.from.x), F64(point.y - side.from.y))
    (run, rise) = (F64(side.to.x - side.from.x), F64(side.to.y - side.from.y))
    along = ((x * run + y * rise) / max(run * run + rise * rise, 1.0)).clamp(0.0, 1.0)
    nearest = min(nearest, (x - along * run).hypot(y - along * rise))
  }

  nearest
}

// Counts the sides that cross a ray to the right of the point.
fn winding(corners: [Point], point: Point) -> Int {
  sides_around(corners).sum(side => {
    is_up = side.from.y <= point.y < side.to.y and side.area_with(point) > 0
    is_down = side.to.y <= point.y < side.from.y and side.area_with(point) < 0
    Int(is_up) - Int(is_down)
  })
}

pub fn is_material(shapes: [Shape], point: Point) -> Bool {
  shapes.any(drawn => {
    total = drawn.outlines.sum(corners => winding(corners, point))
    if drawn.fill is :even_odd { total % 2 != 0 } else { total != 0 }
  })
}

// Returns how many pieces cover the point. A hole that's given to the wrong piece, or an outline
// that runs the wrong way, fails the test.
pub fn cover(pieces: [Piece], point: Point) -> Int {
  pieces.sum(piece => {
    count = winding(piece.outer, point) + piece.holes.sum(hole => winding(hole, point))
    expect count == 0 or count == 1
    count
  })
}

pub fn covers(pieces: [Piece], point: Point) -> Bool { cover(pieces, point) == 1 }

// Whether the pieces cover the point, or come within a unit of it.
pub fn nearly_covers(pieces: [Piece], point: Point) -> Bool {
  covers(pieces, point) or distance_to(sides_of(pieces.map(as_shape)), point) <= 1.0
}

// Each outline starts at its lowest leftmost corner, and pieces and holes are in that order. So an
// island comes after the piece that it's in.
fn expect_in_order(pieces: [Piece]) {
  expect pieces.map(piece => (piece.outer[0].x, piece.outer[0].y)).is_sorted()
  for piece in pieces {
    expect piece.holes.map(hole => (hole[0].x, hole[0].y)).is_sorted()
    for corners in [piece.outer] + piece.holes {
      expect corners.min_by(corner => (corner.x, corner.y)) == corners[0]
    }
  }
}

// No outline touches itself, and two outlines never cross or share more than a point.
pub fn expect_clean(pieces: [Piece]) {
  expect_in_order(pieces)
  for piece in pieces {
    for index, corners in [piece.outer] + piece.holes {
      sides = sides_around(corners)
      expect sides.sum(side => side.area_with(corners[0])).sign() == if index == 0 { 1 } else { -1 }
      expect Set.of(corners).size == corners.size
      for at, side in sides {
        expect side.area_with(corners[(at + 2) % corners.size]) != 0
        expect not corners.any(corner => side.passes_through(corner))
      }
    }
  }

  sides = sides_of(pieces.map(as_shape))
  for at, side in sides {
    for other in sides[..at] {
      expect not (side.straddles(other) and other.straddles(side)) and not side.overlaps(other)
    }
  }
}

// Returns points close to the sides, where mistakes would be, and others between them.
pub fn probes(sides: [Side], seed: u64, count: Size) -> List<Point> {
  var rng = random.new(seed), points = List<Point>()
  for _ in 0..count {
    side = rng.choice(sides) else break
    to = if rng.below(2) == 0 { side.to } else { sides[rng.below(sides.size)].to }
    part = rng.below(9)
    x = side.from.x + (to.x - side.from.x) * part / 8 + rng.below(7) - 3
    points.push(Point { x, y: side.from.y + (to.y - side.from.y) * part / 8 + rng.below(7) - 3 })
  }

  points
}

// Returns the largest slack at which every corner is still either exactly on each side of the other
// shapes, or more than the slack plus 2 from it. If there's none, it's 0.
pub fn harmless_slack(shapes: [Shape]) -> Int {
  var least = F64(outlines.max_coordinate)
  for index, drawn in shapes {
    for side in sides_of(shapes[..index] + shapes[index + 1..]) {
      for corner in drawn.outlines.flat_map(corners => corners) {
        is_on = corner == side.from or corner == side.to or side.passes_through(corner)
        if not is_on { least = min(least, distance_to([side], corner)) }
      }
    }
  }

  max((least - 2.01).floor().to_int() else panic("it's no more than the limit"), 0)
}

// How far a point is along the side, and how far to its left.
fn Side.locate(self, point: Point) -> (F64, F64) {
  (run, rise) = (F64(@to.x - @from.x), F64(@to.y - @from.y))
  (x, y) = (F64(point.x - @from.x), F64(point.y - @from.y))
  ((x * run + y * rise) / run.hypot(rise), (y * run - x * rise) / run.hypot(rise))
}

// Returns points in the gap between two sides, if it's within the slack all along the stretch where
// they run side by side. They keep clear of its edges, which rounding moves, and of its ends.
fn Side.points_between(self, other: Side, slack: Int) -> List<Point> {
  ((a, height_a), (b, height_b)) = (@locate(other.from), @locate(other.to))
  (low, high) = (max(min(a, b), 0.0), min(max(a, b), @locate(@to).0))
  if high - low < 1.0 { return [] }

  slope = (height_b - height_a) / (b - a)
  widest = max((height_a + slope * (low - a)).abs(), (height_a + slope * (high - a)).abs())
  if widest > F64(slack) { return [] }

  // A rung may be square to either side, so an end is uncertain by this much.
  margin = 2.0 + widest * slope.abs()
  angle = F64(@to.y - @from.y).atan2(F64(@to.x - @from.x))
  var points = List<Point>()
  for eighth in 1..8 {
    along = low + (high - low) * F64(eighth) / 8.0
    height = (height_a + slope * (along - a)) * [0.1, 0.5, 0.9][eighth % 3]
    point = moved(@from, along.hypot(height), angle + height.atan2(along))
    (x, y) = @locate(point)
    is_between = y * (height_a + slope * (x - a) - y) > 0.0 and low + margin < x < high - margin
    if is_between and distance_to([self, other], point) > 0.75 { points.push(point) }
  }

  points
}

// The sides of outlines that aren't flat, apart from any that the shape also runs back along.
fn real_sides(drawn: Shape) -> List<Side> {
  sides = drawn.outlines
    .map(corners => sides_around(corners))
    .filter(around => around.any(side => side.area_with(around[0].from) != 0))
    .flat_map(around => around)

  sides.filter(side => not sides.has(Side { from: side.to, to: side.from }))
}

// Returns points that are between an edge of one of `some_shapes` and an edge that it shares. Those
// have to be the first of `all`.
pub fn between_shared_edges(some_shapes: [Shape], all: [Shape], slack: Int) -> List<Point> {
  var points = List<Point>()
  for index, drawn in some_shapes {
    for other in all[index + 1..].flat_map(real_sides) {
      for side in real_sides(drawn) {
        points.append(side.points_between(other, slack) + other.points_between(side, slack))
      }
    }
  }

  points
}

pub fn twice_area(corners: [Point]) -> i128 {
  sides_around(corners).sum(side => side.area_with(corners[0])).abs()
}

fn is_speck(corners: [Point]) -> Bool {
  twice_area(corners) <= 12
    and corners.all(a => corners.all(b => (a.x - b.x).abs() <= 4 and (a.y - b.y).abs() <= 4))
}

// Whether one of the pieces' outlines is a speck that touches the larger ones at just one point.
pub fn is_curl(corners: [Point], pieces: [Piece]) -> Bool {
  if not is_speck(corners) { return false }

  larger = pieces
    .flat_map(piece => as_shape(piece).outlines)
    .filter(other => not is_speck(other))
    .flat_map(other => sides_around(other))

  touches = (corners + larger.map(side => side.from)).filter(point => {
    [sides_around(corners), larger].all(
      sides => sides.any(side => side.from == point or side.passes_through(point))
    )
  })

  Set.of(touches).size == 1
}

pub fn twice_material(piece: Piece) -> i128 {
  twice_area(piece.outer) - piece.holes.sum(hole => twice_area(hole))
}

// The hole is one of the pieces' own.
pub fn twice_empty_space(hole: [Point], pieces: [Piece]) -> i128 {
  twice_area(hole) - islands_in(hole, pieces).sum(island => twice_area(island.outer))
}

// Returns the pieces that are in the hole, and not within another piece that's in it.
fn islands_in(hole: [Point], pieces: [Piece]) -> List<Piece> {
  inside = pieces.filter(piece => encloses(hole, piece.outer))
  inside.filter(
    piece => not inside.any(other => other != piece and encloses(other.outer, piece.outer))
  )
}

// Two outlines of a result may touch, so this magnifies them, to find a place along one side of the
// inner one that isn't a corner of the other.
fn encloses(outer: [Point], inner: [Point]) -> Bool {
  scale = outer.size + 2
  magnified = outer.map(corner => Point { x: corner.x * scale, y: corner.y * scale })
  for part in 1..scale {
    x = inner[0].x * (scale - part) + inner[1].x * part
    place = Point { x, y: inner[0].y * (scale - part) + inner[1].y * part }
    if not magnified.has(place) { return winding(magnified, place) != 0 }
  }

  panic("there are more places than corners")
}

// Returns what a least area should make of the pieces that a call returns without one.
pub fn sifted(pieces: [Piece], least_area: Int) -> List<Piece> {
  var kept = pieces.filter(piece => twice_material(piece) >= 2 * least_area)
  pinholes = kept
    .flat_map(piece => piece.holes)
    .filter(hole => twice_empty_space(hole, kept) < 2 * least_area)
  for hole in pinholes {
    islands = islands_in(hole, kept)
    kept.retain(piece => not islands.has(piece))

    edit owner = kept.first_where(piece => piece.holes.has(hole)) else panic("a hole is in a piece")
    owner.holes.retain(other => other != hole)
    for island in islands { owner.holes.extend(island.holes) }
  }

  kept
}
