// Exact places between grid points, and a way to round a corner that's at one without leaving it.

import big { Integer }
import ./boxes { Bounds }
import ./grid { Edge, Fraction, Point }
import ./measures { nearest }

// The place (x / scale, y / scale). The floats are within a thousandth of a unit of it.
pub type Spot { x: i128, y: i128, scale: grid.Share, rough_x: F64, rough_y: F64 }

pub fn Spot.at(point: Point) -> Spot {
  Spot { x: point.x, y: point.y, scale: 1, rough_x: F64(point.x), rough_y: F64(point.y) }
}

pub fn Spot.along(edge: Edge, at: Fraction) -> Spot {
  claim never panics

  x = at.whole * edge.start.x + at.part * (edge.end.x - edge.start.x)
  y = at.whole * edge.start.y + at.part * (edge.end.y - edge.start.y)
  Spot { x, y, scale: at.whole, rough_x: F64(x) / F64(at.whole), rough_y: F64(y) / F64(at.whole) }
}

fn Spot.rounded(self) -> Point { Point { x: nearest(@rough_x), y: nearest(@rough_y) } }
fn Spot.is_on_grid(self) -> Bool { @x % @scale == 0 and @y % @scale == 0 }

// It's 1 if the path a, b, c turns left, -1 if it turns right, and 0 if they're on one line.
pub fn turn(a: Spot, b: Spot, c: Spot) -> Int {
  (b_x, b_y) = (b.rough_x - a.rough_x, b.rough_y - a.rough_y)
  (c_x, c_y) = (c.rough_x - a.rough_x, c.rough_y - a.rough_y)
  area = b_x * c_y - b_y * c_x
  doubt = (b_x.abs() + b_y.abs() + c_x.abs() + c_y.abs() + 1.0) / 256.0
  if area > doubt { 1 } else if area < -doubt { -1 } else { exact_turn(a, b, c) }
}

fn exact_turn(a: Spot, b: Spot, c: Spot) -> Int {
  ((b_x, b_y), (c_x, c_y)) = (a.heading_to(b), a.heading_to(c))
  b_x.mul(c_y).sub(b_y.mul(c_x)).sign()
}

// Returns the step to the other spot, times both of their scales.
fn Spot.heading_to(self, other: Spot) -> (Integer, Integer) {
  run = product(other.x, @scale).sub(product(@x, other.scale))
  (run, product(other.y, @scale).sub(product(@y, other.scale)))
}

fn product(a: i128, b: i128) -> Integer { Integer.from_i128(a).mul(Integer.from_i128(b)) }

// Returns the grid points that a path can go through in place of a corner. The new path stays
// inside the old one and close to it, and passes over no peg. It's where a string would lie if it
// were let go at the corner and pulled tight.
pub fn shortcut(from: Spot, corner: Spot, to: Spot, pegs: boxes.Tree<Point>) -> List<Point> {
  whole = Triangle(from, corner, to)
  if whole.way == 0 { return [] }
  if corner.is_on_grid() { return [corner.rounded()] }

  // One more peg beside each leg keeps it from moving far, and leaves only slivers to search.
  var caught = [whole, Triangle(to, corner, from)]
    .filter_map(triangle => triangle.lining(try triangle.first_step()))
    .filter(point => whole.has(Spot.at(point)))

  var slivers: List<Triangle> = [whole]
  if caught.first() is some(point) {
    slivers = [from, to].map(end => Triangle(end, corner, Spot.at(point)))
  }

  for sliver in slivers {
    around = Bounds.around([sliver.a, sliver.b, sliver.c], spot => Bounds.at(spot.rounded()))
    pegs.each_near(
      bounds => bounds.overlaps(around) and not sliver.is_clear_of(bounds),
      peg => if around.is_within(0, peg) and whole.has(Spot.at(peg)) { caught.push(peg) },
    )
  }

  whole.wrapped_round(caught)
}

// Returns pegs that keep both legs of a corner within a unit of where they are now, however many
// shortcuts are taken near it. One is enough for a leg, unless the next corner is so near that it
// may cut that one off.
pub fn stays(from: Spot, corner: Spot, to: Spot) -> List<Point> {
  var pegs = List<Point>()
  if corner.is_on_grid() { return pegs }

  for triangle in [Triangle(from, corner, to), Triangle(to, corner, from)] {
    var step = triangle.first_step() else continue
    loop {
      peg = triangle.lining(step)
      pegs.push(peg)
      step += 1 + step / 2
      if triangle.has(Spot.at(peg)) or F64(step) > triangle.leg_length() { break }
    }
  }

  pegs
}

// `way` is how a, b, c turns.
type Triangle { a: Spot, b: Spot, c: Spot, way: Int }

fn Triangle.new(a: Spot, b: Spot, c: Spot) -> Triangle { Triangle { a, b, c, way: turn(a, b, c) } }
fn Triangle.sides(self) -> [(Spot, Spot); 3] { [(@a, @b), (@b, @c), (@c, @a)] }

fn Triangle.has(self, spot: Spot) -> Bool {
  @sides().all(((from, to)) => turn(from, to, spot) != -@way)
}

// Whether the whole box is beyond one of the sides. A flat triangle's sides face both ways.
fn Triangle.is_clear_of(self, bounds: Bounds) -> Bool {
  (low, high, outside) = (bounds.low, bounds.high, if @way > 0 { -1 } else { 1 })
  corners = [low, high, Point { x: low.x, y: high.y }, Point { x: high.x, y: low.y }]
  @sides().any(((from, to)) => corners.all(corner => turn(from, to, Spot.at(corner)) == outside))
}

// Takes some points in the triangle, and returns their convex hull from a to c, on b's side.
fn Triangle.wrapped_round(self, take points: List<Point>) -> List<Point> {
  var path = List<Point>(), from = @a
  loop {
    points.retain(point => turn(@c, from, Spot.at(point)) == @way)
    var next = points.first() else return path
    for point in points {
      if turn(Spot.at(next), from, Spot.at(point)) == @way { next = point }
    }

    path.push(next)
    from = Spot.at(next)
  }
}

// How many columns or rows the leg from b to a spans.
fn Triangle.leg_length(self) -> F64 {
  max((@a.rough_x - @b.rough_x).abs(), (@a.rough_y - @b.rough_y).abs())
}

// Returns the step at which the leg's lining gets inside the line from b to c. If that point isn't
// in the triangle, the triangle is a sliver anyway.
fn Triangle.first_step(self) -> Int? {
  if @leg_length() < 0.5 { return none }

  var low = 0, high = nearest(@leg_length().ceil())
  while low < high {
    middle = (low + high) / 2
    is_outside = turn(@b, @c, Spot.at(@lining(middle))) == -@way
    if is_outside { low = middle + 1 } else { high = middle }
  }

  low
}

// Goes that many columns from b toward a, or rows if the leg is steep, and returns the first grid
// point there that's on the leg or inside it.
fn Triangle.lining(self, steps: Int) -> Point {
  (run, rise, start) = (@a.rough_x - @b.rough_x, @a.rough_y - @b.rough_y, @b.rounded())
  (closest, next) = if run.abs() >= rise.abs() {
    forward = if run > 0.0 { 1 } else { -1 }
    x = start.x + forward * steps
    y = nearest(@b.rough_y + (F64(x) - @b.rough_x) * rise / run)
    (Point { x, y }, Point { x, y: y - forward * @way })
  } else {
    forward = if rise > 0.0 { 1 } else { -1 }
    y = start.y + forward * steps
    x = nearest(@b.rough_x + (F64(y) - @b.rough_y) * run / rise)
    (Point { x, y }, Point { x: x + forward * @way, y })
  }

  if turn(@a, @b, Spot.at(closest)) == -@way { next } else { closest }
}
