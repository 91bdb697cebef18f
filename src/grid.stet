// Points and edges on the integer grid, and the exact tests that all later decisions rest on.
// x runs to the right, and y runs up.

must not panic

// The largest coordinate at which a product of three differences still fits in an i128, with room
// to spare. It's ten times what a caller may pass, since an offset works outside the drawing.
pub const limit = 1_000_000_000_000

pub type Coordinate = Int where -limit <= it <= limit

pub data Point { x: Coordinate, y: Coordinate }

// The order in which a sweep meets points: left to right, and then bottom to top. It amounts to
// tilting the sweep line very slightly, so that a vertical edge needs no case of its own.
pub fn Point.is_before(self, other: Point) -> Bool {
  @x < other.x or (@x == other.x and @y < other.y)
}

// Puts points in sweep order, and keeps one of each.
pub fn distinct(take points: List<Point>) -> List<Point> {
  points.sort_with((a, b) => a.is_before(b))
  points.dedup()
  points
}

// Returns twice the area of the triangle. It's positive if the path a, b, c turns left, negative
// if it turns right, and zero if the points are on one line.
pub fn turn(a: Point, b: Point, c: Point) -> i128 {
  i128(b.x - a.x) * (c.y - a.y) - i128(b.y - a.y) * (c.x - a.x)
}

// Returns the dot product of a step and a direction.
pub fn along(from: Point, to: Point, run: Int, rise: Int) -> i128 {
  i128(to.x - from.x) * run + i128(to.y - from.y) * rise
}

// An edge always starts at the end that a sweep meets first. `weight` is the number of outlines
// that run along it in that direction, less the number that run the other way. So it's also how
// much the winding number grows from below the edge to above it.
pub data Edge { start: Point, end: Point, weight: Int } where start.is_before(end)

pub fn Edge.from_step(from: Point, to: Point) -> Edge {
  require from != to

  if from.is_before(to) {
    Edge { start: from, end: to, weight: 1 }
  } else {
    Edge { start: to, end: from, weight: -1 }
  }
}

// Positive if the point is above the edge's line, negative if it's below, and zero if it's on it.
pub fn Edge.side(self, point: Point) -> i128 { turn(@start, @end, point) }

// Positive if `other` points further counterclockwise than this edge, and zero if they're parallel.
pub fn Edge.turn_to(self, other: Edge) -> i128 {
  i128(@end.x - @start.x) * (other.end.y - other.start.y)
    - i128(@end.y - @start.y) * (other.end.x - other.start.x)
}

// Whether the edges meet at a single point that's an end of neither.
pub fn Edge.crosses(self, other: Edge) -> Bool {
  are_opposite(@side(other.start), @side(other.end))
    and are_opposite(other.side(@start), other.side(@end))
}

fn are_opposite(a: i128, b: i128) -> Bool { (a < 0 and b > 0) or (a > 0 and b < 0) }

// A point between two grid points, at `part / whole` of the way along an edge.
pub data Fraction { part: Share, whole: Share } where part < whole

pub type Share = i128 where 0 < it <= 16_000_000_000_000_000_000_000_000  // 16 * limit * limit

// Returns how far along this edge `other` crosses it.
pub fn Edge.crossing(self, other: Edge) -> Fraction? {
  claim (result is not none) == @crosses(other)

  // The point that far along lies exactly on the other edge's line.
  claim if result is some(at) {
    other.side(@start) * (at.whole - at.part) + other.side(@end) * at.part == 0
  }

  if not @crosses(other) { return none }
  part = other.side(@start).abs()
  Fraction { part, whole: part + other.side(@end).abs() }
}

// Returns the grid point that's nearest to a point along the edge.
pub fn Edge.rounded_at(self, at: Fraction) -> Point {
  claim is_nearest(result.x, @start.x, @end.x, at) and is_nearest(result.y, @start.y, @end.y, at)

  Point { x: round_between(@start.x, @end.x, at), y: round_between(@start.y, @end.y, at) }
}

// Returns the grid point that's nearest to the place where the edge comes closest to a point.
pub fn Edge.nearest_to(self, point: Point) -> Point {
  (run, rise) = (@end.x - @start.x, @end.y - @start.y)
  (part, whole) = (along(@start, point, run, rise), along(@start, @end, run, rise))
  if part <= 0 {
    @start
  } else if part >= whole {
    @end
  } else {
    @rounded_at(Fraction { part, whole })
  }
}

// Returns the first whole x that's at or to the right of a point along the edge.
pub fn Edge.column_after(self, at: Fraction) -> Int {
  spec exact = @start.x * at.whole + (@end.x - @start.x) * at.part
  claim (result - 1) * at.whole < exact <= result * at.whole

  @start.x + Int((at.part * (@end.x - @start.x) + at.whole - 1).floor_div(at.whole))
}

// Whether `rounded` is the nearest whole number to the place that far between two others. A half
// always goes up.
pub spec fn is_nearest(rounded: Int, from: Int, to: Int, at: Fraction) -> Bool {
  exact = from * at.whole + (to - from) * at.part
  (2 * rounded - 1) * at.whole <= 2 * exact < (2 * rounded + 1) * at.whole
}

fn round_between(from: Coordinate, to: Coordinate, at: Fraction) -> Coordinate {
  claim is_nearest(result, from, to, at)

  from + Int((at.part * (2 * (to - from)) + at.whole).floor_div(2 * at.whole))
}

// Returns the edges of a closed outline. Its last point joins its first, and a point that's
// repeated adds nothing.
pub fn edges_around(outline: [Point]) -> List<Edge> {
  var edges = List<Edge>()
  var from = outline.last() else return edges
  for to in outline {
    if from != to { edges.push(Edge.from_step(from, to)) }
    from = to
  }

  edges
}

// The order in which a sweep meets edges: by where they start, and then from the lowest up.
pub fn Edge.is_before(self, other: Edge) -> Bool {
  if @start != other.start { return @start.is_before(other.start) }
  angle = @turn_to(other)
  if angle != 0 { angle > 0 } else { @end.is_before(other.end) }
}

pub fn Edge.has_same_ends(self, other: Edge) -> Bool { @start == other.start and @end == other.end }
