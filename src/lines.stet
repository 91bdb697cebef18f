// The straight lines that a bridge could follow between two sides.
//
// A side is an edge from one corner of a ring to the next. Sides may touch, but never cross.

import ./grid { Edge, Fraction, Point }
import ./measures

// Which way a bridge may run. An upright one keeps its x, and a level one its y.
pub type Direction = any | upright | level

// The ends are rounded to the grid, and the length is from before that.
pub data Line { from: Point, to: Point, length: F64 }

// Returns the shortest line in that direction from one side to the other.
pub fn shortest(from: Edge, to: Edge, direction: Direction) -> Line? {
  var best = line_to(to, from.start)
  for line in [line_to(to, from.end), line_from(from, to.start), line_from(from, to.end)] {
    if line.length < best.length { best = line }
  }

  // A line of no length suits any direction.
  if best.length == 0.0 { return best }

  axis = direction.axis() else return best
  (low, high) = try axis.overlap(from, to)
  (first, last) = (axis.line_at(low, from, to), axis.line_at(high, from, to))
  if last.length < first.length { last } else { first }
}

fn line_to(side: Edge, corner: Point) -> Line {
  to = side.nearest_to(corner)

  // On a level or upright side nothing was rounded, and measuring this way keeps the length exact.
  length = if side.start.x == side.end.x or side.start.y == side.end.y {
    measures.distance(corner, to)
  } else {
    measures.distance_to_edge(side, corner)
  }

  Line { from: corner, to, length }
}

fn line_from(side: Edge, corner: Point) -> Line {
  line = line_to(side, corner)
  Line { ..line, from: line.to, to: corner }
}

// Sides are at the same distance if it varies by no more than 3. The rest allows for floats.
const evenness = 3.001

// Takes a shortest line, and the sides that each of its ends is on. If two of those face each other
// at the same distance all along a stretch, it returns the line across the middle of the longest.
pub fn centered(line: Line, from_sides: [Edge], to_sides: [Edge], direction: Direction) -> Line {
  var best = line, longest = 0.0
  for from in from_sides {
    for to in to_sides {
      axis = direction.axis() else Axis.along_longer(from, to)
      (low, high) = axis.overlap(from, to) else continue
      (middle, stretch) = ((low + high) / 2, F64(high - low) / axis.length())
      widest = max(axis.line_at(low, from, to).length, axis.line_at(high, from, to).length)
      is_even = widest <= line.length + evenness
      if stretch > longest and is_even and axis.are_facing_at(middle, from, to) {
        (best, longest) = (axis.line_at(middle, from, to), stretch)
      }
    }
  }

  best
}

// A ruler that lines run square to.
type Axis { run: Int, rise: Int }

fn Direction.axis(self) -> Axis? {
  match self {
    :any => none
    :upright => Axis { run: 1, rise: 0 }
    :level => Axis { run: 0, rise: 1 }
  }
}

// Rounding has tilted the longer side less.
fn Axis.along_longer(first: Edge, second: Edge) -> Axis {
  (a, b) = (Axis.along(first), Axis.along(second))
  if a.length() >= b.length() { a } else { b }
}

fn Axis.along(side: Edge) -> Axis {
  Axis { run: side.end.x - side.start.x, rise: side.end.y - side.start.y }
}

fn Axis.length(self) -> F64 { measures.length(@run, @rise) }

// A grid point's position is always even, so there's a whole number halfway between any two.
fn Axis.position(self, point: Point) -> i128 { 2 * (i128(point.x) * @run + i128(point.y) * @rise) }

// Returns the first and last positions that both sides have.
fn Axis.overlap(self, first: Edge, second: Edge) -> (i128, i128)? {
  (a, b) = (@position(first.start), @position(first.end))
  (c, d) = (@position(second.start), @position(second.end))
  (low, high) = (max(min(a, b), min(c, d)), min(max(a, b), max(c, d)))

  // A side that runs the way the lines do is only met at an end, which its neighbor has too.
  if a == b or c == d or low > high { none } else { (low, high) }
}

fn Axis.line_at(self, position: i128, from: Edge, to: Edge) -> Line {
  length = (@height_at(position, to) - @height_at(position, from)).abs()
  Line { from: @point_at(position, from), to: @point_at(position, to), length }
}

// Whether each side has its empty space toward the other.
fn Axis.are_facing_at(self, position: i128, from: Edge, to: Edge) -> Bool {
  is_to_left = @height_at(position, to) > @height_at(position, from)
  @has_material_left(to) == is_to_left and @has_material_left(from) != is_to_left
}

fn Axis.has_material_left(self, side: Edge) -> Bool {
  (@position(side.start) < @position(side.end)) == (side.weight > 0)
}

// Returns how far along the side a position is, as a part and a whole.
fn Axis.share(self, position: i128, side: Edge) -> (i128, i128) {
  start = @position(side.start)
  ((position - start).abs(), (@position(side.end) - start).abs())
}

fn Axis.point_at(self, position: i128, side: Edge) -> Point {
  (part, whole) = @share(position, side)
  if part == 0 { return side.start }
  if part == whole { side.end } else { side.rounded_at(Fraction { part, whole }) }
}

// Returns how far the side is to the left of the axis there.
fn Axis.height_at(self, position: i128, side: Edge) -> F64 {
  (part, whole) = @share(position, side)
  along = F64(part) / F64(whole)
  x = F64(side.start.x) + F64(side.end.x - side.start.x) * along
  y = F64(side.start.y) + F64(side.end.y - side.start.y) * along
  (y * F64(@run) - x * F64(@rise)) / @length()
}
