// The round spot that an offset is drawn with, as a convex polygon on the grid.
//
// Choosing its corners takes floating point. From then on an offset is exact: it fills the tiniest
// dents, and takes the Minkowski sum with that polygon. So an error in a float can't put a crack or
// a crumb in the material.

import math { pi }
import ./boxes { Bounds }
import ./crowds { Lattice }
import ./grid { Edge, Point }
import ./measures { nearest }
import ./rings { Ring }

// The corners run counterclockwise round the origin. The first quarter of them go from the right
// side to the top, and each other quarter is the last one turned.
pub type Pen { corners: List<Point> }

// Even with a loose tolerance, a pen has to be round enough to tell a corner from a thin spike.
const min_sides_per_quarter = 4

// Returns a pen that's within `tolerance` of a circle, before its corners are rounded to the grid.
// It's exactly two radii wide and tall, so level and upright edges move by exactly the radius.
pub fn Pen.new(radius: Int, tolerance: Int) -> Pen {
  require radius >= 1, tolerance >= 1

  // A chord across the angle a falls short of its arc by at most radius * a * a / 8.
  widest_angle = (8.0 * F64(tolerance) / F64(radius)).sqrt()
  sides = max(nearest((pi / 2.0 / widest_angle).ceil()), min_sides_per_quarter)

  var arc = List<Point>()
  for side in 0..=sides {
    angle = pi / 2.0 * F64(side) / F64(sides)
    corner = Point { x: nearest(F64(radius) * angle.cos()), y: nearest(F64(radius) * angle.sin()) }

    // Rounding may have made a dent.
    while arc is [.., a, b] and grid.turn(a, b, corner) <= 0 { arc.pop() }
    arc.push(corner)
  }

  Pen.from_quarter(arc)
}

// Returns this pen with a square's worth added all round. Its other sides stay exactly as they
// were, so they cancel against arcs that this pen drew, where slightly different ones would all
// cross.
pub fn Pen.widened(self, margin: Size) -> Pen {
  quarter = @corners[..@corners.size / 4]
  Pen.from_quarter(quarter.map(corner => Point { x: corner.x + margin, y: corner.y + margin }))
}

pub fn Pen.radius(self) -> Int { @corners[0].x }

// Returns a small pen that covers how far an offset with this one may fall short. Rounding the
// result and the small pen's own corners takes up to 1.42 units.
pub fn Pen.error(self) -> Pen {
  var shortfall = 0.0
  for at in 0..@corners.size / 4 {
    (a, b) = (@corners[at], @corners[at + 1])
    if a == b { continue }
    height = F64(grid.turn(Point { x: 0, y: 0 }, a, b)) / F64(b.x - a.x).hypot(F64(b.y - a.y))
    shortfall = max(shortfall, F64(@radius()) - height)
  }

  radius = nearest(((shortfall + 1.42) / (pi / F64(4 * min_sides_per_quarter)).cos()).ceil())
  Pen(radius, tolerance: radius)
}

fn Pen.from_quarter(take corners: List<Point>) -> Pen {
  for at in 0..3 * corners.size { corners.push(Point { x: -corners[at].y, y: corners[at].x }) }
  Pen { corners }
}

// Returns the edges of curves that wind counterclockwise round everything that the pen covers when
// its center is on the rings' material, and round nothing else. They cross each other freely.
//
// This is the convolution of Guibas, Ramshaw and Stolfi. Its winding number at a point is the
// number of separate bits of material under a pen that's centered there, less the number of holes
// that lie wholly under it. So the holes that are small enough for that have to be left out, which
// is right because the pen fills them in. Deep inside a crowd, it's only sure to be positive.
pub fn Pen.spread(self, rings: [Ring]) -> List<Edge> {
  outlines = rings.filter_map(ring => @felt(ring.corners, ring.is_hole))
  var lattice = Lattice.under(outlines, @radius(), @error().radius()), edges = List<Edge>()
  for outline in outlines {
    var curve = grid.edges_around(@curve_around(outline))
    if edit lattice is some(deep) { curve.retain(edge => not deep.absorbs(edge)) }
    edges.append(curve)
  }

  if take lattice is some(deep) { edges.append(deep.into_edges()) }
  edges
}

// Returns one ring's whole curve. Two corners stand for a line with no width.
pub fn Pen.spread_ring(self, corners: [Point], is_hole: Bool) -> List<Edge> {
  outline = @felt(corners, is_hole) else return []
  grid.edges_around(@curve_around(outline))
}

// Returns a ring as the pen feels it, unless it's a hole that the pen can't get into.
fn Pen.felt(self, corners: [Point], is_hole: Bool) -> List<Point>? {
  ring = @without_dents(corners)
  if is_hole and @is_wider_than(ring) { none } else { ring }
}

// Returns a ring without the dents that are too small for the pen to feel. Rounding leaves a fine
// curve full of those, and each would make a loop that's as long as the pen is large, and that
// crosses all the others near it.
//
// A dent is only filled if no other corner is in it, so the ring still never touches itself.
fn Pen.without_dents(self, ring: [Point]) -> List<Point> {
  tree = boxes.point_tree(ring)
  var kept = List<Point>()
  for corner in ring {
    while kept is [.., a, b] and @skips(a, b, corner) and is_empty(a, b, corner, tree) {
      kept.pop()
    }

    kept.push(corner)
  }

  kept
}

// Whether b is an inside corner, and the triangle's sides are all so short that a circle of this
// radius dips no more than 1/16 of a unit between their ends. Rounding the pen and then the result
// takes up to 1.42 of the 1.5 units that an offset may be out by, which leaves room for that.
fn Pen.skips(self, a: Point, b: Point, c: Point) -> Bool {
  grid.turn(a, b, c) < 0 and [(a, b), (b, c), (a, c)].all(((from, to)) => {
    2 * grid.along(from, to, to.x - from.x, to.y - from.y) <= @radius()
  })
}

// Whether a clockwise triangle has no other corner inside it or on its sides.
fn is_empty(a: Point, b: Point, c: Point, corners: boxes.Tree<Point>) -> Bool {
  around = Bounds.of_points([a, b, c])
  not corners.any_near(
    bounds => bounds.overlaps(around),
    corner => not [a, b, c].has(corner)
      and [(a, b), (b, c), (c, a)].all(((from, to)) => grid.turn(from, to, corner) <= 0),
  )
}

// Whether an outline is too narrow or too low for the pen to move inside it.
fn Pen.is_wider_than(self, corners: [Point]) -> Bool {
  bounds = Bounds.of_points(corners)
  min(bounds.width(), bounds.height()) <= 2 * @radius()
}

fn Pen.curve_around(self, ring: [Point]) -> List<Point> {
  var curve = List<Point>(), before = ring[ring.size - 1]
  var contact = @rightmost_corner(before, ring[0])
  for at, corner in ring {
    after = ring[(at + 1) % ring.size]
    next_contact = @rightmost_corner(corner, after)

    // The curve follows the pen round an outside corner. At an inside corner it goes straight back
    // across the pen, which only leaves a loop in what's covered anyway.
    is_outside = grid.turn(before, corner, after) >= 0
    while contact != next_contact {
      curve.push(@corner_at(corner, contact))
      contact = if is_outside { (contact + 1) % @corners.size } else { next_contact }
    }

    curve.push(@corner_at(corner, contact))
    before = corner
  }

  curve
}

fn Pen.corner_at(self, center: Point, index: Int) -> Point {
  Point { x: center.x + @corners[index].x, y: center.y + @corners[index].y }
}

// Returns the index of the corner that's furthest to the right, as the pen moves along a side.
fn Pen.rightmost_corner(self, from: Point, to: Point) -> Int {
  require from != to

  // Turn the heading until it matches the sides of the first quarter, which head up and left.
  var run = to.x - from.x, rise = to.y - from.y, turns = 0
  while not (run <= 0 and rise > 0) { (run, rise, turns) = (rise, -run, turns + 1) }

  quarter = @corners.size / 4
  var low = 0, high = quarter - 1
  while low < high {
    middle = (low + high) / 2
    (a, b) = (@corners[middle], @corners[middle + 1])
    if i128(b.x - a.x) * rise >= i128(b.y - a.y) * run { low = middle + 1 } else { high = middle }
  }

  turns * quarter + low
}
