// Finds necks, which are where two walls of a region come closest before they part again.
//
// A piece only breaks in two, and a gap only seals, at a neck. If the neck is short, hardly any
// area is lost there, so it has to be looked for directly.

import ./boxes { Bounds }
import ./corners { nick }
import ./grid { Point, along }
import ./measures { distance }
import ./rings { Ring }

// A circle that fits between the two walls, and touches both.
pub data Neck { x: F64, y: F64, width: F64 }

// A side of a ring, and the corner before it. The region is on its left.
type Wall { before: Point, from: Point, to: Point, is_curl: Bool }

// Returns the necks that are no wider than `widest`. A point where outlines touch is a neck of no
// width. Of a row of necks along two walls that run side by side, it keeps only a few per width.
//
// A nick or a curl makes necks of its own, which are left out unless a piece could break there.
pub fn narrower_than(rings: [Ring], widest: Int) -> List<Neck> {
  walls = rings.flat_map(walls_of)
  tree = boxes.Tree<Wall>.new(walls, wall => Bounds.spanning(wall.from, wall.to))
  narrow = widest_flaw(widest)

  var found = List<Neck>(), ahead = List<Wall>()
  for ring in rings {
    for at, wall in walls_of(ring) {
      wall.find_ahead(tree, widest, edit ahead)
      for other in ahead {
        neck = wall.neck_to(other) else continue
        if neck.width > F64(widest) { continue }

        is_repeat = found.last() is some(last)
          and (neck.x - last.x).hypot(neck.y - last.y) <= last.width / 4.0

        is_flaw = neck.width <= narrow
          and (wall.is_curl or other.is_curl or neck.is_nick(ring.corners, at, other))

        if not is_repeat and not is_flaw and neck.is_clear(tree) { found.push(neck) }
      }
    }
  }

  found
}

// Returns the widest neck that may be put down to a nick or a curl. What's beyond it has to have no
// room for the pen, or a piece could break off there with no mark.
//
// That part is wider than the neck by a nick, or by a curl, which is under two nicks across. So two
// nicks are subtracted. The two thirds is only a margin, and any share that's well under 1 is safe.
// A smaller one gets more nicks marked at small distances.
fn widest_flaw(widest: Int) -> F64 { F64(widest) * 2.0 / 3.0 - 2.0 * nick }

fn walls_of(ring: Ring) -> List<Wall> {
  List.filled_by(ring.corners.size, at => Wall {
    before: corners.corner_at(ring.corners, at - 1),
    from: ring.corners[at],
    to: corners.corner_at(ring.corners, at + 1),
    is_curl: ring.is_curl,
  })
}

// Whether the wall's first corner juts into the region. Every neck has such a corner at one end.
fn Wall.juts(self) -> Bool { grid.turn(@before, @from, @to) < 0 }

// Whether no part of the corner's two sides is further in this direction than the corner itself.
fn Wall.faces(self, run: Int, rise: Int) -> Bool {
  @juts() and along(@from, @before, run, rise) <= 0 and along(@from, @to, run, rise) <= 0
}

// Whether the bounds could hold the far end of a neck that starts at the wall's first corner.
fn Wall.may_face(self, bounds: Bounds, widest: Int) -> Bool {
  if not bounds.is_within(if @juts() { widest } else { 0 }, @from) { return false }

  [@before, @to].all(neighbor => {
    (run, rise) = (neighbor.x - @from.x, neighbor.y - @from.y)
    x = if run > 0 { bounds.low.x } else { bounds.high.x }
    y = if rise > 0 { bounds.low.y } else { bounds.high.y }
    along(@from, Point { x, y }, run, rise) <= 0
  })
}

// It's quicker to try this many walls than to rule them out.
const few_walls = 32

// Replaces `ahead` with the walls that a neck from this one's first corner could end on. In a
// crowd, that's only those that are nearby, though thousands may be within a pen's width.
fn Wall.find_ahead(self, tree: boxes.Tree<Wall>, widest: Int, edit ahead: List<Wall>) {
  ahead.clear()
  has_many = tree.any_near(
    bounds => @may_face(bounds, widest),
    other => {
      ahead.push(other)
      ahead.size > few_walls
    },
  )

  if not has_many { return }

  var range = widest
  while @is_hemmed_in(range / 2, tree) { range /= 2 }
  ahead.clear()
  tree.each_near(bounds => @may_face(bounds, range), other => ahead.push(other))
}

// Whether another corner is in the way of every neck from the wall's first corner that's at least
// this wide.
fn Wall.is_hemmed_in(self, width: Int, tree: boxes.Tree<Wall>) -> Bool {
  if not @juts() { return false }

  // What's inside both of the circles that are square to the corner's sides is inside all those
  // between them, and all larger ones.
  circles = [
    @neck_across(F64(width), F64(@from.x - @before.x).atan2(F64(@before.y - @from.y))),
    @neck_across(F64(width), F64(@to.x - @from.x).atan2(F64(@from.y - @to.y))),
  ]

  radius = F64(width) / 2.0 - 2.0
  tree.any_near(
    bounds => circles.all(circle => circle.distance_to_box(bounds) < radius),
    wall => not wall.is_curl
      and circles.all(circle => circle.distance_to_box(Bounds.at(wall.from)) < radius),
  )
}

// Returns the neck from this wall's first corner to the other wall, if they face each other. The
// other's last corner is left to the wall that starts there.
fn Wall.neck_to(self, other: Wall) -> Neck? {
  (run, rise) = (other.to.x - other.from.x, other.to.y - other.from.y)
  if self == other or along(other.to, @from, run, rise) >= 0 { return none }
  if @from == other.from { return @neck_across(0.0, 0.0) }

  if along(other.from, @from, run, rise) > 0 {
    area = grid.turn(other.from, other.to, @from)
    if area < 0 or (area > 0 and not @faces(rise, -run)) { return none }
    return @neck_across(F64(area) / F64(run).hypot(F64(rise)), F64(-run).atan2(F64(rise)))
  }

  (x, y) = (other.from.x - @from.x, other.from.y - @from.y)
  if not (@faces(x, y) and other.faces(-x, -y)) { return none }
  @neck_across(F64(x).hypot(F64(y)), F64(y).atan2(F64(x)))
}

fn Wall.neck_across(self, width: F64, angle: F64) -> Neck {
  x = F64(@from.x) + width / 2.0 * angle.cos()
  Neck { x, y: F64(@from.y) + width / 2.0 * angle.sin(), width }
}

// Whether no other wall comes between the two that face each other. The circle is taken a unit
// smaller, so that those two can't seem to be inside it. A curl mustn't hide a neck.
fn Neck.is_clear(self, tree: boxes.Tree<Wall>) -> Bool {
  radius = @width / 2.0 - 1.0
  not tree.any_near(
    bounds => @distance_to_box(bounds) < radius,
    wall => not wall.is_curl and @distance_to(wall) < radius,
  )
}

// The next three numbers each have a limit that mustn't be passed, and some room within it. The
// tests only notice a large change, but even a small one can change a borderline mark.

// Rounding both ends can stretch a nick to 3 units in x and in y, so this has to be over 4.25. With
// less, ordinary corners get marked. With more, larger burrs go unmarked.
const stretched_nick = 1.5 * nick

// A corner has to be this much nearer to the other wall to count as heading for it. It has to be
// over 0, or walls that run side by side would count. If it's as large as a nick, ordinary corners
// get marked.
const least_approach = 0.5

// How many of the neck's widths a side may take to get across it. One that meets the other wall at
// 60 degrees takes 1.16, so an ordinary corner needs that many. This allows for 30 degrees, and
// what's sharper is marked as a tip anyway.
const longest_approach = 2.0

// Whether the neck is only at the foot of a burr, or at a nick beside an outside corner. It is if
// the ring, once it's past the nick, heads straight for the other wall. Behind a true neck, the
// walls part or run side by side. The neck starts at the corner `at`.
fn Neck.is_nick(self, ring: [Point], at: Size, other: Wall) -> Bool {
  if @width == 0.0 { return false }

  [(1, other.from), (-1, other.to)].any(((step, last)) => {
    for count in 1..ring.size {
      next = corners.corner_at(ring, at + step * count)
      is_in_nick = distance(ring[at], next) <= stretched_nick
      if not is_in_nick and not @is_closed_by(ring[at], next) { return false }
      if next == last { return true }
    }

    false
  })
}

// Whether a corner is on the way from the neck's start to its other wall. That wall may have a nick
// in it too.
fn Neck.is_closed_by(self, start: Point, corner: Point) -> Bool {
  (run, rise) = (@x - F64(start.x), @y - F64(start.y))
  across = (F64(corner.x - start.x) * run + F64(corner.y - start.y) * rise) / (@width / 2.0)
  least_approach < across < @width + nick
    and distance(start, corner) < longest_approach * (@width + nick)
}

fn Neck.distance_to_box(self, bounds: Bounds) -> F64 {
  x = @x.clamp(F64(bounds.low.x), F64(bounds.high.x))
  y = @y.clamp(F64(bounds.low.y), F64(bounds.high.y))
  (x - @x).hypot(y - @y)
}

fn Neck.distance_to(self, wall: Wall) -> F64 {
  (x, y) = (@x - F64(wall.from.x), @y - F64(wall.from.y))
  (run, rise) = (F64(wall.to.x - wall.from.x), F64(wall.to.y - wall.from.y))
  part = ((x * run + y * rise) / (run * run + rise * rise)).clamp(0.0, 1.0)
  (x - part * run).hypot(y - part * rise)
}
