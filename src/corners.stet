// Judges corners by looking past their steps and nicks.
//
// Rounding, a slack or a path that doesn't quite close can leave a side that's a unit or two long.
// Such a side may point anywhere, so it says nothing about the corner that it's on.

import ./grid { Edge, Point }
import ./measures { distance, distance_to_edge }

// A step or a nick is up to 2 units in x and in y, and so isn't quite this long.
pub const nick = 2.9

// A tip is sharp below 55 degrees, and a corner is ordinary from 60. This is as far as can be from
// both.
const sharp_degrees = 57.5

// Whether a ring's corner is at a sharp tip of its material, where an offset lost a part of that
// length. The corners right beside it count as the same point, unless they're all that was lost.
pub fn is_sharp(ring: [Point], at: Size, lost_length: F64) -> Bool {
  blur = lost_length.clamp(nick, 2.0 * nick)
  (first, last) = (last_within(ring, at, -1, blur), last_within(ring, at, 1, blur))
  if not is_any_outside(ring, first, last) { return false }

  (behind, ahead) = (heading(arm(ring, first, -1)), heading(arm(ring, last, 1)))
  cosine = behind.x * ahead.x + behind.y * ahead.y
  sine = behind.x * ahead.y - behind.y * ahead.x
  sine.atan2(cosine).abs() < sharp_degrees.to_radians()
}

// Any position will do, since a ring has no ends.
pub fn corner_at(ring: [Point], at: Int) -> Point { ring[at.floor_mod(ring.size)] }

// Goes from a corner, forward or backward, for as long as the corners are that close to it.
fn last_within(ring: [Point], at: Size, step: Int, radius: F64) -> Int {
  var count = 0
  while count < ring.size
      and distance(ring[at], corner_at(ring, at + step * (count + 1))) < radius {
    count += 1
  }

  at + step * count
}

// A crack's walls meet as sharply as a tip's do, but only at inside corners.
fn is_any_outside(ring: [Point], first: Int, last: Int) -> Bool {
  for at in first..=last {
    if grid.turn(corner_at(ring, at - 1), corner_at(ring, at), corner_at(ring, at + 1)) > 0 {
      return true
    }
  }

  false
}

// Rounding tilts a side of this length by about a degree, so it's taken as it is.
const trusted_length = 32.0

// Shorter sides are followed for this far.
const arm_length = 128.0

// Returns the path that leads away from a corner, as far as it's straight apart from nicks.
fn arm(ring: [Point], start: Int, step: Int) -> List<Point> {
  var path: List<Point> = [corner_at(ring, start)], length = 0.0
  for count in 1..ring.size {
    path.push(corner_at(ring, start + step * count))
    length += distance(path[count - 1], path[count])
    if length >= if count == 1 { trusted_length } else { arm_length } { break }
  }

  while not is_straight(path) { path.pop() }
  path
}

fn is_straight(path: [Point]) -> Bool {
  chord = Edge.from_step(path[0], path[path.size - 1])
  path.all(corner => distance_to_edge(chord, corner) < nick)
}

type Heading { x: F64, y: F64 }

// Returns the way that a path sets out, by the parabola that fits it best. Its chord would do for a
// straight path, but on a letter's curve that's out by several degrees.
fn heading(path: [Point]) -> Heading {
  lengths = List.filled_by(path.size - 1, at => distance(path[at], path[at + 1]))
  whole = lengths.sum()

  var found = Heading { x: 0.0, y: 0.0 }, done = 0.0
  for at, length in lengths {
    weight = weight_up_to((done + length) / whole) - weight_up_to(done / whole)
    found.x += weight * F64(path[at + 1].x - path[at].x) / length
    found.y += weight * F64(path[at + 1].y - path[at].y) / length
    done += length
  }

  found
}

// By least squares, that heading is a weighted mean of the ways that the path runs. This is the
// total weight of its first part.
fn weight_up_to(part: F64) -> F64 { part * part * (18.0 - 32.0 * part + 15.0 * part * part) }
