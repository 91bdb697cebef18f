// Finds the weak bridges, by how much of a circle round each end is on the piece that it lands on.
//
// Seen from the circle's center, each side of a piece sweeps through an angle. What they sweep
// while they're outside the circle adds up to the part of the rim that the piece covers. That needs
// no case of its own for a side that grazes the rim, or for a rim that meets no side at all.

import ./boxes { Bounds }
import ./grid { Point }
import ./measures
import ./rings { Nest }
import ./routes { Route }

// A bridge is weak below 55 degrees, and firm from 60. This is as far as can be from both.
const firm_degrees = 57.5

// Returns the positions of the routes that are weak at either end, in order.
pub fn weak_routes(nest: Nest, routes: [Route], radius: Int) -> List<Size> {
  var ends = List<End>()
  for at, route in routes {
    ends.push(End { route: at, piece: route.held, center: route.line.from })
    ends.push(End { route: at, piece: route.island, center: route.line.to })
  }

  holes = nest.children()
  var weak = List<Size>()
  for piece, on_piece in ends.group_by(end => end.piece) {
    outlines = ([piece] + holes[piece]).map(ring => nest.rings[ring].corners)
    for at, angle in covered(outlines, on_piece.map(end => end.center), radius) {
      if angle < firm_degrees.to_radians() { weak.push(on_piece[at].route) }
    }
  }

  weak.sort()
  weak.dedup()
  weak
}

// `piece` is the position of its outer ring.
type End { route: Size, piece: Size, center: Point }

type Rim { index: Size, center: Point }

// For each center, returns how much of the rim round it is on a piece, in radians.
fn covered(outlines: [List<Point>], centers: [Point], radius: Int) -> List<F64> {
  rims = List.filled_by(centers.size, index => Rim { index, center: centers[index] })
  tree = boxes.Tree<Rim>.new(rims, rim => Bounds.at(rim.center))

  // An outline that's clear of a circle sweeps back as far as it sweeps forward.
  var angles = List.filled(centers.size, 0.0)
  for corners in outlines {
    around = Bounds.of_points(corners)
    var near = List<Rim>()
    tree.each_near(
      bounds => bounds.least_distance(around) <= F64(radius) <= bounds.greatest_distance(around),
      rim => near.push(rim),
    )

    add_sweeps(corners + [corners[0]], near, F64(radius), edit angles)
  }

  angles
}

// Adds what a path sweeps outside each circle. It's only split where it may cross a rim, so a piece
// with many points and many bridges is still quick.
fn add_sweeps(path: [Point], rims: [Rim], radius: F64, edit angles: [F64]) {
  decreases path.size

  if rims.is_empty() { return }
  (from, to) = (path[0], path[path.size - 1])
  if path.size <= 2 {
    for rim in rims {
      angles[rim.index] += sweep_outside(rim.center, radius, from, to)
    }

    return
  }

  around = Bounds.of_points(path)
  var crossed = List<Rim>()
  for rim in rims {
    if around.least_distance(Bounds.at(rim.center)) > radius {
      angles[rim.index] += sweep(rim.center, from, to)
    } else if around.greatest_distance(Bounds.at(rim.center)) >= radius {
      crossed.push(rim)
    }
  }

  // allow(deep-input): each call has half of the path.
  add_sweeps(path[..path.size / 2 + 1], crossed, radius, edit angles)
  add_sweeps(path[path.size / 2..], crossed, radius, edit angles)
}

fn sweep(center: Point, from: Point, to: Point) -> F64 {
  along = grid.along(center, from, to.x - center.x, to.y - center.y)
  F64(grid.turn(center, from, to)).atan2(F64(along))
}

fn sweep_outside(center: Point, radius: F64, from: Point, to: Point) -> F64 {
  // Places on the side's line are measured from the one that's nearest to the center.
  (run, rise) = (to.x - from.x, to.y - from.y)
  length = measures.length(run, rise)
  height = F64(grid.turn(center, from, to)) / length
  half_chord = max(radius * radius - height * height, 0.0).sqrt()

  start = F64(grid.along(center, from, run, rise)) / length
  end = F64(grid.along(center, to, run, rise)) / length
  swept = past_chord(end, half_chord, height.abs()) - past_chord(start, half_chord, height.abs())
  if height < 0.0 { -swept } else { swept }
}

// Returns the angle from the nearest place on a chord to a place on its line, at that height.
fn past_chord(place: F64, half_chord: F64, height: F64) -> F64 {
  place.atan2(height) - place.clamp(-half_chord, half_chord).atan2(height)
}
