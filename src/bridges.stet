// Adds a strip of material along each route.

import math { pi }
import ./boxes { Bounds }
import ./carving
import ./grid { Edge, Point }
import ./lines { Line }
import ./measures { nearest }
import ./offsets
import ./regions
import ./rings { Nest, Ring }
import ./routes { Route }
import ./snap

// Returns the region with everything that's within `radius` of a route, and is empty space in that
// route's hole.
pub fn with_strips(region: [Edge], nest: Nest, routes: [Route], radius: Int) -> List<Edge> {
  islands = nest.children()
  var walls = List<Edge>(), replaced = List<Ring>()
  for hole, in_hole in routes.group_by(route => route.hole) {
    around = [nest.rings[hole]] + islands[hole].map(island => nest.rings[island])
    space = regions.reversed(around.flat_map(ring => ring.edges).sorted().map(at => region[at]))
    strips = strips_along(in_hole.map(route => route.line), radius)
    walls.append(regions.reversed(carving.carved(space, strips)))
    replaced.append(around)
  }

  var edges = rings.without(region, replaced) + walls
  snap.merge(edit edges)
  edges
}

fn strips_along(lines: [Line], radius: Int) -> List<Edge> {
  var edges = List<Edge>()
  width = 2 * radius
  for _, crowd in lines.group_by(line => (line.to.x.floor_div(width), line.to.y.floor_div(width))) {
    edges.append(curves_round(crowd, radius))
  }

  offsets.covered_by(edges)
}

const most_overlapping = 16

// Returns closed curves that wind round some strips which end close together. If there are many,
// each would cross all the others, so they're joined a half at a time.
fn curves_round(take crowd: List<Line>, radius: Int) -> List<Edge> {
  decreases crowd.size

  if crowd.size <= most_overlapping {
    return crowd.flat_map(line => grid.edges_around(strip(line, radius)))
  }

  half = boxes.halve(edit crowd, line => Bounds.at(line.to))
  second = crowd.split_off(half)
  offsets.covered_by(curves_round(crowd, radius) + curves_round(second, radius))
}

// With this many, a round end falls short by under half of a hundredth of the width.
const sides_per_end = 12

// Returns a counterclockwise outline. A Pen wouldn't do, since it has no corner that's square to a
// slanting line, and so would make the strip too narrow.
fn strip(line: Line, radius: Int) -> List<Point> {
  (run, rise) = if line.from == line.to {
    (1, 0)
  } else {
    (line.to.x - line.from.x, line.to.y - line.from.y)
  }

  length = measures.length(run, rise)
  (ahead_x, ahead_y) = (F64(run) / length * F64(radius), F64(rise) / length * F64(radius))

  // Carving can only widen a strip, so its sides are rounded inward.
  right = Point { x: nearest(ahead_y.trunc()), y: -nearest(ahead_x.trunc()) }
  var arc: List<Point> = [right]
  for side in 1..sides_per_end {
    angle = pi * F64(side) / F64(sides_per_end)
    x = nearest(ahead_x * angle.sin() + ahead_y * angle.cos())
    arc.push(Point { x, y: nearest(ahead_y * angle.sin() - ahead_x * angle.cos()) })
  }

  arc.push(Point { x: -right.x, y: -right.y })
  arc.map(step => Point { x: line.to.x + step.x, y: line.to.y + step.y })
    + arc.map(step => Point { x: line.from.x - step.x, y: line.from.y - step.y })
}
