// Welds, subtracts, offsets and bridges closed outlines on an integer grid, for a laser cutter.
//
// "Counterclockwise" and "left" assume that x runs to the right and y runs up.

pub module

import ./src/bridges
import ./src/grid { Edge }
import ./src/lines
import ./src/marks
import ./src/offsets
import ./src/regions { Rule }
import ./src/rims
import ./src/rings { Nest }
import ./src/routes
import ./src/sieve { Sifting }
import ./src/welds { Figure }

// No coordinate, distance, slack, width or reach may be further than this from zero.
export const max_coordinate = 100_000_000_000

// No bridge may be narrower than this.
export const min_width = 10

// No least area may be larger than this, in square units.
export const max_least_area = 1_000_000_000_000_000_000

pub data Point { x: Int, y: Int }

// How a shape's own outlines decide what's material, where they nest, overlap or cross themselves.
pub type Fill =
  // Each outline that you cross swaps material and hole, whichever way it runs.
  | even_odd
  // Outlines that run the same way add up, and one that runs the other way cuts a hole, as in a
  // font.
  | nonzero

// One object in a drawing, such as a letter or a panel. Each outline's last point joins its first.
pub data Shape { outlines: List<List<Point>>, fill: Fill = :even_odd }

// One connected piece of material. The outer outline runs counterclockwise, and the holes run
// clockwise. An island in a hole is a piece of its own, and comes later in the same list.
pub data Piece { outer: List<Point>, holes: List<List<Point>> }

pub data Offset {
  pieces: List<Piece>,
  // Patches over the places where a thin feature was lost: material for an inward offset, and a gap
  // or a hole for an outward one. They also cover what the least area left out or filled. They're
  // for showing to a person, and not for cutting.
  vanished: List<Piece>,
}

// Which way a bridge may run: any, upright or level.
pub type Direction = lines.Direction

// The line that a bridge follows, from the piece that was held to the island.
pub data Bridge { from: Point, to: Point }

pub data Bridged {
  pieces: List<Piece>,
  // In the order that they were taken.
  bridges: List<Bridge>,
  // The positions of the pieces that are still islands, in order.
  loose: List<Size>,
  // The positions of the bridges that hang on too little at one end, in order.
  weak: List<Size> = [],
}

// Where a point is in a call's arguments, counting from zero.
pub data Place { shape: Size, outline: Size, point: Size }

pub type Problem =
  | shape_off_grid(Place)
  | cutter_off_grid(Place)
  | distance_too_large
  | tolerance_too_small
  | slack_out_of_range
  | width_out_of_range
  | reach_out_of_range
  | least_area_out_of_range

Problem is Shown {
  fn text(self) -> Text {
    match self {
      :shape_off_grid(place) => place.off_grid_message("shape")
      :cutter_off_grid(place) => place.off_grid_message("cutter")
      :distance_too_large => "the distance is beyond {max_coordinate}"
      :tolerance_too_small => "the tolerance has to be at least 1"
      :slack_out_of_range => "the slack has to be from 0 to {max_coordinate}"
      :width_out_of_range => "the width has to be from {min_width} to {max_coordinate}"
      :reach_out_of_range => "the reach has to be from 0 to {max_coordinate}"
      :least_area_out_of_range => "the least area has to be from 0 to {max_least_area}"
    }
  }
}

// Says what's wrong, in a sentence for a person.
export fn describe(problem: Problem) -> Text { "{problem}" }

fn Place.off_grid_message(self, role: Str) -> Text {
  "point {@point} of outline {@outline} of {role} {@shape} has a coordinate beyond {max_coordinate}"
}

// Returns the material that's in any of the shapes. `slack` is how near counts as touching: no gap
// is left between edges of different shapes that are that close all the while they're side by side.
//
// Last, each piece with less material than `least_area` is left out, and then each hole with less
// empty space is filled.
export fn weld(shapes: [Shape], slack: Int = 0, least_area: Int = 0) -> List<Piece> fails Problem {
  claim succeeds
    == (are_on_grid(shapes) and 0 <= slack <= max_coordinate and 0 <= least_area <= max_least_area)
  claim if fails problem {
    (problem is :shape_off_grid(place) and is_stray(shapes, place))
      or (problem is :slack_out_of_range and not 0 <= slack <= max_coordinate)
      or (problem is :least_area_out_of_range and not 0 <= least_area <= max_least_area)
  }

  if find_off_grid(shapes) is some(place) { fail :shape_off_grid(place) }
  if not 0 <= slack <= max_coordinate { fail :slack_out_of_range }
  if not 0 <= least_area <= max_least_area { fail :least_area_out_of_range }

  welded = welds.welded(shapes, slack)
  pieces_of(sieve.sifted(Nest(welded), least_area).kept)
}

// Returns the material that's in any of the shapes, and in none of the cutters. The shapes are
// welded with the slack, and so are the cutters. No material is left between a cutter's edge and
// one that's within the slack of it. `least_area` is as for `weld`.
export fn subtract(
  shapes: [Shape],
  cutters: [Shape],
  slack: Int = 0,
  least_area: Int = 0,
) -> List<Piece> fails Problem {
  claim succeeds
    == (are_on_grid(shapes)
      and are_on_grid(cutters)
      and 0 <= slack <= max_coordinate
      and 0 <= least_area <= max_least_area)
  claim if fails problem {
    (problem is :shape_off_grid(place) and is_stray(shapes, place))
      or (problem is :cutter_off_grid(spot) and is_stray(cutters, spot))
      or (problem is :slack_out_of_range and not 0 <= slack <= max_coordinate)
      or (problem is :least_area_out_of_range and not 0 <= least_area <= max_least_area)
  }

  if find_off_grid(shapes) is some(place) { fail :shape_off_grid(place) }
  if find_off_grid(cutters) is some(place) { fail :cutter_off_grid(place) }
  if not 0 <= slack <= max_coordinate { fail :slack_out_of_range }
  if not 0 <= least_area <= max_least_area { fail :least_area_out_of_range }

  left = welds.subtracted(shapes, cutters, slack)
  pieces_of(sieve.sifted(Nest(left), least_area).kept)
}

// Welds the shapes, and then moves every edge outward by `distance`, or inward if that's negative.
// Corners that the edges move away from become round, as a laser's spot is. `tolerance` is how far
// the straight sides that stand for a circle may fall short of it. `least_area` is as for `weld`,
// and applies to the pieces once they've been offset. All that it takes is marked, and it never
// removes a mark.
export fn offset(shapes: [Shape], distance: Int, tolerance: Int = 1, least_area: Int = 0) -> Offset
    fails Problem {
  claim succeeds
    == (are_on_grid(shapes)
      and distance.abs() <= max_coordinate
      and tolerance >= 1
      and 0 <= least_area <= max_least_area)
  claim if fails problem {
    match problem {
      :shape_off_grid(place) => is_stray(shapes, place)
      :cutter_off_grid(_) => false
      :distance_too_large => distance.abs() > max_coordinate
      :tolerance_too_small => tolerance < 1
      :least_area_out_of_range => not 0 <= least_area <= max_least_area
      :slack_out_of_range | :width_out_of_range | :reach_out_of_range => false
    }
  }

  if find_off_grid(shapes) is some(place) { fail :shape_off_grid(place) }
  if not -max_coordinate <= distance <= max_coordinate { fail :distance_too_large }
  if tolerance < 1 { fail :tolerance_too_small }
  if not 0 <= least_area <= max_least_area { fail :least_area_out_of_range }

  moved = offsets.moved(welds.welded(shapes), distance, tolerance)
  Sifting { kept, taken } = sieve.sifted(moved.nest, least_area)
  vanished = marks.over_losses(moved, taken)
  Offset { pieces: pieces_of(kept), vanished: pieces_of(Nest(vanished)) }
}

// Welds the shapes, and then joins each island to a piece that's already held, by the shortest line
// in that direction that's no longer than `reach`. A bridge is a strip along its line, with round
// ends, and adds material only in the hole that the line crosses. An odd width is rounded up.
//
// A bridge is weak if, at either end, the welded piece that it lands on covers under 55 degrees of
// the circle of half the width. It's firm if both cover 60 or more.
export fn bridge(shapes: [Shape], width: Int, reach: Int, direction: Direction = :any) -> Bridged
    fails Problem {
  claim succeeds
    == (are_on_grid(shapes) and 10 <= width <= max_coordinate and 0 <= reach <= max_coordinate)
  claim if fails problem {
    (problem is :shape_off_grid(place) and is_stray(shapes, place))
      or (problem is :width_out_of_range and not 10 <= width <= max_coordinate)
      or (problem is :reach_out_of_range and not 0 <= reach <= max_coordinate)
  }

  if find_off_grid(shapes) is some(place) { fail :shape_off_grid(place) }
  if not min_width <= width <= max_coordinate { fail :width_out_of_range }
  if not 0 <= reach <= max_coordinate { fail :reach_out_of_range }

  welded = welds.welded(shapes)
  var nest = Nest(welded)
  taken = routes.routes(nest, reach, direction)
  radius = width.ceil_div(2)
  weak = rims.weak_routes(nest, taken, radius)
  if not taken.is_empty() {
    nest = Nest(bridges.with_strips(welded, nest, taken, radius))
  }

  // A strip may have caught an island that no line reached, so this goes by the result.
  loose = nest.island_pieces()
  Bridged {
    pieces: pieces_of(nest),
    bridges: taken.map(route => Bridge {
      from: point_of(route.line.from),
      to: point_of(route.line.to),
    }),
    loose,
    weak,
  }
}

spec fn are_on_grid(shapes: [Shape]) -> Bool {
  every shape in shapes {
    every outline in shape.outlines {
      every point in outline {
        -max_coordinate <= point.x <= max_coordinate
          and -max_coordinate <= point.y <= max_coordinate
      }
    }
  }
}

// Whether there's a point at that place, and it's off the grid.
spec fn is_stray(shapes: [Shape], place: Place) -> Bool {
  shape = shapes.get(place.shape) else return false
  outline = shape.outlines.get(place.outline) else return false
  point = outline.get(place.point) else return false
  point.x.abs() > max_coordinate or point.y.abs() > max_coordinate
}

fn find_off_grid(shapes: [Shape]) -> Place? {
  claim (result is none) == are_on_grid(shapes)
  claim if result is some(place) { is_stray(shapes, place) }

  for shape, each_shape in shapes {
    for outline, points in each_shape.outlines {
      if points.find_where(is_off_grid) is some(point) { return Place { shape, outline, point } }
    }
  }

  none
}

fn is_off_grid(point: Point) -> Bool {
  min(point.x, point.y) < -max_coordinate or max(point.x, point.y) > max_coordinate
}

Shape is Figure {
  fn rule(self) -> Rule {
    match @fill {
      :even_odd => :odd
      :nonzero => :nonzero
    }
  }

  fn outline_count(self) -> Size { @outlines.size }

  fn edges_around(self, outline: Size) -> List<Edge> {
    grid.edges_around(@outlines[outline].map(point => grid.Point { x: point.x, y: point.y }))
  }
}

fn pieces_of(take nest: Nest) -> List<Piece> { nest.into_pieces().map(piece_of) }

fn piece_of(piece: rings.Piece) -> Piece {
  Piece { outer: piece.outer.map(point_of), holes: piece.holes.map(hole => hole.map(point_of)) }
}

fn point_of(point: grid.Point) -> Point { Point { x: point.x, y: point.y } }
