// Welds, subtracts and offsets closed outlines on an integer grid, for a laser cutter.
//
// "Counterclockwise" and "left" assume that x runs to the right and y runs up.

pub module

import ./src/grid { Edge }
import ./src/marks
import ./src/offsets
import ./src/pen { Pen }
import ./src/regions
import ./src/rings
import ./src/snap

// No coordinate or distance may be further than this from zero.
export const max_coordinate = 100_000_000_000

pub data Point { x: Int, y: Int }

// How a shape's own outlines decide what's material, where they nest, overlap or cross themselves.
pub type Fill =
  // Each outline that you cross swaps material and hole, whichever way it runs.
  | even_odd
  // Outlines that run the same way add up, and one that runs the other way cuts a hole, as in a
  // font.
  | nonzero

// One object in a drawing, such as a letter or a panel. Each outline's last point joins its first.
pub data Shape { outlines: List<List<Point>>, fill: Fill = :even_odd }

// One connected piece of material. The outer outline runs counterclockwise, and the holes run
// clockwise. An island in a hole is a piece of its own, and comes later in the same list.
pub data Piece { outer: List<Point>, holes: List<List<Point>> }

pub data Offset {
  pieces: List<Piece>,
  // Patches over the places where a thin feature was lost: material for an inward offset, and a gap
  // or a hole for an outward one. They're for showing to a person, and not for cutting.
  vanished: List<Piece>,
}

// Where a point is in a call's arguments, counting from zero.
pub data Place { shape: Size, outline: Size, point: Size }

pub type Problem =
  | shape_off_grid(Place)
  | cutter_off_grid(Place)
  | distance_too_large
  | tolerance_too_small

Problem is Shown {
  fn text(self) -> Text {
    match self {
      :shape_off_grid(place) => place.off_grid_message("shape")
      :cutter_off_grid(place) => place.off_grid_message("cutter")
      :distance_too_large => "the distance is beyond {max_coordinate}"
      :tolerance_too_small => "the tolerance has to be at least 1"
    }
  }
}

// Says what's wrong, in a sentence for a person.
export fn describe(problem: Problem) -> Text { "{problem}" }

fn Place.off_grid_message(self, role: Str) -> Text {
  "point {@point} of outline {@outline} of {role} {@shape} has a coordinate beyond {max_coordinate}"
}

// Returns the material that's in any of the shapes.
export fn weld(shapes: [Shape]) -> List<Piece> fails Problem {
  claim succeeds == are_on_grid(shapes)
  claim if fails problem {
    problem is :shape_off_grid(place) and is_stray(shapes, place)
  }

  if find_off_grid(shapes) is some(place) { fail :shape_off_grid(place) }
  pieces_of(regions.union(regions_of(shapes)))
}

// Returns the material that's in any of the shapes, and in none of the cutters.
export fn subtract(shapes: [Shape], cutters: [Shape]) -> List<Piece> fails Problem {
  claim succeeds == (are_on_grid(shapes) and are_on_grid(cutters))
  claim if fails problem {
    (problem is :shape_off_grid(place) and is_stray(shapes, place))
      or (problem is :cutter_off_grid(spot) and is_stray(cutters, spot))
  }

  if find_off_grid(shapes) is some(place) { fail :shape_off_grid(place) }
  if find_off_grid(cutters) is some(place) { fail :cutter_off_grid(place) }

  layers = regions_of(shapes + cutters)
  kept = regions.union(layers[..shapes.size])
  pieces_of(regions.difference(kept, regions.union(layers[shapes.size..])))
}

// Welds the shapes, and then moves every edge outward by `distance`, or inward if that's negative.
// Corners that the edges move away from become round, as a laser's spot is. `tolerance` is how far
// the straight sides that stand for a circle may fall short of it.
export fn offset(shapes: [Shape], distance: Int, tolerance: Int = 1) -> Offset fails Problem {
  claim succeeds == (are_on_grid(shapes) and distance.abs() <= max_coordinate and tolerance >= 1)
  claim if fails problem {
    match problem {
      :shape_off_grid(place) => is_stray(shapes, place)
      :cutter_off_grid(_) => false
      :distance_too_large => distance.abs() > max_coordinate
      :tolerance_too_small => tolerance < 1
    }
  }

  if find_off_grid(shapes) is some(place) { fail :shape_off_grid(place) }
  if not -max_coordinate <= distance <= max_coordinate { fail :distance_too_large }
  if tolerance < 1 { fail :tolerance_too_small }

  before = regions.union(regions_of(shapes))
  if distance == 0 { return Offset { pieces: pieces_of(before), vanished: [] } }

  pen = Pen(distance.abs(), tolerance)
  after = if distance > 0 { offsets.grown(before, pen) } else { offsets.shrunk(before, pen) }
  vanished = if distance > 0 {
    marks.vanished(regions.reversed(before), regions.reversed(after), pen)
  } else {
    marks.vanished(before, after, pen)
  }

  Offset { pieces: pieces_of(after), vanished: pieces_of(vanished) }
}

spec fn are_on_grid(shapes: [Shape]) -> Bool {
  every shape in shapes {
    every outline in shape.outlines {
      every point in outline {
        -max_coordinate <= point.x <= max_coordinate
          and -max_coordinate <= point.y <= max_coordinate
      }
    }
  }
}

// Whether there's a point at that place, and it's off the grid.
spec fn is_stray(shapes: [Shape], place: Place) -> Bool {
  shape = shapes.get(place.shape) else return false
  outline = shape.outlines.get(place.outline) else return false
  point = outline.get(place.point) else return false
  point.x.abs() > max_coordinate or point.y.abs() > max_coordinate
}

fn find_off_grid(shapes: [Shape]) -> Place? {
  claim (result is none) == are_on_grid(shapes)
  claim if result is some(place) { is_stray(shapes, place) }

  for shape, each_shape in shapes {
    for outline, points in each_shape.outlines {
      if points.find_where(is_off_grid) is some(point) { return Place { shape, outline, point } }
    }
  }

  none
}

fn is_off_grid(point: Point) -> Bool {
  min(point.x, point.y) < -max_coordinate or max(point.x, point.y) > max_coordinate
}

// Returns each shape's region. They're all rounded together, and only once.
fn regions_of(shapes: [Shape]) -> List<List<Edge>> {
  var layers = snap.snapped(shapes.map(edges_of))
  for index, shape in shapes {
    layers[index] = match shape.fill {
      :even_odd => regions.region(layers[index], :odd)
      :nonzero => regions.region(layers[index], :nonzero)
    }
  }

  layers
}

fn edges_of(shape: Shape) -> List<Edge> {
  shape.outlines.flat_map(outline => grid.edges_around(outline.map(point => grid.Point {
    x: point.x,
    y: point.y,
  })))
}

fn pieces_of(region: [Edge]) -> List<Piece> {
  rings.pieces(region).map(piece => Piece {
    outer: outline_of(piece.outer),
    holes: piece.holes.map(hole => outline_of(hole)),
  })
}

fn outline_of(corners: [grid.Point]) -> List<Point> {
  corners.map(corner => Point { x: corner.x, y: corner.y })
}
