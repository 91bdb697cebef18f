// Lengths and distances as floats, and the way back from a float to the grid. What has to be exact
// is in grid.stet.

import ./grid { Edge, Point }

pub fn length(run: Int, rise: Int) -> F64 { (F64(run) * F64(run) + F64(rise) * F64(rise)).sqrt() }

pub fn distance(from: Point, to: Point) -> F64 { length(to.x - from.x, to.y - from.y) }

// Returns how far the point is from the nearest place on the edge.
pub fn distance_to_edge(edge: Edge, point: Point) -> F64 {
  (run, rise) = (edge.end.x - edge.start.x, edge.end.y - edge.start.y)
  if grid.along(edge.start, point, run, rise) <= 0 {
    distance(edge.start, point)
  } else if grid.along(edge.end, point, run, rise) >= 0 {
    distance(edge.end, point)
  } else {
    F64(edge.side(point).abs()) / length(run, rise)
  }
}

// Returns the nearest whole number.
pub fn nearest(number: F64) -> Int {
  number.round().to_int() else panic("the number fits in an Int")
}
