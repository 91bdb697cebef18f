// What the run-time check on neighbors means.

part of regions

// A place on an edge, `part / whole` of the way along it. It may be an end.
pub spec data Place { edge: Edge, part: Int, whole: Int }

spec fn Place.is_on_edge(self) -> Bool { 0 <= @part <= @whole and @whole > 0 }
spec fn Place.is_end(self) -> Bool { @part == 0 or @part == @whole }

// Its coordinates, multiplied by `whole`.
spec fn Place.x(self) -> Int { @edge.start.x * (@whole - @part) + @edge.end.x * @part }
spec fn Place.y(self) -> Int { @edge.start.y * (@whole - @part) + @edge.end.y * @part }

// Two edges that pass the check have no place in common but an end of both. So they don't cross or
// overlap, and neither ends partway along the other. Any two fractions have a common `whole`.
pub proof fn neighbors_only_share_an_end(lower: Place, upper: Place) {
  require stays_below(lower.edge, upper.edge)
  require lower.is_on_edge(), upper.is_on_edge(), lower.whole == upper.whole
  require lower.x() == upper.x(), lower.y() == upper.y()
  claim lower.is_end() and upper.is_end()

  ends_are_either_side(lower, upper)
  ends_are_either_side(upper, lower)

  // Each difference is the cross product of the two edges. So if the check found one end of each on
  // the right side, their other ends can't both be across.
  (a, b) = (lower.edge, upper.edge)
  prove a.side(b.end) - a.side(b.start) == b.side(a.start) - b.side(a.end)
}

// An edge that meets a line doesn't have both ends on one side of it. And if just one end is on the
// line, that's where they meet.
proof fn ends_are_either_side(on_line: Place, place: Place) {
  require place.is_on_edge(), on_line.whole == place.whole
  require on_line.x() == place.x(), on_line.y() == place.y()

  spec line = on_line.edge
  spec start = line.side(place.edge.start)
  spec end = line.side(place.edge.end)
  claim not (start > 0 and end > 0) and not (start < 0 and end < 0)
  claim if (start == 0) != (end == 0) { place.is_end() }

  weighted_sum_is_zero(start, end, place.part, place.whole)
}

proof fn weighted_sum_is_zero(start: Int, end: Int, part: Int, whole: Int) {
  require 0 <= part <= whole, whole > 0, start * (whole - part) + end * part == 0
  claim not (start > 0 and end > 0) and not (start < 0 and end < 0)
  claim if (start == 0) != (end == 0) { part == 0 or part == whole }
}
