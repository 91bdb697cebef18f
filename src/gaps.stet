// Finds the edges that are within the slack of each other, and outlines the gaps between them.
//
// No edge is moved. A gap is covered by a filler, whose walls are spans of the two edges
// themselves. So they're rounded exactly as those edges are, and no sliver can open beside them.

import ./boxes { Bounds }
import ./grid { Edge, Point }
import ./measures { distance_to_edge }
import ./snap { Span }

// An edge as it was drawn, and the position of its shape, which is none if several shapes have it.
pub data DrawnSide { edge: Edge, shape: Size?, is_cutter: Bool }

// Puts sides in sweep order, and keeps one of each. Otherwise a floor of tiles would have every gap
// four times.
pub fn distinct(take sides: List<DrawnSide>) -> List<DrawnSide> {
  sides.sort_with((a, b) => a.edge.is_before(b.edge))

  var kept = List<DrawnSide>()
  for side in sides {
    if edit kept.last() is some(last)
        and last.edge.has_same_ends(side.edge)
        and last.is_cutter == side.is_cutter {
      last.shape = none
    } else {
      kept.push(side)
    }
  }

  kept
}

// The positions of two sides.
pub data SidePair { first: Size, second: Size } where first < second

type End { point: Point, side: Size }

// A point where sides end, and which stretch of a sorted list of ends is theirs.
type Corner { point: Point, from: Size, to: Size }

fn corners_of(ends: [End]) -> boxes.Tree<Corner> {
  var corners = List<Corner>(), from = 0
  for at, end in ends {
    if ends.get(at + 1)?.point == end.point { continue }
    corners.push(Corner { point: end.point, from, to: at + 1 })
    from = at + 1
  }

  boxes.Tree<Corner>.new(corners, corner => Bounds.at(corner.point))
}

// Returns the sides of different shapes where a corner of one is square to the other, and is near
// it but not on it. Two edges with a gap along them have such a corner where they part.
pub fn near_pairs(sides: [DrawnSide], slack: Size) -> List<SidePair> {
  var ends = List<End>()
  for index, side in sides {
    for point in [side.edge.start, side.edge.end] { ends.push(End { point, side: index }) }
  }

  ends.sort_with((a, b) => a.point.is_before(b.point))
  corners = corners_of(ends)

  var pairs = List<SidePair>(), found = List<Size>()
  for index, side in sides {
    edge = side.edge
    around = Bounds.spanning(edge.start, edge.end).grown(slack + 1)
    found.clear()
    corners.each_near(
      bounds => bounds.overlaps(around) and may_face(edge, bounds, slack),
      corner => if around.is_within(0, corner.point) and faces(edge, corner.point, slack) {
        for end in ends[corner.from..corner.to] {
          if side.may_share(sides[end.side]) { found.push(end.side) }
        }
      },
    )

    // If each side finds the other, the pair is left to the first.
    found.sort()
    found.dedup()
    for other in found {
      if index < other {
        pairs.push(SidePair { first: index, second: other })
      } else if not [edge.start, edge.end].any(end => faces(sides[other].edge, end, slack)) {
        pairs.push(SidePair { first: other, second: index })
      }
    }
  }

  pairs
}

fn DrawnSide.may_share(self, other: DrawnSide) -> Bool {
  (@shape is none or @shape != other.shape) and way(@edge, other.edge) != 0
}

// It's 1 if the edges run roughly the same way, -1 if they run opposite ways, and 0 if they're
// square.
fn way(first: Edge, second: Edge) -> Int {
  (run, rise) = (first.end.x - first.start.x, first.end.y - first.start.y)
  Int(grid.along(second.start, second.end, run, rise).sign())
}

fn faces(edge: Edge, point: Point, slack: Size) -> Bool {
  is_square_to(edge, Bounds.at(point))
    and edge.side(point) != 0
    and is_near(distance_to_edge(edge, point), slack)
}

fn may_face(edge: Edge, bounds: Bounds, slack: Size) -> Bool {
  snap.enters(edge, bounds.grown(slack + 1)) and is_square_to(edge, bounds)
}

// Whether some of the box is beside the edge, and not beyond either of its ends.
fn is_square_to(edge: Edge, bounds: Bounds) -> Bool {
  (run, rise) = (edge.end.x - edge.start.x, edge.end.y - edge.start.y)
  (low, high) = (bounds.low, bounds.high)
  earliest = Point { x: low.x, y: if rise > 0 { low.y } else { high.y } }
  latest = Point { x: high.x, y: if rise > 0 { high.y } else { low.y } }
  grid.along(edge.start, latest, run, rise) >= 0 and grid.along(edge.end, earliest, run, rise) <= 0
}

// A distance is taken to the nearest unit, so an error in a float can't matter at exactly the
// slack.
fn is_near(distance: F64, slack: Size) -> Bool { distance < F64(slack) + 0.5 }

// The way across a gap at one of its ends, from a corner of either edge to the nearest place on the
// other. `side` is 1 if the second edge is to the left of the first there, and -1 if it's to the
// right.
type Rung { on_first: Point, on_second: Point, length: F64, side: Int }

// Takes a corner of each edge, at the same end of both. The one that's nearer to the other edge is
// where they start or stop running side by side.
fn Rung.new(first: Edge, a: Point, second: Edge, b: Point) -> Rung {
  (from_a, from_b) = (distance_to_edge(second, a), distance_to_edge(first, b))
  if from_a <= from_b {
    side = -way(first, second) * Int(second.side(a).sign())
    Rung { on_first: a, on_second: second.nearest_to(a), length: from_a, side }
  } else {
    side = Int(first.side(b).sign())
    Rung { on_first: first.nearest_to(b), on_second: b, length: from_b, side }
  }
}

// Closed curves that wind counterclockwise round some gaps.
pub data Filler { rungs: List<Edge>, walls: List<Span>, slack: Size }

// From this point of a side onward, the curves run along it `weight` more times.
type Step { side: Size, point: Point, weight: Int }

// Returns a filler for the pairs that are within the slack all along. Where one gap continues
// another, their rungs cancel, so a seam along a fine curve costs no more than its two walls.
pub fn filler(sides: [DrawnSide], pairs: [SidePair], slack: Size) -> Filler {
  var rungs = List<Edge>(), steps = List<Step>()
  for pair in pairs {
    for (rung, weight) in rungs_between(sides[pair.first].edge, sides[pair.second].edge, slack) {
      steps.push(Step { side: pair.first, point: rung.on_first, weight })
      steps.push(Step { side: pair.second, point: rung.on_second, weight: -weight })
      if rung.on_first != rung.on_second {
        across = Edge.from_step(rung.on_second, rung.on_first)
        rungs.push(Edge { ..across, weight: across.weight * weight })
      }
    }
  }

  snap.merge(edit rungs)
  Filler { rungs, walls: walls(sides, steps), slack }
}

// Returns each rung, with the number of times that the curve crosses it to reach the first edge.
fn rungs_between(first: Edge, second: Edge, slack: Size) -> List<(Rung, Int)> {
  (from, to) = if way(first, second) > 0 {
    (second.start, second.end)
  } else {
    (second.end, second.start)
  }

  (near, far) = (Rung(first, first.start, second, from), Rung(first, first.end, second, to))
  if near.on_first == far.on_first and near.on_second == far.on_second { return [] }
  if not is_near(max(near.length, far.length), slack) { return [] }

  // Edges that cross have two gaps, which meet at a rung of no length.
  if first.crossing(second) is some(at) {
    point = first.rounded_at(at)
    middle = Rung { on_first: point, on_second: point, length: 0.0, side: 0 }
    return [(near, near.side), (middle, far.side - near.side), (far, -far.side)]
  }

  side = (near.side + far.side).sign()
  if side == 0 { [] } else { [(near, side), (far, -side)] }
}

fn walls(sides: [DrawnSide], take steps: List<Step>) -> List<Span> {
  steps.sort_by_int(step => step.side)

  var spans = List<Span>(), start = 0
  while start < steps.size {
    side = steps[start].side
    count = steps[start..].find_where(step => step.side != side) else (steps.size - start)
    add_walls(sides[side].edge, edit steps[start..start + count], edit spans)
    start += count
  }

  spans
}

// Adds a span for each stretch of the edge that the curves run along, and don't run back along.
fn add_walls(edge: Edge, edit steps: [Step], edit spans: List<Span>) {
  steps.sort_with((a, b) => snap.progress(edge, a.point) < snap.progress(edge, b.point))

  var from = edge.start, weight = 0, change = 0
  for at, step in steps {
    change += step.weight
    if change == 0 or steps.get(at + 1)?.point == step.point { continue }

    if weight != 0 {
      spans.push(Span { edge: Edge { ..edge, weight }, from, to: step.point })
    }

    (from, weight, change) = (step.point, weight + change, 0)
  }
}
