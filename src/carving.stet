// Cuts one region out of another, and rounds only inward.
//
// A bridge is carved out of a hole's empty space. Snap rounding won't do for that, since it moves
// an edge either way. It could pinch off the sharp tip that the bridge holds, or break through a
// thin wall. Here the space only ever shrinks, so no material is lost and nothing outside the hole
// changes. This is the inner rounding of Devillers and Guigue.

import ./boxes { Bounds }
import ./grid { Edge, Point }
import ./regions
import ./rings
import ./snap
import ./spots { Spot }
import ./sweep_line { SweepLine }

// Returns a region that's wholly in `space` and outside `cutter`, and lacks only slivers of that.
pub fn carved(space: [Edge], cutter: [Edge]) -> List<Edge> {
  var points = space.map(rings.tail) + cutter.map(rings.tail)
  corners = boxes.point_tree(grid.distinct(points))
  var outlines = exact_difference(split_at(space, corners), split_at(cutter, corners))
  for crossing in outlines.crossings {
    (before, after) = crossing.neighbors()
    points.append(spots.stays(outlines.spot_of(before), crossing.spot, outlines.spot_of(after)))
  }

  pegs = boxes.point_tree(grid.distinct(points))
  for index in 0..outlines.crossings.size { outlines.round(index, pegs) }

  // A shortcut may touch another edge, run back along one, or pass where another ring touches.
  touches = outlines.edges.map(rings.tail) + space.map(rings.tail)
  split_at(outlines.edges, boxes.point_tree(grid.distinct(touches)))
}

// Splits each edge at the points that are exactly on it, and merges the fragments.
fn split_at(edges: [Edge], points: boxes.Tree<Point>) -> List<Edge> {
  var fragments = List<Edge>(), stops = List<Point>()
  for edge in edges {
    snap.bend(
      edge,
      bounds => snap.enters(edge, bounds)
        and (bounds.low != bounds.high or edge.side(bounds.low) == 0),
      points,
      edit stops,
      edit fragments,
    )
  }

  snap.merge(edit fragments)
  fragments
}

// A corner of an exact outline is a grid point, or the position of a crossing.
type Corner = point(Point) | crossing(Size)

// Where a wall of the space meets a cut, which is an edge of the cutter. It's always an outside
// corner of what's left. The outline comes in along one of them, and leaves along the other.
type Crossing { spot: Spot, before: Corner? = none, after: Corner? = none }

fn Crossing.neighbors(self) -> (Corner, Corner) {
  before = @before else panic("an outline comes into each crossing")
  (before, @after else panic("an outline leaves each crossing"))
}

// `edges` has just the steps between two grid points.
type Outlines { edges: List<Edge> = [], crossings: List<Crossing> = [] }

// A crossing's position, and the other edge there.
type Stop { crossing: Size, other: Edge }

// No corner of either region may be partway along an edge of the other.
fn exact_difference(walls: [Edge], cutter: [Edge]) -> Outlines {
  // Like a wall, each cut then has what's kept on its left.
  cuts = regions.reversed(cutter)
  tree = boxes.Tree<Size>.new(
    List.filled_by(cuts.size, cut => cut),
    cut => Bounds.spanning(cuts[cut].start, cuts[cut].end),
  )

  var outlines = Outlines {}, cut_stops = List.filled(cuts.size, List<Stop>())
  for index, floor in floors(walls, cuts) {
    wall = walls[index]
    var stops = List<Stop>()
    tree.each_near(
      bounds => snap.enters(wall, bounds),
      cut => if wall.crossing(cuts[cut]) is some(at) {
        crossing = outlines.crossings.size
        outlines.crossings.push(Crossing { spot: Spot.along(wall, at) })
        stops.push(Stop { crossing, other: cuts[cut] })
        cut_stops[cut].push(Stop { crossing, other: wall })
      },
    )

    // Where a wall and a cut are the same edge, the wall stands for both.
    starts_kept = if floor is some(cut) {
      if cut.has_same_ends(wall) { cut.weight == wall.weight } else { cut.weight > 0 }
    } else {
      true
    }

    outlines.add_kept(wall, stops, starts_kept)
  }

  for index, floor in floors(cuts, walls) {
    starts_kept = floor is some(wall) and wall.weight > 0 and not wall.has_same_ends(cuts[index])
    outlines.add_kept(cuts[index], cut_stops[index], starts_kept)
  }

  outlines
}

// For each edge, returns the region's edge that's the same or directly below it where it starts.
fn floors(edges: [Edge], region: [Edge]) -> List<Edge?> {
  var line = SweepLine(region.size), endings = Heap<Size>(), found = List<Edge?>(), next = 0
  while found.size < edges.size {
    is_query = next == region.size or edges[found.size].is_before(region[next])
    start = if is_query { edges[found.size].start } else { region[next].start }
    while endings.peek() is some(ended) and not start.is_before(region[ended].end) {
      line.remove(ended)
      endings.pop((a, b) => region[a].end.is_before(region[b].end))
    }

    below = line.highest_where(other => region[other].side(start) >= 0)
    if is_query {
      found.push(below.map(floor => region[floor]))
    } else {
      line.insert_above(below, next)
      endings.push(next, (a, b) => region[a].end.is_before(region[b].end))
      next += 1
    }
  }

  found
}

// Adds every other stretch of an edge, from one crossing to the next.
fn Outlines.add_kept(edit self, edge: Edge, take stops: List<Stop>, starts_kept: Bool) {
  stops.sort_with((a, b) => {
    side = spots.turn(Spot.at(b.other.start), Spot.at(b.other.end), @crossings[a.crossing].spot)
    side == b.other.side(edge.start).sign()
  })

  var from = Corner.point(edge.start), is_kept = starts_kept
  for at in 0..=stops.size {
    to = if at < stops.size { Corner.crossing(stops[at].crossing) } else { Corner.point(edge.end) }
    if is_kept {
      if edge.weight > 0 { @join(from, to) } else { @join(to, from) }
    }

    (from, is_kept) = (to, not is_kept)
  }
}

fn Outlines.join(edit self, from: Corner, to: Corner) {
  if from is :crossing(index) { @crossings[index].after = to }
  if to is :crossing(index) { @crossings[index].before = from }
  if from is :point(a) and to is :point(b) and a != b { @edges.push(Edge.from_step(a, b)) }
}

// Takes a crossing out of its outline, and joins its neighbors by a shortcut. Anything that pokes
// into the corner that's cut off ends in an inside corner, and each of those is a peg.
fn Outlines.round(edit self, index: Size, pegs: boxes.Tree<Point>) {
  crossing = @crossings[index]
  (before, after) = crossing.neighbors()
  var from = before
  for point in spots.shortcut(@spot_of(before), crossing.spot, @spot_of(after), pegs) {
    @join(from, :point(point))
    from = :point(point)
  }

  @join(from, after)
}

fn Outlines.spot_of(self, corner: Corner) -> Spot {
  match corner {
    :point(point) => Spot.at(point)
    :crossing(index) => @crossings[index].spot
  }
}
