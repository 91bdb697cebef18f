// Finds where edges cross, by a Bentley-Ottmann sweep.
//
// The sweep only stops at whole values of x. On arriving there, it swaps neighbors that have
// crossed on the way, in any order, as a bubble sort would. So it never has to compare two
// crossings with each other, which would take more bits than an i128 has.

import ./grid { Edge, Point }
import ./sweep_line { SweepLine }

// Returns the grid point nearest to each crossing, in no order and perhaps repeatedly. The edges
// have to be in sweep order.
pub fn rounded_crossings(edges: [Edge]) -> List<Point> {
  var sweep = Sweep { edges, line: SweepLine(edges.size) }
  for index, edge in edges {
    sweep.advance_to(edge.start)
    if edge.start.x == edge.end.x { sweep.cross_vertical(edge) } else { sweep.insert(index) }
  }

  sweep.advance_to(Point { x: grid.limit, y: grid.limit })
  take sweep.found
}

type Ending { point: Point, edge: Size }

// Two neighbors that will have crossed by the time that the sweep reaches `column`.
type Swap { column: Int, lower: Size, upper: Size, crossing: Point }

type Sweep {
  edges: [Edge],
  line: SweepLine,
  endings: Heap<Ending> = Heap(),
  swaps: Heap<Swap> = Heap(),
  found: List<Point> = [],
}

fn ends_sooner(a: Ending, b: Ending) -> Bool { a.point.is_before(b.point) }
fn swaps_sooner(a: Swap, b: Swap) -> Bool { a.column < b.column }

// Removes the edges that end at or before the point, and puts the rest in their order there.
fn Sweep.advance_to(edit self, point: Point) {
  while @endings.peek() is some(next) and not point.is_before(next.point) {
    (column, edge) = (next.point.x, next.edge)
    @endings.pop(ends_sooner)
    @swap_up_to(column)

    below = @line.below(edge)
    @line.remove(edge)
    @watch_above(below)
  }

  @swap_up_to(point.x)
}

fn Sweep.swap_up_to(edit self, column: Int) {
  while @swaps.peek() is some(next) and next.column <= column {
    (lower, upper, crossing) = (next.lower, next.upper, next.crossing)
    @swaps.pop(swaps_sooner)

    // If they've been parted since, they'll be watched again when they next meet.
    if @line.above(lower) != upper { continue }

    @found.push(crossing)
    @line.remove(lower)
    @line.insert_above(upper, lower)
    @watch_above(@line.below(upper))
    @watch_above(lower)
  }
}

fn Sweep.insert(edit self, index: Size) {
  edge = @edges[index]
  below = @line.highest_where(other => {
    side = @edges[other].side(edge.start)
    side > 0 or (side == 0 and @edges[other].turn_to(edge) >= 0)
  })

  @line.insert_above(below, index)
  @endings.push(Ending { point: edge.end, edge: index }, ends_sooner)
  @watch_above(below)
  @watch_above(index)
}

// A vertical edge never joins the line. It crosses whatever lies between its ends.
fn Sweep.cross_vertical(edit self, edge: Edge) {
  var at = @line.above(@line.highest_where(other => @edges[other].side(edge.start) >= 0))
  while at is some(other) and @edges[other].side(edge.end) > 0 {
    if edge.crossing(@edges[other]) is some(part) { @found.push(edge.rounded_at(part)) }
    at = @line.above(other)
  }
}

// Plans a swap, if this edge has yet to cross its neighbor above.
fn Sweep.watch_above(edit self, below: Size?) {
  lower = below else return
  upper = @line.above(lower) else return
  edge = @edges[lower]
  if edge.turn_to(@edges[upper]) >= 0 { return }

  at = edge.crossing(@edges[upper]) else return
  planned = Swap { column: edge.column_after(at), lower, upper, crossing: edge.rounded_at(at) }
  @swaps.push(planned, swaps_sooner)
}
