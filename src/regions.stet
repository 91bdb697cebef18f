// Tells material from empty space, among edges that meet only at their ends.
//
// A region is a list of such edges in sweep order, each with material on just one side. Its weight
// is 1 if the material is above it, and -1 if it's below.

part proofs/collisions

import ./grid { Edge, Point }
import ./snap
import ./sweep_line { SweepLine }

// Which places are material, by the number of times that outlines wind counterclockwise round them.
pub type Rule = odd | nonzero | positive

fn Rule.is_material(self, winding: Int) -> Bool {
  match self {
    :odd => winding % 2 != 0
    :nonzero => winding != 0
    :positive => winding > 0
  }
}

// Returns the region that the rule picks out. The edges have to be snapped and merged.
pub fn region(edges: [Edge], rule: Rule) -> List<Edge> {
  var boundary = List<Edge>(), winding_above = List<Int>()
  for index, lower in edges_below(edges) {
    edge = edges[index]
    winding = if lower is some(other) { winding_above[other] } else { 0 }
    winding_above.push(winding + edge.weight)

    weight = Int(rule.is_material(winding + edge.weight)) - Int(rule.is_material(winding))
    if weight != 0 { boundary.push(Edge { ..edge, weight }) }
  }

  boundary
}

// Returns what's in any of several regions that were snapped together.
pub fn union(regions: [List<Edge>]) -> List<Edge> {
  if regions is [only] { return only }

  var edges = List<Edge>()
  for each_region in regions { edges.extend(each_region) }
  snap.merge(edit edges)
  region(edges, :positive)
}

// Returns what's left of a region once another, which was snapped with it, is cut away.
pub fn difference(kept: [Edge], removed: [Edge]) -> List<Edge> {
  var edges = reversed(removed)
  edges.extend(kept)
  snap.merge(edit edges)
  region(edges, :positive)
}

// Returns the edges with the material on their other sides.
pub fn reversed(edges: [Edge]) -> List<Edge> {
  edges.map(edge => Edge { ..edge, weight: -edge.weight })
}

type Ending { point: Point, edge: Size }

fn ends_sooner(a: Ending, b: Ending) -> Bool { a.point.is_before(b.point) }

// For each edge, returns the one that's directly below it where it starts, which is always earlier
// in the list. The edges have to be in sweep order.
//
// It panics if two edges meet anywhere but at an end of both. Any such pair are neighbors on the
// sweep line at some time, so it's enough to check those. Every result passes through here, so a
// mistake in rounding can't reach the laser as an outline that crosses itself.
pub fn edges_below(edges: [Edge]) -> List<Size?> {
  var line = SweepLine(edges.size), endings = Heap<Ending>(), found = List<Size?>()
  for index, edge in edges {
    while endings.peek() is some(next) and not edge.start.is_before(next.point) {
      ended = next.edge
      endings.pop(ends_sooner)
      remove(edit line, edges, ended)
    }

    below = line.highest_where(other => edges[other].side(edge.start) >= 0)
    line.insert_above(below, index)
    check_above(line, edges, below)
    check_above(line, edges, index)
    endings.push(Ending { point: edge.end, edge: index }, ends_sooner)
    found.push(below)
  }

  while endings.pop(ends_sooner) is some(next) { remove(edit line, edges, next.edge) }
  found
}

fn remove(edit line: SweepLine, edges: [Edge], index: Size) {
  below = line.below(index)
  line.remove(index)
  check_above(line, edges, below)
}

fn check_above(line: SweepLine, edges: [Edge], below: Size?) {
  lower = below else return
  upper = line.above(lower) else return
  if not stays_below(edges[lower], edges[upper]) { panic("two edges collide after rounding") }
}

// Whether `lower` is strictly below `upper` wherever the sweep cuts both, except at a shared end.
fn stays_below(lower: Edge, upper: Edge) -> Bool {
  claim if result { not lower.crosses(upper) }

  starts_below = if lower.start.is_before(upper.start) {
    lower.side(upper.start) > 0
  } else {
    lower.start == upper.start or upper.side(lower.start) < 0
  }

  ends_below = if upper.end.is_before(lower.end) {
    lower.side(upper.end) > 0
  } else {
    lower.end == upper.end or upper.side(lower.end) < 0
  }

  starts_below and ends_below and not lower.has_same_ends(upper)
}
