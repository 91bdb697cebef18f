// Tells material from empty space, among edges that meet only at their ends.
//
// A region is a list of such edges in sweep order, each with material on just one side. Its weight
// is 1 if the material is above it, and -1 if it's below.

part proofs/collisions, proofs/winding

import ./grid { Edge, Point }
import ./snap { are_merged, net_weight }
import ./sweep_line { SweepLine }

pub spec fn is_region(edges: [Edge]) -> Bool {
  are_merged(edges) and every edge in edges { edge.weight == 1 or edge.weight == -1 }
}

// Which places are material, by the number of times that outlines wind counterclockwise round them.
pub type Rule = odd | nonzero | positive

fn Rule.is_material(self, winding: Int) -> Bool {
  match self {
    :odd => winding % 2 != 0
    :nonzero => winding != 0
    :positive => winding > 0
  }
}

// Returns the region that the rule picks out. The edges have to be snapped and merged.
pub fn region(edges: [Edge], rule: Rule) -> List<Edge> {
  claim if are_merged(edges) { is_region(result) }

  // It makes up no edge, and keeps none that has canceled out.
  claim if are_merged(edges) {
    every edge in result { net_weight(edges, edge) != 0 }
  }

  // An edge is kept just where material meets empty space, and says which side the material is on.
  // That rests on the outlines being closed and on the sweep, which are only tested.
  spec is_sound = are_merged(edges) and are_closed(edges) and is_swept(edges, edges_below(edges))
  claim if is_sound {
    every edge in edges { net_weight(result, edge) == material_step(edges, edge, rule) }
  }

  var boundary = List<Edge>(), winding_above = List<Int>()
  below = edges_below(edges)
  for index, lower in below {
    invariant winding_above.size == index
    invariant if is_sound {
      every at in 0..index {
        winding_above[at] == winding_under(edges, edges[at]) + edges[at].weight
      }
    }

    invariant if is_sound {
      every at in 0..edges.size {
        net_weight(boundary, edges[at])
          == if at < index { material_step(edges, edges[at], rule) } else { 0 }
      }
    }

    invariant if are_merged(edges) { is_region(boundary) }
    invariant every kept in boundary {
      any at in 0..index { edges[at].has_same_ends(kept) and edges[at].weight != 0 }
    }

    edge = edges[index]
    winding = if lower is some(other) { winding_above[other] } else { 0 }
    prove if is_sound { winding == winding_under(edges, edge) } by {
      winding_is_inherited(edges, below, index)
    }

    winding_above.push(winding + edge.weight)

    weight = Int(rule.is_material(winding + edge.weight)) - Int(rule.is_material(winding))
    if weight != 0 { boundary.push(Edge { ..edge, weight }) }
  }

  proof snap.each_is_alone(edges)
  boundary
}

// Returns the edges that no outline winds round on either side. The edges have to be snapped.
pub fn stranded(edges: [Edge]) -> List<Edge> {
  var found = List<Edge>(), winding_above = List<Int>()
  if edges.all(edge => edge.weight != 0) { return found }

  for index, lower in edges_below(edges) {
    winding = if lower is some(other) { winding_above[other] } else { 0 }
    winding_above.push(winding + edges[index].weight)
    if winding == 0 and edges[index].weight == 0 { found.push(edges[index]) }
  }

  found
}

// Returns what's in any of several regions that were snapped together.
pub fn union(regions: [List<Edge>]) -> List<Edge> {
  // No seam is left. Where one region has material above an edge and another has it below, their
  // weights add up to nothing, and the result has no edge there.
  claim if every each in regions { is_region(each) } {
    is_region(result) and every edge in result { regions.sum(each => net_weight(each, edge)) != 0 }
  }

  if regions is [only] { return only }

  var edges = List<Edge>()
  for at, each_region in regions {
    invariant every line: Edge {
      net_weight(edges, line) == regions[..at].sum(each => net_weight(each, line))
    }

    edges.extend(each_region)
  }

  snap.merge(edit edges)
  region(edges, :positive)
}

// Returns what's left of a region once another, which was snapped with it, is cut away.
pub fn difference(kept: [Edge], removed: [Edge]) -> List<Edge> {
  // A cutter that's flush with an edge leaves no line there.
  claim is_region(result)
  claim every edge in result { net_weight(kept, edge) != net_weight(removed, edge) }

  var edges = reversed(removed)
  edges.extend(kept)
  snap.merge(edit edges)
  region(edges, :positive)
}

// Returns the edges with the material on their other sides.
pub fn reversed(edges: [Edge]) -> List<Edge> {
  claim every line: Edge { net_weight(result, line) == -net_weight(edges, line) }

  edges.map(edge => Edge { ..edge, weight: -edge.weight })
}

type Ending { point: Point, edge: Size }

fn ends_sooner(a: Ending, b: Ending) -> Bool { a.point.is_before(b.point) }

// For each edge, returns the one that's directly below it where it starts, which is always earlier
// in the list. The edges have to be in sweep order.
//
// It panics if two edges meet anywhere but at an end of both. Any such pair are neighbors on the
// sweep line at some time, so it's enough to check those. Every result passes through here, so a
// mistake in rounding can't reach the laser as an outline that crosses itself.
pub fn edges_below(edges: [Edge]) -> List<Size?> {
  var line = SweepLine(edges.size), endings = Heap<Ending>(), found = List<Size?>()
  for index, edge in edges {
    while endings.peek() is some(next) and not edge.start.is_before(next.point) {
      ended = next.edge
      endings.pop(ends_sooner)
      remove(edit line, edges, ended)
    }

    below = line.highest_where(other => edges[other].side(edge.start) >= 0)
    line.insert_above(below, index)
    check_above(line, edges, below)
    check_above(line, edges, index)
    endings.push(Ending { point: edge.end, edge: index }, ends_sooner)
    found.push(below)
  }

  while endings.pop(ends_sooner) is some(next) { remove(edit line, edges, next.edge) }
  found
}

fn remove(edit line: SweepLine, edges: [Edge], index: Size) {
  below = line.below(index)
  line.remove(index)
  check_above(line, edges, below)
}

fn check_above(line: SweepLine, edges: [Edge], below: Size?) {
  lower = below else return
  upper = line.above(lower) else return
  if not stays_below(edges[lower], edges[upper]) { panic("two edges collide after rounding") }
}

// Whether `lower` is strictly below `upper` wherever the sweep cuts both, except at a shared end.
fn stays_below(lower: Edge, upper: Edge) -> Bool {
  claim if result { not lower.crosses(upper) }

  starts_below = if lower.start.is_before(upper.start) {
    lower.side(upper.start) > 0
  } else {
    lower.start == upper.start or upper.side(lower.start) < 0
  }

  ends_below = if upper.end.is_before(lower.end) {
    lower.side(upper.end) > 0
  } else {
    lower.end == upper.end or upper.side(lower.end) < 0
  }

  starts_below and ends_below and not lower.has_same_ends(upper)
}
