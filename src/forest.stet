// Trees of sides, which tell how close two groups of sides could be without looking at each one.

import ./boxes { Bounds }
import ./grid { Edge, Point }
import ./lines { Direction }
import ./measures { distance_to_edge }

// The side that leaves one of a ring's corners.
pub data RingSide { edge: Edge, ring: Size, corner: Size }

fn RingSide.bounds(self) -> Bounds { Bounds.spanning(@edge.start, @edge.end) }

// Some sides are inside the bounds, and also within `radius` of the spine. A box alone would fit
// badly round a long slanting side or a stretch of a curve.
pub type Cover { bounds: Bounds, spine: Edge, radius: F64 }

fn Cover.joined(self, other: Cover) -> Cover {
  var spine = if span(@spine) >= span(other.spine) { @spine } else { other.spine }
  for from in [@spine.start, @spine.end] {
    for to in [other.spine.start, other.spine.end] {
      if measures.distance(from, to) > span(spine) { spine = Edge.from_step(from, to) }
    }
  }

  radius = max(@radius_around(spine), other.radius_around(spine))
  Cover { bounds: @bounds.joined(other.bounds), spine, radius }
}

fn span(edge: Edge) -> F64 { measures.distance(edge.start, edge.end) }

fn Cover.radius_around(self, spine: Edge) -> F64 {
  max(distance_to_edge(spine, @spine.start), distance_to_edge(spine, @spine.end)) + @radius
}

pub fn Cover.extent(self) -> Int { @bounds.width() + @bounds.height() }

// This is far more than floats can be out by, at the largest coordinates.
const float_margin = 0.01

// Returns a length that no line between the two is shorter than, or none if there's no line in
// that direction.
pub fn Cover.least_gap(self, other: Cover, direction: Direction) -> F64? {
  (a, b) = (@bounds, other.bounds)
  run = max(max(a.low.x - b.high.x, b.low.x - a.high.x), 0)
  rise = max(max(a.low.y - b.high.y, b.low.y - a.high.y), 0)
  if (direction is :upright and run > 0) or (direction is :level and rise > 0) { return none }

  between_spines = distance_between(@spine, other.spine)
  max(measures.length(run, rise), between_spines - @radius - other.radius - float_margin)
}

fn distance_between(a: Edge, b: Edge) -> F64 {
  if a.crosses(b) { return 0.0 }
  to_a = min(distance_to_edge(a, b.start), distance_to_edge(a, b.end))
  min(to_a, min(distance_to_edge(b, a.start), distance_to_edge(b, a.end)))
}

pub type Content = leaf(RingSide) | fork(Size, Size)

// The cover is round the sides that haven't been removed, and is none once they all have.
pub data Node { content: Content, cover: Cover? }

// A tree is known by its root. A fork comes after all of its first half, and then its second.
pub type Forest { pub readonly nodes: List<Node> }

pub fn Forest.new() -> Forest { Forest { nodes: [] } }

// Adds a tree of the sides, and returns its root.
pub fn Forest.plant(edit self, edit sides: [RingSide]) -> Size {
  require not sides.is_empty()
  decreases sides.size

  if sides is [side] {
    cover = Cover { bounds: side.bounds(), spine: side.edge, radius: 0.0 }
    @nodes.push(Node { content: :leaf(side), cover })
  } else {
    half = boxes.halve(edit sides, side => side.bounds())
    first = @plant(edit sides[..half])
    second = @plant(edit sides[half..])
    @nodes.push(Node { content: :fork(first, second), cover: @cover_of_both(first, second) })
  }

  @nodes.size - 1
}

// Removes some of a tree's leaves, which have to be in order.
pub fn Forest.remove(edit self, root: Size, leaves: [Size]) {
  if leaves.is_empty() { return }

  match @nodes[root].content {
    :leaf(_) => @nodes[root].cover = none
    :fork(first, second) => {
      count = leaves.partition_point(leaf => leaf <= first)

      // allow(may-not-terminate): each half has half of the leaves, so a tree is never deep.
      @remove(first, leaves[..count])
      @remove(second, leaves[count..])
      @nodes[root].cover = @cover_of_both(first, second)
    }
  }
}

fn Forest.cover_of_both(self, first: Size, second: Size) -> Cover? {
  a = @nodes[first].cover else return @nodes[second].cover
  b = @nodes[second].cover else return a
  a.joined(b)
}
