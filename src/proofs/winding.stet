// What's material, by plain counting, and why `region` agrees with that.

part of regions

// Whether the sweep cuts the edge just after it has passed the point.
spec fn is_cut(edge: Edge, at: Point) -> Bool {
  not at.is_before(edge.start) and at.is_before(edge.end)
}

// Whether a ray that goes down from just under the start of `edge` crosses `other`.
spec fn is_under(other: Edge, edge: Edge) -> Bool {
  probe = if other.start == edge.start { edge.end } else { edge.start }
  is_cut(other, edge.start) and other.side(probe) > 0
}

// How many times the outlines wind round the place just under an edge, by what that ray crosses.
spec fn winding_under(edges: [Edge], edge: Edge) -> Int {
  edges.sum(other => if is_under(other, edge) { other.weight } else { 0 })
}

// 1 for material, and 0 for empty space.
spec fn material(winding: Int, rule: Rule) -> Int {
  match rule {
    :odd => winding.floor_mod(2)
    :nonzero => min(winding.abs(), 1)
    :positive => min(max(winding, 0), 1)
  }
}

// 1 if there's material only above the edge, -1 if only below, and 0 if both sides are alike.
spec fn material_step(edges: [Edge], edge: Edge, rule: Rule) -> Int {
  winding = winding_under(edges, edge)
  material(winding + edge.weight, rule) - material(winding, rule)
}

// How many more outlines leave the points than arrive at them.
spec fn outflow(edges: [Edge], points: [Point]) -> Int {
  edges.sum(
    edge => (if points.has(edge.start) { edge.weight } else { 0 })
      - (if points.has(edge.end) { edge.weight } else { 0 })
  )
}

spec fn are_closed(edges: [Edge]) -> Bool {
  every edge in edges {
    outflow(edges, [edge.start]) == 0 and outflow(edges, [edge.end]) == 0
  }
}

// Whether no two edges collide, and `below` gives the edge that's directly under each one's start.
spec fn is_swept(edges: [Edge], below: [Size?]) -> Bool {
  below.size == edges.size and every index, edge in edges {
    is_clear(edges, index) and match below[index] {
      some(floor) => floor < index and is_floor(edges, floor, edge)
      none => every other in edges { not is_under(other, edge) }
    }
  }
}

spec fn is_clear(edges: [Edge], index: Int) -> Bool {
  require 0 <= index < edges.size

  edge = edges[index]
  every at, other in edges {
    if at != index and (is_cut(other, edge.start) or is_cut(edge, other.start)) {
      stays_below(other, edge) or stays_below(edge, other)
    }
  }
}

// Whether the edges under `edge` are the one at `floor`, and those that the sweep has below that.
spec fn is_floor(edges: [Edge], floor: Int, edge: Edge) -> Bool {
  require 0 <= floor < edges.size

  every at, other in edges {
    is_under(other, edge)
      == (at == floor or (is_cut(other, edge.start) and stays_below(other, edges[floor])))
  }
}

// The winding number under an edge is the one that was found above its floor, though that was
// where the floor started. The outlines that have come in under the floor since then have all gone
// out again, because they're closed.
proof fn winding_is_inherited(edges: [Edge], below: [Size?], index: Int) {
  require are_closed(edges), is_swept(edges, below), 0 <= index < edges.size
  claim winding_under(edges, edges[index]) == match below[index] {
    some(floor) => winding_under(edges, edges[floor]) + edges[floor].weight
    none => 0
  }

  if below[index] is some(at) {
    (edge, floor) = (edges[index], edges[at])
    ends = edges.map(each => each.start) + edges.map(each => each.end)
    passed = ends.filter(point => is_passed(point, floor, edge.start))
    nothing_flows_out(edges, passed)
    prove every i, other in edges {
      passed.has(other.start) == is_passed(other.start, floor, edge.start)
    }

    prove every i, other in edges {
      passed.has(other.end) == is_passed(other.end, floor, edge.start)
    }

    prove every i, other in edges {
      if i != at {
        Int(is_under(other, edge)) - Int(is_under(other, floor))
          == Int(passed.has(other.start)) - Int(passed.has(other.end))
      }
    } by {
      passes_under(other, floor, edge.start)
    }

    sum_differs_at(
      edges,
      at,
      other => (if is_under(other, edge) { other.weight } else { 0 })
        - (if is_under(other, floor) { other.weight } else { 0 }),
      other => (if passed.has(other.start) { other.weight } else { 0 })
        - (if passed.has(other.end) { other.weight } else { 0 }),
    )
  }
}

// Whether the sweep passes the point below `floor`, on its way from that edge's start to `at`.
spec fn is_passed(point: Point, floor: Edge, at: Point) -> Bool {
  floor.start.is_before(point) and not at.is_before(point) and floor.side(point) < 0
}

// An edge comes in under the floor by starting there, and goes out by ending there.
proof fn passes_under(other: Edge, floor: Edge, at: Point) {
  require is_cut(floor, at)
  require not (is_cut(other, floor.start) or is_cut(floor, other.start))
    or stays_below(other, floor)
    or stays_below(floor, other)
  claim Int(is_cut(other, at) and stays_below(other, floor)) - Int(is_under(other, floor))
    == Int(is_passed(other.start, floor, at)) - Int(is_passed(other.end, floor, at))

  prove if other.start == floor.start { other.side(floor.end) == -floor.side(other.end) }
}

proof fn nothing_flows_out(edges: [Edge], points: [Point]) {
  require are_closed(edges)
  claim outflow(edges, points) == 0
  decreases points.size

  if points.last() is some(last) {
    rest = points[..points.size - 1]
    nothing_flows_out(edges, rest)
    if not rest.has(last) { outflows_add_up(edges, points, rest, last) }
  }
}

proof fn outflows_add_up(edges: [Edge], points: [Point], rest: [Point], last: Point) {
  require not rest.has(last),
    every point: Point { points.has(point) == (rest.has(point) or point == last) }
  claim outflow(edges, points) == outflow(edges, rest) + outflow(edges, [last])
  decreases edges.size

  if edges.last() is some(edge) { outflows_add_up(edges[..edges.size - 1], points, rest, last) }
}
