import sim
import tasks
import ./drawings

fn box(low: grid.Coordinate, high: grid.Coordinate) -> List<Edge> {
  corners = [(low, low), (high, low), (high, high), (low, high)]
  grid.edges_around(corners.map(((x, y)) => Point { x, y }))
}

fn merged(take edges: List<Edge>) -> List<Edge> {
  snap.merge(edit edges)
  edges
}

test "each rule reads a square inside a square in its own way" {
  nested = merged(box(0, 9) + box(3, 6))
  expect region(nested, :odd) == merged(box(0, 9) + reversed(box(3, 6)))
  expect region(nested, :nonzero) == merged(box(0, 9))
  expect region(nested, :positive) == merged(box(0, 9))
  expect region(reversed(nested), :nonzero) == merged(box(0, 9))
  expect region(reversed(nested), :positive).is_empty()
}

test "a union keeps an edge that's drawn twice, and drops one that's inside" {
  expect union([merged(box(0, 9)), merged(box(0, 9)), merged(box(3, 6))]) == merged(box(0, 9))
}

test "a region is its own region, under any rule" (seed: u64, first: Rule, second: Rule) {
  once = region(snap.snapped([drawings.awkward_edges(seed)])[0], first)
  expect region(once, second) == once
}

test "the check on neighbors rejects just the pairs that collide" (seed: u64) {
  edges = drawings.awkward_edges(seed)
  for at, edge in edges {
    for earlier in edges[..at] {
      if not edge.start.is_before(earlier.end) { continue }  // The sweep never cuts both.
      is_accepted = stays_below(edge, earlier) or stays_below(earlier, edge)
      expect is_accepted == not drawings.collide(edge, earlier)
    }
  }
}

test "the sweep panics just when some two edges collide" (seed: u64) {
  edges = drawings.awkward_edges(seed)
  sim.allow_panics(edges.size)

  // The edges are added one at a time, so that only the last one can be at fault.
  var clear = List<Edge>()
  for edge in edges {
    tried = clear + [edge]
    is_accepted = tasks.isolated(() => edges_below(tried).size > 0) catch _ { false }
    expect is_accepted == not clear.any(other => drawings.collide(edge, other))
    if is_accepted { clear.push(edge) }
  }
}

test "what the proof of `region` takes for granted is so" (seed: u64, rule: Rule) {
  layers = snap.snapped(drawings.awkward_outlines(seed).map(outline => grid.edges_around(outline)))
  found = layers.map(layer => region(layer, rule))

  // These are what a shape's fill, a union and a difference pass to it.
  (all, rest) = (found.flat_map(each => each), union(found[1..]))
  for edges in layers + [merged(all), merged(found[0] + reversed(rest))] {
    below = edges_below(edges)
    claim are_merged(edges) and are_closed(edges) and is_swept(edges, below)
  }
}
