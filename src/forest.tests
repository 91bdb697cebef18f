import random
import ./drawings

fn planted(edit forest: Forest, edges: [Edge]) -> Size {
  var sides = edges.map(edge => RingSide { edge, ring: 0, corner: 0 })
  forest.plant(edit sides)
}

fn cover_of(edges: [Edge]) -> Cover {
  var forest = Forest()
  root = planted(edit forest, edges)
  forest.nodes[root].cover else panic("nothing was removed")
}

test "no line between two groups of sides is shorter than their least gap" (seed: u64) {
  var rng = random.new(seed)
  (first, direction) = (drawings.awkward_edges(seed), each(Direction.all))
  if first.is_empty() { return }

  // The second group is the first, moved clear of it.
  size = cover_of(first).extent()
  (far, near) = (size + 1 + rng.below(size), rng.below(size))
  (run, rise) = if rng.below(2) == 0 { (far, near) } else { (near, far) }
  second = first.map(
    edge => Edge.from_step(
      Point { x: edge.start.x + run, y: edge.start.y + rise },
      Point { x: edge.end.x + run, y: edge.end.y + rise },
    )
  )

  least = cover_of(first).least_gap(cover_of(second), direction)
  for from in first {
    for line in second.filter_map(to => lines.shortest(from, to, direction)) {
      expect least is some(gap) and gap <= line.length + 0.001
    }
  }
}

test "slanting sides are seen to be apart, though their boxes overlap" {
  slants = List.filled_by(4, at => {
    Edge.from_step(Point { x: 100 * at, y: 0 }, Point { x: 100 * at + 9000, y: 9000 })
  })

  gap = cover_of(slants[..2]).least_gap(cover_of(slants[3..]), :any)
  expect gap is some(least) and least > 70.0
}

test "a cover shrinks as sides are removed" {
  var forest = Forest()
  edges = [0, 500].map(x => Edge.from_step(Point { x, y: 0 }, Point { x, y: 10 }))
  root = planted(edit forest, edges)
  expect forest.nodes[root].cover?.extent() == 510
  forest.remove(root, [0])
  expect forest.nodes[root].cover?.extent() == 10
  forest.remove(root, [1])
  expect forest.nodes[root].cover is none
}
