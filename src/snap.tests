import ./drawings

fn step(
  x1: grid.Coordinate,
  y1: grid.Coordinate,
  x2: grid.Coordinate,
  y2: grid.Coordinate,
) -> Edge {
  Edge.from_step(Point { x: x1, y: y1 }, Point { x: x2, y: y2 })
}

test "an edge enters just the pixels that its points round to" {
  for run in 0..=4 {
    for rise in -4..=4 {
      if run == 0 and rise <= 0 { continue }

      // These stops include each place where the edge changes pixel, and one between each two.
      var visited = Set<Point>()
      for part in 0..=48 {
        x = (run * part + 24).floor_div(48)
        visited.add(Point { x, y: (rise * part + 24).floor_div(48) })
      }

      for x in -1..=5 {
        for y in -5..=5 {
          pixel = Point { x, y }
          expect enters(step(0, 0, run, rise), Bounds.at(pixel)) == visited.has(pixel)
        }
      }
    }
  }
}

test "edges that run both ways cancel, and others add up" {
  var edges: List<Edge> = [step(5, 5, 6, 6), step(0, 0, 3, 1), step(6, 6, 5, 5), step(0, 0, 3, 1)]
  merge(edit edges)
  expect edges == [Edge { ..step(0, 0, 3, 1), weight: 2 }]
}

test "an edge bends to a corner that it passes within half a unit of" {
  layers = snapped([[step(0, 0, 10, 1)], [step(4, 0, 4, -5)]])
  expect layers[0] == [step(0, 0, 4, 0), step(4, 0, 10, 1)]
}

test "snapped edges meet only at their ends, and still form closed loops" (seed: u64) {
  layers = snapped(drawings.awkward_outlines(seed).map(outline => grid.edges_around(outline)))
  for layer in layers {
    var balance = Map<Point, Int>()
    for edge in layer {
      balance.get_or_insert(edge.start, 0) += edge.weight
      balance.get_or_insert(edge.end, 0) -= edge.weight
    }

    expect balance.all((_, surplus) => surplus == 0)
  }

  edges = layers.flat_map(layer => layer)
  for at, edge in edges {
    expect edges[..at].all(other => edge.has_same_ends(other) or not drawings.collide(edge, other))
  }
}

test "an edge is bent through each hot pixel that it enters, in order, and no other" (seed: u64) {
  var edges = drawings.awkward_edges(seed)
  merge(edit edges)

  var hot = Set<Point>()
  for edge in edges {
    hot.extend([edge.start, edge.end])
    hot.extend(edges.filter_map(other => edge.rounded_at(try edge.crossing(other))))
  }

  pixels = hot_pixels([edges])
  for edge in edges {
    (run, rise) = (edge.end.x - edge.start.x, edge.end.y - edge.start.y)
    stops = hot.keys()
      .filter(pixel => enters(edge, Bounds.at(pixel)))
      .sorted_by(pixel => grid.along(edge.start, pixel, run, rise))

    expect stops.first() == edge.start and stops.last() == edge.end
    steps = List.filled_by(stops.size - 1, at => Edge.from_step(stops[at], stops[at + 1]))
    expect Set.of(bent([Edge { ..edge, weight: 1 }], pixels)) == Set.of(steps)
  }
}

test "spans that make up an edge are bent just as it is, and collide with nothing" (seed: u64) {
  edges = drawings.awkward_edges(seed)
  for edge in edges {
    middle = edge.nearest_to(edges[0].end)
    first = Span { edge, from: edge.start, to: middle }
    second = Span { edge, from: middle, to: edge.end }
    layers = snapped([[edge], edges], [[first, second], [first]])
    expect layers[2] == layers[0]

    // The first span stops at the middle.
    ends =
      layers[3].flat_map(fragment => List.filled_by(2, at => [fragment.start, fragment.end][at]))
    expect (ends.map(end => progress(edge, end)).max() else 0) == progress(edge, middle)

    // An edge that's in no layer still bends those that it crosses.
    apart = snapped([edges.filter(other => not other.has_same_ends(edge))], [[second]])
    for fragment in apart[1] {
      expect apart[0].all(
        other => fragment.has_same_ends(other) or not drawings.collide(fragment, other)
      )
    }
  }
}
