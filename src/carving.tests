import random
import ./drawings { outline, rectangle, region_of }
import ./measures
import ./rings

// Probes are on a finer grid, to catch an edge that moves the wrong way by part of a unit.
const zoom = 16

fn zoomed(region: [Edge]) -> List<Edge> {
  region.map(edge => Edge {
    start: Point { x: zoom * edge.start.x, y: zoom * edge.start.y },
    end: Point { x: zoom * edge.end.x, y: zoom * edge.end.y },
    weight: edge.weight,
  })
}

fn winding(region: [Edge], point: Point) -> Int {
  region.sum(edge => {
    if edge.start.x <= point.x < edge.end.x and edge.side(point) >= 0 { edge.weight } else { 0 }
  })
}

fn is_near(region: [Edge], point: Point, units: F64) -> Bool {
  region.any(edge => measures.distance_to_edge(edge, point) < units * F64(zoom))
}

fn expect_carved_well(seed: u64) {
  outlines = drawings.awkward_outlines(seed)
  half = (outlines.size + 1) / 2
  (space, cutter) = (region_of(outlines[..half]), region_of(outlines[half..]))
  left = carved(space, cutter)
  expect regions.region(left, :positive) == left
  for at, edge in left {
    expect not left[..at].any(other => drawings.collide(edge, other))
  }

  var rng = random.new(seed)
  (big_space, big_cutter, big_left) = (zoomed(space), zoomed(cutter), zoomed(left))
  edges = big_space + big_cutter + big_left
  for _ in 0..200 {
    edge = rng.choice(edges) else break
    (to, part) =
      (if rng.below(4) > 0 { edge.end } else { edges[rng.below(edges.size)].end }, rng.below(17))
    point = Point {
      x: edge.start.x + (to.x - edge.start.x) * part / 16 + rng.below(49) - 24,
      y: edge.start.y + (to.y - edge.start.y) * part / 16 + rng.below(49) - 24,
    }

    is_wanted = winding(big_space, point) == 1 and winding(big_cutter, point) == 0
    if winding(big_left, point) != Int(is_wanted) {
      expect is_wanted
      expect is_near(big_space, point, 1.0) or is_near(big_cutter, point, 1.5)
    }
  }
}

test "what's left is all in the space and outside the cutter, and lacks only slivers" (seed: u64) {
  expect_carved_well(seed)
}

test "two crossings that are close together don't move a wall twice" {
  seeds: List<u64> = [
    8_755_108_833_644_576_115,
    12_353_889_849_326_459_206,
    8_873_166_446_902_959_264,
    5_148_655_235_670_745_734,
  ]

  for seed in seeds { expect_carved_well(seed) }
}

test "level and upright edges are cut exactly, even where they're shared" {
  space = region_of([rectangle(0, 0, 9, 9)])
  expect carved(space, region_of([rectangle(4, 0, 12, 9)])) == region_of([rectangle(0, 0, 4, 9)])
  expect carved(space, region_of([rectangle(9, 0, 12, 9)])) == space
  expect carved(space, space).is_empty()
}

test "a level wall stays level where a slanting cut meets it" {
  cutter = region_of([outline([(-5, -5), (3, -5), (8, 15), (-5, 15)])])
  expect rings.pieces(carved(region_of([rectangle(0, 0, 20, 10)]), cutter))[0].outer
    == outline([(5, 0), (20, 0), (20, 10), (7, 10)])
}
