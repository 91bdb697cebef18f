import math { tau }
import random
import ./crossings
import ./drawings
import ./offsets
import ./regions
import ./rings
import ./snap

fn radii() -> List<Int> {
  List.filled_by(40, i => i + 1) + [100, 999, 12_345, 100_000_000_000]
}

test "a pen is convex, and is within its tolerance and a unit of a circle" {
  for radius in radii() {
    for tolerance in [1 + radius / 100_000, 3 + radius / 1_000, Int.max_value()] {
      corners = Pen(radius, tolerance).corners
      expect corners[0] == Point { x: radius, y: 0 }
      for at, a in corners {
        (b, c) = (corners[(at + 1) % corners.size], corners[(at + 2) % corners.size])
        expect grid.turn(a, b, c) >= 0
        expect F64(a.x).hypot(F64(a.y)) < F64(radius) + 0.75

        middle = F64(a.x + b.x).hypot(F64(a.y + b.y)) / 2.0
        expect middle > F64(radius) - F64(tolerance) - 0.75
      }
    }
  }
}

test "a pen's error covers its shortfall and rounding, with little to spare" {
  for radius in radii() {
    for tolerance in [1 + radius / 100_000, 3 + radius / 1_000, Int.max_value()] {
      pen = Pen(radius, tolerance)
      needed = F64(radius) - inner_radius(pen) + 0.71
      expect inner_radius(pen.error()) >= needed
      expect F64(pen.error().radius()) <= 1.02 * needed + 2.0
    }
  }
}

// The distance from the center to the nearest side.
fn inner_radius(pen: Pen) -> F64 {
  heights = grid.edges_around(pen.corners).map(side => {
    length = F64(side.end.x - side.start.x).hypot(F64(side.end.y - side.start.y))
    F64(drawings.area([Point { x: 0, y: 0 }, side.start, side.end]).abs()) / length
  })

  heights.min_by(height => height) else panic("a pen has sides")
}

test "no corner is further right than the rightmost one" (run: i8, rise: i8) {
  (origin, heading) = (Point { x: 0, y: 0 }, Point { x: run, y: rise })
  if heading == origin { return }

  for radius in radii() {
    pen = Pen(radius, 1 + radius / 1_000)
    furthest = grid.turn(origin, heading, pen.corners[pen.rightmost_corner(origin, heading)])
    expect pen.corners.all(corner => grid.turn(origin, heading, corner) >= furthest)
  }
}

// A smooth oval, with its corners so close together that rounding makes it jagged.
fn jagged_oval(width: Int, height: Int, spacing: Int) -> List<Edge> {
  sides = 3 * (width + height) / spacing
  corners = List.filled_by(sides, side => {
    angle = tau * F64(side) / F64(sides)
    Point { x: nearest(F64(width) * angle.cos()), y: nearest(F64(height) * angle.sin()) }
  })

  offsets.covered_by(grid.edges_around(corners))
}

// An offset's time and memory go on these crossings.
test "crossings stay in proportion to a curve's corners, however large the pen is" (seed: u64) {
  var rng = random.new(seed)
  (width, height) = (400 + rng.below(400), 400 + rng.below(400))
  oval = jagged_oval(width, height, 1 + rng.below(20))

  // It goes round the outside at any distance, and round the inside wherever it fits.
  inside = (regions.reversed(oval), 1 + rng.below(min(width, height)))
  for (region, radius) in [(oval, 1 + rng.below(20_000)), inside] {
    var curves = Pen(radius, 1).spread(rings.rings(region))
    curves.sort_with((a, b) => a.is_before(b))
    expect crossings.rounded_crossings(curves).size <= 50 * region.size
  }
}

test "a ring whose dents are filled still doesn't touch itself" (seed: u64) {
  region = offsets.covered_by(drawings.awkward_edges(seed))
  pen = Pen(each(50, 1_000_000), 1_000)
  for ring in rings.rings(region) + rings.rings(regions.reversed(region)) {
    corners = pen.without_dents(ring.corners)
    if ring.is_hole and corners.size == 2 { continue }  // It has been filled in.

    sides = grid.edges_around(corners)
    for at, side in sides {
      expect not sides[..at].any(other => drawings.collide(side, other))
    }
  }
}

// Rows of small shapes, 100 apart. They may be dots, stars or diamonds, and be jostled, or joined
// into one comb. Some crowds have a clearing in the middle.
fn crowd(seed: u64, rows: Int) -> List<Edge> {
  var rng = random.new(seed), edges = List<Edge>()
  (sides, dent) = [(4, 1.0), (8, 1.0), (6, 0.3)][rng.below(3)]
  (jostle, clearing, is_comb) = ([1, 100][rng.below(2)], rng.below(2) * rows / 4, rng.below(4) == 0)
  for row in 0..rows {
    for column in 0..rows {
      if max((row - rows / 2).abs(), (column - rows / 2).abs()) < clearing { continue }
      (x, y) = (100 * column + rng.below(jostle), 100 * row + rng.below(jostle))
      edges.append(grid.edges_around(List.filled_by(sides, side => {
        (angle, size) =
          (tau * F64(side) / F64(sides), if side % 2 == 0 { 30.0 } else { 30.0 * dent })
        Point { x: x + nearest(size * angle.cos()), y: y + nearest(size * angle.sin()) }
      })))
    }

    if is_comb {
      edges.append(grid.edges_around(drawings.rectangle(0, 100 * row, 100 * rows, 100 * row + 5)))
    }
  }

  if is_comb {
    edges.append(grid.edges_around(drawings.rectangle(0, 0, 5, 100 * rows)))
  }

  offsets.covered_by(edges)
}

test "crossings stay in proportion to a crowd's corners, however much of it the pen covers" (
  seed: u64,
) {
  set_time_limit(120s)
  var rng = random.new(~seed)
  (region, radius) = (crowd(seed, 16), 100 + rng.below(3_000))
  var curves = Pen(radius, 10).spread(rings.rings(region))
  snap.merge(edit curves)
  expect crossings.rounded_crossings(curves).size <= 25 * region.size
}

test "a crowd is offset, corner for corner, as it would be by its whole curves" (seed: u64) {
  set_time_limit(120s)
  var rng = random.new(~seed)
  awkward = offsets.covered_by(drawings.awkward_edges(seed))
  for region in [crowd(seed, 7), awkward] {
    size = region.map(edge => edge.end.x.abs()).max() else 0
    radius = 1 + rng.below(2 * size + 1)
    pen = Pen(radius, 1 + radius / [20, 300][rng.below(2)])

    outlines = rings.rings(region)
    whole = outlines.flat_map(ring => pen.spread_ring(ring.corners, ring.is_hole))
    expect offsets.grown(region, pen) == offsets.covered_by(whole)
  }
}
