// Awkward drawings for the tests, made from a seed.

import random
import ./grid { Edge, Point }
import ./regions
import ./snap

// On a grid of a few points, nearly everything touches, overlaps or meets at a shared point.
// Scaling it up keeps those coincidences, and a nudge then turns them into near misses.
pub fn awkward_outlines(seed: u64) -> List<List<Point>> {
  var rng = random.new(seed)
  cells = [2, 3, 5, 12][rng.below(4)]
  scale = [1, 1, 2, 7, 100, 8_000_000_000][rng.below(6)]
  nudge = rng.below(2)

  var outlines = List<List<Point>>()
  for _ in 0..1 + rng.below(4) {
    var outline = List<Point>()
    for _ in 0..3 + rng.below(6) {
      x = (rng.below(cells + 1) - cells / 2) * scale + rng.below(2 * nudge + 1)
      y = (rng.below(cells + 1) - cells / 2) * scale + rng.below(2 * nudge + 1)
      outline.push(Point { x, y })
    }

    outlines.push(outline)
  }

  outlines
}

pub fn awkward_edges(seed: u64) -> List<Edge> {
  var edges = awkward_outlines(seed).flat_map(outline => grid.edges_around(outline))
  edges.sort_with((a, b) => a.is_before(b))
  edges
}

// Returns the region that's inside an odd number of the outlines.
pub fn region_of(outlines: [List<Point>]) -> List<Edge> {
  edges = outlines.flat_map(corners => grid.edges_around(corners))
  regions.region(snap.snapped([edges])[0], :odd)
}

// Whether two edges have anything in common but an end of both. It shares no code with the library.
pub fn collide(a: Edge, b: Edge) -> Bool {
  if a.start == b.start and a.end == b.end { return true }
  if is_within(a.start, b) or is_within(a.end, b) { return true }
  if is_within(b.start, a) or is_within(b.end, a) { return true }
  straddles(a, b) and straddles(b, a)
}

fn is_within(point: Point, edge: Edge) -> Bool {
  along = i128(point.x - edge.start.x) * (point.x - edge.end.x)
    + i128(point.y - edge.start.y) * (point.y - edge.end.y)

  along < 0 and area([edge.start, edge.end, point]) == 0
}

fn straddles(edge: Edge, line: Edge) -> Bool {
  area([line.start, line.end, edge.start]).sign() * area([line.start, line.end, edge.end]).sign()
    < 0
}

// Twice the area inside an outline, which is negative if it runs clockwise.
pub fn area(outline: [Point]) -> i128 {
  var total = i128(0)
  for at, point in outline {
    next = outline[(at + 1) % outline.size]
    total += i128(point.x) * next.y - i128(point.y) * next.x
  }

  total
}

pub fn outline(corners: [(Int, Int)]) -> List<Point> { corners.map(((x, y)) => Point { x, y }) }

// Runs counterclockwise from the bottom left.
pub fn rectangle(left: Int, bottom: Int, right: Int, top: Int) -> List<Point> {
  outline([(left, bottom), (right, bottom), (right, top), (left, top)])
}

// Runs clockwise from the bottom left.
pub fn rectangular_hole(left: Int, bottom: Int, right: Int, top: Int) -> List<Point> {
  outline([(left, bottom), (left, top), (right, top), (right, bottom)])
}
