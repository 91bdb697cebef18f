// Bridges on generated drawings, against a slow account of the rules that tries every pair of
// sides.

import math { tau }
import outlines { Bridge, Direction, Piece, Point, Shape, bridge, max_coordinate, weld }
import random
import ./model { Side, rectangle }

// How far this model's own distances may be out.
const float_error = 0.001

data Job { shapes: List<Shape>, width: Int, reach: Int, direction: Direction }

fn Job.new(take shapes: List<Shape>, size: Int, edit rng: random.Rng) -> Job {
  width = [10, 11, 10 + rng.below(size / 8 + 1), 10 + rng.below(size)][rng.below(4)]
  reach = [0, rng.below(size / 4 + 1), max_coordinate, max_coordinate][rng.below(4)]
  Job { shapes, width, reach, direction: Direction.all[rng.below(3)] }
}

fn Job.run(self) -> outlines.Bridged { bridge(@shapes, @width, @reach, @direction) }

// Awkward shapes in a frame, which may touch them, and may have walls that taper to nothing.
// Another part lies just beyond such a wall.
fn awkward_job(seed: u64) -> Job {
  var rng = random.new(~seed)
  shapes = model.awkward_shapes(seed)
  furthest = model.extent(shapes)
  size = max(furthest.x, furthest.y) + [0, 1, 9][rng.below(3)]
  outer = model.outline([
    (-size, -size),
    (size + 9, -size - 1),
    (size + 9, size + 9),
    (-size - 1, size + 9),
  ])
  frame = Shape { outlines: [outer, rectangle(-size, -size, size, size)] }
  beyond = model.shape(model.outline([(-size, -size), (-size - 2, size + 9), (-size - 9, 0)]))
  Job(if rng.below(8) == 0 { shapes } else { shapes + [frame, beyond] }, size + 1, edit rng)
}

// Rectangles on a coarse grid, so there are many ties, touches and islands within islands.
fn square_job(seed: u64) -> Job {
  var rng = random.new(seed)
  scale = [1, 7, 100, 3_000_000_001][rng.below(4)]
  var boxes: List<(Int, Int, Int, Int)> = [(-1, -1, 31, 31), (0, 0, 30, 30)]
  for _ in 0..1 + rng.below(8) {
    (x, y, most) = (rng.below(30), rng.below(30), [3, 20][rng.below(2)])
    (right, top) = (min(x + 1 + rng.below(most), 30), min(y + 1 + rng.below(most), 30))
    for inset in 0..min(1 + rng.below(4), (min(right - x, top - y) + 1) / 2) {
      boxes.push((x + inset, y + inset, right - inset, top - inset))
    }
  }

  drawn = boxes.map(((a, b, c, d)) => rectangle(a * scale, b * scale, c * scale, d * scale))
  job = Job([Shape { outlines: drawn }], 30 * scale, edit rng)
  Job { ..job, reach: job.reach / scale * scale }
}

fn sides_of(piece: Piece) -> List<Side> { model.sides_of([model.as_shape(piece)]) }

fn length_of(line: Bridge) -> F64 {
  F64(line.to.x - line.from.x).hypot(F64(line.to.y - line.from.y))
}

// Pieces don't cross, so one that's in a hole has a point in it a thousandth of the way along a
// side. Only a touch could be there too, and no corner is at that place on all of the sides.
fn is_island(piece: Piece, pieces: [Piece]) -> Bool {
  points = sides_of(model.solid(piece.outer))
    .map(side => Point { x: 1008 * side.from.x + side.to.x, y: 1008 * side.from.y + side.to.y })

  pieces.flat_map(other => other.holes).any(hole => {
    inside = model.shape(hole.map(corner => Point { x: 1009 * corner.x, y: 1009 * corner.y }))
    2 * points.count(point => model.is_material([inside], point)) > points.size
  })
}

fn parts_of(pieces: [Piece]) -> List<List<Point>> {
  pieces.filter(piece => not is_island(piece, pieces)).map(piece => piece.outer)
}

fn flipped(point: Point) -> Point { Point { x: point.y, y: point.x } }

fn distance_in(direction: Direction, corner: Point, side: Side) -> F64 {
  (from, to) = (side.from, side.to)
  match direction {
    :any => model.distance_to([side], corner)
    :level => upright_distance(flipped(corner), flipped(from), flipped(to))
    :upright => upright_distance(corner, from, to)
  }
}

fn upright_distance(corner: Point, from: Point, to: Point) -> F64 {
  if not min(from.x, to.x) <= corner.x <= max(from.x, to.x) { return F64.infinity() }
  if from.x == to.x { return model.distance_to([Side { from, to }], corner) }
  along = F64(corner.x - from.x) / F64(to.x - from.x)
  (F64(from.y - corner.y) + along * F64(to.y - from.y)).abs()
}

fn gap_between(first: Piece, second: Piece, direction: Direction) -> F64 {
  var least = F64.infinity()
  others = sides_of(second)
  for a in sides_of(first) {
    for b in others {
      least = min(least, min(distance_in(direction, a.from, b), distance_in(direction, b.from, a)))
    }
  }

  least
}

// The pieces of a job's weld, and the shortest line between each two.
data Survey { job: Job, pieces: List<Piece>, gaps: List<List<F64>>, is_exact: Bool }

fn Survey.is_on(self, piece: Int, point: Point) -> Bool {
  model.distance_to(sides_of(@pieces[piece]), point) <= if @is_exact { float_error } else { 0.71 }
}

// Whether the rules could give these bridges from here on. Where an end is on several islands, it
// tries each.
fn Survey.allows(self, bridges: [Bridge], held: [Int]) -> Bool {
  decreases bridges.size

  loose = List.filled_by(@pieces.size, at => at).filter(piece => not held.has(piece))
  var least = F64.infinity()
  for from in held {
    for to in loose { least = min(least, @gaps[from][to]) }
  }

  line = bridges.first()
    else return least > F64(@job.reach) - (if @is_exact { 0.0 } else { float_error })
  leeway = if @is_exact { float_error } else { 3.0 }
  if least > F64(@job.reach) + float_error or (length_of(line) - least).abs() > leeway {
    return false
  }

  loose.any(
    to => @is_on(to, line.to)
      and held.any(from => @is_on(from, line.from) and @gaps[from][to] <= least + float_error)
      and @allows(bridges[1..], held + [to])
  )
}

fn expect_right_lines(job: Job, is_exact: Bool) {
  (pieces, lines) = (weld(job.shapes), job.run().bridges)
  gaps = pieces.map(from => pieces.map(to => gap_between(from, to, job.direction)))
  parts = List.filled_by(pieces.size, at => at).filter(at => not is_island(pieces[at], pieces))
  expect Survey { job, pieces, gaps, is_exact }.allows(lines, parts)
  for line in lines {
    if job.direction is :upright { expect line.from.x == line.to.x }
    if job.direction is :level { expect line.from.y == line.to.y }
  }
}

fn expect_right_pieces(job: Job, seed: u64) {
  (before, result) = (weld(job.shapes), job.run())
  model.expect_clean(result.pieces)
  expect parts_of(result.pieces) == parts_of(before)
  expect result.pieces.size <= before.size - result.bridges.size
  if result.bridges.is_empty() { expect result.pieces == before }
  if job.reach == max_coordinate { expect result.loose.is_empty() }

  expect result.loose.is_sorted()
  for at, piece in result.pieces {
    expect result.loose.has(at) == is_island(piece, result.pieces)
  }

  (old_sides, new_sides) = (before.flat_map(sides_of), result.pieces.flat_map(sides_of))
  lines = result.bridges.map(line => Side { from: line.from, to: line.to })
  radius = F64((job.width + 1) / 2)
  for point in model.probes(old_sides + new_sides + lines, seed, 60) {
    (from_edge, from_line) = (model.distance_to(old_sides, point), model.distance_to(lines, point))
    if from_edge < float_error { continue }

    is_material = model.cover(result.pieces, point) == 1
    if model.cover(before, point) == 1 {
      expect is_material
    } else if from_edge >= 1.0 and from_line > radius + 3.0 {
      expect not is_material
    } else if lines.any(line => is_on_strip(point, line, radius, before)) {
      expect is_material
    }
  }
}

// Whether the point is well inside the line's strip, and is surely in the hole that the line
// crosses.
fn is_on_strip(point: Point, line: Side, radius: F64, pieces: [Piece]) -> Bool {
  middle = Point { x: (line.from.x + line.to.x) / 2, y: (line.from.y + line.to.y) / 2 }
  model.distance_to([line], point) < 0.98 * radius - 2.0
    and model.distance_to(pieces.flat_map(sides_of), middle) > 2.0
    and pieces.flat_map(piece => piece.holes).all(hole => {
      model.is_material([model.shape(hole)], point)
        == model.is_material([model.shape(hole)], middle)
    })
}

// Returns how many degrees of a circle's rim are on the piece, by trying a point in each degree. It
// magnifies them both, so that those points can be on the grid.
fn degrees_covered(piece: Piece, center: Point, radius: Int) -> Int {
  magnified = Shape {
    outlines: model.as_shape(piece).outlines.map(corners => corners.map(corner => {
      Point { x: 1000 * (corner.x - center.x), y: 1000 * (corner.y - center.y) }
    })),
  }

  rim = List.filled_by(360, degree => {
    model.moved(Point { x: 0, y: 0 }, 1000.0 * F64(radius), tau * (F64(degree) + 0.5) / 360.0)
  })

  rim.count(point => model.is_material([magnified], point))
}

// Where an end is on several pieces, it's enough that the verdict suits one of them.
fn expect_right_verdicts(job: Job) {
  (pieces, result) = (weld(job.shapes), job.run())
  expect result.weak.is_sorted() and result.weak.all(at => at < result.bridges.size)
  for at, line in result.bridges {
    [held, island] = [line.from, line.to].map(end => {
      pieces
        .filter(piece => model.distance_to(sides_of(piece), end) <= 0.71)
        .map(piece => degrees_covered(piece, end, (job.width + 1) / 2))
    }) else panic("a line has two ends")

    if result.weak.has(at) {
      expect (held + island).any(degrees => degrees < 60)
    } else {
      expect held.any(degrees => degrees >= 55) and island.any(degrees => degrees >= 55)
    }
  }
}

test "I'm told of every weak bridge, and never of a firm one" (seed: u64) {
  for job in [awkward_job(seed), square_job(seed)] { expect_right_verdicts(job) }
}

test "each bridge is the shortest that's left, to within 3 units" (seed: u64) {
  expect_right_lines(awkward_job(seed), is_exact: false)
}

test "among level and upright edges, each bridge is exactly the shortest" (seed: u64) {
  expect_right_lines(square_job(seed), is_exact: true)
}

test "bridging awkward shapes adds its strips, and changes nothing else" (seed: u64) {
  expect_right_pieces(awkward_job(seed), seed)
}

test "bridging rectangles adds its strips, and changes nothing else" (seed: u64) {
  expect_right_pieces(square_job(seed), seed)
}

test "the order and direction of the drawing make no difference to its bridges" (seed: u64) {
  for job in [awkward_job(seed), square_job(seed)] {
    backward = job.shapes.reversed().map(drawn => {
      Shape { ..drawn, outlines: drawn.outlines.reversed().map(corners => corners.reversed()) }
    })

    expect Job { ..job, shapes: backward }.run() == job.run()
  }
}
