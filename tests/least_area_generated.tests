// Tries least areas on generated drawings, against the slow model.

import outlines { Piece, Point, Shape, max_least_area, offset, subtract, weld }
import random
import ./model { awkward_shapes, outline, rectangle }

// Outlines within outlines, from x = left to right. Many walls and moats are thin, and a diamond
// may touch what's around it and inside it.
fn nested(
  edit rng: random.Rng,
  left: Int,
  right: Int,
  height: Int,
  depth: Int,
) -> List<List<Point>> {
  if depth == 0 or right - left < 4 or height < 2 { return [] }

  (middle, quarter) = ((left + right) / 2, (right - left) / 4)
  if rng.below(5) == 0 {
    return nested(edit rng, left, middle - 1, height, depth - 1)
      + nested(edit rng, middle, right, height, depth - 1)
  }

  if rng.below(4) == 0 {
    diamond = outline([
      (left - rng.below(2), 0),
      (middle, -height),
      (right + rng.below(2), 0),
      (middle, height),
    ])
    return [diamond] + nested(edit rng, left + quarter, right - quarter, height / 2, depth - 1)
  }

  wall = [1, 1, 2, 5, 12][rng.below(5)]
  [rectangle(left, -height, right, height)]
    + nested(edit rng, left + wall, right - wall, height - wall, depth - 1)
}

fn drawing(seed: u64, is_nested: Bool) -> List<Shape> {
  var rng = random.new(seed)
  if is_nested {
    [Shape { outlines: nested(edit rng, -48, 48, 48, 8) }]
  } else {
    awkward_shapes(seed)
  }
}

// Twice each piece's material, and twice each hole's empty space.
fn twice_areas(pieces: [Piece]) -> List<i128> {
  pieces.flat_map(
    piece => [model.twice_material(piece)]
      + piece.holes.map(hole => model.twice_empty_space(hole, pieces))
  )
}

// Makes the call with least areas that are at, or just over, some of the areas in its plain result.
fn expect_sifted(seed: u64, call: fn(Int) -> List<Piece> fails outlines.Problem) {
  plain = call(0)
  (areas, plain_holes) = (twice_areas(plain), plain.flat_map(piece => piece.holes))
  var rng = random.new(seed)
  for _ in 0..4 {
    twice_area = rng.choice(areas) else return
    least_area = Int(min(twice_area / 2 + rng.below(2), max_least_area))
    pieces = call(least_area)
    model.expect_clean(pieces)

    // Nothing is too small, and no outline is new.
    expect twice_areas(pieces).all(area => area >= 2 * least_area)
    for piece in pieces {
      expect plain.any(other => other.outer == piece.outer)
      expect piece.holes.all(hole => plain_holes.has(hole))
    }

    // The model doesn't put holes in order, and `expect_clean` has checked that.
    expect pieces.map(piece => (piece.outer, Set.of(piece.holes)))
      == model.sifted(plain, least_area).map(piece => (piece.outer, Set.of(piece.holes)))
  }
}

test "a weld loses just what's smaller than the least area" (
  seed: u64,
  is_nested: Bool,
  has_slack: Bool,
) {
  shapes = drawing(seed, is_nested)
  expect_sifted(seed, least_area => weld(shapes, 2 * Int(has_slack), least_area))
}

test "a subtraction loses just what's smaller than the least area" (
  seed: u64,
  is_nested: Bool,
  has_slack: Bool,
) {
  (shapes, cutters) = (drawing(seed, is_nested), awkward_shapes(seed +% 1))
  expect_sifted(seed, least_area => subtract(shapes, cutters, 2 * Int(has_slack), least_area))
}

test "an offset loses just what's smaller than the least area" (
  seed: u64,
  is_nested: Bool,
  distance: i8,
) {
  shapes = drawing(seed, is_nested)
  expect_sifted(seed, least_area => offset(shapes, distance % 4, 1, least_area).pieces)
}

// Makes room for probes between the grid's own points.
fn magnified(pieces: [Piece]) -> List<Shape> {
  pieces.map(piece => Shape {
    outlines: model.as_shape(piece).outlines
      .map(corners => corners.map(corner => { Point { x: 4 * corner.x, y: 4 * corner.y } })),
  })
}

test "an offset marks all that its least area takes, and nothing more that's far from that" (
  seed: u64,
  is_nested: Bool,
  drawn_distance: i8,
) {
  (shapes, distance) = (drawing(seed, is_nested), drawn_distance % 4)
  plain = offset(shapes, distance)
  var rng = random.new(seed)
  twice_area = rng.choice(twice_areas(plain.pieces)) else return
  least_area = Int(min(twice_area / 2 + 1, max_least_area))
  result = offset(shapes, distance, 1, least_area)
  model.expect_clean(result.vanished)

  // Leaving pieces out takes material from the first of these, and filling holes adds the rest.
  large = magnified(plain.pieces.filter(piece => model.twice_material(piece) >= 2 * least_area))
  (whole, sifted) = (magnified(plain.pieces), magnified(result.pieces))
  (marks, plain_marks) = (magnified(result.vanished), magnified(plain.vanished))
  kept_sides = model.sides_of(sifted)
  taken_sides = model.sides_of(whole).filter(side => not kept_sides.has(side))

  for point in model.probes(model.sides_of(whole + marks), seed, 200) {
    is_taken = not model.is_material(large, point) and model.is_material(whole + sifted, point)
    if is_taken {
      expect model.is_material(marks, point)
    } else if model.is_material(marks, point) and not model.is_material(plain_marks, point) {
      // A sliver's mark covers the thin feature that it was left from.
      expect model.distance_to(taken_sides + model.sides_of(plain_marks), point)
        <= 4.0 * (3.0 * F64(distance.abs()) + 2.5)
    }
  }
}
