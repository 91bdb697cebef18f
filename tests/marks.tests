import math { tau }
import outlines { Piece, Point, Shape, offset, subtract, weld }
import random
import ./model {
  awkward_shapes, circle, covers, hole_counts, nearly_covers, outline, rectangle, shape, solid,
  turned,
}

// Returns the marks for shrinking the shapes by 100, or for growing a panel that they're cut out
// of. The same things are thin either way.
fn marks_for(
  shapes: [Shape],
  is_cut_out: Bool,
  tolerance: Int = 1,
  least_area: Int = 0,
) -> List<Piece> {
  if not is_cut_out { return offset(shapes, -100, tolerance, least_area).vanished }
  panel = shape(rectangle(-50_000, -50_000, 50_000, 50_000))
  offset(subtract([panel], shapes).map(model.as_shape), 100, tolerance, least_area).vanished
}

// These tests draw one of 256 headings, since any turn at all would seldom leave an edge level.
fn turn_to(heading: u8) -> u16 { 256 * u16(heading) }

fn turned_point(x: Int, y: Int, turn: u16) -> Point { turned([Point { x, y }], turn)[0] }

test "sturdy parts aren't marked, at any angle" (heading: u8, sides: u8, is_cut_out: Bool) {
  turn = turn_to(heading)
  polygon = turned(circle(0, 0, 5_000, 3 + Int(sides)), turn)
  window = turned(rectangle(-900, -900, 900, 900), turn)
  strip = turned(rectangle(-700, -105, 700, 105), turn)
  expect marks_for([Shape { outlines: [polygon, window, strip] }], is_cut_out).is_empty()
}

test "a piece or a hole that vanishes whole is marked, however small" (is_cut_out: Bool) {
  dot = each(rectangle(0, 0, 1, 1), rectangle(0, 0, 200, 200), rectangle(0, 0, 3_000, 20))
  expect marks_for([shape(dot), shape(rectangle(-900, 0, -1, 900))], is_cut_out) == [solid(dot)]
}

test "a thin ring is marked as a ring" (is_cut_out: Bool) {
  ring = Shape { outlines: [rectangle(0, 0, 900, 900), rectangle(50, 50, 850, 850)] }
  expect hole_counts(marks_for([ring], is_cut_out)) == [1]
}

test "a lost frame's mark leaves out the sturdy island inside it" (is_cut_out: Bool) {
  // The stalk joins the frame to a block that survives, so the frame isn't a whole piece.
  (block, stalk) = (rectangle(0, 0, 2_000, 2_000), rectangle(2_000, 950, 3_000, 1_050))
  island = rectangle(4_000, 0, 6_000, 2_000)
  frame = Shape {
    outlines: [rectangle(3_000, -1_000, 7_000, 3_000), rectangle(3_100, -900, 6_900, 2_900)],
  }

  drawing = [shape(block), shape(stalk), shape(island), frame]
  expect offset(drawing, -100).pieces.size == 2

  marks = marks_for(drawing, is_cut_out)
  expect hole_counts(marks) == [1]
  expect covers(marks, Point { x: 6_950, y: 1_000 })
  expect not nearly_covers(marks, Point { x: 5_000, y: 1_000 })
}

test "a fin or a spike is marked, and its body isn't" (heading: u8, is_cut_out: Bool) {
  turn = turn_to(heading)
  body = turned(rectangle(-1_000, -500, 0, 500), turn)
  fin = each(rectangle(-9, -40, 700, 40), outline([(-9, -150), (700, 0), (-9, 150)]))
  marks = marks_for([shape(body), shape(turned(fin, turn))], is_cut_out)
  expect marks.size == 1 and nearly_covers(marks, turned_point(680, 0, turn))
  expect not nearly_covers(marks, turned_point(-100, 0, turn))
}

test "whatever was lost far from all that's left is marked" (
  seed: u64,
  fraction: u8,
  is_inward: Bool,
) {
  before = weld(awkward_shapes(seed)).map(model.as_shape)
  sides = model.sides_of(before)
  distance = 1 + model.extent(before).x / (4 + Int(fraction) / 4)
  result = offset(before, if is_inward { -distance } else { distance }, 1 + distance / 50)
  model.expect_clean(result.vanished)

  after = result.pieces.map(model.as_shape)
  new_sides = model.sides_of(after)
  for point in model.probes(sides, seed, 100) {
    depth = model.distance_to(sides, point)
    if depth > 1.5 * F64(distance) + 10.0 { expect not nearly_covers(result.vanished, point) }

    is_lost = model.is_material(before, point) != model.is_material(after, point)
    if is_lost and depth > 1.0 and model.distance_to(new_sides, point) > F64(4 * distance + 6) {
      expect nearly_covers(result.vanished, point)
    }
  }
}

// A panel, and hairs that start on it or near it, taper from a unit or two and cross each other.
fn hairy_shapes(seed: u64) -> List<Shape> {
  var rng = random.new(seed)
  panel = shape(turned(rectangle(-150, -150, 150, 150), turn_to(u8(rng.below(256)))))
  [panel] + List.filled_by(4, _ => {
    root = Point { x: rng.below(400) - 200, y: rng.below(400) - 200 }
    beside = Point { x: root.x + rng.below(3) - 1, y: root.y + 1 }
    shape([root, beside, model.moved(root, 900.0, tau * rng.float())])
  })
}

// This probes the old outlines themselves, since a thin enough loss has no grid point inside it.
test "an outline that was lost far from all that's left is marked, however thin the loss" (
  seed: u64,
  fraction: u8,
) {
  hairs = hairy_shapes(seed)
  stencil = subtract([shape(rectangle(-2_000, -2_000, 2_000, 2_000))], hairs).map(model.as_shape)
  for (shapes, sign) in [(hairs, -1), (stencil, 1), (awkward_shapes(seed), each(-1, 1))] {
    before = weld(shapes).map(model.as_shape)
    sides = model.sides_of(before)
    distance = 1 + model.extent(before).x / (20 + Int(fraction))
    result = offset(shapes, sign * distance, 1 + distance / 50)
    new_sides = model.sides_of(result.pieces.map(model.as_shape))
    for side in sides {
      middle = Point { x: (side.from.x + side.to.x) / 2, y: (side.from.y + side.to.y) / 2 }
      for point in [side.from, middle] {
        is_far = model.distance_to(new_sides, point) > F64(3 * distance + 9)
        if is_far { expect nearly_covers(result.vanished, point) }
      }
    }
  }
}

test "a thin link that breaks gets one mark, however short it is" (heading: u8, is_cut_out: Bool) {
  turn = turn_to(heading)
  (half_length, half_width) = (each(1, 30, 600), each(5, 95))
  parts = [
    rectangle(-2_000, -500, -half_length, 500),
    rectangle(-1_000, -half_width, 1_000, half_width),
    rectangle(half_length, -500, 2_000, 500),
  ]

  marks = marks_for(parts.map(part => shape(turned(part, turn))), is_cut_out)
  expect marks.size == 1 and nearly_covers(marks, Point { x: 0, y: 0 })
}

test "a waist is marked if it breaks, and not if it holds" (heading: u8, is_cut_out: Bool) {
  turn = turn_to(heading)
  half = each(98, 104)
  waisted = outline([(-900, -400), (0, -half), (900, -400), (900, 400), (0, half), (-900, 400)])
  expect marks_for([shape(turned(waisted, turn))], is_cut_out).size == Int(half < 100)
}

test "the wall between a round hole and the edge is marked where it breaks" {
  panel = Shape { outlines: [rectangle(-2_000, 0, 2_000, 3_000), circle(0, 1_190, 1_000, 90)] }
  result = offset([panel], -100)
  expect hole_counts(result.pieces) == [0]
  expect result.vanished.size == 1 and nearly_covers(result.vanished, Point { x: 0, y: 95 })
}

test "a point where pieces touch is marked" {
  result =
    offset([shape(rectangle(-900, -900, 0, 0)), shape(rectangle(0, 0, 900, 900))], each(9, -9))
  expect result.vanished.size == 1 and nearly_covers(result.vanished, Point { x: 0, y: 0 })
}

// Blunt shapes, so that many drawings have nothing to mark.
fn blobs(seed: u64) -> List<Shape> {
  var rng = random.new(seed)
  all = List.filled_by(4, _ => {
    corners = circle(rng.below(2_000), rng.below(2_000), 100 + rng.below(900), 4 + rng.below(12))
    shape(turned(corners, turn_to(u8(rng.below(32)))))
  })

  subtract(all[..2], all[2..]).map(model.as_shape) + all[2..2 + rng.below(2)]
}

test "if nothing is marked, no piece or hole has come or gone" (seed: u64, distance: i8) {
  for variation in 0..8 {
    before = weld(blobs(seed +% u64(variation)))
    result = offset(before.map(model.as_shape), distance)
    if not result.vanished.is_empty() { continue }
    expect hole_counts(result.pieces).sorted() == hole_counts(before).sorted()
  }
}

// Two panels, 2 units apart, and the necks that join them.
fn necked_panels(necks: [List<Point>]) -> List<Shape> {
  panels = [rectangle(-2_000, -5_000, -1, 5_000), rectangle(1, -5_000, 2_000, 5_000)]
  (panels + necks).map(shape)
}

test "a neck is marked up to 3 units wider than twice the distance" (is_cut_out: Bool) {
  width = each(199..=205)
  marks = marks_for(necked_panels([rectangle(-1, 0, 1, width)]), is_cut_out)
  expect marks.size == Int(width <= 203)
}

test "each of several necks is marked, however close they are" (heading: u8, is_cut_out: Bool) {
  turn = turn_to(heading)
  (width, gap) = (each(10, 150), each(5, 400))
  bottoms = List.filled_by(3, index => index * (width + gap))
  drawing = necked_panels(bottoms.map(bottom => rectangle(-9, bottom, 9, bottom + width)))
  marks = marks_for(drawing.map(part => shape(turned(part.outlines[0], turn))), is_cut_out)
  expect bottoms.all(bottom => nearly_covers(marks, turned_point(0, bottom + width / 2, turn)))
}

test "a loss is marked once it's more than 2 units from what was kept" (is_cut_out: Bool) {
  // A hair runs beside the panel, and is joined to it at one end.
  height = each(2, 3)
  hair = [rectangle(0, 0, 9, height), rectangle(0, 1, 3_000, height)]
  marks = marks_for([shape(rectangle(-900, -900, 4_000, 0))] + hair.map(shape), is_cut_out)
  expect nearly_covers(marks, Point { x: 9, y: 1 })  // Its root is a neck.
  expect nearly_covers(marks, Point { x: 2_000, y: height }) == (height == 3)
}

test "a slanting hair that vanishes right beside a panel is marked" (is_cut_out: Bool) {
  panel = outline([(0, 0), (3_000, 3_000), (0, 6_000), (-3_000, 3_000)])
  hair = outline([(501, 500), (502, 500), (2_002, 2_000), (2_001, 2_000)])
  marks = marks_for([shape(panel), shape(hair)], is_cut_out)
  expect marks.size == 1 and hair.all(corner => covers(marks, corner))
  expect not nearly_covers(marks, Point { x: 1_000, y: 1_004 })
}

test "a sliver that rounding would flatten is marked" {
  // The crossings round to a triangle with an area of half a unit.
  drawing = [shape(outline([(1, -1), (2, 2), (-1, -1), (1, 2), (0, -1), (0, 1), (2, 0), (0, -1)]))]
  sliver = outline([(1, 0), (2, 2), (1, 1)])
  expect weld(drawing) == [solid(sliver)]
  marks = offset(drawing, -2).vanished
  expect sliver.all(corner => covers(marks, corner))
}

test "a fin or a crevice that's as thin as a hair is marked" (is_cut_out: Bool) {
  fin = outline([(0, 0), (3_536, -3_536), (1, 1)])
  body = outline([(-2_828, 0), (-1_414, -1_414), (1_414, 1_414), (0, 2_828)])
  marks = marks_for([shape(body), shape(fin)], is_cut_out)
  expect marks.size == 1 and nearly_covers(marks, Point { x: 3_536, y: -3_536 })
  expect nearly_covers(marks, Point { x: 9, y: -9 })
    and not nearly_covers(marks, Point { x: -9, y: 9 })
}

test "a hair is marked even if it's shorter than twice the distance" (is_cut_out: Bool) {
  body = outline([(-2_828, 0), (-1_414, -1_414), (1_414, 1_414), (0, 2_828)])
  drawing = [shape(body), shape(outline([(0, 0), (106, -106), (1, 1)]))]
  expect offset(drawing, -100).pieces.size == 1

  marks = marks_for(drawing, is_cut_out)
  expect marks.size == 1 and covers(marks, Point { x: 106, y: -106 })
}

test "a hairline crack that the offset widens isn't marked" (heading: u8, is_cut_out: Bool) {
  turn = turn_to(heading)
  crack = [turned_point(-2_000, 0, turn), turned_point(-2_000, 1, turn), turned_point(0, 0, turn)]
  panel = shape(turned(rectangle(-900, -900, 900, 900), turn))
  expect marks_for(subtract([panel], [shape(crack)]).map(model.as_shape), is_cut_out).is_empty()
}

test "an island that vanishes from a snug hole is marked" (is_cut_out: Bool) {
  island = circle(0, 0, 101, 16)
  drawing = Shape { outlines: [rectangle(-900, -900, 900, 900), circle(0, 0, 102, 16), island] }
  expect marks_for([drawing], is_cut_out) == offset([shape(island)], 1).pieces
}

// Returns the pieces that have none of the points in them.
fn without_any(pieces: [Piece], points: [Point]) -> List<Piece> {
  pieces.filter(piece => points.all(point => model.cover([piece], point) == 0))
}

// Returns the holes that have no island, as if they were pieces.
fn empty_holes(pieces: [Piece]) -> List<Piece> {
  holes = pieces.flat_map(piece => piece.holes.map(hole => solid(hole.reversed())))
  without_any(holes, pieces.flat_map(piece => piece.outer))
}

test "every piece or hole that's gone is marked, unless it's a curl" (seed: u64, fraction: u8) {
  for variation in 0..4 {
    shapes = awkward_shapes(seed +% u64(variation))
    before = weld(shapes)
    size = model.extent(shapes).x
    distance = 1 + size / (2 + Int(fraction))
    for sign in [-1, 1] {
      result = offset(shapes, sign * distance, 1 + distance / 50)
      kept = model.sides_of(result.pieces.map(model.as_shape)).map(side => side.from)
      for gone in without_any(if sign < 0 { before } else { empty_holes(before) }, kept) {
        if model.is_curl(gone.outer, before) { continue }
        expect gone.outer.any(corner => nearly_covers(result.vanished, corner))
      }
    }
  }
}

// A long bar whose left end comes to a point at the origin. Its other corners are blunt.
fn pointed_bar(degrees: Int, length: Int) -> List<Point> {
  side = model.moved(Point { x: 0, y: 0 }, F64(length), F64(degrees).to_radians() / 2.0)
  outline([
    (0, 0),
    (side.x, -side.y),
    (3 * length, -side.y),
    (3 * length, side.y),
    (side.x, side.y),
  ])
}

test "a tip that's sharper than 55 degrees is marked, and one of 60 isn't" (heading: u8) {
  turn = turn_to(heading)
  for (distance, tolerance) in [(5, 1), (20, 1), (100, 1), (100_000, 100), (100_000, 100_000)] {
    length = 1_000 + 20 * distance
    panel = shape(rectangle(-5 * length, -5 * length, 5 * length, 5 * length))
    for degrees in [20, 45, 50, 54, 60, 90] {
      bar = shape(turned(pointed_bar(degrees, length), turn))
      crevice = subtract([panel], [bar]).map(model.as_shape)
      for result in [offset([bar], -distance, tolerance), offset(crevice, distance, tolerance)] {
        expect result.vanished.size == Int(degrees < 55)
        expect nearly_covers(result.vanished, Point { x: 0, y: 0 }) == (degrees < 55)
      }
    }
  }
}

test "an ordinary corner isn't marked, even if rounding flattens its last unit" (heading: u8) {
  turn = turn_to(heading)
  bar = shape(turned(pointed_bar(each(60, 70, 80), 3_000), turn))
  for distance in 1..=9 { expect offset([bar], -distance).vanished.is_empty() }
}

test "a blunt fin is marked if it loses more than twice the distance" (heading: u8) {
  turn = turn_to(heading)

  // With its point cut off, it has neither a sharp tip nor a neck. At 51 degrees it loses 2.1 times
  // the distance, and at 55 degrees 1.9 times.
  degrees = each(51, 55)
  fin = [Point { x: 0, y: -50 }] + pointed_bar(degrees, 2_000_000)[1..] + [Point { x: 0, y: 50 }]
  marks = offset([shape(turned(fin, turn))], -100_000).vanished
  expect marks.size == Int(degrees == 51)
}

test "a low tab isn't a neck, though it's narrower than twice the distance" (
  heading: u8,
  is_cut_out: Bool,
) {
  turn = turn_to(heading)
  parts = [rectangle(-900, -900, 900, 0), rectangle(0, -9, 150, each(3, 60))]
  expect marks_for(parts.map(part => shape(turned(part, turn))), is_cut_out).is_empty()
}

test "a neck's mark spans the neck, and stops a few units beyond it" (is_cut_out: Bool) {
  marks = marks_for(necked_panels([rectangle(-1, -100, 1, 100)]), is_cut_out)
  for turn in 0..65_536 by 2_048 {
    expect nearly_covers(marks, turned_point(100, 0, u16(turn)))
    expect not nearly_covers(marks, turned_point(112, 0, u16(turn)))
  }
}

test "a corner that comes close to a wall makes a neck, even if it touches" (is_cut_out: Bool) {
  // Beside the narrower hole, the material has no sharp tip that would be marked anyway.
  (gap, half) = (each(0, 1, 200, 203, 204), each(300, 900))
  hole = outline([(0, gap), (half, gap + 900), (0, gap + 1_800), (-half, gap + 900)])
  marks = marks_for([Shape { outlines: [rectangle(-3_000, 0, 3_000, 3_000), hole] }], is_cut_out)
  expect nearly_covers(marks, Point { x: 0, y: gap / 2 }) == (gap <= 203)
}

test "a waist that breaks is marked, however narrowly" (heading: u8, size: u8, has_wall: Bool) {
  turn = turn_to(heading)
  distance = 1 + Int(size) % 40
  for spare in -1..=4 {
    width = 2 * distance + spare
    bottom = if has_wall { 0 } else { -400 }
    waisted = outline([(-900, bottom), (0, 0), (900, bottom), (900, 500), (0, width), (-900, 500)])
    result = offset([shape(turned(waisted, turn))], -distance)
    if result.pieces.size != 1 {
      expect nearly_covers(result.vanished, turned_point(0, width / 2, turn))
    }
  }
}

test "the wall between two round holes is marked up to the same width" (is_cut_out: Bool) {
  width = each(203, 204)
  holes = [circle(-1_000, 0, 1_000, 64), circle(1_000 + width, 0, 1_000, 64)]
  panel = Shape { outlines: [rectangle(-4_000, -4_000, 4_000, 4_000)] + holes }
  expect nearly_covers(marks_for([panel], is_cut_out), Point { x: 100, y: 0 }) == (width == 203)
}

test "a thin strip is marked if a least area takes the sliver that's left of it" (
  is_cut_out: Bool,
) {
  // It's 199.1 wide, but the pen's flat side falls short of 100.
  strip = outline([(0, 0), (5_000, 1_000), (4_960, 1_195), (-40, 195)])
  expect marks_for([shape(strip)], is_cut_out, 5, 0).is_empty()

  marks = marks_for([shape(strip)], is_cut_out, 5, 100_000)
  expect marks.size == 1 and strip.all(corner => nearly_covers(marks, corner))
}

test "a thin part that a least area takes is marked whole, and a wider one in its middle" (
  heading: u8,
  is_cut_out: Bool,
) {
  turn = turn_to(heading)
  (tolerance, width) = (each(1, 1_000), each(197, 198, 199, 212))
  strip = shape(turned(rectangle(0, 0, 3_000, width), turn))
  disc = shape(turned(circle(0, -2_000, width / 2, 64), turn))
  marks = marks_for([strip, disc], is_cut_out, tolerance, 100_000)
  for middle in [turned_point(1_500, 100, turn), turned_point(0, -2_000, turn)] {
    expect nearly_covers(marks, middle)
  }

  for rim in [turned_point(1_500, 10, turn), turned_point(0, -2_080, turn)] {
    expect nearly_covers(marks, rim) == (width < 200)
  }
}

test "a sliver that's taken has its whole feature marked, up to 6 units wide" (is_cut_out: Bool) {
  (spare, extra) = (each(1, 6, 7), each(0, 1))
  (strip, left) = (rectangle(0, 0, 1_200, 200 + spare), rectangle(100, 100, 1_100, 100 + spare))
  expect marks_for([shape(strip)], is_cut_out, 1, 1_000 * spare + extra)
    == if extra == 0 { [] } else if spare <= 6 { [solid(strip)] } else { [solid(left)] }
}

test "a thin ring that a least area takes is marked, and its island isn't" (is_cut_out: Bool) {
  // It's round, since a square frame would be sturdy at its corners.
  ring = Shape { outlines: [circle(0, 0, 1_500, 200), circle(0, 0, 1_296, 200)] }
  drawing = [ring, shape(rectangle(-500, -500, 500, 500))]
  expect marks_for(drawing, is_cut_out, 1, 0).all(mark => mark.holes.is_empty())

  marks = marks_for(drawing, is_cut_out, 1, 100_000)
  expect hole_counts(marks) == [1]
  expect covers(marks, Point { x: 1_400, y: 0 })
  expect not nearly_covers(marks, Point { x: 0, y: 0 })
}

test "a least area keeps every mark, and adds none that's deep in a part that I get back" (
  seed: u64,
  fraction: u8,
  is_inward: Bool,
) {
  shapes = awkward_shapes(seed)
  before = weld(shapes).map(model.as_shape)
  sides = model.sides_of(before)
  distance = 1 + model.extent(before).x / (4 + Int(fraction) / 4)
  (signed, tolerance) = (if is_inward { -distance } else { distance }, 1 + distance / 50)
  least_area = each(1 + min(distance, 1_000_000_000).pow(2) / 2, outlines.max_least_area)
  (whole, sifted) =
    (offset(shapes, signed, tolerance), offset(shapes, signed, tolerance, least_area))
  (plain, marks) = (whole.vanished, sifted.vanished)
  large = whole.pieces.filter(piece => model.twice_material(piece) >= 2 * least_area)
  model.expect_clean(marks)

  for point in model.probes(model.sides_of(plain.map(model.as_shape)) + sides, seed, 100) {
    if covers(plain, point) { expect nearly_covers(marks, point) }
    if model.distance_to(sides, point) > 1.5 * F64(distance) + 10.0 {
      is_taken =
        model.cover(large, point) == 0 and model.cover(whole.pieces + sifted.pieces, point) > 0
      expect nearly_covers(marks, point) == is_taken
    }
  }
}
