// Runs large and awkward drawings, checks their counts and prints how long each took.
//
//     large_test [SCALE]
#include <chrono>
#include <cmath>
#include <ctime>
#include <random>

#include "checks.hpp"

using namespace outlines;

static Outline circle(int64_t x, int64_t y, double radius, int sides) {
  Outline points;
  for (int i = 0; i < sides; i++) {
    double angle = 2 * M_PI * i / sides;
    points.push_back({x + std::llround(radius * cos(angle)), y + std::llround(radius * sin(angle))});
  }
  return points;
}

template <class F>
static auto timed(const char *name, const Shapes &shapes, F call) {
  size_t points = 0;
  for (const Shape &shape : shapes) {
    for (const Outline &outline : shape.outlines) points += outline.size();
  }

  auto start = std::chrono::steady_clock::now();
  auto result = call(shapes);
  std::chrono::duration<double> taken = std::chrono::steady_clock::now() - start;
  std::printf("%-36s %9zu points %7.2f s\n", name, points, taken.count());
  return result;
}

static Pieces plain_weld(const Shapes &shapes) { return weld(shapes); }
static Pieces slack_weld(const Shapes &shapes) { return weld(shapes, 2); }
static Bridged far_bridge(const Shapes &shapes) { return bridge(shapes, 400, 100'000'000'000); }

// The heap's limit stands in for a limit on time, since it doesn't depend on the machine.
static Offset offset_within(size_t bytes, const Shapes &shapes, int64_t distance, const char *what) {
  detail::Call call;
  call.heap.limit = bytes;
  outlines_OffsetOrProblem result;
  auto status = outlines_try_offset(&call.heap, detail::Lent(shapes).slice(), distance, 1, 0, &result);
  expect(status == outlines_RETURNED && result.kind == outlines_OffsetOrProblem_ok, what);
  return {detail::copy(result.ok.pieces), detail::copy(result.ok.vanished)};
}

static bool holds_all(const Bridged &result, size_t islands) {
  return result.pieces.size() == 1 && result.bridges.size() == islands && result.loose.empty();
}

static bool is_one_solid(const Pieces &pieces) { return pieces.size() == 1 && pieces[0].holes.empty(); }

static void test_sheet_of_letters(size_t count) {
  Shapes letters;
  for (size_t i = 0; i < count; i++) {
    int64_t x = i % 100 * 10'000, y = i / 100 * 10'000 + i % 7;
    letters.push_back({{circle(x, y, 4000, 60), circle(x, y, 3000, 40)}});
  }

  expect(timed("weld letters", letters, plain_weld).size() == count, "each letter is a piece");
  expect(timed("  with a slack of 2", letters, slack_weld).size() == count, "a slack leaves letters apart");
  Pieces stencil = timed("subtract letters", letters, [](const Shapes &cutters) {
    return subtract({box(-9000, -9000, 1'000'000, 1'000'000'000)}, cutters);
  });
  expect(stencil.size() == count + 1 && stencil[0].holes.size() == count, "each letter leaves an island");

  Offset kerf = timed("offset by a kerf", as_shapes(stencil), [](const Shapes &all) { return offset(all, 100); });
  expect(kerf.pieces.size() == count + 1 && kerf.vanished.empty(), "a kerf loses nothing");
  expect(holds_all(timed("  or bridge them", as_shapes(stencil), far_bridge), count), "each island is held");
  Offset lost = timed("offset until the letters vanish", letters, [](const Shapes &all) { return offset(all, -600); });
  expect(lost.pieces.empty() && lost.vanished.size() == count, "each lost letter is marked");
}

// Each cell has a pinhole, and a window with a crumb in it.
static void test_pinholes(size_t count) {
  Shapes sheet{box(-9000, -9000, 1'000'000, 1'000'000'000)};
  for (size_t i = 0; i < count; i++) {
    int64_t x = i % 100 * 10'000, y = i / 100 * 10'000 + i % 7;
    for (double radius : {3000, 400}) sheet[0].outlines.push_back(circle(x, y, radius, 40));
    sheet[0].outlines.push_back(circle(x + 5000, y, i % 2 ? 102 : 300, 20));
  }

  auto has_only_windows = [=](const Pieces &pieces) { return pieces.size() == 1 && pieces[0].holes.size() == count; };
  expect(timed("weld pinholes and crumbs", sheet, plain_weld).size() == count + 1, "each crumb is a piece");
  Pieces sifted = timed("  with a least area", sheet, [](const Shapes &all) { return weld(all, 0, 1'000'000); });
  expect(has_only_windows(sifted), "a weld loses each pinhole and crumb");

  timed("offset them by a kerf", sheet, [](const Shapes &all) { return offset(all, 100); });
  Offset kerf = timed("  with a least area", sheet, [](const Shapes &all) { return offset(all, 100, 1, 1'000'000); });
  expect(has_only_windows(kerf.pieces), "an offset loses each pinhole and crumb");
  expect(kerf.vanished.size() == 2 * count, "each pinhole and crumb is marked");
  kerf = timed("  with the largest one", sheet, [](const Shapes &all) {
    return offset(all, 100, 1, 1'000'000'000'000'000'000);
  });
  expect(kerf.pieces.empty() && kerf.vanished.size() == count + 1, "the largest least area leaves only marks");
}

static void test_square_islands() {
  Shapes field{{{rectangle(-5000, -5000, 206'000, 206'000), rectangle(0, 0, 201'000, 201'000)}}};
  for (int64_t x = 1000; x <= 199'000; x += 2000) {
    for (int64_t y = 1000; y <= 199'000; y += 2000) field.push_back(box(x, y, x + 1000, y + 1000));
  }

  Bridged held = timed("bridge square islands", field, far_bridge);
  expect(holds_all(held, 10'000) && held.pieces[0].holes.size() == 1, "10,000 islands leave one hole");
  expect(held.weak.empty(), "each bridge is firm");
  for (Bridge line : held.bridges) {
    expect(std::hypot(line.to.x - line.from.x, line.to.y - line.from.y) == 1000, "each bridge is 1000 long");
  }

  // Every strip overlaps all the others.
  held = timed("  with the widest bridges", field, [](const Shapes &all) { return bridge(all, 100'000'000'000, 1000); });
  expect(holds_all(held, 10'000) && is_one_solid(held.pieces), "the widest bridges fill the hole");
  expect(held.weak.size() == 10'000, "each island is a crumb to the widest bridges");
}

// Half of the points are in the hole's own outline, which is far from all of its islands.
static void test_shared_hole(int count) {
  Shapes window{{{circle(0, 0, 2e8, 100), circle(500'000, 500'000, 1e8, 50 * count)}}};
  for (int i = 0; i < count; i++) window.push_back({{circle(i % 100 * 10'000, i / 100 * 10'000 + i % 7, 3000, 50)}});

  timed("offset islands that share a hole", window, [](const Shapes &all) { return offset(all, 100); });
  expect(holds_all(timed("  or bridge them", window, far_bridge), count), "each island in the hole is held");
  Bridged level = timed("  or with level bridges", window, [](const Shapes &all) {
    return bridge(all, 400, 100'000'000'000, Direction::level);
  });
  expect(holds_all(level, count), "level bridges hold each island");
}

static void test_tiles(int64_t side) {
  Shapes tiles, black;
  for (int64_t i = 0; i < side * side; i++) {
    int64_t x = i % side, y = i / side;
    tiles.push_back(box(x, y, x + 1, y + 1));
    if ((x + y) % 2 == 0) black.push_back(tiles.back());
  }

  Pieces floor = timed("weld tiles", tiles, plain_weld);
  expect(floor.size() == 1 && floor[0].outer == rectangle(0, 0, side, side) && floor[0].holes.empty(), "no seams");
  expect(is_one_solid(timed("  with a slack of 2", tiles, slack_weld)), "no seams with a slack");
  expect(timed("weld a checkerboard", black, plain_weld).size() == black.size(), "corners don't join squares");
}

// Every edge is a near miss, and there's a pocket at every corner.
static void test_loose_tiles(int64_t side) {
  Shapes tiles;
  for (int64_t i = 0; i < side * side; i++) {
    int64_t x = i % side * 100, y = i / side * 100;
    tiles.push_back(box(x, y, x + 98, y + 98));
  }

  expect(timed("weld loose tiles", tiles, plain_weld).size() == tiles.size(), "loose tiles stay apart");
  expect(is_one_solid(timed("  with a slack of 2", tiles, slack_weld)), "a slack makes them one floor");
}

// Two flattenings of one circle, with sides about 3 units long.
static void test_fine_seam(int sides) {
  Shapes disc{{{circle(0, 0, sides / 2.0, sides)}}}, cutter{{{circle(0, 0, sides / 2.0, sides - 7)}}};
  Shapes both{disc[0], cutter[0]};
  Pieces shavings = timed("subtract along a fine seam", both, [&](const Shapes &) { return subtract(disc, cutter); });
  expect(!shavings.empty(), "rounding leaves shavings");
  shavings = timed("  with a slack of 2", both, [&](const Shapes &) { return subtract(disc, cutter, 2); });
  expect(shavings.empty(), "a slack leaves none");
}

static void test_lattice(int64_t bars) {
  Shapes strips;
  for (int64_t at = 0; at < bars * 100; at += 100) {
    int64_t end = bars * 100 + 100;
    strips.push_back({{{{-100, at}, {end, at + 37}, {end, at + 67}, {-100, at + 30}}}});
    strips.push_back({{{{at, -100}, {at + 30, -100}, {at + 71, end}, {at + 41, end}}}});
  }

  Pieces lattice = timed("weld a slanting lattice", strips, plain_weld);
  expect(lattice.size() == 1 && int64_t(lattice[0].holes.size()) == (bars - 1) * (bars - 1), "a hole in each cell");
}

static void test_nesting(int64_t depth) {
  Shape target;
  for (int64_t i = 1; i <= 2 * depth; i++) target.outlines.push_back(rectangle(-9 * i, -9 * i, 9 * i, 9 * i));

  Offset grown = timed("offset nested frames", {target}, [](const Shapes &all) { return offset(all, 1); });
  expect(int64_t(grown.pieces.size()) == depth, "each frame is a piece");
  for (const Piece &frame : grown.pieces) {
    expect(frame.holes.size() == 1 && frame.holes[0][0].x == frame.outer[0].x + 11, "each frame has its own hole");
  }
  Offset sifted = timed("  with a least area", {target}, [=](const Shapes &all) {
    return offset(all, 1, 1, 500 * depth);
  });
  expect(!sifted.pieces.empty() && sifted.pieces.size() < grown.pieces.size(), "the inner frames go");
  expect(holds_all(timed("  or bridge them", {target}, far_bridge), depth - 1), "each frame holds the next");
}

static void test_fine_curve(int sides) {
  Shape ring{{circle(0, 0, 5e8, sides), circle(0, 0, 4e8, sides)}};
  Offset kerf = timed("offset a fine curve, in nanometers", {ring}, [](const Shapes &all) { return offset(all, 100'000); });
  expect(kerf.pieces.size() == 1 && kerf.pieces[0].holes.size() == 1 && kerf.vanished.empty(), "a ring stays a ring");
}

// Rounding makes a curve with such short sides slightly jagged.
static void test_jagged_curve(const char *name, int sides, int64_t distance) {
  Offset disc = timed(name, {{{circle(0, 0, 50'000, sides)}}}, [&](const Shapes &all) {
    return offset_within(200'000'000, all, distance, "a jagged disc is offset within 200 MB");
  });
  expect(is_one_solid(disc.pieces), "a disc stays whole");
  expect(disc.vanished.empty(), "a disc loses nothing");
}

// Each dot's offset overlaps thousands of others.
static void test_backing_plate() {
  Shapes dots;
  for (int64_t i = 0; i < 10'000; i++) dots.push_back({{circle(i % 100 * 2000, i / 100 * 2000, 500, 16)}});

  Offset touching = timed("grow dots until they touch", dots, [](const Shapes &all) { return offset(all, 1500); });
  expect(is_one_solid(touching.pieces), "the dots join");

  Offset plate = timed("  or into a backing plate", dots, [](const Shapes &all) {
    return offset_within(1'000'000'000, all, 40'000, "a plate takes under 1 GB");
  });
  expect(is_one_solid(plate.pieces), "the plate is one piece with no hole");
  expect(plate.vanished.size() == 1 && plate.vanished[0].holes.size() >= 98 * 98, "the gaps between dots are marked");

  Point low{0, 0}, high{0, 0};
  for (Point corner : plate.pieces[0].outer) {
    low = {std::min(low.x, corner.x), std::min(low.y, corner.y)};
    high = {std::max(high.x, corner.x), std::max(high.y, corner.y)};
  }
  expect(low == Point{-40'500, -40'500} && high == Point{238'500, 238'500}, "the plate has its border");
}

// However far the pen reaches over a crowd, it should take about as long as when they just touch.
static void test_crowd(const char *name, const Shapes &shapes, int64_t sign) {
  auto processor_time = [&](const char *title, int64_t distance) {
    std::clock_t start = std::clock();
    timed(title, shapes, [&](const Shapes &all) { return offset(all, sign * distance); });
    return std::clock() - start;
  };

  std::clock_t touching = processor_time(name, 1500);
  expect(processor_time("  or by 40 times as much", 60'000) <= 3 * touching, "a wide pen is about as quick");
}

static void test_crowds() {
  std::mt19937 random(1);
  Shapes halftone, squares;
  for (int64_t i = 0; i < 3600; i++) {
    int64_t x = i % 60 * 2000, y = i / 60 * 2000;
    halftone.push_back({{circle(x + random() % 500, y + random() % 500, 200 + random() % 500, 16)}});
    squares.push_back(box(x, y, x + 1000, y + 1000));
  }

  test_crowd("grow a jostled halftone", halftone, 1);
  test_crowd("shrink a perforated sheet", as_shapes(subtract({box(-99'000, -99'000, 220'000, 220'000)}, squares)), -1);
}

// On so small a grid, nearly every pixel is hot. The library's own check is the test here.
static void test_scribble(int points) {
  std::mt19937 random(1);
  Outline scribble;
  for (int i = 0; i < points; i++) scribble.push_back({int64_t(random() % 500), int64_t(random() % 500)});
  expect(!timed("weld a scribble", {{{scribble}}}, plain_weld).empty(), "a scribble has some material");
}

int main(int count, char **arguments) {
  int scale = count > 1 ? std::atoi(arguments[1]) : 1;
  expect(scale >= 1, "the scale is a positive number");

  test_sheet_of_letters(1000 * scale);
  test_pinholes(1000 * scale);
  test_square_islands();
  test_shared_hole(1000 * scale);
  test_tiles(std::llround(160 * std::sqrt(scale)));
  test_loose_tiles(std::llround(160 * std::sqrt(scale)));
  test_fine_seam(50'000 * scale);
  test_lattice(std::llround(160 * std::sqrt(scale)));
  test_nesting(5000 * scale);
  test_fine_curve(50'000 * scale);
  test_jagged_curve("grow a jagged disc by 20%", 36'000, 10'000);
  test_jagged_curve("shrink a jagged disc by 99%", 20'000, -49'500);
  test_crowds();
  test_backing_plate();
  test_scribble(std::llround(600 * std::sqrt(scale)));
}
