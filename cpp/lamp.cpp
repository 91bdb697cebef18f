// A small cutting application. It draws one side of a plywood lamp, bridges its islands, allows for
// the width that the laser burns away (the kerf), writes before.svg and after.svg, and runs a
// simulated machine.
//
//     lamp FOLDER [KERF_IN_MICROMETERS [REACH_IN_MICROMETERS]]
#include <cmath>
#include <cstdio>
#include <cstdlib>
#include <fstream>

#include "outlines.hpp"

using namespace outlines;

// ---- The drawing, in millimeters, on a grid of micrometers ----

static Point at(double x, double y) { return {std::llround(x * 1000), std::llround(y * 1000)}; }

static Outline rectangle(double left, double bottom, double right, double top) {
  return {at(left, bottom), at(right, bottom), at(right, top), at(left, top)};
}

static Outline circle(double x, double y, double radius) {
  Outline points;
  for (int i = 0; i < 96; i++) points.push_back(at(x + radius * cos(i * M_PI / 48), y + radius * sin(i * M_PI / 48)));
  return points;
}

// Drawn in one stroke that crosses itself.
static Shape star(double x, double y, double radius) {
  Outline points;
  for (int i = 0; i < 5; i++) points.push_back(at(x + radius * sin(i * 0.8 * M_PI), y + radius * cos(i * 0.8 * M_PI)));
  return {{points}, Fill::nonzero};
}

static Shapes panel_and_lettering() {
  Shapes shapes = {
      {{rectangle(4, 0, 136, 80), rectangle(12, 24, 128, 68)}},  // The frame.
      {{rectangle(18, 24, 24, 56)}},                             // L, which stands on the sill.
      {{rectangle(24, 24, 38, 30)}},
      {{circle(57, 40, 16.5), circle(57, 40, 11)}},  // O, with a star as an island inside it.
      star(57, 40, 8),
      {{{at(74, 56), at(85, 24), at(91, 24), at(102, 56), at(95.5, 56), at(88, 33), at(80.5, 56)}}},  // V
      {{rectangle(105, 24, 111, 56)}},                                                                // E
  };
  for (double y : {24, 37, 50}) shapes.push_back({{rectangle(111, y, 123, y + 6)}});

  // Fingers for the corner joints, each of which shares an edge with the frame.
  for (double y = 0; y < 80; y += 20) {
    shapes.push_back({{rectangle(0, y, 4, y + 10)}});
    shapes.push_back({{rectangle(136, y + 10, 140, y + 20)}});
  }
  return shapes;
}

static Shapes slots() {
  Shapes cutters;
  for (double x = 20; x < 120; x += 40) cutters.push_back({{rectangle(x, 4, x + 20, 8)}});

  // Slits for the light, which get finer until the laser can't cut them.
  for (int i = 0; i < 12; i++) cutters.push_back({{rectangle(25 + 8 * i, 12, 25 + 8 * i + 3 * pow(0.75, i), 20)}});
  for (double x = 22; x < 120; x += 12) cutters.push_back({{circle(x, 74, 2)}});
  return cutters;
}

// ---- Pictures ----

static std::string path(const Shape &shape, const std::string &style) {
  std::string steps;
  for (const Outline &outline : shape.outlines) {
    const char *command = "M";
    for (Point point : outline) {
      steps += command + std::to_string(point.x / 100.0 + 50) + " " + std::to_string(850 - point.y / 100.0);
      command = " L";
    }
    steps += " Z ";
  }
  std::string rule = shape.fill == Fill::even_odd ? "evenodd" : "nonzero";
  return "<path d='" + steps + "' fill-rule='" + rule + "' " + style + "/>\n";
}

static std::string paths(const Shapes &shapes, const std::string &style) {
  std::string all;
  for (const Shape &shape : shapes) all += path(shape, style);
  return all;
}

static void save(const std::string &name, const std::string &body) {
  std::ofstream file(name);
  file << "<svg xmlns='http://www.w3.org/2000/svg' width='1500' height='900' viewBox='0 0 1500 900'>\n"
       << "<rect width='1500' height='900' fill='#fffaf0'/>\n"
       << body << "</svg>\n";
  file.close();
  if (!file) throw std::runtime_error("can't write " + name);
}

// ---- The machine ----

struct Machine {
  int cuts = 0;
  double millimeters = 0;

  void cut(const Outline &outline) {
    Point head = outline.back();
    for (Point next : outline) {
      millimeters += std::hypot(next.x - head.x, next.y - head.y) / 1000;
      head = next;
    }
    cuts++;
  }

  // A piece drops out of the sheet once it's cut free, so islands go first, and then holes.
  void run(const Pieces &pieces) {
    for (auto piece = pieces.rbegin(); piece != pieces.rend(); ++piece) {
      for (const Outline &hole : piece->holes) cut(hole);
      cut(piece->outer);
    }
  }
};

static int64_t positive(const char *text, const std::string &name) {
  char *rest = nullptr;
  int64_t number = std::strtoll(text, &rest, 10);
  if (number <= 0 || *rest) throw std::runtime_error("the " + name + " has to be a positive whole number");
  return number;
}

int main(int count, char **arguments) try {
  if (count < 2 || count > 4) throw std::runtime_error("usage: lamp FOLDER [KERF_IN_MICROMETERS [REACH_IN_MICROMETERS]]");
  std::string folder = arguments[1];
  int64_t kerf = count > 2 ? positive(arguments[2], "kerf") : 300;
  int64_t reach = count > 3 ? positive(arguments[3], "reach") : 5000;

  Shapes drawing = panel_and_lettering(), cutters = slots();
  Pieces part = subtract(drawing, cutters);  // This welds the drawing too.
  Bridged held = bridge(as_shapes(part), 1500, reach);
  Offset beam = offset(as_shapes(held.pieces), kerf / 2);

  const std::string wood = "fill='#e3c08d' stroke='#4a2f14' stroke-width='1.5'";
  save(folder + "/before.svg", paths(drawing, wood) + paths(cutters, "fill='#9cc7ee' stroke='#1f5f9e'"));
  save(folder + "/after.svg", paths(as_shapes(beam.pieces), wood) +
                                  paths(as_shapes(beam.vanished), "fill='#e0202a' stroke='#e0202a' stroke-width='6'"));

  Machine machine;
  machine.run(beam.pieces);
  std::printf("%zu pieces, %d cuts, %.0f mm\n", beam.pieces.size(), machine.cuts, machine.millimeters);
  std::printf("%zu bridges, %zu loose pieces\n", held.bridges.size(), held.loose.size());
  for (size_t piece : held.loose) {
    Point corner = held.pieces[piece].outer[0];
    std::printf("a loose piece will fall out near (%.1f, %.1f) mm\n", corner.x / 1000.0, corner.y / 1000.0);
  }
  for (size_t bridge : held.weak) {
    Point end = held.bridges[bridge].to;
    std::printf("a weak bridge could snap near (%.1f, %.1f) mm\n", end.x / 1000.0, end.y / 1000.0);
  }
  for (const Piece &mark : beam.vanished) {
    std::printf("too narrow to cut near (%.1f, %.1f) mm\n", mark.outer[0].x / 1000.0, mark.outer[0].y / 1000.0);
  }
} catch (const std::exception &error) {
  std::fprintf(stderr, "lamp: %s\n", error.what());
  return 1;
}
