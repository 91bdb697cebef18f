// Checks that values and errors get across the C++ boundary intact.
#include <pthread.h>

#include <thread>

#include "checks.hpp"

using namespace outlines;

template <class F>
static std::string refusal(F call) {
  try {
    call();
  } catch (const std::invalid_argument &error) {
    return error.what();
  }
  return "no refusal";
}

static void test_pieces() {
  Pieces welded = weld({box(0, 0, 5, 10), box(5, 0, 10, 10)});
  expect(welded.size() == 1 && welded[0].outer == rectangle(0, 0, 10, 10), "a shared edge welds");

  Shape letter{{rectangle(2, 2, 8, 8), rectangle(4, 4, 6, 6)}};
  Pieces cut = subtract(as_shapes(welded), {letter});
  expect(cut.size() == 2 && cut[1].outer == rectangle(4, 4, 6, 6), "an island is its own piece");
  expect(cut[0].holes == std::vector<Outline>{{{2, 2}, {2, 8}, {8, 8}, {8, 2}}}, "a hole runs clockwise");
  expect(weld(as_shapes(cut))[0].holes == cut[0].holes, "a result can be passed back");

  letter.fill = Fill::nonzero;
  expect(weld({letter})[0].holes.empty(), "the fill gets across");
  expect(weld({}).empty() && weld({Shape{}, Shape{{Outline{}}}}).empty(), "empty vectors are fine");
}

static void test_slack() {
  Shapes apart{box(0, 0, 1000, 1000), box(1002, 0, 2000, 1000)};
  expect(weld(apart).size() == 2 && weld(apart, 2).size() == 1, "a weld's slack gets across");

  Shapes panel{box(0, 0, 1000, 1000)}, slots{box(100, 100, 500, 900), box(502, 100, 900, 900)};
  expect(subtract(panel, slots)[0].holes.size() == 2 && subtract(panel, slots, 2)[0].holes.size() == 1,
         "a subtraction's slack gets across");
}

static void test_offset() {
  Offset shrunk = offset({box(0, 0, 900, 900), box(2000, 0, 2900, 50)}, -100);
  expect(shrunk.pieces.size() == 1 && shrunk.pieces[0].outer == rectangle(100, 100, 800, 800), "a panel shrinks");
  expect(shrunk.vanished.size() == 1 && shrunk.vanished[0].outer == rectangle(2000, 0, 2900, 50), "a strip is marked");
}

static void test_least_area() {
  Shapes panel{box(0, 0, 10000, 10000)}, with_crumb{panel[0], box(11000, 0, 11030, 20)};
  expect(weld(with_crumb, 0, 600).size() == 2 && weld(with_crumb, 0, 601).size() == 1, "a weld's least area gets across");

  Shapes pin{box(1000, 1000, 1050, 1050)};
  expect(subtract(panel, pin, 0, 2500)[0].holes.size() == 1 && subtract(panel, pin, 0, 2501)[0].holes.empty(),
         "a subtraction's least area gets across");
  expect(offset(pin, -10, 1, 900).pieces.size() == 1 && offset(pin, -10, 1, 901).pieces.empty(),
         "an offset's least area gets across");
}

static void test_bridge() {
  Shapes framed{{{rectangle(0, 0, 10000, 10000), rectangle(2000, 2000, 8000, 8000)}}, box(3000, 4000, 6000, 6500)};
  Bridged held = bridge(framed, 400, 5000);
  expect(held.pieces.size() == 1 && held.bridges.size() == 1 && held.loose.empty(), "an island is held");
  expect(held.bridges[0].from == Point{2000, 5250} && held.bridges[0].to == Point{3000, 5250}, "a bridge gets across");
  expect(bridge(framed, 400, 1499, Direction::level).loose.empty(), "a level bridge reaches");
  expect(bridge(framed, 400, 1499, Direction::upright).loose == std::vector<size_t>{1}, "an upright one doesn't");

  expect(held.weak.empty(), "a firm bridge isn't weak");
  framed.push_back(box(7000, 5000, 7003, 5003));
  expect(bridge(framed, 400, 5000).weak == std::vector<size_t>{0}, "a weak bridge gets across");

  Bridged nothing = bridge({}, 400, 5000);
  expect(nothing.pieces.empty() && nothing.bridges.empty() && nothing.loose.empty(), "no shapes give empty lists");
}

static void test_refusals() {
  expect(refusal([] { bridge({}, 9, 0); }) == "the width has to be from 10 to 100000000000", "a width is refused");
  expect(refusal([] { bridge({}, 10, -1); }) == "the reach has to be from 0 to 100000000000", "a reach is refused");
  expect(refusal([] { offset({}, INT64_MIN); }) == "the distance is beyond 100000000000", "a distance is refused");
  expect(refusal([] { offset({}, 1, 0); }) == "the tolerance has to be at least 1", "a tolerance is refused");
  expect(refusal([] { weld({}, -1); }) == "the slack has to be from 0 to 100000000000", "a slack is refused");
  expect(refusal([] { subtract({}, {box(0, 0, 1, 1), box(0, 0, 1, INT64_MAX)}); }) ==
             "point 2 of outline 0 of cutter 1 has a coordinate beyond 100000000000",
         "a stray point is named");

  for (int64_t area : {int64_t(-1), int64_t(1'000'000'000'000'000'001)}) {
    std::string message = "the least area has to be from 0 to 1000000000000000000";
    expect(refusal([=] { weld({}, 0, area); }) == message, "a weld's least area is refused");
    expect(refusal([=] { subtract({}, {}, 0, area); }) == message, "a subtraction's least area is refused");
    expect(refusal([=] { offset({}, 1, 1, area); }) == message, "an offset's least area is refused");
  }
}

static void test_threads() {
  Shapes slots;
  for (int i = 0; i < 200; i++) slots.push_back(box(4 * i + 1, 1, 4 * i + 3, 9));

  std::vector<std::thread> threads;
  for (int i = 0; i < 4; i++) {
    threads.emplace_back([&] {
      for (int run = 0; run < 20; run++) {
        expect(subtract({box(0, 0, 800, 10)}, slots).at(0).holes.size() == 200, "threads share a drawing");
      }
    });
  }
  for (std::thread &thread : threads) thread.join();
}

// Bridges some strips and offsets them until they vanish, on a thread with that much stack, and
// says how it went.
static std::string outcome_with_stack(size_t kilobytes) {
  auto run = [](void *outcome) -> void * {
    Shapes strips;
    for (int i = 0; i < 5000; i++) strips.push_back(box(10 * i, 0, 10 * i + 5, 900));
    Shapes framed = strips;
    framed.push_back({{rectangle(-20, -20, 50020, 920), rectangle(-10, -10, 50010, 910)}});
    try {
      expect(bridge(framed, 10, 10).loose.empty(), "the strips are held");
      *static_cast<std::string *>(outcome) = std::to_string(offset(strips, -3).vanished.size()) + " marks";
    } catch (const std::logic_error &) {
      *static_cast<std::string *>(outcome) = "stopped";
    }
    return nullptr;
  };

  std::string outcome;
  pthread_attr_t attributes;
  pthread_t thread;
  pthread_attr_init(&attributes);
  expect(pthread_attr_setstacksize(&attributes, kilobytes * 1024) == 0, "a thread can have that stack");
  expect(pthread_create(&thread, &attributes, run, &outcome) == 0, "a thread starts");
  pthread_join(thread, nullptr);
  pthread_attr_destroy(&attributes);
  return outcome;
}

static void test_stack() {
  expect(outcome_with_stack(32) == "stopped", "a call that's stopped throws, and doesn't crash");
  expect(outcome_with_stack(128) == "5000 marks", "128 KB of stack is enough");
}

int main() {
  test_pieces();
  test_slack();
  test_offset();
  test_least_area();
  test_bridge();
  test_refusals();
  test_threads();
  test_stack();
}
