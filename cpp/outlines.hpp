// The library in C++ terms: vectors in, vectors out, and exceptions for errors. The generated
// outlines.h documents each call. Nothing is kept between calls, so any thread may make them.
//
// A call throws std::invalid_argument for a number that's out of range, std::bad_alloc if memory
// runs out, and std::logic_error if one of the library's checks on its own work fails.
#pragma once

#include <new>
#include <stdexcept>
#include <string>
#include <vector>

// Otherwise the C types are hidden, and g++ warns about each class that holds a Point.
#ifndef STET_HIDES_NOTHING
#define STET_HIDES_NOTHING
#endif
#include "outlines.h"

inline bool operator==(outlines_Point a, outlines_Point b) { return a.x == b.x && a.y == b.y; }

namespace outlines {

using Point = outlines_Point;
using Outline = std::vector<Point>;

enum class Fill : outlines_Fill { even_odd = outlines_Fill_even_odd, nonzero = outlines_Fill_nonzero };

struct Shape {
  std::vector<Outline> outlines;
  Fill fill = Fill::even_odd;
};

struct Piece {
  Outline outer;
  std::vector<Outline> holes;
};

using Shapes = std::vector<Shape>;
using Pieces = std::vector<Piece>;

struct Offset {
  Pieces pieces;
  Pieces vanished;  // Patches over the thin features that were lost, and over what the least area took.
};

enum class Direction : outlines_Direction {
  any = outlines_Direction_any,
  upright = outlines_Direction_upright,
  level = outlines_Direction_level,
};

using Bridge = outlines_Bridge;  // A line `from` the piece that was held `to` an island.

struct Bridged {
  Pieces pieces;
  std::vector<Bridge> bridges;  // In the order that they were taken.
  std::vector<size_t> loose;    // The positions of the pieces that are still islands.
  std::vector<size_t> weak;     // The positions of the bridges that hang on too little at one end.
};

// Turns one call's result into the next call's argument.
inline Shapes as_shapes(const Pieces &pieces) {
  Shapes shapes;
  for (const Piece &piece : pieces) {
    shapes.push_back({{piece.outer}});
    shapes.back().outlines.insert(shapes.back().outlines.end(), piece.holes.begin(), piece.holes.end());
  }
  return shapes;
}

namespace detail {

// Lends shapes to the library without copying their points. It never writes to a list whose
// capacity is 0.
class Lent {
 public:
  explicit Lent(const Shapes &shapes) : lists_(shapes.size()) {
    for (size_t i = 0; i < shapes.size(); i++) {
      for (const Outline &outline : shapes[i].outlines) {
        lists_[i].push_back({const_cast<Point *>(outline.data()), outline.size(), 0});
      }
      shapes_.push_back({{lists_[i].data(), lists_[i].size(), 0}, outlines_Fill(shapes[i].fill)});
    }
  }
  Lent(const Lent &) = delete;

  outlines_ShapeSlice slice() const { return {shapes_.data(), shapes_.size()}; }

 private:
  std::vector<std::vector<outlines_PointList>> lists_;
  std::vector<outlines_Shape> shapes_;
};

// Owns all the memory of one call, including its result.
struct Call {
  outlines_Heap heap{};

  Call() = default;
  Call(const Call &) = delete;
  ~Call() { outlines_free_heap(&heap); }

  static void check(outlines_TryStatus status) {
    if (status == outlines_OUT_OF_MEMORY) throw std::bad_alloc();
    if (status != outlines_RETURNED) throw std::logic_error(outlines_stopped());
  }

  [[noreturn]] void refuse(const outlines_Problem &problem) {
    outlines_Text text;
    check(outlines_try_describe(&heap, &problem, &text));
    throw std::invalid_argument(std::string(text.data, text.size));
  }
};

inline Outline copy(const outlines_PointList &list) { return {list.data, list.data + list.size}; }

inline Pieces copy(const outlines_PieceList &list) {
  Pieces pieces(list.size);
  for (size_t i = 0; i < list.size; i++) {
    const outlines_Piece &piece = list.data[i];
    pieces[i].outer = copy(piece.outer);
    for (size_t j = 0; j < piece.holes.size; j++) pieces[i].holes.push_back(copy(piece.holes.data[j]));
  }
  return pieces;
}

}  // namespace detail

inline Pieces weld(const Shapes &shapes, int64_t slack = 0, int64_t least_area = 0) {
  detail::Call call;
  outlines_PieceListOrProblem result;
  call.check(outlines_try_weld(&call.heap, detail::Lent(shapes).slice(), slack, least_area, &result));
  if (result.kind == outlines_PieceListOrProblem_failed) call.refuse(result.failed);
  return detail::copy(result.ok);
}

inline Pieces subtract(const Shapes &shapes, const Shapes &cutters, int64_t slack = 0, int64_t least_area = 0) {
  detail::Call call;
  outlines_PieceListOrProblem result;
  call.check(outlines_try_subtract(&call.heap, detail::Lent(shapes).slice(), detail::Lent(cutters).slice(), slack,
                                   least_area, &result));
  if (result.kind == outlines_PieceListOrProblem_failed) call.refuse(result.failed);
  return detail::copy(result.ok);
}

inline Offset offset(const Shapes &shapes, int64_t distance, int64_t tolerance = 1, int64_t least_area = 0) {
  detail::Call call;
  outlines_OffsetOrProblem result;
  call.check(outlines_try_offset(&call.heap, detail::Lent(shapes).slice(), distance, tolerance, least_area, &result));
  if (result.kind == outlines_OffsetOrProblem_failed) call.refuse(result.failed);
  return {detail::copy(result.ok.pieces), detail::copy(result.ok.vanished)};
}

inline Bridged bridge(const Shapes &shapes, int64_t width, int64_t reach, Direction direction = Direction::any) {
  detail::Call call;
  outlines_BridgedOrProblem result;
  call.check(outlines_try_bridge(&call.heap, detail::Lent(shapes).slice(), width, reach, outlines_Direction(direction),
                                 &result));
  if (result.kind == outlines_BridgedOrProblem_failed) call.refuse(result.failed);
  const outlines_Bridged &found = result.ok;
  return {detail::copy(found.pieces),
          {found.bridges.data, found.bridges.data + found.bridges.size},
          {found.loose.data, found.loose.data + found.loose.size},
          {found.weak.data, found.weak.data + found.weak.size}};
}

}  // namespace outlines
