// What the C++ tests share.
#pragma once

#include <cstdio>
#include <cstdlib>

#include "outlines.hpp"

inline void expect(bool is_true, const char *what) {
  if (is_true) return;
  std::fprintf(stderr, "FAILED: %s\n", what);
  std::exit(1);
}

inline outlines::Outline rectangle(int64_t left, int64_t bottom, int64_t right, int64_t top) {
  return {{left, bottom}, {right, bottom}, {right, top}, {left, top}};
}

inline outlines::Shape box(int64_t left, int64_t bottom, int64_t right, int64_t top) {
  return {{rectangle(left, bottom, right, top)}};
}
