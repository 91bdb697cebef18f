# Builds the C++ programs into dist/. The library has to be in dist/c first, as README.md describes.
CXXFLAGS = -std=c++17 -O2 -Wall -Wextra
LIBRARY = dist/c/outlines_try.o dist/c/outlines_rt.o dist/c/liboutlines.a

all: dist/lamp dist/calls_test dist/large_test

dist/%: cpp/%.cpp $(wildcard cpp/*.hpp) $(LIBRARY)
	$(CXX) $(CXXFLAGS) -Idist/c $< $(LIBRARY) -pthread -o $@

dist/c/%.o: dist/c/%.c dist/c/liboutlines.a
	$(CC) -O2 -c $< -o $@

.PHONY: all
.SECONDARY:
