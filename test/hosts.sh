#!/bin/sh
# Builds the library for C++, and runs the C++ programs. It runs in the package's folder.
set -e

stet build --lib c outlines.stet -o dist/c
make -s -j4
dist/calls_test
dist/large_test

# The lamp has its star as a second piece. Four slits and three sharp crevices are too narrow.
rm -f dist/before.svg dist/after.svg
dist/lamp dist > dist/lamp.txt
test "$(head -n 1 dist/lamp.txt)" = "2 pieces, 24 cuts, 1701 mm"
test "$(grep -c 'too narrow' dist/lamp.txt)" = 7
grep -q '</svg>' dist/before.svg
test "$(grep -c "fill='#e0202a'" dist/after.svg)" = 7
