#!/bin/sh
# Builds the library for C++, and runs the C++ programs. It runs in the package's folder.
set -e

stet build --lib c outlines.stet -o dist/c
make -s -j4
dist/calls_test
dist/large_test

# A weak bridge holds the lamp's star by a tip. Four slits and three sharp crevices are too narrow.
rm -f dist/before.svg dist/after.svg
dist/lamp dist > dist/lamp.txt
test "$(head -n 1 dist/lamp.txt)" = "1 pieces, 23 cuts, 1704 mm"
grep -qx '1 bridges, 0 loose pieces' dist/lamp.txt
grep -qx 'a weak bridge could snap near (52.3, 33.5) mm' dist/lamp.txt
test "$(grep -c 'too narrow' dist/lamp.txt)" = 7
grep -q '</svg>' dist/before.svg
test "$(grep -c "fill='#e0202a'" dist/after.svg)" = 7

# The star is 3 mm from the O, so with a reach of 2 mm it stays a second piece.
dist/lamp dist 300 2000 > dist/lamp.txt
test "$(head -n 1 dist/lamp.txt)" = "2 pieces, 24 cuts, 1701 mm"
grep -qx '0 bridges, 1 loose pieces' dist/lamp.txt
grep -qx 'a loose piece will fall out near (49.4, 42.5) mm' dist/lamp.txt

# README.md's example prints just what README.md says.
readme_block() { sed -n "/^\`\`\`$1\$/,/^\`\`\`\$/p" README.md | sed '1d;$d'; }
readme_block cpp > dist/example.cpp
g++ -std=c++17 -Icpp -Idist/c dist/example.cpp dist/c/*.o dist/c/liboutlines.a -pthread -o dist/example
dist/example > dist/example.txt
readme_block text | diff - dist/example.txt
