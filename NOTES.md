# Notes

## Open questions
- The spec doesn't say how thin or how long a "thin feature" is. Here it's anything no wider than
  twice the offset, apart from the tip of an ordinary corner. README.md has the exact rule.
- The spec gives no size for the grid, and exact arithmetic needs one. Coordinates and distances
  may be up to 100,000,000,000 either way, which is 100 m if a unit is a nanometer.

## Rules that must always hold
1. **Material is material, and a hole is a hole,** however deeply they nest and whichever way I
   drew them. Each hole comes back with the piece that it's a hole in.
2. **Shapes that share an edge weld into one,** with no line left for the laser to slice through.
3. **Every outline closes, and never crosses itself or another,** even after rounding.
4. **My edges end up where I asked.** Rounding moves an edge by less than one grid unit, and an
   offset moves it by the distance that I gave, to within my tolerance and that rounding.
5. **An offset never loses a thin feature without marking the place,** and doesn't mark a sturdy
   part.
6. **An awkward drawing never crashes my application or overflows.** A number that's out of range
   is refused, and I'm told which.
