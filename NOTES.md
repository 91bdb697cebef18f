# Notes

## Open questions
- Should a weld close a gap of about a unit? It doesn't. If the application turns a panel and a
  letter that stands on it, and rounds their corners, they may no longer quite share an edge. At
  about 1 angle in 16 they stay two pieces, and the laser cuts between them. Closing such gaps would
  also close any that were meant.
- Should an offset drop the slivers that it pinches off (see below)? It keeps them, so the laser
  makes an extra, tiny cut. Dropping them would also drop tiny pieces that were meant.
- The spec doesn't say how thin or how long a "thin feature" is. Here it's anything no wider than
  twice the offset, apart from the tip of an ordinary corner. README.md has the exact rule.
- The spec gives no size for the grid, and exact arithmetic needs one. Coordinates and distances
  may be up to 100,000,000,000 either way, which is 100 m if a unit is a nanometer.

## Rules that must always hold
1. **Material is material, and a hole is a hole,** however deeply they nest and whichever way I
   drew them. Each hole comes back with the piece that it's a hole in.
2. **Shapes that share an edge weld into one,** with no line left for the laser to slice through.
3. **Every outline closes, and never crosses itself or another,** even after rounding.
4. **My edges end up where I asked.** Rounding moves an edge by less than one grid unit, and an
   offset moves it by the distance that I gave, to within my tolerance and that rounding.
5. **An offset never loses a thin feature without marking the place,** and doesn't mark a sturdy
   part.
6. **An awkward drawing never crashes my application or overflows.** A number that's out of range
   is refused, and I'm told which.

## Other rules that a user would notice
- An outline with no area, such as one with fewer than three points, adds nothing and isn't an error.
- Pieces that touch only at a point stay separate pieces.
- A gap of a unit or two between shapes is a real gap, and a weld doesn't close it.
- Results have no points along a straight side. Each outline starts at its leftmost corner, the
  lowest of those if there are several, and pieces and holes come in that order too.
- Each call rounds afresh, so passing a result back in may move an edge by up to a unit again.
- An outward offset may return coordinates beyond the limit, which a later call then refuses.
- A feature that's exactly twice the distance wide vanishes.
- A neck is marked if it's up to 3 units wider than twice the distance, so a mark may show one that
  survived as a hair.
- A loss that lies within 2 units, in x and in y, of what the offset kept, once that's grown back,
  isn't marked, unless it's a neck or a whole piece or hole. Nor does it count toward a fin's length.
- Where an offset narrows a fin or a crevice to nothing, rounding or a loose tolerance can pinch a
  sliver off its end, and leave that as a piece or a hole. It's about as wide as the tolerance, but
  may be much longer. That isn't a neck, so the break may have no mark of its own.
- A mark with a slanting side is a unit larger all round than the loss, so rounding can't flatten it.
- Marks that overlap are joined into one, and a neck's round patch may overlap what survived.
- A quarter circle has at least four sides before rounding, however loose the tolerance is.
- A call needs about 128 KB of stack. With too little, it throws `std::logic_error`.
