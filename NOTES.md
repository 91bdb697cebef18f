# Notes

## Open questions
None.

## Rules that must always hold
1. **Material is material, and a hole is a hole,** however deeply they nest and whichever way I
   drew them. Each hole comes back with the piece that it's a hole in.
2. **Shapes that share an edge weld into one,** with no line left for the laser to slice through.
   So do edges that are within my slack of each other, and they leave no shaving across a notch, at any
   angle.
3. **Every outline closes, and never crosses itself or another,** even after rounding, and with any
   slack or bridges.
4. **My edges end up where I asked.** Rounding moves an edge by less than one grid unit, and an
   offset moves it by the distance that I gave, to within my tolerance and that rounding. A slack
   never turns material into empty space, or the reverse, further than the slack plus 2 units from an
   edge that I drew.
5. **An offset never loses a thin feature, or anything to my least area, without marking the place.**
   It doesn't mark a sturdy part that I get back.
6. **An awkward drawing never crashes my application or overflows.** A number that's out of range
   is refused, and I'm told which.
7. **Every island comes back joined to its part by more than a point, or I'm told that it's loose.**
   None is loose that a bridge could have held.
8. **Bridging never removes material or joins two parts,** and adds nothing further than half the
   width from a line that it reports, apart from rounding.
9. **No piece or hole that I get back to cut is smaller than my least area.**
10. **A least area only takes whole outlines away.** Each one that I get back to cut is, corner for
    corner, one that I'd get with a least area of 0. A least area of 0 changes no answer.
11. **I'm told of every weak bridge, and never of a firm one.**

## Other rules that a user would notice
- An outline with no area, such as one with fewer than three points, adds nothing and isn't an error.
- Pieces that touch only at a point stay separate pieces.
- With no slack, a gap of a unit or two between shapes is a real gap, and a weld doesn't close it.
- A gap is measured to the nearest unit, so a slack of 2 closes one of 2.4, and not one of 3.
- A filled gap ends along a line from a corner of one edge to the nearest place on the other. No
  edge is tilted to close it.
- A pocket beside a filled gap is filled too, if all of its sides come within the slack plus 1 of one
  of the corners where it meets that gap. A crumb of material beside a cutter goes in the same way. A
  larger one stays, as it may where six wide gaps meet.
- A piece or a hole of up to 2 square units that touches a corner of a filled gap is dropped, as a
  chip that rounding pinched off. A larger chip is very rare, and stays.
- On a million points, a slack of 2 takes at most about three times as long as none. A slack that
  spans whole letters may be slow.
- Bridging a million points with 10,000 islands takes at most about twice as long as offsetting
  them, with any reach, even if the islands share one hole.
- Growing many small shapes into one takes at most about three times as long as growing them until
  they touch, unless the distance is many times the whole drawing's width.
- Results have no points along a straight side. Each outline starts at its leftmost corner, the
  lowest of those if there are several, and pieces and holes come in that order too.
- Each call rounds afresh, so passing a result back in may move an edge by up to a unit again.
- Coordinates and distances may be up to 100,000,000,000 either way, and a slack from 0 to that. An
  outward offset may return coordinates beyond the limit, which a later call then refuses.
- "Thin" means no wider than twice the distance, so a feature that's exactly that wide vanishes.
- A neck is marked if it's up to 3 units wider than twice the distance, so a mark may show one that
  survived as a hair.
- The line between a sharp tip and an ordinary corner is at 57.5 degrees.
- A corner's angle is that of its sides, if they're 32 units or longer. Shorter ones are taken
  together for up to 128 units, as far as they stay within 2.9 units of a straight line.
- A burr or a tab of up to about 6 units may be taken for a nick, and then has no mark.
- A curl is a piece or a hole of up to 6 square units, and up to 4 units in x and in y, that touches
  larger outlines at just one point. It counts as a nick, and is only marked if that place is anyway,
  or if a least area takes it.
- A loss that lies within 2 units, in x and in y, of what the offset kept, once that's grown back,
  isn't marked, unless it's a neck or a whole piece or hole. Nor does it count toward a fin's length.
- Where an offset narrows a fin or a crevice to nothing, rounding or a loose tolerance can pinch a
  sliver off its end, and the offset keeps that as a piece or a hole. It's about as wide as the
  tolerance, but may be much longer. That isn't a neck, so the break may have no mark of its own.
- A mark with a slanting side is a unit larger all round than the loss, so rounding can't flatten it.
- Marks that overlap are joined into one, and a neck's round patch may overlap what survived.
- A quarter circle has at least four sides before rounding, however loose the tolerance is.
- A piece that's only fenced in by parts that touch each other at points is in no hole, so it's a part.
- Two sides' stretch is all of the way that they face each other. If the distance varies by more than
  3 units over that, the bridge stays at the nearest place. If not, it goes to the middle, even if
  they touch at one end.
- Of two lines that are equally short, the one from the piece that was held first is taken.
- A round end may show on the far side of an island that's thinner than half the width, since that's
  still the same hole.
- Bridging rounds once to weld, and again to add its strips. That may tilt a slanting side that a
  strip meets toward the empty space, by up to a unit more.
- An island that a strip only happens to touch is welded on, so it isn't loose, but no bridge starts
  from it in that call. Bridging the result again can hold what's inside it.
- The circle that judges a bridge goes by the width once that's rounded up. The line between weak and
  firm is at 57.5 degrees.
- A bridge is judged by its own two ends, so one that starts from a weakly held island may be firm.
- A piece's material is what's inside its outer outline and outside its holes. A hole's empty space is
  what's inside it and outside the outer outlines of the islands that stay.
- A piece that's left out takes its holes with it, but an island in one is judged by itself.
- Filling a hole joins its islands to the piece around it. Their own holes are judged by themselves,
  and those that stay become that piece's.
- A gap that's only fenced in by pieces that touch at points isn't a hole of its own, so a least area
  doesn't fill it by itself, however small it is.
- A least area never removes a mark, even one on a piece that it leaves out.
- If a least area removes a sliver that an offset narrowed, the marks are as if the offset had lost
  it. A sliver is a piece or a hole that the offset's own error could account for, so it's up to about
  6 units wide at a tolerance of 1, and a feature that's that much wider than "thin" may be marked.
  A looser tolerance adds up to twice itself, or 4% of the distance if that's less. Anything else
  that a least area removes is marked as it was after the offset.
- A million points take about as long with a least area as without.
- A call needs about 128 KB of stack. With too little, it throws `std::logic_error`.
