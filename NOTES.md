# Notes

## Rules that must always hold
1. **Material is material, and a hole is a hole,** however deeply they nest and whichever way I
   drew them. Each hole comes back with the piece that it's a hole in.
2. **Shapes that share an edge weld into one,** with no line left for the laser to slice through.
   So do edges that are within my slack of each other, and they leave no shaving across a notch, at any
   angle.
3. **Every outline closes, and never crosses itself or another,** even after rounding, and with any
   slack or bridges.
4. **My edges end up where I asked.** Rounding moves an edge by less than one grid unit, and an
   offset moves it by the distance that I gave, to within my tolerance and that rounding. A slack
   never turns material into empty space, or the reverse, further than the slack plus 2 units from an
   edge that I drew.
5. **An offset never loses a thin feature, or anything to my least area, without marking the place.**
   It doesn't mark a sturdy part that I get back.
6. **An awkward drawing never crashes my application or overflows.** A number that's out of range
   is refused, and I'm told which.
7. **Every island comes back joined to its part by more than a point, or I'm told that it's loose.**
   None is loose that a bridge could have held.
8. **Bridging never removes material or joins two parts,** and adds nothing further than half the
   width from a line that it reports, apart from rounding.
9. **No piece or hole that I get back to cut is smaller than my least area.**
10. **A least area only takes whole outlines away.** Each one that I get back to cut is, corner for
    corner, one that I'd get with a least area of 0.
11. **I'm told of every weak bridge, and never of a firm one.**

## Other rules that a user would notice
**Outlines**
- An outline with no area, such as one with fewer than three points, adds nothing and isn't an error.
- Pieces that touch only at a point stay separate, and a gap that they fence in isn't a hole. So a
  least area doesn't fill it by itself, and a piece that's only fenced in like that is a part.
- Results have no points along a straight side. Each outline starts at its leftmost corner, the
  lowest of those if there are several, and pieces and holes come in that order too.
- Each call rounds afresh, so passing a result back in may move an edge by up to a unit again.
  Bridging rounds twice, which may tilt a slanting side that a strip meets toward the empty space, by
  up to a unit more.
- An outward offset may return coordinates beyond the limit, which a later call then refuses.
- An offset's quarter circle has at least four sides before rounding, however loose the tolerance is.

**Slack**
- A gap is measured to the nearest unit, so a slack of 2 closes one of 2.4, and not one of 3.
- A filled gap ends along a line from a corner of one edge to the nearest place on the other. No
  edge is tilted to close it.
- A pocket beside a filled gap is filled if all of its sides come within the slack plus 1 of one of the
  corners where it meets that gap, and a crumb beside a cutter goes in the same way. So does a chip,
  which is a piece or a hole of up to 2 square units that touches such a corner. Anything larger
  stays, as a pocket may where six wide gaps meet.

**Marks**
- A feature that's exactly twice the distance wide vanishes. A neck is marked if it's up to 3 units
  wider, so a mark may show one that survived as a hair.
- The line between a sharp tip and an ordinary corner is at 57.5 degrees. A corner's angle is that of
  its sides, if they're 32 units or longer. Shorter ones are taken together for up to 128 units, as
  far as they stay within 2.9 units of a straight line.
- A speck is a piece or a hole of up to 6 square units, and up to 4 units in x and in y. One that
  touches larger outlines at just one point is a curl. It counts as a nick, as a burr may, and is only
  marked if that place is anyway, or if a least area takes it.
- A loss that lies within 2 units, in x and in y, of what the offset kept, once that's grown back,
  isn't marked, unless it's a neck or a whole piece or hole. Nor does it count toward a fin's length.
- A sliver is a piece or a hole that the offset's own error could account for. It's up to about 6 units
  wide at a tolerance of 1, and a looser one adds up to twice itself, or 4% of the distance if that's
  less. One that's pinched off the end of a fin or a crevice is kept, and the break may have no mark.
  If a least area takes a sliver, the marks are as if the offset had lost it, so a feature that's that
  much wider than thin may be marked. Anything else that it takes is marked as it was after the offset.
- Marks that overlap are joined into one. One with a slanting side is a unit larger all round than the
  loss, and a neck's round patch may overlap what survived.

**Least area**
- A piece's holes aren't material, and go with it if it's left out. An island that's left out counts as
  empty space in its hole.
- When a hole is filled, its islands' own holes are judged by themselves, and those that stay become
  the surrounding piece's.

**Bridges**
- Two sides' stretch is all of the way that they face each other. If the distance varies by more than
  3 units over that, the bridge stays at the nearest place. If not, it goes to the middle, even if
  they touch at one end.
- Of two lines that are equally short, the one from the piece that was held first is taken.
- A round end may show on the far side of an island that's thinner than half the width.
- An island that a strip only happens to touch is welded on, so it isn't loose, but no bridge starts
  from it in that call. Bridging the result again can hold what's inside it.
- A bridge is judged by its own two ends, so one that starts from a weakly held island may be firm. Its
  circle goes by the width once that's rounded up, and the line between weak and firm is at 57.5 degrees.

**Time and stack**
- On a million points, a slack of 2 takes at most about three times as long as none, and bridging 10,000
  islands at most about twice as long as offsetting them, even if they share one hole.
- Growing many small shapes into one takes at most about three times as long as growing them until
  they touch, unless the distance is many times the whole drawing's width.
- A call needs about 128 KB of stack. With too little, it throws `std::logic_error`.
