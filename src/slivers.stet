// Finds the slivers among the pieces or holes that a least area took from an offset.
//
// A thin feature can outlast an offset as a sliver, since the pen is a little inside its circle. If
// a least area then takes the sliver, the feature is lost after all, and has to be marked whole.

import ./offsets { Shrinkage }
import ./rings { Nest, Ring }
import ./snap

// Counts each sliver that was taken from the nest as lost, by removing it from what's left.
// A piece is a sliver if the offset's error could account for all of it. A wider one wasn't thin,
// and counts as if it were still there.
pub fn remove(edit shrinkage: Shrinkage, nest: Nest, taken: [Ring]) {
  dropped = dropped_pieces(nest, taken, are_holes: shrinkage.is_of_gaps)
  if dropped.is_empty() { return }

  pieces = dropped.flat_map(ring => ring.edges).sorted().map(edge => shrinkage.after[edge])
  cores = offsets.shrunk(pieces, shrinkage.pen.error())
  slivers = rings.bare_pieces(pieces, rings.rings(pieces), cores)

  shrinkage.after = rings.without(shrinkage.after, dropped) + rings.without(pieces, slivers)
  snap.merge(edit shrinkage.after)
}

// Returns all the rings of each piece, or else each hole, whose own ring was taken. A piece's rings
// include its holes, and a hole's include its islands. It needn't have been small itself, since a
// hole goes with its piece, and an island with its hole.
fn dropped_pieces(nest: Nest, taken: [Ring], are_holes: Bool) -> List<Ring> {
  names = Set.of(taken.map(ring => ring.name()))
  is_dropped = nest.rings.map(ring => ring.is_hole == are_holes and names.has(ring.name()))

  var found = List<Ring>()
  for index, ring in nest.rings {
    if is_dropped[index] or (nest.parents[index] is some(around) and is_dropped[around]) {
      found.push(ring)
    }
  }

  found
}
