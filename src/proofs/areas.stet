// A piece's material and a hole's empty space, by plain sums, and why sifting never shrinks them.

part of sieve

// Twice the area inside those of the rings that are directly within the one at `index`.
spec fn twice_children(outlines: [Ring], parents: [Size?], index: Int) -> Int {
  if outlines.is_empty() or parents.size != outlines.size { return 0 }

  last = outlines.size - 1
  twice_children(outlines[..last], parents[..last], index)
    + if parents[last] is some(around) and around == index {
      twice_inside(outlines[last].corners)
    } else {
      0
    }
}

// Twice a piece's material or a hole's empty space, if the nest had only its first `count` rings.
spec fn twice_own(nest: Nest, index: Int, count: Int) -> Int {
  if not (0 <= index < count <= nest.rings.size and count <= nest.parents.size) { return 0 }

  twice_inside(nest.rings[index].corners)
    - twice_children(nest.rings[..count], nest.parents[..count], index)
}

// Whether each ring comes after its parent, and has room for its children.
spec fn is_nested(nest: Nest) -> Bool {
  nest.parents.size == nest.rings.size and every index, parent in nest.parents {
    (if parent is some(around) { around < index }) and twice_own(nest, index, nest.rings.size) >= 0
  }
}

// Whether no hole, or else no piece, is smaller than the least area.
spec fn are_large(nest: Nest, least_area: Int, is_hole: Bool) -> Bool {
  every index, ring in nest.rings {
    if ring.is_hole == is_hole { twice_own(nest, index, nest.rings.size) >= 2 * least_area }
  }
}

// Whether the ring, or the one directly around it, is of that kind and is too small.
spec fn is_doomed(nest: Nest, index: Int, least_area: Int, is_hole: Bool) -> Bool {
  is_too_small(nest, index, least_area, is_hole)
    or (nest.parents.get(index) is some(some(around))
      and is_too_small(nest, around, least_area, is_hole))
}

spec fn is_too_small(nest: Nest, index: Int, least_area: Int, is_hole: Bool) -> Bool {
  nest.rings.get(index) is some(ring)
    and ring.is_hole == is_hole
    and twice_own(nest, index, nest.rings.size) < 2 * least_area
}

// Adds up `twice_own` for the rings that have this heir.
spec fn twice_inherited(nest: Nest, heirs: [Size?], heir: Int, count: Int) -> Int {
  if heirs.is_empty() { return 0 }

  last = heirs.size - 1
  twice_inherited(nest, heirs[..last], heir, count)
    + if heirs[last] is some(own) and own == heir { twice_own(nest, last, count) } else { 0 }
}

// No ring is the parent of an earlier one.
proof fn has_no_children_yet(outlines: [Ring], parents: [Size?], index: Int) {
  require every parent in parents {
    if parent is some(around) { around != index }
  }

  claim twice_children(outlines, parents, index) == 0

  if not outlines.is_empty() and parents.size == outlines.size {
    has_no_children_yet(outlines[..outlines.size - 1], parents[..parents.size - 1], index)
  }
}

// The next ring takes its area from its parent, and so from its parent's heir.
proof fn next_ring_takes(nest: Nest, heirs: [Size?], heir: Int, count: Int) {
  require heirs.size <= count < nest.rings.size, nest.parents.size == nest.rings.size
  claim twice_inherited(nest, heirs, heir, count + 1)
    == twice_inherited(nest, heirs, heir, count)
      - if nest.parents[count] is some(around)
          and around < heirs.size
          and heirs[around] is some(own)
          and own == heir {
            twice_inside(nest.rings[count].corners)
          } else {
            0
          }

  if not heirs.is_empty() { next_ring_takes(nest, heirs[..heirs.size - 1], heir, count) }
}

// An heir has at least as much as each ring that it's heir to, and nothing if there's none.
proof fn inherits_each(nest: Nest, heirs: [Size?], heir: Int) {
  require is_nested(nest)

  spec total = twice_inherited(nest, heirs, heir, nest.rings.size)
  claim total >= 0
  claim every index, each in heirs {
    if each is some(own) and own == heir { total >= twice_own(nest, index, nest.rings.size) }
  }

  if not heirs.is_empty() { inherits_each(nest, heirs[..heirs.size - 1], heir) }
}

proof fn inherits_nothing(nest: Nest, heirs: [Size?], heir: Int, count: Int) {
  require every each in heirs {
    if each is some(own) { own != heir }
  }

  claim twice_inherited(nest, heirs, heir, count) == 0

  if not heirs.is_empty() { inherits_nothing(nest, heirs[..heirs.size - 1], heir, count) }
}

// Whether each ring that's kept so far has its own area, and that of each ring that it's heir to.
spec fn is_heir_to_areas(kept: Nest, whole: Nest, heirs: [Size?]) -> Bool {
  kept.parents.size == kept.rings.size
    and (every heir in heirs {
      if heir is some(at) { at < kept.rings.size }
    })
    and every at, parent in kept.parents {
      (if parent is some(around) { around < at })
        and twice_own(kept, at, kept.rings.size) == twice_inherited(whole, heirs, at, heirs.size)
    }
}

// Whether one more ring has been dropped or kept. Either way, it belongs to its parent's heir.
spec fn is_step(earlier: Nest, kept: Nest, whole: Nest, heirs: [Size?]) -> Bool {
  index = heirs.size - 1
  if not (0 <= index < whole.rings.size and index < whole.parents.size) { return false }
  if whole.parents[index] is some(later) and later >= index { return false }

  owner = if whole.parents[index] is some(around) { heirs[around] } else { none }
  (kept == earlier and heirs[index] == owner)
    or (kept.rings == earlier.rings + [whole.rings[index]]
      and kept.parents == earlier.parents + [owner]
      and heirs[index] is some(heir)
      and heir == earlier.rings.size)
}

proof fn areas_pass_on(earlier: Nest, kept: Nest, whole: Nest, heirs: [Size?]) {
  require not heirs.is_empty()

  spec index = heirs.size - 1
  spec was_sound = is_nested(whole)
    and is_heir_to_areas(earlier, whole, heirs[..index])
    and is_step(earlier, kept, whole, heirs)
  claim if was_sound { is_heir_to_areas(kept, whole, heirs) }

  if was_sound {
    prove every at in 0..kept.rings.size {
      twice_own(kept, at, kept.rings.size) == twice_inherited(whole, heirs, at, index + 1)
    } by {
      next_ring_takes(whole, heirs[..index], at, index)
      if at == earlier.rings.size {
        inherits_nothing(whole, heirs[..index], at, index)
        has_no_children_yet(kept.rings, kept.parents, at)
      }
    }
  }
}

proof fn no_heir_shrinks(kept: Nest, whole: Nest, heirs: [Size?]) {
  spec is_sound =
    is_nested(whole) and heirs.size == whole.rings.size and is_heir_to_areas(kept, whole, heirs)
  claim every index, heir in heirs {
    if is_sound and heir is some(at) {
      twice_own(kept, at, kept.rings.size) >= twice_own(whole, index, whole.rings.size)
    }
  } by {
    if is_sound and heir is some(at) { inherits_each(whole, heirs, at) }
  }
}
