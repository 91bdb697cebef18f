// Leaves out the pieces and fills the holes that are too small to be worth cutting.
//
// It only takes whole rings out of a nest, so no corner moves and nothing is rounded again.

part proofs/areas

import ./rings { Nest, Ring, twice_inside }

pub data Sifting {
  // The rings keep their order, and their positions in the region.
  kept: Nest,
  // Every other ring. They're round the material of each piece that was left out, and the empty
  // space of each hole that was filled, and they run as if all of those were pieces.
  taken: List<Ring>,
}

// Leaves out each piece that has less material than `least_area`, and then fills each hole that has
// less empty space.
pub fn sifted(take nest: Nest, least_area: Int) -> Sifting {
  claim every ring in result.kept.rings { (old nest).rings.has(ring) }
  claim if least_area == 0 { result.kept == old nest and result.taken.is_empty() }

  // Nothing that's left is too small. That rests on the nesting, which is only tested.
  claim if is_nested(old nest) {
    are_large(result.kept, least_area, is_hole: false)
      and are_large(result.kept, least_area, is_hole: true)
  }

  if least_area == 0 { return Sifting { kept: nest, taken: [] } }

  var crumbs = List<Ring>(), pinholes = List<Ring>()
  without_crumbs = without_small(nest, least_area, is_hole: false, edit crumbs)
  kept = without_small(without_crumbs, least_area, is_hole: true, edit pinholes)
  Sifting { kept, taken: crumbs + pinholes.map(ring => ring.reversed()) }
}

// A small ring takes its children with it, which are a piece's holes or a hole's islands. What's
// inside those stays, and passes to the ring that was around them all. The rings that go are added
// to `taken`.
fn without_small(take nest: Nest, least_area: Int, is_hole: Bool, edit taken: List<Ring>) -> Nest {
  spec whole = old nest
  claim every ring in result.rings { whole.rings.has(ring) }
  claim if is_nested(whole) { is_nested(result) and are_large(result, least_area, is_hole) }
  claim if is_nested(whole) and are_large(whole, least_area, not is_hole) {
    are_large(result, least_area, not is_hole)
  }

  claim if is_nested(whole) {
    every index, ring in whole.rings {
      result.rings.has(ring) or is_doomed(whole, index, least_area, is_hole)
    }
  }

  twice_areas = twice_own_areas(nest)
  is_small = List.filled_by(nest.rings.size, index => {
    nest.rings[index].is_hole == is_hole and twice_areas[index] < 2 * i128(least_area)
  })

  // For each ring, its new position, or else that of the nearest ring around it that stays.
  var heirs = List<Size?>(), kept = Nest { rings: [], parents: [] }
  spec var origins: [Int] = []
  for index, ring in take nest.rings {
    invariant heirs.size == index and origins.size == kept.rings.size
    invariant if is_nested(whole) { is_heir_to_areas(kept, whole, heirs) }

    invariant every at, origin in origins {
      0 <= origin < index
        and kept.rings[at] == whole.rings[origin]
        and not is_small[origin]
        and heirs[origin] is some(heir)
        and heir == at
    }

    spec earlier = kept
    parent = nest.parents[index]
    new_parent = if parent is some(around) { heirs[around] } else { none }
    if is_small[index] or (parent is some(around) and is_small[around]) {
      heirs.push(new_parent)
      taken.push(ring)
    } else {
      heirs.push(kept.rings.size)
      kept.rings.push(ring)
      kept.parents.push(new_parent)
      spec origins = origins + [index]
    }

    proof areas_pass_on(earlier, kept, whole, heirs)
  }

  proof no_heir_shrinks(kept, whole, heirs)
  kept
}

// For each ring, returns twice the area between it and its children. That's a piece's material, or
// a hole's empty space.
fn twice_own_areas(nest: Nest) -> List<i128> {
  claim result.size == nest.rings.size
  claim if is_nested(nest) {
    every index, area in result { area == twice_own(nest, index, nest.rings.size) }
  }

  var found = List<i128>()
  for index, ring in nest.rings {
    invariant if is_nested(nest) {
      every at, area in found { area == twice_own(nest, at, index) }
    }

    inside = ring.twice_area()
    found.push(inside)
    if nest.parents[index] is some(around) { found[around] -= inside }
  }

  found
}
