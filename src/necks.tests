import ./drawings
import ./offsets
import ./regions
import ./rings

test "no clear neck is as wide as the width that hems its corner in" (seed: u64, is_gap: Bool) {
  region = offsets.covered_by(drawings.awkward_edges(seed))
  outlines = rings.rings(if is_gap { regions.reversed(region) } else { region })
  walls = outlines.flat_map(walls_of)
  tree = boxes.Tree<Wall>.new(walls, wall => Bounds.spanning(wall.from, wall.to))

  for wall in walls {
    for neck in walls.filter_map(other => wall.neck_to(other)) {
      width = neck.width.floor().to_int() else panic("a neck's width fits in an Int")
      if wall.is_hemmed_in(width, tree) { expect not neck.is_clear(tree) }
    }
  }
}
