// Keeps an offset quick where the pen covers many shapes at once.
//
// There, each shape's curve crosses those of all the others, and nearly every crossing is deep
// inside the result. So each edge that's deep inside is moved onto a coarse lattice, where it adds
// up with the others and crosses none. Edges near the result's outline stay just as they were, and
// nothing is rounded twice, so the result is the same.

import ./boxes { Bounds }
import ./grid { Edge, Point }
import ./measures { nearest }

// Its nodes are at the multiples of `spacing`. A node is deep if a corner in the crowd is no
// further than `deep_within`, and then the pen covers all four of the lattice's cells round it.
pub type Lattice {
  spacing: Int,
  deep_within: F64,
  crowd: boxes.Tree<Point>,
  depths: Map<Point, Bool> = Map(),
  // The weight of each edge that it has taken on, by its ends.
  weights: Map<(Point, Point), Int> = Map(),
  // No winding number has changed by more than this.
  moves: Int = 0,
}

// A square that's as wide as the pen's radius is crowded if the outlines in it turn as much as this
// many dots would.
const least_crowd = 4

// Returns a lattice for the places where the outlines are crowded, if there are any. `radius` is
// the pen's, and `error` is how far it may fall short of that.
pub fn Lattice.under(outlines: [List<Point>], radius: Int, error: Int) -> Lattice? {
  squares = outlines
    .flat_map(corners => quarter_turns(corners))
    .group_by(corner => (corner.x.floor_div(radius), corner.y.floor_div(radius)))
    .values()
    .filter(turns => turns.size >= 4 * least_crowd)

  if squares.is_empty() { return none }

  // With about four nodes to a dot, the curves that stay cost about as much as the lattice does.
  // Crossings grow as the square of a crowd, so this mean favors the thickest ones.
  dots = (squares.sum(turns => (F64(turns.size) / 4.0).powi(2)) / F64(squares.size)).sqrt()
  spacing = 2 * nearest((F64(radius) / (4.0 * dots.sqrt())).ceil())

  // A node's cells reach 1.42 spacings from it. The other 2 units keep them from bending the
  // result.
  Lattice {
    spacing,
    deep_within: F64(radius - error - 2) - 1.42 * F64(spacing),
    crowd: boxes.point_tree(squares.flat_map(turns => turns)),
  }
}

// Returns the corners at which an outline's heading passes into another quarter of the compass.
fn quarter_turns(corners: [Point]) -> List<Point> {
  var found = List<Point>(), before = corners[corners.size - 1]
  for at, corner in corners {
    after = corners[(at + 1) % corners.size]
    if quarter(before, corner) != quarter(corner, after) { found.push(corner) }
    before = corner
  }

  found
}

fn quarter(from: Point, to: Point) -> (Bool, Bool) {
  (from.is_before(to), (from.y, to.x) < (to.y, from.x))
}

// Takes on the edge if it's deep inside all along, and says whether it did.
pub fn Lattice.absorbs(edit self, edge: Edge) -> Bool {
  (run, rise) = (edge.end.x - edge.start.x, edge.end.y - edge.start.y)

  // With steps of half a spacing, each bit of the edge moves within the cells round its own node.
  steps = max(run, rise.abs()).ceil_div(@spacing / 2)

  var path: List<Point> = [edge.start]
  for step in 0..=steps {
    x = edge.start.x + Int((i128(run) * step).floor_div(steps))
    y = edge.start.y + Int((i128(rise) * step).floor_div(steps))
    node = Point { x: @nearest_node(x), y: @nearest_node(y) }
    if not @is_deep(node) { return false }
    path.push(node)
  }

  // The ways to and from the lattice cancel out, if it takes on the edge's neighbors too.
  path.push(edge.end)
  @add_path(path, edge.weight)
  @moves += steps
  true
}

fn Lattice.nearest_node(self, place: Int) -> Int {
  (place + @spacing / 2).floor_div(@spacing) * @spacing
}

fn Lattice.is_deep(edit self, node: Point) -> Bool {
  if @depths.get(node) is some(is_deep) { return is_deep }

  is_deep = @crowd.any_near(
    bounds => bounds.least_distance(Bounds.at(node)) <= @deep_within,
    corner => measures.distance(node, corner) <= @deep_within,
  )

  @depths[node] = is_deep
  is_deep
}

fn Lattice.add_path(edit self, path: [Point], weight: Int) {
  for at in 1..path.size {
    if path[at - 1] == path[at] { continue }
    step = Edge.from_step(path[at - 1], path[at])
    ends = (step.start, step.end)
    total = (@weights.get(ends) else 0) + step.weight * weight
    if total == 0 { @weights.swap_remove(ends) } else { @weights[ends] = total }
  }
}

// Returns edges that stand for those it took on. Moving those has changed the winding numbers round
// each deep node, so it's wound round again, often enough to outweigh that.
pub fn Lattice.into_edges(take self) -> List<Edge> {
  around = [(-1, -1), (0, -1), (1, -1), (1, 0), (1, 1), (0, 1), (-1, 1), (-1, 0), (-1, -1)]
  for node, is_deep in copy @depths {
    if not is_deep { continue }
    square =
      around.map(((x, y)) => { Point { x: node.x + x * @spacing, y: node.y + y * @spacing } })

    @add_path(square, @moves + 1)
  }

  @weights.map(((start, end), weight) => Edge { start, end, weight })
}
