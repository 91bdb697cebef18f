// Chooses the lines that bridges follow.
//
// Only a hole's own ring and its islands' outer rings border its empty space, so each hole is
// searched apart from the others. Nothing has to test that a line is clear: if it crossed a piece,
// held or not, then part of it would be a shorter line.

import ./forest { Forest, RingSide }
import ./grid { Edge, Point }
import ./lines { Direction, Line }
import ./rings { Nest }

// A line from a held piece to an island, and the positions of their outer rings and of the hole's.
pub data Route { line: Line, held: Size, island: Size, hole: Size }

// Returns the shortest line from a held piece to an island, again and again until none is in reach.
pub fn routes(nest: Nest, reach: Size, direction: Direction) -> List<Route> {
  var search = Search {
    nest,
    reach: F64(reach),
    direction,
    children: nest.children(),
    leaves: List.filled(nest.rings.size, List<Size>()),
  }

  for ring, parent in nest.parents {
    if parent is none { search.open_holes(ring) }
  }

  var found = List<Route>()
  while search.nearest_sides() is some((held, loose)) {
    hole = nest.parents[loose.ring] else panic("an island is in a hole")
    line = lines.shortest(held.edge, loose.edge, direction) else panic("the sides were in reach")
    (from_sides, to_sides) = (sides_at(nest, held, line.from), sides_at(nest, loose, line.to))
    around = nest.parents[hole] else panic("a hole is in a piece")
    found.push(Route {
      line: lines.centered(line, from_sides, to_sides, direction),
      held: if held.ring == hole { around } else { held.ring },
      island: loose.ring,
      hole,
    })

    search.hold(loose.ring, hole)
  }

  found
}

// Two nodes of the forest, one of held sides and one of loose ones. No line between them is shorter
// than the gap, and if both are leaves, one is just that long.
type NodePair { gap: F64, held: Size, loose: Size }

// In a tie, the piece that was held first wins, which keeps chains of islands short.
fn is_closer(a: NodePair, b: NodePair) -> Bool {
  if a.gap != b.gap { a.gap < b.gap } else { (a.held, a.loose) < (b.held, b.loose) }
}

// Each held side and loose side that are in reach of each other are under just one of the pairs. A
// pair is only split once it's the closest, so a long reach costs no more than a short one.
type Search {
  nest: read Nest,
  reach: F64,
  direction: Direction,
  children: List<List<Size>>,
  forest: Forest = Forest(),
  // For each hole of a held piece, the tree of its loose islands' sides.
  loose_trees: Map<Size, Size> = Map(),
  // For each island's ring, its leaves in that tree.
  leaves: List<List<Size>>,
  pairs: Heap<NodePair> = Heap(),
  // How many pairs were left after the last time that the spent ones were dropped.
  tidy_size: Size = 0,
}

// Starts to look for lines from the holes of a piece that has just been held.
fn Search.open_holes(edit self, outer: Size) {
  for hole in copy @children[outer] {
    var sides = @children[hole].flat_map(island => sides_of(@nest, island))
    if sides.is_empty() { continue }

    first = @forest.nodes.size
    root = @forest.plant(edit sides)
    for node in first..=root {
      if @forest.nodes[node].content is :leaf(side) { @leaves[side.ring].push(node) }
    }

    @loose_trees[hole] = root
    @look_from(hole, root)
  }
}

fn Search.hold(edit self, island: Size, hole: Size) {
  neighbors = @loose_trees.get(hole) else panic("the hole's piece is held")
  @forest.remove(neighbors, @leaves[island])

  // Most pairs are spent once their island is held, and it's far cheaper to drop those together.
  if @pairs.size > 2 * @tidy_size {
    @pairs.retain(pair => @forest.nodes[pair.loose].cover is not none, is_closer)
    @tidy_size = @pairs.size
  }

  @look_from(island, neighbors)
  @open_holes(island)
}

fn Search.look_from(edit self, ring: Size, loose: Size) {
  if @forest.nodes[loose].cover is none { return }

  var sides = sides_of(@nest, ring)
  held = @forest.plant(edit sides)
  @offer(held, loose)
}

// Returns the sides that the shortest line joins, with the held one first.
fn Search.nearest_sides(edit self) -> (RingSide, RingSide)? {
  while @pairs.pop(is_closer) is some(pair) {
    (held, loose) = (@forest.nodes[pair.held], @forest.nodes[pair.loose])
    loose_cover = loose.cover else continue
    held_cover = held.cover else panic("a held side is never removed")
    is_held_larger = held_cover.extent() >= loose_cover.extent()

    if held.content is :fork(first, second) and (is_held_larger or loose.content is :leaf(_)) {
      for half in [first, second] { @offer(half, pair.loose) }
    } else if loose.content is :fork(first, second) {
      for half in [first, second] { @offer(pair.held, half) }
    } else if held.content is :leaf(from) and loose.content is :leaf(to) {
      return (from, to)
    }
  }

  none
}

fn Search.offer(edit self, held: Size, loose: Size) {
  gap = @gap_between(@forest.nodes[held], @forest.nodes[loose]) else return
  if gap <= @reach { @pairs.push(NodePair { gap, held, loose }, is_closer) }
}

fn Search.gap_between(self, held: forest.Node, loose: forest.Node) -> F64? {
  (held_cover, loose_cover) = (try held.cover, try loose.cover)
  if held.content is :leaf(from) and loose.content is :leaf(to) {
    lines.shortest(from.edge, to.edge, @direction)?.length
  } else {
    held_cover.least_gap(loose_cover, @direction)
  }
}

fn sides_of(nest: Nest, ring: Size) -> List<RingSide> {
  corners = nest.rings[ring].corners
  List.filled_by(corners.size, corner => RingSide {
    edge: edge_from(corners, corner),
    ring,
    corner,
  })
}

fn edge_from(corners: [Point], corner: Int) -> Edge {
  Edge.from_step(corners[corner.floor_mod(corners.size)], corners[(corner + 1) % corners.size])
}

// Returns the side, and its neighbor too if the point is the corner between them.
fn sides_at(nest: Nest, side: RingSide, point: Point) -> List<Edge> {
  [-1, 0, 1]
    .map(step => edge_from(nest.rings[side.ring].corners, side.corner + step))
    .filter(edge => edge == side.edge or edge.start == point or edge.end == point)
}
