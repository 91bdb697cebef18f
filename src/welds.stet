// Welds and subtracts shapes as they were drawn, and closes the gaps that are within the slack.

import ./fillings { Filling }
import ./gaps { DrawnSide, Filler, SidePair }
import ./grid { Edge }
import ./regions { Rule }
import ./snap

// A caller's shape, once it's known to be on the grid. It's read an outline at a time, since a copy
// of the whole drawing would cost time and memory.
pub trait Figure {
  rule(self) -> Rule
  outline_count(self) -> Size
  edges_around(self, outline: Size) -> List<Edge>
}

// Returns the region that's in any of the shapes, or in a gap between two of them.
pub fn welded<T: Figure>(shapes: [T], slack: Size = 0) -> List<Edge> {
  sides = if slack > 0 { sides_of(shapes, first_cutter: shapes.size) } else { [] }
  (layers, filled) = regions_of(shapes, [gaps.filler(sides, gaps.near_pairs(sides, slack), slack)])
  fillings.without_chips(filled[0].joined_with(layers), filled)
}

// Returns the region that's left of the shapes' weld, once the cutters' is cut away.
pub fn subtracted<T: Figure + Copy>(shapes: [T], cutters: [T], slack: Size) -> List<Edge> {
  first_cutter = shapes.size
  all = shapes + cutters
  sides = if slack > 0 { sides_of(all, first_cutter) } else { [] }

  // A gap between two shapes is a seam, and is filled. One beside a cutter would leave a shaving,
  // so it's cut away too.
  var seams = List<SidePair>(), shavings = List<SidePair>()
  for pair in gaps.near_pairs(sides, slack) {
    has_cutter = sides[pair.first].is_cutter or sides[pair.second].is_cutter
    if has_cutter { shavings.push(pair) } else { seams.push(pair) }
  }

  fillers = [gaps.filler(sides, seams, slack), gaps.filler(sides, shavings, slack)]
  (layers, filled) = regions_of(all, fillers)
  kept = filled[0].joined_with(layers[..first_cutter])
  removed = filled[1].joined_with(layers[first_cutter..])
  fillings.without_chips(filled[1].without_crumbs(regions.difference(kept, removed)), filled)
}

// Returns the edges that could be shared. An outline that's flat, or only goes back the way it
// came, has none.
fn sides_of<T: Figure>(figures: [T], first_cutter: Size) -> List<DrawnSide> {
  var sides = List<DrawnSide>()
  for shape, figure in figures {
    var edges = List<Edge>()
    for outline in 0..figure.outline_count() {
      around = figure.edges_around(outline)
      if around.any(edge => edge.turn_to(around[0]) != 0) { edges.extend(around) }
    }

    snap.merge(edit edges)
    for edge in edges {
      sides.push(DrawnSide { edge, shape, is_cutter: shape >= first_cutter })
    }
  }

  gaps.distinct(sides)
}

// Returns each figure's region, and what each filler fills. They're all rounded together, and only
// once.
fn regions_of<T: Figure>(figures: [T], fillers: [Filler]) -> (List<List<Edge>>, List<Filling>) {
  var drawn = figures.map(figure => edges_of(figure))
  for filler in fillers { drawn.push(filler.rungs) }

  var layers = snap.snapped(drawn, fillers.map(filler => filler.walls))
  walls = layers.split_off(figures.size + fillers.size)
  rungs = layers.split_off(figures.size)
  for index, figure in figures { layers[index] = regions.region(layers[index], figure.rule()) }

  (layers, List.filled_by(fillers.size, at => Filling(fillers[at], rungs[at], walls[at])))
}

fn edges_of<T: Figure>(figure: T) -> List<Edge> {
  var edges = List<Edge>()
  for outline in 0..figure.outline_count() { edges.append(figure.edges_around(outline)) }
  edges
}
