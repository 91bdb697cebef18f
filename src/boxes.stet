// Upright rectangles, and a tree of them that finds what lies near an edge or a point.

import sorted
import ./grid { Point }

// Both corners are inside the box.
pub data Bounds { low: Point, high: Point }

pub fn Bounds.at(point: Point) -> Bounds { Bounds { low: point, high: point } }
pub fn Bounds.spanning(a: Point, b: Point) -> Bounds { Bounds.at(a).joined(Bounds.at(b)) }

pub fn Bounds.around<T>(items: [T], bounds_of: fn(T) -> Bounds) -> Bounds {
  require not items.is_empty()

  var bounds = bounds_of(items[0])
  for item in items[1..] { bounds = bounds.joined(bounds_of(item)) }
  bounds
}

pub fn Bounds.of_points(points: [Point]) -> Bounds {
  require not points.is_empty()

  Bounds.around(points, point => Bounds.at(point))
}

pub fn Bounds.width(self) -> Int { @high.x - @low.x }
pub fn Bounds.height(self) -> Int { @high.y - @low.y }

// Whether the point is no more than `gap` outside the box, in x and in y.
pub fn Bounds.is_within(self, gap: Int, point: Point) -> Bool {
  @low.x - gap <= point.x <= @high.x + gap and @low.y - gap <= point.y <= @high.y + gap
}

pub fn Bounds.grown(self, margin: Size) -> Bounds {
  Bounds {
    low: Point { x: @low.x - margin, y: @low.y - margin },
    high: Point { x: @high.x + margin, y: @high.y + margin },
  }
}

pub fn Bounds.overlaps(self, other: Bounds) -> Bool {
  @low.x <= other.high.x
    and other.low.x <= @high.x
    and @low.y <= other.high.y
    and other.low.y <= @high.y
}

// How near a place in this box can be to a place in the other.
pub fn Bounds.least_distance(self, other: Bounds) -> F64 {
  x = max(max(@low.x - other.high.x, other.low.x - @high.x), 0)
  y = max(max(@low.y - other.high.y, other.low.y - @high.y), 0)
  F64(i128(x) * x + i128(y) * y).sqrt()
}

pub fn Bounds.greatest_distance(self, other: Bounds) -> F64 {
  x = max(@high.x - other.low.x, other.high.x - @low.x)
  y = max(@high.y - other.low.y, other.high.y - @low.y)
  F64(i128(x) * x + i128(y) * y).sqrt()
}

fn Bounds.center(self) -> Point {
  Point { x: (@low.x + @high.x) >> 1, y: (@low.y + @high.y) >> 1 }
}

pub fn Bounds.joined(self, other: Bounds) -> Bounds {
  Bounds {
    low: Point { x: min(@low.x, other.low.x), y: min(@low.y, other.low.y) },
    high: Point { x: max(@high.x, other.high.x), y: max(@high.y, other.high.y) },
  }
}

const leaf_size = 8

// Node 1 covers all the items, and the two halves of node n are nodes 2n and 2n + 1.
pub type Tree<T: Plain> { items: List<T>, nodes: List<Bounds> }

pub fn Tree.new(take items: List<T>, bounds_of: fn(T) -> Bounds) -> Tree<T> {
  var nodes = List<Bounds>()
  if not items.is_empty() { arrange(edit items, edit nodes, 1, bounds_of) }
  Tree { items, nodes }
}

pub fn point_tree(take points: List<Point>) -> Tree<Point> {
  Tree<Point>.new(points, point => Bounds.at(point))
}

fn arrange<T: Plain>(
  edit items: [T],
  edit nodes: List<Bounds>,
  node: Size,
  bounds_of: fn(T) -> Bounds,
) {
  decreases items.size

  if items.size <= leaf_size {
    bounds = Bounds.around(items, bounds_of)
    nodes.grow_to(node + 1, bounds)
    nodes[node] = bounds
    return
  }

  half = halve(edit items, bounds_of)
  arrange(edit items[..half], edit nodes, 2 * node, bounds_of)
  arrange(edit items[half..], edit nodes, 2 * node + 1, bounds_of)
  nodes[node] = nodes[2 * node].joined(nodes[2 * node + 1])
}

// Sorts the items into two halves that lie apart, and returns where the second starts.
pub fn halve<T: Plain>(edit items: [T], bounds_of: fn(T) -> Bounds) -> Size {
  require items.size >= 2
  claim result == items.size / 2

  // Splitting by centers keeps long level items apart from long upright ones.
  centers = Bounds.around(items, item => Bounds.at(bounds_of(item).center()))
  half = items.size / 2
  if centers.width() >= centers.height() {
    sorted.select_nth(edit items, half, (a, b) => bounds_of(a).center().x < bounds_of(b).center().x)
  } else {
    sorted.select_nth(edit items, half, (a, b) => bounds_of(a).center().y < bounds_of(b).center().y)
  }

  half
}

// Visits every item whose bounds `is_near` would accept, and a few others beside them. If `is_near`
// accepts a box, it has to accept any box around that one.
pub fn Tree.each_near(self, is_near: fn(Bounds) -> Bool, visit: fn(T)) {
  _ = @any_near(is_near, item => {
    visit(item)
    false
  })
}

// Tests the items that `each_near` would visit, until one passes.
pub fn Tree.any_near(self, is_near: fn(Bounds) -> Bool, passes: fn(T) -> Bool) -> Bool {
  not @items.is_empty() and search(@items, @nodes, 1, is_near, passes)
}

fn search<T: Plain>(
  items: [T],
  nodes: [Bounds],
  node: Size,
  is_near: fn(Bounds) -> Bool,
  passes: fn(T) -> Bool,
) -> Bool {
  decreases items.size

  if not is_near(nodes[node]) { return false }
  if items.size <= leaf_size { return items.any(passes) }

  half = items.size / 2
  search(items[..half], nodes, 2 * node, is_near, passes)
    or search(items[half..], nodes, 2 * node + 1, is_near, passes)
}
