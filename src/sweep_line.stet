// The edges that a sweep line cuts, in order from the bottom up. An edge is known here only by its
// index, and the sweep decides where it goes.
//
// It's a treap whose nodes are also linked to their neighbors. So a search takes logarithmic time,
// and everything else takes constant time on average.

type Node {
  parent: Size? = none,
  left: Size? = none,
  right: Size? = none,
  below: Size? = none,
  above: Size? = none,
}

pub type SweepLine {
  nodes: List<Node>,
  root: Size? = none,
  lowest: Size? = none,
  // Where the last change was. An edge usually starts where another has just ended, so a search
  // tries here first.
  recent: Size? = none,
}

pub fn SweepLine.new(edge_count: Size) -> SweepLine {
  SweepLine { nodes: List.filled(edge_count, Node {}) }
}

pub fn SweepLine.below(self, edge: Size) -> Size? { @nodes[edge].below }

// Returns the next edge up. Here and in `insert_above`, none stands for the bottom of the line.
// An edge that isn't on the line has no neighbors.
pub fn SweepLine.above(self, edge: Size?) -> Size? {
  if edge is some(index) { @nodes[index].above } else { @lowest }
}

// Returns the highest edge that `is_low` accepts. It has to accept all the edges under that one.
pub fn SweepLine.highest_where(self, is_low: fn(Size) -> Bool) -> Size? {
  if @recent is some(edge) and is_low(edge) {
    next = @nodes[edge].above else return edge
    if not is_low(next) { return edge }
  }

  var found: Size? = none, at = @root
  while at is some(edge) {
    if is_low(edge) {
      found = edge
      at = @nodes[edge].right
    } else {
      at = @nodes[edge].left
    }
  }

  found
}

pub fn SweepLine.insert_above(edit self, below: Size?, edge: Size) {
  above = @above(below)
  @nodes[edge] = Node {}
  @link(below, edge)
  @link(edge, above)
  @recent = edge

  // Of two neighbors in a search tree, one always has no child on the side that faces the other.
  if below is some(parent) and @nodes[parent].right is none {
    @set_right(parent, edge)
  } else if above is some(parent) {
    @set_left(parent, edge)
  } else {
    @root = edge
  }

  while @nodes[edge].parent is some(parent) and priority(edge) > priority(parent) {
    @rotate_up(edge, parent)
  }
}

pub fn SweepLine.remove(edit self, edge: Size) {
  while @nodes[edge].left is some(left) and @nodes[edge].right is some(right) {
    @rotate_up(if priority(left) > priority(right) { left } else { right }, edge)
  }

  node = replace(edit @nodes[edge], Node {})
  @replace_child(node.parent, edge, node.left else node.right)
  @link(node.below, node.above)
  @recent = node.below
}

fn SweepLine.link(edit self, below: Size?, above: Size?) {
  if below is some(edge) { @nodes[edge].above = above } else { @lowest = above }
  if above is some(edge) { @nodes[edge].below = below }
}

fn SweepLine.rotate_up(edit self, child: Size, parent: Size) {
  @replace_child(@nodes[parent].parent, parent, child)
  if @nodes[parent].left == child {
    @set_left(parent, @nodes[child].right)
    @set_right(child, parent)
  } else {
    @set_right(parent, @nodes[child].left)
    @set_left(child, parent)
  }
}

fn SweepLine.replace_child(edit self, parent: Size?, former: Size, child: Size?) {
  if parent is some(edge) {
    if @nodes[edge].left == former { @set_left(edge, child) } else { @set_right(edge, child) }
  } else {
    @root = child
    if child is some(edge) { @nodes[edge].parent = none }
  }
}

fn SweepLine.set_left(edit self, parent: Size, child: Size?) {
  @nodes[parent].left = child
  if child is some(edge) { @nodes[edge].parent = parent }
}

fn SweepLine.set_right(edit self, parent: Size, child: Size?) {
  @nodes[parent].right = child
  if child is some(edge) { @nodes[edge].parent = parent }
}

// A hash stands in for a treap's random numbers, so that every run does the same work.
fn priority(edge: Size) -> u64 {
  mixed = u64(edge) *% 0x9e37_79b9_7f4a_7c15
  (mixed ^ (mixed >> 32)) *% 0xbf58_476d_1ce4_e5b9
}
