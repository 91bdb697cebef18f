// Joins a region's edges into closed rings, and gives each hole to its piece.

import ./grid { Edge, Point }
import ./regions

// A ring never visits a point twice, and has the material on its left. So the outside of a piece
// runs counterclockwise, and a hole runs clockwise.
pub type Ring {
  // Its corners, starting from the one that a sweep meets first.
  pub corners: List<Point>,
  pub is_hole: Bool,
  // Positions in the region, with the least one first.
  pub readonly edges: List<Size>,
  // Only the marks care about this, so only `curls.rings_of` sets it.
  pub is_curl: Bool = false,
}

// No two of a region's rings share an edge, so the position of the first one serves as a ring's
// name. It stays the same if the ring or the whole region is reversed.
pub fn Ring.name(self) -> Size { @edges[0] }

// Returns the ring with the material on its other side.
pub fn Ring.reversed(self) -> Ring {
  Ring { ..self, corners: @corners[..1] + @corners[1..].reversed(), is_hole: not @is_hole }
}

// Returns twice the area inside the ring, which is a whole number.
pub fn Ring.twice_area(self) -> i128 {
  claim result == twice_inside(@corners)

  var total = i128(0)
  for at in 2..@corners.size {
    invariant total == twice_fan(@corners[..min(at, @corners.size)])

    total += grid.turn(@corners[0], @corners[at - 1], @corners[at])
  }

  total.abs()
}

pub spec fn twice_inside(corners: [Point]) -> Int { twice_fan(corners).abs() }

// Adds up the triangles between the first corner and each side.
spec fn twice_fan(corners: [Point]) -> Int {
  [first, .., from, to] = corners else return 0
  twice_fan(corners[..corners.size - 1])
    + (from.x - first.x) * (to.y - first.y)
    - (from.y - first.y) * (to.x - first.x)
}

pub data Piece { outer: List<Point>, holes: List<List<Point>> }

// Returns the pieces in the order that a sweep meets them.
pub fn pieces(region: [Edge]) -> List<Piece> { Nest(region).into_pieces() }

// A region's rings, and for each one, the position of the ring that's directly around it. A hole's
// parent is its piece's outer ring, and an island's is the hole that it lies in. A part has none.
pub data Nest { rings: List<Ring>, parents: List<Size?> }

pub fn Nest.new(region: [Edge]) -> Nest {
  below = regions.edges_below(region)
  found = rings(region)
  var parents = List<Size?>(), owners = List<Size?>.filled(region.size, none)
  for index, ring in found {
    // The next edge down belongs to the ring around this one, or to another ring within that.
    if below[ring.edges[0]] is some(floor) {
      under = owners[floor] else panic("an earlier edge has an owner")
      parents.push(if found[under].is_hole == ring.is_hole { parents[under] } else { under })
    } else {
      parents.push(none)
    }

    for edge in ring.edges { owners[edge] = index }
  }

  Nest { rings: found, parents }
}

pub fn Nest.into_pieces(take self) -> List<Piece> {
  var found = List<Piece>(), positions = List<Size>()
  for index, ring in take @rings {
    positions.push(found.size)
    if ring.is_hole {
      outer = @parents[index] else panic("a hole has material below it")
      found[positions[outer]].holes.push(take ring.corners)
    } else {
      found.push(Piece { outer: take ring.corners, holes: [] })
    }
  }

  found
}

// Returns the islands' positions among the pieces.
pub fn Nest.island_pieces(self) -> List<Size> {
  var found = List<Size>(), position = 0
  for index, ring in @rings {
    if ring.is_hole { continue }
    if @parents[index] is not none { found.push(position) }
    position += 1
  }

  found
}

// For each ring, returns those that are directly inside it: a piece's holes, or a hole's islands.
pub fn Nest.children(self) -> List<List<Size>> {
  var found = List.filled(@rings.size, List<Size>())
  for index, parent in @parents {
    if parent is some(around) { found[around].push(index) }
  }

  found
}

// An edge, and which of a region's rings it's in, if any.
type Labeled { edge: Edge, ring: Size? = none }

// Of a region's rings, returns those of the pieces that have none of the `inner` edges on them.
// The inner edges have to be on its material, and clear of its own edges. The region may be a
// reversed one, and the endless piece around that is never returned.
pub fn bare_pieces(region: [Edge], outlines: [Ring], inner: [Edge]) -> List<Ring> {
  var labeled = region.map(edge => Labeled { edge })
  for index, ring in outlines {
    for edge in ring.edges { labeled[edge].ring = index }
  }

  for edge in inner { labeled.push(Labeled { edge }) }
  labeled.sort_with((a, b) => a.edge.is_before(b.edge))

  // A piece is known by the position of its outer ring, and the endless one has none.
  var ring_owners = List<Size?>(), edge_owners = List<Size?>()
  var is_bare = List.filled(outlines.size, true)
  for index, lower in regions.edges_below(labeled.map(each => each.edge)) {
    var owner = if lower is some(floor) { edge_owners[floor] } else { none }
    if labeled[index].ring is some(ring) {
      is_first = ring == ring_owners.size
      if is_first {
        ring_owners.push(if outlines[ring].is_hole { owner } else { ring })
      }

      owner = ring_owners[ring]
    } else if owner is some(piece) {
      is_bare[piece] = false
    }

    edge_owners.push(owner)
  }

  var found = List<Ring>()
  for index, owner in ring_owners {
    if owner is some(piece) and is_bare[piece] { found.push(outlines[index]) }
  }

  found
}

// Returns a region's edges, apart from those of some of its rings.
pub fn without(region: [Edge], dropped: [Ring]) -> List<Edge> {
  var is_kept = List.filled(region.size, true), kept = List<Edge>()
  for ring in dropped {
    for edge in ring.edges { is_kept[edge] = false }
  }

  for index, edge in region {
    if is_kept[index] { kept.push(edge) }
  }

  kept
}

// Returns the rings in the order that a sweep meets them.
pub fn rings(region: [Edge]) -> List<Ring> {
  links = link(region)
  var found = List<Ring>(), path = List<Size>()
  var is_traced = List.filled(region.size, false)
  var place_on_path = List<Size?>.filled(region.size, none)  // For each vertex.

  for first in 0..region.size {
    var edge = first, vertex = links[first].from
    while not is_traced[edge] {
      is_traced[edge] = true
      place_on_path[vertex] = path.size
      path.push(edge)
      edge = links[edge].next
      vertex = links[edge].from

      // Where a hole touches the outside or another hole, the walk comes back to a vertex early.
      // Each such loop is a ring of its own.
      if place_on_path[vertex] is some(place) {
        for traced in path[place..] { place_on_path[links[traced].from] = none }
        found.push(ring_of(region, path[place..]))
        path.truncate(place)
      }
    }
  }

  found.sort_by_int(ring => ring.edges[0])
  found
}

// Returns the end that a ring reaches first.
pub fn tail(edge: Edge) -> Point {
  if edge.weight > 0 { edge.start } else { edge.end }
}

fn head(edge: Edge) -> Point {
  if edge.weight > 0 { edge.end } else { edge.start }
}

fn ring_of(region: [Edge], path: [Size]) -> Ring {
  first = path.find_min_by(edge => edge) else panic("a ring has edges")
  edges = path[first..] + path[..first]
  is_hole = region[edges[0]].weight < 0

  // A hole's first edge runs into its first corner, and not out of it.
  var corners = List<Point>()
  var previous = region[edges[if is_hole { 0 } else { edges.size - 1 }]]
  for step in 0..edges.size {
    edge = region[edges[(step + Int(is_hole)) % edges.size]]
    if previous.turn_to(edge) != 0 { corners.push(tail(edge)) }
    previous = edge
  }

  Ring { corners, is_hole, edges }
}

// The number of the vertex that an edge leaves, and the edge that follows it.
type Link { from: Size = 0, next: Size = 0 }

// An edge as it's seen from one of its ends.
type Spoke { hub: Point, tip: Point, edge: Size }

// Orders spokes by their hubs, and then counterclockwise from straight down.
fn Spoke.is_before(self, other: Spoke) -> Bool {
  if @hub != other.hub { return @hub.is_before(other.hub) }
  points_right = @hub.is_before(@tip)
  if points_right != @hub.is_before(other.tip) { return points_right }
  grid.turn(@hub, @tip, other.tip) > 0
}

// Where several rings meet, an edge is followed by the one that bounds the same wedge of material.
// So pieces that only touch at a point stay separate.
fn link(region: [Edge]) -> List<Link> {
  var leaving = List<Spoke>(), arriving = List<Spoke>()
  for index, edge in region {
    leaving.push(Spoke { hub: tail(edge), tip: head(edge), edge: index })
    arriving.push(Spoke { hub: head(edge), tip: tail(edge), edge: index })
  }

  leaving.sort_with((a, b) => a.is_before(b))
  arriving.sort_with((a, b) => a.is_before(b))

  var links = List.filled(region.size, Link {}), start = 0
  while start < leaving.size {
    hub = leaving[start].hub
    count = leaving[start..].find_where(spoke => spoke.hub != hub) else (leaving.size - start)

    // The two kinds of spoke alternate, and each that arrives pairs with the one just before it.
    shift = if leaving[start].is_before(arriving[start]) { 0 } else { 1 }
    for at in 0..count {
      (before, after) = (arriving[start + (at + shift) % count], leaving[start + at])
      if before.hub != hub { panic("an outline doesn't close") }
      links[before.edge].next = after.edge
      links[after.edge].from = start
    }

    start += count
  }

  links
}
