// Slices an outline into trapezoids, at the level of each of its corners.
import ./convex { Convex }
import ./plane { EastNorth, Ring, point }

pub data CrossesItself {}

// Edges that should only touch may cross by about this many square meters, through rounding.
const crossing_tolerance = 1e-3

// An edge that isn't level. `turn` is 1 if its ring goes north along it, and -1 if south.
data Edge { bottom: EastNorth, top: EastNorth, ring: Size, turn: Int }

// How a ring goes round some ground, and the next larger ring that does.
data Nesting { turns: Int, within: Size? }

// This goes north from one corner's level to the next. Between two levels, the edges pair up from
// west to east, with the inside between each pair. A trapezoid grows for as long as its pair lasts.
pub fn slice_northward(rings: [Ring]) -> List<Convex> {
  edges = rising_edges(rings.sorted_by(ring => -plane.signed_area(ring).abs()))
  levels = levels_of(rings)

  var trapezoids = List<Convex>()
  var active = List<Size>(), next_edge = 0
  var growing = Map<(Size, Size), F64>()  // The level at which each pair of edges began.
  var nestings = Map<Size, Nesting>()
  for index, level in levels {
    active.retain(edge => edges[edge].top.north > level)
    while next_edge < edges.size and edges[next_edge].bottom.north <= level {
      active.push(next_edge)
      next_edge += 1
    }

    if levels.get(index + 1) is some(above) {
      sort_west_to_east(edit active, edges, level, above)
      check_nesting(edit nestings, active.map(edge => edges[edge]), level, above)
    }

    var continuing = Map<(Size, Size), F64>()
    for sides in active.chunks(2) {
      pair = (sides[0], sides[1])
      continuing[pair] = growing.swap_remove(pair) else level
    }

    for (west, east), south in growing {
      if trapezoid(edges[west], edges[east], south, level) is some(piece) { trapezoids.push(piece) }
    }

    growing = continuing
  }

  trapezoids
}

// How far north the corners are, from the southernmost, and without repeats.
pub fn levels_of(rings: [Ring]) -> List<F64> {
  var levels = rings.flat_map(ring => ring.map(corner => corner.north))
  levels.sort_by(level => level)
  levels.dedup()
  levels
}

// Returns the edges in the order of their southern ends.
fn rising_edges(rings: [Ring]) -> List<Edge> {
  var edges = List<Edge>()
  for ring, corners in rings {
    for index, from in corners {
      to = corners[(index + 1) % corners.size]
      if from.north < to.north { edges.push(Edge { bottom: from, top: to, ring, turn: 1 }) }
      if from.north > to.north { edges.push(Edge { bottom: to, top: from, ring, turn: -1 }) }
    }
  }

  edges.sort_by(edge => edge.bottom.north)
  edges
}

// Fails if the edges are in one order at the southern level and in another at the northern.
fn sort_west_to_east(edit active: List<Size>, edges: [Edge], south: F64, north: F64) {
  active.sort_by(edge => east_at(edges[edge], south) + east_at(edges[edge], north))
  for index in 1..active.size {
    (west, east) = (edges[active[index - 1]], edges[active[index]])
    for level in [south, north] {
      overlap = east_at(west, level) - east_at(east, level)
      if overlap * (north - south) > crossing_tolerance { fail CrossesItself {} }
    }
  }
}

// Edges that cross right on a level are in order on both sides of it. It shows in the ground
// between them, since a ring that crosses nothing has the same nesting all over, and goes round
// just once. The edges are from west to east, and their rings are numbered from the largest down.
fn check_nesting(edit seen: Map<Size, Nesting>, edges: [Edge], south: F64, north: F64) {
  middle = (south + north) / 2
  var turns = Map<Size, Int>()  // For each ring that goes round the ground east of an edge.
  for index in 1..edges.size {
    (west, east) = (edges[index - 1], edges[index])
    turns.get_or_insert(west.ring, 0) += west.turn
    turns.retain((_, count) => count != 0)

    area = (east_at(east, middle) - east_at(west, middle)) * (north - south)
    if area <= crossing_tolerance { continue }

    var within: Size? = none
    for entry in turns.entry_list().sorted_by(entry => entry.key) {
      nesting = Nesting { turns: entry.value, within }
      if nesting.turns.abs() > 1 or seen.get_or_insert(entry.key, nesting) != nesting {
        fail CrossesItself {}
      }

      within = entry.key
    }
  }
}

fn east_at(edge: Edge, level: F64) -> F64 {
  offset = edge.top - edge.bottom
  edge.bottom.east + offset.east * ((level - edge.bottom.north) / offset.north)
}

fn trapezoid(west: Edge, east: Edge, south: F64, north: F64) -> Convex? {
  (southwest, northwest) = (east_at(west, south), east_at(west, north))

  // Edges that cross within the tolerance are taken to meet, which keeps the shape convex.
  Convex.of([
    point(southwest, south),
    point(max(east_at(east, south), southwest), south),
    point(max(east_at(east, north), northwest), north),
    point(northwest, north),
  ])
}
