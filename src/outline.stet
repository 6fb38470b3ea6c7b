// Splits a lane's outline, which may bend and have holes, into convex pieces.
import ./convex { Convex }
import ./plane { Bounds, EastNorth, Segment, point }

// The corners of a closed line, in either direction. The first may be repeated at the end.
pub type Ring = List<EastNorth>

pub data CrossesItself {}

// Edges that should only touch may cross by about this many square meters, through rounding.
const crossing_tolerance = 1e-3

// Returns trapezoids that fill the first ring, apart from the holes that the other rings mark.
//
// It goes north from one corner's level to the next. Between two levels, the edges pair up from
// west to east, with the inside between each pair. A trapezoid grows for as long as its pair lasts.
pub fn pieces(rings: [Ring]) -> List<Convex> {
  edges = rising_edges(rings)
  flats = level_edges(rings)
  var levels = rings.flat_map(ring => ring.map(corner => corner.north))
  levels.sort_by(level => level)
  levels.dedup()

  var trapezoids = List<Convex>()
  var active = List<Size>(), next_edge = 0, next_flat = 0
  var growing = Map<(Size, Size), F64>()  // The level at which each pair of edges began.
  for index, level in levels {
    active.retain(edge => edges[edge].to.north > level)
    while next_flat < flats.size and flats[next_flat].low.north <= level {
      if active.any(edge => crosses(edges[edge], flats[next_flat])) { fail CrossesItself {} }
      next_flat += 1
    }

    while next_edge < edges.size and edges[next_edge].from.north <= level {
      active.push(next_edge)
      next_edge += 1
    }

    if levels.get(index + 1) is some(above) { sort_west_to_east(edit active, edges, level, above) }

    var continuing = Map<(Size, Size), F64>()
    for sides in active.chunks(2) {
      pair = (sides[0], sides[1])
      continuing[pair] = growing.swap_remove(pair) else level
    }

    for (west, east), south in growing {
      if trapezoid(edges[west], edges[east], south, level) is some(piece) { trapezoids.push(piece) }
    }

    growing = continuing
  }

  trapezoids
}

// Returns the edges that aren't level, each pointing north, in the order of their southern ends.
fn rising_edges(rings: [Ring]) -> List<Segment> {
  var edges = List<Segment>()
  for ring in rings {
    for index, from in ring {
      to = ring[(index + 1) % ring.size]
      if from.north < to.north { edges.push(Segment { from, to }) }
      if from.north > to.north { edges.push(Segment { from: to, to: from }) }
    }
  }

  edges.sort_by(edge => edge.from.north)
  edges
}

// Returns the other edges, from south to north. They bound no trapezoid, but mustn't be crossed.
fn level_edges(rings: [Ring]) -> List<Bounds> {
  var flats = List<Bounds>()
  for ring in rings {
    for index, from in ring {
      to = ring[(index + 1) % ring.size]
      if from.north == to.north { flats.push(Bounds.around([from, to])) }
    }
  }

  flats.sort_by(flat => flat.low.north)
  flats
}

// Takes a rising edge that begins south of the level one, and ends north of it.
fn crosses(rising: Segment, flat: Bounds) -> Bool {
  level = flat.low.north
  east = east_at(rising, level)
  across = min(east - flat.low.east, flat.high.east - east)
  across * min(level - rising.from.north, rising.to.north - level) > crossing_tolerance
}

// Fails if the edges are in one order at the southern level and in another at the northern.
fn sort_west_to_east(edit active: List<Size>, edges: [Segment], south: F64, north: F64) {
  active.sort_by(edge => east_at(edges[edge], south) + east_at(edges[edge], north))
  for index in 1..active.size {
    (west, east) = (edges[active[index - 1]], edges[active[index]])
    for level in [south, north] {
      overlap = east_at(west, level) - east_at(east, level)
      if overlap * (north - south) > crossing_tolerance { fail CrossesItself {} }
    }
  }
}

fn east_at(edge: Segment, level: F64) -> F64 {
  offset = edge.offset()
  edge.from.east + offset.east * ((level - edge.from.north) / offset.north)
}

fn trapezoid(west: Segment, east: Segment, south: F64, north: F64) -> Convex? {
  (southwest, northwest) = (east_at(west, south), east_at(west, north))

  // Edges that cross within the tolerance are taken to meet, which keeps the shape convex.
  Convex.of([
    point(southwest, south),
    point(max(east_at(east, south), southwest), south),
    point(max(east_at(east, north), northwest), north),
    point(northwest, north),
  ])
}
