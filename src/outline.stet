// Splits a lane's outline, which may bend and have holes, into convex pieces. It turns the outline
// whichever way makes for short slices, has it sliced, and turns the slices back.
//
// Every slice is later cut by every swath that it touches. A long lane that's sliced along its
// length has a long sliver for each corner, and all of them touch most of its swaths.
import ./convex { Convex }
import ./plane { EastNorth, Ring, point }
import ./slicing { slice_northward }

const due_north = EastNorth { east: 0, north: 1 }

// A lane that bends may have legs that rule out several of these.
const headings: List<EastNorth> = [
  (0, 1),
  (1, 0),
  (1, 1),
  (-1, 1),
  (1, 2),
  (-1, 2),
  (2, 1),
  (-2, 1),
].map(((x, y)) => point(F64(x), F64(y)) / F64(x * x + y * y).sqrt())

// With no more corners than this, there are too few slices to be worth the choice.
const few_corners = 16

// However short a slice is, it's as much work as this many meters of a long one.
const slice_overhead = 8.0

// The meters of work for each corner that are good enough to stop looking.
const fair_work = 16.0

const sampled_levels = 16

// Returns trapezoids that fill the first ring, apart from the holes that the other rings mark.
pub fn pieces(rings: [Ring]) -> List<Convex> {
  heading = heading_for(rings)
  if heading == due_north { return slice_northward(rings) }

  // What the tolerance lets by depends on the heading, and the choice of one mustn't refuse a lane.
  turned = slice_northward(facing(heading, rings)) catch _ { return slice_northward(rings) }
  turned.filter_map(piece => Convex.of(piece.corners.map(corner => turned_back(corner, heading))))
}

// Returns a vector of length 1, which is `due_north` unless that would make long slices.
fn heading_for(rings: [Ring]) -> EastNorth {
  corners = rings.sum(ring => ring.size)
  if corners <= few_corners { return due_north }

  var best = due_north, least = F64.infinity()
  for heading in headings {
    work = work_going_north(facing(heading, rings))
    if work < least { (best, least) = (heading, work) }
    if work <= fair_work * F64(corners) { break }
  }

  best
}

// Turns the rings so that `heading` points north.
fn facing(heading: EastNorth, rings: [Ring]) -> List<Ring> {
  rings.map(ring => ring.map(corner => point(corner.cross(heading), corner.dot(heading))))
}

// Undoes `facing`, for one position.
fn turned_back(position: EastNorth, heading: EastNorth) -> EastNorth {
  heading * position.north - heading.turned_left() * position.east
}

// Estimates the slices' total length, with their overhead, from those at a few of the levels.
fn work_going_north(rings: [Ring]) -> F64 {
  levels = slicing.levels_of(rings)
  bands = levels.size - 1
  samples = min(bands, sampled_levels)

  var work = 0.0
  for sample in 0..samples {
    band = (2 * sample + 1) * bands / (2 * samples)
    for sides in crossings(rings, (levels[band] + levels[band + 1]) / 2).chunks(2) {
      work += (sides[1] - sides[0] + slice_overhead) * F64(bands) / F64(samples)
    }
  }

  work
}

// Where the rings cross the level, from west to east. There's an even number.
fn crossings(rings: [Ring], level: F64) -> List<F64> {
  var found = List<F64>()
  for ring in rings {
    var from = ring[ring.size - 1]
    for to in ring {
      if (from.north <= level) != (to.north <= level) {
        found.push(
          from.east + (to.east - from.east) * (level - from.north) / (to.north - from.north)
        )
      }

      from = to
    }
  }

  found.sorted_by(east => east)
}
