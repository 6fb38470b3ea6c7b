import math { tau }
import random
import ./slicing { CrossesItself }

fn ring(corners: [(F64, F64)]) -> Ring { corners.map(((east, north)) => point(east, north)) }

fn area(rings: [Ring]) -> F64 { pieces(rings).sum(piece => piece.area) }

test "a rectangle is one piece, whether or not its ring is closed" {
  expect pieces([ring([(0, 0), (9, 0), (9, 3), (0, 3)])]).map(piece => piece.area) == [27.0]
  expect pieces([ring([(0, 0), (0, 3), (9, 3), (9, 0), (0, 0)])]).map(piece => piece.area) == [27.0]
}

test "a bend and a traffic island are left out" {
  expect area([ring([(0, 0), (9, 0), (9, 9), (6, 9), (6, 3), (3, 3), (3, 9), (0, 9)])]) == 63
  expect area([ring([(0, 0), (9, 0), (9, 9), (0, 9)]), ring([(3, 3), (6, 3), (6, 6), (3, 6)])])
    == 72
}

test "an outline with no area has no pieces" {
  expect pieces([]).is_empty()
  expect pieces([ring([(0, 0), (1, 1), (2, 2)])]).is_empty()
}

test "corners in the wrong order are refused" {
  expect pieces([ring([(0, 0), (90, 0), (0, 3), (90, 3)])]) fails CrossesItself {}
  expect pieces([ring([(0, 0), (90, 3), (90, 0), (0, 3)])]) fails CrossesItself {}
}

test "corners in the wrong order are refused, even if one is level with the crossing" {
  (west_side, east_side) = (ring([(0, 0), (0, 50), (0, 100)]), ring([(4, 0), (4, 50), (4, 100)]))
  expect pieces([west_side + east_side]) fails CrossesItself {}
  expect area([west_side + east_side.reversed()]) == 400
}

test "an edge that runs due east can't be crossed either, but can be touched" {
  expect pieces([ring([(0, 0), (9, 0), (9, 5), (5, 5), (5, -5), (0, -5)])]) fails CrossesItself {}

  square = ring([(0, 0), (9, 0), (9, 9), (0, 9)])
  expect pieces([square, ring([(3, 6), (6, 6), (6, 12), (3, 12)])]) fails CrossesItself {}
  expect area([square, ring([(3, 6), (6, 6), (4, 9)])]) == 76.5
}

test "a finely drawn lane is refused if its sides cross, and not for a small kink" {
  sides =
    [0.0, 3.5].map(north => List.filled_by(1001, at => point(F64(2 * at), north + F64(at) * 0.003)))
  expect pieces([sides[0] + sides[1]]) fails CrossesItself {}

  // Going north, this loop is spread over so many levels that it's within the tolerance at each.
  kink = ring([(1000.4, 1.5), (1000.2, 1.7), (1000.2, 1.4)])
  expect area([sides[0][..501] + kink + sides[0][501..] + sides[1].reversed()]).is_near(7000, 1)
}

test "a hole that's traced twice is refused, and one that's a hair outside the edge isn't" {
  (square, hole) = (ring([(0, 0), (9, 0), (9, 9), (0, 9)]), ring([(3, 3), (6, 3), (6, 6)]))
  expect pieces([square, hole + hole]) fails CrossesItself {}
  expect area([square, ring([(-1e-5, 3), (3, 3), (3, 6), (-1e-5, 6)])]).is_near(72, 1e-3)
}

type Radii = List<u8> where it.size <= 24

test "a star's pieces add up to its area, and don't overlap" (radii: Radii) {
  if radii.size < 3 { return }
  var star = Ring()
  for index, radius in radii {
    angle = tau * F64(index) / F64(radii.size)
    star.push(point(angle.cos(), angle.sin()) * (F64(radius) + 1))
  }

  var expected = 0.0
  for index, corner in star { expected += corner.cross(star[(index + 1) % star.size]) / 2 }
  expect area([star]).is_near(expected, 1e-4)

  parts = pieces([star])
  for index, part in parts {
    for other in parts[..index] { expect (part.cut_by(other).inside?.area else 0.0) < 1e-4 }
  }
}

// Few values, so that edges often touch, run along each other and cross at a corner's level.
type Step = Int where 0 <= it <= 4
type Peg = (Int, Int)
type Loop = List<(Step, Step)> where 3 <= it.size <= 6
type Loops = List<Loop> where 1 <= it.size <= 3

// Positive if `at` is to the left of the way from `from` to `to`.
fn side(from: Peg, to: Peg, at: Peg) -> Int {
  ((to.0 - from.0) * (at.1 - from.1) - (to.1 - from.1) * (at.0 - from.0)).sign()
}

// In thirds of a step.
fn edges_of(corners: Loop) -> List<(Peg, Peg)> {
  pegs = corners.map(((east, north)) => (3 * east, 3 * north))
  List.filled_by(pegs.size, at => (pegs[at], pegs[(at + 1) % pegs.size]))
}

fn is_on(edge: (Peg, Peg), at: Peg) -> Bool {
  (from, to) = edge
  side(from, to, at) == 0 and min(from, to) <= at <= max(from, to)
}

fn turns_round(edges: [(Peg, Peg)], at: Peg) -> Int {
  edges.count(((from, to)) => from.1 <= at.1 < to.1 and side(from, to, at) > 0)
    - edges.count(((from, to)) => to.1 <= at.1 < from.1 and side(from, to, at) < 0)
}

// Whether a ring goes round some ground twice or both ways, or is partly in another and partly out.
// Any patch whose corners are on whole steps has one of these points in it.
fn is_tangled(loops: [List<(Peg, Peg)>]) -> Bool {
  points = List
    .filled_by(13 * 13, at => (at / 13, at % 13))
    .filter(at => not loops.any(edges => edges.any(edge => is_on(edge, at))))

  var insides = List<Set<Peg>>()
  for edges in loops {
    turns = points.map(at => turns_round(edges, at))
    if not (turns.all(n => n is 0 | 1) or turns.all(n => n is 0 | -1)) { return true }
    inside = Set.of(points.filter(at => turns_round(edges, at) != 0))
    for other in insides {
      if other.has_any(inside) and not other.has_all(inside) and not inside.has_all(other) {
        return true
      }
    }

    insides.push(inside)
  }

  false
}

fn cross_midway(edges: [(Peg, Peg)]) -> Bool {
  edges.any(((a, b)) => {
    edges.any(((c, d)) => side(a, b, c) * side(a, b, d) < 0 and side(c, d, a) * side(c, d, b) < 0)
  })
}

test "a tangled outline is refused, and one whose edges only touch isn't" (loops: Loops) {
  // Turning it a little means that edges which touch do so only to within rounding.
  angle = each(0.0, 0.3)
  (east, north) = (point(angle.cos(), angle.sin()) * 10, point(-angle.sin(), angle.cos()) * 10)
  rings = loops.map(corners => corners.map(((x, y)) => east * F64(x) + north * F64(y)))

  edges = loops.map(edges_of)
  if is_tangled(edges) {
    expect pieces(rings) fails CrossesItself {}
  } else if not cross_midway(edges.flat_map(each => each)) {
    _ = pieces(rings)
  }
}

// A road has legs of 1 km or more. Each heads some sixteenths of a turn from east, and a little
// over.
type Sixteenths = Int where 0 <= it <= 15
type Bend = Int where -2 <= it <= 2
type Bends = List<Bend> where 1 <= it.size <= 3
data Road { heading: Sixteenths, hundredths_of_degree: i8, bends: Bends, is_rough: Bool }

// It's up to 3.5 m wide, with a corner every 2 m or so on each side. Rough ones are up to 5 cm off.
fn Road.outline(self, seed: u64) -> Ring {
  angle = tau * F64(@heading) / 16 + (F64(@hundredths_of_degree) / 100).to_radians()
  ahead = point(angle.cos(), angle.sin())
  var rng = random.new(seed), here = point(3000, -4000), left = Ring(), right = Ring()
  for bend in @bends {
    for _ in 0..500 {
      here += (ahead + ahead.turned_left() * (tau * F64(bend) / 16).tan()) * 2
      roughness = if @is_rough { 0.05 } else { 0.0 }
      left.push(here + ahead.turned_left() * (3.5 - rng.float() * roughness))
      right.push(here + ahead.turned_left() * (rng.float() * roughness))
    }
  }

  right + left.reversed()
}

// A piece is cut by every swath that it touches, so the work grows with the pieces' total length.
test "whichever way a road runs and bends, short pieces fill it" (road: Road, seed: u64) {
  corners = road.outline(seed)
  parts = pieces([corners])
  expect parts.sum(part => part.bounds.size().length()) < 20 * F64(corners.size)

  var expected = 0.0
  for index, corner in corners {
    expected += corner.cross(corners[(index + 1) % corners.size]) / 2
  }

  expect parts.sum(part => part.area).is_near(expected, 1e-3)

  // They're where the road is, since they have the same center of area.
  var moment = plane.zero
  for part in parts { moment += moment_of(part.corners, corners[0]) }
  expect (moment / expected).distance_to(moment_of(corners, corners[0]) / expected) < 1e-3
}

// The area within the ring, times the way from `origin` to its center.
fn moment_of(corners: Ring, origin: EastNorth) -> EastNorth {
  var moment = plane.zero
  for index, corner in corners {
    (from, to) = (corner - origin, corners[(index + 1) % corners.size] - origin)
    moment += (from + to) * (from.cross(to) / 6)
  }

  moment
}
