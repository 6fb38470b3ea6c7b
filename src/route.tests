import random
import ./patch { patches_of }
import ./plane { EastNorth, Segment, point, zero }
import ./samples { rectangle }

fn random_walk(size: Int, seed: u64) -> List<Stretch> {
  var rng = random.new(seed), from = zero, stretches = List<Stretch>()
  for _ in 0..size {
    to = from + point(rng.float() - 0.5, rng.float() - 0.5) * 40
    stretches.push(Stretch { path: Segment { from, to }, blade: :down })
    from = to
  }

  stretches
}

// The indexes of the stretches that are visited.
fn near(stretches: [Stretch], piece: Convex, reach: F64) -> List<Size> {
  var found = List<Size>()
  Route.of(stretches).each_near(patches_of([piece])[0], reach, (_, index) => found.push(index))
  found
}

test "a search visits just the stretches in reach" (size: u8, seed: u64, east: i8, reach: u8) {
  stretches = random_walk(size, seed)
  area = rectangle(F64(east), 0, 0.5, 10)
  found = near(stretches, area, F64(reach)).map(index => stretches[index])
  expected = stretches.filter(each => each.path.bounds().distance_to(area.bounds) <= F64(reach))
  expect found.size == expected.size and expected.all(each => found.has(each))
  expect Route.of(stretches).comes_within(area.bounds, F64(reach)) == (expected.size > 0)
}

test "a patch has just the stretches and the distance that its pieces have" (
  size: u8,
  seed: u64,
  east: i8,
  reach: u8,
) {
  stretches = random_walk(size, seed)
  pieces = List.filled_by(3, at => rectangle(F64(east), F64(at * 20), 0.5, F64(at * 20 + 10)))
  (route, patch) = (Route.of(stretches), patches_of(pieces)[0])
  var found = List.filled(3, List<Size>())
  route.each_near(patch, F64(reach), (at, index) => found[at].push(index))
  expect found == pieces.map(piece => near(stretches, piece, F64(reach)))

  distances = pieces.flat_map(piece => stretches.map(each => piece.distance_to(each.path)))
  expect route.distance_within(patch, F64(reach))?.round_to(6)
    == distances.filter(each => each <= F64(reach)).min_by(each => each)?.round_to(6)
}

test "a search that closes in finds the nearest, and looks at few" {
  stretches = random_walk(5000, 1)
  area = rectangle(3000, 3000, 3001, 3001)
  var nearest = F64.infinity(), visits = 0
  Route.of(stretches).search(area, nearest, index => {
    visits += 1
    nearest = min(nearest, stretches[index].path.bounds().distance_to(area.bounds))
    nearest
  })

  expect stretches.all(each => each.path.bounds().distance_to(area.bounds) >= nearest)
  expect visits < 50
}

type Degrees = Int where 0 <= it < 360
type Length = Int where 2 <= it <= 2000
type Aside = Int where 15 <= it <= 5000

// A lane that runs from the origin, and a place to its left that's some tenths of the way along.
data Layout { degrees: Degrees, length: Length, tenths: i8, aside: Aside }

fn Layout.at(self, ahead: F64, left: F64) -> EastNorth {
  heading = point(F64(@degrees).to_radians().cos(), F64(@degrees).to_radians().sin())
  heading * ahead + heading.turned_left() * left
}

fn Layout.lane(self) -> Convex {
  Convex.of([@at(0, 0), @at(F64(@length), 0), @at(F64(@length), 3.5), @at(0, 3.5)])
    else panic("the lane has an area")
}

// The track of a truck that stands at the place, while its fixes wander by up to 3 m each way.
fn Layout.parked(self, seed: u64) -> List<Stretch> {
  var rng = random.new(seed)
  place = @at(F64(@length * Int(@tenths)) / 10, F64(@aside))
  points = List.filled_by(2001, _ => {
    place + point(rng.float() - rng.float(), rng.float() - rng.float()) * 3
  })

  List.filled_by(2000, k => Stretch {
    path: Segment { from: points[k], to: points[k + 1] },
    blade: :down,
  })
}

test "however a lane is turned, few of a parked truck's stretches are measured" (
  layout: Layout,
  seed: u64,
) {
  (lane, stretches) = (layout.lane(), layout.parked(seed))
  var nearest = F64.infinity(), visits = 0
  Route.of(stretches).search(lane, nearest, index => {
    visits += 1
    nearest = min(nearest, lane.distance_to(stretches[index].path))
    nearest
  })

  expect stretches.all(each => lane.distance_to(each.path) > nearest - 1e-9)
  expect visits < 200
}

test "however a lane is turned, a truck that's parked clear of it isn't looked at" (
  layout: Layout,
  seed: u64,
) {
  expect near(layout.parked(seed), layout.lane(), 2).is_empty()
}

test "however a lane is turned, no stretch in reach is missed" (
  layout: Layout,
  size: u8,
  seed: u64,
  reach: u8,
) {
  (lane, stretches) = (layout.lane(), random_walk(size, seed))
  found = near(stretches, lane, F64(reach) / 4)
  for index, stretch in stretches {
    if lane.distance_to(stretch.path) < F64(reach) / 4 - 1e-9 { expect found.has(index) }
  }
}
