import random
import ./fix { Blade }
import ./plane { EastNorth }
import ./samples { lane_of, street, truck_of }

fn nearest_to(lane: Lane, trucks: [Truck]) -> Approach? { nearest_truck(lane, trucks, 4e7) }

fn drives(name: Str, from: (F64, F64), to: (F64, F64)) -> Truck {
  truck_of(name, 3, [(from.0, from.1, :up), (to.0, to.1, :up)])
}

test "a truck is measured where it passed, and not only at its fixes" {
  trucks = [drives("parked", (50, 30), (50, 30)), drives("passing", (-200, 16), (300, 16))]
  expect nearest_to(street(), trucks)
    == Approach { truck: "passing", distance: 12, length_inside: 0 }
}

test "a truck that drove the lane comes before one that crossed it" {
  trucks = [drives("across", (50, -50), (50, 50)), drives("along", (-10, 2), (60, 2))]
  expect nearest_to(street(), trucks) == Approach { truck: "along", distance: 0, length_inside: 60 }
}

test "a drive that's level with one of the lane's corners isn't counted twice" {
  flared = lane_of([(0, -2), (100, -2), (100, 0), (110, 0), (110, 2), (0, 2)])
  trucks = [drives("part", (0, 0), (60, 0)), drives("whole", (0, 1), (100, 1))]
  expect nearest_to(flared, trucks) == Approach { truck: "whole", distance: 0, length_inside: 100 }
}

test "a drive along the lane's edge is in the lane, whichever side rounding puts it" {
  north = each(-1e-12, 0.0, 1e-12)
  expect nearest_to(street(), [drives("a", (-10, north), (60, north))])?.length_inside == 60.0
}

test "another tie goes to the first name, whatever the order" {
  (north, south) = (drives("b", (0, 9), (100, 9)), drives("a", (0, -5), (100, -5)))
  expect nearest_to(street(), [north, south])?.truck == "a"
  expect nearest_to(street(), [south, north])?.truck == "a"
}

test "a truck with no fixes is never the nearest" {
  expect nearest_to(street(), [truck_of("idle", 3, [])]) is none
}

fn distance_to_box(east: F64, north: F64, width: F64, height: F64) -> F64 {
  (east - east.clamp(0, width)).hypot(north - north.clamp(0, height))
}

// Tries a point every few centimeters along the drive, against the two arms of the corner below.
fn sampled_distance(stops: [(F64, F64, Blade)]) -> F64 {
  var least = F64.infinity()
  for k in 1..stops.size {
    for step in 0..=1000 {
      east = stops[k - 1].0 + (stops[k].0 - stops[k - 1].0) * F64(step) / 1000
      north = stops[k - 1].1 + (stops[k].1 - stops[k - 1].1) * F64(step) / 1000
      least =
        min(least, min(distance_to_box(east, north, 40, 4), distance_to_box(east, north, 4, 40)))
    }
  }

  least
}

test "no truck came nearer than the one that's named" {
  var rng = random.new(u64(each(0..30))), trucks = List<Truck>(), sampled = Map<Text, F64>()
  for name in ["a", "b", "c", "d"] {
    var stops: List<(F64, F64, Blade)> = [(rng.float() * 300 - 150, rng.float() * 300 - 150, :up)]
    for at in 0..20 {
      blade: Blade = if rng.below(2) == 0 { :up } else { :down }
      stops.push((stops[at].0 + rng.float() * 30 - 15, stops[at].1 + rng.float() * 30 - 15, blade))
    }

    trucks.push(truck_of(name, 3, stops))
    sampled[name] = sampled_distance(stops)
  }

  corner = lane_of([(0, 0), (40, 0), (40, 4), (4, 4), (4, 40), (0, 40)])
  found = nearest_to(corner, trucks) else panic("the trucks have fixes")
  expect sampled.any(
    (name, distance) => name == found.truck and distance.is_near(found.distance, 0.02)
  )
  expect sampled.all((_, distance) => distance > found.distance - 0.02)
}

test "a truck is found however far off it stayed" {
  north = each(5.0, 14.0, 500.0, 9_000.0, 5_000_000.0)
  trucks = [drives("a", (0, north * 2), (9, north * 2)), drives("b", (0, north), (9, north))]
  expect nearest_to(street(), trucks)
    == Approach { truck: "b", distance: north - 4, length_inside: 0 }
}

test "a truck is measured the shorter way round the world" {
  side = each(1.0, -1.0)
  (a, b) = (50 + side * 1.5e7, 50 + side * 3e7)
  trucks = [drives("a", (a, 2), (a, 2)), drives("b", (b, 2), (b, 2))]
  expect nearest_to(street(), trucks)
    == Approach { truck: "b", distance: 1e7 - 50, length_inside: 0 }
}

test "a truck is found beside any part of a lane with many pieces" {
  sides = [0.0, 4.0].map(east => List.filled_by(101, at => (east + F64(at % 2), F64(at) * 2)))
  (lane, north) = (lane_of(sides[0] + sides[1].reversed()), F64(each(0..50)) * 4)
  trucks = [drives("a", (-9, 0), (-9, 200)), drives("b", (-8, north), (-8, north))]
  expect lane.patches.size > 2
  expect nearest_to(lane, trucks) == Approach { truck: "b", distance: 8, length_inside: 0 }
}

test "trucks that were as near to the millimeter are tied" {
  (a, b) = (drives("a", (0, 9.0004), (100, 9.0004)), drives("b", (0, 9), (100, 9)))
  expect nearest_to(street(), [a, b])?.truck == "a"
  expect nearest_to(street(), [drives("a", (0, 9.002), (100, 9.002)), b])?.truck == "b"
}

test "a track is measured from whichever end is nearer" {
  expect nearest_to(street(), [drives("a", (50, 9), (50, 30))])?.distance == 5.0
  expect nearest_to(street(), [drives("a", (50, 30), (50, 9))])?.distance == 5.0
}

// The model's world is a grid of one-meter squares, and its trucks drive from middle to middle
// along the rows and columns. That makes distances exact, and ties common.
type Line = Int where -4 <= it <= 12
type Square = (Int, Int)
type Turns = List<Line> where it.size <= 12
type Tours = List<(Line, Line, Turns)> where it.size <= 5

// An L, and a square that's apart from it.
const paved: List<Square> = [(0, 0), (1, 0), (2, 0), (3, 0), (0, 1), (0, 2), (9, 9)]

fn paved_lane() -> Lane {
  apart = lane_of([(9, 9), (10, 9), (10, 10), (9, 10)])
  Lane.of("lane", [lane_of([(0, 0), (4, 0), (4, 1), (1, 1), (1, 3), (0, 3)]).rings, apart.rings])
}

// The squares where the truck starts, turns and stops.
fn corners_of(start: Square, turns: Turns) -> List<Square> {
  var corners: List<Square> = [start]
  for at, line in turns {
    corners.push(if at % 2 == 0 { (line, corners[at].1) } else { (corners[at].0, line) })
  }

  corners
}

fn walked_approach(name: Str, corners: [Square]) -> Approach {
  var here = corners[0], visited: List<Square> = [here], length_inside = 0.0
  for corner in corners {
    while here != corner {
      next = (here.0 + (corner.0 - here.0).sign(), here.1 + (corner.1 - here.1).sign())
      length_inside += F64([here, next].count(square => paved.has(square))) / 2
      visited.push(next)
      here = next
    }
  }

  var distance = F64.infinity()
  for (east, north) in visited {
    for (west, south) in paved {
      distance =
        min(distance, distance_to_box(F64(east - west) + 0.5, F64(north - south) + 0.5, 1, 1))
    }
  }

  Approach { truck: name, distance: distance.round_to(3), length_inside }
}

fn comes_before(a: Approach, b: Approach) -> Bool {
  if a.distance != b.distance { return a.distance < b.distance }
  if a.length_inside != b.length_inside { return a.length_inside > b.length_inside }
  a.truck < b.truck
}

test "the truck that's named agrees with a walk along every track" (tours: Tours) {
  var trucks = List<Truck>(), expected: Approach? = none
  for index, (east, north, turns) in tours {
    (name, corners) = (["c", "a", "e", "b", "d"][index], corners_of((east, north), turns))
    stops = corners.map(square => (F64(square.0) + 0.5, F64(square.1) + 0.5, Blade.down))
    trucks.push(truck_of(name, 3, stops))

    walked = walked_approach(name, corners)
    if expected is not some(best) or comes_before(walked, best) { expected = walked }
  }

  expect nearest_to(paved_lane(), trucks) == expected
}

// Few values, so that trucks often drive along the seams between a lane's pieces.
type Step = Int where 0 <= it <= 3
type Drive = List<(Step, Step)> where 1 <= it.size <= 8

// A slanting grid, far from the origin, on which a track follows a seam only to within rounding.
fn on_grid(spot: (Step, Step), angle: F64) -> EastNorth {
  east = point(angle.cos(), angle.sin()) * 7
  point(20_000, 0) + east * F64(spot.0) + east.turned_left() * F64(spot.1)
}

test "however a lane is divided, a truck that stays in it drove there as far as it drove" (
  patch: [(Step, Step); 3],
  path: Drive,
) {
  angle = each(0.0, 0.3)
  yard = [(0, 0), (3, 0), (3, 3), (0, 3)].map(spot => on_grid(spot, angle))
  lane = Lane.of("lane", [[patch.map(spot => on_grid(spot, angle))], [yard]])

  stops = path.map(spot => on_grid(spot, angle))
  var driven = 0.0
  for k in 1..stops.size { driven += (stops[k] - stops[k - 1]).length() }

  truck = truck_of("a", 3, stops.map(stop => (stop.east, stop.north, Blade.down)))
  found = nearest_to(lane, [truck]) else panic("the truck has a fix")
  expect found.distance == 0 and found.length_inside.is_near(driven, 0.001)
}
