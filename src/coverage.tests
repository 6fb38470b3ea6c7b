import random
import ./fix { Blade }
import ./plane { point }
import ./samples { lane_of, street, truck_of }

fn pass(blade_width: F64, north: F64) -> Truck {
  truck_of("a", blade_width, [(-10, north, :down), (40, north, :down), (110, north, :down)])
}

test "the share is the part of the lane under the blade" {
  expect share(street(), []) == 0
  expect share(street(), [pass(3, 2)]) == 0.75
  expect share(street(), [pass(3, -1)]) == 0.125
  expect share(street(), [pass(4, 2)]) == 1
  expect share(street(), [pass(9, 2)]) == 1
}

test "a blade counts when only its tip is over the lane" {
  expect share(street(), [pass(8, each(-3.9, 7.9))]) == 0.025
}

test "each of many trucks adds its own strip, at its own width" {
  trucks = List.filled_by(40, at => pass(if at % 2 == 0 { 0.1 } else { 0.05 }, F64(at) / 10 + 0.05))
  expect share(street(), trucks) == 0.75
}

test "ground that's plowed twice counts once" {
  expect share(street(), [pass(3, 2), pass(3, 2)]) == 0.75
  expect share(street(), [pass(2, 1), pass(2, 2)]) == 0.75
  expect share(street(), [pass(2, 1), pass(2, 3)]) == 1
}

test "where two parts of a lane overlap, the ground counts once" {
  west_end = [point(0, 0), point(20, 0), point(20, 4), point(0, 4)]
  lane = Lane.of("lane", [[west_end], street().rings])
  expect share(lane, [truck_of("a", 4, [(0, 2, :down), (80, 2, :down)])]) == 0.8
}

test "a raised blade leaves its stretch, from the last lowered fix to the next" {
  stops: List<(F64, F64, Blade)> = [
    (0, 2, :down),
    (30, 2, :down),
    (50, 2, :up),
    (80, 2, :down),
    (100, 2, :down),
  ]
  expect share(street(), [truck_of("a", 4, stops)]) == 0.5
}

test "a lane with a hand's breadth left isn't fully cleared" {
  expect share(street(), [truck_of("a", 4, [(0, 2, :down), (99.999, 2, :down)])]) == 0.9999
  expect share(street(), [truck_of("a", 4, [(0, 2, :down), (99.9998, 2, :down)])]) == 0.9999
}

test "a pass along a slanting lane leaves no seams" {
  lane = lane_of([(0, 0), (300, 400), (296.8, 402.4), (-3.2, 2.4)])
  stops =
    List.filled_by(73, at => (F64(at - 1) * 4.3 - 1.6, F64(at - 1) * 4.3 / 0.75 + 1.2, Blade.down))
  expect share(lane, [truck_of("a", 4, stops)]) == 1
}

test "each truck adds its own part of a lane with many pieces, even by its blade's tip" {
  sides = [0.0, 4.0].map(east => List.filled_by(101, at => (east, F64(at) * 2)))
  trucks = List.filled_by(5, at => truck_of("a", 4, [
    (-1, F64(at) * 40, :down),
    (-1, F64(at) * 40 + 20, :down),
  ]))
  expect share(lane_of(sides[0] + sides[1].reversed()), trucks) == 0.125
}

// The model says whether a blade passed over one point, in plain coordinates.
type Point = (F64, F64)
type Stop = (F64, F64, Blade)

// The distances of a point ahead of `from` and to its left, on the way to `to`.
fn ahead_and_left(at: Point, from: Stop, to: Stop) -> Point {
  angle = (to.1 - from.1).atan2(to.0 - from.0)
  (east, north) = (at.0 - from.0, at.1 - from.1)
  (east * angle.cos() + north * angle.sin(), north * angle.cos() - east * angle.sin())
}

fn is_cleared(at: Point, stops: [Stop], blade_width: F64) -> Bool {
  for k in 1..stops.size {
    (a, b) = (stops[k - 1], stops[k])
    if a.2 == :up or b.2 == :up { continue }
    length = (b.0 - a.0).hypot(b.1 - a.1)
    (ahead, left) = ahead_and_left(at, a, b)
    if 0 <= ahead <= length and left.abs() <= blade_width / 2 { return true }

    // The wedge is past this stretch, short of the next, and within the line between the blade's
    // tips.
    c = stops.get(k + 1) else continue
    (next_ahead, next_left) = ahead_and_left(at, b, c)
    (c_ahead, c_left) = ahead_and_left((c.0, c.1), a, b)
    turn = c_left.atan2(c_ahead - length)
    is_within = (left + next_left).abs() <= blade_width / 2 * (1 + turn.cos())
    if c.2 == :down and ahead >= length and next_ahead <= 0 and is_within { return true }
  }

  false
}

test "the share agrees with a count of points" {
  var rng = random.new(each(1, 2, 3, 4, 5, 6, 7, 8, 9, 10, 11, 12)), stops = List<Stop>()
  for _ in 0..12 {
    blade: Blade = if rng.below(5) == 0 { :up } else { :down }
    stops.push((rng.float() * 30 - 5, rng.float() * 30 - 5, blade))
  }

  blade_width = 1 + rng.float() * 5
  var inside = 0, cleared = 0
  for column in 0..200 {
    for row in 0..200 {
      at = ((F64(column) + 0.5) / 10, (F64(row) + 0.5) / 10)
      if at.0 > 8 and at.1 > 8 { continue }
      inside += 1
      if is_cleared(at, stops, blade_width) { cleared += 1 }
    }
  }

  corner = lane_of([(0, 0), (20, 0), (20, 8), (8, 8), (8, 20), (0, 20)])
  found = share(corner, [truck_of("a", blade_width, stops)])
  expect F64(found.units).is_near(F64(cleared) / F64(inside) * 10_000, 10)
}

// Whole meters, so that tracks often run along edges, through corners and back over themselves.
type Meter = Int where -1 <= it <= 5
type Drive = List<(Meter, Meter, Blade)> where it.size <= 12

fn driving(drive: Drive) -> Truck {
  truck_of("a", 2, drive.map(((east, north, blade)) => (F64(east), F64(north), blade)))
}

test "a share only grows by new ground under a lowered blade" (first: Drive, second: Drive) {
  yard = lane_of([(0, 0), (4, 0), (4, 2), (2, 2), (0, 4)])
  (a, b) = (driving(first), driving(second))
  (alone, other, both) = (share(yard, [a]), share(yard, [b]), share(yard, [a, b]))
  expect max(alone, other) <= both <= alone + other + 0.0001
  expect share(yard, [a, a]) == alone

  raised = driving(second.map(((east, north, _)) => (east, north, Blade.up)))
  expect share(yard, [raised]) == 0 and share(yard, [a, raised]) == alone
}
