import random
import ./fix { Blade }
import ./samples { lane_of, truck_of }

fn street() -> Lane { lane_of([(0, 0), (100, 0), (100, 4), (0, 4)]) }

fn drives(name: Str, from: (F64, F64), to: (F64, F64)) -> Truck {
  truck_of(name, 3, [(from.0, from.1, :up), (to.0, to.1, :up)])
}

test "a truck is measured where it passed, and not only at its fixes" {
  trucks = [drives("parked", (50, 30), (50, 30)), drives("passing", (-200, 16), (300, 16))]
  expect nearest_truck(street(), trucks)
    == Approach { truck: "passing", distance: 12, length_inside: 0 }
}

test "a truck that drove the lane comes before one that crossed it" {
  trucks = [drives("across", (50, -50), (50, 50)), drives("along", (-10, 2), (60, 2))]
  expect nearest_truck(street(), trucks)
    == Approach { truck: "along", distance: 0, length_inside: 60 }
}

test "another tie goes to the first name, whatever the order" {
  (north, south) = (drives("b", (0, 9), (100, 9)), drives("a", (0, -5), (100, -5)))
  expect nearest_truck(street(), [north, south])?.truck == "a"
  expect nearest_truck(street(), [south, north])?.truck == "a"
}

test "a truck with no fixes is never the nearest" {
  expect nearest_truck(street(), [truck_of("idle", 3, [])]) is none
}

fn distance_to_box(east: F64, north: F64, width: F64, height: F64) -> F64 {
  (east - east.clamp(0, width)).hypot(north - north.clamp(0, height))
}

// Tries a point every few centimeters along the drive, against the two arms of the corner below.
fn sampled_distance(stops: [(F64, F64, Blade)]) -> F64 {
  var least = F64.infinity()
  for k in 1..stops.size {
    for step in 0..=1000 {
      east = stops[k - 1].0 + (stops[k].0 - stops[k - 1].0) * F64(step) / 1000
      north = stops[k - 1].1 + (stops[k].1 - stops[k - 1].1) * F64(step) / 1000
      least =
        min(least, min(distance_to_box(east, north, 40, 4), distance_to_box(east, north, 4, 40)))
    }
  }

  least
}

test "no truck came nearer than the one that's named" {
  var rng = random.new(u64(each(0..30))), trucks = List<Truck>(), sampled = Map<Text, F64>()
  for name in ["a", "b", "c", "d"] {
    var stops: List<(F64, F64, Blade)> = [(rng.float() * 300 - 150, rng.float() * 300 - 150, :up)]
    for at in 0..20 {
      blade: Blade = if rng.below(2) == 0 { :up } else { :down }
      stops.push((stops[at].0 + rng.float() * 30 - 15, stops[at].1 + rng.float() * 30 - 15, blade))
    }

    trucks.push(truck_of(name, 3, stops))
    sampled[name] = sampled_distance(stops)
  }

  corner = lane_of([(0, 0), (40, 0), (40, 4), (4, 4), (4, 40), (0, 40)])
  found = nearest_truck(corner, trucks) else panic("the trucks have fixes")
  expect sampled.any(
    (name, distance) => name == found.truck and distance.is_near(found.distance, 0.02)
  )
  expect sampled.all((_, distance) => distance > found.distance - 0.02)
}

test "a truck is found however far off it stayed" {
  north = each(5.0, 14.0, 500.0, 9_000.0, 5_000_000.0)
  trucks = [drives("a", (0, north * 2), (9, north * 2)), drives("b", (0, north), (9, north))]
  expect nearest_truck(street(), trucks)
    == Approach { truck: "b", distance: north - 4, length_inside: 0 }
}
