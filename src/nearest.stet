// Finds the truck that came nearest to a lane, with its blade up or down.
import ./city { Lane, Truck }
import ./convex { Span }
import ./patch { Patch }
import ./plane { point, zero }

// `distance` is from the lane's edge to the middle of the track. It's 0 for a truck that was in the
// lane, and then `length_inside` is how far it drove there. Both are in meters, to the millimeter.
pub data Approach { truck: Text, distance: F64, length_inside: F64 }

const millimeter = 0.001

// Of the trucks that were in the lane, this picks the one that drove farthest in it, and not one
// that only crossed it. Any other tie goes to the first name. Returns none if no truck has a track.
//
// The ground repeats every `circumference` meters, so a truck may be nearer round the other way.
pub fn nearest_truck(lane: Lane, trucks: [Truck], circumference: F64) -> Approach? {
  bounds = lane.bounds()
  var approaches = List<Approach>(), reach = F64.infinity()
  for lap in [zero, point(circumference, 0), point(-circumference, 0)] {
    least_distances =
      trucks.map(truck => truck.route.bounds?.distance_to(bounds.moved(lap)) else F64.infinity())
    if least_distances.all(distance => distance > reach) { continue }

    patches = lane.patches.map(patch => patch.moved(lap))
    for index, exact in close_in(edit reach, patches, trucks, least_distances) {
      (truck, distance) = (trucks[index], exact.round_to(3))
      length_inside = if distance == 0 { length_driven(patches, truck).round_to(3) } else { 0.0 }
      approaches.push(Approach { truck: truck.name, distance, length_inside })
    }
  }

  approaches.min_by(each => (each.distance, -each.length_inside, each.truck[..]))
}

// Shortens `reach` to just beyond the nearest truck, and returns distances by the trucks' indexes.
// Those that end up within reach are all there, and exact. No truck is under its least distance.
fn close_in(
  edit reach: F64,
  patches: [Patch],
  trucks: [Truck],
  least_distances: [F64],
) -> Map<Size, F64> {
  // Measuring a far truck is slow. If the likeliest go first, and each patch is tried
  // with every truck before the next is, the rest are ruled out at once.
  order = List.filled_by(trucks.size, at => at).sorted_by(at => least_distances[at])
  var distances = Map<Size, F64>()
  for patch in patches {
    for index in order {
      if least_distances[index] > reach { break }
      if distances.get(index) == 0.0 { continue }

      exact = trucks[index].route.distance_within(patch, reach) else continue
      reach = min(reach, exact + millimeter)  // A later truck may still tie with this one.
      distances[index] = min(exact, distances.get(index) else exact)
    }
  }

  distances
}

// A stretch may run along the seam between two pieces, so its spans can overlap.
fn length_driven(patches: [Patch], truck: Truck) -> F64 {
  var by_stretch = Map<Size, List<Span>>()
  for patch in patches {
    truck.route.each_near(patch, millimeter, (at, index) => {
      if patch.pieces[at].span_of(truck.route.stretches[index].path) is some(span) {
        by_stretch.get_or_insert(index, []).push(span)
      }
    })
  }

  var total = 0.0
  for _, spans in by_stretch {
    var counted_to = 0.0
    for span in spans.sorted_by(each => each.enters) {
      total += max(span.leaves - max(span.enters, counted_to), 0.0)
      counted_to = max(counted_to, span.leaves)
    }
  }

  total
}
