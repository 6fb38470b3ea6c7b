// Finds the truck that came nearest to a lane, with its blade up or down.
import ./city { Lane, Truck }
import ./convex { Span }

// `distance` is from the lane's edge to the middle of the track. It's 0 for a truck that was in the
// lane, and then `length_inside` is how far it drove there. Both are in meters, to the millimeter.
pub data Approach { truck: Text, distance: F64, length_inside: F64 }

const millimeter = 0.001

// Of the trucks that were in the lane, this picks the one that drove farthest in it, and not one
// that only crossed it. Any other tie goes to the first name. Returns none if no truck has a track.
pub fn nearest_truck(lane: Lane, trucks: [Truck]) -> Approach? {
  // Measuring a far truck is slow. If the likeliest go first, the rest are ruled out at once.
  least_distances = trucks.map(truck => truck.route.least_distance_to(lane.pieces[0].bounds))
  order = List.filled_by(trucks.size, at => at).sorted_by(at => least_distances[at])

  var approaches = List<Approach>(), reach = F64.infinity()
  for index in order {
    truck = trucks[index]
    exact = distance_within(reach, lane, truck) else continue
    reach = min(reach, exact + millimeter)  // A later truck may still tie with this one.
    distance = exact.round_to(3)
    length_inside = if distance == 0 { length_driven(lane, truck).round_to(3) } else { 0.0 }
    approaches.push(Approach { truck: truck.name, distance, length_inside })
  }

  approaches.min_by(each => (each.distance, -each.length_inside, each.truck[..]))
}

// Returns none if the truck never came within `reach`.
fn distance_within(reach: F64, lane: Lane, truck: Truck) -> F64? {
  var least: F64? = none
  for piece in lane.pieces {
    truck.route.search(piece.bounds, least else reach, (_, stretch) => {
      distance = piece.distance_to(stretch.path)
      if distance <= (least else reach) { least = distance }
      least else reach
    })
  }

  least
}

// A stretch may run along the seam between two pieces, so its spans can overlap.
fn length_driven(lane: Lane, truck: Truck) -> F64 {
  var by_stretch = Map<Size, List<Span>>()
  for piece in lane.pieces {
    truck.route.each_near(piece.bounds, millimeter, (index, stretch) => {
      if piece.span_of(stretch.path) is some(span) {
        by_stretch.get_or_insert(index, []).push(span)
      }
    })
  }

  var total = 0.0
  for _, spans in by_stretch {
    var counted_to = 0.0
    for span in spans.sorted_by(each => each.enters) {
      total += max(span.leaves - max(span.enters, counted_to), 0.0)
      counted_to = max(counted_to, span.leaves)
    }
  }

  total
}
