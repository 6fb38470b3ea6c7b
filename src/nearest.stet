// Finds the truck that came nearest to a lane, with its blade up or down.
import ./city { Lane, Truck }
import ./convex { Span }
import ./patch { Patch }
import ./plane { Bounds, point, zero }

// `distance` is from the lane's edge to the middle of the track. It's 0 for a truck that was in the
// lane, and then `length_inside` is how far it drove there. Both are in meters, to the millimeter.
pub data Approach { truck: Text, distance: F64, length_inside: F64 }

const millimeter = 0.001

// Of the trucks that were in the lane, this picks the one that drove farthest in it, and not one
// that only crossed it. Any other tie goes to the first name. Returns none if no truck has a track.
//
// The ground repeats every `circumference` meters, so a truck may be nearer round the other way.
pub fn nearest_truck(lane: Lane, trucks: [Truck], circumference: F64) -> Approach? {
  bounds = lane.bounds()
  var approaches = List<Approach>(), to_beat = F64.infinity()
  for lap in [zero, point(circumference, 0), point(-circumference, 0)] {
    candidates = candidates_for(bounds.moved(lap), trucks, to_beat)
    if candidates.is_empty() { continue }

    patches = lane.patches.map(patch => patch.moved(lap))
    Leaders { distance, indexes } = leaders_among(candidates, patches, trucks, to_beat)
    for index in indexes {
      truck = trucks[index]
      length_inside = if distance == 0 { length_driven(patches, truck).round_to(3) } else { 0.0 }
      approaches.push(Approach { truck: truck.name, distance, length_inside })
    }

    to_beat = distance
  }

  approaches.min_by(each => (each.distance, -each.length_inside, each.truck[..]))
}

// How far to look for a truck that beats this distance, or ties with it once it's rounded.
fn reach_for(to_beat: F64) -> F64 { to_beat + millimeter }

// A truck, by its index, and a distance that no part of its track is under.
data Candidate { index: Size, least_distance: F64 }

// The trucks that may have come as near as `to_beat` to the area, with the likeliest first.
fn candidates_for(area: Bounds, trucks: [Truck], to_beat: F64) -> List<Candidate> {
  var candidates = List<Candidate>()
  for index, truck in trucks {
    least_distance = truck.route.bounds?.distance_to(area) else continue
    if least_distance <= reach_for(to_beat) { candidates.push(Candidate { index, least_distance }) }
  }

  candidates.sort_by(candidate => candidate.least_distance)
  candidates
}

// The least distance so far, to the millimeter, and the indexes of all the trucks that have it.
data Leaders { distance: F64, indexes: List<Size> = [] }

// If no candidate comes as near as `to_beat`, the result has that distance and no trucks.
fn leaders_among(
  candidates: [Candidate],
  patches: [Patch],
  trucks: [Truck],
  to_beat: F64,
) -> Leaders {
  // Measuring a far truck is slow. If the likeliest go first, and each patch is tried with every
  // truck before the next is, the rest are ruled out at once.
  var leaders = Leaders { distance: to_beat }
  for patch in patches {
    for Candidate { index, least_distance } in candidates {
      reach = reach_for(leaders.distance)
      if least_distance > reach { break }
      if leaders.distance == 0 and leaders.indexes.has(index) { continue }  // It can't do better.

      distance = trucks[index].route.distance_within(patch, reach)?.round_to(3) else continue
      if distance < leaders.distance { leaders = Leaders { distance } }
      if distance == leaders.distance { leaders.indexes.push_unique(index) }
    }
  }

  leaders
}

// A stretch may run along the seam between two pieces, so its spans can overlap.
fn length_driven(patches: [Patch], truck: Truck) -> F64 {
  var by_stretch = Map<Size, List<Span>>()
  for patch in patches {
    truck.route.each_near(patch, millimeter, (at, index) => {
      if patch.pieces[at].span_of(truck.route.stretches[index].path) is some(span) {
        by_stretch.get_or_insert(index, []).push(span)
      }
    })
  }

  var total = 0.0
  for _, spans in by_stretch {
    var counted_to = 0.0
    for span in spans.sorted_by(each => each.enters) {
      total += max(span.leaves - max(span.enters, counted_to), 0.0)
      counted_to = max(counted_to, span.leaves)
    }
  }

  total
}
