// Matches a run of fixes to the centerlines. All lengths and costs are in meters.
import ./centerlines { Centerlines, Spot }
import ./doubt { Part }
import ./fix { Fix }
import ./plane { EastNorth }
import ./ways { Start, Way }

// A waypoint may be moved as far as `snap` to reach a line.
pub data Streets { lines: Centerlines, snap: F64 }

// Where a run of one fix is put: at its nearest spot, if it has any.
pub fn Streets.snapped(self, position: EastNorth) -> EastNorth {
  spots = @lines.spots_near(position, @snap)
  spots.min_by(spot => spot.position.distance_to(position))?.position else position
}

// From the run's fix at `first` to the one at `last`. `parts` are those of its way, if it has one.
pub data Hop { first: Size, last: Size, way: Way?, parts: List<Part> }

pub fn Hop.is_unmatched(self) -> Bool { @way is none }

pub fn Hop.is_doubtful(self) -> Bool { @parts.any(part => part.is_in_doubt) }

// The speed is in meters per second.
pub fn hops(fixes: [Fix], streets: Streets, max_speed: F64) -> List<Hop> {
  require fixes.size > 0

  // The hops lead from the first fix to the last.
  claim every hop in result { hop.first < hop.last < fixes.size }
  claim every k in 1..result.size { result[k - 1].last == result[k].first }
  claim if result.size == 0 {
    fixes.size == 1
  } else {
    result[0].first == 0 and result[result.size - 1].last == fixes.size - 1
  }

  // A way keeps to the lines, and can be driven in the time.
  claim every hop in result {
    if hop.way is some(way) {
      way.runs_forward(streets.lines)
        and is_drivable(way.length(streets.lines), fixes[hop.first], fixes[hop.last], max_speed)
        and identical(hop.parts, doubt.parts_of(way, streets.lines))
    } else {
      hop.parts.size == 0
    }
  }

  indexes = waypoint_indexes(fixes, streets.snap)
  waypoints = indexes.map(index => fixes[index])
  spots = best_spots(waypoints, streets, max_speed)
  List.filled_by(waypoints.size - 1, k => {
    longest = longest_way(waypoints[k], waypoints[k + 1], max_speed)
    way: Way? = if spots[k] is some(from) and spots[k + 1] is some(to) {
      ways.shortest(streets.lines, from, to, longest)
    } else {
      none
    }

    parts = way.map(found => doubt.parts_of(found, streets.lines)) else []
    Hop { first: indexes[k], last: indexes[k + 1], way, parts }
  })
}

fn waypoint_indexes(fixes: [Fix], snap: F64) -> List<Size> {
  require fixes.size > 0

  claim result.size > 0 and result[0] == 0 and result[result.size - 1] == fixes.size - 1
  claim every index in result { index < fixes.size }
  claim every k in 1..result.size { result[k - 1] < result[k] }

  var indexes: List<Size> = [0]
  for index in 1..fixes.size {
    moved = fixes[indexes[indexes.size - 1]].position.distance_to(fixes[index].position)
    if moved >= 2 * snap or index == fixes.size - 1 { indexes.push(index) }
  }

  indexes
}

fn unmatched_cost(from: Fix, to: Fix) -> F64 { 3 * from.position.distance_to(to.position) }

fn longest_way(from: Fix, to: Fix, max_speed: F64) -> F64 {
  min(unmatched_cost(from, to), max_speed * from.seconds_until(to))
}

// A spot, and how much more the run so far costs if it ends there than at the waypoint's cheapest.
// `before` is the choice at the waypoint before, or none if the hop is unmatched and any would do.
data Choice { spot: Spot, cost: F64, before: Size? }

// Returns the spots with the least total, by the Viterbi algorithm. A waypoint may have none.
fn best_spots(waypoints: [Fix], streets: Streets, max_speed: F64) -> List<Spot?> {
  var choices = List<List<Choice>>()
  for k, waypoint in waypoints {
    spots = streets.lines.spots_near(waypoint.position, streets.snap)
    var here = if k == 0 or spots.is_empty() {
      spots.map(spot => Choice { spot, cost: 0, before: none })
    } else {
      hop_to(spots, choices[k - 1], waypoints[k - 1], waypoint, streets.lines, max_speed)
    }

    for edit choice in here {
      choice.cost += 2 * choice.spot.position.distance_to(waypoint.position)
    }

    if here.min_by(choice => choice.cost)?.cost is some(least) {
      for edit choice in here { choice.cost -= least }
    }

    choices.push(here)
  }

  var taken = List<Spot?>(), needed: Size? = none
  for here in reverse choices {
    choice = (needed else here.find_min_by(each => each.cost)).map(index => here[index])
    taken.push(choice?.spot)
    needed = choice?.before
  }

  taken.reverse()
  taken
}

// Returns the cheapest hop to each spot, from any of the earlier choices.
fn hop_to(
  spots: [Spot],
  earlier: [Choice],
  from: Fix,
  to: Fix,
  lines: Centerlines,
  max_speed: F64,
) -> List<Choice> {
  // An unmatched hop from the cheapest choice leads anywhere, so no dearer way is worth finding.
  unmatched = unmatched_cost(from, to)
  starts = earlier.map(choice => Start {
    spot: choice.spot,
    cost: choice.cost,
    range: min(longest_way(from, to, max_speed), unmatched - choice.cost),
  })

  arrivals = ways.search(lines, starts, spots).arrivals
  List.filled_by(spots.size, k => {
    Choice { spot: spots[k], cost: arrivals[k]?.cost else unmatched, before: arrivals[k]?.start }
  })
}

spec fn is_drivable(length: F64, from: Fix, to: Fix, max_speed: F64) -> Bool {
  not (length > max_speed * (to.time - from.time).float_seconds())
}
