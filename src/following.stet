// Turns a run's hops into stretches: along the lines where it's sure, and smoothed where it's not
// matched.
part of track

// A way has no noise, but a part of one that's shorter than this has its direction from rounding.
const shortest_part = 1e-6

// `smoothed` has a point for each of the run's fixes.
fn follow(hops: [Hop], smoothed: [EastNorth], blade: Blade) -> List<Stretch> {
  claim if hops.size > 0 { result.size > 0 }
  claim every stretch in result { stretch.comes_from_hops(hops, smoothed, blade) }

  // Hops in a row are taken together if they're all matched, or all unmatched.
  var stretches = List<Stretch>(), start: Size = 0
  for end, hop in hops {
    invariant start <= end and if start > 0 { stretches.size > 0 }
    invariant every k in start..end { hops[k].is_unmatched() == hops[end].is_unmatched() }

    if end + 1 < hops.size and hops[end + 1].is_unmatched() == hop.is_unmatched() { continue }

    next = if hops[start].way is some(way) {
      along_ways(way.from.position, hops[start..=end], blade)
    } else {
      through(smoothed[hops[start].first..=hop.last], blade)
    }

    step_to(edit stretches, next)
    start = end + 1
  }

  stretches
}

// Follows the hops' ways from `start`, and leaves out the parts that are in doubt.
fn along_ways(start: EastNorth, hops: [Hop], blade: Blade) -> List<Stretch> {
  proved require is_point_of_ways(start, hops)

  claim result.size > 0 and every stretch in result { stretch.comes_from_ways(hops, blade) }

  // The blade sweeps nothing by standing, so a spot's own stretch is raised.
  var stretches: List<Stretch> = [standing_at(start)], came_from: EastNorth? = none
  for hop in hops {
    invariant if came_from is some(before) { is_point_of_ways(before, hops) }

    for part in hop.parts {
      if part.is_in_doubt {
        came_from = none
      } else if part.path.offset().length() >= shortest_part {
        stretches.push(Stretch { path: part.path, blade, came_from })
        came_from = part.path.from
      }
    }

    // Whichever path the truck took, it came to the spot.
    if came_from is none and hop.way is some(way) { stretches.push(standing_at(way.to.position)) }
  }

  stretches
}

fn standing_at(position: EastNorth) -> Stretch {
  Stretch { path: Segment { from: position, to: position }, blade: :up }
}
