// Turns a run's hops into stretches: along the lines where it's sure, and smoothed where it's not
// matched.
part of track

// A way has no noise, but a part of one that's shorter than this has its direction from rounding.
const shortest_part = 1e-6

// `smoothed` has a point for each of the run's fixes.
fn follow(hops: [Hop], smoothed: [EastNorth], blade: Blade) -> List<Stretch> {
  claim if hops.size > 0 { result.size > 0 }
  claim every stretch in result { stretch.is_fair(hops, smoothed, blade) }

  // Hops in a row are taken together if they're all matched, or all unmatched.
  var stretches = List<Stretch>(), start: Size = 0
  for end, hop in hops {
    invariant start <= end and if start > 0 { stretches.size > 0 }
    invariant every k in start..end { hops[k].is_unmatched() == hops[end].is_unmatched() }

    if end + 1 < hops.size and hops[end + 1].is_unmatched() == hop.is_unmatched() { continue }

    next = if hops[start].way is some(way) {
      along_ways(way.from.position, hops[start..=end], blade)
    } else {
      through(smoothed[hops[start].first..=hop.last], blade)
    }

    step_to(edit stretches, next)
    start = end + 1
  }

  stretches
}

// Follows the hops' ways from `start`, and leaves out the parts that are in doubt.
fn along_ways(start: EastNorth, hops: [Hop], blade: Blade) -> List<Stretch> {
  proved require is_sure_point_of(start, hops)

  claim result.size > 0 and every stretch in result { stretch.is_on_ways(hops, blade) }

  // The blade sweeps nothing by standing, so a spot's own stretch is raised.
  var stretches: List<Stretch> = [standing_at(start)], came_from: EastNorth? = none
  for hop in hops {
    invariant if came_from is some(before) { is_sure_point_of(before, hops) }

    for part in hop.parts {
      if part.is_in_doubt {
        came_from = none
      } else if part.path.offset().length() >= shortest_part {
        stretches.push(Stretch { path: part.path, blade, came_from })
        came_from = part.path.from
      }
    }

    // Whichever path the truck took, it came to the spot.
    if came_from is none and hop.way is some(way) { stretches.push(standing_at(way.to.position)) }
  }

  stretches
}

fn standing_at(position: EastNorth) -> Stretch {
  Stretch { path: Segment { from: position, to: position }, blade: :up }
}

// It's raised unless the run is lowered and the stretch keeps to its hops.
spec fn Stretch.is_fair(self, hops: [Hop], smoothed: [EastNorth], blade: Blade) -> Bool {
  is_known(@path.from, hops, smoothed)
    and is_known(@path.to, hops, smoothed)
    and (@blade == :up or (blade == :down and @keeps_to(hops, smoothed)))
}

// It's a part of a way that isn't in doubt, or is smoothed from unmatched hops that are in a row.
spec fn Stretch.keeps_to(self, hops: [Hop], smoothed: [EastNorth]) -> Bool {
  @is_sure_part_of(hops) or any end in 0..hops.size {
    any start in 0..=end { @is_within_unmatched(start, end, hops, smoothed) }
  }
}

spec fn Stretch.is_within_unmatched(
  self,
  start: Int,
  end: Int,
  hops: [Hop],
  smoothed: [EastNorth],
) -> Bool {
  0 <= start <= end < hops.size
    and (every k in start..=end { hops[k].way is none })
    and hops[start].first <= hops[end].last < smoothed.size
    and @is_between(smoothed[hops[start].first..=hops[end].last])
}

spec fn Stretch.is_on_ways(self, hops: [Hop], blade: Blade) -> Bool {
  is_sure_point_of(@path.from, hops)
    and is_sure_point_of(@path.to, hops)
    and (@blade == :up or (blade == :down and @is_sure_part_of(hops)))
}

spec fn Stretch.is_sure_part_of(self, hops: [Hop]) -> Bool {
  (any hop in hops {
    any part in hop.parts { not part.is_in_doubt and identical(part.path, @path) }
  }) and if @came_from is some(before) { is_sure_point_of(before, hops) }
}

spec fn is_known(position: EastNorth, hops: [Hop], smoothed: [EastNorth]) -> Bool {
  is_one_of(position, smoothed) or is_sure_point_of(position, hops)
}

// It's a way's spot, or an end of a part that isn't in doubt.
spec fn is_sure_point_of(position: EastNorth, hops: [Hop]) -> Bool {
  any hop in hops {
    (hop.way is some(way)
        and is_end_of(Segment { from: way.from.position, to: way.to.position }, position))
      or any part in hop.parts { not part.is_in_doubt and is_end_of(part.path, position) }
  }
}

spec fn is_end_of(path: Segment, position: EastNorth) -> Bool {
  identical(position, path.from) or identical(position, path.to)
}
