// Traces each stretch of a matched run back to its hops. track.stet, here, explains the names.
part of track

// It's a smoothed fix, or a point of the hops' ways.
spec fn is_point_of_hops(position: EastNorth, hops: [Hop], smoothed: [EastNorth]) -> Bool {
  is_one_of(position, smoothed) or is_point_of_ways(position, hops)
}

// It's plowable in the hops' ways, or is smoothed from unmatched hops that are in a row.
spec fn Stretch.is_plowable_in_hops(self, hops: [Hop], smoothed: [EastNorth]) -> Bool {
  @is_plowable_in_ways(hops) or any end in 0..hops.size {
    any start in 0..=end { @is_within_unmatched(start, end, hops, smoothed) }
  }
}

spec fn Stretch.comes_from_hops(self, hops: [Hop], smoothed: [EastNorth], blade: Blade) -> Bool {
  is_point_of_hops(@path.from, hops, smoothed)
    and is_point_of_hops(@path.to, hops, smoothed)
    and (@blade == :up or (blade == :down and @is_plowable_in_hops(hops, smoothed)))
}

// The hops from `start` to `end` are all unmatched, and it's between their smoothed fixes.
spec fn Stretch.is_within_unmatched(
  self,
  start: Int,
  end: Int,
  hops: [Hop],
  smoothed: [EastNorth],
) -> Bool {
  0 <= start <= end < hops.size
    and (every k in start..=end { hops[k].way is none })
    and hops[start].first <= hops[end].last < smoothed.size
    and @is_between(smoothed[hops[start].first..=hops[end].last])
}

// It's a way's spot, or an end of a part that isn't in doubt.
spec fn is_point_of_ways(position: EastNorth, hops: [Hop]) -> Bool {
  any hop in hops {
    (hop.way is some(way)
        and is_end_of(Segment { from: way.from.position, to: way.to.position }, position))
      or any part in hop.parts { not part.is_in_doubt and is_end_of(part.path, position) }
  }
}

// It's a part of a way that isn't in doubt, and any bend at its start is from a point of the ways.
spec fn Stretch.is_plowable_in_ways(self, hops: [Hop]) -> Bool {
  (any hop in hops {
    any part in hop.parts { not part.is_in_doubt and identical(part.path, @path) }
  }) and if @came_from is some(before) { is_point_of_ways(before, hops) }
}

spec fn Stretch.comes_from_ways(self, hops: [Hop], blade: Blade) -> Bool {
  is_point_of_ways(@path.from, hops)
    and is_point_of_ways(@path.to, hops)
    and (@blade == :up or (blade == :down and @is_plowable_in_ways(hops)))
}

spec fn is_end_of(path: Segment, position: EastNorth) -> Bool {
  identical(position, path.from) or identical(position, path.to)
}
