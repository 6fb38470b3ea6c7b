// Turns a truck's fixes into the stretches that it drove.
import ./fix { Blade, Fix, in_order }
import ./jumps
import ./matching { Hop, Streets }
import ./plane { EastNorth, Segment }
import ./runs { Run }
import ./smoothing
import ./window { Window }

part following, proofs/following, proofs/track

// The speed is in meters per second, and the error in meters. With `streets`, the track follows
// them.
pub data Settings {
  max_speed: F64,
  max_gap: Duration,
  gps_error: F64,
  streets: Streets? = none,
  window: Window = Window {},
}

// A move of fewer meters than this is mostly noise. Its direction would spin the blade on the spot.
const shortest_move = 0.5

// `came_from` is where the stretch before it began, if that's in the same run.
pub data Stretch { path: Segment, blade: Blade, came_from: EastNorth? = none }

pub data Counts { fixes: Size, dropped: Size, gaps: Size, hops: HopCounts = HopCounts {} }

pub data HopCounts { all: Size = 0, unmatched: Size = 0, doubtful: Size = 0 }

pub data Track { stretches: List<Stretch>, counts: Counts }

// The fixes may be in any order.
pub fn Track.of(unsorted: [Fix], settings: Settings) -> Track {
  spec sorted = in_order(unsorted)
  spec day = runs.of(unsorted, settings.max_speed, settings.max_gap, settings.window)

  // The plowed stretches are those of the lowered runs, so one that joins two runs is raised.
  claim identical(plowed(result.stretches), day.flat_map(run => plowed_in(run, settings)))

  // Each lies within one run, which is all in the window, and during which no fix at all had the
  // blade up.
  claim every stretch in result.stretches {
    if stretch.blade == :down {
      any run in day {
        run.is_inside(settings.window)
          and run.is_lowered_throughout(unsorted)
          and stretch.is_plowable_in_run(run, settings)
      }
    }
  }

  claim if every fix in unsorted { fix.blade == :up } {
    every stretch in result.stretches { stretch.blade == :up }
  }

  // Plowed or not, a stretch is between points that were smoothed or matched from kept fixes alone.
  claim every stretch in result.stretches { stretch.comes_from_day(day, settings) }

  // With no window, no fix is left out for its time.
  claim if settings.window == Window {} {
    result.counts.fixes == unsorted.size
      and identical(
        day.flat_map(run => run.fixes),
        jumps.plausible(sorted, settings.max_speed).map(index => sorted[index]),
      )
  }

  // Each fix in the window is either in a run or counted as dropped.
  claim result.counts.fixes == unsorted.count(fix => settings.window.has(fix.time))
  claim result.counts.dropped == result.counts.fixes - day.flat_map(run => run.fixes).size
  claim result.counts.dropped
    == result.counts.fixes - jumps.plausible(sorted, settings.max_speed)
      .count(index => settings.window.has(sorted[index].time))
  claim result.counts.gaps == day.count(run => run.follows_gap)

  Track.along(
    runs.of(unsorted, settings.max_speed, settings.max_gap, settings.window),
    unsorted.count(fix => settings.window.has(fix.time)),
    settings,
  )
}

// `day` has all of the truck's runs. `fixes` is how many it had in the window, dropped or not.
fn Track.along(day: [Run], fixes: Size, settings: Settings) -> Track {
  proved require every run in day { run.is_fit_to_smooth(settings.max_speed, settings.max_gap) }

  proof sizes_add_up(day)

  var stretches = List<Stretch>(), hop_counts = HopCounts {}
  for at, run in day {
    // What's plowed so far is just what the runs so far have plowed.
    invariant identical(plowed(stretches), day[..at].flat_map(each => plowed_in(each, settings)))

    hops = add_run(edit stretches, run, settings)
    hop_counts.all += hops.size
    hop_counts.unmatched += hops.count(hop => hop.is_unmatched())
    hop_counts.doubtful += hops.count(hop => hop.is_doubtful())
  }

  dropped = fixes - day.sum(run => run.fixes.size)
  gaps = day.count(run => run.follows_gap)
  Track { stretches, counts: Counts { fixes, dropped, gaps, hops: hop_counts } }
}

fn hops_of(run: Run, settings: Settings) -> List<Hop> {
  // So what's claimed of ways holds of a run's own fixes, at the speed that was set.
  claim if settings.streets is some(given) {
    identical(result, matching.hops(run.fixes, given, settings.max_speed))
  } else {
    result.size == 0
  }

  streets = settings.streets else return []
  matching.hops(run.fixes, streets, settings.max_speed)
}

// Returns the run's hops.
fn add_run(edit stretches: List<Stretch>, run: Run, settings: Settings) -> List<Hop> {
  proved require run.is_fit_to_smooth(settings.max_speed, settings.max_gap)

  claim identical(plowed(stretches), plowed(old stretches) + plowed_in(run, settings))

  // It only adds the run's own stretches, and a raised one that leads to them.
  claim (old stretches).size <= stretches.size
    and identical(stretches[..(old stretches).size], old stretches)
  claim every stretch in stretches[(old stretches).size..] {
    stretch.comes_from_run(run, settings)
      or ((old stretches).last() is some(last) and stretch.steps_between(last, run, settings))
  }

  // Each run is placed by itself, so where the truck went with its blade up can't bend a pass.
  Drive { stretches: driven, hops } = drive(run, settings)

  // The blade moved at some unknown point between two runs, so none of that counts as plowed.
  if run.follows_gap { stretches.append(driven) } else { step_to(edit stretches, driven) }
  hops
}

// Adds the next stretches, after a raised one that leads to them from any that came before.
fn step_to(edit stretches: List<Stretch>, take next: List<Stretch>) {
  if stretches.last() is some(last) {
    stretches.push(Stretch {
      path: Segment { from: last.path.to, to: next[0].path.from },
      blade: :up,
    })
  }

  stretches.append(next)
}

data Drive { stretches: List<Stretch>, hops: List<Hop> }

// Places one run. If the truck didn't move, there's one stretch with no length.
fn drive(run: Run, settings: Settings) -> Drive {
  proved require run.is_fit_to_smooth(settings.max_speed, settings.max_gap)

  claim result.stretches.size > 0
  claim every stretch in result.stretches { stretch.comes_from_run(run, settings) }

  // Without centerlines, it's the smoothed track and nothing else.
  claim if settings.streets is none {
    identical(result.stretches, through(smoothing.smooth(run.fixes, settings.gps_error), run.blade))
  }

  (smoothed, hops) = (smoothing.smooth(run.fixes, settings.gps_error), hops_of(run, settings))
  stretches: List<Stretch> = match settings.streets {
    none => through(smoothed, run.blade)
    some(streets) if run.fixes.size == 1 => [lone_fix(run.fixes[0], streets)]
    some(_) => follow(hops, smoothed, run.blade)
  }

  Drive { stretches, hops }
}

// A run of one fix has no hop to follow, but it's still a track, so its truck can be the nearest.
fn lone_fix(fix: Fix, streets: Streets) -> Stretch { standing_at(streets.snapped(fix.position)) }

fn through(smoothed: [EastNorth], blade: Blade) -> List<Stretch> {
  claim every stretch in result { stretch.blade == blade and stretch.is_between(smoothed) }
  claim result.size > 0 and result[0].came_from is none
  claim every k in 1..result.size {
    identical(result[k].path.from, result[k - 1].path.to)
      and identical(result[k].came_from, some(result[k - 1].path.from))
  }

  points = without_creeping(smoothed)
  if points.size == 1 {
    return [Stretch { path: Segment { from: points[0], to: points[0] }, blade }]
  }

  List.filled_by(points.size - 1, index => Stretch {
    path: Segment { from: points[index], to: points[index + 1] },
    blade,
    came_from: points.get(index - 1),
  })
}

// Keeps the last point, and those before it that are far enough from their neighbors.
fn without_creeping(points: [EastNorth]) -> List<EastNorth> {
  claim result.size > 0
  claim every kept in result {
    any each in points { identical(each, kept) }
  }

  end = points.last() else panic("a run has a fix")
  var spaced = List<EastNorth>()
  for each in points {
    if not ends_near(spaced, each) { spaced.push(each) }
  }

  while ends_near(spaced, end) { _ = spaced.pop() }
  spaced.push(end)
  spaced
}

fn ends_near(points: [EastNorth], position: EastNorth) -> Bool {
  points.last() is some(last) and (position - last).length() < shortest_move
}

// What the claims on `Track.of` are written in. Their own helpers are in proofs/.

spec fn plowed(stretches: [Stretch]) -> [Stretch] {
  stretches.filter(stretch => stretch.blade == :down)
}

spec fn plowed_in(run: Run, settings: Settings) -> [Stretch] {
  if run.blade == :down { plowed(drive(run, settings).stretches) } else { [] }
}

// If it's plowed, it's plowable in a lowered run. If not, it may lead from one run to another.
spec fn Stretch.comes_from_day(self, day: [Run], settings: Settings) -> Bool {
  if @blade == :down {
    any run in day { run.blade == :down and @is_plowable_in_run(run, settings) }
  } else {
    (any run in day { is_point_of_run(@path.from, run, settings) })
      and any run in day { is_point_of_run(@path.to, run, settings) }
  }
}

// It lies along the run's smoothed track. With centerlines, it lies along the run's hops instead.
spec fn Stretch.is_plowable_in_run(self, run: Run, settings: Settings) -> Bool {
  opaque
  smoothed = smoothing.smooth(run.fixes, settings.gps_error)
  if settings.streets is none { return @is_between(smoothed) }
  @is_plowable_in_hops(hops_of(run, settings), smoothed)
}
