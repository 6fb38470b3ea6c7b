// Turns a truck's fixes into the stretches that it drove.
import ./fix { Blade, Fix, in_order }
import ./jumps
import ./plane { EastNorth, Segment }
import ./runs { Run }
import ./smoothing

// The speed is in meters per second, and the error in meters.
pub data Settings { max_speed: F64, max_gap: Duration, gps_error: F64 }

// A move of fewer meters than this is mostly noise. Its direction would spin the blade on the spot.
const shortest_move = 0.5

// `came_from` is where the stretch before it began, if that's in the same run.
pub data Stretch { path: Segment, blade: Blade, came_from: EastNorth? = none }

pub data Counts { fixes: Size, dropped: Size, gaps: Size }

pub data Track { stretches: List<Stretch>, counts: Counts }

// The fixes may be in any order.
pub fn Track.of(unsorted: [Fix], settings: Settings) -> Track {
  spec all_runs = runs.of(unsorted, settings.max_speed, settings.max_gap)

  // The plowed stretches are those of the lowered runs, so one that joins two runs is raised.
  claim identical(plowed(result.stretches), all_runs.flat_map(run => plowed_in(run, settings)))

  // Each lies within one run, during which no fix at all had the blade up.
  claim every stretch in result.stretches {
    if stretch.blade == :down {
      any run in all_runs {
        run.is_lowered_throughout(unsorted) and stretch.lies_along(run, settings)
      }
    }
  }

  claim if every fix in unsorted { fix.blade == :up } {
    every stretch in result.stretches { stretch.blade == :up }
  }

  // Plowed or not, a stretch is between points that were smoothed from kept fixes alone.
  claim every stretch in result.stretches { stretch.is_among(all_runs, settings) }

  // Each fix is either in a run or counted as dropped.
  claim result.counts.fixes == unsorted.size
  claim result.counts.dropped == unsorted.size - all_runs.flat_map(run => run.fixes).size
  claim result.counts.dropped
    == unsorted.size - jumps.plausible(in_order(unsorted), settings.max_speed).size
  claim result.counts.gaps == all_runs.count(run => run.follows_gap)

  day = runs.of(unsorted, settings.max_speed, settings.max_gap)
  proof sizes_add_up(day)

  var stretches = List<Stretch>()
  for at, run in day {
    invariant identical(plowed(stretches), day[..at].flat_map(each => plowed_in(each, settings)))

    add_run(edit stretches, run, settings)
  }

  dropped = unsorted.size - day.sum(run => run.fixes.size)
  gaps = day.count(run => run.follows_gap)
  Track { stretches, counts: Counts { fixes: unsorted.size, dropped, gaps } }
}

fn add_run(edit stretches: List<Stretch>, run: Run, settings: Settings) {
  proved require run.is_fit_to_smooth(settings.max_speed, settings.max_gap)

  claim identical(plowed(stretches), plowed(old stretches) + plowed_in(run, settings))

  // It only adds the run's own stretches, and a raised one that leads to them.
  claim (old stretches).size <= stretches.size
    and identical(stretches[..(old stretches).size], old stretches)
  claim every stretch in stretches[(old stretches).size..] {
    (stretch.blade == run.blade and stretch.lies_along(run, settings))
      or ((old stretches).last() is some(last) and stretch.joins(last, run, settings))
  }

  // Each run is smoothed by itself, so where the truck went with its blade up can't bend a pass.
  driven = drive(run, settings)

  // The blade moved at some unknown point between two runs, so none of that counts as plowed.
  if stretches.last() is some(last) and not run.follows_gap {
    stretches.push(Stretch {
      path: Segment { from: last.path.to, to: driven[0].path.from },
      blade: :up,
    })
  }

  stretches.append(driven)
}

// Returns one run's stretches. If the truck didn't move, there's one with no length.
fn drive(run: Run, settings: Settings) -> List<Stretch> {
  proved require run.is_fit_to_smooth(settings.max_speed, settings.max_gap)

  claim every stretch in result {
    stretch.blade == run.blade and stretch.lies_along(run, settings)
  }

  claim result.size > 0 and result[0].came_from is none
  claim every k in 1..result.size {
    identical(result[k].path.from, result[k - 1].path.to)
      and identical(result[k].came_from, some(result[k - 1].path.from))
  }

  points = without_creeping(smoothing.smooth(run.fixes, settings.gps_error))
  if points.size == 1 {
    return [Stretch { path: Segment { from: points[0], to: points[0] }, blade: run.blade }]
  }

  List.filled_by(points.size - 1, index => Stretch {
    path: Segment { from: points[index], to: points[index + 1] },
    blade: run.blade,
    came_from: points.get(index - 1),
  })
}

// Keeps the last point, and those before it that are far enough from their neighbors.
fn without_creeping(points: [EastNorth]) -> List<EastNorth> {
  claim result.size > 0
  claim every kept in result {
    any each in points { identical(each, kept) }
  }

  end = points.last() else panic("a run has a fix")
  var spaced = List<EastNorth>()
  for each in points {
    if not ends_near(spaced, each) { spaced.push(each) }
  }

  while ends_near(spaced, end) { _ = spaced.pop() }
  spaced.push(end)
  spaced
}

fn ends_near(points: [EastNorth], position: EastNorth) -> Bool {
  points.last() is some(last) and (position - last).length() < shortest_move
}

spec fn plowed(stretches: [Stretch]) -> [Stretch] {
  stretches.filter(stretch => stretch.blade == :down)
}

spec fn plowed_in(run: Run, settings: Settings) -> [Stretch] {
  if run.blade == :down { drive(run, settings) } else { [] }
}

spec fn is_smoothed_from(position: EastNorth, run: Run, settings: Settings) -> Bool {
  opaque
  any each in smoothing.smooth(run.fixes, settings.gps_error) { identical(each, position) }
}

// If it's plowed, it lies along a lowered run. If not, it may lead from one run to another.
spec fn Stretch.is_among(self, day: [Run], settings: Settings) -> Bool {
  if @blade == :down {
    any run in day { run.blade == :down and @lies_along(run, settings) }
  } else {
    (any run in day { is_smoothed_from(@path.from, run, settings) })
      and any run in day { is_smoothed_from(@path.to, run, settings) }
  }
}

spec fn Stretch.joins(self, last: Stretch, next: Run, settings: Settings) -> Bool {
  @blade == :up
    and identical(@path.from, last.path.to)
    and is_smoothed_from(@path.to, next, settings)
}

// `came_from` counts too, since it shapes the ground that's swept at a bend.
spec fn Stretch.lies_along(self, run: Run, settings: Settings) -> Bool {
  is_smoothed_from(@path.from, run, settings)
    and is_smoothed_from(@path.to, run, settings)
    and if @came_from is some(before) { is_smoothed_from(before, run, settings) }
}

proof fn sizes_add_up(day: [Run]) {
  claim day.flat_map(run => run.fixes).size == day.sum(run => run.fixes.size)
}
