// Turns a truck's fixes into the stretches that it drove.
import ./fix { Blade, Fix }
import ./plane { EastNorth, Segment }
import ./runs { Run }
import ./smoothing

// The speed is in meters per second, and the error in meters.
pub data Settings { max_speed: F64, max_gap: Duration, gps_error: F64 }

// A move of fewer meters than this is mostly noise. Its direction would spin the blade on the spot.
const shortest_move = 0.5

// `came_from` is where the stretch before it began, if that's in the same run.
pub data Stretch { path: Segment, blade: Blade, came_from: EastNorth? = none }

pub data Counts { fixes: Size, dropped: Size, gaps: Size }

pub data Track { stretches: List<Stretch>, counts: Counts }

// The fixes may be in any order.
pub fn Track.of(unsorted: [Fix], settings: Settings) -> Track {
  claim if every fix in unsorted { fix.blade == :up } {
    every stretch in result.stretches { stretch.blade == :up }
  }

  day = runs.of(unsorted, settings.max_speed, settings.max_gap)
  prove if every fix in unsorted { fix.blade == :up } {
    every run in day { run.blade == :up }
  }

  var stretches = List<Stretch>()
  for run in day {
    invariant if every fix in unsorted { fix.blade == :up } {
      every stretch in stretches { stretch.blade == :up }
    }

    // Each run is smoothed by itself, so where the truck went with its blade up can't bend a pass.
    driven = drive(run, settings)

    // The blade moved at some unknown point between two runs, so none of that counts as plowed.
    if stretches.last() is some(last) and not run.follows_gap {
      stretches.push(Stretch {
        path: Segment { from: last.path.to, to: driven[0].path.from },
        blade: :up,
      })
    }

    stretches.append(driven)
  }

  dropped = unsorted.size - day.sum(run => run.fixes.size)
  gaps = day.count(run => run.follows_gap)
  Track { stretches, counts: Counts { fixes: unsorted.size, dropped, gaps } }
}

// Returns one run's stretches. If the truck didn't move, there's one with no length.
fn drive(run: Run, settings: Settings) -> List<Stretch> {
  proved require run.is_fit_to_smooth(settings.max_speed, settings.max_gap)

  claim every stretch in result { stretch.blade == run.blade }

  points = without_creeping(smoothing.smooth(run.fixes, settings.gps_error))
  if points.size == 1 {
    return [Stretch { path: Segment { from: points[0], to: points[0] }, blade: run.blade }]
  }

  List.filled_by(points.size - 1, index => Stretch {
    path: Segment { from: points[index], to: points[index + 1] },
    blade: run.blade,
    came_from: points.get(index - 1),
  })
}

// Keeps the last point, and those before it that are far enough from their neighbors.
fn without_creeping(points: [EastNorth]) -> List<EastNorth> {
  end = points.last() else panic("a run has a fix")
  var spaced = List<EastNorth>()
  for each in points {
    if not ends_near(spaced, each) { spaced.push(each) }
  }

  while ends_near(spaced, end) { _ = spaced.pop() }
  spaced.push(end)
  spaced
}

fn ends_near(points: [EastNorth], position: EastNorth) -> Bool {
  points.last() is some(last) and (position - last).length() < shortest_move
}
