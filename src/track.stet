// Turns a truck's fixes into the stretches that it drove.
import ./fix { Blade, Fix, in_order }
import ./jumps
import ./legs
import ./plane { EastNorth, Segment }
import ./smoothing

// The speed is in meters per second, and the error in meters.
pub data Settings { max_speed: F64, max_gap: Duration, gps_error: F64 }

// A move of fewer meters than this is mostly noise. Its direction would spin the blade on the spot.
const shortest_move = 0.5

// `came_from` is where the stretch before it began, if that's in the same leg.
pub data Stretch { path: Segment, blade: Blade, came_from: EastNorth? = none }

pub data Counts { fixes: Size, dropped: Size, gaps: Size }

pub data Track { stretches: List<Stretch>, counts: Counts }

// The fixes may be in any order.
pub fn Track.of(unsorted: [Fix], settings: Settings) -> Track {
  claim if every fix in unsorted { fix.blade == :up } {
    every stretch in result.stretches { stretch.blade == :up }
  }

  fixes = in_order(unsorted)
  kept = jumps.plausible(fixes, settings.max_speed)
  day = legs.split(fixes, kept, settings.max_gap)

  var stretches = List<Stretch>()
  for leg in day {
    // Each leg is smoothed by itself, so where the truck went with its blade up can't bend a pass.
    driven = drive(fixes_of(leg, fixes, kept, settings), leg.blade, settings)

    // The blade moved at some unknown point between two legs, so none of that counts as plowed.
    if stretches.last() is some(last) and not leg.follows_gap {
      stretches.push(Stretch {
        path: Segment { from: last.path.to, to: driven[0].path.from },
        blade: :up,
      })
    }

    stretches.append(driven)
  }

  gaps = day.count(leg => leg.follows_gap)
  Track { stretches, counts: Counts { fixes: fixes.size, dropped: fixes.size - kept.size, gaps } }
}

fn fixes_of(leg: legs.Leg, fixes: [Fix], kept: [Size], settings: Settings) -> List<Fix> {
  proved require legs.is_unbroken(leg, fixes, kept, settings.max_gap)
  proved require jumps.is_chain(kept, fixes, settings.max_speed)

  claim are_fit_to_smooth(result, leg.blade, settings)

  prove every k in leg.start..leg.end { kept[leg.start] <= kept[k] <= kept[leg.end - 1] }
  List.filled_by(leg.end - leg.start, k => fixes[kept[leg.start + k]])
}

spec fn are_fit_to_smooth(fixes: [Fix], blade: Blade, settings: Settings) -> Bool {
  (every fix in fixes { fix.blade == blade }) and every k in 1..fixes.size {
    jumps.is_within_speed(fixes[k - 1], fixes[k], settings.max_speed)
  }
}

// Returns one leg's stretches. If the truck didn't move, there's one with no length.
fn drive(fixes: [Fix], blade: Blade, settings: Settings) -> List<Stretch> {
  proved require are_fit_to_smooth(fixes, blade, settings)

  claim every stretch in result { stretch.blade == blade }

  points = without_creeping(smoothing.smooth(fixes, settings.gps_error))
  if points.size == 1 {
    return [Stretch { path: Segment { from: points[0], to: points[0] }, blade }]
  }

  List.filled_by(points.size - 1, index => Stretch {
    path: Segment { from: points[index], to: points[index + 1] },
    blade,
    came_from: points.get(index - 1),
  })
}

// Keeps the last point, and those before it that are far enough from their neighbors.
fn without_creeping(points: [EastNorth]) -> List<EastNorth> {
  end = points.last() else panic("a leg has a fix")
  var spaced = List<EastNorth>()
  for each in points {
    if not ends_near(spaced, each) { spaced.push(each) }
  }

  while ends_near(spaced, end) { _ = spaced.pop() }
  spaced.push(end)
  spaced
}

fn ends_near(points: [EastNorth], position: EastNorth) -> Bool {
  points.last() is some(last) and (position - last).length() < shortest_move
}
