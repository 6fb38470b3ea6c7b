// Picks out the runs of a truck's fixes that are smoothed together. No other fix shapes its track.
import ./fix { Blade, Fix, in_order, time_and_place }
import ./jumps
import ./legs { Leg }
import ./window { Window }

part proofs/runs

// One leg's fixes, without those that were dropped or are outside the window.
pub data Run { fixes: List<Fix>, blade: Blade, follows_gap: Bool }

// The fixes may be in any order, and the speed is in meters per second.
pub fn of(unsorted: [Fix], max_speed: F64, max_gap: Duration, window: Window) -> List<Run> {
  // The runs have each fix in the window that the jump filter keeps, once, and no other.
  spec sorted = in_order(unsorted)
  claim identical(
    result.flat_map(run => run.fixes),
    jumps.plausible(sorted, max_speed)
      .filter(index => window.has(sorted[index].time))
      .map(index => sorted[index]),
  )

  claim every run in result { run.is_fit_to_smooth(max_speed, max_gap) }
  claim every run in result { run.is_from(unsorted) }
  claim every run in result { run.is_inside(window) }

  // A run is lowered unless a raised fix, dropped or not, is timed during it or at either end.
  claim every run in result { (run.blade == :down) == run.is_lowered_throughout(unsorted) }
  claim every run in result {
    if run.blade == :down {
      any fix in unsorted { fix.blade == :down }
    }
  }

  // A run only ends for a reason: a gap, or a raised fix at or between the two ends.
  claim every k in 1..result.size { are_apart(result[k - 1], result[k], unsorted, max_gap) }
  claim if result.size > 0 { not result[0].follows_gap }

  fixes = in_order(unsorted)

  // Jumps are looked for in the whole day, since only fixes outside the window may show one up.
  plausible = jumps.plausible(fixes, max_speed)
  kept = plausible.filter(index => window.has(fixes[index].time))
  proof stays_a_chain(plausible, fixes, max_speed, window)
  day = legs.split(fixes, kept, max_gap)

  var found = List<Run>()
  for at, leg in day {
    invariant found.size == at
    invariant identical(
      found.flat_map(run => run.fixes),
      kept[..if at == 0 { 0 } else { day[at - 1].end }].map(index => fixes[index]),
    )
    invariant every k, run in found { run.is_made_of(day[k], fixes, kept) }

    found.push(run_of(leg, fixes, kept))
  }

  prove every k, run in found {
    run.is_fit_to_smooth(max_speed, max_gap)
      and run.is_from(unsorted)
      and (run.blade == :down) == run.is_lowered_throughout(unsorted)
  } by {
    is_sound(run, day[k], unsorted, fixes, kept, max_speed, max_gap)
  }

  found
}

// It has a fix, its blade doesn't move, and it has no lost fix, no jump and no gap.
pub spec fn Run.is_fit_to_smooth(self, max_speed: F64, max_gap: Duration) -> Bool {
  @fixes.size > 0
    and (every fix in @fixes { fix.blade == @blade and not fix.is_lost })
    and jumps.has_no_jump(@fixes, max_speed)
    and every k in 1..@fixes.size { @fixes[k].time - @fixes[k - 1].time <= max_gap }
}

pub spec fn Run.is_from(self, log: [Fix]) -> Bool {
  every fix in @fixes {
    any logged in log { identical(time_and_place(logged), time_and_place(fix)) }
  }
}

// This doesn't call `Window.has`, so that a slip there can't change both.
pub spec fn Run.is_inside(self, window: Window) -> Bool {
  every fix in @fixes {
    (if window.from is some(first) { first <= fix.time })
      and if window.until is some(last) { fix.time <= last }
  }
}

pub spec fn Run.is_lowered_throughout(self, log: [Fix]) -> Bool {
  @fixes.size > 0 and is_lowered_during(@fixes[0].time, @fixes[@fixes.size - 1].time, log)
}

pub spec fn is_lowered_during(start: Moment, end: Moment, log: [Fix]) -> Bool {
  every fix in log {
    if start <= fix.time <= end { fix.blade == :down }
  }
}

pub spec fn are_apart(earlier: Run, later: Run, log: [Fix], max_gap: Duration) -> Bool {
  if earlier.fixes.size == 0 or later.fixes.size == 0 { return false }
  (end, start) = (earlier.fixes[earlier.fixes.size - 1].time, later.fixes[0].time)
  later.follows_gap == (start - end > max_gap)
    and (later.follows_gap or not is_lowered_during(end, start, log))
}

fn run_of(leg: Leg, fixes: [Fix], kept: [Size]) -> Run {
  claim result.is_made_of(leg, fixes, kept)

  Run {
    fixes: kept[leg.start..leg.end].map(index => fixes[index]),
    blade: leg.blade,
    follows_gap: leg.follows_gap,
  }
}
