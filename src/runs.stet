// Picks out the runs of a truck's fixes that are smoothed together. No other fix shapes its track.
import ./fix { Blade, Fix, in_order, time_and_place }
import ./jumps
import ./window { Window }

part proofs/runs

// Fixes in a row, during which the blade stays up or stays down, without those that were dropped or
// are outside the window. It follows a gap if the receiver was silent before it.
pub data Run { fixes: List<Fix>, blade: Blade, follows_gap: Bool }

// The fixes may be in any order, and the speed is in meters per second.
pub fn of(unsorted: [Fix], max_speed: F64, max_gap: Duration, window: Window) -> List<Run> {
  // The runs have each fix in the window that the jump filter keeps, once, and no other.
  spec sorted = in_order(unsorted)
  claim identical(
    result.flat_map(run => run.fixes),
    jumps.plausible(sorted, max_speed)
      .filter(index => window.has(sorted[index].time))
      .map(index => sorted[index]),
  )

  claim every run in result { run.is_fit_to_smooth(max_speed, max_gap) }
  claim every run in result { run.is_from(unsorted) }
  claim every run in result { run.is_inside(window) }

  // A run is lowered unless a raised fix, dropped or not, is timed during it or at either end.
  claim every run in result { (run.blade == :down) == run.is_lowered_throughout(unsorted) }
  claim every run in result {
    if run.blade == :down {
      any fix in unsorted { fix.blade == :down }
    }
  }

  // A run only ends for a reason: a gap, or a raised fix at or between the two ends.
  claim every k in 1..result.size { are_apart(result[k - 1], result[k], unsorted, max_gap) }
  claim if result.size > 0 { not result[0].follows_gap }

  fixes = in_order(unsorted)

  // Jumps are looked for in the whole day, since only fixes outside the window may show one up.
  plausible = jumps.plausible(fixes, max_speed)
  kept = plausible.filter(index => window.has(fixes[index].time))
  proof stays_a_chain(plausible, fixes, max_speed, window)

  var found = List<Run>(), start: Size = 0
  while start < kept.size {
    invariant start <= kept.size
      and identical(found.flat_map(run => run.fixes), kept[..start].map(index => fixes[index]))
    invariant every run in found { run.is_sound(unsorted, max_speed, max_gap, window) }
    invariant every k in 1..found.size { are_apart(found[k - 1], found[k], unsorted, max_gap) }
    invariant if found.size == 0 {
      start == 0
    } else {
      not found[0].follows_gap and found[found.size - 1].ends_before(start, fixes, kept, max_gap)
    }

    next = run_from(start, fixes, kept, max_gap)
    proof unbroken_is_sound(next, start, unsorted, fixes, kept, max_speed, max_gap, window)
    start += next.fixes.size
    found.push(next)
  }

  found
}

// `kept` has the indexes of the fixes that runs are made of. This returns the longest run that
// begins with the one at kept[start].
fn run_from(start: Size, fixes: [Fix], kept: [Size], max_gap: Duration) -> Run {
  proved require start < kept.size and every index in kept { index < fixes.size }
  proved require every k in 1..kept.size { kept[k - 1] < kept[k] }

  claim result.is_unbroken_from(start, fixes, kept, max_gap)
  claim result.ends_before(start + result.fixes.size, fixes, kept, max_gap)
  claim result.follows_gap
    == (start > 0 and fixes[kept[start]].time - fixes[kept[start - 1]].time > max_gap)

  blade = fixes[kept[start]].blade
  var end = start + 1
  while end < kept.size {
    if is_gap(fixes[kept[end - 1]], fixes[kept[end]], max_gap) { break }

    // A dropped fix's position is wrong, but its blade flag isn't, so that still ends a run.
    if not stays(blade, fixes, kept[end - 1], kept[end]) { break }
    end += 1
  }

  Run {
    fixes: kept[start..end].map(index => fixes[index]),
    blade,
    follows_gap: start > 0 and is_gap(fixes[kept[start - 1]], fixes[kept[start]], max_gap),
  }
}

fn is_gap(earlier: Fix, later: Fix, max_gap: Duration) -> Bool {
  later.time - earlier.time > max_gap
}

fn stays(blade: Blade, fixes: [Fix], first: Size, last: Size) -> Bool {
  require last < fixes.size

  claim result == every index in first..=last { fixes[index].blade == blade }

  for index in first..last + 1 {
    if fixes[index].blade != blade { return false }
  }

  true
}

// It has a fix, its blade doesn't move, and it has no lost fix, no jump and no gap.
pub spec fn Run.is_fit_to_smooth(self, max_speed: F64, max_gap: Duration) -> Bool {
  @fixes.size > 0
    and (every fix in @fixes { fix.blade == @blade and not fix.is_lost })
    and jumps.has_no_jump(@fixes, max_speed)
    and every k in 1..@fixes.size { @fixes[k].time - @fixes[k - 1].time <= max_gap }
}

pub spec fn Run.is_from(self, log: [Fix]) -> Bool {
  every fix in @fixes {
    any logged in log { identical(time_and_place(logged), time_and_place(fix)) }
  }
}

// This doesn't call `Window.has`, so that a slip there can't change both.
pub spec fn Run.is_inside(self, window: Window) -> Bool {
  every fix in @fixes {
    (if window.from is some(first) { first <= fix.time })
      and if window.until is some(last) { fix.time <= last }
  }
}

pub spec fn Run.is_lowered_throughout(self, log: [Fix]) -> Bool {
  @fixes.size > 0 and is_lowered_during(@fixes[0].time, @fixes[@fixes.size - 1].time, log)
}

pub spec fn is_lowered_during(start: Moment, end: Moment, log: [Fix]) -> Bool {
  every fix in log {
    if start <= fix.time <= end { fix.blade == :down }
  }
}

pub spec fn are_apart(earlier: Run, later: Run, log: [Fix], max_gap: Duration) -> Bool {
  if earlier.fixes.size == 0 or later.fixes.size == 0 { return false }
  (end, start) = (earlier.fixes[earlier.fixes.size - 1].time, later.fixes[0].time)
  later.follows_gap == (start - end > max_gap)
    and (later.follows_gap or not is_lowered_during(end, start, log))
}
