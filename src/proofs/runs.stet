// Carries what's known of the kept fixes' indexes over to the fixes that are copied out for a run.
part of runs

// It has the kept fixes from `start` on. Every fix from its first to its last, dropped or not, has
// its blade, and none of its own comes late.
spec fn Run.is_unbroken_from(
  self,
  start: Int,
  fixes: [Fix],
  kept: [Size],
  max_gap: Duration,
) -> Bool {
  end = start + @fixes.size
  0 <= start < end <= kept.size
    and (every k, fix in @fixes {
      kept[start + k] < fixes.size and identical(fix, fixes[kept[start + k]])
    })
    and (every index in kept[start]..=kept[end - 1] {
      index < fixes.size and fixes[index].blade == @blade
    })
    and every k in 1..@fixes.size { @fixes[k].time - @fixes[k - 1].time <= max_gap }
}

// Its last fix is the one before kept[end]. It ends there because the day does, or for a silence,
// or because the blade moves.
spec fn Run.ends_before(self, end: Int, fixes: [Fix], kept: [Size], max_gap: Duration) -> Bool {
  if @fixes.size == 0 or not (0 < end <= kept.size) or kept[end - 1] >= fixes.size { return false }
  if not identical(@fixes[@fixes.size - 1], fixes[kept[end - 1]]) { return false }
  if end == kept.size { return true }

  (last, next) = (kept[end - 1], kept[end])
  last < next < fixes.size
    and (fixes[next].time - fixes[last].time > max_gap
      or any index in last..next { fixes[index].blade != fixes[next].blade })
}

// What `of` claims of each run by itself.
spec fn Run.is_sound(self, log: [Fix], max_speed: F64, max_gap: Duration, window: Window) -> Bool {
  @is_fit_to_smooth(max_speed, max_gap)
    and @is_from(log)
    and @is_inside(window)
    and (@blade == :down) == @is_lowered_throughout(log)
}

proof fn unbroken_is_sound(
  run: Run,
  start: Size,
  unsorted: [Fix],
  fixes: [Fix],
  kept: [Size],
  max_speed: F64,
  max_gap: Duration,
  window: Window,
) {
  spec end = start + run.fixes.size

  require run.is_unbroken_from(start, fixes, kept, max_gap)
  require jumps.is_chain(kept, fixes, max_speed), identical(fixes, in_order(unsorted))
  require every index in kept { not fixes[index].is_lost and window.has(fixes[index].time) }

  claim run.is_sound(unsorted, max_speed, max_gap, window)

  prove every k in start..end { kept[start] <= kept[k] <= kept[end - 1] }
}

// The fixes are in order of time, so a window only takes some off each end of a chain.
proof fn stays_a_chain(chain: [Size], fixes: [Fix], max_speed: F64, window: Window) {
  spec kept = chain.filter(index => window.has(fixes[index].time))

  require jumps.is_chain(chain, fixes, max_speed)
  require every later in 0..fixes.size {
    every earlier in 0..later { fixes[earlier].time <= fixes[later].time }
  }

  claim jumps.is_chain(kept, fixes, max_speed)

  // Unless the chain has run past the window's end, what's kept ends where the chain does.
  claim if kept.last() is some(last) and chain.last() is some(end) {
    last == end or (window.until is some(until) and fixes[end].time > until)
  }

  if chain.size > 0 {
    stays_a_chain(chain[..chain.size - 1], fixes, max_speed, window)
  }
}
