// Carries what's known of a leg's indexes over to the fixes that are copied out for it.
part of runs

spec fn Run.is_made_of(self, leg: Leg, fixes: [Fix], kept: [Size]) -> Bool {
  @blade == leg.blade
    and @follows_gap == leg.follows_gap
    and leg.start <= leg.end <= kept.size
    and @fixes.size == leg.end - leg.start
    and every k, fix in @fixes {
      kept[leg.start + k] < fixes.size and identical(fix, fixes[kept[leg.start + k]])
    }
}

proof fn is_sound(
  run: Run,
  leg: Leg,
  unsorted: [Fix],
  fixes: [Fix],
  kept: [Size],
  max_speed: F64,
  max_gap: Duration,
) {
  require run.is_made_of(leg, fixes, kept), legs.is_unbroken(leg, fixes, kept, max_gap)
  require jumps.is_chain(kept, fixes, max_speed), identical(fixes, in_order(unsorted))
  require every index in kept { not fixes[index].is_lost }

  claim run.is_fit_to_smooth(max_speed, max_gap) and run.is_from(unsorted)
  claim run.is_lowered_throughout(unsorted) == (run.blade == :down)

  prove every k in leg.start..leg.end { kept[leg.start] <= kept[k] <= kept[leg.end - 1] }
}

// The fixes are in order of time, so a window only takes some off each end of a chain.
proof fn stays_a_chain(chain: [Size], fixes: [Fix], max_speed: F64, window: Window) {
  spec kept = chain.filter(index => window.has(fixes[index].time))

  require jumps.is_chain(chain, fixes, max_speed)
  require every later in 0..fixes.size {
    every earlier in 0..later { fixes[earlier].time <= fixes[later].time }
  }

  claim jumps.is_chain(kept, fixes, max_speed)

  // Unless the chain has run past the window's end, what's kept ends where the chain does.
  claim if kept.last() is some(last) and chain.last() is some(end) {
    last == end or (window.until is some(until) and fixes[end].time > until)
  }

  if chain.size > 0 {
    stays_a_chain(chain[..chain.size - 1], fixes, max_speed, window)
  }
}
