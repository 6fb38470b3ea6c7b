// Carries what's known of a leg's indexes over to the fixes that are copied out for it.
part of runs

spec fn Run.is_made_of(self, leg: Leg, fixes: [Fix], kept: [Size]) -> Bool {
  @blade == leg.blade
    and @follows_gap == leg.follows_gap
    and leg.start <= leg.end <= kept.size
    and @fixes.size == leg.end - leg.start
    and every k, fix in @fixes {
      kept[leg.start + k] < fixes.size and identical(fix, fixes[kept[leg.start + k]])
    }
}

proof fn is_sound(
  run: Run,
  leg: Leg,
  unsorted: [Fix],
  fixes: [Fix],
  kept: [Size],
  max_speed: F64,
  max_gap: Duration,
) {
  require run.is_made_of(leg, fixes, kept), legs.is_unbroken(leg, fixes, kept, max_gap)
  require jumps.is_chain(kept, fixes, max_speed), identical(fixes, in_order(unsorted))
  require every index in kept { not fixes[index].is_lost }

  claim run.is_fit_to_smooth(max_speed, max_gap) and run.is_from(unsorted)
  claim run.is_lowered_throughout(unsorted) == (run.blade == :down)

  prove every k in leg.start..leg.end { kept[leg.start] <= kept[k] <= kept[leg.end - 1] }
}
