// Traces each stretch of a track back to the run that it came from.
//
// The same three things are said of a run here, and of its hops and their ways in following.stet:
// - `is_point_of_…`: a stretch may begin or end at this position.
// - `is_plowable_in_…`: the blade may be down along this stretch.
// - `comes_from_…`: the stretch is between two such points, and it's plowable unless it's raised.
part of track

// It's a point of the run's hops, or where the run's only fix is put.
spec fn is_point_of_run(position: EastNorth, run: Run, settings: Settings) -> Bool {
  opaque
  is_point_of_hops(
    position,
    hops_of(run, settings),
    smoothing.smooth(run.fixes, settings.gps_error),
  )
    or (settings.streets is some(streets)
      and run.fixes.size == 1
      and identical(position, streets.snapped(run.fixes[0].position)))
}

// Only a run that follows centerlines has stretches of its own whose blade isn't the run's.
spec fn Stretch.comes_from_run(self, run: Run, settings: Settings) -> Bool {
  is_point_of_run(@path.from, run, settings)
    and is_point_of_run(@path.to, run, settings)
    and ((@blade == run.blade and @is_plowable_in_run(run, settings))
      or (@blade == :up and settings.streets is not none))
}

// It's the raised step from the end of `last` to the next run.
spec fn Stretch.steps_between(self, last: Stretch, next: Run, settings: Settings) -> Bool {
  @blade == :up
    and identical(@path.from, last.path.to)
    and is_point_of_run(@path.to, next, settings)
}

// `came_from` counts too, since it shapes the ground that's swept at a bend.
spec fn Stretch.is_between(self, points: [EastNorth]) -> Bool {
  is_one_of(@path.from, points)
    and is_one_of(@path.to, points)
    and if @came_from is some(before) { is_one_of(before, points) }
}

spec fn is_one_of(position: EastNorth, points: [EastNorth]) -> Bool {
  any each in points { identical(each, position) }
}

proof fn sizes_add_up(day: [Run]) {
  claim day.flat_map(run => run.fixes).size == day.sum(run => run.fixes.size)
}
