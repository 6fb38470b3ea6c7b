// What the search keeps true of its steps, so that any trail of them is a way.
part of ways

spec fn Step.follows(self, earlier: Step, lines: Centerlines) -> Bool {
  @start == earlier.start
    and leads_to(earlier.joint, @joint, lines)
    and identical(
      @driven,
      earlier.driven + meters(position_of(earlier.joint, lines), position_of(@joint, lines)),
    )
}

spec fn Step.sets_out_from(self, spot: Spot, lines: Centerlines) -> Bool {
  @joint == spot.ahead and identical(@driven, meters(spot.position, position_of(@joint, lines)))
}

spec fn Step.is_sound(self, steps: [Step], starts: [Start], lines: Centerlines) -> Bool {
  @start < starts.size
    and if @before is some(index) {
      index < steps.size and @follows(steps[index], lines)
    } else {
      @sets_out_from(starts[@start].spot, lines)
    }
}

spec fn Arrival.is_sound(
  self,
  goal: Spot,
  steps: [Step],
  starts: [Start],
  lines: Centerlines,
) -> Bool {
  if @start >= starts.size { return false }
  Start { spot, range, .. } = starts[@start]
  if @last_step is some(index) {
    index < steps.size
      and steps[index].start == @start
      and steps[index].joint == goal.behind
      and steps[index].driven + meters(position_of(goal.behind, lines), goal.position) <= range
  } else {
    stays_on_one_piece(spot, goal, lines) and meters(spot.position, goal.position) <= range
  }
}

proof fn driven_adds_up(way: Way, trail: [Step], index: Int, lines: Centerlines) {
  require 0 <= index < trail.size, way.joints.size == trail.size
  require every k, step in trail { way.joints[k] == step.joint }
  require trail[0].sets_out_from(way.from, lines)
  require every k in 1..trail.size { trail[k].follows(trail[k - 1], lines) }

  claim identical(trail[index].driven, way.length_to(index, lines))

  if index > 0 { driven_adds_up(way, trail, index - 1, lines) }
}
