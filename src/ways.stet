// Finds the shortest paths forward along the centerlines. All lengths and costs are in meters.
import ./centerlines { Centerlines, Spot }
import ./plane { Bounds, EastNorth, Segment }

part proofs/ways

// A path between two spots, by these joints. It has none if it stays on one piece.
pub data Way { from: Spot, joints: List<Size>, to: Spot }

// The straight moves that lead to each joint, and then to the end.
pub fn Way.moves(self, lines: Centerlines) -> List<Segment> {
  claim result.size == @joints.size + 1
  claim identical(result[0].from, @from.position)
    and identical(result[@joints.size].to, @to.position)
  claim every k, joint in @joints {
    identical(result[k].to, position_of(joint, lines))
      and identical(result[k + 1].from, result[k].to)
  }

  List.filled_by(@joints.size + 1, k => Segment {
    from: if k == 0 { @from.position } else { lines.joints[@joints[k - 1]] },
    to: if k == @joints.size { @to.position } else { lines.joints[@joints[k]] },
  })
}

// Returns none if there's no path that's at most `longest`.
pub fn shortest(lines: Centerlines, from: Spot, to: Spot, longest: F64) -> Way? {
  claim if result is some(way) {
    identical(way.from, from)
      and identical(way.to, to)
      and way.runs_forward(lines)
      and way.length(lines) <= longest
  }

  starts = [Start { spot: from, cost: 0, range: longest }]
  Search { arrivals, steps } = search(lines, starts, [to])
  last = (try arrivals[0]).last_step else return Way { from, joints: [], to }
  var trail: List<Step> = [steps[last]]
  while trail[trail.size - 1].before is some(index) {
    invariant trail.size > 0 and identical(trail[0], steps[last])
    invariant trail[trail.size - 1].is_sound(steps, starts, lines)
    invariant every k in 1..trail.size { trail[k - 1].follows(trail[k], lines) }

    trail.push(steps[index])
  }

  trail.reverse()
  way = Way { from, joints: trail.map(step => step.joint), to }
  proof driven_adds_up(way, trail, trail.size - 1, lines)
  way
}

// A path from this spot costs `cost` plus its length, which may be at most `range`.
pub data Start { spot: Spot, cost: F64, range: F64 }

// `start` is an index into the starts, and `last_step` is none for a path that stays on one piece.
pub data Arrival { start: Size, cost: F64, last_step: Size? }

// A path that has come as far as a joint. `before` is the index of the step that it came from.
pub data Step { start: Size, joint: Size, driven: F64, before: Size? }

// For each goal, the cheapest path to it from any start, if there is one.
pub data Search { arrivals: List<Arrival?>, steps: List<Step> }

// A step that's yet to be taken, and the least that a path to a goal through it could cost.
data Lead { least_cost: F64, step: Step }

fn is_cheaper(a: Lead, b: Lead) -> Bool { a.least_cost < b.least_cost }

// This is an A* search from all the starts at once. A joint is first reached by its cheapest path,
// but that one may run out of range. So a dearer one is followed too, if it has more range left.
pub fn search(lines: Centerlines, starts: [Start], goals: [Spot]) -> Search {
  require goals.size > 0

  claim every step in result.steps { step.is_sound(result.steps, starts, lines) }
  claim result.arrivals.size == goals.size and every k, arrival in result.arrivals {
    if arrival is some(found) { found.is_sound(goals[k], result.steps, starts, lines) }
  }

  var arrivals = goals.map(goal => arrival_on_one_piece(lines, starts, goal))
  var steps = List<Step>(), leads = Heap<Lead>(), most_left = Map<Size, F64>()
  area = Bounds.around(goals.map(goal => goal.position))
  for index, start in starts {
    driven = start.spot.position.distance_to(lines.joints[start.spot.ahead])
    step = Step { start: index, joint: start.spot.ahead, driven, before: none }
    if step.lead_to(area, lines, start) is some(lead) { leads.push(lead, is_cheaper) }
  }

  while leads.pop(is_cheaper) is some(Lead { least_cost, step }) {
    invariant every lead in leads.items() { lead.step.is_sound(steps, starts, lines) }
    invariant arrivals.size == goals.size and every at, arrival in arrivals {
      if arrival is some(found) { found.is_sound(goals[at], steps, starts, lines) }
    }

    if arrivals.all(arrival => arrival is some(best) and best.cost <= least_cost) { break }

    start = starts[step.start]
    edit left = most_left.get_or_insert(step.joint, -F64.infinity())
    if start.range - step.driven <= left { continue }
    left = start.range - step.driven

    (here, index) = (lines.joints[step.joint], steps.size)
    steps.push(step)
    for k, goal in goals {
      if goal.behind != step.joint { continue }
      length = step.driven + here.distance_to(goal.position)
      if start.improves_on(arrivals[k], length) {
        arrivals[k] = Arrival { start: step.start, cost: start.cost + length, last_step: index }
      }
    }

    for joint in lines.exits[step.joint] {
      driven = step.driven + here.distance_to(lines.joints[joint])
      next = Step { start: step.start, joint, driven, before: index }
      if next.lead_to(area, lines, start) is some(lead) { leads.push(lead, is_cheaper) }
    }
  }

  Search { arrivals, steps }
}

// Returns none if even a straight line from here to the goals' area would be out of range.
fn Step.lead_to(self, area: Bounds, lines: Centerlines, start: Start) -> Lead? {
  here = lines.joints[@joint]
  least = @driven + area.distance_to(Bounds { low: here, high: here })
  if least <= start.range { Lead { least_cost: start.cost + least, step: self } } else { none }
}

fn Start.improves_on(self, best: Arrival?, length: F64) -> Bool {
  length <= @range and (best is none or (best is some(other) and @cost + length < other.cost))
}

fn arrival_on_one_piece(lines: Centerlines, starts: [Start], goal: Spot) -> Arrival? {
  claim if result is some(found) { found.is_sound(goal, [], starts, lines) }

  var best: Arrival? = none
  for index, start in starts {
    if not is_just_behind(start.spot, goal, lines) { continue }
    length = start.spot.position.distance_to(goal.position)
    if start.improves_on(best, length) {
      best = Arrival { start: index, cost: start.cost + length, last_step: none }
    }
  }

  best
}

// Whether the two are on one piece, and the second is no further back on it than the first.
fn is_just_behind(from: Spot, to: Spot, lines: Centerlines) -> Bool {
  claim result == stays_on_one_piece(from, to, lines)

  from.behind == to.behind
    and from.ahead == to.ahead
    and (to.position - from.position).dot(lines.joints[to.ahead] - lines.joints[to.behind]) >= 0
}

// It leaves its first spot's piece at the front, takes only pieces in their own direction, each
// from where the last one ended, and enters its last spot's piece at the back.
pub spec fn Way.runs_forward(self, lines: Centerlines) -> Bool {
  if @joints.size == 0 { return stays_on_one_piece(@from, @to, lines) }
  @joints[0] == @from.ahead
    and @joints[@joints.size - 1] == @to.behind
    and every k in 1..@joints.size { leads_to(@joints[k - 1], @joints[k], lines) }
}

spec fn leads_to(from: Size, to: Size, lines: Centerlines) -> Bool {
  from < lines.exits.size and lines.exits[from].has(to)
}

spec fn stays_on_one_piece(from: Spot, to: Spot, lines: Centerlines) -> Bool {
  if (from.behind, from.ahead) != (to.behind, to.ahead) { return false }
  (back, front) = (position_of(to.behind, lines), position_of(to.ahead, lines))
  (to.position.east - from.position.east) * (front.east - back.east)
      + (to.position.north - from.position.north) * (front.north - back.north)
    >= 0
}

pub spec fn Way.length(self, lines: Centerlines) -> F64 {
  if @joints.size == 0 { return meters(@from.position, @to.position) }
  last = @joints.size - 1
  @length_to(last, lines) + meters(position_of(@joints[last], lines), @to.position)
}

// From the start to the joint with this index.
spec fn Way.length_to(self, index: Int, lines: Centerlines) -> F64 {
  if index < 0 or index >= @joints.size { return 0 }
  here = position_of(@joints[index], lines)
  if index == 0 { return meters(@from.position, here) }
  @length_to(index - 1, lines) + meters(position_of(@joints[index - 1], lines), here)
}

spec fn position_of(joint: Size, lines: Centerlines) -> EastNorth {
  lines.joints.get(joint) else plane.zero
}

// It calls none of this program's code, so that a slip there can't change both.
spec fn meters(from: EastNorth, to: EastNorth) -> F64 {
  (east, north) = (to.east - from.east, to.north - from.north)
  (east * east + north * north).sqrt()
}
