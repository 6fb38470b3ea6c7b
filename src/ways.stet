// Finds the shortest paths forward along the centerlines. All lengths and costs are in meters.
import ./centerlines { Centerlines, Spot }
import ./plane { Bounds, Segment }

// A path between two spots, by these joints. It has none if it stays on one piece.
pub data Way { from: Spot, joints: List<Size>, to: Spot }

// The straight moves that lead to each joint, and then to the end.
pub fn Way.moves(self, lines: Centerlines) -> List<Segment> {
  List.filled_by(@joints.size + 1, k => Segment {
    from: if k == 0 { @from.position } else { lines.joints[@joints[k - 1]] },
    to: if k == @joints.size { @to.position } else { lines.joints[@joints[k]] },
  })
}

// Returns none if there's no path that's at most `longest`.
pub fn shortest(lines: Centerlines, from: Spot, to: Spot, longest: F64) -> Way? {
  Search { arrivals, steps } = search(lines, [Start { spot: from, cost: 0, range: longest }], [to])
  var joints = List<Size>(), at = (try arrivals[0]).last_step
  while at is some(index) {
    joints.push(steps[index].joint)
    at = steps[index].before
  }

  joints.reverse()
  Way { from, joints, to }
}

// A path from this spot costs `cost` plus its length, which may be at most `range`.
pub data Start { spot: Spot, cost: F64, range: F64 }

// `start` is an index into the starts, and `last_step` is none for a path that stays on one piece.
pub data Arrival { start: Size, cost: F64, last_step: Size? }

// A path that has come as far as a joint. `before` is the index of the step that it came from.
pub data Step { start: Size, joint: Size, driven: F64, before: Size? }

// For each goal, the cheapest path to it from any start, if there is one.
pub data Search { arrivals: List<Arrival?>, steps: List<Step> }

// A step that's yet to be taken, and the least that a path to a goal through it could cost.
data Lead { least_cost: F64, step: Step }

fn is_cheaper(a: Lead, b: Lead) -> Bool { a.least_cost < b.least_cost }

// This is an A* search from all the starts at once. A joint is first reached by its cheapest path,
// but that one may run out of range. So a dearer one is followed too, if it has more range left.
pub fn search(lines: Centerlines, starts: [Start], goals: [Spot]) -> Search {
  require goals.size > 0

  var arrivals = goals.map(goal => arrival_on_one_piece(lines, starts, goal))
  var steps = List<Step>(), leads = Heap<Lead>(), most_left = Map<Size, F64>()
  area = Bounds.around(goals.map(goal => goal.position))
  for index, start in starts {
    driven = start.spot.position.distance_to(lines.joints[start.spot.ahead])
    step = Step { start: index, joint: start.spot.ahead, driven, before: none }
    if step.lead_to(area, lines, start) is some(lead) { leads.push(lead, is_cheaper) }
  }

  while leads.pop(is_cheaper) is some(Lead { least_cost, step }) {
    if arrivals.all(arrival => arrival is some(best) and best.cost <= least_cost) { break }

    start = starts[step.start]
    edit left = most_left.get_or_insert(step.joint, -F64.infinity())
    if start.range - step.driven <= left { continue }
    left = start.range - step.driven

    (here, index) = (lines.joints[step.joint], steps.size)
    steps.push(step)
    for k, goal in goals {
      if goal.behind != step.joint { continue }
      length = step.driven + here.distance_to(goal.position)
      if start.improves_on(arrivals[k], length) {
        arrivals[k] = Arrival { start: step.start, cost: start.cost + length, last_step: index }
      }
    }

    for joint in lines.exits[step.joint] {
      driven = step.driven + here.distance_to(lines.joints[joint])
      next = Step { start: step.start, joint, driven, before: index }
      if next.lead_to(area, lines, start) is some(lead) { leads.push(lead, is_cheaper) }
    }
  }

  Search { arrivals, steps }
}

// Returns none if even a straight line from here to the goals' area would be out of range.
fn Step.lead_to(self, area: Bounds, lines: Centerlines, start: Start) -> Lead? {
  here = lines.joints[@joint]
  least = @driven + area.distance_to(Bounds { low: here, high: here })
  if least <= start.range { Lead { least_cost: start.cost + least, step: self } } else { none }
}

fn Start.improves_on(self, best: Arrival?, length: F64) -> Bool {
  length <= @range and (best is none or (best is some(other) and @cost + length < other.cost))
}

fn arrival_on_one_piece(lines: Centerlines, starts: [Start], goal: Spot) -> Arrival? {
  var best: Arrival? = none
  for index, start in starts {
    if not is_just_behind(start.spot, goal, lines) { continue }
    length = start.spot.position.distance_to(goal.position)
    if start.improves_on(best, length) {
      best = Arrival { start: index, cost: start.cost + length, last_step: none }
    }
  }

  best
}

// Whether the two are on one piece, and the second is no further back on it than the first.
fn is_just_behind(from: Spot, to: Spot, lines: Centerlines) -> Bool {
  from.behind == to.behind
    and from.ahead == to.ahead
    and (to.position - from.position).dot(lines.joints[to.ahead] - lines.joints[to.behind]) >= 0
}
