// Finds the parts of a way that the truck may well have gone round.
import ./centerlines { Centerlines }
import ./plane { Segment }
import ./ways { Way }

pub data Part { path: Segment, is_in_doubt: Bool }

// Returns a part for each of the way's moves. The way has to be the shortest between its spots.
//
// The best path that avoids a piece keeps to the way but for one detour, which leaves before the
// piece and rejoins after it. So this goes along the way, and tracks how far the detours so far
// reach.
pub fn parts_of(way: Way, lines: Centerlines) -> List<Part> {
  claim identical(result.map(part => part.path), way.moves(lines))

  moves = way.moves(lines)
  var driven = 0.0, marks = Map<Size, Mark>()
  for k, joint in way.joints {
    driven += moves[k].offset().length()
    marks[joint] = Mark { index: k, driven }
  }

  length = moves.sum(move => move.offset().length())
  var detours = Detours { marks, length, spare: length / 5 }
  var parts = List<Part>(), rejoins_at = 0
  for k, path in moves {
    // No path can avoid the first move or the last, which are on the spots' own pieces.
    if 0 < k < way.joints.size {
      rejoins_at = max(rejoins_at, detours.furthest_from(k - 1, way, lines))
    }

    parts.push(Part { path, is_in_doubt: 0 < k <= rejoins_at })
  }

  parts
}

// Where a joint is on the way: its index among the way's joints, and the meters from the start.
data Mark { index: Size, driven: F64 }

// A detour may add `spare` meters. `least` has the shortest drive so far to each joint off the way.
data Detours { marks: Map<Size, Mark>, length: F64, spare: F64, least: Map<Size, F64> = Map() }

data Visit { joint: Size, driven: F64 }

fn is_nearer(a: Visit, b: Visit) -> Bool { a.driven < b.driven }

// Follows the detours that leave the way at its joint with this index, and returns the index of the
// last joint at which one rejoins. It skips those that can't beat one from an earlier call.
fn Detours.furthest_from(edit self, index: Size, way: Way, lines: Centerlines) -> Size {
  (fork, onward) = (way.joints[index], way.joints[index + 1])
  if lines.exits[fork].size == 1 { return index }

  mark = @marks.get(fork) else panic("each of the way's joints is marked")
  var furthest = index, waiting = Heap<Visit>()
  waiting.push(Visit { joint: fork, driven: mark.driven }, is_nearer)
  while waiting.pop(is_nearer) is some(visit) {
    for joint in lines.exits[visit.joint] {
      if visit.joint == fork and joint == onward { continue }

      driven = visit.driven + lines.joints[visit.joint].distance_to(lines.joints[joint])
      if @marks.get(joint) is some(rejoined) {
        if driven <= rejoined.driven + @spare { furthest = max(furthest, rejoined.index) }
      } else if driven + lines.joints[joint].distance_to(way.to.position) <= @length + @spare {
        edit least = @least.get_or_insert(joint, F64.infinity())
        if driven < least {
          least = driven
          waiting.push(Visit { joint, driven }, is_nearer)
        }
      }
    }
  }

  furthest
}
