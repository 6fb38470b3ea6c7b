// Finds the items of a list that are near a place, without looking at them all.
import ./plane { Bounds }

const items_per_leaf = 8

// It's quick if items that follow each other are close together, since it has a box around each run
// of them. levels[0] has the leaves' boxes, and each box above is around two below.
pub type BoxTree { item_count: Size, levels: List<List<Bounds>> }

pub fn BoxTree.of<T>(items: [T], bounds_of: fn(T) -> Bounds) -> BoxTree {
  var level = items.chunks(items_per_leaf).map(leaf => Bounds.around_all(leaf.map(bounds_of)))
  var levels = List<List<Bounds>>()
  while level.size > 1 {
    above = level.chunks(2).map(pair => Bounds.around_all(pair))
    levels.push(level)
    level = above
  }

  if level.size == 1 { levels.push(level) }
  BoxTree { item_count: items.size, levels }
}

// The box around all of the items, if there are any.
pub fn BoxTree.bounds(self) -> Bounds? { (try @levels.last())[0] }

// The box at levels[level][index], none of whose items is nearer than `distance`.
data Branch { level: Int, index: Int, distance: F64 }

// Visits each item of the leaves that are within `reach` meters of something, trying the nearer
// boxes first. `least_distance` takes a box and the reach so far, and says how near its items may
// be. `visit` takes an item's index and the reach so far, and returns the reach to go on with, or
// none to stop.
pub fn BoxTree.search(
  self,
  reach: F64,
  least_distance: fn(Bounds, F64) -> F64,
  visit: fn(Size, F64) -> F64?,
) {
  root = @bounds() else return
  to_root = least_distance(root, reach)
  if to_root > reach { return }

  // This is a loop, since the prover can't follow what `visit` changes through a recursion.
  var limit = reach, waiting = List<Branch>()
  waiting.reserve(@levels.size)
  waiting.push(Branch { level: @levels.size - 1, index: 0, distance: to_root })
  while waiting.pop() is some(Branch { level, index, distance }) {
    if distance > limit { continue }  // The reach may have shrunk while it waited.

    if level == 0 {
      start = index * items_per_leaf
      for at in start..min(start + items_per_leaf, @item_count) {
        limit = visit(at, limit) else return
      }
    } else {
      // The last one to be pushed is searched first. If that's the nearer, what's found in it will
      // often put the other out of reach.
      (farther, nearer) = @branches_below(level, index, box => least_distance(box, limit))
      if farther is some(branch) and branch.distance <= limit { waiting.push(branch) }
      if nearer.distance <= limit { waiting.push(nearer) }
    }
  }
}

// Returns the farther and the nearer. The last box of a level may have only one below it.
fn BoxTree.branches_below(
  self,
  level: Int,
  index: Int,
  distance_to: fn(Bounds) -> F64,
) -> (Branch?, Branch) {
  below = @levels[level - 1]
  first = Branch { level: level - 1, index: 2 * index, distance: distance_to(below[2 * index]) }
  box = below.get(first.index + 1) else return (none, first)
  second = Branch { ..first, index: first.index + 1, distance: distance_to(box) }
  if first.distance < second.distance { (second, first) } else { (first, second) }
}
