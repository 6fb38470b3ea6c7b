// Finds the items of a list that are near a place, without looking at them all.
import ./plane { Bounds }

const items_per_leaf = 8

// It's quick if items that follow each other are close together, since it has a box around each run
// of them. levels[0] has the leaves' boxes, and each box above is around two below.
pub type BoxTree { item_count: Size, levels: List<List<Bounds>> }

pub fn BoxTree.of<T>(items: [T], bounds_of: fn(T) -> Bounds) -> BoxTree {
  var level = items.chunks(items_per_leaf).map(leaf => Bounds.around_all(leaf.map(bounds_of)))
  var levels = List<List<Bounds>>()
  while level.size > 1 {
    above = level.chunks(2).map(pair => Bounds.around_all(pair))
    levels.push(level)
    level = above
  }

  if level.size == 1 { levels.push(level) }
  BoxTree { item_count: items.size, levels }
}

// The box around all of the items, if there are any.
pub fn BoxTree.bounds(self) -> Bounds? { (try @levels.last())[0] }

// The box at levels[level][index], none of whose items is nearer than `distance`.
data Branch { level: Int, index: Int, distance: F64 }

// Visits each item of the leaves that are within `reach` meters of something, trying the nearer
// boxes first. `least_distance` takes a box and the reach so far, and says how near its items may
// be. `visit` takes an item's index and the reach so far, and returns the reach to go on with, or
// none to stop.
pub fn BoxTree.search(
  self,
  reach: F64,
  least_distance: fn(Bounds, F64) -> F64,
  visit: fn(Size, F64) -> F64?,
) {
  root = @bounds() else return
  to_root = least_distance(root, reach)
  if to_root > reach { return }

  // This is a loop, since the prover can't follow what `visit` changes through a recursion.
  var limit = reach, waiting = List<Branch>()
  waiting.reserve(@levels.size)
  waiting.push(Branch { level: @levels.size - 1, index: 0, distance: to_root })
  while waiting.pop() is some(Branch { level, index, distance }) {
    if distance > limit { continue }  // The reach may have shrunk while it waited.

    if level == 0 {
      start = index * items_per_leaf
      for at in start..min(start + items_per_leaf, @item_count) {
        limit = visit(at, limit) else return
      }
    } else {
      below = @levels[level - 1]
      (first, second) = (2 * index, 2 * index + 1)
      to_first = least_distance(below[first], limit)
      if to_first <= limit {
        waiting.push(Branch { level: level - 1, index: first, distance: to_first })
      }

      if second >= below.size { continue }
      to_second = least_distance(below[second], limit)
      if to_second > limit { continue }
      waiting.push(Branch { level: level - 1, index: second, distance: to_second })

      // The last in the list is searched next. That should be the nearer of the two, since what's
      // found in it often puts the other out of reach.
      if to_first < to_second { waiting.swap(waiting.size - 2, waiting.size - 1) }
    }
  }
}
