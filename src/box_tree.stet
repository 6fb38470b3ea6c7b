// Finds the items of a list that are near a place, without looking at them all.
import ./plane { Bounds }

const items_per_leaf = 8

// It's quick if items that follow each other are close together, since it has a box around each run
// of them. levels[0] has the leaves' boxes, and each box above is around two below.
pub type BoxTree { item_count: Size, levels: List<List<Bounds>> }

pub fn BoxTree.of<T>(items: [T], bounds_of: fn(T) -> Bounds) -> BoxTree {
  var level = items.chunks(items_per_leaf).map(leaf => union(leaf.map(bounds_of)))
  var levels = List<List<Bounds>>()
  while level.size > 1 {
    above = level.chunks(2).map(union)
    levels.push(level)
    level = above
  }

  if level.size == 1 { levels.push(level) }
  BoxTree { item_count: items.size, levels }
}

fn union(boxes: [Bounds]) -> Bounds {
  var all = boxes[0]
  for each in boxes { all = all.union(each) }
  all
}

// No item is nearer to the area than this.
pub fn BoxTree.least_distance_to(self, area: Bounds) -> F64 {
  if @levels.last() is some(root) { root[0].distance_to(area) } else { F64.infinity() }
}

// Visits each item of the leaves that are within `reach` meters of something, trying the nearer
// boxes first. `least_distance` takes a box and the reach so far, and says how near its items may
// be. `visit` takes an item's index and the reach so far, and returns the reach to go on with.
pub fn BoxTree.search(
  self,
  reach: F64,
  least_distance: fn(Bounds, F64) -> F64,
  visit: fn(Size, F64) -> F64,
) {
  root = @levels.last() else return
  to_root = least_distance(root[0], reach)
  if to_root > reach { return }

  // This is a loop, since the prover can't follow what `visit` changes through a recursion.
  var limit = reach, waiting = List<(Int, Int, F64)>()
  waiting.reserve(@levels.size)
  waiting.push((@levels.size - 1, 0, to_root))
  while waiting.pop() is some((depth, index, distance)) {
    if distance > limit { continue }

    if depth == 0 {
      start = index * items_per_leaf
      for at in start..min(start + items_per_leaf, @item_count) { limit = visit(at, limit) }
    } else {
      below = @levels[depth - 1]
      (first, second) = (2 * index, 2 * index + 1)
      to_first = least_distance(below[first], limit)
      if to_first <= limit { waiting.push((depth - 1, first, to_first)) }
      if second < below.size {
        to_second = least_distance(below[second], limit)
        if to_second > limit { continue }

        waiting.push((depth - 1, second, to_second))
        if to_first < to_second { waiting.swap(waiting.size - 2, waiting.size - 1) }
      }
    }
  }
}
