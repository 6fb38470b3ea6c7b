// Finds the items of a list that are near a place, without looking at them all.
import ./plane { Bounds }

const items_per_leaf = 8

// It's quick if items that follow each other are close together, since it has a box around each run
// of them. levels[0] has the leaves' boxes, and each box above is around two below.
pub type BoxTree { item_count: Size, levels: List<List<Bounds>> }

pub fn BoxTree.of<T>(items: [T], bounds_of: fn(T) -> Bounds) -> BoxTree {
  var level = items.chunks(items_per_leaf).map(leaf => union(leaf.map(bounds_of)))
  var levels = List<List<Bounds>>()
  while level.size > 1 {
    above = level.chunks(2).map(union)
    levels.push(level)
    level = above
  }

  if level.size == 1 { levels.push(level) }
  BoxTree { item_count: items.size, levels }
}

fn union(boxes: [Bounds]) -> Bounds {
  var all = boxes[0]
  for each in boxes { all = all.union(each) }
  all
}

// No item is nearer to the area than this.
pub fn BoxTree.least_distance_to(self, area: Bounds) -> F64 {
  if @levels.last() is some(root) { root[0].distance_to(area) } else { F64.infinity() }
}

// Visits each item of the leaves that are within `reach` meters of the area, trying the nearer
// boxes first. `visit` takes an item's index and the reach so far, and returns the reach to go on
// with.
pub fn BoxTree.search(self, area: Bounds, reach: F64, visit: fn(Size, F64) -> F64) {
  if @levels.is_empty() or @least_distance_to(area) > reach { return }

  var limit = reach
  var waiting: List<(Int, Int)> = [(@levels.size - 1, 0)]
  while waiting.pop() is some((depth, index)) {
    if @levels[depth][index].distance_to(area) > limit { continue }

    if depth == 0 {
      start = index * items_per_leaf
      for at in start..min(start + items_per_leaf, @item_count) { limit = visit(at, limit) }
    } else {
      below = @levels[depth - 1]
      (first, second) = (2 * index, 2 * index + 1)
      waiting.push((depth - 1, first))
      if second < below.size {
        waiting.push((depth - 1, second))
        if below[first].distance_to(area) < below[second].distance_to(area) {
          waiting.swap(waiting.size - 2, waiting.size - 1)
        }
      }
    }
  }
}
