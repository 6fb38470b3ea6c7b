// Finds the items of a list that are near a place, without looking at them all.
import ./plane { Bounds }

const items_per_leaf = 8

// It's quick if items that follow each other are close together, since it has a box around each run
// of them. levels[0] has the leaves' boxes, and each box above is around two below.
pub type BoxTree { item_count: Size, levels: List<List<Bounds>> }

pub fn BoxTree.of<T>(items: [T], bounds_of: fn(T) -> Bounds) -> BoxTree {
  var level = items.chunks(items_per_leaf).map(leaf => union(leaf.map(bounds_of)))
  var levels = List<List<Bounds>>()
  while level.size > 1 {
    above = level.chunks(2).map(union)
    levels.push(level)
    level = above
  }

  if level.size == 1 { levels.push(level) }
  BoxTree { item_count: items.size, levels }
}

fn union(boxes: [Bounds]) -> Bounds {
  var all = boxes[0]
  for each in boxes { all = all.union(each) }
  all
}

// No item is nearer to the area than this.
pub fn BoxTree.least_distance_to(self, area: Bounds) -> F64 {
  if @levels.last() is some(root) { root[0].distance_to(area) } else { F64.infinity() }
}

// Visits each item of the leaves that are within `reach` meters of something, trying the nearer
// boxes first. `least_distance` takes a box and the reach so far, and says how near its items may
// be. `visit` takes an item's index and the reach so far, and returns the reach to go on with.
pub fn BoxTree.search(
  self,
  reach: F64,
  least_distance: fn(Bounds, F64) -> F64,
  visit: fn(Size, F64) -> F64,
) {
  if @levels.last() is some(root) and least_distance(root[0], reach) <= reach {
    _ = @search_box(@levels.size - 1, 0, reach, least_distance, visit)
  }
}

// Searches one box that's in reach, and returns the reach to go on with.
fn BoxTree.search_box(
  self,
  depth: Int,
  index: Int,
  reach: F64,
  least_distance: fn(Bounds, F64) -> F64,
  visit: fn(Size, F64) -> F64,
) -> F64 {
  var limit = reach
  if depth == 0 {
    start = index * items_per_leaf
    for at in start..min(start + items_per_leaf, @item_count) { limit = visit(at, limit) }
    return limit
  }

  (below, first, second) = (@levels[depth - 1], 2 * index, 2 * index + 1)
  if second == below.size {
    return @search_box(depth - 1, first, limit, least_distance, visit)
  }

  a = (first, least_distance(below[first], limit))
  b = (second, least_distance(below[second], limit))
  for (box, distance) in if a.1 < b.1 { [a, b] } else { [b, a] } {
    if distance <= limit {
      limit = @search_box(depth - 1, box, limit, least_distance, visit)
    }
  }

  limit
}
