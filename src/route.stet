// Finds the stretches of a track that are near a place, without looking at them all.
import ./plane { Bounds }
import ./track { Stretch }

const stretches_per_leaf = 8

// Stretches that follow each other are close together, so a box around each run of them is a good
// index with no sorting. levels[0] has the leaves' boxes, and each box above is around two below.
pub type Route { pub readonly stretches: List<Stretch>, levels: List<List<Bounds>> }

pub fn Route.of(take stretches: List<Stretch>) -> Route {
  claim identical(result.stretches, old stretches)

  var level =
    stretches.chunks(stretches_per_leaf).map(leaf => union(leaf.map(each => each.path.bounds())))
  var levels = List<List<Bounds>>()
  while level.size > 1 {
    above = level.chunks(2).map(union)
    levels.push(level)
    level = above
  }

  if level.size == 1 { levels.push(level) }
  Route { stretches, levels }
}

fn union(boxes: [Bounds]) -> Bounds {
  var all = boxes[0]
  for each in boxes { all = all.union(each) }
  all
}

// No stretch is nearer to the area than this.
pub fn Route.least_distance_to(self, area: Bounds) -> F64 {
  if @levels.last() is some(root) { root[0].distance_to(area) } else { F64.infinity() }
}

// Visits each stretch whose box is within `reach` meters of the area, trying the nearer boxes
// first. `visit` takes its index too, and returns the reach to go on with, so a search for the
// nearest can close in.
pub fn Route.search(self, area: Bounds, reach: F64, visit: fn(Size, Stretch) -> F64) {
  if @levels.is_empty() or @least_distance_to(area) > reach { return }

  var limit = reach
  var waiting: List<(Int, Int)> = [(@levels.size - 1, 0)]
  while waiting.pop() is some((depth, index)) {
    if @levels[depth][index].distance_to(area) > limit { continue }

    if depth == 0 {
      start = index * stretches_per_leaf
      for at, stretch in @stretches[start..].first_items(stretches_per_leaf) {
        if stretch.path.bounds().distance_to(area) <= limit { limit = visit(start + at, stretch) }
      }
    } else {
      below = @levels[depth - 1]
      (first, second) = (2 * index, 2 * index + 1)
      waiting.push((depth - 1, first))
      if second < below.size {
        waiting.push((depth - 1, second))
        if below[first].distance_to(area) < below[second].distance_to(area) {
          waiting.swap(waiting.size - 2, waiting.size - 1)
        }
      }
    }
  }
}

// Visits each stretch whose box is within `reach` meters of the area.
pub fn Route.each_near(self, area: Bounds, reach: F64, visit: fn(Size, Stretch)) {
  @search(area, reach, (index, stretch) => {
    visit(index, stretch)
    reach
  })
}
