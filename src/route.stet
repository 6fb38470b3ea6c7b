// Finds the stretches of a track that are near a place, without looking at them all.
import ./box_tree { BoxTree }
import ./convex { Convex }
import ./plane { Bounds }
import ./track { Stretch }

// Stretches that follow each other are close together, so they make a good index with no sorting.
pub type Route { pub readonly stretches: List<Stretch>, boxes: BoxTree }

pub fn Route.of(take stretches: List<Stretch>) -> Route {
  claim identical(result.stretches, old stretches)

  boxes = BoxTree.of(stretches, stretch => stretch.path.bounds())
  Route { stretches, boxes }
}

// No stretch is nearer to the area than this.
pub fn Route.least_distance_to(self, area: Bounds) -> F64 { @boxes.least_distance_to(area) }

// Whether any stretch's box is within `reach` meters of the area.
pub fn Route.comes_within(self, area: Bounds, reach: F64) -> Bool {
  var is_found = false
  @boxes.search(
    reach,
    (box, _) => box.distance_to(area),
    (index, _) => {
      is_found = @stretches[index].path.bounds().distance_to(area) <= reach
      if is_found { none } else { reach }
    },
  )

  is_found
}

// Visits each stretch that's within `reach` meters of the piece, and few others, trying the nearer
// ones first. `visit` takes its index too, and returns the reach to go on with, so a search for the
// nearest can close in.
pub fn Route.search(self, piece: Convex, reach: F64, visit: fn(Size, Stretch) -> F64) {
  @boxes.search(
    reach,
    (box, limit) => piece.least_distance_to(box, limit),
    (index, limit) => {
      stretch = @stretches[index]
      is_near = piece.least_distance_to(stretch.path.bounds(), limit) <= limit
      if is_near { visit(index, stretch) } else { limit }
    },
  )
}

// Visits each stretch that's within `reach` meters of the piece, and few others.
pub fn Route.each_near(self, piece: Convex, reach: F64, visit: fn(Size, Stretch)) {
  @search(piece, reach, (index, stretch) => {
    visit(index, stretch)
    reach
  })
}
