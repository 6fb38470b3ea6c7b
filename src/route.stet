// Finds the stretches of a track that are near a place, without looking at them all.
import ./box_tree { BoxTree }
import ./plane { Bounds }
import ./track { Stretch }

// Stretches that follow each other are close together, so they make a good index with no sorting.
pub type Route { pub readonly stretches: List<Stretch>, boxes: BoxTree }

pub fn Route.of(take stretches: List<Stretch>) -> Route {
  claim identical(result.stretches, old stretches)

  boxes = BoxTree.of(stretches, stretch => stretch.path.bounds())
  Route { stretches, boxes }
}

// No stretch is nearer to the area than this.
pub fn Route.least_distance_to(self, area: Bounds) -> F64 { @boxes.least_distance_to(area) }

// Visits each stretch whose box is within `reach` meters of the area, trying the nearer boxes
// first. `visit` takes its index too, and returns the reach to go on with, so a search for the
// nearest can close in.
pub fn Route.search(self, area: Bounds, reach: F64, visit: fn(Size, Stretch) -> F64) {
  @boxes.search(area, reach, (index, limit) => {
    stretch = @stretches[index]
    if stretch.path.bounds().distance_to(area) <= limit { visit(index, stretch) } else { limit }
  })
}

// Visits each stretch whose box is within `reach` meters of the area.
pub fn Route.each_near(self, area: Bounds, reach: F64, visit: fn(Size, Stretch)) {
  @search(area, reach, (index, stretch) => {
    visit(index, stretch)
    reach
  })
}
