// Finds the stretches of a track that are near a patch of a lane, without looking at them all.
import ./box_tree { BoxTree }
import ./convex { Convex }
import ./patch { Patch }
import ./plane { Bounds }
import ./track { Stretch }

// Stretches that follow each other are close together, so they make a good index with no sorting.
// `bounds` is around them all, and is none if there are none.
pub type Route {
  pub readonly stretches: List<Stretch>,
  pub readonly bounds: Bounds?,
  boxes: BoxTree,
}

pub fn Route.of(take stretches: List<Stretch>) -> Route {
  claim identical(result.stretches, old stretches)

  boxes = BoxTree.of(stretches, stretch => stretch.path.bounds())
  Route { stretches, bounds: boxes.bounds(), boxes }
}

// For each of the patch's pieces in turn, visits the stretches that are within `reach` meters of
// it, and few others. `visit` takes the piece's index and the stretch's.
pub fn Route.each_near(self, patch: Patch, reach: F64, visit: fn(Size, Size)) {
  if @is_ruled_out(patch, reach) { return }

  for at, piece in patch.pieces {
    @search(piece, reach, index => {
      visit(at, index)
      reach
    })
  }
}

// How near the track comes to the patch, or none if it's never within `reach` meters.
pub fn Route.distance_within(self, patch: Patch, reach: F64) -> F64? {
  if @is_ruled_out(patch, reach) { return none }

  var least: F64? = none
  for piece in patch.pieces {
    @search(piece, least else reach, index => {
      distance = piece.distance_to(@stretches[index].path)
      if distance <= (least else reach) { least = distance }
      least else reach
    })
  }

  least
}

// One search that finds nothing near the whole patch saves a search for each of its pieces.
fn Route.is_ruled_out(self, patch: Patch, reach: F64) -> Bool {
  patch.pieces.size > 1 and not @comes_within(patch.bounds, reach)
}

// Whether any stretch's box is within `reach` meters of the area.
fn Route.comes_within(self, area: Bounds, reach: F64) -> Bool {
  var is_found = false
  @boxes.search(
    reach,
    (box, _) => box.distance_to(area),
    (index, _) => {
      is_found = @stretches[index].path.bounds().distance_to(area) <= reach
      if is_found { none } else { reach }
    },
  )

  is_found
}

// Visits each stretch that's within `reach` meters of the piece, and few others, trying the nearer
// ones first. `visit` takes its index, and returns the reach to go on with.
fn Route.search(self, piece: Convex, reach: F64, visit: fn(Size) -> F64) {
  @boxes.search(
    reach,
    (box, limit) => piece.least_distance_to(box, limit),
    (index, limit) => {
      is_near = piece.least_distance_to(@stretches[index].path.bounds(), limit) <= limit
      if is_near { visit(index) } else { limit }
    },
  )
}
