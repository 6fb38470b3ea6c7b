// The lanes to clear, and the trucks that were out.
import ./convex { Convex }
import ./outline
import ./patch { Patch, patches_of }
import ./plane { Bounds, Ring }
import ./route { Route }

// `rings` are the outline as it was given, and the patches' pieces fill it without overlapping.
pub data Lane { name: Text, rings: List<Ring>, patches: List<Patch> } where patches.size > 0

pub data NoArea {}

// Each polygon is an outer ring followed by its holes. Ground that two of them share counts once.
pub fn Lane.of(take name: Text, polygons: [List<Ring>]) -> Lane {
  var pieces = List<Convex>()
  for rings in polygons {
    added = outline.pieces(rings).flat_map(piece => piece.without(pieces))
    pieces.append(added)
  }

  if pieces.sum(piece => piece.area) < smallest_area { fail NoArea {} }
  Lane { name, rings: polygons.flat_map(rings => rings), patches: patches_of(pieces) }
}

// Corners that lie along one line enclose a little through rounding, but less than this many m².
const smallest_area = 1e-4

pub fn Lane.bounds(self) -> Bounds { Bounds.around_all(@patches.map(patch => patch.bounds)) }

// The width is in meters.
pub data Truck { name: Text, blade_width: F64, route: Route }
