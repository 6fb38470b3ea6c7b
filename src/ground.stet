// The flat ground, on which a place is so many meters east and north of a city's middle.
//
// To lie flat, the globe is cut open along one meridian, and whatever lies across that is torn
// apart. So a place can only be flattened by laying it on the ground, which first moves the cut out
// of its way. That never moves what's already there. The lanes are laid first, then any
// centerlines, and then each truck's fixes.
import parallel
import ./globe { Place, Polygon, nowhere }
import ./plane { EastNorth, Ring, point }

const equator_radius = 6_378_137.0
const eccentricity_squared = 0.00669437999014

// Every degree is given the length that it has at the origin. That keeps GeoJSON's straight lines
// straight, and 20 km north or south of an origin at 45°, it's 0.3% off from east to west.
// The cut is in the middle of `clearing`, an arc that has none of the places so far.
pub type Ground { origin: Place, meters_per_degree: EastNorth, clearing: Arc }

// The meridians between two others. Both are in degrees east of the origin, from 0 to 360.
data Arc { west: F64, east: F64 }

fn Arc.middle(self) -> F64 { (@west + @east) / 2 }

// Takes each lane's polygons, and returns the ground that suits them, and the same polygons on it.
pub fn Ground.lay_lanes(lanes: [List<Polygon>]) -> (Ground, List<List<List<Ring>>>) {
  // A later ring is nearly always a hole, so the first ones alone set the scale and pick the gap
  // for the cut. But it may be more of the lane, so the cut has to miss the later ones too.
  first_rings = lanes.map(polygons => polygons.flat_map(polygon => polygon[0]))
  later_rings = lanes.flat_map(polygons => polygons.flat_map(polygon => polygon[1..]))
  ground = Ground.around(first_rings).clear_of(later_rings.flat_map(ring => ring))

  laid = parallel.map(lanes, polygons => polygons.map(rings => ground.flatten_each(rings)))
  (ground, laid)
}

// The cut stays out of the lines' way from now on, since every truck is matched to them.
pub fn Ground.lay_centerlines(edit self, lines: [List<Place>]) -> List<List<EastNorth>> {
  self = @clear_of(lines.flat_map(line => line))
  @flatten_each(lines)
}

// A truck may be on the far side of the world, and its track mustn't be cut there. No other truck's
// track is measured against it, so the cut moves for this one alone.
pub fn Ground.lay_fixes(self, places: [Place]) -> List<EastNorth> {
  claim result.size == places.size
    and every k, place in places { identical(result[k], @clear_of_fixes(places).flatten(place)) }

  cleared = @clear_of_fixes(places)
  places.map(place => cleared.flatten(place))
}

// Whether there's no distance between the places, on this ground.
pub fn Ground.is_one_point(self, places: [Place]) -> Bool {
  places.all(place => @flatten(place) == @flatten(places[0]))
}

// Positions that are this many meters east or west of each other are the same place.
pub fn Ground.circumference(self) -> F64 { 360 * @meters_per_degree.east }

// Takes each lane's corners. The lanes' order mustn't matter at all, since the origin can settle a
// tie between two spots, or between two fixes at one time.
fn Ground.around(lanes: [List<Place>]) -> Ground {
  require lanes.size > 0, every corners in lanes { corners.size > 0 }

  places = lanes.flat_map(corners => corners)
  var south: F64 = places[0].latitude, north: F64 = places[0].latitude
  for place in places {
    (south, north) = (min(south, place.latitude), max(north, place.latitude))
  }

  middle = (south + north) / 2
  flattening = 1 - eccentricity_squared * middle.to_radians().sin().powi(2)
  degree = (equator_radius / flattening.sqrt()).to_radians()

  // The median is in the town even if some lanes stray, and rounding is least near the origin.
  longitudes = lanes.map(corners => corners[0].longitude).sorted_by(longitude => longitude)
  origin = Place { latitude: middle, longitude: longitudes[longitudes.size / 2] }

  // The cut keeps to the middle tenth of the gap, so only places that are far off can move it.
  gap = Arc { west: 0, east: 360 }.widest_gap(places, origin)
  leeway = (gap.east - gap.west) / 20
  Ground {
    origin,
    meters_per_degree: point(
      degree * middle.to_radians().cos(),
      degree * (1 - eccentricity_squared) / flattening,
    ),
    clearing: Arc { west: gap.middle() - leeway, east: gap.middle() + leeway },
  }
}

// Moves the cut away from these places too. The earlier ones are flattened just as they were.
fn Ground.clear_of(self, places: [Place]) -> Ground {
  Ground { ..self, clearing: @clearing.widest_gap(places, @origin) }
}

fn Ground.clear_of_fixes(self, places: [Place]) -> Ground {
  @clear_of(places.filter(place => place != nowhere))
}

// Returns the widest part of the arc that has none of the places.
fn Arc.widest_gap(self, places: [Place], origin: Place) -> Arc {
  var stops: List<F64> = [@west, @east]
  for place in places {
    turn = place.longitude - origin.longitude
    eastward = if turn < 0 { turn + 360 } else { turn }
    if @west < eastward < @east { stops.push(eastward) }
  }

  stops.sort_by(stop => stop)
  var widest = Arc { west: @west, east: @west }
  for k in 1..stops.size {
    if stops[k] - stops[k - 1] > widest.east - widest.west {
      widest = Arc { west: stops[k - 1], east: stops[k] }
    }
  }

  widest
}

fn Ground.flatten(self, place: Place) -> EastNorth {
  turn = place.longitude - @origin.longitude
  laps = ((turn - @clearing.middle()) / 360).ceil()  // No place is reached by crossing the cut.
  point(
    (turn - 360 * laps) * @meters_per_degree.east,
    (place.latitude - @origin.latitude) * @meters_per_degree.north,
  )
}

fn Ground.flatten_each(self, lines: [List<Place>]) -> List<List<EastNorth>> {
  lines.map(line => line.map(place => @flatten(place)))
}
