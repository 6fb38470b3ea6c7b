// Flattens latitudes and longitudes (WGS 84) into meters east and north of a city's middle.
import ./plane { EastNorth, point }

pub type Latitude = F64 where -90 <= it <= 90, "must be from -90 to 90"
pub type Longitude = F64 where -180 <= it <= 180, "must be from -180 to 180"

pub data Place { latitude: Latitude, longitude: Longitude }

// Gives a place the same numbers however it was spelled, since -0 is 0, and 180° west is 180° east.
pub fn Place.of(latitude: Latitude, longitude: Longitude) -> Place {
  Place {
    latitude: if latitude == 0 { 0 } else { latitude },
    longitude: if longitude == 0 { 0 } else if longitude == -180 { 180 } else { longitude },
  }
}

const equator_radius = 6_378_137.0
const eccentricity_squared = 0.00669437999014

// Every degree is given the length that it has at the origin. That keeps GeoJSON's straight lines
// straight, and 20 km north or south of an origin at 45°, it's 0.3% off from east to west.
//
// To lie flat, the globe is cut open along one meridian, and whatever lies across that is torn
// apart. So the cut is in the middle of `clearing`, an arc that has none of the places so far.
pub type Projection { origin: Place, meters_per_degree: EastNorth, clearing: Arc }

// The meridians between two others. Both are in degrees east of the origin, from 0 to 360.
data Arc { west: F64, east: F64 }

fn Arc.middle(self) -> F64 { (@west + @east) / 2 }

// Takes each lane's corners. The lanes' order mustn't matter at all, since the origin can settle a
// tie between two spots, or between two fixes at one time.
pub fn Projection.around(lanes: [List<Place>]) -> Projection {
  require lanes.size > 0, every corners in lanes { corners.size > 0 }

  places = lanes.flat_map(corners => corners)
  var south: F64 = places[0].latitude, north: F64 = places[0].latitude
  for place in places {
    (south, north) = (min(south, place.latitude), max(north, place.latitude))
  }

  middle = (south + north) / 2
  flattening = 1 - eccentricity_squared * middle.to_radians().sin().powi(2)
  degree = (equator_radius / flattening.sqrt()).to_radians()

  // The median is in the town even if some lanes stray, and rounding is least near the origin.
  longitudes = lanes.map(corners => corners[0].longitude).sorted_by(longitude => longitude)
  origin = Place { latitude: middle, longitude: longitudes[longitudes.size / 2] }

  // The cut keeps to the middle tenth of the gap, so only places that are far off can move it.
  gap = Arc { west: 0, east: 360 }.widest_gap(places, origin)
  leeway = (gap.east - gap.west) / 20
  Projection {
    origin,
    meters_per_degree: point(
      degree * middle.to_radians().cos(),
      degree * (1 - eccentricity_squared) / flattening,
    ),
    clearing: Arc { west: gap.middle() - leeway, east: gap.middle() + leeway },
  }
}

// Moves the cut away from these places too. The earlier ones are flattened just as they were.
pub fn Projection.clear_of(self, places: [Place]) -> Projection {
  Projection { ..self, clearing: @clearing.widest_gap(places, @origin) }
}

// Returns the widest part of the arc that has none of the places.
fn Arc.widest_gap(self, places: [Place], origin: Place) -> Arc {
  var stops: List<F64> = [@west, @east]
  for place in places {
    turn = place.longitude - origin.longitude
    eastward = if turn < 0 { turn + 360 } else { turn }
    if @west < eastward < @east { stops.push(eastward) }
  }

  stops.sort_by(stop => stop)
  var widest = Arc { west: @west, east: @west }
  for k in 1..stops.size {
    if stops[k] - stops[k - 1] > widest.east - widest.west {
      widest = Arc { west: stops[k - 1], east: stops[k] }
    }
  }

  widest
}

pub fn Projection.flatten(self, place: Place) -> EastNorth {
  turn = place.longitude - @origin.longitude
  laps = ((turn - @clearing.middle()) / 360).ceil()  // No place is reached by crossing the cut.
  point(
    (turn - 360 * laps) * @meters_per_degree.east,
    (place.latitude - @origin.latitude) * @meters_per_degree.north,
  )
}

// Positions that are this many meters east or west of each other are the same place.
pub fn Projection.circumference(self) -> F64 { 360 * @meters_per_degree.east }
