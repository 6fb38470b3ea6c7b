// Flattens latitudes and longitudes (WGS 84) into meters east and north of a city's middle.
import ./plane { EastNorth, point }

pub type Latitude = F64 where -90 <= it <= 90, "must be from -90 to 90"
pub type Longitude = F64 where -180 <= it <= 180, "must be from -180 to 180"

pub data Place { latitude: Latitude, longitude: Longitude }

// Gives a place the same numbers however it was spelled, since -0 is 0, and 180° west is 180° east.
pub fn Place.of(latitude: Latitude, longitude: Longitude) -> Place {
  Place {
    latitude: if latitude == 0 { 0 } else { latitude },
    longitude: if longitude == 0 { 0 } else if longitude == -180 { 180 } else { longitude },
  }
}

const equator_radius = 6_378_137.0
const eccentricity_squared = 0.00669437999014

// Every degree is given the length that it has at the origin. That keeps GeoJSON's straight lines
// straight, and 20 km north or south of an origin at 45°, it's 0.3% off from east to west.
pub type Projection { origin: Place, meters_per_degree: EastNorth }

pub fn Projection.around(places: [Place]) -> Projection {
  require places.size > 0

  var south: F64 = places[0].latitude, north: F64 = places[0].latitude
  for place in places {
    (south, north) = (min(south, place.latitude), max(north, place.latitude))
  }

  middle = (south + north) / 2
  flattening = 1 - eccentricity_squared * middle.to_radians().sin().powi(2)
  degree = (equator_radius / flattening.sqrt()).to_radians()
  Projection {
    origin: Place { latitude: middle, longitude: places[0].longitude },
    meters_per_degree: point(
      degree * middle.to_radians().cos(),
      degree * (1 - eccentricity_squared) / flattening,
    ),
  }
}

pub fn Projection.flatten(self, place: Place) -> EastNorth {
  turn = place.longitude - @origin.longitude
  shorter_turn = turn - 360 * (turn / 360).round()  // The city may lie across the 180th meridian.
  point(
    shorter_turn * @meters_per_degree.east,
    (place.latitude - @origin.latitude) * @meters_per_degree.north,
  )
}
