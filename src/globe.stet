// Latitudes and longitudes (WGS 84).

pub type Latitude = F64 where -90 <= it <= 90, "must be from -90 to 90"
pub type Longitude = F64 where -180 <= it <= 180, "must be from -180 to 180"

pub data Place { latitude: Latitude, longitude: Longitude }

// Gives a place the same numbers however it was spelled, since -0 is 0, and 180° west is 180° east.
pub fn Place.of(latitude: Latitude, longitude: Longitude) -> Place {
  Place {
    latitude: if latitude == 0 { 0 } else { latitude },
    longitude: if longitude == 0 { 0 } else if longitude == -180 { 180 } else { longitude },
  }
}

// What a receiver logs when it has no position, as it does indoors.
pub const nowhere = Place { latitude: 0, longitude: 0 }

// An outer ring, and then any others.
pub type Polygon = List<List<Place>>
