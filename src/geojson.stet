// What the files of lanes and of centerlines have in common (RFC 7946).
import json { Node }
import ./globe { Latitude, Longitude, Place }

// The file may begin with a byte order mark.
pub fn parse(source: [u8]) -> json.Doc { json.parse(source.strip_prefix("\u{feff}") else source) }

// Gives a position the same numbers however it's spelled, so that lines which share it join.
pub fn place_of(position: Node) -> Place {
  Place { latitude, longitude } = place_as_spelled(position)
  Place.of(latitude, longitude)
}

// This is for a lane's corners, which never have to match. Reading their -180 as 180 could move the
// flat ground's origin to another lane, and so change how a tie between two fixes or spots goes.
pub fn place_as_spelled(position: Node) -> Place {
  longitude = Longitude.of(position.item(0).float())
    else fail position.item(0).error("must be a longitude, from -180 to 180")
  latitude = Latitude.of(position.item(1).float())
    else fail position.item(1).error("must be a latitude, from -90 to 90")
  Place { latitude, longitude }
}
