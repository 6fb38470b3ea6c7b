// Writes the files that the command reads.
import server/scenarios { write_file }

// `members` are any that come before the geometry, each with a comma after it.
pub fn feature(members: Str, kind: Str, coordinates: Str) -> Text {
  `{` + members + `"geometry":{"type":"` + kind + `","coordinates":` + coordinates + `}}`
}

pub fn named(name: Str) -> Text { `"properties":{"name":"` + name + `"},` }

// A ring whose sides run east and north.
pub fn ring(south: Str, north: Str, west: Str, east: Str) -> Text {
  "[[{west},{south}],[{east},{south}],[{east},{north}],[{west},{north}]]"
}

// A lane with these corners, each a longitude and a latitude.
pub fn outlined(name: Str, corners: [Text]) -> Text {
  feature(`"id":"` + name + `",`, "Polygon", "[[[{corners.join("],[")}]]]")
}

pub fn lane(name: Str, south: Str, north: Str, west: Str = "0", east: Str = "0.001") -> Text {
  feature(named(name), "Polygon", "[{ring(south, north, west, east)}]")
}

pub fn line(positions: Str) -> Text { feature("", "LineString", "[{positions}]") }

pub fn geojson(features: [Text]) -> Text { `{"features":[` + features.join(",") + `]}` }

// The time is in seconds from 2027-01-07T04:00:00Z, and the place is a latitude and a longitude.
pub fn row(second: Int, place: Str, blade: Str = "down", truck: Str = "A") -> Text {
  "{truck},{Moment.from_seconds(1_799_294_400 + second)},{place},{blade}"
}

pub fn write_fixes(name: Str, rows: [Text]) {
  write_file(name, "truck,time,lat,lon,blade\n" + rows.join("\n"))
}

pub fn write_lines(lines: [Text]) { write_file("lines", geojson(lines)) }

// Each truck is its name and its blade's width, such as "A,3.7".
pub fn write_trucks(rows: [Str]) {
  write_file("trucks", "truck,blade_width\n{rows.join("\n")}\n")
}

// Writes the lanes, and the rows of the two files of fixes, for one truck with a blade of 3.7 m.
pub fn write_town(features: [Text], first: [Text], second: [Text] = []) {
  write_file("lanes", geojson(features))
  write_trucks(["A,3.7"])
  write_fixes("a", first)
  write_fixes("b", second)
}
