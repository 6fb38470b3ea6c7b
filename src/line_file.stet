// Reads the centerlines from a GeoJSON FeatureCollection of LineStrings (RFC 7946).
import ./centerlines { Centerlines }
import ./geojson
import ./globe { Place, Projection }

// The projection is the lanes' own, but clear of the lines too, so the fixes need this one.
pub data LineFile { lines: Centerlines, projection: Projection }

// The file's first feature is number 1.
pub data BadLine { number: Size, problem: LineProblem }

pub table LineProblem | message: Str {
  wrong_geometry      | "its geometry isn't a LineString"
  no_length           | "its line has no length"
}

pub fn parse(source: [u8], of_lanes: Projection) -> LineFile {
  document = geojson.parse(source)
  var lines = List<List<Place>>()
  for feature in document.at("features").items() {
    number = lines.size + 1
    geometry = feature.at("geometry")
    if geometry.at("type").as_text() != "LineString" {
      fail BadLine { number, problem: :wrong_geometry }
    }

    line = geometry.at("coordinates").list(f: geojson.place_of)
    if line.all(place => of_lanes.flatten(place) == of_lanes.flatten(line[0])) {
      fail BadLine { number, problem: :no_length }
    }

    lines.push(line)
  }

  if lines.is_empty() { fail document.at("features").error("must have a line") }
  projection = of_lanes.clear_of(lines.flat_map(line => line))
  flattened = lines.map(line => line.map(place => projection.flatten(place)))
  LineFile { lines: Centerlines.of(flattened), projection }
}
