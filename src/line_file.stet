// Reads the centerlines from a GeoJSON FeatureCollection of LineStrings (RFC 7946).
import ./centerlines { Centerlines }
import ./geojson
import ./globe { Place }
import ./ground { Ground }

// The file's first feature is number 1.
pub data BadLine { number: Size, problem: LineProblem }

pub table LineProblem | message: Str {
  wrong_geometry      | "its geometry isn't a LineString"
  no_length           | "its line has no length"
}

pub fn parse(source: [u8], edit ground: Ground) -> Centerlines {
  document = geojson.parse(source)
  var lines = List<List<Place>>()
  for feature in document.at("features").items() {
    number = lines.size + 1
    geometry = feature.at("geometry")
    if geometry.at("type").as_text() != "LineString" {
      fail BadLine { number, problem: :wrong_geometry }
    }

    line = geometry.at("coordinates").list(f: geojson.place_of)
    if ground.is_one_point(line) { fail BadLine { number, problem: :no_length } }

    lines.push(line)
  }

  if lines.is_empty() { fail document.at("features").error("must have a line") }
  Centerlines.of(ground.lay_centerlines(lines))
}
