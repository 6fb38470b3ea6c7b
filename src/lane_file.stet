// Reads the lanes from a GeoJSON FeatureCollection of Polygons and MultiPolygons (RFC 7946).
import json { Node }
import parallel
import unicode
import ./city { Lane, NoArea }
import ./geojson
import ./globe { Polygon }
import ./ground { Ground }
import ./slicing { CrossesItself }

pub data LaneFile { lanes: List<Lane>, ground: Ground }

pub data BadLane { name: Text, problem: LaneProblem }

pub table LaneProblem | message: Str {
  crosses_itself      | "its outline crosses itself"
  no_area             | "its outline has no area"
}

// The ground is flattened at one scale, which only suits this many degrees of latitude.
pub const max_span = 2.0

// In binary, latitudes such as 31.7 and 33.7 come out over 2 degrees apart, but by less than this.
const rounding = 2e-14

// The names of the lanes that have the northernmost and the southernmost corner.
pub data TooFarApart { northern: Text, southern: Text }

data Feature { name: Text?, polygons: List<Polygon> }

pub fn parse(source: [u8]) -> LaneFile {
  document = geojson.parse(source)
  features = document.at("features").list(min_items: 1, f: feature_of)
  names = names_of(features)
  check_span(features, names)
  (ground, outlines) = Ground.lay_lanes(features.map(feature => feature.polygons))

  // Of several bad lanes, this fails with the first.
  lanes = parallel.filled_by(names.size, index => {
    Lane.of(names[index], outlines[index]) catch e {
      problem: LaneProblem = match e {
        CrossesItself(_) => :crosses_itself
        NoArea(_) => :no_area
      }

      fail BadLane { name: names[index], problem }
    }
  })

  LaneFile { lanes, ground }
}

// Every ring counts, since a later one may be more of the lane. The first lane wins a tie.
fn check_span(features: [Feature], names: [Text]) {
  var north = -F64.infinity(), northern = 0
  var south = F64.infinity(), southern = 0
  for index, feature in features {
    for corner in feature.polygons.flat_map(polygon => polygon.flat_map(ring => ring)) {
      if corner.latitude > north { (north, northern) = (corner.latitude, index) }
      if corner.latitude < south { (south, southern) = (corner.latitude, index) }
    }
  }

  if north - south > max_span + rounding {
    fail TooFarApart { northern: names[northern], southern: names[southern] }
  }
}

// A lane with no name, or the same one as another, is told apart by its position in the file.
fn names_of(features: [Feature]) -> List<Text> {
  var names = features.map(feature => copy (feature.name else ""))
  var unnumbered = Map<Text, List<Size>>()
  for index, name in names {
    unnumbered.get_or_insert(unicode.name_key(name), []).push(index)
  }

  var clashes = List<Text>()
  for key, lanes in unnumbered {
    if key == "" or lanes.size > 1 { clashes.push(key) }
  }

  // A name that's made by adding a position may be another lane's own, which then needs one too.
  while clashes.pop() is some(key) {
    for index in unnumbered.swap_remove(key) else [] {
      names[index] = if key == "" { "#{index + 1}" } else { "{names[index]} #{index + 1}" }
      clashes.push(unicode.name_key(names[index]))
    }
  }

  names
}

fn feature_of(feature: Node) -> Feature {
  geometry = feature.at("geometry")
  coordinates = geometry.at("coordinates")
  polygons: List<Polygon> = match geometry.at("type").text() {
    "Polygon" => [polygon_of(coordinates)]
    "MultiPolygon" => coordinates.list(min_items: 1, f: polygon_of)
    else => fail geometry.at("type").error("must be Polygon or MultiPolygon")
  }

  properties = feature.at("properties")
  name = label_of(properties.at("name"))
    else label_of(properties.at("id"))
    else label_of(feature.at("id"))
  Feature { name, polygons }
}

fn label_of(node: Node) -> Text? {
  if node.as_int() is some(number) { return "{number}" }
  text = unicode.trim(try node.as_text())
  if text.is_empty() { none } else { text }
}

fn polygon_of(rings: Node) -> Polygon {
  rings.list(min_items: 1, f: ring => ring.list(min_items: 3, f: geojson.place_as_spelled))
}
