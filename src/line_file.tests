import json

fn feature(coordinates: Str, kind: Str = "LineString") -> Text {
  `{"geometry":{"type":"` + kind + `","coordinates":` + coordinates + `}}`
}

fn lines_of(features: [Text]) -> Centerlines {
  var ground = Ground.lay_lanes([[[[Place { latitude: 0, longitude: 179.9 }]]]]).0
  collection = `{"type":"FeatureCollection","features":[` + features.join(",") + `]}`
  parse("\u{feff}" + collection, edit ground)
}

// What's wrong with a file in which this feature follows a good one.
fn problem_with(second: Str) -> Text {
  _ = lines_of([feature("[[0,0],[0,1]]"), second]) catch e {
    return match e {
      json.Error(error) => "{error}"
      BadLine(line) => "{line.number}: {line.problem.name}"
    }
  }

  "none"
}

test "a position is shared however it's spelled, and whatever its height" {
  lines = lines_of([feature("[[179.9,0],[180,0,12]]"), feature("[[-180.0,-0.0],[-179.9,0]]")])
  expect lines.exits == [[1], [2], []]
}

test "positions that are only close aren't shared" {
  lines = lines_of([feature("[[179.8,0],[179.9,0]]"), feature("[[179.900000001,0],[180,0]]")])
  expect lines.exits == [[1], [], [3], []]
}

test "another kind of geometry is refused, by its feature's number" {
  other = each(
    feature("[0,0]", "Point"),
    feature("[[[0,0],[0,1]]]", "MultiLineString"),
    `{"geometry":null}`,
  )
  expect problem_with(other) == "2: wrong_geometry"
}

test "so is a line with no length, though a loop has one" {
  expect problem_with(feature(each("[]", "[[1,2]]", "[[180,2],[-180,2,5],[180,2]]")))
    == "2: no_length"
  expect problem_with(feature("[[1,2],[1,2],[1,3],[1,2]]")) == "none"
}

test "a position has to be on the globe" {
  expect problem_with(feature("[[0,0],[0,91]]")).contains("must be a latitude")
}

test "a file has to have a line" { expect lines_of([]) fails json.Error { .. } }
