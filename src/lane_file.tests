import random
import ./samples { area_of }

// About 111 m on a side.
const square = `[[0,0],[0.001,0],[0.001,0.001],[0,0.001],[0,0]]`

fn feature(members: Str, kind: Str = "Polygon", coordinates: Str = "") -> Text {
  given = if coordinates.is_empty() { "[{square}]" } else { coordinates }
  `{` + members + `"geometry":{"type":"` + kind + `","coordinates":` + given + `}}`
}

fn file_of(features: [Text]) -> LaneFile {
  parse(`{"type":"FeatureCollection","features":[` + features.join(",") + `]}`)
}

fn lanes_of(features: [Text]) -> List<Lane> { file_of(features).lanes }

fn problem_with(kind: Str, coordinates: Str) -> Text {
  _ = lanes_of([feature("", kind, coordinates)]) catch e {
    return match e {
      json.Error(error) => "{error}"
      BadLane(lane) => "{lane.name}: {lane.problem.message}"
      TooFarApart(ends) => "{ends.northern} is too far from {ends.southern}"
    }
  }

  "none"
}

test "a lane is named by its name, its id or its position" {
  lanes = lanes_of([
    feature(`"id":1,"properties":{"name":"Elm St","id":2},`),
    feature(`"id":1,"properties":{"name":null,"id":2},`),
    feature(`"id":"a7","properties":null,`),
    feature(""),
    feature(`"properties":{"name":"Oak St"},`),
    feature(`"properties":{"name":"Oak St"},`),
    feature(`"properties":{"name":" "},`),
  ])

  expect lanes.map(lane => lane.name) == ["Elm St", "2", "a7", "#4", "Oak St #5", "Oak St #6", "#7"]
}

fn names_for(given: [Text]) -> List<Text> {
  lanes_of(given.map(name => feature(`"properties":{"name":"` + name + `"},`)))
    .map(lane => lane.name)
}

test "a name that only looks like another, or like one that's made, gets its position too" {
  expect names_for(["Oak St", "Oak St", "Oak St #2"]) == ["Oak St #1", "Oak St #2", "Oak St #2 #3"]
  expect names_for(["Oak St", "Oak St ", "Route #9"]) == ["Oak St #1", "Oak St #2", "Route #9"]
}

const apt_to_clash: List<Text> = ["", "#1", "#1 #2", "é", " É\u{a0}", "e\u{301}", "é #2", "é #2 #1"]

fn as_read(name: Text) -> Text {
  plain = name.replace("É", "é").replace("e\u{301}", "é").replace("\u{a0}", " ")
  plain.words().list().join(" ")
}

type Pick = Int where 0 <= it <= 7
type Picks = List<Pick> where 1 <= it.size <= 6

test "no two names read the same, and a lane is only numbered if it has to be" (picks: Picks) {
  given = picks.map(pick => apt_to_clash[pick])
  read_as = names_for(given).map(as_read)
  expect Set.of(read_as).size == given.size

  for index, reading in given.map(as_read) {
    is_ambiguous = reading == ""
      or given.count(each => as_read(each) == reading) > 1
      or read_as.find(reading) is some(other) and other != index
    expect read_as[index] == if is_ambiguous { "{reading} #{index + 1}".trim() } else { reading }
  }
}

test "holes are taken out of a lane, and its parts are added up" {
  hole = `[[0,0,12.5],[0.0005,0.0002,12.5],[0.0005,0.0006,12.5]]`
  lanes = lanes_of([
    feature(""),
    feature("", "Polygon", "[{square},{hole}]"),
    feature("", "MultiPolygon", "[[{square}],[{square.replace("0.001", "-0.001")}]]"),
  ])

  areas = lanes.map(area_of)
  expect areas[0].is_near(111.319 * 110.574, 1)
  expect areas[1].is_near(areas[0] * 0.9, 1e-6) and areas[2].is_near(areas[0] * 2, 1e-6)
}

test "what isn't a lane is refused, with where and why" {
  expect lanes_of([]) fails json.Error { path: "features", .. }
  expect problem_with("LineString", square)
    == `"features[0].geometry.type": must be Polygon or MultiPolygon`
  expect problem_with("Polygon", "[[[0,0],[1,0],[1,91]]]")
    == `"features[0].geometry.coordinates[0][2][1]": must be a latitude, from -90 to 90`
  expect problem_with("Polygon", "[[[0,0],[181,0],[1,1]]]")
    == `"features[0].geometry.coordinates[0][1][0]": must be a longitude, from -180 to 180`
  expect problem_with("Polygon", "[[[0,0],[1,0],[0,1],[1,1]]]") == "#1: its outline crosses itself"
  expect problem_with("Polygon", "[[[5,45],[5.001,45.001],[5.003,45.003]]]")
    == "#1: its outline has no area"
}

test "of several bad lanes, the first is named" {
  flat = feature("", "Polygon", "[[[0,0],[1,0],[2,0]]]")
  features = List.filled_by(500, at => if at % 100 == 70 { copy flat } else { feature("") })
  expect lanes_of(features) fails BadLane { name: "#71", .. }
}

fn problem_between(south: Str, north: Str) -> Text {
  problem_with("Polygon", "[[[0,{south}],[0.001,{south}],[0,{north}]]]")
}

test "exactly 2 degrees is accepted at any latitude, and a hair more isn't" {
  for tenths in -900..880 {
    expect problem_between("{tenths}e-1", "{tenths + 20}e-1") == "none"
    expect problem_between("{tenths}e-1", "{(tenths + 20) * 10.pow(12) + 1}e-13")
      == "#1 is too far from #1"
  }

  expect problem_between("88", "90") == "none"
}

// In tenths of a degree.
type West = Int where -1800 <= it < 1800
type South = Int where 440 <= it < 460
type Spots = List<(West, South)> where 1 <= it.size <= 6

// All that's worked out later comes from these two, so not even rounding can depend on the order.
test "in any order, the lanes and the ground are the same to the last bit" (
  spots: Spots,
  seed: u64,
) {
  var rng = random.new(seed), features = List<Text>()
  for index, (west, south) in spots {
    corners = "[{west}e-1,{south}e-1],[{west + 1}e-1,{south}e-1],[{west}e-1,{south + 1}e-1]"
    features.push(feature(`"id":` + "{index},", "Polygon", "[[{corners}]]"))
  }

  first = file_of(features)
  rng.shuffle(edit features)
  second = file_of(features)
  expect second.ground == first.ground
  expect second.lanes.sorted_by(lane => lane.name) == first.lanes
}
