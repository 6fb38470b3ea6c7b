// The lanes may span at most 2 degrees of latitude.
import server/scenarios { read_file, read_file_bytes, write_file }
import ../main { with_tool }
import ./running { output, refusal, storm }
import ./streets { main_st, side_st, up_main_st }
import ./writing { feature, lane, named, write_town }

fn too_far_apart(northern: Str, southern: Str) -> (Int, Text) {
  (
    1,
    "plowmap: lanes: the lanes span more than 2 degrees of latitude, "
      + "from lane {northern} in the north to lane {southern} in the south",
  )
}

test "a lane that was left at 0, 0 is refused, and no map is written" with scenarios {
  with_tool(() => {
    write_town([main_st, lane("Stray", "0", "0.0001", "0", "0.0001"), side_st], up_main_st())
    expect refusal(storm) == too_far_apart("Main St", "Stray")
    expect read_file_bytes("map") is none
  })
}

test "lanes may span exactly 2 degrees" with scenarios {
  south_rd = lane("South Rd", "44", "44.001", "-93.00002", "-92.99998")
  north_rd = lane("North Rd", "45.999", "46", "-93.00002", "-92.99998")
  with_tool(() => {
    write_town([south_rd, north_rd], [])
    expect output().stdout.lines() == [
      "share   lane      nearest truck  distance",
      "0.0000  South Rd  -                     -",
      "0.0000  North Rd  -                     -",
    ]
  })
}

// Latitudes here are whole ten-thousandths of a degree, so the test's own sums are exact.
type Base = Int where -900_000 <= it <= 860_000

// A ring is 10 high, and begins this far north of the base. Two of them often span about 2°.
const ring_starts = [0, 1, 10_000, 19_990, 19_991, 39_000]

type Start = Int where 0 <= it <= 5
type Starts = List<Start> where 1 <= it.size <= 3
data Scattered { starts: Starts, is_multi: Bool }
type Town = List<Scattered> where 1 <= it.size <= 4

// The rings are side by side, as the parts of a MultiPolygon or the rings of one Polygon.
fn Scattered.feature(self, name: Str, base: Int) -> Text {
  rings = List.filled_by(@starts.size, at => {
    south = base + ring_starts[@starts[at]]
    "[[{at},{south}e-4],[{at}.5,{south + 5}e-4],[{at},{south + 10}e-4]]"
  })

  if @is_multi {
    feature(named(name), "MultiPolygon", "[[{rings.join("],[")}]]")
  } else {
    feature(named(name), "Polygon", "[{rings.join(",")}]")
  }
}

test "lanes are refused just if any two corners are over 2 degrees apart" (base: Base, town: Town)
    with scenarios {
  starts = town.flat_map(each => each.starts).sorted()
  (lowest, highest) = (starts[0], starts[starts.size - 1])
  northern = town.find_where(each => each.starts.has(highest)) else panic("a lane has it")
  southern = town.find_where(each => each.starts.has(lowest)) else panic("a lane has it")
  with_tool(() => {
    write_town(List.filled_by(town.size, at => town[at].feature("L{at}", base)), [])
    write_file("map", "yesterday's")
    if ring_starts[highest] + 10 - ring_starts[lowest] > 20_000 {
      expect refusal(storm) == too_far_apart("L{northern}", "L{southern}")
      expect read_file("map") == "yesterday's"
    } else {
      expect output().list().size == town.size
    }
  })
}
