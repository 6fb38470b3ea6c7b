// A lane or a centerline that's far to the east or west spoils no other answer.
import server/scenarios
import ../main { with_tool }
import ./running { Listed, output }
import ./writing { lane, line, row, write_lines, write_town }

// Longitudes here are whole ten-thousandths of a degree, so the tests' own sums are exact. They may
// be any number of turns round the world.
const full_turn = 3_600_000

fn spelled(longitude: Int) -> Text {
  "{(longitude + full_turn / 2).floor_mod(full_turn) - full_turn / 2}e-4"
}

fn on_43rd(name: Str, west: Int, east: Int) -> Text {
  lane(name, "43", "43.00003", spelled(west), spelled(east))
}

// Three lanes in a row, which reach 30 each way from the middle.
fn town_at(middle: Int) -> List<Text> {
  [
    on_43rd("West", middle - 30, middle - 10),
    on_43rd("Middle", middle - 10, middle + 10),
    on_43rd("East", middle + 10, middle + 30),
  ]
}

// A plows eastward along the lanes of `on_43rd`, with a fix every 4 s.
fn plowing(west: Int, east: Int) -> List<Text> {
  List.filled_by((east - west) / 4 + 1, at => row(at * 4, "43.000015,{spelled(west + at * 4)}"))
}

test "a lane that has lost its minus sign spoils no other, first or last" with scenarios {
  (town, stray) = (town_at(-900_000), lane("Stray", "43.001", "43.00103", "90.0003", "90.001"))
  with_tool(() => {
    write_town(each([stray] + town, town + [stray]), plowing(-900_040, -899_960))
    expect output().rows() == ["0.0000 Stray A 14676843.9 m", "A 21 0 0"]
  })
}

test "a lane on the far side of the world has its real distance" with scenarios {
  features = [on_43rd("Main St", -900_000, -899_960), on_43rd("Stray", 899_990, 900_010)]
  with_tool(() => {
    write_town(features, plowing(-900_010, -899_950))
    expect output().rows() == ["0.0000 Stray A 14676881.4 m", "A 16 0 0"]
  })
}

// A stray is 20 long, and is about some eighths of the way round the world from the town.
type Eighths = Int where 1 <= it <= 7
type Nudge = Int where -60 <= it <= 40
data Stray { eighths: Eighths?, nudge: Nudge, is_first: Bool }
type Strays = List<Stray> where 1 <= it.size <= 4
type Middle = Int where -1_800_000 <= it <= 1_800_000

// How far east of the town's middle it begins. Many are right opposite.
fn Stray.start(self) -> Int { (@eighths else 4) * full_turn / 8 + @nudge }

fn with_strays(features: [Text], middle: Int, strays: Strays) -> List<Text> {
  var all = copy features
  for index, stray in strays {
    west = middle + stray.start()
    all.insert(if stray.is_first { 0 } else { all.size }, on_43rd("S{index}", west, west + 20))
  }

  all
}

fn line_on_43rd(from: Int, to: Int) -> Text {
  line("[{spelled(from)},43.000015],[{spelled(to)},43.000015]")
}

test "wherever lanes stray, the town's answers stay, and each stray has its own distance" (
  middle: Middle,
  strays: Strays,
  has_town: Bool,
  has_lines: Bool,
) with scenarios {
  town: List<Text> = if has_town { town_at(middle) } else { [] }
  with_tool(() => {
    write_town(with_strays(town, middle, strays), plowing(middle - 40, middle + 20))
    write_lines([line_on_43rd(middle - 50, middle + 50)])
    found = output(if has_lines { "--centerlines lines" } else { "" })
    expect found.counts() == [if has_lines { "A 16 0 0 15 0 0" } else { "A 16 0 0" }]
    expect found.list()[strays.size..] == if has_town { ["0.5000 East A 0.0 m"] } else { [] }

    for index, stray in strays {
      Listed { share, truck, distance } = found.listed("S{index}")
      expect share == 0 and truck == "A"
      apart = min(stray.start() - 20, full_turn - 40 - (stray.start() + 20))
      expect distance.is_near(F64(apart) * 8.154094792, 0.06)
    }
  })
}

test "wherever centerlines stray, no truck in the town is matched to them" (
  middle: Middle,
  strays: Strays,
) with scenarios {
  lines = strays.map(stray => {
    west = middle + stray.start()
    if stray.is_first { line_on_43rd(west, west + 20) } else { line_on_43rd(west + 20, west) }
  })

  with_tool(() => {
    write_town(town_at(middle), plowing(middle - 40, middle + 20))
    write_lines(lines)
    expect output("--centerlines lines").rows() == ["0.5000 East A 0.0 m", "A 16 0 0 15 15 0"]
  })
}
