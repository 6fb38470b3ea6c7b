// These tests run the real main on a simulated machine.
import random
import server/scenarios { start_command }
import ./command/running { Listed, output, storm }
import ./command/streets { main_st, side_st }
import ./command/writing {
  geojson, lane, line, outlined, row, write_lines, write_town, write_trucks,
}

// On the equator, 0.0001° is 11.13 m east or 11.06 m north. So each lane is 111 m by 4.42 m.
const lanes: Text = geojson([
  lane("Ash St", "0", "0.00004"),
  lane("Birch St", "0.001", "0.00104"),
  lane("Cedar St", "0.002", "0.00204"),
])

const trucks = "truck,blade_width\nA,5\nB,5\n"

// A clears Ash St, and one of its fixes is far off.
const fixes_of_a = """
  truck,time,lat,lon,blade
  A,2027-01-07T04:00:00Z,0.00002,0,down
  A,2027-01-07T04:00:10Z,0.00002,0.0005,down
  A,2027-01-07T04:00:11Z,0.00202,0.0006,down
  A,2027-01-07T04:00:20Z,0.00002,0.001,down
  """

// B raises its blade 40% of the way along Birch St.
const fixes_of_b = """
  truck,time,lat,lon,blade
  B,2027-01-07T04:00:00Z,0.00102,0,down
  B,2027-01-07T04:00:10Z,0.00102,0.0004,down
  B,2027-01-07T04:00:15Z,0.00102,0.0006,up
  B,2027-01-07T04:00:25Z,0.00102,0.001,up
  """

// Runs the scene on a machine that has the tool, and the files above.
pub fn with_tool(scene: fn()) {
  scenarios.run(
    main,
    autostart: false,
    files: [("lanes", lanes), ("trucks", trucks), ("a", fixes_of_a), ("b", fixes_of_b)],
    scene,
  )
}

test "the morning's report" with scenarios {
  with_tool(() => {
    result = output()
    expect result.stdout.lines() == [
      "share   lane      nearest truck  distance",
      "0.0000  Cedar St  B               108.4 m",
      "0.4000  Birch St  B                 0.0 m",
    ]

    expect result.stderr.lines() == [
      "truck  fixes  dropped  gaps",
      "A          4        1     0",
      "B          4        0     0",
      "lanes under 1.0000: 2 of 3",
    ]
  })
}

test "a reader that goes away ends the tool with 141" with scenarios {
  with_tool(() => {
    process = start_command(storm)
    process.close_output()
    expect process.wait_for_exit(1m) == 141
  })
}

// Longitudes here are whole ten-thousandths of a degree, so the tests' own sums are exact. They may
// be any number of turns round the world.
const full_turn = 3_600_000

fn spelled(longitude: Int) -> Text {
  "{(longitude + full_turn / 2).floor_mod(full_turn) - full_turn / 2}e-4"
}

fn on_43rd(name: Str, west: Int, east: Int) -> Text {
  lane(name, "43", "43.00003", spelled(west), spelled(east))
}

// Three lanes in a row, which reach 30 each way from the middle.
fn town_at(middle: Int) -> List<Text> {
  [
    on_43rd("West", middle - 30, middle - 10),
    on_43rd("Middle", middle - 10, middle + 10),
    on_43rd("East", middle + 10, middle + 30),
  ]
}

// A plows eastward along the lanes of `on_43rd`, with a fix every 4 s.
fn plowing(west: Int, east: Int) -> List<Text> {
  List.filled_by((east - west) / 4 + 1, at => row(at * 4, "43.000015,{spelled(west + at * 4)}"))
}

test "a lane that has lost its minus sign spoils no other, first or last" with scenarios {
  (town, stray) = (town_at(-900_000), lane("Stray", "43.001", "43.00103", "90.0003", "90.001"))
  with_tool(() => {
    write_town(each([stray] + town, town + [stray]), plowing(-900_040, -899_960))
    expect output().rows() == ["0.0000 Stray A 14676843.9 m", "A 21 0 0"]
  })
}

test "a lane on the far side of the world has its real distance" with scenarios {
  features = [on_43rd("Main St", -900_000, -899_960), on_43rd("Stray", 899_990, 900_010)]
  with_tool(() => {
    write_town(features, plowing(-900_010, -899_950))
    expect output().rows() == ["0.0000 Stray A 14676881.4 m", "A 16 0 0"]
  })
}

// A stray is 20 long, and is about some eighths of the way round the world from the town.
type Eighths = Int where 1 <= it <= 7
type Nudge = Int where -60 <= it <= 40
data Stray { eighths: Eighths?, nudge: Nudge, is_first: Bool }
type Strays = List<Stray> where 1 <= it.size <= 4
type Middle = Int where -1_800_000 <= it <= 1_800_000

// How far east of the town's middle it begins. Many are right opposite.
fn Stray.start(self) -> Int { (@eighths else 4) * full_turn / 8 + @nudge }

fn with_strays(features: [Text], middle: Int, strays: Strays) -> List<Text> {
  var all = copy features
  for index, stray in strays {
    west = middle + stray.start()
    all.insert(if stray.is_first { 0 } else { all.size }, on_43rd("S{index}", west, west + 20))
  }

  all
}

fn line_on_43rd(from: Int, to: Int) -> Text {
  line("[{spelled(from)},43.000015],[{spelled(to)},43.000015]")
}

test "wherever lanes stray, the town's answers stay, and each stray has its own distance" (
  middle: Middle,
  strays: Strays,
  has_town: Bool,
  has_lines: Bool,
) with scenarios {
  town: List<Text> = if has_town { town_at(middle) } else { [] }
  with_tool(() => {
    write_town(with_strays(town, middle, strays), plowing(middle - 40, middle + 20))
    write_lines([line_on_43rd(middle - 50, middle + 50)])
    found = output(if has_lines { "--centerlines lines" } else { "" })
    expect found.counts() == [if has_lines { "A 16 0 0 15 0 0" } else { "A 16 0 0" }]
    expect found.list()[strays.size..] == if has_town { ["0.5000 East A 0.0 m"] } else { [] }

    for index, stray in strays {
      Listed { share, truck, distance } = found.listed("S{index}")
      expect share == 0 and truck == "A"
      apart = min(stray.start() - 20, full_turn - 40 - (stray.start() + 20))
      expect distance.is_near(F64(apart) * 8.154094792, 0.06)
    }
  })
}

test "wherever centerlines stray, no truck in the town is matched to them" (
  middle: Middle,
  strays: Strays,
) with scenarios {
  lines = strays.map(stray => {
    west = middle + stray.start()
    if stray.is_first { line_on_43rd(west, west + 20) } else { line_on_43rd(west + 20, west) }
  })

  with_tool(() => {
    write_town(town_at(middle), plowing(middle - 40, middle + 20))
    write_lines(lines)
    expect output("--centerlines lines").rows() == ["0.5000 East A 0.0 m", "A 16 0 0 15 15 0"]
  })
}

// Four streets round a slanting block.
const block: List<Text> = [
  outlined("Ash St", [
    "-92.9999821,44.9999907", "-92.9995325,45.0004263", "-92.9995683,45.0004449",
    "-93.0000179,45.0000093",
  ]),
  outlined("Birch St", [
    "-93.0000131,44.9999873", "-92.9999869,45.0000127", "-93.0006008,45.0003317",
    "-93.000627,45.0003063",
  ]),
  outlined("Cedar St", [
    "-93.000596,45.0003097", "-93.0001464,45.0007453", "-93.0001822,45.0007639",
    "-93.0006318,45.0003283",
  ]),
  outlined("Dale St", [
    "-92.9995635,45.0004229", "-92.9995373,45.0004483", "-93.0001512,45.0007673",
    "-93.0001774,45.0007419",
  ]),
]

// Both directions of a street are on one line, so a truck that turns back has spots that tie.
fn block_lines() -> List<Text> {
  corners = [
    "[-93,45]", "[-92.9995504,45.0004356]", "[-93.0001643,45.0007546]", "[-93.0006139,45.000319]",
  ]
  List.filled_by(8, at => line("{corners[at % 4]},{corners[(at + 1 + at / 4 * 2) % 4]}"))
}

test "the lanes' order doesn't settle a tie between spots" with scenarios {
  fixes = [
    row(0, "44.999996,-93.0000025"),
    row(10, "45.0004767,-93.0004636"),
    row(20, "45.0004416,-93.0004518"),
    row(30, "45.0000144,-92.9999682"),
    row(40, "45.0001775,-92.9997527"),
  ]

  with_tool(() => {
    write_lines(block_lines())
    write_town(block, fixes)
    expected = output("--centerlines lines").rows().sorted()
    write_town(block.reversed(), fixes)
    expect output("--centerlines lines").rows().sorted() == expected
    expect output("--centerlines lines --threshold 0").rows().size == 1
  })
}

test "the lanes' order doesn't settle a tie between two fixes at one time" with scenarios {
  rows: List<Text> = [row(0, "45.0005,-92.9999", "up"), row(0, "45.0005,-92.9996", "up")]
  with_tool(() => {
    write_town([main_st, side_st], rows)
    expected = output().rows().sorted()
    write_town([side_st, main_st], rows)
    expect output().rows().sorted() == expected
  })
}

test "the lanes' order changes no share, nearest truck, distance or count" (seed: u64)
    with scenarios {
  // The truck goes to and fro by the block, and a second one is a copy of it, to tie with.
  var rng = random.new(seed), rows = List<Text>()
  for minute in 10..30 {
    place = "{450_000_000 + rng.below(7_500)}e-7,{-930_006_000 + rng.below(10_000)}e-7"
    blade = if rng.below(4) == 0 { "up" } else { "down" }
    for truck in ["A", "B"] { rows.push(row(minute * 60, place, blade, truck)) }
  }

  var features = block + [main_st, side_st]
  option = each("", "--centerlines lines --snap 20")
  with_tool(() => {
    write_lines(block_lines())
    answers = List.filled_by(2, _ => {
      rng.shuffle(edit features)
      write_town(features, rows)
      write_trucks(["A,5", "B,5"])
      output(option).rows().sorted()
    })

    expect answers[0] == answers[1]
  })
}

test "trucks that are parked in a slanting block have their own distances" with scenarios {
  features = [
    outlined("South St", [
      "-92.999977805,44.999972725", "-92.998879441,45.000422642", "-92.998901636,45.000449916",
      "-93.0,45.0",
    ]),
    outlined("North St", [
      "-93.000634141,45.000779278", "-92.999535777,45.001229194", "-92.999557972,45.001256469",
      "-93.000656336,45.000806553",
    ]),
    outlined("West Ave", [
      "-93.000038443,44.999984253", "-93.0,45.0", "-93.000634141,45.000779278",
      "-93.000672584,45.000763531",
    ]),
    outlined("East Ave", [
      "-92.998901636,45.000449916", "-92.998863193,45.000465663", "-92.999497334,45.001244941",
      "-92.999535777,45.001229194",
    ]),
  ]

  with_tool(() => {
    write_town(features, [
      row(0, "45.000190407,-92.999788823", "up"),
      row(1, "45.000194906,-92.999777839", "up"),
      row(2, "45.000202699,-92.999784181", "up"),
      row(3, "45.0001937,-92.999806148", "up"),
      row(4, "45.000178115,-92.999793465", "up"),
      row(5, "45.000191612,-92.999760514", "up"),
      row(6, "45.000190407,-92.999788823", "up"),
      row(0, "45.00041375,-92.999750897", "up", "B"),
      row(1, "45.000418249,-92.999739913", "up", "B"),
      row(2, "45.000426042,-92.999746254", "up", "B"),
      row(3, "45.000417044,-92.999768222", "up", "B"),
      row(4, "45.000401458,-92.999755539", "up", "B"),
      row(5, "45.000414955,-92.999722588", "up", "B"),
      row(6, "45.00041375,-92.999750897", "up", "B"),
    ])
    write_trucks(["A,3.5", "B,3.5"])
    expect output("--gps-error 0").rows() == [
      "0.0000 South St A 9.0 m",
      "0.0000 North St B 69.0 m",
      "0.0000 West Ave A 24.0 m",
      "0.0000 East Ave B 58.0 m",
      "A 7 0 0",
      "B 7 0 0",
    ]
  })
}

test "a finely drawn lane that runs nearly due east has its own share" with scenarios {
  // It's 100 m by 3.5 m, and 0.1° off, with a corner every 2 m.
  (cos, sin) = (0.1.to_radians().cos(), 0.1.to_radians().sin())
  corners = List.filled_by(102, at => {
    (ahead, left) = if at <= 50 { (F64(2 * at), -1.75) } else { (F64(202 - 2 * at), 1.75) }
    (east, north) = (ahead * cos - left * sin, ahead * sin + left * cos)
    "{(east / 78_847 - 93).to_fixed(9)},{(north / 111_132 + 45).to_fixed(9)}"
  })

  rows = List.filled_by(16, at => {
    ahead = F64(8 * at - 10)
    place = "{(ahead * sin / 111_132 + 45).to_fixed(9)},{(ahead * cos / 78_847 - 93).to_fixed(9)}"
    row(at, place)
  })

  with_tool(() => {
    write_town([outlined("Long Rd", corners)], rows)
    write_trucks(["A,3"])
    expect output().rows() == ["0.8571 Long Rd A 0.0 m", "A 16 0 0"]
  })
}
