// These tests run the real main on a simulated machine.
import random
import server/scenarios { run_command, start_command }
import ./command/running { Listed, output, refusal, storm }
import ./command/streets { corner_lines, main_st, on_45th, side_st, write_corner }
import ./command/writing {
  geojson, lane, line, outlined, row, write_lines, write_town, write_trucks,
}

// On the equator, 0.0001° is 11.13 m east or 11.06 m north. So each lane is 111 m by 4.42 m.
const lanes: Text = geojson([
  lane("Ash St", "0", "0.00004"),
  lane("Birch St", "0.001", "0.00104"),
  lane("Cedar St", "0.002", "0.00204"),
])

const trucks = "truck,blade_width\nA,5\nB,5\n"

// A clears Ash St, and one of its fixes is far off.
const fixes_of_a = """
  truck,time,lat,lon,blade
  A,2027-01-07T04:00:00Z,0.00002,0,down
  A,2027-01-07T04:00:10Z,0.00002,0.0005,down
  A,2027-01-07T04:00:11Z,0.00202,0.0006,down
  A,2027-01-07T04:00:20Z,0.00002,0.001,down
  """

// B raises its blade 40% of the way along Birch St.
const fixes_of_b = """
  truck,time,lat,lon,blade
  B,2027-01-07T04:00:00Z,0.00102,0,down
  B,2027-01-07T04:00:10Z,0.00102,0.0004,down
  B,2027-01-07T04:00:15Z,0.00102,0.0006,up
  B,2027-01-07T04:00:25Z,0.00102,0.001,up
  """

// Runs the scene on a machine that has the tool, and the files above.
pub fn with_tool(scene: fn()) {
  scenarios.run(
    main,
    autostart: false,
    files: [("lanes", lanes), ("trucks", trucks), ("a", fixes_of_a), ("b", fixes_of_b)],
    scene,
  )
}

test "the morning's report" with scenarios {
  with_tool(() => {
    result = output()
    expect result.stdout.lines() == [
      "share   lane      nearest truck  distance",
      "0.0000  Cedar St  B               108.4 m",
      "0.4000  Birch St  B                 0.0 m",
    ]

    expect result.stderr.lines() == [
      "truck  fixes  dropped  gaps",
      "A          4        1     0",
      "B          4        0     0",
      "lanes under 1.0000: 2 of 3",
    ]
  })
}

test "a reader that goes away ends the tool with 141" with scenarios {
  with_tool(() => {
    process = start_command(storm)
    process.close_output()
    expect process.wait_for_exit(1m) == 141
  })
}

test "with centerlines, the track goes round a corner that the fixes cut" with scenarios {
  with_tool(() => {
    write_corner()
    result = output("--centerlines lines")
    expect result.stdout.lines() == [
      "share   lane       nearest truck  distance",
      "0.0000  Main St 2  A                 5.0 m",
    ]
    expect result.stderr.lines() == [
      "truck  fixes  dropped  gaps  hops  unmatched  doubtful",
      "A          2        0     0     1          0         0",
      "lanes under 1.0000: 1 of 3",
    ]
  })
}

test "a truck that drifts, waits and jumps stays in the lane that runs its way" with scenarios {
  features = [
    on_45th("Main St east", "-92.9999366", "-92.9987951"),
    lane("Main St west", "45.0000225", "45.0000495", "-92.9999366", "-92.9987951"),
  ]

  lines = [
    line("[-93.0006341,45],[-92.9980976,45]"),
    line("[-92.9980976,45.000036],[-93.0006341,45.000036]"),
  ]

  with_tool(() => {
    write_lines(lines)
    write_town(features, [
      row(0, "45.0000360,-93.0001268"),
      row(5, "45.0000270,-92.9997463"),
      row(10, "45.0000360,-92.9993659"),
      row(15, "45.0000450,-92.9994039"),
      row(20, "45.0000360,-92.9994420"),
      row(25, "45.0000270,-92.9993785"),
      row(30, "45.0080985,-92.9992390"),
      row(35, "45.0000450,-92.9989854"),
      row(40, "45.0000360,-92.9986049"),
    ])
    expect output("--centerlines lines").rows() == ["0.0000 Main St west A 2.5 m", "A 9 1 0 4 0 0"]
  })
}

test "a raised run follows the lines too, and clears nothing" with scenarios {
  features = [
    on_45th("Main St 1", "-92.9999366", "-92.9987951"),
    on_45th("Main St 2", "-92.9984146", "-92.9975269"),
    lane("Oak Ave 1", "45.000045", "45.0006749", "-92.9974825", "-92.9974444"),
    lane("Oak Ave 2", "45.0009448", "45.0017547", "-92.9974825", "-92.9974444"),
  ]

  lines = [
    line("[-93.0006341,45],[-92.9974634,45]"),
    line("[-92.9974634,45],[-92.9974634,45.0022496]"),
  ]
  with_tool(() => {
    write_lines(lines)
    write_town(features, [
      row(0, "45.0000270,-93.0001268"),
      row(15, "45.0000270,-92.9987317"),
      row(17, "45.0000270,-92.9985415", "up"),
      row(40, "45.0007649,-92.9974254", "up"),
      row(42, "45.0008998,-92.9974254"),
      row(57, "45.0018896,-92.9974254"),
    ])
    expect output("--centerlines lines").rows()
      == ["0.0000 Main St 2 A 0.0 m", "0.0000 Oak Ave 1 A 0.0 m", "A 6 0 0 3 0 0"]
  })
}

fn branch(latitude: Str) -> Text {
  line("[-93,45],[-93,{latitude}],[-92.9987317,{latitude}],[-92.9987317,45]")
}

// The road forks, and its branches join again. South Rd is the shorter.
fn write_fork(north_rd: Text, more_lines: [Text]) {
  features = [
    on_45th("Approach", "-93.0006976", "-93.0000634"),
    lane("South Rd", "44.9998065", "44.9998335", "-92.9999112", "-92.9988205"),
    north_rd,
    on_45th("Exit", "-92.9986683", "-92.9980342"),
  ]

  lines = [
    line("[-93.0012683,45],[-93,45]"),
    branch("44.99982"),
    line("[-92.9987317,45],[-92.9974634,45]"),
  ]
  fixes = [row(0, "45.0000180,-93.0008878"), row(30, "45.0000180,-92.9978439")]
  write_town(features, fixes)
  write_lines(lines + more_lines)
}

test "of two branches that are about as long, neither is cleared" with scenarios {
  north_rd = lane("North Rd", "45.0003914", "45.0004184", "-92.9999239", "-92.9988078")
  with_tool(() => {
    write_fork(north_rd, [branch("45.0004049")])
    expect output("--centerlines lines").rows()
      == ["0.0000 South Rd A 19.8 m", "0.0000 North Rd A 43.9 m", "A 2 0 0 1 0 1"]
  })
}

test "a branch that's much shorter is cleared, even if it's drawn twice" with scenarios {
  north_rd = lane("North Rd", "45.0004364", "45.0004634", "-92.9999112", "-92.9988205")
  with_tool(() => {
    write_fork(north_rd, [branch("45.0004499"), branch("44.99982")])
    expect output("--centerlines lines").rows() == ["0.0000 North Rd A 49.0 m", "A 2 0 0 1 0 0"]
  })
}

// The truck goes from Main St to Oak Ave in this many seconds, and an alley runs straight between.
fn write_shortcut(lines: [Text], seconds: Int) {
  features: List<Text> = [
    on_45th("Main St", "-92.9997463", "-92.9989854"),
    lane("Oak Ave", "45.00018", "45.0007199", "-92.9987507", "-92.9987127"),
    `{"id":"Alley","geometry":{"type":"Polygon","coordinates":[[[-92.9995612,45.0002922],`
      + `[-92.9991436,45.0005885],[-92.9991705,45.0006076],[-92.9995881,45.0003113]]]}}`,
  ]

  write_lines(lines)
  write_town(features, [row(0, "45,-93"), row(seconds, "45.0008998,-92.9987317")])
}

test "a hop keeps its own track if the lines are too long for its time" with scenarios {
  with_tool(() => {
    write_shortcut(corner_lines, 10)
    expect output("--centerlines lines --max-speed 60 --gps-error 0").rows()
      == ["0.0000 Main St A 13.1 m", "0.0000 Oak Ave A 13.1 m", "A 2 0 0 1 1 0"]
  })
}

test "a hop keeps its own track if the lines only cross" with scenarios {
  lines = [
    line("[-93.0006341,45],[-92.9974634,45]"),
    line("[-92.9987317,44.9995501],[-92.9987317,45.0013497]"),
  ]

  with_tool(() => {
    write_shortcut(lines, 30)
    expect output("--centerlines lines --gps-error 0").rows()
      == ["0.0000 Main St A 13.1 m", "0.0000 Oak Ave A 13.1 m", "A 2 0 0 1 1 0"]
  })
}

const first_st: Text = on_45th("First St", "-92.9999366", "-92.9987951")
const second_st: Text = on_45th("Second St", "-92.9974", "-92.9962586")

// A truck that goes east at 10 m/s, past First St and then Second St, with a fix every 2 s.
fn eastward(start: Int, latitude: Str, blade: Str = "down", truck: Str = "A") -> List<Text> {
  longitudes = "-93.0002537 -93.0 -92.9997463 -92.9994927 -92.999239 -92.9989854 -92.9987317 "
    + "-92.9984781 -92.9982244 -92.9979707 -92.9977171 -92.9974634 -92.9972098 -92.9969561 "
    + "-92.9967025 -92.9964488 -92.9961952 -92.9959415"
  stops = longitudes.words().list()
  List.filled_by(stops.size, at => row(start + at * 2, "{latitude},{stops[at]}", blade, truck))
}

fn write_two_streets(more_rows: [Text] = []) {
  write_town([first_st, second_st], eastward(0, "45.0"), more_rows)
}

test "a pass from before --from doesn't count, in the list or on the map" with scenarios {
  with_tool(() => {
    write_two_streets()
    (whole_day, since) = (output(), output("--from 2027-01-07T04:00:16Z"))
    expect whole_day.rows() == ["A 18 0 0"]
    expect since.rows() == ["0.0000 First St A 45.0 m", "A 10 0 0"]
    write_town([first_st, second_st], eastward(0, "45.0")[8..])
    expect output().map == since.map and since.map != whole_day.map
  })
}

test "the window includes both of its instants, at any offset" with scenarios {
  with_tool(() => {
    write_two_streets()
    expect output("--from 2027-01-06T22:00:02-06:00 --until 2027-01-07T05:00:12+01:00").rows()
      == ["0.0000 Second St A 105.0 m", "A 6 0 0"]
    expect output("--from 2027-01-07T04:00:02.000001Z --until 2027-01-07T04:00:11.999999Z").counts()
      == ["A 4 0 0"]
  })
}

test "a stretch that ends after --until isn't cut at the edge" with scenarios {
  with_tool(() => {
    write_town(
      [first_st, second_st],
      [row(0, "45.0,-93.0006341"), row(20, "45.0,-92.9980976"), row(40, "45.0,-92.995561")],
    )
    expect output("--until 2027-01-07T04:00:39Z").rows() == ["0.0000 Second St A 55.0 m", "A 2 0 0"]
  })
}

test "a truck with no fix in the window has zeros, and is never the nearest" with scenarios {
  with_tool(() => {
    write_two_streets(eastward(3600, "45.0002834", "up", "B"))
    write_trucks(["A,3.7", "B,3.7"])
    expect output("--from 2027-01-07T04:30:00Z").rows()
      == ["0.0000 First St B 30.0 m", "0.0000 Second St B 30.0 m", "A 0 0 0", "B 18 0 0"]
  })
}

test "if no truck has a fix in the window, none is named" with scenarios {
  with_tool(() => {
    write_two_streets()
    expect output("--from 2027-01-07T05:00:00Z --until 2027-01-07T06:00:00Z").rows()
      == ["0.0000 First St - -", "0.0000 Second St - -", "A 0 0 0"]
  })
}

test "only the fixes in the window are matched to centerlines" with scenarios {
  third_ave = lane("Third Ave", "45.000045", "45.0008548", "-92.9962142", "-92.9961761")
  lines = [line("[-93.0006341,45],[-92.9961952,45],[-92.9961952,45.0013497]")]
  with_tool(() => {
    write_lines(lines)
    write_town(
      [first_st, second_st, third_ave],
      [
        row(0, "45.000027,-93.0002537"),
        row(17, "44.999973,-92.9980976"),
        row(44, "45.0010798,-92.9961571"),
      ],
    )
    expect output("--centerlines lines --from 2027-01-07T04:00:10Z").rows()
      == ["0.0000 First St A 55.0 m", "A 2 0 0 1 0 0"]
  })
}

test "--from may equal --until, but not be later" with scenarios {
  with_tool(() => {
    write_two_streets()
    expect output("--from 2027-01-07T05:00:16+01:00 --until 2027-01-07T04:00:16Z").rows()
      == ["0.0000 First St A 45.0 m", "0.0000 Second St A 65.0 m", "A 1 0 0"]
    expect refusal("{storm} --from 2027-01-07T04:00:20Z --until 2027-01-07T04:00:10Z")
      == (2, "plowmap: --from is later than --until (see --help)")
  })
}

test "an end of the window is read just as a fix's time is" with scenarios {
  (option, other) = each(("--from", "--until"), ("--until", "--from"))
  (time, is_good) = each(
    ("2027-01-07T04:00Z", true),
    ("2027-01-07 04:00:00 UTC", true),
    (" 2027-01-07t05:00:00.1234567+0100 ", true),
    ("2027-01-07T04:00:00", false),
    ("2027-01-07", false),
    ("2027-02-30T04:00:00Z", false),
    ("04:00", false),
    ("", false),
  )
  with_tool(() => {
    write_town([first_st], ["A,{time},45,-93,down"])
    expect run_command(storm).exit_code == if is_good { 0 } else { 1 }
    if is_good {
      expect output("{option} '{time}' {other} '{time}'").counts() == ["A 1 0 0"]
    } else {
      (exit_code, message) = refusal("{storm} {option} '{time}'")
      expect exit_code == 2 and message.starts_with("plowmap: {option}")
    }
  })
}

test "a bad row stops the run, though it's outside the window" with scenarios {
  with_tool(() => {
    write_two_streets([row(0, "45.0,-93.0002537", "half")])
    expect refusal("{storm} --from 2027-01-07T04:00:16Z")
      == (1, "plowmap: b: the blade must be down or up, 1 or 0, or true or false, on line 2")
  })
}

// Longitudes here are whole ten-thousandths of a degree, so the tests' own sums are exact. They may
// be any number of turns round the world.
const full_turn = 3_600_000

fn spelled(longitude: Int) -> Text {
  "{(longitude + full_turn / 2).floor_mod(full_turn) - full_turn / 2}e-4"
}

fn on_43rd(name: Str, west: Int, east: Int) -> Text {
  lane(name, "43", "43.00003", spelled(west), spelled(east))
}

// Three lanes in a row, which reach 30 each way from the middle.
fn town_at(middle: Int) -> List<Text> {
  [
    on_43rd("West", middle - 30, middle - 10),
    on_43rd("Middle", middle - 10, middle + 10),
    on_43rd("East", middle + 10, middle + 30),
  ]
}

// A plows eastward along the lanes of `on_43rd`, with a fix every 4 s.
fn plowing(west: Int, east: Int) -> List<Text> {
  List.filled_by((east - west) / 4 + 1, at => row(at * 4, "43.000015,{spelled(west + at * 4)}"))
}

test "a lane that has lost its minus sign spoils no other, first or last" with scenarios {
  (town, stray) = (town_at(-900_000), lane("Stray", "43.001", "43.00103", "90.0003", "90.001"))
  with_tool(() => {
    write_town(each([stray] + town, town + [stray]), plowing(-900_040, -899_960))
    expect output().rows() == ["0.0000 Stray A 14676843.9 m", "A 21 0 0"]
  })
}

test "a lane on the far side of the world has its real distance" with scenarios {
  features = [on_43rd("Main St", -900_000, -899_960), on_43rd("Stray", 899_990, 900_010)]
  with_tool(() => {
    write_town(features, plowing(-900_010, -899_950))
    expect output().rows() == ["0.0000 Stray A 14676881.4 m", "A 16 0 0"]
  })
}

// A stray is 20 long, and is about some eighths of the way round the world from the town.
type Eighths = Int where 1 <= it <= 7
type Nudge = Int where -60 <= it <= 40
data Stray { eighths: Eighths?, nudge: Nudge, is_first: Bool }
type Strays = List<Stray> where 1 <= it.size <= 4
type Middle = Int where -1_800_000 <= it <= 1_800_000

// How far east of the town's middle it begins. Many are right opposite.
fn Stray.start(self) -> Int { (@eighths else 4) * full_turn / 8 + @nudge }

fn with_strays(features: [Text], middle: Int, strays: Strays) -> List<Text> {
  var all = copy features
  for index, stray in strays {
    west = middle + stray.start()
    all.insert(if stray.is_first { 0 } else { all.size }, on_43rd("S{index}", west, west + 20))
  }

  all
}

fn line_on_43rd(from: Int, to: Int) -> Text {
  line("[{spelled(from)},43.000015],[{spelled(to)},43.000015]")
}

test "wherever lanes stray, the town's answers stay, and each stray has its own distance" (
  middle: Middle,
  strays: Strays,
  has_town: Bool,
  has_lines: Bool,
) with scenarios {
  town: List<Text> = if has_town { town_at(middle) } else { [] }
  with_tool(() => {
    write_town(with_strays(town, middle, strays), plowing(middle - 40, middle + 20))
    write_lines([line_on_43rd(middle - 50, middle + 50)])
    found = output(if has_lines { "--centerlines lines" } else { "" })
    expect found.counts() == [if has_lines { "A 16 0 0 15 0 0" } else { "A 16 0 0" }]
    expect found.list()[strays.size..] == if has_town { ["0.5000 East A 0.0 m"] } else { [] }

    for index, stray in strays {
      Listed { share, truck, distance } = found.listed("S{index}")
      expect share == 0 and truck == "A"
      apart = min(stray.start() - 20, full_turn - 40 - (stray.start() + 20))
      expect distance.is_near(F64(apart) * 8.154094792, 0.06)
    }
  })
}

test "wherever centerlines stray, no truck in the town is matched to them" (
  middle: Middle,
  strays: Strays,
) with scenarios {
  lines = strays.map(stray => {
    west = middle + stray.start()
    if stray.is_first { line_on_43rd(west, west + 20) } else { line_on_43rd(west + 20, west) }
  })

  with_tool(() => {
    write_town(town_at(middle), plowing(middle - 40, middle + 20))
    write_lines(lines)
    expect output("--centerlines lines").rows() == ["0.5000 East A 0.0 m", "A 16 0 0 15 15 0"]
  })
}

// Four streets round a slanting block.
const block: List<Text> = [
  outlined("Ash St", [
    "-92.9999821,44.9999907", "-92.9995325,45.0004263", "-92.9995683,45.0004449",
    "-93.0000179,45.0000093",
  ]),
  outlined("Birch St", [
    "-93.0000131,44.9999873", "-92.9999869,45.0000127", "-93.0006008,45.0003317",
    "-93.000627,45.0003063",
  ]),
  outlined("Cedar St", [
    "-93.000596,45.0003097", "-93.0001464,45.0007453", "-93.0001822,45.0007639",
    "-93.0006318,45.0003283",
  ]),
  outlined("Dale St", [
    "-92.9995635,45.0004229", "-92.9995373,45.0004483", "-93.0001512,45.0007673",
    "-93.0001774,45.0007419",
  ]),
]

// Both directions of a street are on one line, so a truck that turns back has spots that tie.
fn block_lines() -> List<Text> {
  corners = [
    "[-93,45]", "[-92.9995504,45.0004356]", "[-93.0001643,45.0007546]", "[-93.0006139,45.000319]",
  ]
  List.filled_by(8, at => line("{corners[at % 4]},{corners[(at + 1 + at / 4 * 2) % 4]}"))
}

test "the lanes' order doesn't settle a tie between spots" with scenarios {
  fixes = [
    row(0, "44.999996,-93.0000025"),
    row(10, "45.0004767,-93.0004636"),
    row(20, "45.0004416,-93.0004518"),
    row(30, "45.0000144,-92.9999682"),
    row(40, "45.0001775,-92.9997527"),
  ]

  with_tool(() => {
    write_lines(block_lines())
    write_town(block, fixes)
    expected = output("--centerlines lines").rows().sorted()
    write_town(block.reversed(), fixes)
    expect output("--centerlines lines").rows().sorted() == expected
    expect output("--centerlines lines --threshold 0").rows().size == 1
  })
}

test "the lanes' order doesn't settle a tie between two fixes at one time" with scenarios {
  rows: List<Text> = [row(0, "45.0005,-92.9999", "up"), row(0, "45.0005,-92.9996", "up")]
  with_tool(() => {
    write_town([main_st, side_st], rows)
    expected = output().rows().sorted()
    write_town([side_st, main_st], rows)
    expect output().rows().sorted() == expected
  })
}

test "the lanes' order changes no share, nearest truck, distance or count" (seed: u64)
    with scenarios {
  // The truck goes to and fro by the block, and a second one is a copy of it, to tie with.
  var rng = random.new(seed), rows = List<Text>()
  for minute in 10..30 {
    place = "{450_000_000 + rng.below(7_500)}e-7,{-930_006_000 + rng.below(10_000)}e-7"
    blade = if rng.below(4) == 0 { "up" } else { "down" }
    for truck in ["A", "B"] { rows.push(row(minute * 60, place, blade, truck)) }
  }

  var features = block + [main_st, side_st]
  option = each("", "--centerlines lines --snap 20")
  with_tool(() => {
    write_lines(block_lines())
    answers = List.filled_by(2, _ => {
      rng.shuffle(edit features)
      write_town(features, rows)
      write_trucks(["A,5", "B,5"])
      output(option).rows().sorted()
    })

    expect answers[0] == answers[1]
  })
}

test "trucks that are parked in a slanting block have their own distances" with scenarios {
  features = [
    outlined("South St", [
      "-92.999977805,44.999972725", "-92.998879441,45.000422642", "-92.998901636,45.000449916",
      "-93.0,45.0",
    ]),
    outlined("North St", [
      "-93.000634141,45.000779278", "-92.999535777,45.001229194", "-92.999557972,45.001256469",
      "-93.000656336,45.000806553",
    ]),
    outlined("West Ave", [
      "-93.000038443,44.999984253", "-93.0,45.0", "-93.000634141,45.000779278",
      "-93.000672584,45.000763531",
    ]),
    outlined("East Ave", [
      "-92.998901636,45.000449916", "-92.998863193,45.000465663", "-92.999497334,45.001244941",
      "-92.999535777,45.001229194",
    ]),
  ]

  with_tool(() => {
    write_town(features, [
      row(0, "45.000190407,-92.999788823", "up"),
      row(1, "45.000194906,-92.999777839", "up"),
      row(2, "45.000202699,-92.999784181", "up"),
      row(3, "45.0001937,-92.999806148", "up"),
      row(4, "45.000178115,-92.999793465", "up"),
      row(5, "45.000191612,-92.999760514", "up"),
      row(6, "45.000190407,-92.999788823", "up"),
      row(0, "45.00041375,-92.999750897", "up", "B"),
      row(1, "45.000418249,-92.999739913", "up", "B"),
      row(2, "45.000426042,-92.999746254", "up", "B"),
      row(3, "45.000417044,-92.999768222", "up", "B"),
      row(4, "45.000401458,-92.999755539", "up", "B"),
      row(5, "45.000414955,-92.999722588", "up", "B"),
      row(6, "45.00041375,-92.999750897", "up", "B"),
    ])
    write_trucks(["A,3.5", "B,3.5"])
    expect output("--gps-error 0").rows() == [
      "0.0000 South St A 9.0 m",
      "0.0000 North St B 69.0 m",
      "0.0000 West Ave A 24.0 m",
      "0.0000 East Ave B 58.0 m",
      "A 7 0 0",
      "B 7 0 0",
    ]
  })
}

test "a finely drawn lane that runs nearly due east has its own share" with scenarios {
  // It's 100 m by 3.5 m, and 0.1° off, with a corner every 2 m.
  (cos, sin) = (0.1.to_radians().cos(), 0.1.to_radians().sin())
  corners = List.filled_by(102, at => {
    (ahead, left) = if at <= 50 { (F64(2 * at), -1.75) } else { (F64(202 - 2 * at), 1.75) }
    (east, north) = (ahead * cos - left * sin, ahead * sin + left * cos)
    "{(east / 78_847 - 93).to_fixed(9)},{(north / 111_132 + 45).to_fixed(9)}"
  })

  rows = List.filled_by(16, at => {
    ahead = F64(8 * at - 10)
    place = "{(ahead * sin / 111_132 + 45).to_fixed(9)},{(ahead * cos / 78_847 - 93).to_fixed(9)}"
    row(at, place)
  })

  with_tool(() => {
    write_town([outlined("Long Rd", corners)], rows)
    write_trucks(["A,3"])
    expect output().rows() == ["0.8571 Long Rd A 0.0 m", "A 16 0 0"]
  })
}
