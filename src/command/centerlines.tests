// With --centerlines, the track follows the lines.
import server/scenarios { write_file }
import ../main { with_tool }
import ./running { output }
import ./streets { corner_lines, hundred_meters, on_45th, write_corner }
import ./writing { geojson, lane, line, outlined, row, write_lines, write_town, write_trucks }

test "with centerlines, the track goes round a corner that the fixes cut" with scenarios {
  with_tool(() => {
    write_corner()
    result = output("--centerlines lines")
    expect result.stdout.lines() == [
      "share   lane       nearest truck  distance",
      "0.0000  Main St 2  A                 5.0 m",
    ]
    expect result.stderr.lines() == [
      "truck  fixes  dropped  gaps  hops  unmatched  doubtful",
      "A          2        0     0     1          0         0",
      "lanes under 1.0000: 1 of 3",
    ]
  })
}

test "a truck that drifts, waits and jumps stays in the lane that runs its way" with scenarios {
  features = [
    on_45th("Main St east", "-92.9999366", "-92.9987951"),
    lane("Main St west", "45.0000225", "45.0000495", "-92.9999366", "-92.9987951"),
  ]

  lines = [
    line("[-93.0006341,45],[-92.9980976,45]"),
    line("[-92.9980976,45.000036],[-93.0006341,45.000036]"),
  ]

  with_tool(() => {
    write_lines(lines)
    write_town(features, [
      row(0, "45.0000360,-93.0001268"),
      row(5, "45.0000270,-92.9997463"),
      row(10, "45.0000360,-92.9993659"),
      row(15, "45.0000450,-92.9994039"),
      row(20, "45.0000360,-92.9994420"),
      row(25, "45.0000270,-92.9993785"),
      row(30, "45.0080985,-92.9992390"),
      row(35, "45.0000450,-92.9989854"),
      row(40, "45.0000360,-92.9986049"),
    ])
    expect output("--centerlines lines").rows() == ["0.0000 Main St west A 2.5 m", "A 9 1 0 4 0 0"]
  })
}

test "a raised run follows the lines too, and clears nothing" with scenarios {
  features = [
    on_45th("Main St 1", "-92.9999366", "-92.9987951"),
    on_45th("Main St 2", "-92.9984146", "-92.9975269"),
    lane("Oak Ave 1", "45.000045", "45.0006749", "-92.9974825", "-92.9974444"),
    lane("Oak Ave 2", "45.0009448", "45.0017547", "-92.9974825", "-92.9974444"),
  ]

  lines = [
    line("[-93.0006341,45],[-92.9974634,45]"),
    line("[-92.9974634,45],[-92.9974634,45.0022496]"),
  ]
  with_tool(() => {
    write_lines(lines)
    write_town(features, [
      row(0, "45.0000270,-93.0001268"),
      row(15, "45.0000270,-92.9987317"),
      row(17, "45.0000270,-92.9985415", "up"),
      row(40, "45.0007649,-92.9974254", "up"),
      row(42, "45.0008998,-92.9974254"),
      row(57, "45.0018896,-92.9974254"),
    ])
    expect output("--centerlines lines").rows()
      == ["0.0000 Main St 2 A 0.0 m", "0.0000 Oak Ave 1 A 0.0 m", "A 6 0 0 3 0 0"]
  })
}

fn branch(latitude: Str) -> Text {
  line("[-93,45],[-93,{latitude}],[-92.9987317,{latitude}],[-92.9987317,45]")
}

// The road forks, and its branches join again. South Rd is the shorter.
fn write_fork(north_rd: Text, more_lines: [Text]) {
  features = [
    on_45th("Approach", "-93.0006976", "-93.0000634"),
    lane("South Rd", "44.9998065", "44.9998335", "-92.9999112", "-92.9988205"),
    north_rd,
    on_45th("Exit", "-92.9986683", "-92.9980342"),
  ]

  lines = [
    line("[-93.0012683,45],[-93,45]"),
    branch("44.99982"),
    line("[-92.9987317,45],[-92.9974634,45]"),
  ]
  fixes = [row(0, "45.0000180,-93.0008878"), row(30, "45.0000180,-92.9978439")]
  write_town(features, fixes)
  write_lines(lines + more_lines)
}

test "of two branches that are about as long, neither is cleared" with scenarios {
  north_rd = lane("North Rd", "45.0003914", "45.0004184", "-92.9999239", "-92.9988078")
  with_tool(() => {
    write_fork(north_rd, [branch("45.0004049")])
    expect output("--centerlines lines").rows()
      == ["0.0000 South Rd A 19.8 m", "0.0000 North Rd A 43.9 m", "A 2 0 0 1 0 1"]
  })
}

test "a branch that's much shorter is cleared, even if it's drawn twice" with scenarios {
  north_rd = lane("North Rd", "45.0004364", "45.0004634", "-92.9999112", "-92.9988205")
  with_tool(() => {
    write_fork(north_rd, [branch("45.0004499"), branch("44.99982")])
    expect output("--centerlines lines").rows() == ["0.0000 North Rd A 49.0 m", "A 2 0 0 1 0 0"]
  })
}

// The truck goes from Main St to Oak Ave in this many seconds, and an alley runs straight between.
fn write_shortcut(lines: [Text], seconds: Int) {
  features: List<Text> = [
    on_45th("Main St", "-92.9997463", "-92.9989854"),
    lane("Oak Ave", "45.00018", "45.0007199", "-92.9987507", "-92.9987127"),
    outlined("Alley", [
      "-92.9995612,45.0002922", "-92.9991436,45.0005885", "-92.9991705,45.0006076",
      "-92.9995881,45.0003113",
    ]),
  ]

  write_lines(lines)
  write_town(features, [row(0, "45,-93"), row(seconds, "45.0008998,-92.9987317")])
}

test "a hop keeps its own track if the lines are too long for its time" with scenarios {
  with_tool(() => {
    write_shortcut(corner_lines, 10)
    expect output("--centerlines lines --max-speed 60 --gps-error 0").rows()
      == ["0.0000 Main St A 13.1 m", "0.0000 Oak Ave A 13.1 m", "A 2 0 0 1 1 0"]
  })
}

test "a hop keeps its own track if the lines only cross" with scenarios {
  lines = [
    line("[-93.0006341,45],[-92.9974634,45]"),
    line("[-92.9987317,44.9995501],[-92.9987317,45.0013497]"),
  ]

  with_tool(() => {
    write_shortcut(lines, 30)
    expect output("--centerlines lines --gps-error 0").rows()
      == ["0.0000 Main St A 13.1 m", "0.0000 Oak Ave A 13.1 m", "A 2 0 0 1 1 0"]
  })
}

test "lines join on the 180th meridian, and files may begin with a byte order mark" with scenarios {
  features = [
    lane("East St", "51.999987", "52.000013", "-179.9998", "-179.9987"),
    lane("West St", "51.999987", "52.000013", "179.9987", "179.9998"),
    lane("Line Ave", "52.0002", "52.001", "179.99998", "-179.99998"),
  ]

  lines = [line("[179.998,52],[180,52],[-179.998,52]"), line("[-180,52],[-180,52.002]")]
  with_tool(() => {
    write_town(features, [row(0, "52.00002,179.9985"), row(30, "52.0012,-179.99997")])
    write_file("lanes", "\u{feff}" + geojson(features))
    write_file("lines", "\u{feff}" + geojson(lines))
    expect output("--centerlines lines").rows() == ["0.0000 East St A 13.7 m", "A 2 0 0 1 0 0"]
  })
}

test "a run of one fix is at its nearest spot, or stays put if it has none" with scenarios {
  features = [
    hundred_meters("Near St", "45.0001799665", "45.0002159598"),
    hundred_meters("Far St", "45.0020696151", "45.0021056084"),
  ]

  with_tool(() => {
    // A is 5 m from the first line and 3 m from the second, and B is 15 m from the third.
    write_lines([
      line("[-92.9987317183,44.9999280134],[-93,44.9999280134]"),
      line("[-93,45],[-92.9987317183,45]"),
      line("[-93,45.0017996653],[-92.9987317183,45.0017996653]"),
    ])
    write_town(features, [
      row(0, "44.999973005,-92.9993658591"),
      row(0, "45.0019346402,-92.9993658591", truck: "B"),
    ])
    write_trucks(["A,3.7", "B,3.7"])
    expect output("--centerlines lines").rows()
      == ["0.0000 Near St A 20.0 m", "0.0000 Far St B 15.0 m", "A 1 0 0 0 0 0", "B 1 0 0 0 0 0"]
  })
}
