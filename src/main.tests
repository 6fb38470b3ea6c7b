// These tests run the real main on a simulated machine. Those of each rule are in command/.
import server/scenarios { start_command }
import ./command/running { output, storm }
import ./command/writing { geojson, lane }

// On the equator, 0.0001° is 11.13 m east or 11.06 m north. So each lane is 111 m by 4.42 m.
const lanes: Text = geojson([
  lane("Ash St", "0", "0.00004"),
  lane("Birch St", "0.001", "0.00104"),
  lane("Cedar St", "0.002", "0.00204"),
])

const trucks = "truck,blade_width\nA,5\nB,5\n"

// A clears Ash St, and one of its fixes is far off.
const fixes_of_a = """
  truck,time,lat,lon,blade
  A,2027-01-07T04:00:00Z,0.00002,0,down
  A,2027-01-07T04:00:10Z,0.00002,0.0005,down
  A,2027-01-07T04:00:11Z,0.00202,0.0006,down
  A,2027-01-07T04:00:20Z,0.00002,0.001,down
  """

// B raises its blade 40% of the way along Birch St.
const fixes_of_b = """
  truck,time,lat,lon,blade
  B,2027-01-07T04:00:00Z,0.00102,0,down
  B,2027-01-07T04:00:10Z,0.00102,0.0004,down
  B,2027-01-07T04:00:15Z,0.00102,0.0006,up
  B,2027-01-07T04:00:25Z,0.00102,0.001,up
  """

// Runs the scene on a machine that has the tool, and the files above.
pub fn with_tool(scene: fn()) {
  scenarios.run(
    main,
    autostart: false,
    files: [("lanes", lanes), ("trucks", trucks), ("a", fixes_of_a), ("b", fixes_of_b)],
    scene,
  )
}

test "the morning's report" with scenarios {
  with_tool(() => {
    result = output()
    expect result.stdout.lines() == [
      "share   lane      nearest truck  distance",
      "0.0000  Cedar St  B               108.4 m",
      "0.4000  Birch St  B                 0.0 m",
    ]

    expect result.stderr.lines() == [
      "truck  fixes  dropped  gaps",
      "A          4        1     0",
      "B          4        0     0",
      "lanes under 1.0000: 2 of 3",
    ]
  })
}

test "a reader that goes away ends the tool with 141" with scenarios {
  with_tool(() => {
    process = start_command(storm)
    process.close_output()
    expect process.wait_for_exit(1m) == 141
  })
}
