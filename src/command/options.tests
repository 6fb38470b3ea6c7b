// What the options do, their defaults, and which are refused.
import server/scenarios { read_file, run_command, write_file }
import ../main { with_tool }
import ./running { inputs, output, refusal, storm }
import ./streets { corner_lines, main_st, side_st, up_main_st, write_corner }
import ./writing { geojson, row, write_fixes, write_lines, write_town }

test "each setting takes effect" with scenarios {
  (cedar, birch) = ("0.0000 Cedar St B 108.4 m", "0.4000 Birch St B 0.0 m")
  with_tool(() => {
    expect output("--threshold 0.4001").list() == [cedar, birch]
    expect output("--threshold 0.4").list() == [cedar]
    expect output("--threshold 0").stdout == ""
    expect output("--max-gap 9s").list()
      == ["0.0000 Ash St A 0.0 m", "0.0000 Birch St B 0.0 m", cedar]

    // A drives at 20.04 km/h.
    expect output("--max-speed 20.1").counts()[0] == "A 4 1 0"
    expect output("--max-speed 20").counts()[0] == "A 4 3 0"
  })
}

test "unless they're set, the limits are 100 km/h and two minutes" with scenarios {
  with_tool(() => {
    write_fixes("a", [row(0, "0.001,0"), row(4, "0.001,0.000998")])  // 99.99 km/h
    expect output().counts()[0] == "A 2 0 0"
    write_fixes("a", [row(0, "0.001,0"), row(4, "0.001,0.000999")])  // 100.09 km/h
    expect output().counts()[0] == "A 2 1 0"
    write_fixes("a", [row(0, "0.001,0"), row(120, "0.001,0.001"), row(241, "0.001,0.002")])
    expect output().counts()[0] == "A 3 0 1"
  })
}

test "a track is smoothed by --gps-error, which is 1.5 unless it's set" with scenarios {
  with_tool(() => {
    // The middle fix is 2.2 m off the middle of Ash St.
    write_fixes("a", [row(0, "0.00002,0"), row(3, "0.00004,0.0005"), row(6, "0.00002,0.001")])
    shares = [0.0, 1.5, 15.0].map(error => output("--gps-error {error}").listed("Ash St").share)
    expect shares[0] < shares[1] < shares[2]
    expect output().listed("Ash St").share == shares[1]
  })
}

test "a setting that makes no sense is refused" with scenarios {
  option = each(
    "--width 0",
    "--height 20001",
    "--threshold 90",
    "--max-speed 0",
    "--max-speed NaN",
    "--max-gap 0s",
    "--gps-error -1",
  )
  with_tool(() => {
    (exit_code, message) = refusal("{inputs} --out map {option}")
    expect exit_code == 2 and message.contains(option.cut(' ').0)
  })
}

test "--snap is 10 m unless it's set" with scenarios {
  // The latitudes are 9.9 m and 10.1 m from the line.
  (latitude, option, hops) = each(
    ("45.0000891", "", "1 0 0"),
    ("45.0000909", "", "1 1 0"),
    ("45.0000909", "--snap 10.5", "1 0 0"),
    ("45.0000909", "--snap 50", "1 0 0"),
    ("45.0000891", "--snap 1", "1 1 0"),
  )
  with_tool(() => {
    write_lines(corner_lines)
    write_town([main_st], [row(0, "45,-93", "up"), row(9, "{latitude},-92.9995", "up")])
    expect output("--centerlines lines {option}").counts() == ["A 2 0 0 {hops}"]
  })
}

test "--snap is refused out of its range, or without centerlines" with scenarios {
  options = each(
    "--snap 10",
    "--centerlines lines --snap 0.99",
    "--centerlines lines --snap 50.01",
    "--centerlines lines --snap NaN",
  )
  with_tool(() => {
    write_corner()
    (exit_code, message) = refusal("{storm} {options}")
    expect exit_code == 2 and message.contains("--snap")
  })
}

test "a second --lanes or --from is refused, and doesn't replace the first" with scenarios {
  with_tool(() => {
    write_town([main_st], up_main_st())
    write_file("side", geojson([side_st]))
    expect refusal("--lanes side {storm}") == (2, "plowmap: --lanes was given twice (see --help)")
    expect refusal("{storm} --from 2027-01-07T04:00:08Z --from 2027-01-07T04:00:00Z")
      == (2, "plowmap: --from was given twice (see --help)")
  })
}

test "no option may be given twice, even with one value, and the old map stays" with scenarios {
  options: List<Text> = [
    "--lanes lanes",
    "--trucks trucks",
    "--out map",
    "--width 60",
    "--height 40",
    "--threshold 1",
    "--max-speed 100",
    "--max-gap 2m",
    "--gps-error 1.5",
    "--centerlines lines",
    "--snap 10",
    "--from 2027-01-07T04:00:00Z",
    "--until 2027-01-07T05:00:00Z",
  ]

  command = "{options.join(" ")} a b"
  with_tool(() => {
    write_corner()
    write_file("map", "yesterday's")
    for option in options {
      for again in [option, option.replace(" ", "=")] {
        expect refusal("{command} {again}")
          == (2, "plowmap: {option.cut(' ').0} was given twice (see --help)")
      }
    }

    expect refusal("{command} -o map") == (2, "plowmap: --out was given twice (see --help)")
    expect read_file("map") == "yesterday's"
    expect run_command("{command} a").exit_code == 0  // A file of fixes may come twice.
  })
}
