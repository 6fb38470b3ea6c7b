// Only the passes between --from and --until count.
import server/scenarios { run_command }
import ../main { with_tool }
import ./running { output, refusal, storm }
import ./streets { on_45th }
import ./writing { lane, line, row, write_lines, write_town, write_trucks }

const first_st: Text = on_45th("First St", "-92.9999366", "-92.9987951")
const second_st: Text = on_45th("Second St", "-92.9974", "-92.9962586")

// A truck that goes east at 10 m/s, past First St and then Second St, with a fix every 2 s.
fn eastward(start: Int, latitude: Str, blade: Str = "down", truck: Str = "A") -> List<Text> {
  longitudes = "-93.0002537 -93.0 -92.9997463 -92.9994927 -92.999239 -92.9989854 -92.9987317 "
    + "-92.9984781 -92.9982244 -92.9979707 -92.9977171 -92.9974634 -92.9972098 -92.9969561 "
    + "-92.9967025 -92.9964488 -92.9961952 -92.9959415"
  stops = longitudes.words().list()
  List.filled_by(stops.size, at => row(start + at * 2, "{latitude},{stops[at]}", blade, truck))
}

fn write_two_streets(more_rows: [Text] = []) {
  write_town([first_st, second_st], eastward(0, "45.0"), more_rows)
}

test "a pass from before --from doesn't count, in the list or on the map" with scenarios {
  with_tool(() => {
    write_two_streets()
    (whole_day, since) = (output(), output("--from 2027-01-07T04:00:16Z"))
    expect whole_day.rows() == ["A 18 0 0"]
    expect since.rows() == ["0.0000 First St A 45.0 m", "A 10 0 0"]
    write_town([first_st, second_st], eastward(0, "45.0")[8..])
    expect output().map == since.map and since.map != whole_day.map
  })
}

test "the window includes both of its instants, at any offset" with scenarios {
  with_tool(() => {
    write_two_streets()
    expect output("--from 2027-01-06T22:00:02-06:00 --until 2027-01-07T05:00:12+01:00").rows()
      == ["0.0000 Second St A 105.0 m", "A 6 0 0"]
    expect output("--from 2027-01-07T04:00:02.000001Z --until 2027-01-07T04:00:11.999999Z").counts()
      == ["A 4 0 0"]
  })
}

test "a stretch that ends after --until isn't cut at the edge" with scenarios {
  with_tool(() => {
    write_town(
      [first_st, second_st],
      [row(0, "45.0,-93.0006341"), row(20, "45.0,-92.9980976"), row(40, "45.0,-92.995561")],
    )
    expect output("--until 2027-01-07T04:00:39Z").rows() == ["0.0000 Second St A 55.0 m", "A 2 0 0"]
  })
}

test "a truck with no fix in the window has zeros, and is never the nearest" with scenarios {
  with_tool(() => {
    write_two_streets(eastward(3600, "45.0002834", "up", "B"))
    write_trucks(["A,3.7", "B,3.7"])
    expect output("--from 2027-01-07T04:30:00Z").rows()
      == ["0.0000 First St B 30.0 m", "0.0000 Second St B 30.0 m", "A 0 0 0", "B 18 0 0"]
  })
}

test "if no truck has a fix in the window, none is named" with scenarios {
  with_tool(() => {
    write_two_streets()
    expect output("--from 2027-01-07T05:00:00Z --until 2027-01-07T06:00:00Z").rows()
      == ["0.0000 First St - -", "0.0000 Second St - -", "A 0 0 0"]
  })
}

test "only the fixes in the window are matched to centerlines" with scenarios {
  third_ave = lane("Third Ave", "45.000045", "45.0008548", "-92.9962142", "-92.9961761")
  lines = [line("[-93.0006341,45],[-92.9961952,45],[-92.9961952,45.0013497]")]
  with_tool(() => {
    write_lines(lines)
    write_town(
      [first_st, second_st, third_ave],
      [
        row(0, "45.000027,-93.0002537"),
        row(17, "44.999973,-92.9980976"),
        row(44, "45.0010798,-92.9961571"),
      ],
    )
    expect output("--centerlines lines --from 2027-01-07T04:00:10Z").rows()
      == ["0.0000 First St A 55.0 m", "A 2 0 0 1 0 0"]
  })
}

test "--from may equal --until, but not be later" with scenarios {
  with_tool(() => {
    write_two_streets()
    expect output("--from 2027-01-07T05:00:16+01:00 --until 2027-01-07T04:00:16Z").rows()
      == ["0.0000 First St A 45.0 m", "0.0000 Second St A 65.0 m", "A 1 0 0"]
    expect refusal("{storm} --from 2027-01-07T04:00:20Z --until 2027-01-07T04:00:10Z")
      == (2, "plowmap: --from is later than --until (see --help)")
  })
}

test "an end of the window is read just as a fix's time is" with scenarios {
  (option, other) = each(("--from", "--until"), ("--until", "--from"))
  (time, is_good) = each(
    ("2027-01-07T04:00Z", true),
    ("2027-01-07 04:00:00 UTC", true),
    (" 2027-01-07t05:00:00.1234567+0100 ", true),
    ("2027-01-07T04:00:00", false),
    ("2027-01-07", false),
    ("2027-02-30T04:00:00Z", false),
    ("04:00", false),
    ("", false),
  )
  with_tool(() => {
    write_town([first_st], ["A,{time},45,-93,down"])
    expect run_command(storm).exit_code == if is_good { 0 } else { 1 }
    if is_good {
      expect output("{option} '{time}' {other} '{time}'").counts() == ["A 1 0 0"]
    } else {
      (exit_code, message) = refusal("{storm} {option} '{time}'")
      expect exit_code == 2 and message.starts_with("plowmap: {option}")
    }
  })
}

test "a bad row stops the run, though it's outside the window" with scenarios {
  with_tool(() => {
    write_two_streets([row(0, "45.0,-93.0002537", "half")])
    expect refusal("{storm} --from 2027-01-07T04:00:16Z")
      == (1, "plowmap: b: the blade must be down or up, 1 or 0, or true or false, on line 2")
  })
}
