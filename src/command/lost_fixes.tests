// A fix at 0, 0 has no position.
import server/scenarios
import ../fix { Blade }
import ../main { with_tool }
import ./repeats { Second, SentRows, Sighting }
import ./running { output }
import ./streets { main_st, side_st, up_main_st }
import ./writing { lane, row, write_fixes, write_town }

test "fixes at 0, 0 are dropped, though they outnumber the real ones" with scenarios {
  indoors = List.filled_by(15, at => row(at - 20, "0,0", "up"))
  with_tool(() => {
    write_town([main_st, side_st], indoors + up_main_st())
    expect output().stdout.lines()
      == ["share   lane     nearest truck  distance", "0.0000  Side St  A                45.7 m"]
    expect output().counts()[0] == "A 26 15 0"
  })
}

test "a fix at 0, 0 breaks a pass only if its blade is up" with scenarios {
  indoors = List.filled_by(12, at => row(at - 12, "0.000000,-0.000000"))
  var rows = up_main_st()
  rows[3] = row(3, "0.000000,-0.000000")
  rows[7] = row(7, "0.000000,-0.000000", "up")
  with_tool(() => {
    write_town([main_st], indoors + rows)
    expect output().stdout.lines()
      == ["share   lane     nearest truck  distance", "0.7777  Main St  A                 0.0 m"]
    expect output().counts()[0] == "A 23 14 0"
  })
}

test "a truck that was only ever at 0, 0 is never the nearest" with scenarios {
  with_tool(() => {
    write_town([main_st], List.filled_by(3, at => row(at, "0,0")))
    expect output().stdout.lines()
      == ["share   lane     nearest truck  distance", "0.0000  Main St  -                     -"]
    expect output().counts()[0] == "A 3 3 0"
  })
}

test "a fix with just one zero is ordinary, however near it is to 0, 0" with scenarios {
  with_tool(() => {
    write_fixes("a", [row(0, "0.0001,0"), row(1, "1e-300,0"), row(2, "0,0.0001")])
    expect output().counts()[0] == "A 3 0 0"
  })
}

test "fixes at 0, 0 don't bridge a silence, and a repeat of one counts once" with scenarios {
  with_tool(() => {
    write_fixes("a", [row(0, "0,0.001"), row(90, "0,0"), row(90, "0,-0"), row(180, "0,0.002")])
    expect output().counts()[0] == "A 3 1 1"
  })
}

type Blanks = List<(Second, Blade)> where it.size <= 12

test "a fix with no position does just what a jump does, even within reach of the truck" (
  sent: SentRows,
  blanks: Blanks,
) with scenarios {
  drive = [row(0, "0,0.0001"), row(9, "0,0.0005")] + sent.map(each => {
    Sighting { second, lat, lon } = each.sighting
    row(second + 1, "0.0000{lat},0.000{lon + 1}", each.blade.name)
  })

  // Each of these is out of reach of all other fixes, so it loses to the drive's first and last.
  jumps = blanks.map(((second, blade)) => row(second, "{second + 1},0", blade.name))
  zeros = each("0,0", "-0.0,0e0")
  lost = blanks.map(((second, blade)) => row(second, zeros, blade.name))
  street = lane("Null St", "0", "0.00004")
  with_tool(() => {
    write_town([street], drive, jumps)
    expected = output()
    write_town([street], drive, lost)
    expect output() == expected
  })
}
