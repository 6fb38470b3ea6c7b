// How much of a lane counts as cleared.
import server/scenarios
import ../main { with_tool }
import ./running { output }
import ./writing { outlined, row, write_town, write_trucks }

test "a finely drawn lane that runs nearly due east has its own share" with scenarios {
  // It's 100 m by 3.5 m, and 0.1° off, with a corner every 2 m.
  (cos, sin) = (0.1.to_radians().cos(), 0.1.to_radians().sin())
  corners = List.filled_by(102, at => {
    (ahead, left) = if at <= 50 { (F64(2 * at), -1.75) } else { (F64(202 - 2 * at), 1.75) }
    (east, north) = (ahead * cos - left * sin, ahead * sin + left * cos)
    "{(east / 78_847 - 93).to_fixed(9)},{(north / 111_132 + 45).to_fixed(9)}"
  })

  rows = List.filled_by(16, at => {
    ahead = F64(8 * at - 10)
    place = "{(ahead * sin / 111_132 + 45).to_fixed(9)},{(ahead * cos / 78_847 - 93).to_fixed(9)}"
    row(at, place)
  })

  with_tool(() => {
    write_town([outlined("Long Rd", corners)], rows)
    write_trucks(["A,3"])
    expect output().rows() == ["0.8571 Long Rd A 0.0 m", "A 16 0 0"]
  })
}
