// Rows with the same truck, instant and place are one fix.
import server/scenarios
import ../fix { Blade }
import ../main { with_tool }
import ./running { output }
import ./streets { main_st, side_st, up_main_st }
import ./writing { lane, row, write_town }

const spike: Text = row(5, "45.0005,-92.99940")

test "a spike that's sent three times is still dropped, and counted once" with scenarios {
  var rows = up_main_st()
  rows[5] = spike
  with_tool(() => {
    write_town([main_st, side_st], rows + [spike, spike])
    expect output().stdout.lines()
      == ["share   lane     nearest truck  distance", "0.0000  Side St  A                45.7 m"]
    expect output().counts()[0] == "A 11 1 0"
  })
}

test "a fix may be spelled another way in another file, and is raised if one row is"
    with scenarios {
  var rows = up_main_st()
  rows[5] = spike
  with_tool(() => {
    write_town([main_st, side_st], rows, [
      "A,2027-01-06T22:00:05-06:00,45.000500,-92.9994,1",
      "A,2027-01-07T05:00:05+01:00,45.00050,-92.999400,true",
      row(7, "45.0007,-93.00000"),
      row(8, "45.0008,-93.00000", "up"),
    ])
    expect output().stdout.lines() == [
      "share   lane     nearest truck  distance",
      "0.0000  Side St  A                45.7 m",
      "0.7777  Main St  A                 0.0 m",
    ]

    expect output().counts()[0] == "A 11 1 0"
  })
}

test "good rows that are repeated have no more pull on the track" with scenarios {
  var rows = up_main_st()
  for at, east in [0, 2, -1, 3, 0, -2, 1, -3, 1, 2, 0] {
    rows[at] = rows[at].replace("-93.00000", (F64(east) / 1e5 - 93).to_fixed(5))
  }

  with_tool(() => {
    write_town([main_st], rows, [3, 3, 3, 3, 0, 1, 2, 3].map(at => rows[at]))
    expect output().stdout.lines()
      == ["share   lane     nearest truck  distance", "0.9403  Main St  A                 0.0 m"]
    expect output().counts()[0] == "A 11 0 0"
  })
}

// Few times and places, so that rows often share one or both.
pub type Second = Int where 0 <= it <= 5
pub type Choice = Int where 0 <= it <= 2
pub data Sighting { second: Second, lat: Choice, lon: Choice }
pub data SentRow { sighting: Sighting, blade: Blade, is_respelled: Bool = false }
pub type SentRows = List<SentRow> where it.size <= 12

// The places are by the equator and the 180th meridian, where a number has the most spellings.
fn SentRow.line(self) -> Text {
  Sighting { second, lat, lon } = @sighting
  cells: List<Str> = if @is_respelled {
    [
      "A,2027-01-06T22:00:0{second}.000-06:00",
      ["-3e-5", "-0.0", "+0.000030"][lat],
      ["179.99960", "1.799998e2", "-180"][lon],
      if @blade == :up { "0" } else { "TRUE" },
    ]
  } else {
    [
      "A,2027-01-07T04:00:0{second}Z",
      ["-0.00003", "0", "0.00003"][lat],
      ["179.9996", "179.9998", "180"][lon],
      @blade.name,
    ]
  }

  cells.join(",")
}

test "however its rows are repeated, spelled and filed, each fix counts once" (
  sent: SentRows,
  resent: List<u8>,
) with scenarios {
  once = Set.of(sent.map(each => each.sighting)).keys().map(sighting => {
    is_up = sent.any(each => each.sighting == sighting and each.blade == :up)
    SentRow { sighting, blade: if is_up { :up } else { :down } }
  })

  repeats = resent.filter_map(pick => {
    original = try sent.get(Int(pick) % max(sent.size, 1))
    SentRow { ..original, is_respelled: pick % 3 == 0 }
  })

  street = lane("Date St", "-0.00002", "0.00002", "179.9997", "179.9999")
  with_tool(() => {
    write_town([street], once.map(each => each.line()))
    expected = output()
    write_town([street], sent.map(each => each.line()), repeats.map(each => each.line()))
    expect output() == expected
    expect expected.counts()[0].starts_with("A {once.size} ")
  })
}
