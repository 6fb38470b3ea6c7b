// How much of a lane counts as cleared.
import server/scenarios
import ../main { with_tool }
import ./running { output }
import ./streets { hundred_meters }
import ./writing { feature, lane, named, outlined, ring, row, write_town, write_trucks }

test "a hole isn't part of a lane, and parts that overlap count once" with scenarios {
  parts = [
    ring("45.0004499163", "45.0004859096", "-93", "-92.999239031"),
    ring("45.0004499163", "45.0004859096", "-92.9996195155", "-92.9988585464"),
  ]

  square = ring("45", "45.0000899833", "-93", "-92.9987317183")
  hole = ring("45.000026995", "45.0000629883", "-92.9994926873", "-92.999239031")
  features = [
    feature(named("Mill Rd"), "MultiPolygon", "[[{parts[0]}],[{parts[1]}]]"),
    feature(named("Plaza"), "Polygon", "[{square},{hole}]"),
  ]

  with_tool(() => {
    write_town(features, [
      row(0, "45.0000449916,-93.0001268282"),
      row(15, "45.0000449916,-92.9986048901"),
      row(0, "45.000467913,-93.0001268282", truck: "B"),
      row(10, "45.000467913,-92.999239031", truck: "B"),
    ])
    write_trucks(["A,3", "B,5"])
    expect output().list() == ["0.2608 Plaza A 0.0 m", "0.6666 Mill Rd B 0.0 m"]
  })
}

test "a share that equals the threshold isn't listed, and blades that overlap count once"
    with scenarios {
  features = [
    lane("Half St", "45", "45.00003", "-93", "-92.999"),
    hundred_meters("Wide Rd", "45.0004499163", "45.0005354004"),
  ]

  with_tool(() => {
    write_town(features, [
      row(0, "45.000015,-93.0005"),
      row(10, "45.000015,-92.9995"),
      row(0, "45.0004634138,-93.0001268282", truck: "B"),
      row(15, "45.0004634138,-92.9986048901", truck: "B"),
      row(0, "45.0004791609,-92.9986048901", truck: "C"),
      row(15, "45.0004791609,-93.0001268282", truck: "C"),
    ])
    write_trucks(["A,4", "B,3", "C,2.5"])
    expect output("--threshold 0.5").list() == ["0.4736 Wide Rd B 0.0 m"]
  })
}

test "a silence of just --max-gap is swept, and a longer one isn't part of the track"
    with scenarios {
  features = [
    lane("Main St", "45", "45.0000359933", "-93", "-92.9961951548"),
    lane("Alley", "45.0001799665", "45.0002159598", "-92.9982244056", "-92.9980975774"),
  ]

  with_tool(() => {
    write_town(features, [
      row(0, "45.0000179967,-93.0001268282"),
      row(30, "45.0000179967,-92.9987317183"),
      row(61, "45.0000179967,-92.9974634366"),
      row(71, "45.0000179967,-92.9960683267"),
    ])
    write_trucks(["A,5"])
    expect output("--max-gap 30s").rows()
      == ["0.0000 Alley A 43.9 m", "0.6666 Main St A 0.0 m", "A 4 0 1"]
  })
}

test "a finely drawn lane that runs nearly due east has its own share" with scenarios {
  // It's 100 m by 3.5 m, and 0.1° off, with a corner every 2 m.
  (cos, sin) = (0.1.to_radians().cos(), 0.1.to_radians().sin())
  corners = List.filled_by(102, at => {
    (ahead, left) = if at <= 50 { (F64(2 * at), -1.75) } else { (F64(202 - 2 * at), 1.75) }
    (east, north) = (ahead * cos - left * sin, ahead * sin + left * cos)
    "{(east / 78_847 - 93).to_fixed(9)},{(north / 111_132 + 45).to_fixed(9)}"
  })

  rows = List.filled_by(16, at => {
    ahead = F64(8 * at - 10)
    place = "{(ahead * sin / 111_132 + 45).to_fixed(9)},{(ahead * cos / 78_847 - 93).to_fixed(9)}"
    row(at, place)
  })

  with_tool(() => {
    write_town([outlined("Long Rd", corners)], rows)
    write_trucks(["A,3"])
    expect output().rows() == ["0.8571 Long Rd A 0.0 m", "A 16 0 0"]
  })
}
