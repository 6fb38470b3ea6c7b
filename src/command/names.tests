// What the list calls each lane.
import server/scenarios
import ../main { with_tool }
import ./running { output }
import ./writing { feature, named, ring, row, write_town }

test "a lane is listed by its name or its id, with its position if that's needed" with scenarios {
  features = [
    (named("Oak St"), "45", "45.0000359933"),
    (named("oak st "), "45.0001799665", "45.0002159598"),
    (`"id":7,"properties":{},`, "45.0003599331", "45.0003959264"),
    (`"properties":{},`, "45.0005398996", "45.0005758929"),
    (named("Elm St"), "45.0007198661", "45.0007558594"),
  ].map(((members, south, north)) => {
    feature(members, "Polygon", "[{ring(south, north, "-93", "-92.9987317183")}]")
  })

  with_tool(() => {
    write_town(features, [row(0, "44.9999100167,-93"), row(10, "44.9999100167,-92.9987317183")])
    expect output().stdout.lines() == [
      "share   lane       nearest truck  distance",
      "0.0000  Oak St #1  A                10.0 m",
      "0.0000  oak st #2  A                30.0 m",
      "0.0000  7          A                50.0 m",
      "0.0000  #4         A                70.0 m",
      "0.0000  Elm St     A                90.0 m",
    ]
  })
}
