import ./samples { lane_of }

test "the worst lane is first, and one at the threshold isn't listed" {
  expect shortfalls([0.5, 0.9, 0, 0.8999, 1, 0.5], 0.9).map(entry => entry.lane) == [2, 0, 5, 3]
  expect shortfalls([0, 1], 0).is_empty()
}

test "the table lines up, and a name can't break it" {
  shape = lane_of([(0, 0), (1, 0), (0, 1)])
  lanes = [Lane { ..shape, name: "Rue de l'Église" }, Lane { ..shape, name: "Elm\nSt" }]
  approach = Approach { truck: "T-7", distance: 120.26, length_inside: 0 }
  expect table_of_lanes(shortfalls([0.25, 0], 1), [none, approach], lanes).lines() == [
    "share   lane             nearest truck  distance",
    "0.0000  Elm\u{fffd}St           -                     -",
    "0.2500  Rue de l'Église  T-7             120.3 m",
  ]

  expect table_of_lanes([], [], lanes) == ""
}
