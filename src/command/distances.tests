// The nearest truck, and how near it came.
import server/scenarios
import ../main { with_tool }
import ./running { output }
import ./writing { lane, outlined, row, write_town, write_trucks }

test "a tie goes to the truck that drove farthest in the lane, and then to the first name"
    with scenarios {
  features = [
    lane("Main St", "45", "45.0000359933", "-93", "-92.9988585464"),
    lane("Elm St", "45.0008998326", "45.0009358259", "-93", "-92.9988585464"),
  ]

  with_tool(() => {
    // D and C pass 10 m to each side of Elm St. B drives along Main St, and A crosses it.
    write_town(features, [
      row(0, "45.0008098494,-93", "down", "D"),
      row(10, "45.0008098494,-92.9988585464", "down", "D"),
      row(0, "45.0010258092,-93", "up", "C"),
      row(10, "45.0010258092,-92.9988585464", "up", "C"),
      row(0, "45.0000179967,-93.0001268282", "up", "B"),
      row(10, "45.0000179967,-92.9996195155", "up", "B"),
      row(0, "44.9998200335,-92.9993658591", "down", "A"),
      row(10, "45.0001799665,-92.9993658591", "down", "A"),
    ])
    write_trucks(["D,3", "C,3", "B,3", "A,3"])
    expect output().list() == ["0.0000 Elm St C 10.0 m", "0.0333 Main St B 0.0 m"]
  })
}

test "trucks that are parked in a slanting block have their own distances" with scenarios {
  features = [
    outlined("South St", [
      "-92.999977805,44.999972725", "-92.998879441,45.000422642", "-92.998901636,45.000449916",
      "-93.0,45.0",
    ]),
    outlined("North St", [
      "-93.000634141,45.000779278", "-92.999535777,45.001229194", "-92.999557972,45.001256469",
      "-93.000656336,45.000806553",
    ]),
    outlined("West Ave", [
      "-93.000038443,44.999984253", "-93.0,45.0", "-93.000634141,45.000779278",
      "-93.000672584,45.000763531",
    ]),
    outlined("East Ave", [
      "-92.998901636,45.000449916", "-92.998863193,45.000465663", "-92.999497334,45.001244941",
      "-92.999535777,45.001229194",
    ]),
  ]

  with_tool(() => {
    write_town(features, [
      row(0, "45.000190407,-92.999788823", "up"),
      row(1, "45.000194906,-92.999777839", "up"),
      row(2, "45.000202699,-92.999784181", "up"),
      row(3, "45.0001937,-92.999806148", "up"),
      row(4, "45.000178115,-92.999793465", "up"),
      row(5, "45.000191612,-92.999760514", "up"),
      row(6, "45.000190407,-92.999788823", "up"),
      row(0, "45.00041375,-92.999750897", "up", "B"),
      row(1, "45.000418249,-92.999739913", "up", "B"),
      row(2, "45.000426042,-92.999746254", "up", "B"),
      row(3, "45.000417044,-92.999768222", "up", "B"),
      row(4, "45.000401458,-92.999755539", "up", "B"),
      row(5, "45.000414955,-92.999722588", "up", "B"),
      row(6, "45.00041375,-92.999750897", "up", "B"),
    ])
    write_trucks(["A,3.5", "B,3.5"])
    expect output("--gps-error 0").rows() == [
      "0.0000 South St A 9.0 m",
      "0.0000 North St B 69.0 m",
      "0.0000 West Ave A 24.0 m",
      "0.0000 East Ave B 58.0 m",
      "A 7 0 0",
      "B 7 0 0",
    ]
  })
}
