// The lanes' order changes no share, nearest truck, distance or count.
import random
import server/scenarios
import ../main { with_tool }
import ./running { output }
import ./streets { main_st, side_st }
import ./writing { line, outlined, row, write_lines, write_town, write_trucks }

// Four streets round a slanting block.
const block: List<Text> = [
  outlined("Ash St", [
    "-92.9999821,44.9999907", "-92.9995325,45.0004263", "-92.9995683,45.0004449",
    "-93.0000179,45.0000093",
  ]),
  outlined("Birch St", [
    "-93.0000131,44.9999873", "-92.9999869,45.0000127", "-93.0006008,45.0003317",
    "-93.000627,45.0003063",
  ]),
  outlined("Cedar St", [
    "-93.000596,45.0003097", "-93.0001464,45.0007453", "-93.0001822,45.0007639",
    "-93.0006318,45.0003283",
  ]),
  outlined("Dale St", [
    "-92.9995635,45.0004229", "-92.9995373,45.0004483", "-93.0001512,45.0007673",
    "-93.0001774,45.0007419",
  ]),
]

// Both directions of a street are on one line, so a truck that turns back has spots that tie.
fn block_lines() -> List<Text> {
  corners = [
    "[-93,45]", "[-92.9995504,45.0004356]", "[-93.0001643,45.0007546]", "[-93.0006139,45.000319]",
  ]
  List.filled_by(8, at => line("{corners[at % 4]},{corners[(at + 1 + at / 4 * 2) % 4]}"))
}

test "the lanes' order doesn't settle a tie between spots" with scenarios {
  fixes = [
    row(0, "44.999996,-93.0000025"),
    row(10, "45.0004767,-93.0004636"),
    row(20, "45.0004416,-93.0004518"),
    row(30, "45.0000144,-92.9999682"),
    row(40, "45.0001775,-92.9997527"),
  ]

  with_tool(() => {
    write_lines(block_lines())
    write_town(block, fixes)
    expected = output("--centerlines lines").rows().sorted()
    write_town(block.reversed(), fixes)
    expect output("--centerlines lines").rows().sorted() == expected
    expect output("--centerlines lines --threshold 0").rows().size == 1
  })
}

test "the lanes' order doesn't settle a tie between two fixes at one time" with scenarios {
  rows: List<Text> = [row(0, "45.0005,-92.9999", "up"), row(0, "45.0005,-92.9996", "up")]
  with_tool(() => {
    write_town([main_st, side_st], rows)
    expected = output().rows().sorted()
    write_town([side_st, main_st], rows)
    expect output().rows().sorted() == expected
  })
}

test "the lanes' order changes no share, nearest truck, distance or count" (seed: u64)
    with scenarios {
  // The truck goes to and fro by the block, and a second one is a copy of it, to tie with.
  var rng = random.new(seed), rows = List<Text>()
  for minute in 10..30 {
    place = "{450_000_000 + rng.below(7_500)}e-7,{-930_006_000 + rng.below(10_000)}e-7"
    blade = if rng.below(4) == 0 { "up" } else { "down" }
    for truck in ["A", "B"] { rows.push(row(minute * 60, place, blade, truck)) }
  }

  var features = block + [main_st, side_st]
  option = each("", "--centerlines lines --snap 20")
  with_tool(() => {
    write_lines(block_lines())
    answers = List.filled_by(2, _ => {
      rng.shuffle(edit features)
      write_town(features, rows)
      write_trucks(["A,5", "B,5"])
      output(option).rows().sorted()
    })

    expect answers[0] == answers[1]
  })
}
