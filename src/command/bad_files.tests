// A mistake in a file stops the run with a message.
import server/scenarios { read_file_bytes, run_command, write_file }
import ../main { with_tool }
import ./running { inputs, refusal, storm }
import ./streets { corner_lines, hundred_meters, write_corner }
import ./writing { feature, geojson, lane, line, outlined, row, write_fixes, write_town }

test "a bad file is named, with where and why" with scenarios {
  with_tool(() => {
    expect refusal("{storm} c") == (2, "plowmap: c: no such file or folder")
    write_fixes("c", [row(0, "0,0", "up", "C")])
    expect refusal("{storm} c") == (1, "plowmap: c: this truck isn't in the trucks file, on line 2")
    write_fixes("c", [row(0, "95,0", "up")])
    expect refusal("{storm} c") == (1, "plowmap: c: lat: must be from -90 to 90, on line 2")
    write_file("lanes", geojson([lane("Flat St", "0", "0")]))
    expect refusal(storm) == (1, "plowmap: lanes: lane Flat St: its outline has no area")
  })
}

test "an outline that crosses itself is refused, and no map is written" with scenarios {
  // Both sides run east, with a corner every 10 m, so the edges that join their ends cross.
  sides = [45.0001799665, 45.0002114607].map(start => List.filled_by(11, at => {
    "{(F64(at) * 0.00012682817 - 93).to_fixed(10)},{(start + F64(at) * 1.79967e-7).to_fixed(10)}"
  }))

  with_tool(() => {
    write_town(
      [
        hundred_meters("Main St", "45", "45.0000359933"),
        outlined("Twisted Rd", sides[0] + sides[1]),
      ],
      [row(0, "45.0000179967,-93"), row(10, "45.0000179967,-92.9987317183")],
    )
    expect refusal(storm) == (1, "plowmap: lanes: lane Twisted Rd: its outline crosses itself")
    expect read_file_bytes("map") is none
  })
}

test "a download that failed isn't taken for a truck that stayed in" with scenarios {
  with_tool(() => {
    write_file("a", each("503 Service Unavailable\n", ""))
    (exit_code, message) = refusal(storm)
    expect exit_code == 1 and message.starts_with("plowmap: a: ")
  })
}

test "bad centerlines stop the run, and the map never replaces them" with scenarios {
  command = "{storm} --centerlines lines"
  with_tool(() => {
    expect refusal(command) == (2, "plowmap: lines: no such file or folder")
    write_corner(corner_lines + [feature("", "Point", "[-93,45]")])
    expect refusal(command) == (1, "plowmap: lines: feature 3: its geometry isn't a LineString")
    write_corner([line("[-93,45],[-93,45]")])
    expect refusal(command) == (1, "plowmap: lines: feature 1: its line has no length")
    write_corner([])
    expect refusal(command) == (1, `plowmap: lines: "features": must have a line`)
    expect read_file_bytes("map") is none
    expect refusal("{inputs} --centerlines lines --out ./lines")
      == (2, "plowmap: --out is one of the inputs")
  })
}

test "a damaged file gives a report or a message, and never a crash" (position: u16, new_byte: u8?)
    with scenarios {
  (name, options, message) = each(
    ("lanes", "", "plowmap: lanes: "),
    ("trucks", "", "plowmap: "),  // If a truck is lost, the message is about its fixes.
    ("a", "", "plowmap: a: "),
    ("lines", "--centerlines lines", "plowmap: lines: "),
  )
  with_tool(() => {
    if name == "lines" { write_corner() }
    var damaged = read_file_bytes(name) else panic("it's one of the inputs")
    index = Int(position) % damaged.size
    if new_byte is some(byte) { damaged[index] = byte } else { damaged.truncate(index) }

    write_file(name, damaged)
    result = run_command("{storm} {options}")
    expect result.exit_code == 0 or (result.exit_code == 1 and result.stderr.starts_with(message))
  })
}
