// What the map shows, and how it's saved.
import server/scenarios { read_file, read_file_bytes, run_command, write_file }
import ../main { with_tool }
import ./running { inputs, output, refusal, storm }
import ./writing { row, write_fixes }

test "the map has the size that was asked for, whatever the tracks" with scenarios {
  rows: List<Text> = each([], [row(0, "-90,180"), row(9, "-90,179.9999")])
  with_tool(() => {
    write_fixes("a", rows)
    map = output().map
    expect map.starts_with("P6\n60 40\n255\n") and map.size == 13 + 3 * 60 * 40
  })
}

fn pixel_at(x: Int, y: Int) -> List<u8> {
  map = read_file_bytes("map") else panic("the map was saved")
  copy map["P6\n300 300\n255\n".size + 3 * (y * 300 + x)..].first_items(3)
}

test "the map shows each lane's own share, above a key that marks the threshold" with scenarios {
  with_tool(() => {
    expect run_command("{inputs} --out map --width 300 --height 300 --threshold 0.25").exit_code
      == 0
    expect pixel_at(150, 12) == [0xff, 0x2d, 0x46]   // Cedar St, which was missed.
    expect pixel_at(150, 243) == [0x2f, 0x6f, 0xc0]  // Ash St, which was cleared.
    expect pixel_at(100, 266) == [0xff, 0xff, 0xff]  // A quarter of the way along the key.
  })
}

test "the map never replaces an input" with scenarios {
  input = each("lanes", "trucks", "./b")
  with_tool(() => {
    before = read_file(input.trim_prefix("./"))
    expect refusal("{inputs} --out {input}") == (2, "plowmap: --out is one of the inputs")
    expect before is not none and read_file(input.trim_prefix("./")) == before
  })
}

test "a map that can't be saved is a failure" with scenarios {
  with_tool(() => {
    expect refusal("{inputs} --out none/map")
      == (3, "plowmap: the map wasn't saved: none/map: no such file or folder")
  })
}

test "whatever fails, the map is the old one or the new one" with scenarios {
  with_tool(() => {
    write_file("map", "yesterday's")
    scenarios.check_all_or_nothing(storm)
  })
}
