// Runs the command on the files lanes, trucks, a and b, and reads what it put out.
import server/scenarios { read_file_bytes, run_command }

pub const inputs = "--lanes lanes --trucks trucks a b"
pub const storm: Text = "{inputs} --out map --width 60 --height 40"

// All that a command put out, if it succeeded.
pub data Output { stdout: Text, stderr: Text, map: List<u8> }

// Runs the usual command with these options added, and expects it to succeed.
pub fn output(options: Str = "") -> Output {
  result = run_command("{storm} {options}")
  expect result.exit_code == 0
  map = read_file_bytes("map") else panic("the map was saved")
  Output { stdout: result.stdout, stderr: result.stderr, map }
}

// A row for each listed lane, such as "0.4000 Birch St B 0.0 m".
pub fn Output.list(self) -> List<Text> { rows_of(@stdout.lines()) }

// A row for each truck, such as "A 4 1 0" for its fixes, dropped fixes and gaps. With centerlines,
// its hops, unmatched hops and doubtful hops follow.
pub fn Output.counts(self) -> List<Text> {
  lines = @stderr.lines()
  rows_of(lines[..lines.size - 1])
}

// The list, and then the counts.
pub fn Output.rows(self) -> List<Text> { @list() + @counts() }

// Leaves out the headings and the padding.
fn rows_of(lines: [Str]) -> List<Text> {
  lines[min(1, lines.size)..].map(each => each.words().list().join(" "))
}

pub data Listed { share: F64, truck: Text, distance: F64 }

// Reads the row of a lane that's listed with a truck.
pub fn Output.listed(self, lane: Str) -> Listed {
  for each in @list() {
    (share, some(rest)) = each.cut_text(" {lane} ") else continue
    [truck, distance, "m"] = rest.words().list() else panic("a truck is named")
    return Listed { share: number(share), truck, distance: number(distance) }
  }

  panic("the lane is listed")
}

fn number(cell: Str) -> F64 { cell.to_float() else panic("the cell is a number") }

// Runs a command that has to print no list, and returns its exit code and its message.
pub fn refusal(arguments: Str) -> (Int, Text) {
  result = run_command(arguments)
  expect result.stdout == ""
  (result.exit_code, result.stderr.lines().first() else "")
}
