// Streets that the tests of several rules share.
import ./writing { lane, line, row, write_lines, write_town }

// Two streets that run 100 m north, at 45°.
pub const main_st: Text = lane("Main St", "45.00005", "45.00095", "-93.00002", "-92.99998")
pub const side_st: Text = lane("Side St", "45.00005", "45.00095", "-92.99942", "-92.99938")

// A row for each second from 04:00:00 to 04:00:10, as A plows all of Main St.
pub fn up_main_st() -> List<Text> {
  List.filled_by(11, at => row(at, "45.{at.zero_pad(4)},-93.00000"))
}

// A lane that's 3 m wide, along the 45th parallel.
pub fn on_45th(name: Str, west: Str, east: Str) -> Text {
  lane(name, "44.9999865", "45.0000135", west, east)
}

// A lane near the 45th parallel that runs 100 m east from 93° west.
pub fn hundred_meters(name: Str, south: Str, north: Str) -> Text {
  lane(name, south, north, "-93", "-92.9987317183")
}

pub const corner_lines: List<Text> = [
  line("[-93.0006341,45],[-92.9987317,45],[-92.9974634,45]"),
  line("[-92.9987317,45],[-92.9987317,45.0013497]"),
]

pub fn write_corner(lines: [Text] = corner_lines) {
  features = [
    on_45th("Main St 1", "-92.9999366", "-92.9987951"),
    on_45th("Main St 2", "-92.9986683", "-92.9975269"),
    lane("Oak Ave", "45.000045", "45.0008548", "-92.9987507", "-92.9987127"),
  ]

  fixes = [row(0, "45.0000270,-93.0001268"), row(30, "45.0009898,-92.9987698")]
  write_town(features, fixes)
  write_lines(lines)
}
