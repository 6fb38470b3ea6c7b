import ./samples { lane_of }

fn box(west: F64, south: F64, east: F64, north: F64) -> Lane {
  lane_of([(west, south), (east, south), (east, north), (west, north)])
}

// Reads one pixel of a file that's 100 pixels each way.
fn pixel_at(file: [u8], x: Int, y: Int) -> List<u8> {
  copy file["P6\n100 100\n255\n".size + 3 * (y * 100 + x)..].first_items(3)
}

const missed: List<u8> = [0xff, 0x2d, 0x46]
const half_cleared: List<u8> = [0xff, 0xd8, 0x4d]
const cleared: List<u8> = [0x2f, 0x6f, 0xc0]
const ground: List<u8> = [0x12, 0x16, 0x1f]

test "each lane has its share's color, with north up and east to the right" {
  file = ppm([box(0, 0, 10, 10), box(20, 0, 30, 10), box(0, 20, 10, 30)], [0, 0.5, 1], 1, 100, 100)
  expect pixel_at(file, 20, 80) == missed
  expect pixel_at(file, 80, 80) == half_cleared
  expect pixel_at(file, 20, 20) == cleared
  expect pixel_at(file, 80, 20) == ground
}

test "a long lane isn't stretched to fill the picture" {
  file = ppm([box(0, 0, 92, 10)], [1], 1, 100, 100)
  expect pixel_at(file, 50, 46) == cleared and pixel_at(file, 50, 43) == ground
  expect pixel_at(file, 5, 50) == cleared and pixel_at(file, 2, 50) == ground
}

test "a missed lane that's thinner than a pixel shows, even beside a cleared one" {
  file = ppm([box(0, 0, 9200, 3), box(0, 3, 9200, 6), box(0, 90, 1, 100)], [0, 1, 1], 1, 100, 100)
  expect pixel_at(file, 50, 50) == missed
}

test "the file has the size that was asked for" {
  (width, height) = (each(1, 2, 333), each(1, 7, 200))
  header = "P6\n{width} {height}\n255\n"
  file = ppm([box(0, 0, 100, 4)], [0.25], 1, width, height)
  expect file.starts_with(header) and file.size == header.size + 3 * width * height
}
