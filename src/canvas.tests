import ./plane { point }

const dark: Pixel = [0, 0, 0]
const light: Pixel = [200, 200, 200]

// A row of text for each row of pixels, with + for one that's partly covered.
fn Canvas.sketch(self) -> List<Text> {
  List.filled_by(@height, y => {
    var row = ""
    for x in 0..@width {
      row.push(if @pixel(x, y) == dark { '.' } else if @pixel(x, y) == light { '#' } else { '+' })
    }

    row
  })
}

test "the file has a header, and then the rows from the top" {
  var canvas = Canvas.new(1, 2, pixel_of(shading.srgb(0x102030)))
  canvas.blend(0, 1, [1, 2, 3])
  canvas.blend(each(-1, 1), 0, light)
  expect canvas.ppm() == "P6\n1 2\n255\n\u{10}\u{20}\u{30}\u{1}\u{2}\u{3}".bytes
}

test "a shape is filled as far as the picture's edge" {
  var canvas = Canvas.new(5, 3, dark)
  canvas.fill(
    Convex.of([point(1, -9), point(13.2, -9), point(1, 3.2)]) else panic("it has an area"),
    light,
  )
  expect canvas.sketch() == [".###.", ".##..", ".#..."]
}

test "a line is soft where it covers part of a pixel" {
  var canvas = Canvas.new(5, 4, dark)
  canvas.stroke(Segment { from: point(1.5, 0.5), to: point(3.5, 0.5) }, 1, light)
  canvas.stroke(Segment { from: point(-50, 3), to: point(50, 3) }, 1, light)
  expect canvas.sketch() == [".###.", ".....", "+++++", "+++++"]
}

test "a line reaches every pixel that's near it" (from: (i8, i8), to: (i8, i8)) {
  line = Segment { from: point(F64(from.0), F64(from.1)) / 9, to: point(F64(to.0), F64(to.1)) / 9 }
  var canvas = Canvas.new(12, 12, dark)
  canvas.stroke(line, 2, light)
  for y in 0..12 {
    for x in 0..12 {
      cover = (1.5 - line.distance_to(point(F64(x) + 0.5, F64(y) + 0.5))).clamp(0, 1)
      expect F64(canvas.pixel(x, y)[0]).is_near(200 * cover, 0.51)
    }
  }
}
