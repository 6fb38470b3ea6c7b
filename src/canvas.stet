// A picture in memory, and its PPM file. Positions are in pixels from the top left corner, so a
// position's `north` grows downward here.
import shading { Rgb }
import ./convex { Convex }
import ./plane { Segment }

// The largest picture takes 1.2 GB, and as much again for its file.
pub type Side = Int where 1 <= it <= 20_000

// Red, green and blue in sRGB.
pub type Pixel = [u8; 3]

pub fn pixel_of(color: Rgb) -> Pixel {
  bytes = color.opaque().to_packed().le_bytes()
  [bytes[0], bytes[1], bytes[2]]
}

pub type Canvas { pub readonly width: Side, pub readonly height: Side, samples: List<u8> }
  claim @samples.size == 3 * @width * @height

pub fn Canvas.new(width: Side, height: Side, background: Pixel) -> Canvas {
  claim result.width == width and result.height == height

  Canvas { width, height, samples: List.filled_by(3 * width * height, at => background[at % 3]) }
}

pub fn Canvas.pixel(self, x: Int, y: Int) -> Pixel {
  require 0 <= x < @width, 0 <= y < @height

  at = 3 * (y * @width + x)
  [@samples[at], @samples[at + 1], @samples[at + 2]]
}

// Lays a color over one pixel, with an opacity from 0 to 1. It does nothing outside the picture.
pub fn Canvas.blend(edit self, x: Int, y: Int, color: Pixel, opacity: F64 = 1) {
  if not (0 <= x < @width and 0 <= y < @height) { return }

  for channel in 0..3 {
    edit sample = @samples[3 * (y * @width + x) + channel]
    mixed = F64(sample) + (F64(color[channel]) - F64(sample)) * opacity
    sample = u8(mixed.round().to_int_clamped(0, 255))
  }
}

// Paints the pixels whose centers are inside the shape.
pub fn Canvas.fill(edit self, shape: Convex, color: Pixel) {
  (top, bottom) = centers_between(shape.bounds.low.north, shape.bounds.high.north, @height)
  for y in top..bottom {
    level = F64(y) + 0.5
    var least = F64.infinity(), most = -F64.infinity()
    for index in 0..shape.corners.size {
      edge = shape.edge(index)
      along = (level - edge.from.north) / edge.offset().north
      if 0 <= along <= 1 {
        x = edge.from.east + edge.offset().east * along
        (least, most) = (min(least, x), max(most, x))
      }
    }

    (left, right) = centers_between(least, most, @width)
    for x in left..right { @blend(x, y, color) }
  }
}

// Draws a smooth line with round ends.
pub fn Canvas.stroke(edit self, line: Segment, thickness: F64, color: Pixel) {
  reach = thickness / 2 + 0.5
  (bounds, offset) = (line.bounds(), line.offset())
  (top, bottom) = centers_between(bounds.low.north - reach, bounds.high.north + reach, @height)
  for y in top..bottom {
    level = F64(y) + 0.5
    var least = bounds.low.east - reach, most = bounds.high.east + reach

    // A slanting line comes near only a few of the pixels in each row of its box.
    if offset.north.abs() > 1 {
      middle = line.from.east + offset.east * (level - line.from.north) / offset.north
      spread = reach * offset.length() / offset.north.abs()
      (least, most) = (max(least, middle - spread), min(most, middle + spread))
    }

    (left, right) = centers_between(least, most, @width)
    for x in left..right {
      opacity = reach - line.distance_to(plane.point(F64(x) + 0.5, level))
      if opacity > 0 { @blend(x, y, color, min(opacity, 1.0)) }
    }
  }
}

// The range of rows or columns, out of `count`, whose centers are from `low` up to `high`.
fn centers_between(low: F64, high: F64, count: Side) -> (Int, Int) {
  ((low - 0.5).ceil().to_int_clamped(0, count), (high - 0.5).ceil().to_int_clamped(0, count))
}

// Whether the bytes are a binary PPM file of this size.
pub spec fn is_ppm(file: [u8], width: Int, height: Int) -> Bool {
  header =
    "P6\n".bytes + signed_decimal(width) + " ".bytes + signed_decimal(height) + "\n255\n".bytes
  header.is_prefix_of(file) and file.size == header.size + 3 * width * height
}

pub fn Canvas.ppm(self) -> List<u8> {
  claim is_ppm(result, @width, @height)

  concat(["P6\n{@width} {@height}\n255\n", @samples])
}
