// The key along the bottom of the map: the color ramp from 0 to 1, with a mark at the threshold.
import shading
import ./canvas { Canvas, pixel_of }
import ./coverage { Share }
import ./palette

const bar_width = 200
const bar_height = 10

// The rows that the key takes. A small picture has none, and is all map.
pub fn height_in(map: Canvas) -> Int {
  if map.width >= 240 and map.height >= 200 { 44 } else { 0 }
}

pub fn paint(edit map: Canvas, threshold: Share) {
  if height_in(map) == 0 { return }

  (left, top) = ((map.width - bar_width) / 2, map.height - height_in(map) + 6)
  for column in 0..=bar_width {
    color = palette.color_of(F64(column) / F64(bar_width))
    paint_box(edit map, left + column, top, 1, bar_height, color)
  }

  mark = left + (threshold * bar_width).to_int(:half_even)
  paint_box(edit map, mark - 1, top - 4, 3, bar_height + 6, shading.white)

  for step, label in ["0", "0.5", "1"] {
    paint_label(edit map, label, left + step * bar_width / 2, top + bar_height + 6)
  }
}

// Each glyph is three dots by five, and each dot is two pixels square.
table glyph(character: u8) -> Str {
  '0'  => "### #.# #.# #.# ###"
  '1'  => ".#. ##. .#. .#. ###"
  '5'  => "### #.. ### ..# ###"
  '.'  => "... ... ... ... .#."
  else => panic("the labels have no other characters")
}

fn paint_label(edit map: Canvas, label: Str, center: Int, top: Int) {
  for index, character in label.bytes {
    left = center - 4 * label.size + 8 * index + 1
    for at, dot in glyph(character).bytes {
      if dot == '#' {
        paint_box(edit map, left + 2 * (at % 4), top + 2 * (at / 4), 2, 2, palette.label)
      }
    }
  }
}

fn paint_box(edit map: Canvas, left: Int, top: Int, width: Int, height: Int, color: shading.Rgb) {
  pixel = pixel_of(color)
  for y in top..top + height {
    for x in left..left + width { map.blend(x, y, pixel) }
  }
}
