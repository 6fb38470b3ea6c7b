test "the bar runs from missed to cleared, with a mark at the threshold" {
  var map = Canvas.new(240, 200, [0, 0, 0])
  paint(edit map, 0.9)
  expect map.pixel(20, 166) == pixel_of(palette.color_of(0))
  expect map.pixel(220, 166) == pixel_of(palette.color_of(1))
  expect map.pixel(200, 166) == [255, 255, 255]
}

test "a small picture has no key" {
  (width, height) = each((239, 200), (240, 199))
  var map = Canvas.new(width, height, [0, 0, 0])
  paint(edit map, 0.9)
  expect map.ppm() == Canvas.new(width, height, [0, 0, 0]).ppm()
}
