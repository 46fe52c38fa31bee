test "two pixels share a cell, and the higher layer wins" {
  var picture = Pixels.new(), frame = Frame.new((1, 1))
  picture.put(0, 0, :yellow, 2)
  picture.put(0, 0, :red, 0)
  picture.put(0, 1, :green, 0)
  picture.put(0, 1, :blue, 1)
  picture.draw(edit frame, joins_halves: false)
  cell = frame.runs()[0][0]
  expect cell.text == "▀" and cell.style == Style { color: :yellow, background: :blue }
}
