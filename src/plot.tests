test "dots go where their time and height say, and the rest are clipped" {
  var frame = Frame.new((8, 4))
  var chart = Plot.new(frame, Window { from: 10, to: 14, top: 7 * meter }) else panic("it has room")
  chart.mark(9, 0, 7 * meter, muted)
  chart.mark(10, 7 * meter, 99 * meter, muted)
  chart.mark(11, 50 * meter, 99 * meter, muted)
  chart.mark(13, 0, 4 * meter, muted)
  chart.mark(14, 0, 7 * meter, muted)
  chart.draw_axes(edit frame)
  chart.draw_dots(edit frame)
  expect frame.text().lines()[..3] == ["  7 m ⠁⢀", "       ⢸", "  0 m ▀▀"]
}

test "a frame with no room has no plot" {
  expect Plot.new(Frame.new(each((6, 9), (9, 2), (0, 0))), Window { from: 0, to: 1, top: 1 })
    is none
}

test "a second that's wider than a dot leaves no gap" {
  var frame = Frame.new((8, 3))
  var chart = Plot.new(frame, Window { from: 0, to: 2, top: meter }) else panic("it has room")
  chart.mark(0, meter, meter, muted)
  chart.mark(1, 0, 0, muted)
  chart.draw_dots(edit frame)
  expect frame.text().lines()[0] == "      ⠉⣀"
}
