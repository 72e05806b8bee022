import ./flights { Flight }
import ./panels { Cell, Panel }
import ./player { at }
import ./probe { Command, Probe }
import ./site { Site }
import ./units { kilogram }

fn drawn(known: Control) -> Frame {
  var frame = Frame.new((49, 10))
  draw_known(edit frame, known)
  frame
}

fn has_red(frame: Frame) -> Bool {
  frame.runs().any(row => row.any(run => run.style == alarming))
}

test "the band is red where the probe may abort, until a hover is on its way" {
  var known =
    Control.new(:flats, Probe { ..Probe.released(:flats, 9 * kilogram), height: 80 * meter })
  expect has_red(drawn(known)) and drawn(known).text().starts_with("100 m")
  known.send(:hover)
  expect not has_red(drawn(known)) and drawn(known).text().contains("▀h▀")
}

test "reports are joined by a line" {
  start = Probe.released(:flats, 9 * kilogram)
  var known = Control.new(:flats, start)
  for _ in 0..120 { known.tick() }
  known.receive(Report { time: 120, probe: start })
  expect drawn(known).text().starts_with("250 m ⠉⠉⠉⠉⠉⠉⠉⠉")
}

test "a drop from 15 m to smooth ground is never red, though the probe may have touched" {
  place = each(Site.all)
  known = Control.new(place, Probe {
    ..Probe.released(place, 9 * kilogram),
    height: 15 * meter,
    ground: :smooth,
  })

  expect not has_red(drawn(known))
}

// Falling and braking burn the same under any pull, so every pull runs low in the same second.
test "the band ends in red where the fuel is sure to run low" {
  (fuel, command) = each((2_100_000, Command.proceed), (2_500_000, Command.hover))
  var known = Control.new(:flats, Probe.released(:flats, fuel))
  known.send(command)
  expect Forecast.new(known, 300).at(300).weak.outcome() == :low_fuel
  expect has_red(drawn(known))
}

test "a command's letter keeps its cell among the marks" {
  var known =
    Control.new(:flats, Probe { ..Probe.released(:flats, 9 * kilogram), height: 80 * meter })
  while known.now < 230 { known.tick() }
  known.send(:proceed)
  expect drawn(known).text().contains("!p!")
}

test "it zooms in only once the report is a tenth below the new top" {
  (height, scale) = each(
    (8_999_999, " 10 m"),
    (9_000_000, " 25 m"),
    (89_999_999, "100 m"),
    (90_000_000, "150 m"),
    (359_999_999, "400 m"),
    (360_000_000, "600 m"),
  )
  known = Control.new(:chimney, Probe { ..Probe.released(:chimney, 9 * kilogram), height })
  expect drawn(known).text().starts_with(scale)
}

fn columns_with(panel: Panel, matches: fn(Cell) -> Bool) -> List<Int> {
  columns = List.filled_by(panel.rows[0].size, column => Int(column))
  columns.filter(column => panel.rows.any(row => matches(row[column])))
}

fn is_dots(cell: Cell) -> Bool { cell.glyph is '⠁'..='⣿' }

test "the ground line has a mark under just the band's red, live and in the replay" {
  var flight = Flight(:flats, 7)
  expect not flight.player.screen().has('!')
  flight.wait_until(at(7, 0))
  live = Panel(flight.player.frame(), "Descent")
  expect columns_with(live, cell => cell.glyph == '!') == columns_with(live, is_dots).last_items(4)

  flight.wait_for_outcome()
  flight.player.press("\r")
  flight.player.app.apply(:move_replay(at(5, 0)))
  for panel in [live, Panel(flight.player.frame(), "What you knew")] {
    red = columns_with(panel, cell => is_dots(cell) and cell.style == wording.alarming)
    expect not red.is_empty() and columns_with(panel, cell => cell.glyph == '!') == red
  }
}
