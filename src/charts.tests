// Shared by the tests of the screens: reads a chart's dots back, and checks them against the model.
import extra/tui { Style }
import ./flights { Model }
import ./panels { Cell, Panel }
import ./units { Micrometers, Seconds, meter }
import ./wording { actual, alarming, muted, predicted, reported }

// Counts across from the left, and up from the ground.
type Dot = (Int, Int)

// Unicode's order for the eight dots of a braille cell, counting across and down.
const braille_dots = [(0, 0), (0, 1), (0, 2), (1, 0), (1, 1), (1, 2), (0, 3), (1, 3)]

// It spans two delays before now and three after. `top` is read from its scale.
type Chart {
  from: Seconds,
  to: Seconds,
  top: Micrometers,
  sky: List<List<Cell>>,
  ground: List<Cell>,
  labels: List<Cell>,
}

fn Chart.new(panel: Panel, model: Model) -> Chart {
  lines = panel.lines()
  ground = lines.find_where(line => line.starts_with("0 m ")) else panic("it has no ground")
  top = lines[0].cut(' ').0.to_int() else panic("it has no scale")
  rows = panel.rows.map(row => copy row[6..])
  Chart {
    from: model.now() - 2 * model.site.delay,
    to: model.now() + 3 * model.site.delay,
    top: top * meter,
    sky: copy rows[..ground],
    ground: rows[ground],
    labels: rows[ground + 1],
  }
}

fn Chart.dots(self) -> Map<Dot, Style> {
  var dots = Map<Dot, Style>()
  for row, cells in @sky {
    for column, cell in cells {
      if cell.glyph is not '⠁'..='⣿' { continue }
      for bit, (across, down) in braille_dots {
        if (Int(cell.glyph) >> bit) % 2 == 0 { continue }
        dots[(2 * column + across, 4 * (@sky.size - row) - 1 - down)] = cell.style
      }
    }
  }

  dots
}

fn Chart.across(self, time: Seconds) -> Int { (time - @from) * 2 * @ground.size / (@to - @from) }

fn Chart.up(self, height: Micrometers) -> Int { height * (4 * @sky.size - 1) / @top }

// The dots for these heights at this second, of those that are on the chart.
fn Chart.span(self, time: Seconds, low: Micrometers, high: Micrometers) -> List<Dot> {
  if time < @from or time >= @to { return [] }
  var dots = List<Dot>()
  for up in @up(low)..min(@up(high) + 1, 4 * @sky.size) { dots.push((@across(time), up)) }
  dots
}

fn Chart.check_line(self, time: Seconds, label: Str) {
  column = @across(time) / 2
  expect @sky.all(row => row[column].glyph is '┊' | '⠁'..='⣿')
  expect @labels[column - label.size / 2..][..label.size].map(cell => cell.glyph)
    == label.char_list()
}

// Checks a chart of what mission control knows.
pub fn check_known(panel: Panel, model: Model) {
  chart = Chart(panel, model)
  (now, delay) = (model.now(), model.site.delay)
  chart.check_line(now - delay, "seen")
  chart.check_line(now, "now")
  chart.check_line(now + delay, "arrival")
  expect model.reported().has_left() or model.reported().height <= chart.top

  var ground = model.letters(chart.ground.size, '▀', order => {
    if order.time + delay >= chart.from { chart.across(order.time + delay) / 2 } else { none }
  })

  // No warning is given by color alone.
  for column in 0..ground.size {
    is_red = chart.sky.any(row => row[column].style == alarming)
    if is_red and ground[column] == '▀' { ground[column] = '!' }
  }

  expect chart.ground.map(cell => cell.glyph) == ground
  expect chart.dots().keys().sorted() == known_dots(chart, model).keys().sorted()

  var later = copy model
  while later.now() < chart.to { later.tick() }
  check_guesses_look_like_guesses(chart, model)
  check_real_probe_is_in_band(chart, model, later)
  check_warning(chart, model, later)
  check_abort_is_marked(chart, model, later)
}

// Straight lines between the reports, and then all that's between the two steady pulls.
fn known_dots(chart: Chart, model: Model) -> Set<Dot> {
  var dots = Set<Dot>()
  for start in 0..model.report_time() by 15 {
    (first, next) = (model.track[start].height, model.track[start + 15].height)
    for second in 0..=15 {
      height = first + (next - first) * second / 15
      dots.extend(chart.span(start + second, height, height))
    }
  }

  weak = model.weak_track(chart.to)
  strong = model.strong_track(chart.to)
  for time in model.report_time()..chart.to {
    if model.reported().has_left() or weak[time].mode is :leaving(:retreated | :hopped) { break }
    low = if strong[time].has_left() { 0 } else { strong[time].height }
    dots.extend(chart.span(time, low, weak[time].height))
    if weak[time].has_left() { break }
  }

  dots
}

fn check_guesses_look_like_guesses(chart: Chart, model: Model) {
  last_report = chart.across(model.report_time()) / 2
  for (across, _), style in chart.dots() {
    if across / 2 < last_report { expect style == reported }
    if across / 2 > last_report { expect style == predicted or style == alarming }
  }
}

// Whatever the rule, the real probe has to stay on the band if nothing more is sent.
fn check_real_probe_is_in_band(chart: Chart, model: Model, later: Model) {
  dots = chart.dots()
  for time in model.report_time()..chart.to {
    real = later.track[time]
    if real.has_left() { break }
    expect chart.span(time, real.height, real.height).all(dot => dots.has(dot))
  }
}

// The band is never blue once the real probe has aborted, and never red while it's sure to be
// there.
fn check_warning(chart: Chart, model: Model, later: Model) {
  strong = model.strong_track(chart.to)
  may_be_gone = chart.across(strong.count(state => not state.has_left())) / 2
  aborted_at =
    later.track.find_where(state => state.mode is :leaving(:too_fast | :too_rough | :low_fuel))
  for (across, _), style in chart.dots() {
    if style == alarming { expect across / 2 >= may_be_gone }
    if style == predicted and aborted_at is some(time) {
      expect across / 2 <= chart.across(time) / 2
    }
  }
}

// An abort that hasn't been heard of yet has red at its second. A cell has only one color, though,
// and the one that holds the last report is green.
fn check_abort_is_marked(chart: Chart, model: Model, later: Model) {
  time = later.track.find_where(state => state.has_aborted()) else return
  if time <= model.report_time() or time >= chart.to { return }

  (abort, report) = (chart.across(time), chart.across(model.report_time()))
  shares_cell = abort / 2 == report / 2 and chart.up(model.reported().height) < 4
  expect chart.dots().get((abort, 0)) == if shares_cell { reported } else { alarming }
}

// Checks the replay's chart of the real track, which has to line up with the one in `beside`.
pub fn check_real(panel: Panel, beside: Panel, then: Model, at_end: Model) {
  chart = Chart(panel, then)
  expect chart.top == Chart(beside, then).top
  chart.check_line(then.now(), "now")

  var expected = Set<Dot>()
  for time, real in at_end.track { expected.extend(chart.span(time, real.height, real.height)) }
  expect chart.dots().keys().sorted() == expected.keys().sorted()

  // What's still to come is dimmed.
  now = chart.across(then.now()) / 2
  for (across, _), style in chart.dots() {
    if across / 2 != now {
      expect style == if across / 2 < now { actual } else { muted }
    }
  }
}
