// Plots height against time in braille dots, of which a cell has two across and four down. The
// scale is on the left, and the last two rows are the ground and the labels.
import extra/tui { Frame, Style }
import ./units { Micrometers, Seconds, meter }
import ./wording { muted }

const scale_columns = 6
const blank_braille = 0x2800
const braille_bits: [[u8; 2]; 4] = [[0x01, 0x08], [0x02, 0x10], [0x04, 0x20], [0x40, 0x80]]

pub data Window { from: Seconds, to: Seconds, top: Micrometers } where from < to and top > 0

type Cell { dots: u8 = 0, style: Style = Style {} }

// `columns` and `rows` measure the part that has dots.
pub type Plot { window: Window, columns: Size, rows: Size, cells: List<Cell> }

// Returns none if the frame has no room for any dots.
pub fn Plot.new(frame: Frame, window: Window) -> Plot? {
  (columns, rows) = (frame.columns - scale_columns, frame.rows - 2)
  if columns <= 0 or rows <= 0 { return none }
  Plot { window, columns, rows, cells: List.filled(columns * rows, Cell {}) }
}

// Returns none for a time outside the window.
fn Plot.dot_column(self, time: Seconds) -> Int? {
  if time < @window.from or time >= @window.to { return none }
  (time - @window.from) * @columns * 2 / (@window.to - @window.from)
}

// Marks the heights from `low` to `high` for the second at `time`, as far as they're in the window.
pub fn Plot.mark(edit self, time: Seconds, low: Micrometers, high: Micrometers, style: Style) {
  left = @dot_column(time) else return
  right = max((@dot_column(time + 1) else @columns * 2) - 1, left)
  bottom = @rows * 4 - 1
  for y in max(bottom - high * bottom / @window.top, 0)..=bottom - low * bottom / @window.top {
    for x in left..=right {
      edit cell = @cells[y / 4 * @columns + x / 2]
      cell.dots |= braille_bits[y % 4][x % 2]
      cell.style = style
    }
  }
}

pub fn Plot.draw_axes(self, edit frame: Frame) {
  frame.put(0, 0, "{@window.top / meter} m".pad_start(scale_columns - 1), muted)
  frame.put(0, @rows, "0 m ".pad_start(scale_columns) + "▀".repeat(@columns), muted)
}

// Draws an upright line at this time, with a label below the ground.
pub fn Plot.draw_line(self, edit frame: Frame, time: Seconds, label: Str, style: Style) {
  column = scale_columns + (@dot_column(time) else return) / 2
  for row in 0..@rows {
    frame.put(column, row, "┊", Style { color: style.color, dim: true })
  }

  frame.put(column - label.size / 2, @rows + 1, label, style)
}

pub fn Plot.draw_on_ground(self, edit frame: Frame, time: Seconds, letter: Char, style: Style) {
  frame.put(scale_columns + (@dot_column(time) else return) / 2, @rows, "{letter}", style)
}

// Draws the letter on the ground, under each column that has dots in this style.
pub fn Plot.draw_under(self, edit frame: Frame, style: Style, letter: Char) {
  for index, cell in @cells {
    if cell.dots != 0 and cell.style == style {
      frame.put(scale_columns + index % @columns, @rows, "{letter}", style)
    }
  }
}

pub fn Plot.draw_dots(self, edit frame: Frame) {
  for index, cell in @cells {
    if cell.dots == 0 { continue }
    glyph = Char.of(blank_braille + u32(cell.dots)) else panic("all 256 patterns are characters")
    frame.put(scale_columns + index % @columns, index / @columns, "{glyph}", cell.style)
  }
}
