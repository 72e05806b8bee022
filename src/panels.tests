// Shared by the tests of the screens: reads a frame back, as a player would.
import extra/tui { Frame, Style }

pub data Cell { glyph: Char, style: Style }

// What's inside a panel's border.
pub data Panel { rows: List<List<Cell>> }

// Finds the panel whose title begins with these words.
pub fn Panel.new(frame: Frame, title: Str) -> Panel {
  cells = frame.runs().map(row => {
    row.flat_map(run => run.text.char_list().map(glyph => Cell { glyph, style: run.style }))
  })

  for top, line in frame.text().lines() {
    (before, some(_)) = line.cut_text("╭ {title}") else continue
    left = before.char_count()
    width = cells[top][left..].find_where(cell => cell.glyph == '╮') else break
    height = cells[top..].find_where(row => row[left].glyph == '╰') else break
    return Panel { rows: cells[top + 1..top + height].map(row => copy row[left + 1..left + width]) }
  }

  panic("there's no panel called {title} in {frame.text()}")
}

// Each line's words, with one space between them.
pub fn Panel.lines(self) -> List<Text> {
  @rows.map(row => row.map(cell => "{cell.glyph}").join("").words().list().join(" "))
}
