// Plays a short attempt and a long one in the built program, PROGRAM, on a terminal of its own.
import exec
import net
import settings
import tasks
import extra/tui

// Plays the program's output on `screen`, which is a terminal emulator, until that shows `text`.
fn wait_for(terminal: net.Conn, edit screen: tui.Pane, text: Str) {
  // A flight never stops drawing, so a limit on each read isn't enough.
  start = Clock.monotonic()
  while not screen.frame(0).text().contains(text) {
    if Clock.monotonic() - start > 60s { panic("it never showed {text}") }
    output = tasks.limit_waits(10s, () => terminal.next()) catch _ { none }
    _ = screen.push(output else panic("it didn't show {text}, but {screen.frame(0).text()}"))
  }
}

fn main() {
  program = settings.program("PROGRAM") else panic("PROGRAM isn't set")
  options = exec.Start {
    input: :terminal,
    output: :terminal,
    rows: 24,
    columns: 80,
    input_permit: exec.any_input(),
  }

  // To pass arguments, write "{program} ARG" in place of `program`.
  :started(child) = exec.start(program, options) else panic("it didn't start")
  terminal = Exec.stream(child, :input) else panic("it has no terminal")
  var screen = tui.Pane.new(80, 24, 0)
  wait_for(terminal, edit screen, "Heron Flats")
  terminal.add("\r".bytes)
  wait_for(terminal, edit screen, "Commands in flight: 0")
  terminal.add(" r".bytes)
  wait_for(terminal, edit screen, "retreat arrives in 2:00")
  terminal.add(" +".bytes)
  wait_for(terminal, edit screen, "retreated. The attempt is over.")
  terminal.add("\r".bytes)
  wait_for(terminal, edit screen, "What was really happening")
  terminal.add("\r".bytes)
  wait_for(terminal, edit screen, "Mission log")

  // One burst of keys skips through a hover that lasts for hours, until the tank is empty.
  terminal.add("\rh{"n".repeat(200)}".bytes)
  wait_for(terminal, edit screen, "aborted, low on fuel. The attempt is over.")
  terminal.add("q".bytes)

  // Read to the end, since it can't end while the terminal's buffer is full.
  while tasks.limit_waits(10s, () => terminal.next()) is some(output) { _ = screen.push(output) }
  if not exec.wait_for_end(child) is :exited(0) { panic("it didn't end cleanly") }
  if not screen.frame(0).text().starts_with("To fly this asteroid again") {
    panic("it left no seed on the ordinary screen")
  }
}
