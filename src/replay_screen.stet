// The replay: what the player knew, beside what was really happening at the same moment.
import extra/term_ui as ui
import extra/tui { Frame, Style }
import ./asteroid { Ground }
import ./chart
import ./control { Control }
import ./forecast { Forecast }
import ./replay { Replay }
import ./units { Seconds, clock }
import ./wording { Gauge, actual, command_badge, muted, predicted, reported }

const name_columns = 8
const reading_columns = 10

pub fn show(tape: Replay) {
  known = tape.known()
  ending(tape)
  sighting(tape)
  ui.row(height: :fill, () => {
    knowledge(known)
    reality(tape, known)
  })

  ui.panel("Timeline: ← → to step, Home and End to jump", padding: (1, 0), () => {
    ui.canvas(height: :fixed(3), (edit frame) => draw_timeline(edit frame, tape))
  })
}

fn ending(tape: Replay) {
  outcome = wording.activity(tape.at_end.last_report().probe, tape.at_end.site)
  ui.label(" At T+{clock(tape.left_at())} it {outcome}. You heard at T+{clock(tape.at_end.now)}.")
}

fn sighting(tape: Replay) {
  seen = tape.sighting() else return
  (seen_at, heard_at) = (clock(seen.seen_at), clock(seen.heard_at))
  ui.label(" It saw {seen.ground.name} ground at T+{seen_at}. You heard at T+{heard_at}.")
}

// The ground shares the rule under a chart, so that the chart doesn't lose a row to it.
fn ground_rule(seen: Ground?, style: Style) {
  ui.row(() => {
    ui.label(" {wording.camera(seen)} ", style: style)
    ui.column(width: :fill, () => ui.separator())
  })
}

fn knowledge(known: Control) {
  report = known.last_report()
  age = clock(known.now - report.time)
  estimate = Forecast.new(known, known.now).at(known.now)
  ui.panel("What you knew", width: :fill, () => {
    ui.canvas((edit frame) => chart.draw_known(edit frame, known))
    ground_rule(known.ground(), reported)
    ui.label(" {wording.activity(report.probe, known.site)}", style: reported)
    known_row("", "{age} ago", "now")
    for gauge in Gauge.all {
      known_row(
        gauge.title,
        gauge.reading(report.probe),
        gauge.range(estimate.weak, estimate.strong),
      )
    }
  })
}

fn known_row(name: Str, reading: Str, range: Str) {
  ui.row(() => {
    ui.label(" {name}", width: :fixed(name_columns))
    ui.label(reading, style: reported, width: :fixed(reading_columns))
    ui.label(range, style: predicted)
  })
}

fn reality(tape: Replay, known: Control) {
  real = tape.real_probe()
  ui.panel("What was really happening", width: :fill, () => {
    ui.canvas((edit frame) => chart.draw_real(edit frame, tape.track, known))
    ground_rule(real.ground, actual)
    ui.label(" {wording.activity(real, known.site)}", style: actual)
    real_row("", "now")
    for gauge in Gauge.all { real_row(gauge.title, gauge.reading(real)) }
  })
}

fn real_row(name: Str, reading: Str) {
  ui.row(() => {
    ui.label(" {name}", width: :fixed(name_columns))
    ui.label(reading, style: actual)
  })
}

// Each command is on the player's lane before the probe's, and the outcome is the other way round.
fn draw_timeline(edit frame: Frame, tape: Replay) {
  (known, length) = (tape.at_end, frame.columns - name_columns)
  if length <= 0 { return }

  frame.put(0, 0, "You".pad_end(name_columns) + "·".repeat(length), muted)
  frame.put(0, 1, "Probe".pad_end(name_columns) + "·".repeat(length), muted)
  for signal in wording.in_drawing_order(known.arriving_from(0)) {
    letter = "{wording.command_key(signal.command)}"
    sent_at = signal.arrives_at - known.site.delay
    frame.put(timeline_column(sent_at, known.now, length), 0, letter, command_badge)
    if signal.arrives_at <= known.now {
      frame.put(timeline_column(signal.arrives_at, known.now, length), 1, letter, command_badge)
    }
  }

  frame.put(timeline_column(known.now, known.now, length), 0, "◆", reported)
  frame.put(timeline_column(tape.left_at(), known.now, length), 1, "◆", actual)
  frame.put(timeline_column(tape.time, known.now, length), 2, "▲", Style {})
}

fn timeline_column(time: Seconds, end: Seconds, length: Int) -> Int {
  name_columns + time * (length - 1) / end
}
