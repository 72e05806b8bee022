// The live panels. They're drawn from a Control alone, so they can't show the real probe.
import extra/term_ui as ui
import extra/tui { Frame, Run, Style }
import ./chart
import ./choices { Choice, Prospect }
import ./control { Control, Transmission }
import ./forecast { Forecast }
import ./probe { Command }
import ./units { clock }
import ./wording {
  Gauge, abort_mark, alarming, command_badge, commanded, muted, predicted, reported,
}

pub fn show(known: Control) {
  status_line(known)
  ui.row(height: :fill, () => {
    gauges(known)
    ui.panel("Descent: {wording.camera(known.ground())}", () => {
      ui.canvas((edit frame) => chart.draw_known(edit frame, known))
    })
  })

  uplink(known)
  ui.row(() => {
    if_you_send_now(known)
    safety_limits()
  })
}

fn status_line(known: Control) {
  report = known.last_report()
  news = "Last report, {clock(known.now - report.time)} old: {wording.activity(report.probe, known.site)}"
  if known.outcome() is some(outcome) {
    ui.label(" {news}. The attempt is over. ", style: Style {
      ..wording.outcome_style(outcome),
      reverse: true,
    })
  } else {
    ui.label(" {news}", style: reported)
  }
}

fn gauges(known: Control) {
  report = known.last_report()
  estimate = Forecast.new(known, known.now).at(known.now)
  ui.column(
    width: :fixed(30),
    () => for gauge in Gauge.all {
      ui.panel(gauge.title, height: :fill, () => {
        ui.label(
          "{clock(known.now - report.time)} ago  {gauge.reading(report.probe)}",
          style: reported,
        )
        ui.label("     now  {gauge.range(estimate.weak, estimate.strong)}", style: predicted)
      })
    },
  )
}

// The newest command is listed first, as it's the furthest left on the lane.
fn uplink(known: Control) {
  pending = known.unconfirmed()
  in_flight = pending.filter(signal => signal.arrives_at > known.now)
  ui.panel("Commands in flight: {in_flight.size}", padding: (1, 0), () => {
    ui.canvas(height: :fixed(1), (edit frame) => draw_lane(edit frame, known, in_flight))
    if pending.is_empty() {
      ui.label(
        "A command sent now arrives in {clock(known.site.delay)}, and can't be recalled.",
        style: muted,
      )
    } else {
      ui.styled_text(pending.reversed().map(signal => progress(signal, known)), wraps: false)
    }
  })
}

fn draw_lane(edit frame: Frame, known: Control, in_flight: [Transmission]) {
  (near, far) = ("Earth ", " Probe")
  length = frame.columns - near.size - far.size
  if length <= 0 { return }

  frame.put(0, 0, "{near}{"·".repeat(length)}{far}", muted)
  for signal in wording.in_drawing_order(in_flight) {
    traveled = known.site.delay - (signal.arrives_at - known.now)
    column = near.size + traveled * length / known.site.delay
    frame.put(column, 0, "{wording.command_key(signal.command)}", command_badge)
  }
}

fn progress(signal: Transmission, known: Control) -> Run {
  name = signal.command.name
  if signal.arrives_at > known.now {
    Run { text: "{name} arrives in {clock(signal.arrives_at - known.now)}   ", style: commanded }
  } else {
    Run { text: "{name} not yet confirmed   ", style: muted }
  }
}

fn if_you_send_now(known: Control) {
  rows = Command.all.map(command => Choice.new(known, command))
  ui.panel("If you send now (weakest pull / strongest)", width: :fill, padding: (1, 0), () => {
    for choice in rows {
      ui.row(() => {
        command_label(choice)
        prospect_label(choice.weak, known)
        ui.label("/ ", style: muted)
        prospect_label(choice.strong, known)
      })
    }

    // There's no row to spare at 80 by 24, so this goes over the panel's border.
    if rows.any(choice => choice.is_marked) {
      ui.overlay(:below, () => ui.label(" {abort_mark} may abort ", style: alarming))
    }
  })
}

fn command_label(choice: Choice) {
  ui.row(width: :fixed(11), () => {
    ui.label("{wording.command_key(choice.command)} {choice.command.name}", style: commanded)
    if choice.is_marked { ui.label("{abort_mark}", style: alarming) }
  })
}

fn prospect_label(prospect: Prospect, known: Control) {
  (text, style) = wording.prospect(prospect, known.site)
  ui.label(text, style: style, width: :fixed(17))
}

fn safety_limits() {
  lines = wording.safety_limits()
  last = lines.size - 1
  ui.panel("Safety limits: aborts if", width: :fixed(29), padding: (1, 0), () => {
    for line in lines[..last] { ui.label(line) }

    // The last line goes over the border too.
    ui.overlay(:below, () => ui.label("{lines[last]} "))
  })
}
