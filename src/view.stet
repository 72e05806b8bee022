// Which screen is shown, and what each key does.
import extra/term_ui as ui
import extra/tui { Style }
import ./app { App, beats_per_second }
import ./control { Control }
import ./flight_screen
import ./mission_screen
import ./probe { Command }
import ./replay { Replay }
import ./replay_screen
import ./units { Seconds, clock }
import ./wording

const replay_step: Seconds = 15

pub fn show(edit app: App) {
  match app.stage {
    :between_attempts => between_attempts(edit app)
    :flying(flight) => flying(edit app, flight.control)
    :replaying(tape) => replaying(edit app, tape)
  }

  if ui.is_pressed(:char('q'), help: "quit") { ui.quit() }
  ui.key_help()
}

fn between_attempts(edit app: App) {
  if app.mission.next_site() is some(site) {
    title_bar("Briefing", "")
    mission_screen.briefing(app.mission, site)
    if ui.is_pressed(:enter, help: "begin") { app.advance() }
  } else {
    title_bar("Homeward bound", "")
    mission_screen.summary(app.mission)
  }
}

fn flying(edit app: App, known: Control) {
  title_bar("{known.site.title}, {clock(known.site.delay)} each way", clock_text(app, known.now))
  flight_screen.show(known)
  if known.outcome() is none {
    command_keys(edit app)
    clock_keys(edit app)
  } else if ui.is_pressed(:enter, help: "replay") {
    app.advance()
  }
}

fn replaying(edit app: App, tape: Replay) {
  title_bar("Replay of {tape.at_end.site.title}", clock_text(app, tape.time))
  replay_screen.show(tape)
  if ui.is_pressed(:enter, help: "continue") { app.advance() }
  clock_keys(edit app)
  if ui.is_pressed(:left) { app.step_replay(-replay_step) }
  if ui.is_pressed(:right) { app.step_replay(replay_step) }
  if ui.is_pressed(:home) { app.move_replay(-tape.time) }
  if ui.is_pressed(:end) { app.move_replay(tape.at_end.now) }
}

fn title_bar(subject: Str, detail: Str) {
  style = Style { reverse: true }
  ui.row(gap: 2, padding: (1, 0), style: style, () => {
    ui.label("MINUTES OLD TELEMETRY", style: Style { ..style, bold: true })
    ui.label(subject, style: style, width: :fill)
    ui.label(detail, style: style)
  })
}

fn clock_text(app: App, now: Seconds) -> Text {
  pace = if app.is_paused { "paused" } else { "×{app.pace.seconds_per_beat * beats_per_second}" }
  "T+{clock(now)}  {pace}"
}

fn command_keys(edit app: App) {
  for command in Command.all {
    if ui.is_pressed(:char(wording.command_key(command)), help: command.name) { app.send(command) }
  }
}

fn clock_keys(edit app: App) {
  if ui.every("beat", 1s / beats_per_second) { app.beat() }
  if ui.is_pressed(:char(' '), help: "pause") { app.toggle_pause() }
  if ui.is_pressed(:char('+'), help: "faster") or ui.is_pressed(:char('=')) { app.change_pace(1) }
  if ui.is_pressed(:char('-'), help: "slower") { app.change_pace(-1) }
}
