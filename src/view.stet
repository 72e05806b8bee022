// Which screen is shown, and what each key does. This is given a Scene and never the App, so it has
// no way to reach the real flight or to run the clock ahead.
import extra/term_ui as ui
import extra/tui { Style }
import ./app { Action, Scene, beats_per_second }
import ./control { Control }
import ./flight_screen
import ./mission { Mission }
import ./mission_screen
import ./probe { Command }
import ./replay { Replay }
import ./replay_screen
import ./units { Seconds, clock }
import ./wording

const game_name = "MINUTES OLD TELEMETRY"
const bar_style = Style { reverse: true }
const replay_step: Seconds = 15

// A smaller terminal loses readings.
const min_columns = 80
const min_rows = 24

// Draws the scene, and returns what the player or the timer asked for.
pub fn show(scene: Scene) -> List<Action> {
  var actions = List<Action>()
  ui.with_size((columns, rows) => {
    ui.label("")  // This keeps the top row for the title bar.
    match scene.subject {
      :between_attempts(game) => between_attempts(game, edit actions)
      :flying(known) => flying(known, edit actions)
      :replaying(tape) => replaying(tape, edit actions)
    }

    if ui.is_pressed(:char('q'), help: "quit") { ui.quit() }
    ui.key_help()
    title_bar(scene, columns)
    if columns < min_columns or rows < min_rows { size_notice(columns) }
  })

  actions
}

fn between_attempts(game: Mission, edit actions: List<Action>) {
  if game.next_site() is some(site) {
    mission_screen.briefing(game, site)
    if ui.is_pressed(:enter, help: "begin") { actions.push(:advance) }
  } else {
    mission_screen.summary(game)
  }
}

fn flying(known: Control, edit actions: List<Action>) {
  flight_screen.show(known)
  if known.outcome() is none {
    command_keys(edit actions)
    if ui.is_pressed(:char('n'), help: "next") { actions.push(:skip) }
    clock_keys(edit actions)
  } else if ui.is_pressed(:enter, help: "replay") {
    actions.push(:advance)
  }
}

fn replaying(tape: Replay, edit actions: List<Action>) {
  replay_screen.show(tape)
  if ui.is_pressed(:enter, help: "continue") { actions.push(:advance) }
  clock_keys(edit actions)
  if ui.is_pressed(:left) { actions.push(:step_replay(-replay_step)) }
  if ui.is_pressed(:right) { actions.push(:step_replay(replay_step)) }
  if ui.is_pressed(:home) { actions.push(:move_replay(-tape.time)) }
  if ui.is_pressed(:end) { actions.push(:move_replay(tape.at_end.now)) }
}

// It's drawn over everything else, since panels that have no room would spill into its row.
fn title_bar(scene: Scene, columns: Size) {
  (subject, detail) = titles(scene)
  ui.overlay(:top_left, width: :fixed(columns), () => {
    // The labels inherit the row's reverse video, and would cancel it if they asked for it too.
    ui.row(gap: 2, padding: (1, 0), style: bar_style, () => {
      ui.label(game_name, style: Style { bold: true }, width: :fixed(game_name.size))
      ui.label(subject, width: :fill)
      ui.label(detail)
    })
  })
}

fn titles(scene: Scene) -> (Text, Text) {
  match scene.subject {
    :between_attempts(game) =>
      (if game.next_site() is none { "Homeward bound" } else { "Briefing" }, "")
    :flying(known) =>
      ("{known.site.title}, {clock(known.site.delay)} each way", clock_text(scene, known.now))
    :replaying(tape) => ("Replay of {tape.at_end.site.title}", clock_text(scene, tape.time))
  }
}

// Covers the game's name. In the title bar's own row, it would lose its end to that row's ellipsis.
fn size_notice(columns: Size) {
  notice = " ENLARGE TO {min_columns} BY {min_rows}".pad_end(1 + game_name.size)
  style = Style { ..bar_style, bold: true }
  ui.overlay(:top_left, () => ui.label(notice.first_bytes(columns), style: style))
}

fn clock_text(scene: Scene, now: Seconds) -> Text {
  pace = if scene.is_paused {
    "paused"
  } else {
    "×{scene.pace.seconds_per_beat * beats_per_second}"
  }

  "T+{clock(now)}  {pace}"
}

fn command_keys(edit actions: List<Action>) {
  for command in Command.all {
    if ui.is_pressed(:char(wording.command_key(command)), help: command.name) {
      actions.push(:send(command))
    }
  }
}

fn clock_keys(edit actions: List<Action>) {
  if ui.every("beat", 1s / beats_per_second) { actions.push(:beat) }
  if ui.is_pressed(:char(' '), help: "pause") { actions.push(:toggle_pause) }
  if ui.is_pressed(:char('+'), help: "faster") or ui.is_pressed(:char('=')) {
    actions.push(:change_pace(1))
  }

  if ui.is_pressed(:char('-'), help: "slower") { actions.push(:change_pace(-1)) }
}
