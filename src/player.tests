// Shared by the tests of the screens: a game on a screen with no terminal.
import extra/term_ui as ui
import extra/tui { Frame }
import ./app { App }
import ./asteroid { Ground }
import ./control { Control }
import ./game_loop
import ./mission { Mission }
import ./panels { Panel }
import ./units { Seconds }

// A time on the mission's clock, so that T+8:40 is `at(8, 40)`.
pub fn at(minutes: Int, seconds: Int) -> Seconds { 60 * minutes + seconds }

pub data Player { app: App, session: ui.Session }

pub fn Player.new(seed: u64 = 1, size: (Int, Int) = (80, 24), ground: Ground? = none) -> Player {
  var player = Player { app: App.new(seed, ground), session: ui.Session.new(size) }
  _ = player.screen()
  player
}

pub fn Player.in_flight(seed: u64 = 1) -> Player {
  var player = Player.new(seed)
  player.press("\r")
  player
}

pub fn Player.frame(edit self) -> Frame {
  @session.render((edit provider) => with ui.View = edit provider { game_loop.pass(edit @app) })
}

pub fn Player.screen(edit self) -> Text { @frame().text() }

pub fn Player.shows(edit self, words: Str) -> Bool { @screen().contains(words) }

pub fn Player.panel_shows(edit self, title: Str, words: Str) -> Bool {
  Panel(@frame(), title).lines().any(line => line.contains(words))
}

// The rows of "If you send now", which are proceed, hover and retreat.
pub fn Player.choices(edit self) -> List<Text> { Panel(@frame(), "If you send now").lines() }

pub fn Player.press(edit self, keys: Str) {
  @session.send_keys(keys)
  _ = @screen()
}

// Lets mission time pass at the normal pace, without drawing every frame.
pub fn Player.wait(edit self, seconds: Seconds) {
  for _ in 0..seconds / 3 { @app.apply(:beat) }
}

pub fn Player.wait_for_outcome(edit self) {
  require not @app.scene().is_paused

  while @known().outcome() is none { @app.apply(:beat) }
}

// Goes from one briefing to the next without sending anything.
pub fn Player.let_it_abort(edit self) {
  @press("\r")
  @wait_for_outcome()
  @press("\r\r")
}

// Goes from one briefing to the next by a retreat, without drawing anything.
pub fn Player.retreat_at_once(edit self) {
  @app.apply(:advance)
  @app.apply(:send(:retreat))
  @wait_for_outcome()
  for _ in 0..2 { @app.apply(:advance) }
}

pub fn Player.mission(self) -> Mission {
  :between_attempts(game) = @app.scene().subject else panic("it should be between attempts")
  game
}

pub fn Player.known(self) -> read Control {
  :flying(known) = @app.scene().subject else panic("it should be in a flight")
  known
}
