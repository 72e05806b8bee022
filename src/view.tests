import ./flights { Flight }
import ./panels { Cell, Panel }
import ./player { Player, at }
import ./site { Site }

test "the briefing announces the delay and the safety limits, and fits the screen" {
  var player = Player.new()
  screen = player.screen()
  expect screen.contains(
    each("Heron Flats", "2:00 each way", "over 30 cm/s under 20 m", "down to 2.0 kg")
  )
  expect not screen.contains("…")
}

test "the instructions explain the mark on the ground line" {
  var player = Player.new()
  expect Panel(player.frame(), "How to fly")
    .lines()
    .has("Where it may abort, that band turns red, with ! on the ground line below.")
}

test "the instructions explain the camera, the third limit, the half sample and the hop" {
  var player = Player.new()
  words = Panel(player.frame(), "How to fly").lines().join(" ")
  expect words.contains(
    each(
      "the camera sees under 20 m",
      "aborts over 15 cm/s under 5 m",
      "halves the sample",
      "a retreat is a hop: the next attempt starts in a hover at 10 m, over smooth ground.",
    )
  )
}

test "the panels show the last report, the prediction and the safety limits" {
  var player = Player.in_flight()
  screen = player.screen()
  expect screen.contains(
    each(
      "2:00 ago  250 m",
      "now  242 to 244 m",
      "2:00 ago  0 cm/s",
      "now  10 to 14 cm/s",
      "2:00 ago  45.0 kg",
      "over 30 cm/s under 20 m",
      "down to 2.0 kg of fuel",
      "over 15 cm/s under 5 m",
      "above rough ground",
    )
  )
  expect not screen.contains("…")
}

test "a command is in flight, then unconfirmed, and then seen in a report" {
  var player = Player.in_flight()
  player.press("h")
  player.wait(30)
  player.press("p")
  expect player.shows("proceed arrives in 2:00   hover arrives in 1:30")
  player.wait(90)
  expect player.shows("Commands in flight: 1")
  expect player.shows("proceed arrives in 0:30   hover not yet confirmed")
  player.wait(132)
  expect player.shows("2:12 old: falling")
  player.wait(3)
  expect player.shows("2:00 old: braking")
  expect not player.shows("hover not yet")
}

test "the clock runs at 30 times real time, and can be paused, hurried or slowed" {
  (keys, shown) = each(
    ("", "T+2:03  ×30"),
    (" ", "T+2:00  paused"),
    ("++", "T+2:10  ×100"),
    ("--", "T+2:01  ×10"),
  )
  var player = Player.in_flight()
  player.press(keys)
  player.session.advance(100ms)
  expect player.shows(shown)
}

// The two real probes differ from their first second, and the report of second 15 arrives at 2:15.
test "two different asteroids look the same until a signal could tell them apart" {
  var one = Player.in_flight(seed: 1), other = Player.in_flight(seed: 3)
  for key in ["h", "p", "", "r"] {
    one.press(key)
    other.press(key)
    one.wait(3)
    other.wait(3)
    expect one.screen() == other.screen()
  }
}

test "Enter doesn't skip a flight" {
  var player = Player.in_flight()
  before = player.screen()
  player.press("\r")
  expect player.screen() == before
}

test "a mission goes through every site to its summary" {
  var player = Player.new()
  for title in ["1 of 3: Heron Flats", "2 of 3: Kettle Crater", "3 of 3: The Chimney"] {
    expect player.shows(title)
    player.press("\r")
    player.wait_for_outcome()
    expect player.shows("aborted, too fast. The attempt is over.")
    player.press("\r")
    expect player.shows("What was really happening")
    player.press("\r")
  }

  expect player.shows("Mission complete")
  expect player.shows("brings home 0 g of a possible 600 g")
  expect player.shows("--seed 1")
}

test "the replay shows a probe that has aborted beside a player who still sees it falling" {
  var player = Player.in_flight()
  player.wait_for_outcome()
  player.press("\r\x1b[F\x1b[D")  // Enter, End and Left
  screen = player.screen()
  expect screen.lines().any(line => line.starts_with("│ falling") and line.contains("││ aborted"))
  expect screen.contains("paused") and not screen.contains("…")
}

test "the replay plays by itself, and Home starts it again" {
  var player = Player.in_flight()
  player.wait_for_outcome()
  player.press("\r")
  player.session.advance(100ms)
  expect player.shows("T+2:10")
  player.press("\x1b[H")
  expect player.shows("T+2:00")
}

type Columns = Int where 1 <= it <= 200
type Rows = Int where 1 <= it <= 60

test "any keys at any size leave a screen that can be drawn and quit" (
  seed: u64,
  columns: Columns,
  rows: Rows,
  steps: List<(u8, u8)>,
) {
  var player = Player.new(seed, (columns, rows))
  for (choice, pause) in steps {
    events = player.session.active_events().filter(event => event is not :key(:char('q'), _))
    if events.is_empty() { break }
    player.session.send_event(events[choice % events.size])
    _ = player.screen()
    player.wait(3 * Int(pause))
    _ = player.screen()
  }

  player.press("q")
  expect player.session.has_quit()
}

// After nearly two and a half hours of hovering, a retreat would leave under 2 kg.
test "a retreat that would end the mission isn't offered as saving the site" {
  var player = Player.in_flight()
  player.press("h")
  player.wait(8790)
  offer = player.screen()
  player.press("r")
  player.wait_for_outcome()
  expect player.shows("retreated. The attempt is over.")
  player.press("\r\r")
  expect player.shows("Out of fuel")
  expect not offer.contains("save the site")
  expect offer.contains("r retreat  end the mission  / end the mission")
}

test "a retreat saves the site only if it leaves enough to land there" {
  (minutes, offer, next_screen) = each(
    (142, "end the mission", ["Out of fuel", "Heron Flats needs more than 4.0 kg.", "3.5 kg left"]),
    (138, "save the site", ["Briefing", "Site 1 of 3: Heron Flats", "4.6 kg left"]),
  )
  var flight = Flight(:flats, 1)
  flight.send("h")
  flight.wait_until(at(minutes, 0))
  expect flight.player.choices()[2] == "r retreat {offer} / {offer}"
  flight.send("r")
  flight.wait_for_outcome()
  flight.player.press("\r\r")
  for words in next_screen { expect flight.player.shows(words) }
}

test "a retreat still shows after the player tries to take it back" {
  var player = Player.in_flight()
  player.press("rhhhh")
  expect player.shows("Earth r·") and player.shows("▀r▀")
  player.wait_for_outcome()
  player.press("\r")
  expect player.screen().lines().any(line => line.starts_with("│ You ") and line.contains("·r·"))
}

test "the panel, the status line, the replay and the log all round a touch's speed up" {
  var flight = Flight.after_orders([(at(8, 40), "h")])
  flight.wait_until(at(16, 0))
  expect flight.player.choices()[0] == "p proceed 75 g at 15 cm/s / 69 g at 16 cm/s"
  flight.send("p")
  flight.wait_for_outcome()
  for screen in ["The attempt is over", "Replay of Heron Flats", "Mission log"] {
    expect flight.player.shows(screen)
    expect flight.player.shows("touched at 15 cm/s, got 74 g")
    flight.player.press("\r")
  }
}

fn columns_with(panel: Panel, matches: fn(Cell) -> Bool) -> List<Int> {
  columns = List.filled_by(panel.rows[0].size, column => Int(column))
  columns.filter(column => panel.rows.any(row => matches(row[column])))
}

fn is_dots(cell: Cell) -> Bool { cell.glyph is '⠁'..='⣿' }

test "the ground line has a mark under just the band's red, live and in the replay" {
  var flight = Flight(:flats, 7)
  expect not flight.player.screen().has('!')
  flight.wait_until(at(7, 0))
  live = Panel(flight.player.frame(), "Descent")
  expect columns_with(live, cell => cell.glyph == '!') == columns_with(live, is_dots).last_items(4)

  flight.wait_for_outcome()
  flight.player.press("\r")
  flight.player.app.apply(:move_replay(at(5, 0)))
  for panel in [live, Panel(flight.player.frame(), "What you knew")] {
    red = columns_with(panel, cell => is_dots(cell) and cell.style == wording.alarming)
    expect not red.is_empty() and columns_with(panel, cell => cell.glyph == '!') == red
  }
}

test "a flight in a small terminal asks for a larger one, and goes on" {
  var player = Player.in_flight()
  for step, (size, headline) in [
    ((80, 23), "ENLARGE TO 80 BY 24"),
    ((79, 24), "ENLARGE TO 80 BY 24"),
    ((80, 24), "MINUTES OLD TELEMETRY"),
  ] {
    player.session.resize(size)
    player.press("h")
    player.session.advance(100ms)
    screen = player.screen()
    expect screen.starts_with(" {headline.pad_end(21)}  Heron Flats")
    expect screen.contains("Commands in flight: {step + 1} ")
    expect screen.contains("T+{clock(123 + 3 * step)} ")
      and screen.contains("hover arrives in 1:57")
  }
}

// Goes through every briefing, flight and replay, to the summary.
fn check_title_bars(size: (Int, Int), start: Str) {
  var player = Player.new(1, size)
  for _ in 0..10 {
    expect player.screen().lines()[0].starts_with(start)
    if player.app.scene().subject is :flying(_) { player.wait_for_outcome() }
    player.press("\r")
  }

  expect player.mission().next_site() is none
}

test "every screen asks for a larger terminal just when either side is too small" {
  (columns, rows) = (each(21, 40, 79, 80, 81, 200), each(1, 2, 10, 23, 24, 25, 60))
  is_enough = columns >= 80 and rows >= 24
  check_title_bars(
    (columns, rows),
    if is_enough { " MINUTES OLD TELEMETRY" } else { " ENLARGE TO 80 BY 24" },
  )
}

test "a narrow terminal shows as much of the notice as fits" {
  columns = each(2..=20)
  check_title_bars((columns, 24), " ENLARGE TO 80 BY 24".first_bytes(columns).trim_end())
}

fn Player.reversed_title_cells(edit self) -> Int {
  @frame().runs()[0].filter(run => run.style.reverse).sum(run => run.text.char_count())
}

test "the title bar is one reversed bar on the briefing, the flight, the replay and the summary" {
  (size, name) = each(
    ((80, 24), "MINUTES OLD TELEMETRY"),
    ((70, 24), "ENLARGE TO 80 BY 24"),
    ((120, 40), "MINUTES OLD TELEMETRY"),
  )
  var player = Player.new(7, size)
  to_the_end = "n".repeat(20)
  for (keys, words) in [
    ("", "Briefing"),
    ("\r", "Heron Flats, 2:00 each way T+2:00 ×30"),
    ("{to_the_end}\r", "Replay of Heron Flats T+2:00 ×100"),
    ("\r\r{to_the_end}\r\r\r{to_the_end}\r\r", "Homeward bound"),
  ] {
    player.press(keys)
    expect player.screen().lines()[0].words().list().join(" ") == "{name} {words}"
    expect player.reversed_title_cells() == size.0
  }
}

// Looks at every briefing and replay, at the summary, and at each flight as it goes on.
fn check_bar_is_unbroken(size: (Int, Int)) {
  var player = Player.new(7, size)
  for _ in Site.all {
    for (keys, seconds) in [
      ("", 0),
      ("\r", 0),
      ("h", 360),
      ("p", 0),
      ("", 2400),
      ("\r", 0),
      ("\r", 0),
    ] {
      player.press(keys)
      player.wait(seconds)
      expect player.reversed_title_cells() == size.0
    }
  }

  expect player.mission().next_site() is none
}

test "the title bar is unbroken on every screen, at any size" (columns: Columns, rows: Rows) {
  check_bar_is_unbroken((columns, rows))
}

test "the title bar is unbroken where it's cut short, or the panels have no room" {
  check_bar_is_unbroken((each(1, 2, 3, 21, 23, 26, 40, 80), each(1, 2, 3, 6, 24)))
}
