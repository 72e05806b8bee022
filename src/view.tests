// The keys, the order of the screens, and the title bar.
import ./keyboard
import ./player { Player }
import ./site { Site }

test "the clock runs at 30 times real time, and can be paused, hurried or slowed" {
  (keys, shown) = each(
    ("", "T+2:03  ×30"),
    (" ", "T+2:00  paused"),
    ("++", "T+2:10  ×100"),
    ("--", "T+2:01  ×10"),
  )
  var player = Player.in_flight()
  player.press(keys)
  player.session.advance(100ms)
  expect player.shows(shown)
}

test "= hurries the clock as + does" {
  var player = Player.in_flight()
  for (keys, pace) in [("=", "×100"), ("--", "×10"), ("=", "×30")] {
    player.press(keys)
    expect player.screen().lines()[0].words().last() == pace
  }
}

fn Player.check_ignores(edit self, keys: [Str]) {
  before = @frame().runs()
  for key in keys {
    @press(key)
    expect @frame().runs() == before
  }
}

test "a flight's keys do nothing in a briefing, or to the flight that follows" {
  var player = Player.new(7), untouched = Player.in_flight(7)
  player.check_ignores(["p", "h", "r", " ", "+", "-"])
  player.press("\r")
  expect player.shows("Commands in flight: 0") and player.screen() == untouched.screen()
}

test "capitals and the replay's keys do nothing in a flight" {
  var player = Player.in_flight(7)
  player.press(" ")
  player.check_ignores(["P", "H", "R", "N"])
  player.check_ignores([keyboard.left, keyboard.right, keyboard.home, keyboard.end])
}

test "commands do nothing in a replay" {
  var player = Player.in_flight(7)
  player.wait_for_outcome()
  player.press("\r ")
  expect player.shows("Replay of Heron Flats") and player.shows("paused")
  player.check_ignores(["p", "h", "r"])
}

test "Enter does nothing in the summary" {
  var player = Player.new(7)
  for _ in Site.all { player.let_it_abort() }
  expect player.shows("Mission complete")
  player.check_ignores(["\r"])
}

test "Enter doesn't skip a flight" {
  var player = Player.in_flight()
  player.check_ignores(["\r"])
}

test "a mission goes through every site to its summary" {
  var player = Player.new()
  for title in ["1 of 3: Heron Flats", "2 of 3: Kettle Crater", "3 of 3: The Chimney"] {
    expect player.shows(title)
    player.press("\r")
    player.wait_for_outcome()
    expect player.shows("aborted, too fast. The attempt is over.")
    player.press("\r")
    expect player.shows("What was really happening")
    player.press("\r")
  }

  expect player.shows("Mission complete")
  expect player.shows("brings home 0 g of a possible 600 g")
  expect player.shows("--seed 1")
}

test "the replay plays by itself, and Home starts it again" {
  var player = Player.in_flight()
  player.wait_for_outcome()
  player.press("\r")
  player.session.advance(100ms)
  expect player.shows("T+2:10")
  player.press(keyboard.home)
  expect player.shows("T+2:00")
}

test "the arrows pause the replay and stop at its ends, and Home and End leave its pace alone" {
  var player = Player.in_flight(7)
  player.press("rnnn\r")
  for (key, shown) in [
    (keyboard.end, "T+6:15  ×100"),
    (keyboard.right, "T+6:15  paused"),
    (keyboard.home, "T+2:00  paused"),
    (keyboard.left, "T+2:00  paused"),
  ] {
    player.press(key)
    expect player.shows(shown)
  }
}

type Columns = Int where 1 <= it <= 200
type Rows = Int where 1 <= it <= 60

test "any keys at any size leave a screen that can be drawn and quit" (
  seed: u64,
  columns: Columns,
  rows: Rows,
  steps: List<(u8, u8)>,
) {
  var player = Player.new(seed, (columns, rows))
  for (choice, pause) in steps {
    events = player.session.active_events().filter(event => event is not :key(:char('q'), _))
    if events.is_empty() { break }
    player.session.send_event(events[choice % events.size])
    _ = player.screen()
    player.wait(3 * Int(pause))
    _ = player.screen()
  }

  player.press("q")
  expect player.session.has_quit()
}

test "a flight in a small terminal asks for a larger one, and goes on" {
  var player = Player.in_flight()
  for step, (size, headline) in [
    ((80, 23), "ENLARGE TO 80 BY 24"),
    ((79, 24), "ENLARGE TO 80 BY 24"),
    ((80, 24), "MINUTES OLD TELEMETRY"),
  ] {
    player.session.resize(size)
    player.press("h")
    player.session.advance(100ms)
    screen = player.screen()
    expect screen.starts_with(" {headline.pad_end(21)}  Heron Flats")
    expect screen.contains("Commands in flight: {step + 1} ")
    expect screen.contains("T+{clock(123 + 3 * step)} ")
      and screen.contains("hover arrives in 1:57")
  }
}

// `words` are what follows the game's name, which all fit from 70 columns up.
fn Player.check_title_bar(edit self, size: (Int, Int), words: Str) {
  (columns, rows) = size
  frame = @frame()
  name = if columns >= 80 and rows >= 24 { "MINUTES OLD TELEMETRY" } else { "ENLARGE TO 80 BY 24" }
  bar = frame.text().cut('\n').0
  expect bar.starts_with(" {name}".first_bytes(columns).trim_end())
  if columns >= 70 { expect bar.words().list().join(" ") == "{name} {words}" }

  reversed = frame.runs()[0].filter(run => run.style.reverse)
  expect reversed.sum(run => run.text.char_count()) == columns
}

// Looks at every briefing and replay, at each flight as it goes on, and at the summary.
fn check_title_bars(size: (Int, Int)) {
  var player = Player.new(7, size)
  for place in Site.all {
    player.check_title_bar(size, "Briefing")
    subject = "{place.title}, {clock(place.delay)} each way"
    var now = place.delay
    for (keys, seconds) in [("\r", 0), ("h", 360), ("p", 0)] {
      player.press(keys)
      player.wait(seconds)
      now += seconds
      player.check_title_bar(size, "{subject} T+{clock(now)} ×30")
    }

    player.wait_for_outcome()
    player.check_title_bar(size, "{subject} T+{clock(player.known().now)} ×30")
    player.press("\r")
    player.check_title_bar(size, "Replay of {place.title} T+{clock(place.delay)} ×100")
    player.press("\r")
  }

  expect player.mission().next_site() is none
  player.check_title_bar(size, "Homeward bound")
}

test "the title bar is one reversed bar that names the briefing, flight, replay or summary" {
  check_title_bars(each((80, 24), (70, 24), (120, 40)))
}

test "every screen asks for a larger terminal just when either side is too small" {
  check_title_bars((each(21, 40, 79, 80, 81, 200), each(1, 2, 10, 23, 24, 25, 60)))
}

test "a narrow terminal shows as much of the notice as fits" {
  check_title_bars((each(2..=20), 24))
}

test "the title bar is unbroken where it's cut short, or the panels have no room" {
  check_title_bars((each(1, 2, 3, 21, 23, 26, 40, 80), each(1, 2, 3, 6, 24)))
}

test "the title bar is unbroken on every screen, at any size" (columns: Columns, rows: Rows) {
  check_title_bars((columns, rows))
}
