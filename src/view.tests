// The keys, the order of the screens, and the title bar.
import ./player { Player }
import ./site { Site }

test "the clock runs at 30 times real time, and can be paused, hurried or slowed" {
  (keys, shown) = each(
    ("", "T+2:03  ×30"),
    (" ", "T+2:00  paused"),
    ("++", "T+2:10  ×100"),
    ("--", "T+2:01  ×10"),
  )
  var player = Player.in_flight()
  player.press(keys)
  player.session.advance(100ms)
  expect player.shows(shown)
}

test "Enter doesn't skip a flight" {
  var player = Player.in_flight()
  before = player.screen()
  player.press("\r")
  expect player.screen() == before
}

test "a mission goes through every site to its summary" {
  var player = Player.new()
  for title in ["1 of 3: Heron Flats", "2 of 3: Kettle Crater", "3 of 3: The Chimney"] {
    expect player.shows(title)
    player.press("\r")
    player.wait_for_outcome()
    expect player.shows("aborted, too fast. The attempt is over.")
    player.press("\r")
    expect player.shows("What was really happening")
    player.press("\r")
  }

  expect player.shows("Mission complete")
  expect player.shows("brings home 0 g of a possible 600 g")
  expect player.shows("--seed 1")
}

test "the replay plays by itself, and Home starts it again" {
  var player = Player.in_flight()
  player.wait_for_outcome()
  player.press("\r")
  player.session.advance(100ms)
  expect player.shows("T+2:10")
  player.press("\x1b[H")
  expect player.shows("T+2:00")
}

type Columns = Int where 1 <= it <= 200
type Rows = Int where 1 <= it <= 60

test "any keys at any size leave a screen that can be drawn and quit" (
  seed: u64,
  columns: Columns,
  rows: Rows,
  steps: List<(u8, u8)>,
) {
  var player = Player.new(seed, (columns, rows))
  for (choice, pause) in steps {
    events = player.session.active_events().filter(event => event is not :key(:char('q'), _))
    if events.is_empty() { break }
    player.session.send_event(events[choice % events.size])
    _ = player.screen()
    player.wait(3 * Int(pause))
    _ = player.screen()
  }

  player.press("q")
  expect player.session.has_quit()
}

test "a flight in a small terminal asks for a larger one, and goes on" {
  var player = Player.in_flight()
  for step, (size, headline) in [
    ((80, 23), "ENLARGE TO 80 BY 24"),
    ((79, 24), "ENLARGE TO 80 BY 24"),
    ((80, 24), "MINUTES OLD TELEMETRY"),
  ] {
    player.session.resize(size)
    player.press("h")
    player.session.advance(100ms)
    screen = player.screen()
    expect screen.starts_with(" {headline.pad_end(21)}  Heron Flats")
    expect screen.contains("Commands in flight: {step + 1} ")
    expect screen.contains("T+{clock(123 + 3 * step)} ")
      and screen.contains("hover arrives in 1:57")
  }
}

// Goes through every briefing, flight and replay, to the summary.
fn check_title_bars(size: (Int, Int), start: Str) {
  var player = Player.new(1, size)
  for _ in 0..10 {
    expect player.screen().lines()[0].starts_with(start)
    if player.app.scene().subject is :flying(_) { player.wait_for_outcome() }
    player.press("\r")
  }

  expect player.mission().next_site() is none
}

test "every screen asks for a larger terminal just when either side is too small" {
  (columns, rows) = (each(21, 40, 79, 80, 81, 200), each(1, 2, 10, 23, 24, 25, 60))
  is_enough = columns >= 80 and rows >= 24
  check_title_bars(
    (columns, rows),
    if is_enough { " MINUTES OLD TELEMETRY" } else { " ENLARGE TO 80 BY 24" },
  )
}

test "a narrow terminal shows as much of the notice as fits" {
  columns = each(2..=20)
  check_title_bars((columns, 24), " ENLARGE TO 80 BY 24".first_bytes(columns).trim_end())
}

fn Player.reversed_title_cells(edit self) -> Int {
  @frame().runs()[0].filter(run => run.style.reverse).sum(run => run.text.char_count())
}

test "the title bar is one reversed bar on the briefing, the flight, the replay and the summary" {
  (size, name) = each(
    ((80, 24), "MINUTES OLD TELEMETRY"),
    ((70, 24), "ENLARGE TO 80 BY 24"),
    ((120, 40), "MINUTES OLD TELEMETRY"),
  )
  var player = Player.new(7, size)
  to_the_end = "n".repeat(20)
  for (keys, words) in [
    ("", "Briefing"),
    ("\r", "Heron Flats, 2:00 each way T+2:00 ×30"),
    ("{to_the_end}\r", "Replay of Heron Flats T+2:00 ×100"),
    ("\r\r{to_the_end}\r\r\r{to_the_end}\r\r", "Homeward bound"),
  ] {
    player.press(keys)
    expect player.screen().lines()[0].words().list().join(" ") == "{name} {words}"
    expect player.reversed_title_cells() == size.0
  }
}

// Looks at every briefing and replay, at the summary, and at each flight as it goes on.
fn check_bar_is_unbroken(size: (Int, Int)) {
  var player = Player.new(7, size)
  for _ in Site.all {
    for (keys, seconds) in [
      ("", 0),
      ("\r", 0),
      ("h", 360),
      ("p", 0),
      ("", 2400),
      ("\r", 0),
      ("\r", 0),
    ] {
      player.press(keys)
      player.wait(seconds)
      expect player.reversed_title_cells() == size.0
    }
  }

  expect player.mission().next_site() is none
}

test "the title bar is unbroken on every screen, at any size" (columns: Columns, rows: Rows) {
  check_bar_is_unbroken((columns, rows))
}

test "the title bar is unbroken where it's cut short, or the panels have no room" {
  check_bar_is_unbroken((each(1, 2, 3, 21, 23, 26, 40, 80), each(1, 2, 3, 6, 24)))
}
