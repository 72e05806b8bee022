import ./app { Scene }
import ./flights { Flight }
import ./keyboard
import ./logs
import ./mission { LogEntry }
import ./panels { Panel }
import ./plans
import ./player { Player }
import ./probe { Outcome }
import ./view

test "the briefing announces the delay and the safety limits, and fits the screen" {
  var player = Player.new()
  screen = player.screen()
  expect screen.contains(
    each("Heron Flats", "2:00 each way", "over 30 cm/s under 20 m", "down to 2.0 kg")
  )
  expect not screen.contains("…")
}

test "the instructions explain the mark on the ground line" {
  var player = Player.new()
  expect Panel(player.frame(), "How to fly")
    .lines()
    .has("Where it may abort, that band turns red, with ! on the ground line below.")
}

test "the instructions explain the camera, the third limit, the half sample and the hop" {
  var player = Player.new()
  words = Panel(player.frame(), "How to fly").lines().join(" ")
  expect words.contains(
    each(
      "the camera sees under 20 m",
      "aborts over 15 cm/s under 5 m",
      "halves the sample",
      "a retreat is a hop: the next attempt starts in a hover at 10 m, over smooth ground.",
    )
  )
}

test "each briefing gives its site's figures, and the limits that the probe will keep" {
  (before, title, delay, spread, sample) = each(
    (0, "Site 1 of 3: Heron Flats", "2:00", 15, 100),
    (1, "Site 2 of 3: Kettle Crater", "3:00", 20, 150),
    (2, "Site 3 of 3: The Chimney", "4:00", 25, 350),
  )
  var player = Player.new()
  for _ in 0..before { player.let_it_abort() }
  fuel = kilograms(Flight(Site.all[before], 1).model.track[0].fuel)
  needs: List<Text> = match before {
    0 => [
      "Needs more than 4.0 kg, or 3.1 kg after a hop",
      "Kettle Crater 5.0 kg, The Chimney 6.0 kg",
    ]
    1 => ["Needs more than 5.0 kg, or 3.7 kg after a hop", "The Chimney 6.0 kg"]
    else => ["Needs more than 6.0 kg, or 4.3 kg after a hop"]
  }

  facts: List<Text> = [
    "Signals {delay} each way",
    "Pull known to within {spread}%",
    "Sample {sample} g at up to 8 cm/s, less if harder",
    "Fuel {fuel} kg left, and leaving takes 1.0 kg",
  ]
  limits: List<Text> = [
    "The probe aborts, and the",
    "site is lost, if it's",
    "• over 30 cm/s under 20 m",
    "• down to 2.0 kg of fuel",
    "• over 15 cm/s under 5 m",
    "above rough ground",
  ]
  rows = Panel(player.frame(), title).rows
  left = Panel { rows: rows.map(row => copy row[..52]) }.lines()
  expect left.filter(line => not line.is_empty()) == facts + needs
  expect Panel { rows: rows.map(row => copy row[52..]) }.lines() == limits
  expect not player.shows("…")
}

test "the log keeps each attempt's own outcome and fuel" {
  var flight = plans.smooth_touch.fly_to_outcome()
  flight.player.press("\r\r")
  flight.player.let_it_abort()
  real = flight.model.real()
  outcome = try real.outcome()
  lines = Panel(flight.player.frame(), "Mission log: {outcome.sample(:flats)} g aboard").lines()
  expect lines[0] == "Heron Flats {wording.outcome(outcome, :flats)} {kilograms(real.fuel)} kg left"
  expect lines[1].starts_with("Kettle Crater aborted, too fast")
}

const touch = Outcome.touched(1, :smooth)

fn screen_of(game: Mission) -> Text {
  var session = ui.Session.new((80, 24))
  scene = Scene { subject: :between_attempts(game), pace: :normal, is_paused: false }
  session.render((edit provider) => with ui.View = edit provider { _ = view.show(scene) }).text()
}

test "the mission goes on only with more fuel than the next site needs" {
  (place, fuel, title, reason) = each(
    (Site.flats, 5_000_000, "Out of fuel", "Kettle Crater needs more than 5.0 kg."),
    (Site.flats, 5_000_001, "Site 2 of 3: Kettle Crater", ""),
    (Site.crater, 6_000_000, "Out of fuel", "The Chimney needs more than 6.0 kg."),
    (Site.crater, 6_100_000, "Site 3 of 3: The Chimney", ""),
    (Site.chimney, 1_500_000, "Mission complete", ""),
  )
  screen = screen_of(logs.mission_after(place, touch, fuel, earlier_endings: touch))
  expect screen.contains(title)
  expect if reason.is_empty() { not screen.contains(" needs ") } else { screen.contains(reason) }
}

test "another try is offered just when there's more fuel than the screens announce for it" {
  (place, usual, after_hop) = each(
    (Site.flats, 4_000_000, 3_100_000),
    (Site.crater, 5_000_000, 3_700_000),
    (Site.chimney, 6_000_000, 4_300_000),
  )
  both = "more than {kilograms(usual)} kg, or {kilograms(after_hop)} kg after a hop"
  for (ending, figure, words) in [
    (Outcome.retreated, usual, "kg."),
    (Outcome.hopped, after_hop, "kg after a hop."),
  ] {
    refused = screen_of(logs.mission_after(place, ending, figure, earlier_endings: touch))
    offered = screen_of(logs.mission_after(place, ending, figure + 1, earlier_endings: touch))
    expect refused.contains("Out of fuel")
    expect refused.contains("{place.title} needs more than {kilograms(figure)} {words}")
    expect offered.contains("of 3: {place.title}") and offered.contains(both)
  }
}

test "the log's longest line fits, even when the log scrolls" {
  outcomes = List.filled(20, Outcome.retreated) + [Outcome.touched(150_000, :rough)]
  log = outcomes.map(outcome => LogEntry { site: :chimney, outcome, fuel_left: 12_300_000 })
  game = logs.mission_with(log)
  expect screen_of(game).contains("touched at 15 cm/s, got 125 g on rough ground  12.3 kg left")
}

test "Page Up and Page Down scroll a long log, in a briefing and in the summary" {
  (aborts, title) = each((0, "Briefing"), (2, "Homeward bound"))
  var player = Player.new(7)
  player.let_it_abort()
  for _ in 0..16 { player.retreat_at_once() }
  for _ in 0..aborts { player.let_it_abort() }
  expect player.shows(title)
  for (keys, first) in [
    ("", "Kettle Crater"),
    (keyboard.page_up, "Heron Flats"),
    (keyboard.page_down, "Kettle Crater"),
  ] {
    player.press(keys)
    expect Panel(player.frame(), "Mission log").lines()[0].starts_with(first)
  }
}
