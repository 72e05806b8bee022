// Rough ground as the player meets it, from the first report to the log.
import ./asteroid { Ground }
import ./flights { Flight, Orders, Plan }
import ./player { Player, at }
import ./site { Site }
import ./units { Seconds }

test "the ground shows when its report arrives" {
  (ground, words) = each((Ground.smooth, "ground smooth"), (Ground.rough, "ground ROUGH"))
  var flight = Flight.after_orders([(at(8, 40), "h")], ground)
  flight.wait_until(at(14, 14))
  expect flight.player.shows("ground unseen")
  flight.wait_until(at(14, 15))
  expect flight.player.shows(words)
}

test "both grounds look the same until their report arrives, whatever is sent" (
  place: Site,
  seed: u64,
  orders: Orders,
) {
  var smooth = Flight(place, seed, :smooth), rough = Flight(place, seed, :rough)
  for (wait, keys) in Plan.generated(place, seed, :smooth, orders).orders {
    for _ in 0..wait {
      time = smooth.model.now() + 1
      if time % 60 == 0 {
        expect smooth.player.frame().runs() == rough.player.frame().runs()
      }

      smooth.wait_until(time)
      rough.wait_until(time)
      if smooth.model.reported().ground is not none or smooth.model.reported().has_left() { return }
    }

    smooth.send(keys)
    rough.send(keys)
  }
}

test "the briefing doesn't give the ground away" {
  var fixed = Player.new(7, ground: each(Ground.all)), drawn = Player.new(7)
  expect fixed.frame().runs() == drawn.frame().runs()
}

test "the summary repeats the option, even after the longest seed" {
  ground = each(Ground.all)
  var player = Player.new(u64.max_value(), ground: ground)
  for _ in Site.all { player.let_it_abort() }
  expect player.shows("--seed 18446744073709551615 --ground {ground.name} ")
}

test "the replay shows that the probe saw the ground before the player heard" {
  var flight = Flight.after_orders([(at(8, 20), "h"), (at(16, 0), "p")], :rough)
  flight.wait_for_outcome()
  flight.player.press("\r")
  expect flight.player.shows("It saw rough ground at T+19:56. You heard at T+22:00.")
  flight.player.app.apply(:move_replay(at(18, 0)))
  expect flight.player.shows("T+20:00") and not flight.player.shows("…")
  expect flight.player.panel_shows("What you knew", "ground unseen")
  expect flight.player.panel_shows("What was really happening", "ground ROUGH")
}

test "the replay keeps quiet about ground that the camera never saw" {
  var flight = Flight.after_orders([(at(8, 40), "h"), (at(10, 0), "r")], :rough)
  flight.wait_for_outcome()
  expect flight.player.shows("retreated. The attempt is over.")
  flight.player.press("\r")
  for _ in 0..flight.model.now() by 15 {
    screen = flight.player.screen()
    expect screen.count("ground") == 2 and screen.count("ground unseen") == 2
    flight.player.app.apply(:move_replay(15))
  }
}

test "once a report says smooth, a drop that rough ground would refuse isn't marked" {
  var flight = Flight.after_orders([(at(8, 40), "h")], :smooth)
  flight.wait_until(at(16, 0))
  expect flight.player.choices()[0] == "p proceed 75 g at 15 cm/s / 69 g at 16 cm/s"
  expect not flight.player.shows("!")
  flight.send("p")
  flight.wait_for_outcome()
  flight.player.press("\r\r")
  expect flight.player.panel_shows("Mission log", "touched at 15 cm/s, got 74 g 39.3 kg left")
}

test "a drop to unseen ground is marked, and only its report tells the two kinds apart" {
  var both = Ground.all.map(ground => Flight.after_orders([(at(8, 20), "h")], ground))
  for edit flight in both {
    flight.wait_until(at(16, 0))
    rows = flight.player.choices()
    expect flight.player.shows("ground unseen")
    expect rows[0] == "p proceed! 47 g at 22 cm/s / 35 g at 25 cm/s"
    expect rows.count(row => row.has('!')) == 1
    flight.send("p")
  }

  for time in at(16, 0)..=at(22, 0) {
    for edit flight in both { flight.wait_until(time) }
    (smooth, rough) = (both[0].player.frame(), both[1].player.frame())
    expect (smooth.runs() == rough.runs()) == (time < at(22, 0))
  }
}

test "that drop gets a sample from smooth ground, and loses the site on rough" {
  (ground, ending) = each(
    (Ground.smooth, "it touched at 23 cm/s, got 43 g."),
    (Ground.rough, "At T+21:37 it aborted, rough ground. You heard at T+23:45."),
  )
  var flight = Flight.after_orders([(at(8, 20), "h"), (at(16, 0), "p")], ground)
  flight.wait_for_outcome()
  flight.player.press("\r")
  expect flight.player.shows(ending)
  flight.player.press("\r")
  expect flight.player.shows("Site 2 of 3: Kettle Crater")
}

test "once a report says rough, the columns halve the sample or abort, and the log says why" {
  var flight = Flight.after_orders([(at(8, 40), "h")], :rough)
  flight.wait_until(at(16, 0))
  expect flight.player.choices()[0] == "p proceed 37 g at 15 cm/s / ABORT, rough"
  flight.send("p")
  flight.wait_for_outcome()
  expect flight.player.shows("touched at 15 cm/s, got 37 g. The attempt is over.")
  flight.player.press("\r\r")
  expect flight.player.panel_shows(
    "Mission log: 37 g",
    "touched at 15 cm/s, got 37 g on rough ground",
  )
}

// Returns at the next briefing.
fn after_a_hop() -> Flight {
  var flight = Flight.after_orders([(at(8, 40), "h")], :rough)
  flight.wait_until(at(16, 0))
  expect flight.player.choices()[2] == "r retreat hop to smooth / hop to smooth"
  flight.send("r")
  flight.wait_for_outcome()
  for _ in 0..2 {
    expect flight.player.shows("hopped to smooth ground")
    flight.player.press("\r")
  }

  flight
}

test "a hop saves the site, and the next attempt starts in a hover over smooth ground" {
  var flight = after_a_hop()
  expect flight.player.panel_shows(
    "Site 1 of 3: Heron Flats",
    "hovering at 10 m, over smooth ground",
  )
  expect flight.player.panel_shows("Mission log", "hopped to smooth ground 39.4 kg left")
  flight.player.press("\r")
  for words in ["T+2:00 ", "old: hovering", "ago  10.0 m", "ago  0 cm/s", "ground smooth"] {
    expect flight.player.shows(words)
  }

  expect flight.player.panel_shows("If you send now", "p proceed 79 g at 14 cm/s / 73 g at 15 cm/s")
  expect flight.player.panel_shows("If you send now", "r retreat save the site / save the site")
  flight.player.press("p")
  flight.player.wait_for_outcome()
  flight.player.press("\r\r")
  expect flight.player.panel_shows("Mission log", "touched at 15 cm/s, got 73 g 37.1 kg left")
  expect flight.player.shows("Kettle Crater") and not flight.player.shows("hovering")
}

test "a retreat after a hop starts again from the top" {
  var flight = after_a_hop()
  flight.player.press("\rr")
  flight.player.wait_for_outcome()
  expect flight.player.shows("retreated. The attempt is over.")
  flight.player.press("\r\r")
  expect flight.player.shows("Site 1 of 3") and not flight.player.shows("hovering")
  flight.player.press("\r")
  for words in ["old: falling", "ago  250 m", "ground unseen"] { expect flight.player.shows(words) }
  flight.player.wait_for_outcome()
  expect flight.player.shows("ground ROUGH")
}

test "a retreat is a hop if the probe has seen rough ground, though the player hasn't heard" {
  (time, ground, ending) = each(
    (at(10, 0), Ground.rough, "retreated"),
    (at(10, 1), Ground.rough, "hopped to smooth ground"),
    (at(10, 1), Ground.smooth, "retreated"),
  )
  var flight = Flight.after_orders([(at(8, 40), "h")], ground)
  flight.wait_until(time)

  // Under the strongest pull, it would reach 20 m too fast.
  expect flight.player.choices()[2] == "r retreat save the site / too late"
  expect flight.player.shows("ground unseen")
  flight.send("r")
  flight.wait_for_outcome()
  expect flight.player.shows("old: {ending}. The attempt is over.")
}

test "the attempt after a hop needs less than the site's usual fuel" {
  (minutes, offer, next_screen) = each(
    (140, "hop to smooth", ["Site 1 of 3: Heron Flats", "4.5 kg left", "hovering at 10 m"]),
    (144, "hop to smooth", ["Site 1 of 3: Heron Flats", "3.4 kg left", "hovering at 10 m"]),
    (146, "end the mission", ["Out of fuel", "2.8 kg left", "--seed 7 --ground rough"]),
  )
  var flight = Flight.after_orders([(at(8, 40), "h")], :rough)
  flight.wait_until(at(minutes, 0))
  expect flight.player.choices()[2] == "r retreat {offer} / {offer}"
  flight.send("r")
  flight.wait_for_outcome()
  flight.player.press("\r\r")
  for words in next_screen { expect flight.player.shows(words) }
}

// Hovers over rough ground on the last of the tank, and then hops. Returns after the replay.
fn hopping_low_on_fuel(time: Seconds, offer: Str) -> Flight {
  var flight = Flight.after_orders([(at(8, 40), "h")], :rough, max_fuel: 9_160_000)
  flight.wait_until(time)
  expect flight.player.choices()[2] == "r retreat {offer} / {offer}"
  flight.send("r")
  flight.wait_for_outcome()
  flight.player.press("\r\r")
  flight
}

test "a hop that leaves enough to land from 10 m gets its attempt" {
  var flight = hopping_low_on_fuel(at(14, 15), "hop to smooth")
  expect flight.player.panel_shows("Site 1 of 3", "3.9 kg left")
  expect flight.player.panel_shows("Site 1 of 3", "more than 4.0 kg, or 3.1 kg after a hop")
  flight.player.press("\r")
  rows = flight.player.choices()
  expect flight.player.shows("T+2:00 ") and rows[0] == "p proceed 79 g at 14 cm/s / 73 g at 15 cm/s"
  expect rows[1].starts_with("h hover! ")
  expect rows[2] == "r retreat end the mission / end the mission"
  flight.player.press("p")
  flight.player.wait_for_outcome()
  expect flight.player.shows("T+8:30 ") and flight.player.shows("touched at 15 cm/s, got 75 g")
  flight.player.press("\r\r")
  expect flight.player.panel_shows("Out of fuel", "Kettle Crater needs more than 5.0 kg.")
}

test "a hop that leaves too little to land from 10 m ends the mission" {
  var flight = hopping_low_on_fuel(at(18, 0), "end the mission")
  expect flight.player.panel_shows("Mission log", "hopped to smooth ground 2.9 kg left")
  expect flight.player.panel_shows("Out of fuel", "Heron Flats needs more than 3.1 kg after a hop.")
}

test "until a report says rough, the retreat's row goes by the usual figure, though it may hop" {
  var flight = Flight.after_orders([(at(8, 20), "h")], :rough, max_fuel: 8_040_000)
  flight.wait_until(at(12, 30))
  expect flight.player.choices()[2] == "r retreat end the mission / end the mission"
  expect flight.player.shows("ground unseen")
  flight.send("r")
  flight.wait_for_outcome()
  flight.player.press("\r\r")
  expect flight.player.panel_shows("Site 1 of 3", "hovering at 10 m")
}
