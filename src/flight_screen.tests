import ./asteroid { Ground }
import ./charts
import ./flights { Flight, Model, Orders, Plan, SpareFuel, Wait }
import ./panels { Panel }
import ./plans
import ./player { Player, at }
import ./probe { Outcome }
import ./site { Site }
import ./units { Pull, centimeters, kilograms, meters }

test "the panels show the last report, the prediction and the safety limits" {
  var player = Player.in_flight()
  screen = player.screen()
  expect screen.contains(
    each(
      "2:00 ago  250 m",
      "now  242 to 244 m",
      "2:00 ago  0 cm/s",
      "now  10 to 14 cm/s",
      "2:00 ago  45.0 kg",
      "over 30 cm/s under 20 m",
      "down to 2.0 kg of fuel",
      "over 15 cm/s under 5 m",
      "above rough ground",
    )
  )
  expect not screen.contains("…")
}

test "a command is in flight, then unconfirmed, and then seen in a report" {
  var player = Player.in_flight()
  player.press("h")
  player.wait(30)
  player.press("p")
  expect player.shows("proceed arrives in 2:00   hover arrives in 1:30")
  player.wait(90)
  expect player.shows("Commands in flight: 1")
  expect player.shows("proceed arrives in 0:30   hover not yet confirmed")
  player.wait(132)
  expect player.shows("2:12 old: falling")
  player.wait(3)
  expect player.shows("2:00 old: braking")
  expect not player.shows("hover not yet")
}

test "a retreat still shows after the player tries to take it back" {
  var player = Player.in_flight()
  player.press("rhhhh")
  expect player.shows("Earth r·") and player.shows("▀r▀")
  player.wait_for_outcome()
  player.press("\r")
  expect player.screen().lines().any(line => line.starts_with("│ You ") and line.contains("·r·"))
}

// The two real probes differ from their first second, and the report of second 15 arrives at 2:15.
test "two different asteroids look the same until a signal could tell them apart" {
  var one = Player.in_flight(seed: 1), other = Player.in_flight(seed: 3)
  for key in ["h", "p", "", "r"] {
    one.press(key)
    other.press(key)
    one.wait(3)
    other.wait(3)
    expect one.screen() == other.screen()
  }
}

fn check_reports(frame: Frame, model: Model) {
  (age, report) = (clock(model.now() - model.report_time()), model.reported())
  (title, status) = (frame.text().lines()[0], frame.text().lines()[1])
  expect title.contains("T+{clock(model.now())} ")
  expect status.contains("Last report, {age} old: {wording.activity(report, model.site)}")
  expect status.contains("The attempt is over") == report.has_left()
  expect frame.text().contains("╭ Descent: {flights.ground_words(report)} ─")
  expect Panel(frame, "Height").lines()[0] == "{age} ago {meters(report.height)} m"
  expect Panel(frame, "Speed").lines()[0] == "{age} ago {centimeters(report.speed)} cm/s"
  expect Panel(frame, "Fuel").lines()[0] == "{age} ago {kilograms(report.fuel)} kg"
}

fn check_ranges(frame: Frame, model: Model) {
  now = model.now()
  weak = model.weak_track(now)[now]
  strong = model.strong_track(now)[now]
  for gauge in Gauge.all {
    panel = Panel(frame, gauge.title)
    expect panel.lines()[1] == "now {gauge.range(weak, strong)}"
    expect panel.rows[..2].map(row => row[10].style) == [reported, predicted]
  }

  // Whatever the rule, what a gauge says has to be true of the real probe.
  real = model.real()
  for (title, number) in [
    ("Height", meters(real.height)),
    ("Speed", centimeters(real.speed)),
    ("Fuel", kilograms(real.fuel)),
  ] {
    range = Panel(frame, title).lines()[1]
    expect if real.has_left() { range.contains("gone") } else { admits(range, number) }
  }
}

fn admits(range: Str, number: Str) -> Bool {
  value = number.to_float() else return false
  figures = range.replace("≤", "").replace("≥", "").words().filter_map(word => word.to_float())
  (some(low), some(high)) = (figures.first(), figures.last()) else return false
  (range.contains("≤") or low <= value) and (range.contains("≥") or value <= high)
}

fn check_uplink(frame: Frame, model: Model) {
  (now, delay) = (model.now(), model.site.delay)
  panel = Panel(frame, "Commands in flight: {model.sent.count(order => order.time + delay > now)} ")
  lane = panel.lines()[0].trim_prefix("Earth ").trim_suffix(" Probe").char_list()
  expect lane == model.letters(lane.size, '·', order => {
    if order.time + delay > now { (now - order.time) * lane.size / delay } else { none }
  })

  var newest_first = ""
  for order in model.sent {
    (name, arrival) = (order.command.name, order.time + delay)
    if arrival > now {
      newest_first = "{name} arrives in {clock(arrival - now)} {newest_first}"
    } else if arrival >= model.report_time() {
      newest_first = "{name} not yet confirmed {newest_first}"
    }
  }

  listed = panel.lines()[1]
  if newest_first.is_empty() {
    expect listed == "A command sent now arrives in {clock(delay)}, and can't be recalled."
  } else if listed.strip_suffix("…") is some(part_that_fits) {
    expect newest_first.starts_with(part_that_fits)
  } else {
    expect listed == newest_first.trim()
  }
}

fn check_choices(frame: Frame, model: Model) {
  lines = Panel(frame, "If you send now (weakest pull / strongest)").lines()
  for row, (key, name) in [('p', "proceed"), ('h', "hover"), ('r', "retreat")] {
    weak = what_comes_of(key, model, model.site.weakest_pull())
    strong = what_comes_of(key, model, model.site.strongest_pull())
    has_warning = [weak, strong].any(side => side.starts_with("ABORT") or side == "too late")
    may_abort = model.possible_grounds().any(ground => turns_band_red(key, model, ground))
    mark = if not has_warning and may_abort { "!" } else { "" }
    expect lines[row] == "{key} {name}{mark} {weak} / {strong}"
  }

  expect frame.text().contains("! may abort") == lines.any(line => line.has('!'))
}

// Presses the key in the model, and flies the strongest pull on through the ground, until the
// weakest has left or the report of its stop has been answered.
fn turns_band_red(key: Char, model: Model, ground: Ground) -> Bool {
  var pressed = copy model, headlong = model.reported()
  pressed.press(key)
  (place, arrival) = (model.site, model.now() + model.site.delay)
  weak = pressed.weak_track(arrival + 1200)
  var stopped_at: Int? = none
  for time in model.report_time()..weak.count(state => not state.has_left()) {
    if stopped_at is none and time > arrival and headlong.is_holding() { stopped_at = time }
    if stopped_at is some(stop) and time == stop.round_up(15) + 2 * place.delay { break }
    headlong = headlong.after_second_headlong(
      place,
      pressed.arriving(time),
      place.strongest_pull(),
      ground,
    ) else return true
  }

  false
}

// Presses the key in the model, and watches what a probe under this steady pull does.
fn what_comes_of(key: Char, model: Model, pull: Pull) -> Text {
  var pressed = copy model
  pressed.press(key)
  arrival = model.now() + model.site.delay
  ground: Ground = if model.reported().ground == :rough { :rough } else { :smooth }
  track = pressed.supposing(pull, ground, arrival + 1200)
  is_retreating = model.sent.any(order => order.time == model.now() and order.key == 'r')
  if track[arrival].has_left() or is_retreating { return "too late" }

  end = track[arrival + 1..].first_where(state => state.has_left() or state.is_holding())
    else panic("no fall takes 20 minutes")
  match end.mode {
    :falling | :hovering => "stop at {meters(end.height)} m"
    :leaving(:touched(speed, _)) => {
      "{Outcome.touched(speed, ground).sample(model.site)} g at {(speed + 9999) / 10_000} cm/s"
    }
    :leaving(:retreated | :hopped) => {
      (usual, after_hop) = ([4_000_000, 5_000_000, 6_000_000], [3_100_000, 3_700_000, 4_300_000])
      needed = (if ground is :rough { after_hop } else { usual })[Int(model.site)]
      if end.fuel <= needed { return "end the mission" }
      if ground is :rough { "hop to smooth" } else { "save the site" }
    }
    :leaving(:too_fast) => "ABORT, too fast"
    :leaving(:too_rough) => "ABORT, rough"
    :leaving(:low_fuel) => "ABORT, low fuel"
  }
}

fn check_panels(frame: Frame, model: Model) {
  check_reports(frame, model)
  check_ranges(frame, model)
  check_uplink(frame, model)
  check_choices(frame, model)
  charts.check_known(Panel(frame, "Descent"), model)
}

test "the planned flights reach every outcome, and one lasts over an hour" {
  ends = plans.all.map(plan => plan.fly_to_outcome().model)
  expect ends.map(model => model.real().outcome()) is [
    some(:too_fast),
    some(:touched(_, :smooth)),
    some(:retreated),
    some(:low_fuel),
    some(:too_rough),
    some(:touched(_, :rough)),
    some(:hopped),
    some(:touched(_, :smooth)),
  ]
  expect ends.any(model => model.now() > 3600)
}

// An interval of 29 seconds meets every age that a report can have.
test "the panels show what a model knows, from the release to the outcome" {
  _ = plans.all[each(0..plans.all.size)].fly(check_panels, interval: 29)
}

test "the panels show what a model knows, whatever is sent" (
  place: Site,
  seed: u64,
  ground: Ground,
  orders: Orders,
) {
  _ = Plan.generated(place, seed, ground, orders).fly(check_panels, interval: 149)
}

test "the panels are just as true after a hop" (place: Site, seed: u64, orders: Orders) {
  _ = Plan { ..Plan.generated(place, seed, :rough, orders), hops_first: true }.fly(
    check_panels,
    interval: 149,
  )
}

test "the panels are just as true when the fuel is low" (
  place: Site,
  seed: u64,
  ground: Ground,
  spare: SpareFuel,
  orders: Orders,
) {
  max_fuel = place.fuel_from_top + spare
  _ = Plan { ..Plan.generated(place, seed, ground, orders), max_fuel }.fly(
    check_panels,
    interval: 149,
  )
}

test "the panels are just as true when the fuel runs out in a hold, in braking or in a fall" {
  (plan, activity) = each(
    (Plan { site: :flats, orders: [(0, "h")] }, "hovering"),
    (Plan { site: :flats, orders: [(0, "h"), (100, "p"), (250, "h")] }, "braking"),
    (Plan { site: :flats, orders: [(0, "h"), (280, "p")] }, "falling"),
  )
  flight = Plan { ..plan, max_fuel: 5_000_000 }.fly(check_panels, interval: 29)
  last = try flight.model.track.last_where(state => not state.has_left())
  expect flight.model.real().outcome() == :low_fuel and wording.activity(last, :flats) == activity
}

test "a speed of three digits fits its gauge" {
  _ = Plan { site: :chimney, seed: 250, orders: [] }.fly(check_panels, interval: 29)
}

test "the panels are just as true on a larger screen" {
  _ = plans.smooth_touch.fly(check_panels, interval: 149, size: each((101, 31), (200, 60)))
}

test "keys pressed while paused are sent, in order" {
  var flight = Flight(:flats, 1)
  flight.player.press(" hrp")
  for key in ['h', 'r', 'p'] { flight.model.press(key) }
  flight.player.wait(30)
  check_panels(flight.player.frame(), flight.model)
}

// The strongest pull would touch down while braking, but this probe stops short and then falls too
// fast.
test "the band warns of an abort even where the strongest pull would have touched" {
  flight = Plan { site: :chimney, seed: 3, orders: [(370, "h"), (330, "p")] }.fly(
    check_panels,
    interval: 149,
  )
  expect flight.model.real().outcome() == :too_fast
}

test "nothing is sent once the outcome has been heard" {
  var flight = plans.too_fast.fly_to_outcome()
  flight.player.press("hpr")
  check_panels(flight.player.frame(), flight.model)
}

// Whatever the rule, what the panel says of a retreat has to be what then happens.
test "the site gets another try just when the panel says that a retreat saves it" (
  place: Site,
  seed: u64,
  ground: Ground,
  spare: SpareFuel,
  hover_after: Wait,
  retreat_after: Wait,
) {
  orders: List<(Int, Text)> = [(hover_after, "h"), (retreat_after, ""), (0, "r")]
  max_fuel = place.fuel_from_top + spare
  var offers = List<Text>(), was_ground_unseen = true
  var flight = Plan { site: place, seed, ground, max_fuel, orders }.fly((frame, model) => {
    if model.sent.all(order => order.key != 'r') {
      offers = Panel(frame, "If you send now").lines()[2].split('/').map(side => Text(side))
      was_ground_unseen = model.reported().ground is none
    }
  })

  flight.player.press("\r\r")
  has_another_try = flight.player.shows("of 3: {place.title}")
  saves = offers.count(offer => offer.contains("save the site") or offer.contains("hop to smooth"))

  // Over unseen ground, the columns suppose an ordinary retreat, which needs more than a hop.
  real = flight.model.real()
  is_lucky_hop =
    was_ground_unseen and real.outcome() == :hopped and real.fuel <= place.fuel_from_top
  expect if has_another_try and not is_lucky_hop { saves > 0 } else { saves < 2 }
}

test "a drop that may abort is marked before it's sent, though both columns show a sample" {
  var flight = Flight(:chimney, 30)
  flight.wait_until(at(10, 10))
  flight.send("h")
  flight.wait_until(at(19, 20))
  offer = flight.player.frame()
  check_panels(offer, flight.model)
  flight.send("p")
  flight.wait_for_outcome()
  expect flight.player.shows("aborted, too fast")

  panel = Panel(offer, "If you send now")
  expect panel.lines() == [
    "p proceed! 72 g at 28 cm/s / 53 g at 29 cm/s",
    "h hover stop at 42 m / stop at 28 m",
    "r retreat save the site / save the site",
  ]
  expect panel.rows[0].first_where(cell => cell.glyph == '!')?.style == wording.alarming
  expect offer.text().contains("! may abort") and not offer.text().contains("…")
}

test "a drop that can't abort isn't marked" {
  var flight = Flight.after_orders([(at(8, 40), "h")])
  flight.wait_until(at(16, 0))
  expect flight.player.choices().all(line => not line.has('!'))
  expect not flight.player.shows("may abort")
}

test "a hover is marked if the fuel may run out before an answer to its stop could arrive" {
  var flight = Flight(:flats, 7, max_fuel: 4_680_000)
  flight.wait_until(at(4, 0))
  expect flight.player.choices()[1] == "h hover! stop at 176 m / stop at 160 m"
  expect flight.player.shows("! may abort")
}

test "a hover isn't marked if the fuel leaves time to answer its stop" {
  var flight = Flight(:flats, 7, max_fuel: 5_800_000)
  flight.wait_until(at(4, 0))
  expect flight.player.choices()[1] == "h hover stop at 172 m / stop at 155 m"
  flight.send("h")
  flight.wait_until(at(9, 44))
  expect flight.player.shows("old: braking")
  flight.wait_until(at(9, 45))
  expect flight.player.shows("old: hovering")
  expect not flight.player.shows("too late")
}
