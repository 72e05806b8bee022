// The key `n`, which skips to the next event.
import ./asteroid { Ground }
import ./choices { Choice }
import ./flights { Flight, Model, Orders, Plan, SpareFuel }
import ./keyboard
import ./plans
import ./player { Player, at }
import ./probe { Command }
import ./site { Site }
import ./units { Seconds }
import ./wording

// Presses `n` once for each stop, which is a time and some words that the screen has then.
fn Player.check_stops(edit self, stops: [(Str, Str)]) {
  for (time, words) in stops {
    @press("n")
    expect @shows("T+{time}  paused") and @shows(words)
  }
}

test "the line of keys has n, and still shows every key" {
  var player = Player.in_flight(7)
  player.press(each("", " "))
  expect player.screen().lines()[23]
    == "p proceed  h hover  r retreat  n next  space pause  + faster  - slower  q quit"
}

test "with no event ahead, n moves two minutes, just as waiting does" {
  var player = Player.in_flight(7), patient = Player.in_flight(7)
  player.press(" ")
  player.check_stops([("4:00", "falling"), ("6:00", "falling"), ("8:00", "ago  188 m")])
  expect player.shows("ago  34 cm/s") and player.shows("Commands in flight: 0")
  patient.wait(at(6, 0))
  patient.press(" ")
  expect player.frame().runs() == patient.frame().runs()
}

test "n stops as a hover arrives, and at each report that changes the status line" {
  var player = Flight.after_orders([(at(4, 0), "h"), (at(4, 30), "")]).player
  player.press(" ")
  player.check_stops([
    ("6:00", "Commands in flight: 0"),
    ("8:00", "old: falling"),
    ("8:15", "old: braking"),
    ("9:30", "old: hovering"),
  ])
  expect player.shows("ago  174 m")
  player.check_stops([("11:30", "old: hovering")])
}

test "commands that arrive in one second make one stop" {
  var player = Flight.after_orders([(at(2, 0), "h"), (at(2, 30), "pp")]).player
  player.check_stops([
    ("4:00", "Commands in flight: 2"),
    ("4:30", "Commands in flight: 0"),
    ("6:15", "old: braking"),
    ("6:45", "old: falling"),
  ])
}

test "n stops at the outcome, and then does nothing there, in the replay or in a briefing" {
  var player = Flight.after_orders([(at(2, 10), "r")]).player
  player.check_stops([
    ("4:10", "Commands in flight: 0"),
    ("6:10", "old: falling"),
    ("6:15", "retreated. The attempt is over."),
  ])
  for words in ["The attempt is over", "Replay of Heron Flats", "Briefing"] {
    expect player.shows(words)
    player.check_n_does_nothing()
    player.press("\r")
  }
}

test "n does nothing after an outcome that was waited for, or in the summary" {
  var player = Player.in_flight(7)
  player.wait_for_outcome()
  player.check_n_does_nothing()
  player.press("\r\r")
  for _ in 0..2 { player.let_it_abort() }
  expect player.shows("Mission complete")
  player.check_n_does_nothing()
}

// The view doesn't ask for a skip here, and the game would ignore one if it did.
fn Player.check_n_does_nothing(edit self) {
  before = @screen()
  expect not before.contains("n next")
  @press("n")
  @app.apply(:skip)
  expect @screen() == before
}

test "n pauses a running clock, and keeps its pace" {
  var player = Player.in_flight(7)
  player.press("+")
  expect player.shows("T+2:00  ×100")
  player.press("n")
  player.session.advance(1s)
  expect player.shows("T+4:00  paused")
  player.press(" ")
  player.session.advance(100ms)
  expect player.shows("T+4:10  ×100")
}

test "a burst of keys acts in order" {
  var player = Player.in_flight(7)
  var patient = Flight.after_orders([(at(4, 0), "h"), (at(6, 0), "")]).player
  player.press(" nhn")
  expect player.shows("T+6:00  paused") and player.shows("Commands in flight: 0")
  patient.press(" ")
  expect player.screen() == patient.screen()
  player.check_stops([("8:00", "old: falling"), ("8:15", "old: braking")])
}

test "one burst of keys makes a whole retreat, from a briefing to the next" {
  var player = Player.new(7, ground: each(Ground.all)), patient = copy player
  while player.mission().next_site() is not none {
    player.press("\rrnnn\r\r")
    patient.retreat_at_once()
    expect player.mission().log == patient.mission().log
  }
}

test "the rest of a burst sends nothing once n has reached the outcome" {
  var player = Player.in_flight(7)
  player.press("rnnnhn")
  expect player.shows("T+6:15  paused") and player.shows("Commands in flight: 0")
}

test "n flies the attempt after a hop to its touch" {
  var flight = Flight.after_orders([(at(8, 40), "h"), (at(16, 0), "r")], :rough)
  flight.wait_for_outcome()
  edit player = flight.player
  expect player.shows("hopped to smooth ground")
  player.press("\r\r\rp")
  player.check_stops([
    ("4:00", "Commands in flight: 0"),
    ("4:07", "save the site    / save the site"),  // It's the last chance for all three rows.
    ("6:07", "old: hovering"),
    ("6:15", "old: falling"),
    ("8:15", "touched at 15 cm/s, got 73 g"),
  ])
  player.press("\r\r")
  expect player.shows("37.1 kg left")
}

test "n moves two minutes at most, even where the delay is longer" {
  var player = Player.new(7)
  player.let_it_abort()
  player.press("\rh")
  expect player.shows("Kettle Crater") and player.shows("T+3:00")
  player.check_stops([
    ("5:00", "Commands in flight: 1"),
    ("6:00", "Commands in flight: 0"),
    ("8:00", "old: falling"),
    ("9:15", "old: braking"),
    ("11:00", "old: hovering"),
  ])
  expect player.shows("ago  301 m")
}

test "n stops when the report of the ground arrives, and not when the camera sees it" {
  (ground, words) = each((Ground.smooth, "ground smooth"), (Ground.rough, "ground ROUGH"))
  var flight = Flight.after_orders([(at(8, 40), "h"), (at(12, 0), "")], ground)
  expect flight.model.real().ground is none
  flight.model.tick()
  expect flight.model.real().ground == ground
  flight.player.check_stops([("12:45", "old: braking"), ("14:15", words)])
  expect flight.player.shows("old: braking")
}

test "n stops for a command though the probe has left, since the player can't know that yet" {
  var flight = Flight.after_orders([(at(11, 0), "h")])
  flight.wait_until(at(11, 50))
  expect flight.model.real().has_aborted()
  flight.player.check_stops([("13:00", "old: falling")])
}

test "n stops at the last chance to hover, and at the last chance to retreat" {
  var player = Player.in_flight(7)
  player.check_stops([("4:00", ""), ("6:00", ""), ("8:00", ""), ("8:18", "")])
  expect player.choices()[1] == "h hover stop at 32 m / stop at 9.0 m"
  var late = Flight.after_orders([(at(8, 19), "")]).player
  expect late.choices()[1].ends_with("/ ABORT, too fast")

  player.check_stops([("9:23", "")])
  expect player.choices()[2] == "r retreat save the site / save the site"
  player.check_stops([("11:23", ""), ("13:23", ""), ("13:45", "aborted, too fast")])
  player.press("\r\r\r")
  player.check_stops([("5:00", "Kettle Crater"), ("7:00", ""), ("8:33", ""), ("10:12", "")])
}

// The last report, in the words of the status line and the chart's title.
fn news(model: Model) -> Text {
  "{wording.activity(model.reported(), model.site)}, {flights.ground_words(model.reported())}"
}

// Whether the command's row would look safe at `sent_at`, with only the model's last report.
fn looks_safe(model: Model, command: Command, sent_at: Seconds) -> Bool {
  (place, grounds, arrival) = (model.site, model.possible_grounds(), sent_at + model.site.delay)
  (smoothest, roughest) = (grounds[0], grounds[grounds.size - 1])
  var weak = model.reported(), strong = weak, headlong = weak
  var time = model.report_time(), answered_at = Int.max_value()
  while time < answered_at and not weak.has_left() {
    var commands = model.arriving(time)
    if time <= arrival and (strong.has_left() or commands.has(:retreat)) { return false }
    if time == arrival { commands.push(command) }
    weak = weak.after_second(place, commands, place.weakest_pull(), smoothest)
    strong = strong.after_second(place, commands, place.strongest_pull(), smoothest)
    headlong = headlong.after_second_headlong(place, commands, place.strongest_pull(), roughest)
      else return false
    time += 1
    if time > arrival and time % 15 == 0 and headlong.is_holding() {
      answered_at = min(answered_at, time + 2 * place.delay)
    }
  }

  time > arrival
}

fn is_last_chance(model: Model) -> Bool {
  Command.all.any(command => {
    looks_safe(model, command, model.now()) and not looks_safe(model, command, model.now() + 1)
  })
}

fn next_stop(model: Model) -> Seconds {
  var later = copy model
  for _ in 0..120 {
    later.tick()
    if not later.arriving(later.now()).is_empty() or news(later) != news(model) { break }
    if is_last_chance(later) { break }
  }

  later.now()
}

// Flies the plan twice. One player presses `n` whenever it wouldn't overshoot the next order, and
// the other only waits.
fn check_against_waiting(plan: Plan) {
  var patient = plan.start()
  var hasty = copy patient.player
  for (wait, keys) in plan.orders + [(at(600, 0), "")] {
    due = patient.model.now() + wait
    while not patient.is_over() {
      stop = next_stop(patient.model)
      if stop > due { break }
      patient.wait_until(stop)
      patient.player.app.apply(:toggle_pause)
      hasty.press("n")
      expect hasty.frame().runs() == patient.player.frame().runs()
      patient.player.press(" ")
      hasty.press(" ")
    }

    if patient.is_over() { break }
    for _ in patient.model.now()..due { hasty.app.apply(:beat) }
    patient.wait_until(due)
    patient.send(keys)
    hasty.press(keys)
  }

  // The replay has the real flight, and the log has what came of it.
  expect hasty.shows("The attempt is over")
  for keys in ["\r", keyboard.end, "\r"] {
    patient.player.press(keys)
    hasty.press(keys)
    expect hasty.frame().runs() == patient.player.frame().runs()
  }
}

test "n stops where a model does, and is just like waiting, on the way to every outcome" {
  set_time_limit(120s)
  check_against_waiting(plans.all[each(0..plans.all.size)])
}

test "n stops where a model does, and is just like waiting, whatever is sent" (
  place: Site,
  seed: u64,
  ground: Ground,
  orders: Orders,
) {
  check_against_waiting(Plan.generated(place, seed, ground, orders))
}

// The rows that show no ABORT, no "too late" and no mark.
fn Flight.safe_rows(self) -> List<Command> {
  known = @player.known()
  Command.all.filter(command => {
    row = Choice.new(known, command)
    words = [row.weak, row.strong].map(side => wording.prospect(side, known.site).0).join(" / ")
    not row.is_marked and not words.contains("ABORT") and not words.contains("too late")
  })
}

// Whatever the rule, no row that was safe in a skipped second may be unsafe in the next, even if
// it's a report that changes it.
test "n never skips the last second in which a row looks safe, even when the fuel is low" (
  place: Site,
  seed: u64,
  ground: Ground,
  spare: SpareFuel?,
  orders: Orders,
) {
  var plan = Plan.generated(place, seed, ground, orders)
  if spare is some(fuel) { plan.max_fuel = place.fuel_from_top + fuel }

  var flight = plan.start()
  for (wait, keys) in plan.orders {
    due = flight.model.now() + wait
    while flight.model.now() < due {
      if flight.is_over() { return }
      stop = flight.where_n_stops()
      var skipped = List<Command>()
      while flight.model.now() < stop {
        flight.wait_until(flight.model.now() + 1)
        safe = flight.safe_rows()
        expect skipped.all(command => safe.has(command))
        skipped = safe
      }
    }

    flight.send(keys)
  }
}

// Whatever the rule, a stop mustn't tell the player anything that the screen wouldn't have.
test "n stops two asteroids at different times only if a report has told them apart by then" (
  place: Site,
  seeds: (u64, u64),
  grounds: (Ground, Ground),
  orders: Orders,
) {
  var one = Flight(place, seeds.0, grounds.0), other = Flight(place, seeds.1, grounds.1)
  for (wait, keys) in Plan.generated(place, 0, :smooth, orders).orders {
    for _ in 0..wait by 30 {
      if one.is_over() or other.is_over() { return }
      now = one.model.now()
      stops = (one.where_n_stops(), other.where_n_stops())
      if stops.0 != stops.1 {
        time = min(stops.0, stops.1)
        expect one.news_at(time) != other.news_at(time) or news(one.model) != news(other.model)
      }

      one.wait_until(now + 30)
      other.wait_until(now + 30)
    }

    one.send(keys)
    other.send(keys)
  }
}

fn Flight.where_n_stops(self) -> Seconds {
  var game = copy @player.app
  game.apply(:skip)
  :flying(known) = game.scene().subject else panic("a skip stays in its flight")
  known.now
}

// What the last report says at that time, and whether its readings make this a last chance.
fn Flight.news_at(self, time: Seconds) -> (Text, Bool) {
  var later = copy @model
  while later.now() < time { later.tick() }
  (news(later), is_last_chance(later))
}
