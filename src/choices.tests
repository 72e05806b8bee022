// Holds "If you send now" to its word. A broken promise is rare in a whole flight, so most of these
// tests search for the very edge of what a row offers, and try many pulls there.
import extra/term_ui as ui
import ./asteroid { Ground }
import ./control { Control }
import ./controls { control_at }
import ./flight_screen
import ./flights { Flight }
import ./forecast { Forecast }
import ./mission { full_tank }
import ./panels { Panel }
import ./player { Player, at }
import ./probe { Command, Mode, Probe }
import ./site { Site }
import ./units { Pull, Seconds, cm_per_second, kilogram, meter }

test "a hover stops lower the later it's sent, until it can't stop at all" {
  (:holds(high), :holds(low)) = prospects(control_at(400), :hover) else panic("it should stop")
  expect (high / meter, low / meter) == (111, 48)
  expect prospects(control_at(480), :hover) is (:holds(_), :leaves(:too_fast))
  expect prospects(control_at(480), :retreat) is (:leaves(:retreated), :leaves(:retreated))
  expect prospects(control_at(700), :retreat) is (:too_late, :too_late)
}

test "nothing can follow a retreat, even one sent in this second" {
  var known = control_at(120)
  known.send(:retreat)
  expect prospects(known, each(Command.all)) is (:too_late, :too_late)
}

test "every site leaves three minutes in which a hover is sure to stop" {
  place = each(Site.all)
  var known = Control.new(place, Probe.released(place, 10 * kilogram))
  for _ in 0..180 { known.tick() }
  expect prospects(known, :hover) is (:holds(_), :holds(_))
}

// The command's row, when this is the only report and nothing has been sent.
fn row(place: Site, reported: Probe, command: Command) -> Text {
  known = Control.new(place, reported)
  var session = ui.Session.new((80, 24))
  frame =
    session.render((edit provider) => with ui.View = edit provider { flight_screen.show(known) })

  Panel(frame, "If you send now").lines()[Int(command)]
}

fn looks_safe(line: Str) -> Bool {
  not ["ABORT", "too late", "!"].any(sign => line.contains(sign))
}

// Whether the probe aborts before it has touched or retreated, and before an answer to the report
// of its stop could reach it.
fn aborts(
  place: Site,
  reported: Probe,
  command: Command,
  ground: Ground,
  pull_at: fn(Seconds) -> Pull,
) -> Bool {
  arrival = 2 * place.delay  // The report takes one delay, and the command another.
  var real = reported, time = 0, answered_at = Int.max_value()
  while not real.has_left() and time < answered_at {
    commands: List<Command> = if time == arrival { [command] } else { [] }
    real = real.after_second(place, commands, pull_at(time), ground)
    time += 1
    if time > arrival and time % 15 == 0 and real.is_holding() {
      answered_at = min(answered_at, time + 2 * place.delay)
    }
  }

  real.has_aborted()
}

fn check_row(place: Site, reported: Probe, command: Command) {
  line = row(place, reported, command)
  if line.has('!') { check_band_agrees(place, reported, command) }
  if not looks_safe(line) { return }

  (weakest, strongest) = (place.weakest_pull(), place.strongest_pull())
  grounds = Ground.all.filter(ground => reported.ground is none or reported.ground == ground)
  for change_at in 0..800 by 5 {
    for (first, second) in [(weakest, strongest), (strongest, weakest)] {
      for ground in grounds {
        expect not aborts(place, reported, command, ground, time => {
          if time < change_at { first } else { second }
        })
      }
    }
  }
}

// Once a marked command is sent, the band has to turn red before the probe is sure to have left,
// and by the time that an answer to its stop is sure to have arrived.
fn check_band_agrees(place: Site, reported: Probe, command: Command) {
  var known = Control.new(place, reported)
  known.send(command)
  band = Forecast.new(known, 2000).estimates
  red_at = band.find_where(estimate => estimate.may_have_aborted()) else panic("it's never red")
  for time, estimate in band[..red_at] {
    expect not estimate.weak.has_left()
    if time > known.now + place.delay and time % 15 == 0 and estimate.strong.is_holding() {
      expect red_at <= time + 2 * place.delay
    }
  }
}

// Closes in on the value at which the row stops looking safe, and checks both sides of it.
fn check_edge(place: Site, command: Command, safe: Int, risky: Int, reported: fn(Int) -> Probe) {
  var inside = safe, outside = risky
  while (inside - outside).abs() > 1 {
    middle = (inside + outside) / 2
    if looks_safe(row(place, reported(middle), command)) {
      inside = middle
    } else {
      outside = middle
    }
  }

  for value in [inside, outside] { check_row(place, reported(value), command) }
}

test "the highest drop that looks safe is never too fast" {
  check_edge(each(Site.all), :proceed, 10 * meter, 100 * meter, height => {
    Probe { height, speed: 0, fuel: full_tank, mode: :hovering, ground: :smooth }
  })
}

test "the highest drop to rough ground that looks safe is never too fast for it" {
  check_edge(each(Site.all), :proceed, 3 * meter, 20 * meter, height => {
    Probe { height, speed: 0, fuel: full_tank, mode: :hovering, ground: :rough }
  })
}

test "the lowest hover that looks safe over unseen ground is safe on both kinds" {
  check_edge(each(Site.all), :hover, 600 * meter, 20 * meter, height => {
    Probe { height, speed: 0, fuel: full_tank, mode: :falling }
  })
}

type Decimeters = Int where 1 <= it <= 3000
type CmPerSecond = Int where 0 <= it <= 30

test "the least fuel on which a command looks safe is enough" (
  place: Site,
  height: Decimeters,
  speed: CmPerSecond,
  ground: Ground?,
) {
  set_time_limit(120s)
  for mode in [Mode.falling, Mode.hovering] {
    for command in Command.all {
      check_edge(place, command, full_tank, 2_000_001, fuel => {
        Probe { height: height * meter / 10, speed: speed * cm_per_second, fuel, mode, ground }
      })
    }
  }
}

// The strongest pull touches and the weakest stops, and one between them brakes for longer than
// either.
test "the least fuel on which a hover looks safe is enough, where it may touch while braking" {
  reported = Probe {
    height: 34 * meter,
    speed: 0,
    fuel: full_tank,
    mode: :falling,
    ground: :smooth,
  }

  (weak, strong) = prospects(Control.new(:flats, reported), :hover)
  expect weak is :holds(_) and strong is :leaves(:touched(_, _))
  check_edge(:flats, :hover, full_tank, 2_000_001, fuel => Probe { ..reported, fuel })
}

// A hold burns most under the strongest pull, and a fall lasts longest under the weakest.
test "the least fuel on which a drop from a hover looks safe is enough" {
  check_edge(each(Site.all), :proceed, full_tank, 2_000_001, fuel => {
    Probe { height: 10 * meter, speed: 0, fuel, mode: :hovering, ground: :smooth }
  })
}

// After nearly two and a half hours of hovering, a retreat would leave under 2 kg.
test "a retreat that would end the mission isn't offered as saving the site" {
  var player = Player.in_flight()
  player.press("h")
  player.wait(8790)
  offer = player.screen()
  player.press("r")
  player.wait_for_outcome()
  expect player.shows("retreated. The attempt is over.")
  player.press("\r\r")
  expect player.shows("Out of fuel")
  expect not offer.contains("save the site")
  expect offer.contains("r retreat  end the mission  / end the mission")
}

test "a retreat saves the site only if it leaves enough to land there" {
  (minutes, offer, next_screen) = each(
    (142, "end the mission", ["Out of fuel", "Heron Flats needs more than 4.0 kg.", "3.5 kg left"]),
    (138, "save the site", ["Briefing", "Site 1 of 3: Heron Flats", "4.6 kg left"]),
  )
  var flight = Flight(:flats, 1)
  flight.send("h")
  flight.wait_until(at(minutes, 0))
  expect flight.player.choices()[2] == "r retreat {offer} / {offer}"
  flight.send("r")
  flight.wait_for_outcome()
  flight.player.press("\r\r")
  for words in next_screen { expect flight.player.shows(words) }
}
