import extra/tui { Frame }
import ./asteroid { Ground }
import ./charts
import ./flights { Flight, Model, Orders, Plan }
import ./keyboard
import ./panels { Panel }
import ./plans
import ./player { Player }
import ./probe { Probe }
import ./site { Site }
import ./units { centimeters, kilograms, meters }

// The model as it was at the end of an earlier second.
fn Model.rewound(self, time: Seconds) -> Model {
  Model { ..self, track: copy @track[..time + 1], sent: @sent.filter(order => order.time <= time) }
}

fn check_ground(panel: Panel, state: Probe) {
  expect panel.lines().last_items(6)[0].starts_with("{flights.ground_words(state)} ──")
}

fn check_knowledge(frame: Frame, then: Model) {
  panel = Panel(frame, "What you knew")
  (now, report) = (then.now(), then.reported())
  (weak, strong) = (then.weak_track(now)[now], then.strong_track(now)[now])

  expect panel.lines().last_items(5) == [
    wording.activity(report, then.site),
    "{clock(now - then.report_time())} ago now",
    "Height {meters(report.height)} m {Gauge.height.range(weak, strong)}",
    "Speed {centimeters(report.speed)} cm/s {Gauge.speed.range(weak, strong)}",
    "Fuel {kilograms(report.fuel)} kg {Gauge.fuel.range(weak, strong)}",
  ]

  check_ground(panel, report)
  charts.check_known(panel, then)
}

fn check_reality(frame: Frame, then: Model, at_end: Model) {
  panel = Panel(frame, "What was really happening")
  real = then.real()
  expect panel.lines().last_items(5) == [
    wording.activity(real, then.site),
    "now",
    "Height {meters(real.height)} m",
    "Speed {centimeters(real.speed)} cm/s",
    "Fuel {kilograms(real.fuel)} kg",
  ]

  check_ground(panel, real)
  charts.check_real(panel, Panel(frame, "What you knew"), then, at_end)
}

fn check_timeline(frame: Frame, time: Seconds, at_end: Model) {
  lanes = Panel(frame, "Timeline").rows.map(row => row[9..row.size - 1].map(cell => cell.glyph))
  (last, end) = (lanes[0].size - 1, at_end.now())
  var yours = at_end.letters(last + 1, '·', order => order.time * last / end)
  var probes = at_end.letters(last + 1, '·', order => {
    arrival = order.time + at_end.site.delay
    if arrival <= end { arrival * last / end } else { none }
  })

  left_at = at_end.track.count(state => not state.has_left())
  yours[last] = '◆'
  probes[left_at * last / end] = '◆'
  expect lanes[0] == yours
  expect lanes[1] == probes
  expect lanes[2].find('▲') == time * last / end

  outcome = wording.activity(at_end.real(), at_end.site)
  expect frame.text().lines()[1]
    == " At T+{clock(left_at)} it {outcome}. You heard at T+{clock(end)}."
}

fn check_sighting(frame: Frame, at_end: Model) {
  expect frame.text().contains("It saw") == (at_end.real().ground is not none)
  seen_at = at_end.track.find_where(state => state.height < 20_000_000) else return
  heard_at = seen_at.round_up(15) + at_end.site.delay
  expect frame.text().lines()[2]
    == " It saw {at_end.ground.name} ground at T+{clock(seen_at)}. You heard at T+{clock(heard_at)}."
}

fn check_moment(frame: Frame, time: Seconds, at_end: Model) {
  expect frame.text().lines()[0].contains("T+{clock(time)} ")
  check_knowledge(frame, at_end.rewound(time))
  check_reality(frame, at_end.rewound(time), at_end)
  check_timeline(frame, time, at_end)
  check_sighting(frame, at_end)
}

// Flies the plan, and then looks at its replay after each `interval` and at its end.
fn check_replay(plan: Plan, interval: Seconds, size: (Int, Int) = (80, 24)) {
  var flight = plan.fly_to_outcome(size)
  flight.player.press("\r")
  for time in plan.site.delay..flight.model.now() by interval {
    check_moment(flight.player.frame(), time, flight.model)
    flight.player.app.apply(:move_replay(interval))
  }

  check_moment(flight.player.frame(), flight.model.now(), flight.model)
}

test "the replay shows what the model knew beside what it really did" {
  check_replay(plans.all[each(0..plans.all.size)], 59)
}

test "the replay is just as true on a larger screen" {
  check_replay(plans.smooth_touch, 149, each((101, 31), (200, 60)))
}

test "the replay is true whatever was sent" (
  place: Site,
  seed: u64,
  ground: Ground,
  orders: Orders,
) {
  check_replay(Plan.generated(place, seed, ground, orders), 149)
}

// This plan sends a proceed at second 418.
test "a command is in the replay from the second that it was sent" {
  var flight = plans.retreat.fly_to_outcome()
  flight.player.press("\r")
  time = each(417, 418, 419)
  flight.player.app.apply(:move_replay(time - 180))
  check_moment(flight.player.frame(), time, flight.model)
}

test "the arrows step by 15 seconds, and Home and End jump" {
  var flight = plans.retreat.fly_to_outcome()
  (keys, time) = each(
    (Text(keyboard.right), 195),
    (Text(keyboard.end), 870),
    (keyboard.end + keyboard.left, 855),
    (keyboard.right + keyboard.home, 180),
  )
  flight.player.press("\r{keys}")
  check_moment(flight.player.frame(), time, flight.model)
}

test "the replay shows a probe that has aborted beside a player who still sees it falling" {
  var player = Player.in_flight()
  player.wait_for_outcome()
  player.press("\r{keyboard.end}{keyboard.left}")
  screen = player.screen()
  expect screen.lines().any(line => line.starts_with("│ falling") and line.contains("││ aborted"))
  expect screen.contains("paused") and not screen.contains("…")
}
