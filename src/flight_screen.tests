import ./charts
import ./flights { Model, Orders, Plan }
import ./forecast { Estimate }
import ./panels { Panel }
import ./site { Site }
import ./units { centimeters, kilograms, meters }

fn check_reports(frame: Frame, model: Model) {
  (age, report) = (clock(model.now() - model.report_time()), model.reported())
  (title, status) = (frame.text().lines()[0], frame.text().lines()[1])
  expect title.contains("T+{clock(model.now())} ")
  expect status.contains("Last report, {age} old: {wording.activity(report, model.site)}")
  expect status.contains("The attempt is over") == report.has_left()
  expect Panel(frame, "Height").lines()[0] == "{age} ago {meters(report.height)} m"
  expect Panel(frame, "Speed").lines()[0] == "{age} ago {centimeters(report.speed)} cm/s"
  expect Panel(frame, "Fuel").lines()[0] == "{age} ago {kilograms(report.fuel)} kg"
}

fn check_ranges(frame: Frame, model: Model) {
  now = model.now()
  weak = model.supposing(model.site.weakest_pull(), now)[now]
  strong = model.supposing(model.site.strongest_pull(), now)[now]
  for gauge in Gauge.all {
    expect Panel(frame, gauge.title).lines()[1] == "now {gauge.range(Estimate { weak, strong })}"
  }

  // Whatever the rule, what a gauge says has to be true of the real probe.
  real = model.real()
  for (title, number) in [
    ("Height", meters(real.height)),
    ("Speed", centimeters(real.speed)),
    ("Fuel", kilograms(real.fuel)),
  ] {
    range = Panel(frame, title).lines()[1]
    expect if real.has_left() { range.contains("gone") } else { admits(range, number) }
  }
}

fn admits(range: Str, number: Str) -> Bool {
  value = number.to_float() else return false
  figures = range.replace("≤", "").replace("≥", "").words().filter_map(word => word.to_float())
  (some(low), some(high)) = (figures.first(), figures.last()) else return false
  (range.contains("≤") or low <= value) and (range.contains("≥") or value <= high)
}

fn check_panels(frame: Frame, model: Model) {
  check_reports(frame, model)
  check_ranges(frame, model)
  charts.check_known(Panel(frame, "Descent"), model)
}

test "the planned flights reach every outcome, and one lasts over an hour" {
  ends = flights.plans().map(plan => plan.fly(9999, (_, _) => {}).model)
  expect ends.map(model => model.real().outcome())
    is [some(:too_fast), some(:touched(_)), some(:retreated), some(:low_fuel)]
  expect ends.any(model => model.now() > 3600)
}

// An interval of 29 seconds meets every age that a report can have.
test "the panels show what a model knows, from the release to the outcome" {
  _ = flights.plans()[each(0..flights.plans().size)].fly(29, check_panels)
}

test "the panels show what a model knows, whatever is sent" (
  place: Site,
  seed: u64,
  orders: Orders,
) {
  _ = Plan.generated(place, seed, orders).fly(149, check_panels)
}

test "a speed of three digits fits its gauge" {
  _ = Plan { site: :chimney, seed: 250, orders: [] }.fly(29, check_panels)
}

test "the panels are just as true on a larger screen" {
  _ = flights.plans()[1].fly(149, check_panels, size: each((101, 31), (200, 60)))
}
