import ./site { Site }
import ./units { kilogram, meter }

// Mission control at Heron Flats, with only the report of the release.
fn control_at(now: Seconds) -> Control {
  var known = Control.new(:flats, Probe.released(:flats, 10 * kilogram))
  while known.now < now { known.tick() }
  known
}

test "it starts at the last report, and widens" {
  predicted = Forecast.new(control_at(120), 400)
  gaps =
    [0, 100, 400].map(time => predicted.at(time).weak.height - predicted.at(time).strong.height)
  expect gaps == [0, 1_515_000, 24_060_000]
}

test "a command changes it only from when the command arrives" {
  var known = control_at(200)
  before = Forecast.new(known, 600)
  known.send(:hover)
  after = Forecast.new(known, 600)
  expect after.at(320) == before.at(320) and after.at(321) != before.at(321)
  expect after.at(600).weak.is_holding() and after.at(600).strong.is_holding()
}

test "a hover stops lower the later it's sent, until it can't stop at all" {
  (:holds(high), :holds(low)) = prospects(control_at(400), :hover) else panic("it should stop")
  expect (high / meter, low / meter) == (111, 48)
  expect prospects(control_at(480), :hover) is (:holds(_), :leaves(:too_fast))
  expect prospects(control_at(480), :retreat) is (:leaves(:retreated), :leaves(:retreated))
  expect prospects(control_at(700), :retreat) is (:too_late, :too_late)
}

test "nothing can follow a retreat, even one sent in this second" {
  var known = control_at(120)
  known.send(:retreat)
  expect prospects(known, each(Command.all)) is (:too_late, :too_late)
}

test "every site leaves three minutes in which a hover is sure to stop" {
  place = each(Site.all)
  var known = Control.new(place, Probe.released(place, 10 * kilogram))
  for _ in 0..180 { known.tick() }
  expect prospects(known, :hover) is (:holds(_), :holds(_))
}
