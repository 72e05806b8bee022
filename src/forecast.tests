import ./controls { control_at }

test "it starts at the last report, and widens" {
  predicted = Forecast.new(control_at(120), 400)
  gaps =
    [0, 100, 400].map(time => predicted.at(time).weak.height - predicted.at(time).strong.height)
  expect gaps == [0, 1_515_000, 24_060_000]
}

test "a command changes it only from when the command arrives" {
  var known = control_at(200)
  before = Forecast.new(known, 600)
  known.send(:hover)
  after = Forecast.new(known, 600)
  expect after.at(320) == before.at(320) and after.at(321) != before.at(321)
  expect after.at(600).weak.is_holding() and after.at(600).strong.is_holding()
}
