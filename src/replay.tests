import ./asteroid { Ground }
import ./probe { Command }
import ./site { Site }
import ./units { kilogram }

test "the replay shows just what was known at each moment" (
  place: Site,
  seed: u64,
  ground: Ground,
  orders: List<(Command, u8)>,
) {
  var flight = Attempt.new(place, 5 * kilogram, seed, ground), seen = List<Control>()
  for (command, seconds) in orders {
    if flight.control.outcome() is not none { break }
    flight.send(command)
    if seconds > 0 { seen.push(flight.control) }
    for _ in 0..seconds { flight.tick() }
  }

  while flight.control.outcome() is none { flight.tick() }
  seen.push(flight.control)

  var tape = Replay.new(flight)
  for known in seen {
    tape.move_by(known.now - tape.time)
    expect tape.known() == known
  }

  expect tape.track.size == flight.control.now + 1
  for report in flight.control.reports { expect tape.track[report.time] == report.probe }
}

test "it stops at both ends" {
  var flight = Attempt.new(:flats, 5 * kilogram, 1, :smooth)
  flight.send(:retreat)
  while flight.control.outcome() is none { flight.tick() }

  var tape = Replay.new(flight)
  expect tape.left_at() == 241
  tape.move_by(9999)
  expect tape.time == 375 and tape.real_probe().outcome() == :retreated
  tape.move_by(-9999)
  expect tape.time == 120 and tape.real_probe().mode == :falling
}
