import ./units { kilogram }

type Step = send(Command) | wait(u8)

fn Attempt.wait(edit self, seconds: Int) {
  for _ in 0..seconds { @tick() }
}

fn Attempt.real_probe(self) -> Probe { @track[@control.now] }

test "the first reading is already minutes old" {
  attempt = Attempt.new(:flats, 10 * kilogram, 1, :smooth)
  expect attempt.control.now == 120
  expect attempt.control.reports
    == [Report { time: 0, probe: Probe.released(:flats, 10 * kilogram) }]
  expect attempt.real_probe().speed > 0
}

test "a command takes one delay to act, and another to be seen" {
  var attempt = Attempt.new(:flats, 10 * kilogram, 1, :smooth)
  attempt.wait(14)
  attempt.send(:hover)
  attempt.wait(120)
  expect attempt.real_probe().mode == :falling
  attempt.wait(1)
  expect attempt.real_probe().mode == :hovering
  attempt.wait(119)
  expect attempt.control.last_report().probe.mode == :falling
  expect attempt.control.unconfirmed().map(each => each.arrives_at) == [254]
  attempt.wait(1)
  expect attempt.control.last_report().probe.mode == :hovering
  expect attempt.control.unconfirmed().is_empty()
}

test "a retreat can't be recalled, even in the same second" {
  var attempt = Attempt.new(:crater, 10 * kilogram, 1, :smooth)
  attempt.send(:retreat)
  attempt.send(:proceed)
  attempt.wait(375)
  expect attempt.control.outcome() == :retreated
}

test "left alone, the probe aborts, and the news takes a whole delay" (
  place: Site,
  seed: u64,
  ground: Ground,
) {
  var attempt = Attempt.new(place, 10 * kilogram, seed, ground)
  while not attempt.real_probe().has_left() { attempt.tick() }
  attempt.wait(place.delay - 1)
  expect attempt.control.outcome() is none
  attempt.wait(15)
  expect attempt.control.outcome() == :too_fast
}

// The model carries signals on two conveyor belts, each with a slot for every second of the delay.
test "the link matches a model with two belts" (
  place: Site,
  seed: u64,
  ground: Ground,
  steps: List<Step>,
) {
  var attempt = Attempt.new(place, 10 * kilogram, seed, ground)
  var model = Belts {
    probe: Probe.released(place, 10 * kilogram),
    up: List.filled(place.delay + 1, List<Command>()),
    down: [Probe.released(place, 10 * kilogram)],
  }

  model.wait(place, seed, ground, place.delay)
  for step in steps {
    match step {
      :send(command) => {
        attempt.send(command)
        model.up[place.delay].push(command)
      }
      :wait(seconds) => {
        attempt.wait(seconds)
        model.wait(place, seed, ground, seconds)
      }
    }

    expect attempt.real_probe() == model.probe
    expect attempt.control.reports == model.received
  }
}

type Belts {
  probe: Probe,
  up: List<List<Command>>,
  down: List<Probe>,
  received: List<Report> = [],
  now: Size = 0,
}

fn Belts.wait(edit self, place: Site, seed: u64, ground: Ground, seconds: Int) {
  for _ in 0..seconds {
    @probe = @probe.after_second(place, @up.remove(0), asteroid.pull_at(place, seed, @now), ground)
    @now += 1
    @up.push([])
    @down.push(@probe)
    if @down.size > place.delay {
      report = Report { time: @now - place.delay, probe: @down.remove(0) }
      if report.time % 15 == 0 { @received.push(report) }
    }
  }
}

test "the real probe stays inside a widening prediction" (
  place: Site,
  seed: u64,
  ground: Ground,
  steps: List<Step>,
) {
  var attempt = Attempt.new(place, 6 * kilogram, seed, ground)
  for step in steps {
    match step {
      :send(command) => attempt.send(command)
      :wait(seconds) => attempt.wait(seconds)
    }
  }

  predicted = Forecast.new(attempt.control, attempt.control.now + 900)
  attempt.wait(900)
  var width = 0
  for time in predicted.start..=attempt.control.now {
    (weak, real, strong) = (predicted.at(time).weak, attempt.track[time], predicted.at(time).strong)
    if weak.has_left() { expect real.has_left() }
    if not real.has_left() {
      expect real.height <= weak.height and real.speed >= weak.speed
    }

    if not strong.has_left() {
      expect real.mode == strong.mode
      expect real.height >= strong.height and real.speed <= strong.speed
      expect strong.fuel <= real.fuel <= weak.fuel
      expect weak.height - strong.height >= width
      width = weak.height - strong.height
    }
  }
}
