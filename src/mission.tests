import ./choices
import ./logs
import ./probe { Command, Probe }
import ./units { meter }

// Flies the next attempt as a player could, from the prediction alone. It hovers `stops` times on
// the way down, as low as looks safe, and waits to see each hover confirmed.
fn Mission.fly(edit self, stops: Int) {
  var flight = @next_attempt() else return
  for stop in 0..stops {
    floor = if stop == 0 { 20 * meter } else { 2 * meter }
    while choices.prospects(flight.control, :hover).1 is :holds(height) and height > floor {
      for _ in 0..5 { flight.tick() }
    }

    flight.send(:hover)
    while flight.control.outcome() is none and not is_confirmed_hold(flight.control) {
      flight.tick()
    }

    flight.send(:proceed)
  }

  @finish(flight)
}

fn is_confirmed_hold(known: Control) -> Bool {
  known.last_report().probe.is_holding() and known.unconfirmed().is_empty()
}

fn Mission.finish(edit self, take flight: Attempt) {
  while flight.control.outcome() is none { flight.tick() }
  @record(flight.control)
}

fn collected_in_ten_missions(stops: Int) -> Grams {
  var total = 0
  for seed in 0..10 {
    var game = Mission.new(u64(seed))
    while game.next_site() is not none { game.fly(stops) }
    total += game.collected()
  }

  total
}

// This is the game's balance: haste trips the speed limit, and waiting runs out of fuel.
test "three stops at each site beat one, two and four" {
  balanced = collected_in_ten_missions(3)
  expect balanced > 2000
  for stops in [1, 2, 4] { expect balanced > collected_in_ten_missions(stops) }
}

test "an abort loses a site, and the mission ends after the last" {
  var game = Mission.new(1)
  while game.next_attempt() is some(flight) { game.finish(flight) }
  expect game.log.map(entry => entry.site) == [:flats, :crater, :chimney]
  expect game.log.all(entry => entry.outcome == :too_fast) and game.collected() == 0
}

test "a retreat keeps the site, but costs fuel, so it can't go on forever" {
  var game = Mission.new(1)
  while game.next_attempt() is some(next) {
    var flight = next
    expect flight.control.last_report().probe.fuel == game.fuel()
    flight.send(:retreat)
    game.finish(flight)
  }

  expect game.log.size == 37 and game.log.all(entry => entry.site == :flats)
  expect game.fuel() == 3_560_000
}

// The fuel that it takes to land under the weakest pull, by the best hover and then the best
// proceed, without going down to the probe's reserve.
fn cheapest_landing(place: Site) -> Milligrams? {
  var costs = List<Milligrams>(), falling = Probe.released(place, full_tank)
  while not falling.has_left() {
    var braking = falling
    while not braking.has_left() and not braking.is_holding() {
      braking = braking.after_weak_second(place, :hover)
      if braking.height > probe.slow_zone { continue }

      var dropping = braking
      while not dropping.has_left() { dropping = dropping.after_weak_second(place, :proceed) }
      if dropping.outcome() is some(:touched(_, _)) { costs.push(full_tank - dropping.fuel) }
    }

    falling = falling.after_weak_second(place, :proceed)
  }

  costs.min().map(cost => cost - probe.escape_burn + probe.fuel_reserve)
}

fn Probe.after_weak_second(self, place: Site, command: Command, ground: Ground = :smooth) -> Probe {
  @after_second(place, [command], place.weakest_pull(), ground)
}

// The same after a hop, by a proceed that's sent as the attempt opens.
fn cheapest_landing_after_hop(place: Site) -> Milligrams? {
  var flying = Probe.after_hop(full_tank)
  for _ in 0..2 * place.delay { flying = flying.after_weak_second(place, :hover) }
  while not flying.has_left() { flying = flying.after_weak_second(place, :proceed) }
  if flying.has_aborted() { return none }
  full_tank - flying.fuel - probe.escape_burn + probe.fuel_reserve
}

test "a site is offered on about the least fuel that can land there, and no less" {
  (place, ending) = (each(Site.all), each(Outcome.retreated, Outcome.hopped))
  cheapest = if ending is :hopped {
    cheapest_landing_after_hop(place)
  } else {
    cheapest_landing(place)
  }

  enough = cheapest else panic("a full tank can land anywhere")
  for fuel_left in [enough - 100_000, enough + 100_000] {
    expect logs.mission_after(place, ending, fuel_left).next_site()
      == if fuel_left > enough { place } else { none }
  }
}

test "a retreat's column ends the mission on just the fuel that does, to the milligram" {
  (place, ground) = (each(Site.all), each(Ground.all))
  hovering = Probe { ..Probe.after_hop(full_tank), ground }
  var gone = hovering
  for _ in 0..2 * place.delay { gone = gone.after_weak_second(place, :hover, ground) }
  gone = gone.after_weak_second(place, :retreat, ground)
  for figure in 3_000_000..=6_000_000 by 100_000 {
    for fuel_left in [figure, figure + 1] {
      known = Control.new(place, Probe { ..hovering, fuel: fuel_left + full_tank - gone.fuel })
      is_over = logs.mission_after(place, try gone.outcome(), fuel_left).next_site() is none
      expect (choices.prospects(known, :retreat).0 is :retreats_for_good) == is_over
    }
  }
}

// Lets the probe fall at each site. Returns the ground that it saw, and its speed at the second
// report, which tells the pull.
fn sightings(seed: Int, fixed_ground: Ground? = none) -> List<(Ground?, Int)> {
  var game = Mission.new(u64(seed), fixed_ground), seen = List<(Ground?, Int)>()
  while game.next_attempt() is some(next) {
    var flight = next
    while flight.control.outcome() is none { flight.tick() }
    seen.push((flight.control.ground(), flight.control.reports[1].probe.speed))
    game.record(flight.control)
  }

  seen
}

test "about one attempt in three is rough, whatever the pull and the ground before it" {
  missions = List.filled_by(300, index => sightings(index + 1))
  expect 70 <= missions.count(seen => seen[0].0 == :rough) <= 130
  for grounds in [
    missions.filter(seen => seen[0].1 > 15_000).map(seen => seen[0].0),
    missions.filter(seen => seen[0].1 <= 15_000).map(seen => seen[0].0),
    missions.filter(seen => seen[0].0 == :rough).map(seen => seen[1].0),
    missions.filter(seen => seen[0].0 == :smooth).map(seen => seen[1].0),
  ] {
    expect 70 <= 300 * grounds.count(ground => ground == :rough) / grounds.size <= 130
  }
}

test "a seed repeats its ground, and fixing the ground leaves its pulls alone" (
  seed: u32,
  fixed: Ground,
) {
  expect sightings(seed) == sightings(seed)
  expect sightings(seed, fixed).all(seen => seen.0 == fixed)
  expect sightings(seed, fixed).map(seen => seen.1) == sightings(seed).map(seen => seen.1)
}
