// Shared by the tests of the screens: whole attempts, flown by keys in the real game and in a plain
// model beside it. The model shares only the physics and the asteroid with the game.
import random
import extra/tui { Frame }
import ./asteroid { Ground }
import ./mission { full_tank }
import ./player { Player }
import ./probe { Command, Probe }
import ./site { Site }
import ./units { Micrometers, Milligrams, Pull, Seconds }

pub data Sent { time: Seconds, key: Char, command: Command }

// `track` has the real probe at each second until now.
pub data Model { site: Site, seed: u64, ground: Ground, track: List<Probe>, sent: List<Sent> = [] }

pub fn Model.now(self) -> Seconds { @track.size - 1 }

pub fn Model.real(self) -> Probe { @track[@now()] }

pub fn Model.report_time(self) -> Seconds { (@now() - @site.delay) / 15 * 15 }

pub fn Model.reported(self) -> Probe { @track[@report_time()] }

pub fn Model.arriving(self, time: Seconds) -> List<Command> {
  @sent.filter(order => order.time + @site.delay == time).map(order => order.command)
}

pub fn Model.tick(edit self) {
  pull = asteroid.pull_at(@site, @seed, @now())
  @track.push(@real().after_second(@site, @arriving(@now()), pull, @ground))
}

pub fn Model.press(edit self, key: Char) {
  command: Command = match key {
    'p' => :proceed
    'h' => :hover
    else => :retreat
  }

  @sent.push(Sent { time: @now(), key, command })
}

// The track from the release to `until`, had the pull been steady since the last report.
pub fn Model.supposing(self, pull: Pull, ground: Ground, until: Seconds) -> List<Probe> {
  var track = copy @track[..@report_time() + 1]
  for time in @report_time()..until {
    track.push(track[time].after_second(@site, @arriving(time), pull, ground))
  }

  track
}

// The kinds of ground that the last report allows, smoothest first.
pub fn Model.possible_grounds(self) -> List<Ground> {
  if @reported().ground is some(seen) { [seen] } else { [:smooth, :rough] }
}

// Of the tracks that the last report allows, the one that leaves last.
pub fn Model.weak_track(self, until: Seconds) -> List<Probe> {
  tracks = @possible_grounds().map(ground => @supposing(@site.weakest_pull(), ground, until))
  tracks.max_by(track => seconds_aloft(track)) else panic("there's always some ground")
}

// The one that leaves first.
pub fn Model.strong_track(self, until: Seconds) -> List<Probe> {
  tracks = @possible_grounds().map(ground => @supposing(@site.strongest_pull(), ground, until))
  tracks.min_by(track => seconds_aloft(track)) else panic("there's always some ground")
}

pub fn seconds_aloft(track: [Probe]) -> Size { track.count(state => not state.has_left()) }

// A row of `size` cells, with each command in the one that `cell_of` gives it, if any. Where
// several share a cell, its letter has to say what a probe would do once it had obeyed them all.
pub fn Model.letters(self, size: Size, blank: Char, cell_of: fn(Sent) -> Int?) -> List<Char> {
  var cells = List.filled(size, List<Command>())
  for order in @sent {
    if cell_of(order) is some(cell) { cells[cell].push(order.command) }
  }

  cells.map(commands => {
    if commands.is_empty() { return blank }
    match @track[0].after_commands(commands).mode {
      :falling => 'p'
      :hovering => 'h'
      :leaving(_) => 'r'
    }
  })
}

pub fn ground_words(state: Probe) -> Str {
  seen = state.ground else return "ground unseen"
  if seen is :rough { "ground ROUGH" } else { "ground smooth" }
}

// Each order is a wait in seconds, and then the keys to press.
pub data Plan {
  site: Site,
  seed: u64 = 1,
  ground: Ground = :smooth,
  max_fuel: Milligrams = full_tank,
  // The orders are for the attempt that follows a hop.
  hops_first: Bool = false,
  orders: List<(Seconds, Text)>,
}

pub type Keys = proceed | hover | hover_and_proceed | retreat | retreat_and_hover
pub type Wait = Int where 0 <= it <= 400
pub type Orders = List<(Wait, Keys)> where it.size <= 6

// Ends with a retreat, so that a generated flight never hovers for hours.
pub fn Plan.generated(site: Site, seed: u64, ground: Ground, orders: Orders) -> Plan {
  typed = orders.map(((wait, keys)) => (Int(wait), Text(["p", "h", "hp", "r", "rh"][Int(keys)])))
  Plan { site, seed, ground, orders: typed + [(600, "r")] }
}

// Fuel over what a site needs. A retreat costs under 1.3 kg, so retreating until only this is spare
// leaves enough to fly.
pub type SpareFuel = Milligrams where 1_300_000 <= it <= 4_000_000

pub data Flight { player: Player, model: Model }

// Lets the probe abort at the sites before this one, retreats until it has no more than `max_fuel`,
// and then sets the clock to a second a beat.
pub fn Flight.new(
  site: Site,
  seed: u64,
  ground: Ground = :smooth,
  size: (Int, Int) = (80, 24),
  max_fuel: Milligrams = full_tank,
) -> Flight {
  var player = Player.new(seed, size, ground)
  for _ in 0..Int(site) { player.let_it_abort() }
  while player.mission().fuel() > max_fuel { player.retreat_at_once() }
  start = Probe.released(site, player.mission().fuel())
  model = begin(edit player, site, ground, start)
  Flight { player, model }
}

// An attempt at Heron Flats with seed 7, just after the last of these keys, each sent at its time.
pub fn Flight.after_orders(
  orders: [(Seconds, Str)],
  ground: Ground = :smooth,
  max_fuel: Milligrams = full_tank,
) -> Flight {
  var flight = Flight(:flats, 7, ground, max_fuel: max_fuel)
  for (time, keys) in orders {
    flight.wait_until(time)
    flight.send(keys)
  }

  flight
}

// Goes from a briefing to its flight.
fn begin(edit player: Player, site: Site, ground: Ground, start: Probe) -> Model {
  game = player.mission()
  var seeds = random.stream(game.seed, game.log.size)
  var model = Model { site, seed: seeds.next(), ground, track: [start] }
  for _ in 0..site.delay { model.tick() }
  player.press("\r-")
  model
}

// Goes past the replay, and begins the next attempt from the top, unless the mission is over.
pub fn Flight.go_on(edit self) {
  @player.press("\r\r")
  site = @player.mission().next_site() else return
  start = Probe.released(site, @player.mission().fuel())
  @model = begin(edit @player, site, @model.ground, start)
}

// Lets the clock run on to this second, without drawing anything.
pub fn Flight.wait_until(edit self, time: Seconds) {
  while @model.now() < time { @tick() }
}

pub fn Flight.wait_for_outcome(edit self) {
  while not @is_over() { @tick() }
}

fn Flight.tick(edit self) {
  @player.app.apply(:beat)
  @model.tick()
}

pub fn Flight.send(edit self, keys: Str) {
  @player.press(keys)
  for key in keys.chars { @model.press(key) }
}

// The first second at which to send a hover, for the real probe to go under 20 m before it stops.
fn Model.time_to_hover_low(self) -> Seconds {
  var falling = copy self
  loop {
    var braking = falling.real(), time = falling.now()
    while not braking.is_holding() {
      if braking.height < 20_000_000 { return falling.now() - @site.delay }
      braking = braking.after_second(@site, [:hover], asteroid.pull_at(@site, @seed, time), @ground)
      time += 1
    }

    falling.tick()
  }
}

// Sends a retreat that arrives just as the camera has seen the ground, and begins the next attempt.
fn Flight.hop(edit self) {
  @wait_until(@model.time_to_hover_low())
  @send("h")
  var later = copy @model
  while later.real().ground is none { later.tick() }
  @wait_until(later.now() - @model.site.delay)
  @send("r")
  @wait_for_outcome()
  @player.press("\r\r")

  fuel = @model.real().fuel
  start = Probe { height: 10_000_000, speed: 0, fuel, mode: :hovering, ground: :smooth }
  @model = begin(edit @player, @model.site, :smooth, start)
}

pub fn Flight.is_over(self) -> Bool { @model.reported().has_left() }

// Returns as the attempt that the orders are for opens.
pub fn Plan.start(self, size: (Int, Int) = (80, 24)) -> Flight {
  var flight = Flight.new(@site, @seed, @ground, size, @max_fuel)
  if @hops_first { flight.hop() }
  flight
}

// Flies until the outcome is heard. Calls `look` at the start, at the end, and after each order and
// each `interval`, if there is one.
pub fn Plan.fly(
  self,
  look: fn(Frame, Model),
  interval: Seconds? = none,
  size: (Int, Int) = (80, 24),
) -> Flight {
  var flight = @start(size)
  for (wait, keys) in @orders + [(Int.max_value(), "")] {
    look(flight.player.frame(), flight.model)
    for _ in 0..wait {
      flight.tick()
      if flight.is_over() {
        look(flight.player.frame(), flight.model)
        return flight
      }

      if interval is some(seconds) and flight.model.now() % seconds == 0 {
        look(flight.player.frame(), flight.model)
      }
    }

    flight.send(keys)
  }

  panic("every flight ends")
}

pub fn Plan.fly_to_outcome(self, size: (Int, Int) = (80, 24)) -> Flight {
  @fly((_, _) => {}, size: size)
}
