// The probe: how it moves, how it obeys commands, and the safety limits that it keeps by itself.
import ./asteroid { Ground }
import ./site { Site, Start }
import ./units { Grams, Micrometers, Milligrams, Pull, Speed, cm_per_second, kilogram, meter }

// The announced safety limits. The probe aborts if it's over `speed_limit` while it's under
// `slow_zone`, or if its fuel is down to `fuel_reserve`. Above rough ground, it also aborts if it's
// over `rough_speed_limit` while it's under `rough_zone`.
pub const slow_zone = 20 * meter
pub const speed_limit = 30 * cm_per_second
pub const fuel_reserve = 2 * kilogram
pub const rough_zone = 5 * meter
pub const rough_speed_limit = 15 * cm_per_second

// The camera sees the ground from under this height.
pub const camera_range = 20 * meter

pub const seconds_between_reports = 15

pub const hop_height = 10 * meter

// A touch at this speed or less collects a site's full sample.
pub const gentle_touch = 8 * cm_per_second

// Whatever the reason, the probe leaves with one short burn of its escape thruster.
pub const escape_burn = 1 * kilogram
const escape_speed = 50 * cm_per_second

const braking: Pull = 5000

// A hover is trimmed for the site's usual pull, so the probe sinks or rises at this many times the
// difference.
const hover_drift = 15

const falling_burn: Milligrams = 500
const holding_burn_per_pull: Milligrams = 5
const braking_burn: Milligrams = 20_000

pub type Command = proceed | hover | retreat

// Why the probe left. A hop is a retreat from ground that it has seen to be rough.
pub type Outcome = touched(Speed, Ground) | retreated | hopped | too_fast | too_rough | low_fuel

pub fn Outcome.is_retreat(self) -> Bool { self is :retreated | :hopped }

pub fn Outcome.is_abort(self) -> Bool { self is :too_fast | :too_rough | :low_fuel }

pub fn Outcome.next_start(self) -> Start {
  if self is :hopped { :after_hop } else { :from_top }
}

pub type Mode = falling | hovering | leaving(Outcome)

pub data Probe {
  height: Micrometers,
  speed: Speed,
  fuel: Milligrams,
  mode: Mode,
  // What its camera has seen.
  ground: Ground? = none,
}

pub fn Probe.released(site: Site, fuel: Milligrams) -> Probe {
  Probe { height: site.start_height, speed: 0, fuel, mode: :falling }
}

pub fn Probe.after_hop(fuel: Milligrams) -> Probe {
  Probe { height: hop_height, speed: 0, fuel, mode: :hovering, ground: :smooth }
}

pub fn Probe.outcome(self) -> Outcome? {
  if @mode is :leaving(outcome) { outcome } else { none }
}

pub fn Probe.has_left(self) -> Bool { @mode is :leaving(_) }

pub fn Probe.has_retreated(self) -> Bool { @mode is :leaving(outcome) and outcome.is_retreat() }

pub fn Probe.has_aborted(self) -> Bool { @mode is :leaving(outcome) and outcome.is_abort() }

// Whether it has finished braking, and now only drifts.
pub fn Probe.is_holding(self) -> Bool { @mode is :hovering and @speed < cm_per_second }

// What the screens say that the probe is doing.
pub type Activity = falling | braking | hovering | leaving(Outcome)

pub fn Probe.activity(self) -> Activity {
  match @mode {
    :falling => :falling
    :hovering => if @is_holding() { :hovering } else { :braking }
    :leaving(outcome) => :leaving(outcome)
  }
}

// The limits as the screens announce them.
spec fn Probe.is_speeding(self) -> Bool { @height < 20_000_000 and @speed > 300_000 }

spec fn Probe.is_too_fast_for(self, ground: Ground) -> Bool {
  ground is :rough and @height < 5_000_000 and @speed > 150_000
}

pub spec fn Probe.is_safe(self, ground: Ground) -> Bool {
  match @mode {
    :falling | :hovering => {
      @height > 0 and not @is_speeding() and not @is_too_fast_for(ground) and @fuel > 2_000_000
    }
    :leaving(:touched(speed, :smooth)) => ground is :smooth and speed <= 300_000 and @fuel > 0
    :leaving(:touched(speed, :rough)) => ground is :rough and speed <= 150_000 and @fuel > 0
    :leaving(:too_rough) => ground is :rough and @fuel > 0
    :leaving(_) => @fuel > 0
  }
}

// The camera is never wrong, and has seen the ground whenever the probe is under 20 m.
pub spec fn Probe.sees_truly(self, ground: Ground) -> Bool {
  if @ground is some(seen) { seen == ground } else { @height >= 20_000_000 }
}

// Returns the probe one second later. It obeys the commands that reach it, in order, then moves and
// looks down, and then checks its limits.
pub fn Probe.after_second(
  self,
  site: Site,
  commands: [Command],
  pull: Pull,
  ground: Ground,
) -> Probe {
  claim if @is_safe(ground) and site.allows(pull) { result.is_safe(ground) }
  claim if @has_left() { result.mode == @mode }
  claim if result.height < 20_000_000 { result.ground == ground } else { result.ground == @ground }

  // It leaves only when it's told to, touches the ground or reaches a limit.
  claim if not @has_left() {
    unchecked = @after_commands(commands).moved(site, pull, ground)
    match result.mode {
      :leaving(:retreated) => commands.has(:retreat) and @ground != :rough
      :leaving(:hopped) => commands.has(:retreat) and @ground == :rough
      :leaving(:too_fast) => unchecked.is_speeding()
      :leaving(:too_rough) => unchecked.is_too_fast_for(ground) and not unchecked.is_speeding()
      :leaving(:low_fuel) => unchecked.fuel <= 2_000_000
      :leaving(:touched(speed, _)) => unchecked.height == 0 and speed == unchecked.speed
      :falling | :hovering => result == unchecked
    }
  }

  next = @after_commands(commands).moved(site, pull, ground)
  if next.reason_to_leave(ground) is some(outcome) { next.leaving(outcome) } else { next }
}

// Like `after_second`, for a probe that the ground doesn't stop. Returns none if it's past a limit.
pub fn Probe.after_second_headlong(
  self,
  site: Site,
  commands: [Command],
  pull: Pull,
  ground: Ground,
) -> Probe? {
  next = @after_commands(commands).moved(site, pull, ground)
  reason = next.reason_to_leave(ground) else return next

  // A touch comes before the fuel limit, and so would hide it from a probe that flies on.
  if reason.is_abort() or next.is_low_on_fuel() { none } else { next }
}

pub fn Probe.after_commands(self, commands: [Command]) -> Probe {
  claim result.has_obeyed(self, commands)

  var probe = self
  for command in commands { probe = probe.obeying(command) }
  probe
}

// A retreat is final, and otherwise the last command decides.
spec fn Probe.has_obeyed(self, before: Probe, commands: [Command]) -> Bool {
  if before.has_left() or commands.size == 0 { return self == before }
  if commands.has(:retreat) {
    return @mode == :leaving(if before.ground == :rough { :hopped } else { :retreated })
      and @ground == before.ground
      and @height == before.height
      and @speed == -escape_speed
      and @fuel == before.fuel - escape_burn
  }

  mode: Mode = if commands[commands.size - 1] is :hover { :hovering } else { :falling }
  self == Probe { ..before, mode }
}

fn Probe.obeying(self, command: Command) -> Probe {
  if @has_left() { return self }
  match command {
    :proceed => Probe { ..self, mode: :falling }
    :hover => Probe { ..self, mode: :hovering }
    :retreat => @leaving(if @ground == :rough { :hopped } else { :retreated })
  }
}

fn Probe.moved(self, site: Site, pull: Pull, ground: Ground) -> Probe {
  speed = match @mode {
    :falling => @speed + pull
    :hovering => max(@speed + pull - braking, (pull - site.usual_pull) * hover_drift)
    :leaving(_) => @speed
  }

  height = max(@height - speed, 0)
  seen: Ground? = if height < camera_range { ground } else { @ground }
  Probe { height, speed, fuel: @fuel - @burn(pull), mode: @mode, ground: seen }
}

// The fuel for one second.
fn Probe.burn(self, pull: Pull) -> Milligrams {
  match @mode {
    :falling => falling_burn
    :hovering => if @is_holding() { holding_burn_per_pull * pull } else { braking_burn }
    :leaving(_) => 0
  }
}

// The speed limits come first, so reaching the ground too fast collects nothing.
fn Probe.reason_to_leave(self, ground: Ground) -> Outcome? {
  if @has_left() { return none }
  if @height < slow_zone and @speed > speed_limit { return :too_fast }
  if ground is :rough and @height < rough_zone and @speed > rough_speed_limit { return :too_rough }
  if @height == 0 { return :touched(@speed, ground) }
  if @is_low_on_fuel() { return :low_fuel }
  none
}

fn Probe.is_low_on_fuel(self) -> Bool { @fuel <= fuel_reserve }

fn Probe.leaving(self, outcome: Outcome) -> Probe {
  Probe { ..self, speed: -escape_speed, fuel: @fuel - escape_burn, mode: :leaving(outcome) }
}

// Whether this probe is at least as far through its descent as the other.
pub spec fn Probe.is_ahead_of(self, other: Probe) -> Bool {
  if @has_left() { return true }
  @mode == other.mode and @height <= other.height and @speed >= other.speed and @fuel <= other.fuel
}

// Under the same commands, a stronger pull over ground that's no smoother keeps a probe ahead, and
// its lead in height never shrinks. That's why two flights are enough to bound all the others.
pub proof fn stronger_pull_stays_ahead(
  site: Site,
  commands: [Command],
  ahead: Probe,
  stronger: Pull,
  rougher: Ground,
  behind: Probe,
  weaker: Pull,
  smoother: Ground,
) {
  require ahead.is_ahead_of(behind)
  require site.allows(stronger), site.allows(weaker), stronger >= weaker
  require rougher is :rough or smoother is :smooth

  spec first = ahead.after_second(site, commands, stronger, rougher)
  spec second = behind.after_second(site, commands, weaker, smoother)
  claim first.is_ahead_of(second)
  claim first.has_left() or second.height - first.height >= behind.height - ahead.height
}

// A harder touch scatters the dust, so the sample shrinks steadily to a tenth at the speed limit.
pub fn Outcome.sample(self, site: Site) -> Grams {
  :touched(speed, ground) = self else return 0
  excess = max(speed - gentle_touch, 0)
  grams = site.full_sample - site.full_sample * 9 * excess / (10 * (speed_limit - gentle_touch))
  if ground is :rough { grams / 2 } else { grams }
}
