// One sampling attempt: the real probe, mission control, and the slow link between them. The real
// flight is private to this module, and leaves it only as signals that have had time to arrive.
part attempt/promises, attempt/lemmas

import ./asteroid { Ground }
import ./choices { Choice, forecast_if_sent }
import ./control { Control, Report }
import ./events { had_event, has_event }
import ./forecast { Estimate, Forecast }
import ./probe { Command, Probe, fuel_reserve, seconds_between_reports }
import ./site { Site }
import ./units { Milligrams, Pull }

pub type Attempt {
  pub readonly control: Control,
  seed: u64,
  ground: Ground,
  // The real probe at each second so far.
  track: List<Probe>,
}
  claim @track.size == @control.now + 1
  claim every state in @track { state.is_safe(@ground) }
  claim every state in @track { state.sees_truly(@ground) }
  // Reports are true, and every one that could have arrived has, once and in order.
  claim every index, report in @control.reports { report.time == 15 * index }
  claim @control.last_report().time == (@control.now - @control.site.delay) / 15 * 15
  claim every report in @control.reports { report.probe == @track[report.time] }
  // In each second, the probe obeys just the commands that were sent one delay before.
  claim every time in 0..@control.now {
    site = @control.site
    commands: [Command] = if time < site.delay { [] } else { @control.sent[time - site.delay] }
    asteroid.pull_at(site, @seed, time) returns _
      and becomes(
        @track[time],
        @track[time + 1],
        site,
        commands,
        asteroid.pull_at(site, @seed, time),
        @ground,
      )
  }
  // The past is never rewritten.
  claim every method { @continues(old self) }

// Only claims can call this, so it gives nothing away.
pub spec fn Attempt.real_at(self, time: Int) -> Probe? { @track.get(time) }

// Whether this is the same attempt as `earlier`, at the same moment or a later one.
pub spec fn Attempt.continues(self, earlier: Attempt) -> Bool {
  then = earlier.control.now
  @control.site == earlier.control.site
    and @seed == earlier.seed
    and @ground == earlier.ground
    and @control.now >= then
    and (every time in 0..=then { @track[time] == earlier.track[time] })
    and (every time in 0..then { @control.sent[time] == earlier.control.sent[time] })
    and control.begins_with(@control.sent[then], earlier.control.sent[then])
}

spec fn becomes(
  before: Probe,
  after: Probe,
  site: Site,
  commands: [Command],
  pull: Pull,
  ground: Ground,
) -> Bool {
  before.after_second(site, commands, pull, ground) returns _
    and after == before.after_second(site, commands, pull, ground)
}

// The probe has already been falling for one delay when its first report arrives.
pub fn Attempt.new(site: Site, fuel: Milligrams, seed: u64, ground: Ground) -> Attempt {
  require fuel > fuel_reserve

  claim result.control.site == site and result.real_at(0) == Probe.released(site, fuel)
  claim result.control.now == site.delay
  claim every commands in result.control.sent { commands.is_empty() }

  Attempt.starting_from(Probe.released(site, fuel), site, seed, ground)
}

pub fn Attempt.after_hop(site: Site, fuel: Milligrams, seed: u64) -> Attempt {
  require fuel > fuel_reserve

  claim result.control.site == site and result.real_at(0) == Probe.after_hop(fuel)
  claim result.control.now == site.delay
  claim every commands in result.control.sent { commands.is_empty() }

  Attempt.starting_from(Probe.after_hop(fuel), site, seed, :smooth)
}

fn Attempt.starting_from(start: Probe, site: Site, seed: u64, ground: Ground) -> Attempt {
  proved require start.is_safe(ground), start.sees_truly(ground)

  claim result.control.site == site and result.real_at(0) == start
  claim result.control.now == site.delay
  claim every commands in result.control.sent { commands.is_empty() }

  var track: List<Probe> = [start]
  for time in 0..site.delay {
    track.push(track[time].after_second(site, [], asteroid.pull_at(site, seed, time), ground))
  }

  Attempt { control: Control.new(site, track[0]), seed, ground, track }
}

pub fn Attempt.send(edit self, command: Command) {
  claim @control.now == old @control.now
  claim every time in 0..@control.now { @control.sent[time] == (old @control.sent)[time] }
  claim @control.sent[@control.now] == (old @control.sent)[@control.now] + [command]

  @control.send(command)
}

// Lets one second pass, at both ends of the link.
pub fn Attempt.tick(edit self) {
  claim @control.now == old @control.now + 1 and @control.sent[@control.now].is_empty()
  claim every time in 0..@control.now { @control.sent[time] == (old @control.sent)[time] }
  claim has_event(@control) == had_event(@control, @control.now)
  claim every time in 0..@control.now { had_event(@control, time) == had_event(old @control, time) }
  claim every time in @control.site.delay..@control.now {
    @control.as_of(time) == (old @control).as_of(time)
  }

  (site, now) = (@control.site, @control.now)
  pull = asteroid.pull_at(site, @seed, now)
  @track.push(@track[now].after_second(site, @control.arriving(now), pull, @ground))
  @control.tick()

  time = @control.now - site.delay
  if time % seconds_between_reports == 0 { @control.receive(Report { time, probe: @track[time] }) }
}

// The real probe at each second, as far as a signal could have brought it.
pub fn Attempt.recording(self) -> List<Probe> {
  claim result.size - 1 + @control.site.delay == @control.now
  claim every time, state in result { state == @real_at(time) }

  copy @track[..@control.now - @control.site.delay + 1]
}
