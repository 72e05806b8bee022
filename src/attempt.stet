// One sampling attempt: the real probe, mission control, and the slow link between them. The real
// flight is private to this module, and leaves it only as signals that have had time to arrive.
import ./asteroid { Ground }
import ./choices { Choice, forecast_if_sent }
import ./control { Control, Report }
import ./events { had_event, has_event }
import ./forecast { Forecast }
import ./probe { Command, Probe, fuel_reserve, seconds_between_reports }
import ./site { Site }
import ./units { Milligrams, Pull }

pub type Attempt {
  pub readonly control: Control,
  seed: u64,
  ground: Ground,
  // The real probe at each second so far.
  track: List<Probe>,
}
  claim @track.size == @control.now + 1
  claim every state in @track { state.is_safe(@ground) }
  claim every state in @track { state.sees_truly(@ground) }
  // Reports are true, and every one that could have arrived has, once and in order.
  claim every index, report in @control.reports { report.time == 15 * index }
  claim @control.last_report().time == (@control.now - @control.site.delay) / 15 * 15
  claim every report in @control.reports { report.probe == @track[report.time] }
  // In each second, the probe obeys just the commands that were sent one delay before.
  claim every time in 0..@control.now {
    site = @control.site
    commands: [Command] = if time < site.delay { [] } else { @control.sent[time - site.delay] }
    asteroid.pull_at(site, @seed, time) returns _
      and becomes(
        @track[time],
        @track[time + 1],
        site,
        commands,
        asteroid.pull_at(site, @seed, time),
        @ground,
      )
  }
  // The past is never rewritten.
  claim every method { @continues(old self) }

// Only claims can call this, so it gives nothing away.
pub spec fn Attempt.real_at(self, time: Int) -> Probe? { @track.get(time) }

// Whether this is the same attempt as `earlier`, at the same moment or a later one.
pub spec fn Attempt.continues(self, earlier: Attempt) -> Bool {
  then = earlier.control.now
  @control.site == earlier.control.site
    and @seed == earlier.seed
    and @ground == earlier.ground
    and @control.now >= then
    and (every time in 0..=then { @track[time] == earlier.track[time] })
    and (every time in 0..then { @control.sent[time] == earlier.control.sent[time] })
    and control.begins_with(@control.sent[then], earlier.control.sent[then])
}

// So it holds across any number of calls, including none.
pub proof fn continues_through(first: Attempt, second: Attempt, third: Attempt) {
  require second.continues(first), third.continues(second)

  claim first.continues(first) and third.continues(first)
}

spec fn becomes(
  before: Probe,
  after: Probe,
  site: Site,
  commands: [Command],
  pull: Pull,
  ground: Ground,
) -> Bool {
  before.after_second(site, commands, pull, ground) returns _
    and after == before.after_second(site, commands, pull, ground)
}

// The probe has already been falling for one delay when its first report arrives.
pub fn Attempt.new(site: Site, fuel: Milligrams, seed: u64, ground: Ground) -> Attempt {
  require fuel > fuel_reserve

  claim result.control.site == site and result.real_at(0) == Probe.released(site, fuel)
  claim result.control.now == site.delay
  claim every commands in result.control.sent { commands.is_empty() }

  Attempt.starting_from(Probe.released(site, fuel), site, seed, ground)
}

pub fn Attempt.after_hop(site: Site, fuel: Milligrams, seed: u64) -> Attempt {
  require fuel > fuel_reserve

  claim result.control.site == site and result.real_at(0) == Probe.after_hop(fuel)
  claim result.control.now == site.delay
  claim every commands in result.control.sent { commands.is_empty() }

  Attempt.starting_from(Probe.after_hop(fuel), site, seed, :smooth)
}

fn Attempt.starting_from(start: Probe, site: Site, seed: u64, ground: Ground) -> Attempt {
  proved require start.is_safe(ground), start.sees_truly(ground)

  claim result.control.site == site and result.real_at(0) == start
  claim result.control.now == site.delay
  claim every commands in result.control.sent { commands.is_empty() }

  var track: List<Probe> = [start]
  for time in 0..site.delay {
    track.push(track[time].after_second(site, [], asteroid.pull_at(site, seed, time), ground))
  }

  Attempt { control: Control.new(site, track[0]), seed, ground, track }
}

pub fn Attempt.send(edit self, command: Command) {
  claim @control.now == old @control.now
  claim every time in 0..@control.now { @control.sent[time] == (old @control.sent)[time] }
  claim @control.sent[@control.now] == (old @control.sent)[@control.now] + [command]

  @control.send(command)
}

// Lets one second pass, at both ends of the link.
pub fn Attempt.tick(edit self) {
  claim @control.now == old @control.now + 1 and @control.sent[@control.now].is_empty()
  claim every time in 0..@control.now { @control.sent[time] == (old @control.sent)[time] }
  claim has_event(@control) == had_event(@control, @control.now)
  claim every time in 0..@control.now { had_event(@control, time) == had_event(old @control, time) }
  claim every time in @control.site.delay..@control.now {
    @control.as_of(time) == (old @control).as_of(time)
  }

  (site, now) = (@control.site, @control.now)
  pull = asteroid.pull_at(site, @seed, now)
  @track.push(@track[now].after_second(site, @control.arriving(now), pull, @ground))
  @control.tick()

  time = @control.now - site.delay
  if time % seconds_between_reports == 0 { @control.receive(Report { time, probe: @track[time] }) }
}

// The real probe at each second, as far as a signal could have brought it.
pub fn Attempt.recording(self) -> List<Probe> {
  claim result.size - 1 + @control.site.delay == @control.now
  claim every time, state in result { state == @real_at(time) }

  copy @track[..@control.now - @control.site.delay + 1]
}

// Nothing shows early. If two probes flew alike until one delay ago, under the same commands, then
// mission control holds just the same for both, however they've differed since.
pub proof fn recent_flight_is_hidden(one: Attempt, other: Attempt) {
  require one.control.site == other.control.site, one.control.sent == other.control.sent
  require every time in 0..=one.control.now - one.control.site.delay {
    one.real_at(time) == other.real_at(time)
  }

  claim one.control == other.control
}

// Whether these have the same start, the same pull and the same commands. The ground may differ.
spec fn Attempt.is_flown_like(self, other: Attempt) -> Bool {
  @control.site == other.control.site
    and @seed == other.seed
    and @track[0] == other.track[0]
    and @control.sent == other.control.sent
}

// Until the report of the ground arrives, mission control holds just the same on either kind.
pub proof fn unreported_ground_is_hidden(one: Attempt, other: Attempt) {
  require one.is_flown_like(other), one.control.ground() is none

  claim one.control == other.control

  unseen_ground_changes_nothing(one, other, one.control.last_report().time)
}

proof fn unseen_ground_changes_nothing(one: Attempt, other: Attempt, until: Size) {
  require one.is_flown_like(other), until <= one.control.now, one.track[until].ground is none

  claim every time in 0..=until { one.track[time] == other.track[time] }

  if until > 0 { unseen_ground_changes_nothing(one, other, until - 1) }
}

// From any moment on, the commands alone decide the rest of an attempt.
pub proof fn same_commands_same_flight(earlier: Attempt, one: Attempt, other: Attempt) {
  require one.continues(earlier), other.continues(earlier), one.control.sent == other.control.sent

  claim one == other

  tracks_agree(one, other, one.control.now)
}

proof fn tracks_agree(one: Attempt, other: Attempt, until: Size) {
  require one.is_flown_like(other), one.ground == other.ground, until <= one.control.now

  claim every time in 0..=until { one.track[time] == other.track[time] }

  if until > 0 { tracks_agree(one, other, until - 1) }
}

// Looking back gives just what mission control held at the end of that second.
pub proof fn hindsight_is_exact(earlier: Attempt, later: Attempt) {
  spec then = earlier.control.now

  require later.continues(earlier), later.control.sent[then] == earlier.control.sent[then]

  claim later.control.as_of(then) == earlier.control

  (reports, delay) = (later.control.reports, later.control.site.delay)
  (had, since) = (reports[..earlier.control.reports.size], reports[earlier.control.reports.size..])
  prove had == earlier.control.reports
  prove reports == had + since
  prove had.filter(report => report.time + delay <= then) == had
  prove since.filter(report => report.time + delay <= then).size == 0
  prove (had + since).filter(report => report.time + delay <= then) == had
}

// Whether any command that was sent after `earlier` has acted on the probe by `time`.
spec fn Attempt.has_new_orders(self, earlier: Attempt, time: Int) -> Bool {
  then = earlier.control.now
  any sent_at in then..time - @control.site.delay {
    @control.sent[sent_at].size > if sent_at == then { earlier.control.sent[then].size } else { 0 }
  }
}

// The prediction doesn't lie. One that's made at any moment holds the real probe from the last
// report on, through now and into the future, until a command that's sent later acts on it.
pub proof fn forecast_comes_true(earlier: Attempt, later: Attempt, until: Size, time: Size) {
  require later.continues(earlier)
  require earlier.control.last_report().time <= time <= later.control.now, time <= until
  require not later.has_new_orders(earlier, time)

  claim Forecast.new(earlier.control, until).at(time).contains(later.track[time])

  // No abort comes without a warning.
  claim if later.track[time].has_aborted() {
    Forecast.new(earlier.control, until).at(time).may_have_aborted()
  }

  if time > earlier.control.last_report().time {
    forecast_comes_true(earlier, later, until, time - 1)
    estimate = Forecast.new(earlier.control, until).at(time - 1)
    pull = asteroid.pull_at(later.control.site, later.seed, time - 1)
    commands = earlier.control.arriving(time - 1)
    forecast.still_contains(
      estimate,
      later.track[time - 1],
      earlier.control,
      commands,
      pull,
      later.ground,
    )
  }
}

// No new command can act within one delay, so up to the chart's "arrival" line it holds whatever is
// sent.
pub proof fn forecast_contains_real_probe(
  earlier: Attempt,
  later: Attempt,
  until: Size,
  time: Size,
) {
  require later.continues(earlier)
  require earlier.control.last_report().time <= time <= later.control.now, time <= until
  require time <= earlier.control.now + earlier.control.site.delay

  claim Forecast.new(earlier.control, until).at(time).contains(later.track[time])

  forecast_comes_true(earlier, later, until, time)
}

// Whether this command was sent at the moment of `earlier`, and nothing since.
spec fn Attempt.has_sent_only(self, command: Command, earlier: Attempt) -> Bool {
  then = earlier.control.now
  @continues(earlier)
    and @control.sent[then] == earlier.control.sent[then] + [command]
    and every time in then + 1..=@control.now { @control.sent[time].size == 0 }
}

// If a row of "If you send now" looks safe, and the player sends that command and nothing more, the
// probe doesn't abort until the command has brought it to a stop. A touch or a retreat is final.
pub proof fn safe_choice_never_aborts(earlier: Attempt, later: Attempt, command: Command) {
  spec arrival = earlier.control.now + earlier.control.site.delay

  require Choice.new(earlier.control, command).looks_safe(), later.has_sent_only(command, earlier)
  require every time in arrival + 1..later.control.now { not later.track[time].is_holding() }

  claim not later.track[later.control.now].has_aborted()

  if later.control.now <= arrival {
    forecast_comes_true(earlier, later, arrival, later.control.now)
  } else {
    forecast_if_sent_comes_true(earlier, later, command, later.control.now)
  }
}

// Whether an answer to a stop could have reached the probe before `time`. That takes one delay for
// a report of the stop, made after `arrival`, and another for the answer.
spec fn Attempt.could_have_answered(self, arrival: Int, time: Int) -> Bool {
  any report in @control.reports {
    report.time > arrival
      and report.probe.is_holding()
      and report.time + 2 * @control.site.delay < time
  }
}

// After a hover that looks safe, the probe doesn't abort before the player can answer its stop.
pub proof fn safe_hover_leaves_time_to_answer(earlier: Attempt, later: Attempt) {
  spec arrival = earlier.control.now + earlier.control.site.delay

  require Choice.new(earlier.control, :hover).looks_safe(), later.has_sent_only(:hover, earlier)
  require not later.could_have_answered(arrival, later.control.now)

  claim not later.track[later.control.now].has_aborted()

  if later.control.now <= arrival {
    forecast_comes_true(earlier, later, arrival, later.control.now)
  } else {
    forecast_if_sent_comes_true(earlier, later, :hover, later.control.now)
  }
}

// It holds the real probe to its end, and by then the probe has left for good, unless the player
// could have answered its stop.
proof fn forecast_if_sent_comes_true(
  earlier: Attempt,
  later: Attempt,
  command: Command,
  time: Size,
) {
  spec ahead = forecast_if_sent(earlier.control, command)

  require later.has_sent_only(command, earlier), not ahead.last().may_have_aborted()
  require ahead.start <= time <= later.control.now
  require not later.could_have_answered(ahead.start - 1, time)

  claim not later.track[time].has_aborted()
  claim if time < ahead.start + ahead.estimates.size {
    ahead.at(time).contains(later.track[time])
  } else {
    later.track[time].has_left()
  }

  decreases time

  (site, real) = (later.control.site, later.track[time - 1])
  (commands, pull) =
    (later.control.arriving(time - 1), asteroid.pull_at(site, later.seed, time - 1))
  if time == ahead.start {
    forecast_comes_true(earlier, later, time - 1, time - 1)
    forecast.still_contains(
      Forecast.new(earlier.control, time - 1).at(time - 1),
      real,
      earlier.control,
      commands,
      pull,
      later.ground,
    )
  } else {
    forecast_if_sent_comes_true(earlier, later, command, time - 1)
    if time < ahead.start + ahead.estimates.size {
      forecast.still_contains(
        ahead.at(time - 1),
        real,
        earlier.control,
        commands,
        pull,
        later.ground,
      )
    } else if not ahead.last().weak.has_left() {
      reported_at = ahead.start + ahead.estimates.size - 1 - 2 * site.delay
      forecast_if_sent_comes_true(earlier, later, command, reported_at)
      prove later.control.reports[reported_at / 15].time == reported_at
      leaving_is_final(later, reported_at, time - 1)
    }
  }
}

proof fn leaving_is_final(flight: Attempt, left_at: Size, time: Size) {
  require left_at <= time <= flight.control.now, flight.track[left_at].has_left()

  claim flight.track[time].has_left()

  if time > left_at { leaving_is_final(flight, left_at, time - 1) }
}
