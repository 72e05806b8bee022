// The prediction. It flies the last report forward through the commands that were sent, once under
// the site's weakest pull and once under its strongest. The real probe is between the two.
// Until a report shows the ground, the first flies over smooth ground and the second over rough.
import ./asteroid { Ground }
import ./control { Control }
import ./probe { Command, Outcome, Probe, seconds_between_reports }
import ./units { Micrometers, Pull, Seconds }

// The strong flight may touch down where a slower probe goes on to abort. So `headlong` flies on
// under the strongest pull as if the ground didn't stop it, and is none once it has passed a limit.
pub data Estimate { weak: Probe, strong: Probe, headlong: Probe? = none }

fn Estimate.exactly(probe: Probe) -> Estimate {
  Estimate { weak: probe, strong: probe, headlong: if probe.has_aborted() { none } else { probe } }
}

pub fn Estimate.may_have_aborted(self) -> Bool { @headlong is none }

pub spec fn Estimate.contains(self, real: Probe) -> Bool {
  @strong.is_ahead_of(real) and real.is_ahead_of(@weak) and @warns_of(real)
}

spec fn Estimate.warns_of(self, real: Probe) -> Bool {
  headlong = @headlong else return true
  match real.mode {
    :leaving(:too_fast | :too_rough | :low_fuel) => false
    :leaving(_) => true
    :falling | :hovering => not headlong.has_left() and headlong.is_ahead_of(real)
  }
}

spec fn Estimate.width(self) -> Int { @weak.height - @strong.height }

// The range of heights never narrows while the probe is sure to be there.
spec fn never_narrows(estimates: [Estimate]) -> Bool {
  every i in 1..estimates.size {
    estimates[i].strong.has_left() or estimates[i].width() >= estimates[i - 1].width()
  }
}

fn Estimate.after_second(self, known: Control, commands: [Command]) -> Estimate {
  (site, smoothest, roughest) = (known.site, known.smoothest_ground(), known.roughest_ground())
  Estimate {
    weak: @weak.after_second(site, commands, site.weakest_pull(), smoothest),
    strong: @strong.after_second(site, commands, site.strongest_pull(), roughest),
    headlong: @headlong?.after_second_headlong(site, commands, site.strongest_pull(), roughest),
  }
}

spec fn follows_commands(estimates: [Estimate], start: Int, known: Control) -> Bool {
  every i in 1..estimates.size {
    known.arriving(start + i - 1) returns _
      and estimates[i - 1].after_second(known, known.arriving(start + i - 1)) returns _
      and estimates[i] == estimates[i - 1].after_second(known, known.arriving(start + i - 1))
  }
}

// An estimate that holds the real probe still holds it a second later, whatever the pull, and on
// any ground that the reports allow.
pub proof fn still_contains(
  estimate: Estimate,
  real: Probe,
  known: Control,
  commands: [Command],
  pull: Pull,
  ground: Ground,
) {
  require estimate.contains(real), known.site.allows(pull)
  require known.ground() is none or known.ground() == ground

  claim estimate.after_second(known, commands)
    .contains(real.after_second(known.site, commands, pull, ground))
}

// Has an estimate for each second from `start`, which is the time of the last report.
pub data Forecast { start: Size, estimates: List<Estimate> }

// Supposes that nothing more is sent.
pub fn Forecast.new(known: Control, until: Seconds) -> Forecast {
  claim result.start == known.last_report().time
  claim result.estimates.size == max(until - result.start, 0) + 1
  claim result.estimates[0] == Estimate.exactly(known.last_report().probe)
  claim follows_commands(result.estimates, result.start, known)

  claim never_narrows(result.estimates)
  claim result.keeps_its_warning()

  report = known.last_report()
  var estimate = Estimate.exactly(report.probe)
  var estimates: List<Estimate> = [estimate]
  for time in report.time..until {
    // The strong flight keeps its lead, which is why the range never narrows.
    invariant estimate.strong.is_ahead_of(estimate.weak)
    invariant estimates.size == time - report.time + 1 and estimates[time - report.time] == estimate

    spec site = known.site
    proof probe.stronger_pull_stays_ahead(
      site,
      known.arriving(time),
      estimate.strong,
      site.strongest_pull(),
      known.roughest_ground(),
      estimate.weak,
      site.weakest_pull(),
      known.smoothest_ground(),
    )

    estimate = estimate.after_second(known, known.arriving(time))
    estimates.push(estimate)
  }

  Forecast { start: report.time, estimates }
}

pub fn Forecast.at(self, time: Seconds) -> Estimate { @estimates[time - @start] }

pub fn Forecast.last(self) -> Estimate { @estimates[@estimates.size - 1] }

spec fn Forecast.keeps_its_warning(self) -> Bool {
  every estimate in @estimates {
    if estimate.may_have_aborted() { @last().may_have_aborted() }
  }
}

// What would come of a command.
pub type Prospect =
  | holds(Micrometers)
  | leaves(Outcome)
  | retreats_for_good  // It leaves too little fuel for another try.
  | too_late           // The probe leaves before the command arrives.

// What would come of sending this command now and nothing after it, under the weakest pull and
// under the strongest. Both suppose smooth ground until a report says rough.
pub fn prospects(known: Control, command: Command) -> (Prospect, Prospect) {
  (
    prospect(known, command, known.site.weakest_pull()),
    prospect(known, command, known.site.strongest_pull()),
  )
}

fn prospect(known: Control, command: Command, pull: Pull) -> Prospect {
  (site, ground) = (known.site, known.smoothest_ground())
  (report, arrival) = (known.last_report(), known.now + site.delay)
  var flying = report.probe
  for time in report.time..arrival {
    flying = flying.after_second(site, known.arriving(time), pull, ground)
  }

  on_arrival = flying.after_commands(known.arriving(arrival))
  if on_arrival.has_left() { return :too_late }

  // A fall ends at the ground, and braking ends in a hold.
  flying = on_arrival.after_second(site, [command], pull, ground)
  loop {
    if flying.outcome() is some(outcome) {
      has_fuel = site.can_be_tried_on(flying.fuel, outcome.next_start())
      return if outcome.is_retreat() and not has_fuel {
        :retreats_for_good
      } else {
        :leaves(outcome)
      }
    }

    if flying.is_holding() { return :holds(flying.height) }
    flying = flying.after_second(site, [], pull, ground)
  }
}

// A row of "If you send now". Its two prospects are only examples, since a pull that changes can do
// worse than any steady one. So it's marked if the probe may abort and neither of them warns.
pub data Choice { command: Command, weak: Prospect, strong: Prospect, is_marked: Bool }

pub fn Choice.new(known: Control, command: Command) -> Choice {
  claim if result.looks_safe() {
    Forecast.if_sent(known, command) returns _
      and not Forecast.if_sent(known, command).last().may_have_aborted()
  }

  (weak, strong) = prospects(known, command)
  is_marked = not weak.is_warning()
    and not strong.is_warning()
    and Forecast.if_sent(known, command).last().may_have_aborted()
  Choice { command, weak, strong, is_marked }
}

fn Prospect.is_warning(self) -> Bool {
  self is :leaves(:too_fast | :too_rough | :low_fuel) | :too_late
}

fn Choice.warns(self) -> Bool { @is_marked or @weak.is_warning() or @strong.is_warning() }

// The row shows no ABORT, no "too late" and no mark.
pub spec fn Choice.looks_safe(self) -> Bool {
  not @is_marked
    and @weak is not :leaves(:too_fast | :too_rough | :low_fuel) | :too_late
    and @strong is not :leaves(:too_fast | :too_rough | :low_fuel) | :too_late
}

// Whether some row looks safe, but wouldn't a second later if no report came and nothing was sent.
pub spec fn is_last_safe_second(known: Control) -> Bool {
  known.a_second_later() returns _ and any command: Command {
    Choice.new(known, command) returns _
      and Choice.new(known, command).looks_safe()
      and Choice.new(known.a_second_later(), command) returns _
      and not Choice.new(known.a_second_later(), command).looks_safe()
  }
}

pub fn is_last_chance(known: Control) -> Bool {
  claim result == is_last_safe_second(known)

  later = known.a_second_later()
  for command in Command.all {
    if Choice.new(later, command).warns() and not Choice.new(known, command).warns() { return true }
  }

  false
}

// The prediction if this command is sent now and nothing after it. It starts once the command has
// acted. It ends when the probe may have aborted, or is sure to have touched or retreated, or when
// an answer to the report of its latest stop would reach it.
pub fn Forecast.if_sent(known: Control, command: Command) -> Forecast {
  claim result.start == known.now + known.site.delay + 1 and result.estimates.size > 0
  claim after_arrival(known, command) returns _
  claim result.estimates[0] == after_arrival(known, command)
  claim follows_commands(result.estimates, result.start, known)
  claim result.is_settled(known.site.delay) and result.keeps_its_warning()

  start = known.now + known.site.delay + 1
  var ahead = Forecast { start, estimates: [after_arrival(known, command)] }
  while not ahead.is_settled(known.site.delay) {
    ahead.estimates.push(ahead.last().after_second(known, []))
  }

  ahead
}

fn after_arrival(known: Control, command: Command) -> Estimate {
  arrival = known.now + known.site.delay
  on_arrival = Forecast.new(known, arrival).at(arrival)
  on_arrival.after_second(known, known.arriving(arrival) + [command])
}

// No probe stops later than the headlong one, or leaves later than the weak one.
fn Forecast.is_settled(self, delay: Seconds) -> Bool {
  if @last().may_have_aborted() or @last().weak.has_left() { return true }

  // An answer that arrives in the last second is to a report that was made two delays before.
  reported_at = @start + @estimates.size - 1 - 2 * delay
  reported_at >= @start
    and reported_at % seconds_between_reports == 0
    and @at(reported_at).headlong is some(headlong)
    and headlong.is_holding()
}
