// The prediction. It flies the last report forward through the commands that were sent, once under
// the site's weakest pull and once under its strongest. The real probe is between the two.
// Until a report shows the ground, the first flies over smooth ground and the second over rough.
import ./asteroid { Ground }
import ./control { Control }
import ./probe { Command, Probe }
import ./site { Site }
import ./units { Pull, Seconds }

pub data Estimate { weak: Probe, strong: Probe, risk: Risk }

// The strong flight may touch down where a slower probe goes on to abort. So a third one flies on
// headlong, under the strongest pull and as if the ground didn't stop it. No probe aborts while
// that one is within the safety limits.
pub type Risk = within_limits(headlong: Probe) | may_have_aborted

fn Estimate.exactly(probe: Probe) -> Estimate {
  risk: Risk = if probe.has_aborted() { :may_have_aborted } else { :within_limits(probe) }
  Estimate { weak: probe, strong: probe, risk }
}

pub fn Estimate.may_have_aborted(self) -> Bool { @risk is :may_have_aborted }

pub spec fn Estimate.contains(self, real: Probe) -> Bool {
  @strong.is_ahead_of(real) and real.is_ahead_of(@weak) and @warns_of(real)
}

spec fn Estimate.warns_of(self, real: Probe) -> Bool {
  :within_limits(headlong) = @risk else return true
  match real.mode {
    :leaving(:too_fast | :too_rough | :low_fuel) => false
    :leaving(_) => true
    :falling | :hovering => not headlong.has_left() and headlong.is_ahead_of(real)
  }
}

spec fn Estimate.width(self) -> Int { @weak.height - @strong.height }

// The range of heights never narrows while the probe is sure to be there.
spec fn never_narrows(estimates: [Estimate]) -> Bool {
  every i in 1..estimates.size {
    estimates[i].strong.has_left() or estimates[i].width() >= estimates[i - 1].width()
  }
}

pub fn Estimate.after_second(self, known: Control, commands: [Command]) -> Estimate {
  (site, smoothest, roughest) = (known.site, known.smoothest_ground(), known.roughest_ground())
  Estimate {
    weak: @weak.after_second(site, commands, site.weakest_pull(), smoothest),
    strong: @strong.after_second(site, commands, site.strongest_pull(), roughest),
    risk: @risk.after_second(site, commands, roughest),
  }
}

fn Risk.after_second(self, site: Site, commands: [Command], ground: Ground) -> Risk {
  :within_limits(headlong) = self else return :may_have_aborted
  match headlong.after_second_headlong(site, commands, site.strongest_pull(), ground) {
    some(next) => :within_limits(next)
    none => :may_have_aborted
  }
}

pub spec fn follows_commands(estimates: [Estimate], start: Int, known: Control) -> Bool {
  every i in 1..estimates.size {
    known.arriving(start + i - 1) returns _
      and estimates[i - 1].after_second(known, known.arriving(start + i - 1)) returns _
      and estimates[i] == estimates[i - 1].after_second(known, known.arriving(start + i - 1))
  }
}

// An estimate that holds the real probe still holds it a second later, whatever the pull, and on
// any ground that the reports allow.
pub proof fn still_contains(
  estimate: Estimate,
  real: Probe,
  known: Control,
  commands: [Command],
  pull: Pull,
  ground: Ground,
) {
  require estimate.contains(real), known.site.allows(pull)
  require known.ground() is none or known.ground() == ground

  claim estimate.after_second(known, commands)
    .contains(real.after_second(known.site, commands, pull, ground))
}

// Has an estimate for each second from `start`, which is the time of the last report.
pub data Forecast { start: Size, estimates: List<Estimate> }

// Supposes that nothing more is sent.
pub fn Forecast.new(known: Control, until: Seconds) -> Forecast {
  claim result.start == known.last_report().time
  claim result.estimates.size == max(until - result.start, 0) + 1
  claim result.estimates[0] == Estimate.exactly(known.last_report().probe)
  claim follows_commands(result.estimates, result.start, known)

  claim never_narrows(result.estimates)
  claim result.keeps_its_warning()

  report = known.last_report()
  var estimate = Estimate.exactly(report.probe)
  var estimates: List<Estimate> = [estimate]
  for time in report.time..until {
    // The strong flight keeps its lead, which is why the range never narrows.
    invariant estimate.strong.is_ahead_of(estimate.weak)
    invariant estimates.size == time - report.time + 1 and estimates[time - report.time] == estimate

    spec site = known.site
    proof probe.stronger_pull_stays_ahead(
      site,
      known.arriving(time),
      estimate.strong,
      site.strongest_pull(),
      known.roughest_ground(),
      estimate.weak,
      site.weakest_pull(),
      known.smoothest_ground(),
    )

    estimate = estimate.after_second(known, known.arriving(time))
    estimates.push(estimate)
  }

  Forecast { start: report.time, estimates }
}

pub fn Forecast.at(self, time: Seconds) -> Estimate { @estimates[time - @start] }

// The time of the last estimate.
pub fn Forecast.end(self) -> Seconds { @start + @estimates.size - 1 }

pub fn Forecast.last(self) -> Estimate { @estimates[@estimates.size - 1] }

pub spec fn Forecast.keeps_its_warning(self) -> Bool {
  every estimate in @estimates {
    if estimate.may_have_aborted() { @last().may_have_aborted() }
  }
}
