// The prediction. It flies the last report forward through the commands that were sent, once under
// the site's weakest pull and once under its strongest. The real probe is between the two.
import ./control { Control }
import ./probe { Command, Outcome, Probe }
import ./site { Site }
import ./units { Micrometers, Pull, Seconds }

pub data Estimate { weak: Probe, strong: Probe }

// Has an estimate for each second from `start`, which is the time of the last report.
pub data Forecast { start: Size, estimates: List<Estimate> }

// Supposes that nothing more is sent.
pub fn Forecast.new(known: Control, until: Seconds) -> Forecast {
  (site, report) = (known.site, known.last_report())
  var estimate = Estimate { weak: report.probe, strong: report.probe }
  var estimates: List<Estimate> = [estimate]
  for time in report.time..until {
    commands = known.arriving(time)
    estimate = Estimate {
      weak: estimate.weak.after_second(site, commands, site.weakest_pull()),
      strong: estimate.strong.after_second(site, commands, site.strongest_pull()),
    }

    estimates.push(estimate)
  }

  Forecast { start: report.time, estimates }
}

pub fn Forecast.at(self, time: Seconds) -> Estimate { @estimates[time - @start] }

// What would come of a command. It's `too_late` if the probe leaves before the command arrives.
pub type Prospect = holds(Micrometers) | leaves(Outcome) | too_late

// What would come of sending this command now and nothing after it, under the weakest pull and
// under the strongest.
pub fn prospects(known: Control, command: Command) -> (Prospect, Prospect) {
  (site, arrival) = (known.site, known.now + known.site.delay)
  estimate = Forecast.new(known, arrival).at(arrival)
  ahead = known.arriving(arrival)
  (
    prospect(site, estimate.weak.after_commands(ahead), command, site.weakest_pull()),
    prospect(site, estimate.strong.after_commands(ahead), command, site.strongest_pull()),
  )
}

fn prospect(site: Site, on_arrival: Probe, command: Command, pull: Pull) -> Prospect {
  if on_arrival.has_left() { return :too_late }

  // A fall ends at the ground, and braking ends in a hold.
  var flying = on_arrival.after_second(site, [command], pull)
  loop {
    if flying.outcome() is some(outcome) { return :leaves(outcome) }
    if flying.is_holding() { return :holds(flying.height) }
    flying = flying.after_second(site, [], pull)
  }
}
