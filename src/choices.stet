// The rows of "If you send now". Like the prediction, they go only by what mission control knows.
import ./control { Control }
import ./forecast { Estimate, Forecast, follows_commands }
import ./probe { Command, Outcome, seconds_between_reports }
import ./units { Micrometers, Pull, Seconds }

// What would come of a command.
pub type Prospect =
  | holds(Micrometers)
  | leaves(Outcome)
  | retreats_for_good  // It leaves too little fuel for another try.
  | too_late           // The probe leaves before the command arrives.

// What would come of sending this command now and nothing after it, under the weakest pull and
// under the strongest. Both suppose smooth ground until a report says rough.
pub fn prospects(known: Control, command: Command) -> (Prospect, Prospect) {
  (
    prospect(known, command, known.site.weakest_pull()),
    prospect(known, command, known.site.strongest_pull()),
  )
}

fn prospect(known: Control, command: Command, pull: Pull) -> Prospect {
  (site, ground) = (known.site, known.smoothest_ground())
  (report, arrival) = (known.last_report(), known.now + site.delay)
  var flying = report.probe
  for time in report.time..arrival {
    flying = flying.after_second(site, known.arriving(time), pull, ground)
  }

  on_arrival = flying.after_commands(known.arriving(arrival))
  if on_arrival.has_left() { return :too_late }

  // A fall ends at the ground, and braking ends in a hold.
  flying = on_arrival.after_second(site, [command], pull, ground)
  while not flying.has_left() and not flying.is_holding() {
    flying = flying.after_second(site, [], pull, ground)
  }

  outcome = flying.outcome() else return :holds(flying.height)
  if outcome.is_retreat() and not site.can_be_tried_on(flying.fuel, outcome.next_start()) {
    return :retreats_for_good
  }

  :leaves(outcome)
}

// A row of "If you send now". Its two prospects are only examples, since a pull that changes can do
// worse than any steady one. So it's marked if the probe may abort and neither of them warns.
pub data Choice { command: Command, weak: Prospect, strong: Prospect, is_marked: Bool }

pub fn Choice.new(known: Control, command: Command) -> Choice {
  claim if result.looks_safe() {
    forecast_if_sent(known, command) returns _
      and not forecast_if_sent(known, command).last().may_have_aborted()
  }

  (weak, strong) = prospects(known, command)
  is_marked = not weak.is_warning()
    and not strong.is_warning()
    and forecast_if_sent(known, command).last().may_have_aborted()
  Choice { command, weak, strong, is_marked }
}

fn Prospect.is_warning(self) -> Bool {
  self is :too_late or (self is :leaves(outcome) and outcome.is_abort())
}

pub fn Choice.warns(self) -> Bool { @is_marked or @weak.is_warning() or @strong.is_warning() }

// The row shows no ABORT, no "too late" and no mark.
pub spec fn Choice.looks_safe(self) -> Bool {
  not @is_marked
    and @weak is not :leaves(:too_fast | :too_rough | :low_fuel) | :too_late
    and @strong is not :leaves(:too_fast | :too_rough | :low_fuel) | :too_late
}

// The prediction if this command is sent now and nothing after it. It starts once the command has
// acted, and runs until it's decided, or until the player's answer to a stop would arrive.
pub fn forecast_if_sent(known: Control, command: Command) -> Forecast {
  claim result.start == known.now + known.site.delay + 1 and result.estimates.size > 0
  claim after_arrival(known, command) returns _
  claim result.estimates[0] == after_arrival(known, command)
  claim follows_commands(result.estimates, result.start, known)
  claim is_decided(result.last()) or ends_at_answer(result, known.site.delay)
  claim result.keeps_its_warning()

  start = known.now + known.site.delay + 1
  var ahead = Forecast { start, estimates: [after_arrival(known, command)] }
  while not is_decided(ahead.last()) and not reports_stop(ahead.last(), ahead.end()) {
    ahead.estimates.push(ahead.last().after_second(known, []))
  }

  // The report of the stop takes one delay to arrive, and the player's answer takes another.
  reported_at = ahead.end()
  answered_at = reported_at + 2 * known.site.delay
  while not is_decided(ahead.last()) and ahead.end() < answered_at {
    invariant reported_at <= ahead.end() <= answered_at
    invariant is_decided(ahead.last()) or reports_stop(ahead.at(reported_at), reported_at)

    ahead.estimates.push(ahead.last().after_second(known, []))
  }

  ahead
}

fn after_arrival(known: Control, command: Command) -> Estimate {
  arrival = known.now + known.site.delay
  on_arrival = Forecast.new(known, arrival).at(arrival)
  on_arrival.after_second(known, known.arriving(arrival) + [command])
}

// Whether the probe may have aborted, or is sure to have left. None leaves later than the weak one.
fn is_decided(estimate: Estimate) -> Bool {
  estimate.may_have_aborted() or estimate.weak.has_left()
}

// Whether a report is made at this time, and the probe is sure to have stopped by then. None stops
// later than the headlong one.
fn reports_stop(estimate: Estimate, time: Seconds) -> Bool {
  time % seconds_between_reports == 0
    and estimate.risk is :within_limits(headlong)
    and headlong.is_holding()
}

// Whether it ends just as an answer to the report of a stop would reach the probe.
spec fn ends_at_answer(ahead: Forecast, delay: Int) -> Bool {
  any reported_at in ahead.start..=ahead.end() {
    reported_at + 2 * delay == ahead.end()
      and reported_at % 15 == 0
      and ahead.at(reported_at).risk is :within_limits(headlong)
      and headlong.is_holding()
  }
}
