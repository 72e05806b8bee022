// The steps that prove promises.stet. They can see the real flight, so put no code here that runs.
part of attempt

proof fn unseen_ground_changes_nothing(one: Attempt, other: Attempt, until: Size) {
  require one.is_flown_like(other), until <= one.control.now, one.track[until].ground is none

  claim every time in 0..=until { one.track[time] == other.track[time] }

  if until > 0 { unseen_ground_changes_nothing(one, other, until - 1) }
}

proof fn tracks_agree(one: Attempt, other: Attempt, until: Size) {
  require one.is_flown_like(other), one.ground == other.ground, until <= one.control.now

  claim every time in 0..=until { one.track[time] == other.track[time] }

  if until > 0 { tracks_agree(one, other, until - 1) }
}

proof fn earlier_reports_are_kept(earlier: Attempt, later: Attempt) {
  spec then = earlier.control.now
  spec reports = later.control.reports
  spec delay = later.control.site.delay

  require later.continues(earlier)

  claim reports.filter(report => report.time + delay <= then) == earlier.control.reports

  (had, since) = (reports[..earlier.control.reports.size], reports[earlier.control.reports.size..])
  prove reports == had + since
  prove had.filter(report => report.time + delay <= then) == had
  prove since.filter(report => report.time + delay <= then).size == 0
  prove (had + since).filter(report => report.time + delay <= then) == had
}

proof fn holds_a_second_later(earlier: Attempt, later: Attempt, estimate: Estimate, time: Size) {
  require later.continues(earlier), time < later.control.now, estimate.contains(later.track[time])

  claim estimate.after_second(earlier.control, later.control.arriving(time))
    .contains(later.track[time + 1])

  (real, commands) = (later.track[time], later.control.arriving(time))
  pull = asteroid.pull_at(later.control.site, later.seed, time)
  forecast.still_contains(estimate, real, earlier.control, commands, pull, later.ground)
}

proof fn forecast_holds_each_second(earlier: Attempt, later: Attempt, until: Size, time: Size) {
  spec ahead = Forecast.new(earlier.control, until)

  require later.continues(earlier)
  require earlier.control.last_report().time <= time <= later.control.now, time <= until
  require not later.has_new_orders(earlier, time)

  claim ahead.at(time).contains(later.track[time])

  if time > ahead.start {
    forecast_holds_each_second(earlier, later, until, time - 1)
    holds_a_second_later(earlier, later, ahead.at(time - 1), time - 1)
  }
}

// A row's forecast holds the real probe for as long as it runs. After that the probe has left for
// good, unless the player could have answered its stop.
proof fn forecast_if_sent_comes_true(
  earlier: Attempt,
  later: Attempt,
  command: Command,
  time: Size,
) {
  spec ahead = forecast_if_sent(earlier.control, command)

  require later.has_sent_only(command, earlier), not ahead.last().may_have_aborted()
  require ahead.start <= time <= later.control.now
  require not later.could_have_answered(ahead.start - 1, time)

  claim not later.track[time].has_aborted()
  claim if time < ahead.start + ahead.estimates.size {
    ahead.at(time).contains(later.track[time])
  } else {
    later.track[time].has_left()
  }

  decreases time

  if time == ahead.start {
    forecast_holds_each_second(earlier, later, time - 1, time - 1)
    on_arrival = Forecast.new(earlier.control, time - 1).at(time - 1)
    holds_a_second_later(earlier, later, on_arrival, time - 1)
  } else {
    forecast_if_sent_comes_true(earlier, later, command, time - 1)
    if time < ahead.start + ahead.estimates.size {
      holds_a_second_later(earlier, later, ahead.at(time - 1), time - 1)
    } else if not ahead.last().weak.has_left() {
      reported_at = ahead.end() - 2 * later.control.site.delay
      forecast_if_sent_comes_true(earlier, later, command, reported_at)
      prove later.control.reports[reported_at / 15].time == reported_at
      leaving_is_final(later, reported_at, time - 1)
    }
  }
}

proof fn leaving_is_final(flight: Attempt, left_at: Size, time: Size) {
  require left_at <= time <= flight.control.now, flight.track[left_at].has_left()

  claim flight.track[time].has_left()

  if time > left_at { leaving_is_final(flight, left_at, time - 1) }
}
