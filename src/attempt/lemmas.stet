// The steps that prove promises.stet. They can see the real flight, so put no code here that runs.
part of attempt

proof fn unseen_ground_changes_nothing(one: Attempt, other: Attempt, until: Size) {
  require one.is_flown_like(other), until <= one.control.now, one.track[until].ground is none

  claim every time in 0..=until { one.track[time] == other.track[time] }

  if until > 0 { unseen_ground_changes_nothing(one, other, until - 1) }
}

proof fn tracks_agree(one: Attempt, other: Attempt, until: Size) {
  require one.is_flown_like(other), one.ground == other.ground, until <= one.control.now

  claim every time in 0..=until { one.track[time] == other.track[time] }

  if until > 0 { tracks_agree(one, other, until - 1) }
}

// A row's forecast holds the real probe for as long as it runs. After that the probe has left for
// good, unless the player could have answered its stop.
proof fn forecast_if_sent_comes_true(
  earlier: Attempt,
  later: Attempt,
  command: Command,
  time: Size,
) {
  spec ahead = forecast_if_sent(earlier.control, command)

  require later.has_sent_only(command, earlier), not ahead.last().may_have_aborted()
  require ahead.start <= time <= later.control.now
  require not later.could_have_answered(ahead.start - 1, time)

  claim not later.track[time].has_aborted()
  claim if time < ahead.start + ahead.estimates.size {
    ahead.at(time).contains(later.track[time])
  } else {
    later.track[time].has_left()
  }

  decreases time

  (site, real) = (later.control.site, later.track[time - 1])
  (commands, pull) =
    (later.control.arriving(time - 1), asteroid.pull_at(site, later.seed, time - 1))
  if time == ahead.start {
    forecast_comes_true(earlier, later, time - 1, time - 1)
    forecast.still_contains(
      Forecast.new(earlier.control, time - 1).at(time - 1),
      real,
      earlier.control,
      commands,
      pull,
      later.ground,
    )
  } else {
    forecast_if_sent_comes_true(earlier, later, command, time - 1)
    if time < ahead.start + ahead.estimates.size {
      forecast.still_contains(
        ahead.at(time - 1),
        real,
        earlier.control,
        commands,
        pull,
        later.ground,
      )
    } else if not ahead.last().weak.has_left() {
      reported_at = ahead.start + ahead.estimates.size - 1 - 2 * site.delay
      forecast_if_sent_comes_true(earlier, later, command, reported_at)
      prove later.control.reports[reported_at / 15].time == reported_at
      leaving_is_final(later, reported_at, time - 1)
    }
  }
}

proof fn leaving_is_final(flight: Attempt, left_at: Size, time: Size) {
  require left_at <= time <= flight.control.now, flight.track[left_at].has_left()

  claim flight.track[time].has_left()

  if time > left_at { leaving_is_final(flight, left_at, time - 1) }
}
