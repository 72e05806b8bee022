// What the game promises of every attempt. These are a part of attempt.stet so that they can speak
// of the real flight, so put no code here that runs. Their helping steps are in lemmas.stet.
part of attempt

// Nothing shows early. If two probes flew alike until one delay ago, under the same commands, then
// mission control holds just the same for both, however they've differed since.
pub proof fn recent_flight_is_hidden(one: Attempt, other: Attempt) {
  require one.control.site == other.control.site, one.control.sent == other.control.sent
  require every time in 0..=one.control.now - one.control.site.delay {
    one.real_at(time) == other.real_at(time)
  }

  claim one.control == other.control
}

// Whether these have the same start, the same pull and the same commands. The ground may differ.
spec fn Attempt.is_flown_like(self, other: Attempt) -> Bool {
  @control.site == other.control.site
    and @seed == other.seed
    and @track[0] == other.track[0]
    and @control.sent == other.control.sent
}

// Until the report of the ground arrives, mission control holds just the same on either kind.
pub proof fn unreported_ground_is_hidden(one: Attempt, other: Attempt) {
  require one.is_flown_like(other), one.control.ground() is none

  claim one.control == other.control

  unseen_ground_changes_nothing(one, other, one.control.last_report().time)
}

// No one call rewrites the past, and so nor does any number of calls, including none.
pub proof fn continues_through(first: Attempt, second: Attempt, third: Attempt) {
  require second.continues(first), third.continues(second)

  claim first.continues(first) and third.continues(first)
}

// From any moment on, the commands alone decide the rest of an attempt.
pub proof fn same_commands_same_flight(earlier: Attempt, one: Attempt, other: Attempt) {
  require one.continues(earlier), other.continues(earlier), one.control.sent == other.control.sent

  claim one == other

  tracks_agree(one, other, one.control.now)
}

// Looking back gives just what mission control held at the end of that second.
pub proof fn hindsight_is_exact(earlier: Attempt, later: Attempt) {
  spec then = earlier.control.now

  require later.continues(earlier), later.control.sent[then] == earlier.control.sent[then]

  claim later.control.as_of(then) == earlier.control

  earlier_reports_are_kept(earlier, later)
}

// Whether any command that was sent after `earlier` has acted on the probe by `time`.
spec fn Attempt.has_new_orders(self, earlier: Attempt, time: Int) -> Bool {
  then = earlier.control.now
  any sent_at in then..time - @control.site.delay {
    @control.sent[sent_at].size > if sent_at == then { earlier.control.sent[then].size } else { 0 }
  }
}

// The prediction doesn't lie. One that's made at any moment holds the real probe from the last
// report on, through now and into the future, until a command that's sent later acts on it.
pub proof fn forecast_comes_true(earlier: Attempt, later: Attempt, until: Size, time: Size) {
  require later.continues(earlier)
  require earlier.control.last_report().time <= time <= later.control.now, time <= until
  require not later.has_new_orders(earlier, time)

  claim Forecast.new(earlier.control, until).at(time).contains(later.track[time])

  // No abort comes without a warning.
  claim if later.track[time].has_aborted() {
    Forecast.new(earlier.control, until).at(time).may_have_aborted()
  }

  forecast_holds_each_second(earlier, later, until, time)
}

// This is a special case of `forecast_comes_true`. No new command can act within one delay, so up
// to the chart's "arrival" line the prediction holds whatever is sent.
pub proof fn forecast_comes_true_until_arrival(
  earlier: Attempt,
  later: Attempt,
  until: Size,
  time: Size,
) {
  require later.continues(earlier)
  require earlier.control.last_report().time <= time <= later.control.now, time <= until
  require time <= earlier.control.now + earlier.control.site.delay

  claim Forecast.new(earlier.control, until).at(time).contains(later.track[time])

  forecast_comes_true(earlier, later, until, time)
}

// Whether this command was sent at the moment of `earlier`, and nothing since.
spec fn Attempt.has_sent_only(self, command: Command, earlier: Attempt) -> Bool {
  then = earlier.control.now
  @continues(earlier)
    and @control.sent[then] == earlier.control.sent[then] + [command]
    and every time in then + 1..=@control.now { @control.sent[time].size == 0 }
}

// Whether an answer to a stop could have reached the probe before `time`. That takes one delay for
// a report of the stop, made after `arrival`, and another for the answer.
spec fn Attempt.could_have_answered(self, arrival: Int, time: Int) -> Bool {
  any report in @control.reports {
    report.time > arrival
      and report.probe.is_holding()
      and report.time + 2 * @control.site.delay < time
  }
}

// If a row of "If you send now" looks safe, and the player sends that command and nothing more, the
// probe doesn't abort until it has stopped and the player could have answered that. So one that
// touches or retreats without stopping never aborts at all.
pub proof fn safe_choice_never_aborts(earlier: Attempt, later: Attempt, command: Command) {
  spec arrival = earlier.control.now + earlier.control.site.delay

  require Choice.new(earlier.control, command).looks_safe(), later.has_sent_only(command, earlier)
  require not later.could_have_answered(arrival, later.control.now)

  claim not later.track[later.control.now].has_aborted()

  if later.control.now <= arrival {
    forecast_comes_true(earlier, later, arrival, later.control.now)
  } else {
    forecast_if_sent_comes_true(earlier, later, command, later.control.now)
  }
}
