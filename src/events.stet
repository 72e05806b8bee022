// What the key `n` stops for. The player sees each stop, so these go only by what mission control
// knows. Each `has_` function is about this very second, and the `had_` function of the same name
// is its spec, for any second so far.
import ./choices { Choice }
import ./control { Control }
import ./probe { Command, Probe }

pub fn has_event(known: Control) -> Bool {
  has_arrival(known) or has_news(known) or has_last_chance(known)
}

// A command reaches the probe.
fn has_arrival(known: Control) -> Bool { not known.arriving(known.now).is_empty() }

// A report arrives that changes what the probe is said to be doing, or first shows the ground.
fn has_news(known: Control) -> Bool {
  [.., previous, latest] = known.reports else return false
  if latest.time + known.site.delay != known.now { return false }
  latest.probe.activity() != previous.probe.activity()
    or latest.probe.ground != previous.probe.ground
}

// A row looks safe, but wouldn't a second later if no report came and nothing was sent.
fn has_last_chance(known: Control) -> Bool {
  claim result == had_last_chance(known, known.now)

  later = known.a_second_later()
  for command in Command.all {
    if Choice.new(later, command).warns() and not Choice.new(known, command).warns() { return true }
  }

  false
}

pub spec fn had_event(known: Control, time: Int) -> Bool {
  had_arrival(known, time) or had_news(known, time) or had_last_chance(known, time)
}

spec fn had_arrival(known: Control, time: Int) -> Bool {
  sent_at = time - known.site.delay
  0 <= sent_at <= known.now and known.sent[sent_at].size > 0
}

spec fn had_news(known: Control, time: Int) -> Bool {
  any index in 1..known.reports.size {
    known.reports[index].time == time - known.site.delay
      and reads_differently(known.reports[index - 1].probe, known.reports[index].probe)
  }
}

// The status line calls a hover "braking" until it's under 1 cm/s.
spec fn reads_differently(before: Probe, after: Probe) -> Bool {
  before.mode != after.mode
    or (after.mode is :hovering and (before.speed < 10_000) != (after.speed < 10_000))
    or before.ground != after.ground
}

// It goes by what was known in that very second.
spec fn had_last_chance(known: Control, time: Int) -> Bool {
  if not (known.site.delay <= time <= known.now and known.as_of(time) returns _) { return false }

  then = known.as_of(time)
  then.a_second_later() returns _ and any command: Command {
    Choice.new(then, command) returns _
      and Choice.new(then, command).looks_safe()
      and Choice.new(then.a_second_later(), command) returns _
      and not Choice.new(then.a_second_later(), command).looks_safe()
  }
}
