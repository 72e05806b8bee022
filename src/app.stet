// The state of the game. This module knows nothing about the terminal.
import ./asteroid { Ground }
import ./attempt { Attempt }
import ./control { Control }
import ./events { had_event, has_event }
import ./mission { Mission }
import ./probe { Command }
import ./replay { Replay }
import ./units { Seconds }

pub const beats_per_second = 10
const longest_skip: Seconds = 120

pub table Pace | seconds_per_beat: Int {
  slow         | 1
  normal       | 3
  fast         | 10
}

// Between attempts, the player sees the next briefing, or the summary if the mission is over.
type Stage = between_attempts | flying(Attempt) | replaying(Replay)

pub type App {
  mission: Mission,
  stage: Stage = :between_attempts,
  pace: Pace = :normal,
  is_paused: Bool = false,
}

// What the player may see of a stage. For a flight, that's only what mission control knows.
pub type Subject = between_attempts(read Mission) | flying(read Control) | replaying(read Replay)

pub data Scene { subject: Subject, pace: Pace, is_paused: Bool }

// What a key or the timer asks for.
pub type Action =
  | advance
  | beat
  | skip
  | send(Command)
  | move_replay(Seconds)
  | step_replay(Seconds)
  | toggle_pause
  | change_pace(Int)

pub fn App.new(seed: u64, fixed_ground: Ground?) -> App {
  App { mission: Mission.new(seed, fixed_ground) }
}

pub fn App.scene(self) -> Scene {
  claim if @stage is :flying(flight) {
    result.subject is :flying(known) and known == flight.control
  }

  claim if @stage is :replaying(tape) { result.subject is :replaying(shown) and shown == tape }

  subject: Subject = match @stage {
    :between_attempts => :between_attempts(@mission)
    :flying(flight) => :flying(flight.control)
    :replaying(tape) => :replaying(tape)
  }

  Scene { subject, pace: @pace, is_paused: @is_paused }
}

pub fn App.apply(edit self, action: Action) {
  // No action undoes or restarts a flight, and its replay opens only once the outcome is heard.
  claim if old @stage is :flying(before) {
    match @stage {
      :flying(after) =>
        after.continues(before) and follows_from(action, before.control, after.control)
      :replaying(tape) => before.control.outcome() is not none and tape.at_end == before.control
      :between_attempts => false
    }
  }

  // A flight opens with nothing sent.
  claim if old @stage is not :flying(_) and @stage is :flying(opened) {
    every commands in opened.control.sent { commands.is_empty() }
  }

  // Until the player goes on, a replay keeps the same flight.
  claim if old @stage is :replaying(before) and action is not :advance {
    @stage is :replaying(after) and after.at_end == before.at_end and after.track == before.track
  }

  // A skip pauses a flight at its next event, and changes nothing else.
  claim if action is :skip {
    if old @stage is :flying(before) and before.control.outcome() is none {
      @stage is :flying(after)
        and is_at_next_event(before.control.now, after.control)
        and has_passed_no_outcome(before.control.now, after.control)
        and identical(self, App { ..old self, stage: @stage, is_paused: true })
    } else {
      identical(self, old self)
    }
  }

  match action {
    :advance => @advance()
    :beat => @beat()
    :skip => @skip()
    :send(command) => if edit @stage is :flying(flight) { flight.send(command) }
    :move_replay(seconds) => @move_replay(seconds)
    :step_replay(seconds) => {
      @move_replay(seconds)
      @is_paused = true
    }
    :toggle_pause => @is_paused = not @is_paused
    :change_pace(steps) => @pace = Pace.all.get(Int(@pace) + steps) else @pace
  }
}

// Only a beat or a skip moves the clock, and only a send sends anything.
spec fn follows_from(action: Action, before: Control, after: Control) -> Bool {
  match action {
    :beat | :skip => only_time_passes(before, after)
    :send(command) => {
      after.now == before.now and after.sent[before.now] == before.sent[before.now] + [command]
    }
    else => after == before
  }
}

spec fn only_time_passes(before: Control, after: Control) -> Bool {
  after.now >= before.now
    and after.sent[before.now] == before.sent[before.now]
    and every time in before.now + 1..=after.now { after.sent[time].size == 0 }
}

// A skip and any number of beats leave just the same flight, if they reach the same second.
pub proof fn skipping_is_like_waiting(start: Attempt, skipped: Attempt, waited: Attempt) {
  require skipped.continues(start), only_time_passes(start.control, skipped.control)
  require waited.continues(start), only_time_passes(start.control, waited.control)
  require skipped.control.now == waited.control.now

  claim skipped == waited

  attempt.same_commands_same_flight(start, skipped, waited)
}

// Waiting ends at the news of the outcome, so a skip mustn't go past that either.
spec fn has_passed_no_outcome(start: Int, known: Control) -> Bool {
  every report in known.reports {
    if start < report.time + known.site.delay < known.now { not report.probe.has_left() }
  }
}

// Whether the clock is at the first event after `start`, or 2:00 on if there was none.
spec fn is_at_next_event(start: Int, known: Control) -> Bool {
  start < known.now <= start + 120
    and (every time in start + 1..known.now { not had_event(known, time) })
    and (had_event(known, known.now) or known.now == start + 120)
}

// Goes on to the next stage, if this one is over.
fn App.advance(edit self) {
  match @stage {
    :between_attempts => @stage = :flying(@mission.next_attempt() else return)
    :flying(flight) => {
      if flight.control.outcome() is none { return }
      @mission.record(flight.control)
      @stage = :replaying(Replay.new(flight))
    }
    :replaying(_) => @stage = :between_attempts
  }

  @pace = if @stage is :replaying(_) { :fast } else { :normal }
  @is_paused = false
}

fn App.beat(edit self) {
  if @is_paused { return }
  @move_replay(@pace.seconds_per_beat)
  if edit @stage is :flying(flight) { fly(edit flight, @pace.seconds_per_beat) }
}

// A flight's clock stops when the news of its outcome arrives.
fn fly(edit flight: Attempt, seconds: Size) {
  claim flight.continues(old flight) and only_time_passes((old flight).control, flight.control)
  claim flight.control.now <= (old flight).control.now + seconds
  claim flight.control.now == (old flight).control.now + seconds
    or flight.control.outcome() is not none

  for _ in 0..seconds {
    if flight.control.outcome() is not none { return }
    flight.tick()
  }
}

fn App.skip(edit self) {
  if edit @stage is :flying(flight) and flight.control.outcome() is none {
    fly_to_next_event(edit flight)
    @is_paused = true
  }
}

// The player sees where this stops, so only what mission control knows may decide that.
fn fly_to_next_event(edit flight: Attempt) {
  proved require flight.control.outcome() is none

  claim flight.continues(old flight) and only_time_passes((old flight).control, flight.control)
  claim is_at_next_event((old flight).control.now, flight.control)
  claim has_passed_no_outcome((old flight).control.now, flight.control)

  for _ in 0..longest_skip {
    invariant flight.control.outcome() is none
    invariant every time in (old flight).control.now + 1..=flight.control.now {
      not had_event(flight.control, time)
    }

    flight.tick()
    if has_event(flight.control) { return }
  }
}

fn App.move_replay(edit self, seconds: Seconds) {
  if edit @stage is :replaying(tape) { tape.move_by(seconds) }
}
