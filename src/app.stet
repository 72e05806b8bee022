// The state of the game. This module knows nothing about the terminal.
import ./attempt { Attempt }
import ./control { Control }
import ./mission { Mission }
import ./probe { Command }
import ./replay { Replay }
import ./units { Seconds }

pub const beats_per_second = 10

pub table Pace | seconds_per_beat: Int {
  slow         | 1
  normal       | 3
  fast         | 10
}

// Between attempts, the player sees the next briefing, or the summary if the mission is over.
type Stage = between_attempts | flying(Attempt) | replaying(Replay)

pub type App {
  mission: Mission,
  stage: Stage = :between_attempts,
  pace: Pace = :normal,
  is_paused: Bool = false,
}

// What the player may see of a stage. For a flight, that's only what mission control knows.
pub type Subject = between_attempts(read Mission) | flying(read Control) | replaying(read Replay)

pub data Scene { subject: Subject, pace: Pace, is_paused: Bool }

// What a key or the timer asks for.
pub type Action =
  | advance
  | beat
  | send(Command)
  | move_replay(Seconds)
  | step_replay(Seconds)
  | toggle_pause
  | change_pace(Int)

pub fn App.new(seed: u64) -> App { App { mission: Mission.new(seed) } }

pub fn App.scene(self) -> Scene {
  subject: Subject = match @stage {
    :between_attempts => :between_attempts(@mission)
    :flying(flight) => :flying(flight.control)
    :replaying(tape) => :replaying(tape)
  }

  Scene { subject, pace: @pace, is_paused: @is_paused }
}

pub fn App.apply(edit self, action: Action) {
  match action {
    :advance => @advance()
    :beat => @beat()
    :send(command) => if edit @stage is :flying(flight) { flight.send(command) }
    :move_replay(seconds) => @move_replay(seconds)
    :step_replay(seconds) => {
      @move_replay(seconds)
      @is_paused = true
    }
    :toggle_pause => @is_paused = not @is_paused
    :change_pace(steps) => @pace = Pace.all.get(Int(@pace) + steps) else @pace
  }
}

// Goes on to the next stage, if this one is over.
fn App.advance(edit self) {
  match @stage {
    :between_attempts => @stage = :flying(@mission.next_attempt() else return)
    :flying(flight) => {
      if flight.control.outcome() is none { return }
      @mission.record(flight.control)
      @stage = :replaying(Replay.new(flight))
    }
    :replaying(_) => @stage = :between_attempts
  }

  @pace = if @stage is :replaying(_) { :fast } else { :normal }
  @is_paused = false
}

// A flight's clock stops when the news of its outcome arrives.
fn App.beat(edit self) {
  if @is_paused { return }
  @move_replay(@pace.seconds_per_beat)
  for _ in 0..@pace.seconds_per_beat {
    if edit @stage is :flying(flight) and flight.control.outcome() is none { flight.tick() }
  }
}

fn App.move_replay(edit self, seconds: Seconds) {
  if edit @stage is :replaying(tape) { tape.move_by(seconds) }
}
