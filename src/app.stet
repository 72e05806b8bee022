// The state of the game. This module knows nothing about the terminal.
import ./attempt { Attempt }
import ./mission { Mission }
import ./probe { Command }
import ./replay { Replay }
import ./units { Seconds }

pub const beats_per_second = 10

pub table Pace | seconds_per_beat: Int {
  slow         | 1
  normal       | 3
  fast         | 10
}

// Between attempts, the player sees the next briefing, or the summary if the mission is over.
pub type Stage = between_attempts | flying(Attempt) | replaying(Replay)

pub type App {
  pub readonly mission: Mission,
  pub readonly stage: Stage = :between_attempts,
  pub readonly pace: Pace = :normal,
  pub readonly is_paused: Bool = false,
}

pub fn App.new(seed: u64) -> App { App { mission: Mission.new(seed) } }

// Goes on to the next stage, if this one is over.
pub fn App.advance(edit self) {
  match @stage {
    :between_attempts => @stage = :flying(@mission.next_attempt() else return)
    :flying(flight) => {
      if flight.control.outcome() is none { return }
      @mission.record(flight.control)
      @stage = :replaying(Replay.new(flight))
    }
    :replaying(_) => @stage = :between_attempts
  }

  @pace = if @stage is :replaying(_) { :fast } else { :normal }
  @is_paused = false
}

// A flight's clock stops when the news of its outcome arrives.
pub fn App.beat(edit self) {
  if @is_paused { return }
  @move_replay(@pace.seconds_per_beat)
  for _ in 0..@pace.seconds_per_beat {
    if edit @stage is :flying(flight) and flight.control.outcome() is none { flight.tick() }
  }
}

pub fn App.send(edit self, command: Command) {
  if edit @stage is :flying(flight) { flight.send(command) }
}

pub fn App.move_replay(edit self, seconds: Seconds) {
  if edit @stage is :replaying(tape) { tape.move_by(seconds) }
}

pub fn App.step_replay(edit self, seconds: Seconds) {
  @move_replay(seconds)
  @is_paused = true
}

pub fn App.toggle_pause(edit self) { @is_paused = not @is_paused }

pub fn App.change_pace(edit self, steps: Int) {
  @pace = Pace.all.get(Int(@pace) + steps) else @pace
}
