// The state of the game. This module knows nothing about the terminal.
import ./attempt { Attempt }
import ./mission { Mission }
import ./probe { Command }

pub const beats_per_second = 10

pub table Pace | seconds_per_beat: Int {
  slow         | 1
  normal       | 3
  fast         | 10
}

pub type App {
  pub readonly flight: Attempt,
  pub readonly pace: Pace = :normal,
  pub readonly is_paused: Bool = false,
}

pub fn App.new(seed: u64) -> App {
  App { flight: Mission.new(seed).next_attempt() else panic("a new mission has a site to try") }
}

// The clock stops when the news of the outcome arrives.
pub fn App.beat(edit self) {
  if @is_paused { return }
  for _ in 0..@pace.seconds_per_beat {
    if @flight.control.outcome() is none { @flight.tick() }
  }
}

pub fn App.send(edit self, command: Command) { @flight.send(command) }

pub fn App.toggle_pause(edit self) { @is_paused = not @is_paused }

pub fn App.change_pace(edit self, steps: Int) {
  @pace = Pace.all.get(Int(@pace) + steps) else @pace
}
