// A finished attempt, and a position in it.
import ./asteroid { Ground }
import ./attempt { Attempt }
import ./control { Control }
import ./probe { Probe }
import ./units { Seconds }

pub type Replay {
  // What mission control knew when it heard the outcome.
  pub readonly at_end: Control,
  // The real probe at each second until then.
  pub readonly track: List<Probe>,
  pub readonly time: Size,
}
  claim @track.size == @at_end.now + 1
  claim @at_end.site.delay <= @time <= @at_end.now
  claim every method { @at_end == old @at_end and @track == old @track }

// The recording has to cross the same distance as the reports, so this lets one more delay pass.
pub fn Replay.new(take flight: Attempt) -> Replay {
  require flight.control.outcome() is not none

  claim result.at_end == (old flight).control
  claim every time, state in result.track { state == (old flight).real_at(time) }

  at_end = flight.control
  for _ in 0..at_end.site.delay { flight.tick() }
  Replay { at_end, track: flight.recording(), time: at_end.site.delay }
}

// Stops at either end of what the player watched.
pub fn Replay.move_by(edit self, seconds: Seconds) {
  @time = (@time + seconds).clamp(@at_end.site.delay, @at_end.now)
}

pub fn Replay.known(self) -> Control { @at_end.as_of(@time) }

pub fn Replay.real_probe(self) -> Probe { @track[@time] }

pub fn Replay.left_at(self) -> Seconds {
  @track.find_where(state => state.has_left()) else panic("a report has said that the probe left")
}

pub data Sighting { ground: Ground, seen_at: Seconds, heard_at: Seconds }

// Returns none if the probe left without seeing the ground.
pub fn Replay.sighting(self) -> Sighting? {
  report = try @at_end.reports.first_where(news => news.probe.ground is not none)
  Sighting {
    ground: try report.probe.ground,
    seen_at: try @track.find_where(state => state.ground is not none),
    heard_at: report.time + @at_end.site.delay,
  }
}
