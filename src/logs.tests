// Shared by the tests of the mission: logs that are made up, to set the fuel to the milligram.
import ./control { Control }
import ./mission { LogEntry, Mission }
import ./probe { Outcome, Probe }
import ./site { Site }
import ./units { Milligrams }

pub fn mission_with(log: [LogEntry]) -> Mission {
  var game = Mission.new(1)
  for entry in log {
    gone = Probe { height: 0, speed: 0, fuel: entry.fuel_left, mode: :leaving(entry.outcome) }
    game.record(Control.new(entry.site, gone))
  }

  game
}

// An attempt at this site has just ended like this, after one at each site before it.
pub fn mission_after(
  place: Site,
  ending: Outcome,
  fuel_left: Milligrams,
  earlier_endings: Outcome = :too_fast,
) -> Mission {
  log = Site.all[..Int(place) + 1].map(tried => {
    LogEntry {
      site: tried,
      outcome: if tried == place { ending } else { earlier_endings },
      fuel_left,
    }
  })

  mission_with(log)
}
