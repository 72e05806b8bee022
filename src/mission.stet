// The whole mission: the sites in turn, on one tank of fuel.
import random
import ./asteroid { Ground }
import ./attempt { Attempt }
import ./control { Control }
import ./probe { Outcome }
import ./site { Site, Start }
import ./units { Grams, Milligrams, kilogram }

pub const full_tank = 45 * kilogram

pub data LogEntry { site: Site, outcome: Outcome, fuel_left: Milligrams }

pub type Mission {
  pub readonly seed: u64,
  // The ground that the player asked to practice on.
  pub readonly fixed_ground: Ground? = none,
  pub readonly log: List<LogEntry> = [],
}

pub fn Mission.new(seed: u64, fixed_ground: Ground? = none) -> Mission {
  Mission { seed, fixed_ground }
}

pub fn Mission.fuel(self) -> Milligrams { @log.last()?.fuel_left else full_tank }

pub fn Mission.collected(self) -> Grams { @log.sum(entry => entry.outcome.sample(entry.site)) }

// Only a retreat leaves a site fit for another try.
pub fn Mission.first_unused_site(self) -> Site? {
  Site.all.get(@log.count(entry => not entry.outcome.is_retreat()))
}

// Returns none when the mission is over.
pub fn Mission.next_site(self) -> Site? {
  spec used = @log.count(entry => entry.outcome is not :retreated | :hopped)
  spec hopped = @log.last()?.outcome == :hopped

  // The figures as the briefings announce them.
  claim (result == :flats) == (used == 0 and @fuel() > if hopped { 3_100_000 } else { 4_000_000 })
  claim (result == :crater) == (used == 1 and @fuel() > if hopped { 3_700_000 } else { 5_000_000 })
  claim (result == :chimney) == (used == 2 and @fuel() > if hopped { 4_300_000 } else { 6_000_000 })

  next = try @first_unused_site()
  if next.can_be_tried_on(@fuel(), @next_start()) { next } else { none }
}

pub fn Mission.next_start(self) -> Start { @log.last()?.outcome.next_start() else :from_top }

// Each attempt meets a new pull and new ground, so a replay gives away nothing about the next.
pub fn Mission.next_attempt(self) -> Attempt? {
  claim if result is some(flight) {
    every commands in flight.control.sent { commands.is_empty() }
  }

  // It starts low just after a hop, and otherwise from the top with the ground unseen.
  claim if result is some(flight) {
    flight.real_at(0) is some(start)
      and start.speed == 0
      and start.fuel == @fuel()
      and if @log.last()?.outcome == :hopped {
        start.height == 10_000_000 and start.mode is :hovering and start.ground == :smooth
      } else {
        start.height == flight.control.site.start_height and start.ground is none
      }
  }

  place = try @next_site()
  var seeds = random.stream(@seed, @log.size)
  pull_seed = seeds.next()
  if @next_start() is :after_hop { return Attempt.after_hop(place, @fuel(), pull_seed) }

  ground = @fixed_ground else asteroid.ground_for(seeds.next())
  Attempt.new(place, @fuel(), pull_seed, ground)
}

pub fn Mission.record(edit self, known: Control) {
  outcome = known.outcome() else panic("an attempt is recorded only once its outcome is known")
  @log.push(LogEntry { site: known.site, outcome, fuel_left: known.last_report().probe.fuel })
}
