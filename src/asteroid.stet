// The real asteroid: its pull, which mission control never sees, and its ground.
import random
import ./site { Site }
import ./units { Pull }

pub type Ground = smooth | rough

// How many seconds the probe spends over one lump of the turning asteroid.
const lump_seconds = 150

// Each seed has a steady bias, and each lump adds to it or takes from it.
pub fn pull_at(site: Site, seed: u64, time: Size) -> Pull {
  // The briefing's figures are honest.
  claim site.allows(result)

  max_bias = site.spread * 3 / 5
  max_lump = site.spread - max_bias
  var bias = random.stream(seed, 0), lump = random.stream(seed, 1 + time / lump_seconds)
  site.usual_pull + bias.between(-max_bias, max_bias) + lump.between(-max_lump, max_lump)
}

pub fn ground_for(seed: u64) -> Ground {
  var draws = random.new(seed)
  if draws.below(3) == 0 { :rough } else { :smooth }
}
