// Shared by the tests of the screens: flights that were planned by hand, each named for its ending.
import ./flights { Plan }

pub const too_fast = Plan { site: :flats, orders: [(270, "h"), (150, "p")] }

pub const smooth_touch = Plan {
  site: :flats,
  orders: [(340, "h"), (420, "p"), (150, "h"), (400, "p")],
}

pub const retreat = Plan {
  site: :crater,
  orders: [(0, "hp"), (31, "ph"), (7, "hh"), (200, "p"), (90, "rp")],
}

pub const low_fuel = Plan { site: :chimney, orders: [(300, "h")] }

pub const too_rough = Plan {
  site: :flats,
  seed: 7,
  ground: :rough,
  orders: [(380, "h"), (460, "p")],
}

pub const rough_touch = Plan {
  site: :flats,
  seed: 7,
  ground: :rough,
  orders: [(400, "h"), (440, "p")],
}

pub const hop = Plan { site: :flats, seed: 7, ground: :rough, orders: [(400, "h"), (81, "r")] }

pub const touch_after_hop = Plan {
  site: :crater,
  ground: :rough,
  hops_first: true,
  orders: [(30, "p")],
}

// Between them, these reach every site and every outcome.
pub const all: List<Plan> = [
  too_fast,
  smooth_touch,
  retreat,
  low_fuel,
  too_rough,
  rough_touch,
  hop,
  touch_after_hop,
]
