// The places to sample, and all that mission control knows about them in advance.
import ./units { Grams, Micrometers, Milligrams, Pull, Seconds, gram, kilogram, meter }

// `delay` is how long a signal takes each way. The real pull is never further than `spread` from
// `usual_pull`.
pub table Site | title: Str | delay: Seconds | usual_pull: Pull | spread: Pull
    | full_sample: Grams {
  flats   | "Heron Flats"   | 120 | 1000 | 150 | 100
  crater  | "Kettle Crater" | 180 | 1100 | 220 | 150
  chimney | "The Chimney"   | 240 | 1200 | 300 | 350
}

// A longer delay needs a higher start, or the first hover would already be too late.
pub fn Site.start_height(self) -> Micrometers {
  match self {
    :flats => 250 * meter
    :crater => 400 * meter
    :chimney => 600 * meter
  }
}

// An attempt needs more fuel than this, which is about the cheapest landing under the weakest pull.
pub fn Site.landing_fuel(self, is_after_hop: Bool) -> Milligrams {
  match self {
    :flats => if is_after_hop { 3100 * gram } else { 4 * kilogram }
    :crater => if is_after_hop { 3700 * gram } else { 5 * kilogram }
    :chimney => if is_after_hop { 4300 * gram } else { 6 * kilogram }
  }
}

pub fn Site.can_be_tried_on(self, fuel: Milligrams, is_after_hop: Bool) -> Bool {
  fuel > @landing_fuel(is_after_hop)
}

pub fn Site.weakest_pull(self) -> Pull { @usual_pull - @spread }

pub fn Site.strongest_pull(self) -> Pull { @usual_pull + @spread }

pub spec fn Site.allows(self, pull: Pull) -> Bool { @weakest_pull() <= pull <= @strongest_pull() }
