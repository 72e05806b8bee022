// The places to sample, and all that mission control knows about them in advance.
import ./units { Grams, Micrometers, Milligrams, Pull, Seconds, gram, meter }

// `delay` is how long a signal takes each way. A longer one needs a greater `start_height`, or the
// first hover would already be too late. The real pull is never further than `spread` from
// `usual_pull`. Each fuel figure is about the cheapest landing under the weakest pull.
pub table Site | title: Str | delay: Seconds | start_height: Micrometers | usual_pull: Pull
    | spread: Pull | full_sample: Grams | fuel_from_top: Milligrams | fuel_after_hop: Milligrams {
  flats   | "Heron Flats"   | 120 | 250 * meter | 1000 | 150 | 100 | 4000 * gram | 3100 * gram
  crater  | "Kettle Crater" | 180 | 400 * meter | 1100 | 220 | 150 | 5000 * gram | 3700 * gram
  chimney | "The Chimney"   | 240 | 600 * meter | 1200 | 300 | 350 | 6000 * gram | 4300 * gram
}

// How an attempt begins.
pub type Start = from_top | after_hop

pub fn Site.landing_fuel(self, start: Start) -> Milligrams {
  match start {
    :from_top => @fuel_from_top
    :after_hop => @fuel_after_hop
  }
}

pub fn Site.can_be_tried_on(self, fuel: Milligrams, start: Start) -> Bool {
  fuel > @landing_fuel(start)
}

pub fn Site.weakest_pull(self) -> Pull { @usual_pull - @spread }

pub fn Site.strongest_pull(self) -> Pull { @usual_pull + @spread }

pub spec fn Site.allows(self, pull: Pull) -> Bool { @weakest_pull() <= pull <= @strongest_pull() }
