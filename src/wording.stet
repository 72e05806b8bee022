// How the screens word what the probe does, and the colors that tell old news from guesses.
import extra/tui { Style }
import ./asteroid { Ground }
import ./choices { Prospect }
import ./control { Transmission }
import ./probe {
  Command, Outcome, Probe, fuel_reserve, rough_speed_limit, rough_zone, slow_zone, speed_limit,
}
import ./site { Site }
import ./units { centimeters, centimeters_rounded_up, kilograms, meter, meters }

pub const reported = Style { color: :green }
pub const predicted = Style { color: :cyan }
pub const actual = Style { color: :magenta, bold: true }
pub const commanded = Style { color: :yellow, bold: true }
pub const command_badge = Style { ..commanded, reverse: true }
pub const alarming = Style { color: :red }
pub const muted = Style { dim: true }

pub const abort_mark = '!'

pub table command_key(command: Command) -> Char {
  :proceed => 'p'
  :hover   => 'h'
  :retreat => 'r'
}

// Where letters share a cell, the one that's drawn last has to be the one that decides. That's the
// newest, except that a retreat is final.
pub fn in_drawing_order(oldest_first: [Transmission]) -> List<Transmission> {
  oldest_first.sorted_by(signal => signal.command is :retreat)
}

// The three limits, as a list of four lines.
pub fn safety_limits() -> [Text; 4] {
  [
    "• over {centimeters(speed_limit)} cm/s under {meters(slow_zone)} m",
    "• down to {kilograms(fuel_reserve)} kg of fuel",
    "• {rough_limit()}",
    "  above rough ground",
  ]
}

pub fn rough_limit() -> Text {
  "over {centimeters(rough_speed_limit)} cm/s under {rough_zone / meter} m"
}

pub table camera(seen: Ground?) -> Str {
  none          => "ground unseen"
  some(:smooth) => "ground smooth"
  some(:rough)  => "ground ROUGH"
}

pub fn activity(state: Probe, site: Site) -> Text {
  match state.activity() {
    :falling => "falling"
    :braking => "braking"
    :hovering => "hovering"
    :leaving(reason) => outcome(reason, site)
  }
}

pub fn outcome(reason: Outcome, site: Site) -> Text {
  match reason {
    :touched(speed, _) => {
      "touched at {centimeters_rounded_up(speed)} cm/s, got {reason.sample(site)} g"
    }
    :retreated => "retreated"
    :hopped => "hopped to smooth ground"
    :too_fast => "aborted, too fast"
    :too_rough => "aborted, rough ground"
    :low_fuel => "aborted, low on fuel"
  }
}

pub table outcome_style(reason: Outcome) -> Style {
  :touched(_, _)                       => reported
  :retreated or :hopped                => commanded
  :too_fast or :too_rough or :low_fuel => alarming
}

pub fn prospect(expected: Prospect, site: Site) -> (Text, Style) {
  match expected {
    :holds(height) => ("stop at {meters(height)} m", predicted)
    :leaves(:touched(speed, ground)) => {
      grams = Outcome.touched(speed, ground).sample(site)
      ("{grams} g at {centimeters_rounded_up(speed)} cm/s", predicted)
    }
    :leaves(:retreated) => ("save the site", predicted)
    :leaves(:hopped) => ("hop to smooth", predicted)
    :leaves(:too_fast) => ("ABORT, too fast", alarming)
    :leaves(:too_rough) => ("ABORT, rough", alarming)
    :leaves(:low_fuel) => ("ABORT, low fuel", alarming)
    :retreats_for_good => ("end the mission", alarming)
    :too_late => ("too late", muted)
  }
}

// With both options, only the shorter words leave room for any seed in 80 columns.
pub fn how_to_fly_again(seed: u64, fixed_ground: Ground?) -> Text {
  match fixed_ground {
    none => "To fly this asteroid again, start the game with --seed {seed}"
    some(ground) => "To fly this asteroid again, use --seed {seed} --ground {ground.name}"
  }
}

pub table Gauge | title: Str | unit: Str {
  height        | "Height"   | "m"
  speed         | "Speed"    | "cm/s"
  fuel          | "Fuel"     | "kg"
}

fn Gauge.number(self, state: Probe) -> Text {
  match self {
    :height => meters(state.height)
    :speed => centimeters(state.speed)
    :fuel => kilograms(state.fuel)
  }
}

pub fn Gauge.reading(self, state: Probe) -> Text { "{@number(state)} {@unit}" }

// Once the strongest pull would have made the probe leave, only the weakest still gives a bound.
pub fn Gauge.range(self, weak: Probe, strong: Probe) -> Text {
  if weak.has_left() { return "gone by now" }
  if strong.has_left() {
    sign = if self is :speed { "≥" } else { "≤" }
    return "{sign}{@reading(weak)}, or gone"
  }

  (low, high) = if self is :speed {
    (@number(weak), @number(strong))
  } else {
    (@number(strong), @number(weak))
  }

  if low == high { "{low} {@unit}" } else { "{low} to {high} {@unit}" }
}
