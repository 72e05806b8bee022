// The game counts in small whole units, so that a flight is exact and repeatable. This module names
// them, and writes them in the larger units that the player reads.

pub type Seconds = Int
pub type Micrometers = Int

// In micrometers per second, and positive toward the ground.
pub type Speed = Int

// The asteroid's gravity, in micrometers per second squared.
pub type Pull = Int
pub type Milligrams = Int
pub type Grams = Int

pub const meter = 1_000_000
pub const cm_per_second = 10_000
pub const gram = 1000
pub const kilogram = 1_000_000

pub fn clock(time: Seconds) -> Text {
  require time >= 0

  "{time / 60}:{(time % 60).zero_pad(2)}"
}

// Tenths of a meter only matter near the ground.
pub fn meters(height: Micrometers) -> Text {
  (F64(height) / F64(meter)).to_fixed(if height < 20 * meter { 1 } else { 0 })
}

pub fn centimeters(speed: Speed) -> Text {
  "{(speed + cm_per_second / 2).floor_div(cm_per_second)}"
}

// For the speed of a touch, which must never read as softer than it was.
pub fn centimeters_rounded_up(speed: Speed) -> Text { "{speed.ceil_div(cm_per_second)}" }

pub fn kilograms(fuel: Milligrams) -> Text { (F64(fuel) / F64(kilogram)).to_fixed(1) }

expect clock(0) == "0:00" and clock(3725) == "62:05"
expect meters(212_400_000) == "212" and meters(3_260_000) == "3.3"
expect centimeters(126_000) == "13" and centimeters(-3000) == "0" and centimeters(-500_000) == "-50"
expect centimeters_rounded_up(80_000) == "8" and centimeters_rounded_up(80_001) == "9"
expect kilograms(12_340_000) == "12.3"
