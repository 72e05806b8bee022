fn falling(height: Micrometers, speed: Speed) -> Probe {
  Probe { height, speed, fuel: 10 * kilogram, mode: :falling }
}

// Flies at Heron Flats under its usual pull, with these commands in the first second.
fn Probe.flown(self, commands: [Command], seconds: Int, ground: Ground = :smooth) -> Probe {
  var probe = @after_second(:flats, commands, 1000, ground)
  for _ in 1..seconds { probe = probe.after_second(:flats, [], 1000, ground) }
  probe
}

test "a fall gains speed and burns little" {
  expect Probe.released(:flats, 10 * kilogram).flown([], 100)
    == Probe { height: 244_950_000, speed: 10 * cm_per_second, fuel: 9_950_000, mode: :falling }
}

test "a hover needs room to stop, and then holds its height on fuel" {
  start = falling(100 * meter, 40 * cm_per_second)
  expect not start.flown([:hover], 50).is_holding()
  stopped = start.flown([:hover], 100)
  expect stopped.is_holding() and stopped.height == 80_200_000
  expect stopped.fuel == 8_030_000
  expect stopped.flown([], 100) == Probe { ..stopped, fuel: 7_530_000 }
}

test "a hover sinks under a strong pull, and rises under a weak one" {
  place = each(Site.all)
  sinking = falling(meter, 0).after_second(place, [:hover], place.strongest_pull(), :smooth)
  rising = falling(meter, 0).after_second(place, [:hover], place.weakest_pull(), :smooth)
  expect sinking.height < meter < rising.height
  expect sinking.is_holding() and rising.is_holding()
}

test "commands in one second are obeyed in order, and a retreat is final" {
  start = falling(100 * meter, 0)
  expect start.flown([:hover, :proceed], 1).mode == :falling
  expect start.flown([:proceed, :hover], 1).mode == :hovering
  expect start.flown([:retreat, :proceed], 10) == Probe {
    height: 105 * meter,
    speed: -500_000,
    fuel: 9 * kilogram,
    mode: :leaving(:retreated),
  }
}

test "the speed limit is 30 cm/s, and applies only under 20 m" {
  expect falling(10 * meter, 299_000).flown([], 1).outcome() is none
  expect falling(10 * meter, 299_001).flown([], 1).outcome() == :too_fast
  expect falling(20_500_000, 499_000).flown([], 1).outcome() is none
  expect falling(20_499_999, 499_000).flown([], 1).outcome() == :too_fast
}

test "reaching the ground is a touch only within the speed limit" {
  expect falling(1000, 299_000).flown([], 1).outcome() == :touched(300_000, :smooth)
  expect falling(1000, 299_001).flown([], 1).outcome() == :too_fast
}

test "it leaves when its fuel is down to the reserve" {
  start = Probe.released(:flats, 2_010_000)
  expect start.flown([:hover], 1).outcome() is none
  expect start.flown([:hover], 2).outcome() == :low_fuel
  expect start.flown([:hover], 100).fuel == kilogram
}

test "a softer touch collects more" {
  expect Outcome.touched(0, :smooth).sample(:flats) == 100
  expect Outcome.touched(8 * cm_per_second, :smooth).sample(:flats) == 100
  expect Outcome.touched(19 * cm_per_second, :smooth).sample(:flats) == 55
  expect Outcome.touched(30 * cm_per_second, :smooth).sample(:chimney) == 35
  expect Outcome.too_fast.sample(:flats) == 0
}

test "the camera sees the ground in the first second under 20 m, even one that ends in an abort" {
  (ground, speed) = (each(Ground.all), each(99_000, 499_000))
  at_limit = falling(20 * meter + speed + 1000, speed)
  expect at_limit.flown([], 1, ground).ground is none
  expect Probe { ..at_limit, height: at_limit.height - 1 }.flown([], 1, ground).ground == ground
}

test "it remembers the ground after it has climbed away" {
  gone = falling(19 * meter, 0).flown([], 1, :rough).flown([:retreat], 60, :rough)
  expect gone.height > 40 * meter and gone.ground == :rough
}

test "above rough ground, the limit is 15 cm/s under 5 m" {
  (height, speed, aborts) = each(
    (5_000_000, 151_000, false),
    (4_999_999, 151_000, true),
    (4_900_000, 151_000, true),
    (4_900_000, 150_001, true),
    (4_900_000, 150_000, false),
  )
  before = falling(height + speed, speed - 1200)
  outcome = before.after_second(:chimney, [], 1200, :rough).outcome()
  expect if aborts { outcome == :too_rough } else { outcome is none }
  expect before.after_second(:chimney, [], 1200, :smooth).outcome() is none
}

test "in one second, 30 cm/s comes first, then rough ground, then a touch, and then fuel" {
  expect falling(5_100_000, 299_000).after_second(:chimney, [], 1500, :rough).outcome() == :too_fast
  (height, speed, outcome) = each(
    (1000, 300_000, Outcome.too_fast),
    (1000, 150_000, Outcome.too_rough),
    (1000, 149_000, Outcome.touched(150_000, :rough)),
    (meter, 149_000, Outcome.low_fuel),
  )
  expect Probe { ..falling(height, speed), fuel: 2_000_001 }.flown([], 1, :rough).outcome()
    == outcome
}

test "a touch on rough ground collects half, rounded down" {
  (speed, grams) = each((80_000, 175), (84_000, 172), (150_000, 125))
  outcome = falling(1000, speed - 1200).after_second(:chimney, [], 1200, :rough).outcome()
  expect outcome?.sample(:chimney) == grams
}
