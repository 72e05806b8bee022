import ./flights { Flight }
import ./player { at }
import ./probe { Mode }

const high = Probe { height: 30_000_000, speed: 120_000, fuel: 9_500_000, mode: :falling }
const low = Probe { height: 4_200_000, speed: 250_000, fuel: 9_100_000, mode: :falling }
const gone = Probe { ..low, mode: :leaving(:too_fast) }

fn ranges(weak: Probe, strong: Probe) -> Text {
  Gauge.all.map(gauge => gauge.range(weak, strong)).join("; ")
}

test "a range gives only the bounds that still hold" {
  expect ranges(high, high) == "30 m; 12 cm/s; 9.5 kg"
  expect ranges(high, low) == "4.2 to 30 m; 12 to 25 cm/s; 9.1 to 9.5 kg"
  expect ranges(high, gone) == "≤30 m, or gone; ≥12 cm/s, or gone; ≤9.5 kg, or gone"
  expect ranges(gone, gone) == "gone by now; gone by now; gone by now"
}

test "each thing that the probe does has its own words" {
  (mode, speed, words) = each(
    (Mode.falling, 0, "falling"),
    (Mode.hovering, 10_000, "braking"),
    (Mode.hovering, 9999, "hovering"),
    (Mode.leaving(:touched(190_000, :smooth)), 0, "touched at 19 cm/s, got 55 g"),
    (Mode.leaving(:retreated), 0, "retreated"),
    (Mode.leaving(:hopped), 0, "hopped to smooth ground"),
    (Mode.leaving(:too_fast), 0, "aborted, too fast"),
    (Mode.leaving(:too_rough), 0, "aborted, rough ground"),
    (Mode.leaving(:low_fuel), 0, "aborted, low on fuel"),
  )
  expect activity(Probe { ..low, mode, speed }, :flats) == words
}

test "a touch's speed is rounded up" {
  (speed, words) = each(
    (80_000, "touched at 8 cm/s, got 350 g"),
    (84_000, "touched at 9 cm/s, got 345 g"),
    (300_000, "touched at 30 cm/s, got 35 g"),
  )
  expect outcome(:touched(speed, :smooth), :chimney) == words
}

test "the panel, the status line, the replay and the log all round a touch's speed up" {
  var flight = Flight.after_orders([(at(8, 40), "h")])
  flight.wait_until(at(16, 0))
  expect flight.player.choices()[0] == "p proceed 75 g at 15 cm/s / 69 g at 16 cm/s"
  flight.send("p")
  flight.wait_for_outcome()
  for screen in ["The attempt is over", "Replay of Heron Flats", "Mission log"] {
    expect flight.player.shows(screen)
    expect flight.player.shows("touched at 15 cm/s, got 74 g")
    flight.player.press("\r")
  }
}

type TouchSpeed = Int where 1 <= it <= 300_000

fn number_before(unit: Str, text: Str) -> Int {
  text.cut_text(" {unit}").0.words().last()?.to_int() else panic("there's no {unit} in {text}")
}

test "a touch gets all that the speed shown would earn, and that speed is within 1 cm/s" (
  place: Site,
  speed: TouchSpeed,
  ground: Ground,
) {
  touch = Outcome.touched(speed, ground)
  for text in [
    outcome(touch, place),
    activity(Probe { ..low, mode: :leaving(touch) }, place),
    prospect(:leaves(touch), place).0,
  ] {
    shown = number_before("cm/s", text) * 10_000
    expect touch.sample(place) >= Outcome.touched(shown, ground).sample(place)
    expect (shown - speed).abs() < 10_000
  }
}

test "the Speed gauge rounds to the nearest" {
  expect Gauge.speed.reading(Probe { ..low, speed: 84_000 }) == "8 cm/s"
}
