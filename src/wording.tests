const high = Probe { height: 30_000_000, speed: 120_000, fuel: 9_500_000, mode: :falling }
const low = Probe { height: 4_200_000, speed: 250_000, fuel: 9_100_000, mode: :falling }
const gone = Probe { ..low, mode: :leaving(:too_fast) }

fn ranges(weak: Probe, strong: Probe) -> Text {
  Gauge.all.map(gauge => gauge.range(Estimate { weak, strong })).join("; ")
}

test "a range gives only the bounds that still hold" {
  expect ranges(high, high) == "30 m; 12 cm/s; 9.5 kg"
  expect ranges(high, low) == "4.2 to 30 m; 12 to 25 cm/s; 9.1 to 9.5 kg"
  expect ranges(high, gone) == "≤30 m, or gone; ≥12 cm/s, or gone; ≤9.5 kg, or gone"
  expect ranges(gone, gone) == "gone by now; gone by now; gone by now"
}
