import ./flights { Flight }
import ./panels { Panel }
import ./player { Player }

test "each briefing gives its site's figures, and the limits that the probe will keep" {
  (before, title, delay, spread, sample) = each(
    (0, "Site 1 of 3: Heron Flats", "2:00", 15, 100),
    (1, "Site 2 of 3: Kettle Crater", "3:00", 20, 150),
    (2, "Site 3 of 3: The Chimney", "4:00", 25, 350),
  )
  var player = Player.new()
  for _ in 0..before { player.let_it_abort() }
  fuel = kilograms(Flight(Site.all[before], 1).model.track[0].fuel)
  expect Panel(player.frame(), title).lines() == [
    "Signals {delay} each way",
    "Pull known to within {spread}%",
    "Sample {sample} g at up to 8 cm/s, less if harder",
    "Fuel {fuel} kg left, and leaving takes 1.0 kg",
    "",
    "The probe aborts, and the site is lost, if it's",
    "• over 30 cm/s under 20 m",
    "• down to 2.0 kg of fuel",
  ]
}

test "the log keeps each attempt's own outcome and fuel" {
  var flight = flights.plans()[1].fly(9999, (_, _) => {})
  flight.player.press("\r\r")
  flight.player.let_it_abort()
  real = flight.model.real()
  outcome = try real.outcome()
  lines = Panel(flight.player.frame(), "Mission log: {outcome.sample(:flats)} g aboard").lines()
  expect lines[0] == "Heron Flats {wording.outcome(outcome, :flats)} {kilograms(real.fuel)} kg left"
  expect lines[1].starts_with("Kettle Crater aborted, too fast")
}
