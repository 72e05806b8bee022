// Missions that bring samples home, on smooth ground with seed 7.
import extra/tui { Style }
import ./flights { Flight }
import ./panels { Panel }
import ./player { Player, at }
import ./site { Site }
import ./units { Seconds }

test "the README's first landing runs as shown, though the player is slow to press n" {
  var player = Player.new(7, ground: :smooth)
  player.press("\r")
  player.wait(each(0, 30, 300))
  while player.known().now < at(8, 18) { player.press("n") }
  expect player.shows("T+8:18  paused")
  expect player.choices() == [
    "p proceed ABORT, too fast / ABORT, too fast",
    "h hover stop at 32 m / stop at 9.0 m",
    "r retreat save the site / save the site",
  ]
  for (keys, time, words) in [
    ("h", "T+8:18", "hover arrives in 2:00"),
    ("nnnnn", "T+14:45", "Last report, 2:00 old: hovering"),
    ("", "T+14:45", "ago  27 m"),
    ("", "T+14:45", "p proceed!"),
    ("pnnnnnn", "T+23:00", "touched at 23 cm/s, got 42 g. The attempt is over."),
    ("\r", "T+2:00", "At T+20:50 it touched"),
  ] {
    player.press(keys)
    expect player.shows(time) and player.shows(words)
  }
}

// When to send the hover and the proceed, and what comes of them.
table landing(place: Site) -> (Seconds, Seconds, Str) {
  :flats   => (at(8, 43), at(15, 0), "touched at 13 cm/s, got 81 g")
  :crater  => (at(8, 53), at(18, 0), "touched at 15 cm/s, got 112 g")
  :chimney => (at(10, 58), at(16, 0), "touched at 15 cm/s, got 263 g")
}

fn Flight.land(edit self) {
  @send_hover()
  @drop_to_touch()
}

fn Flight.send_hover(edit self) {
  (hover_at, _, _) = landing(@model.site)
  @wait_until(hover_at)
  @send("h")
}

fn Flight.drop_to_touch(edit self) {
  (_, proceed_at, touch) = landing(@model.site)
  @wait_until(proceed_at)
  @send("p")
  @wait_for_outcome()
  expect @player.shows(touch)
}

test "the summary adds up the landings, and has a verdict for each size of haul" {
  (lands_at, grams, verdict) = each(
    ([true, true, true], 456, "They're naming the asteroid after you."),
    ([false, true, true], 375, "Every lab on Earth gets a share."),
    ([true, true, false], 193, "A respectable haul"),
    ([true, false, false], 81, "A smudge of dust."),
    ([false, false, false], 0, "The capsule comes home empty."),
  )
  var flight = Flight(:flats, 7, :smooth)
  for place in Site.all {
    if lands_at[Int(place)] { flight.land() } else { flight.wait_for_outcome() }
    flight.go_on()
  }

  expect flight.player.shows("home {grams} g of a possible 600 g") and flight.player.shows(verdict)
}

// The style of each `h` that follows this label in one of the panel's rows.
fn Player.hover_styles(edit self, title: Str, label: Str) -> List<Style> {
  panel = Panel(@frame(), title)
  row = panel.lines().find_where(line => line.starts_with(label)) else return []
  after_label = panel.rows[row][1 + label.size..]
  after_label.filter(cell => cell.glyph == 'h').map(cell => cell.style)
}

test "a command's letter is bold, yellow and reversed on the lane, the chart and the timeline" {
  badge = Style { color: :yellow, bold: true, reverse: true }
  var flight = Flight(:flats, 7, :smooth)
  flight.send_hover()
  expect flight.player.hover_styles("Commands in flight", "Earth") == [badge]
  expect flight.player.hover_styles("Descent", "0 m") == [badge]
  flight.drop_to_touch()
  flight.player.press("\r")
  for lane in ["You", "Probe"] {
    expect flight.player.hover_styles("Timeline", lane) == [badge]
  }
}

fn Player.style_of(edit self, words: Str) -> Style? {
  runs = @frame().runs().flat_map(row => row)
  runs.first_where(run => run.text.contains(words))?.style
}

test "each outcome has its own style in the log, and had it reversed as its attempt ended" {
  touch = Style { color: :green }
  retreat = Style { color: :yellow, bold: true }
  abort = Style { color: :red }

  var flight = Flight(:flats, 7, :smooth)
  flight.land()
  expect flight.player.style_of("The attempt is over") == Style { ..touch, reverse: true }

  flight.go_on()
  flight.send("r")
  flight.wait_for_outcome()
  expect flight.player.style_of("The attempt is over") == Style { ..retreat, reverse: true }

  flight.go_on()
  flight.wait_for_outcome()
  expect flight.player.style_of("The attempt is over") == Style { ..abort, reverse: true }

  flight.player.press("\r\r")
  expect flight.player.style_of("Heron Flats     touched") == touch
  expect flight.player.style_of("Kettle Crater   retreated") == retreat
  expect flight.player.style_of("Kettle Crater   aborted") == abort
}
