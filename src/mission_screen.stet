// The screens between attempts: the briefing for a site, and the summary at the end.
import extra/term_ui as ui
import extra/tui { Style }
import ./mission { Mission }
import ./probe { Command, camera_range, escape_burn, gentle_touch, hop_height }
import ./site { Site, Start }
import ./units { Grams, centimeters, clock, kilograms, meter, meters }
import ./wording { abort_mark, commanded, muted, predicted, reported }

table explanation(command: Command) -> Str {
  :proceed => "Fall, faster and faster. This burns almost nothing."
  :hover   => "Brake slowly on 1.2 kg a minute, then hold on about 0.3."
  :retreat => "End the attempt, and try the site again if the fuel lasts."
}

table verdict(collected: Grams) -> Str {
  0         => "The capsule comes home empty."
  1..=99    => "A smudge of dust. The microscopes will make the most of it."
  100..=299 => "A respectable haul, and years of work for the labs."
  300..=449 => "Every lab on Earth gets a share."
  else      => "They're naming the asteroid after you."
}

pub fn briefing(game: Mission, site: Site) {
  ui.panel("Site {Int(site) + 1} of {Site.all.size}: {site.title}", padding: (1, 0), () => {
    ui.row(() => {
      ui.column(width: :fixed(51), () => site_facts(game, site))
      ui.column(() => safety_limits())
    })
  })

  if game.log.is_empty() { instructions(site) } else { log(game) }
}

fn site_facts(game: Mission, site: Site) {
  sample = "{site.full_sample} g at up to {centimeters(gentle_touch)} cm/s, less if harder"
  fuel = "{kilograms(game.fuel())} kg left, and leaving takes {kilograms(escape_burn)} kg"
  needs = "{fuel_figure(site, :from_top)}, or {fuel_figure(site, :after_hop)}"
  later_needs =
    Site.all[Int(site) + 1..].map(later => "{later.title} {fuel_figure(later, :from_top)}")
  if game.next_start() is :after_hop {
    ui.label("Start     hovering at {hop_height / meter} m, over smooth ground", style: commanded)
  }

  ui.label("Signals   {clock(site.delay)} each way")
  ui.label("Pull      known to within {(100 * site.spread).ceil_div(site.usual_pull)}%")
  ui.label("Sample    {sample}")
  ui.label("Fuel      {fuel}")
  ui.label("Needs     more than {needs}")
  if not later_needs.is_empty() { ui.label("          {later_needs.join(", ")}") }
}

fn fuel_figure(site: Site, start: Start) -> Text {
  figure = kilograms(site.landing_fuel(start))
  match start {
    :from_top => "{figure} kg"
    :after_hop => "{figure} kg after a hop"
  }
}

fn safety_limits() {
  ui.label("The probe aborts, and the")
  ui.label("site is lost, if it's")
  for line in wording.safety_limits() { ui.label(line) }
}

fn instructions(site: Site) {
  height = meters(site.start_height)
  ui.panel("How to fly", height: :fill, padding: (1, 0), () => {
    ui.label("Magpie is falling from {height} m above the asteroid Tarry. Touch down softly.")
    ui.row(gap: 1, () => {
      ui.label("Green is what it reported, minutes ago.", style: reported)
      ui.label("Blue is where it could be since.", style: predicted)
    })

    ui.label(
      "Where it may abort, that band turns red, with {abort_mark} on the ground line below.",
      style: predicted,
    )
    for command in Command.all {
      ui.row(() => {
        ui.label(
          "{wording.command_key(command)} {command.name}",
          style: commanded,
          width: :fixed(11),
        )
        ui.label(explanation(command))
      })
    }

    ui.text(
      "Hover low, see where it really stopped, and drop again from there. Waiting to be sure "
        + "costs fuel, and one tank has to last for every site."
    )
    ui.text(rough_ground_advice())
  })
}

fn rough_ground_advice() -> Text {
  "About one attempt in three is over rough ground, which the camera sees under "
    + "{camera_range / meter} m. It halves the sample, and the probe aborts {wording.rough_limit()}. "
    + "Once the probe has seen rough ground, a retreat is a hop: the next attempt starts in a "
    + "hover at {hop_height / meter} m, over smooth ground."
}

pub fn summary(game: Mission) {
  out_of_reach = game.first_unused_site()
  title = if out_of_reach is none { "Mission complete" } else { "Out of fuel" }
  possible = Site.all.sum(site => site.full_sample)
  ui.panel(title, padding: (1, 1), () => {
    if out_of_reach is some(site) {
      ui.label("{site.title} needs more than {fuel_figure(site, game.next_start())}.")
    }

    ui.label("Magpie brings home {game.collected()} g of a possible {possible} g.", style: Style {
      bold: true,
    })

    ui.label(verdict(game.collected()))
    ui.label("")
    ui.label(wording.how_to_fly_again(game.seed, game.fixed_ground), style: muted)
  })

  log(game)
}

fn log(game: Mission) {
  ui.panel("Mission log: {game.collected()} g aboard", padding: (1, 0), () => {
    ui.scroll_list("log", game.log.size, follows_end: true, takes_focus: false, index => {
      entry = game.log[index]
      var outcome = wording.outcome(entry.outcome, entry.site)
      if entry.outcome is :touched(_, :rough) { outcome.add(" on rough ground") }
      ui.label(
        "{entry.site.title.pad_end(16)}{outcome.pad_end(47)}{kilograms(entry.fuel_left)} kg left",
        style: wording.outcome_style(entry.outcome),
      )
    })
  })
}
