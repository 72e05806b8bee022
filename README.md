# Minutes Old Telemetry

This is a mission control game for the terminal. The probe Magpie is falling toward the asteroid Tarry, and signals take two to four minutes each way. Every reading is already old, and every command arrives later still. Your job is to touch three sites as softly as you can, on one 45 kg tank of fuel. A softer touch collects a larger sample.

    stet build
    tmp/main                  # a new asteroid
    tmp/main --seed 7         # the same asteroid every time
    tmp/main --ground rough   # practice on one kind of ground, rough or smooth

The game needs a terminal of 80 by 24 or more, and a font that has braille dots. In a smaller terminal, the title bar asks you to enlarge it.

## A first landing

    tmp/main --seed 7 --ground smooth

1. Read the briefing, and press Enter. The clock starts at once, so go straight on to the next step.
2. Press `n`, which skips ahead and pauses, until the title bar says `T+8:18  paused`. That usually takes three presses. This is your last chance to brake safely, and the panel at the bottom says what each command would do:

       p proceed  ABORT, too fast  / ABORT, too fast
       h hover    stop at 32 m     / stop at 9.0 m
       r retreat  save the site    / save the site

3. Press `h`. The screen says `hover arrives in 2:00`.
4. Press `n` five times. At T+14:45 the status line says `Last report, 2:00 old: hovering`, and the height was 27 m.
5. Press `p` to drop from there. Its row has a `!` because rough ground would make the probe abort, but you asked for smooth.
6. Press `n` six times. At T+23:00 the status line says `touched at 23 cm/s, got 42 g. The attempt is over.`
7. Press Enter for the replay, which says that the touch came at T+20:50. Another Enter goes on to the next site, and `q` quits.

That site has 100 g to give. To get more, hover a second time lower down, see where the probe really stopped, and drop from there. Each stop costs fuel.

## How to play

| Key | What it does |
|-|-|
| `p` | Proceed: the probe falls, faster and faster. |
| `h` | Hover: it brakes slowly, and then holds its height on fuel. |
| `r` | Retreat: the attempt ends, but you can try the site again if enough fuel is left. |
| `n` | Next: skip to the next event, and pause there. |
| Space | Pause the clock, or let it go on. |
| `+` or `=`, `-` | Hurry or slow the clock. |
| Enter | Go on to the next screen. |
| ←, →, Home, End | Move through a replay. |
| Page Up, Page Down | Scroll the mission log. |
| `q`, Ctrl-C | Quit. Nothing is saved, but the game prints how to fly the same asteroid again. |

The clock runs on while a terminal is frozen, and keys wait until it takes output again, even Space.

### Safety limits and fuel
The probe aborts by itself, and the site is lost, if it's over 30 cm/s under 20 m, over 15 cm/s under 5 m above rough ground, or down to 2 kg of fuel. Leaving burns 1 kg, whatever the reason.

The mission ends unless you have more fuel than this for the next attempt. These figures are for the weakest pull and smooth ground, so an attempt that's offered may still be impossible to land.

| Site | From the top | After a hop (see "Rough ground") |
|-|-|-|
| Heron Flats | 4.0 kg | 3.1 kg |
| Kettle Crater | 5.0 kg | 3.7 kg |
| The Chimney | 6.0 kg | 4.3 kg |

### Reading the screen
Green is what the probe reported, minutes ago, and blue is where it could be since. You know the asteroid's pull only roughly, so that prediction is a band between the weakest pull and the strongest. Where the probe may abort, the band is red and the ground line under it has a `!`.

"If you send now" has a row for each command, which says what it would do under those two pulls. They're examples and not bounds, since a pull that changes can make a touch softer or harder than both. So a row has a `!` if the probe may abort all the same. A hover also has one if the probe may abort before you could hear that it has stopped and get a command back to it. A row *looks safe* if it has no ABORT, no "too late" and no `!`.

### Skipping the waiting
During a flight, `n` moves the clock at once to the next event, and pauses it there. It stops when:
- one of your commands reaches the probe;
- a report arrives that changes what the status line says the probe is doing, as from "braking" to "hovering", or to an outcome;
- the first report that shows the ground arrives;
- it's your last chance, because a row looks safe but wouldn't a second later if no report came and you sent nothing. A row that becomes safe again can make another stop.

Several events in one second make one stop. If there's none in the next 2:00, the clock moves exactly 2:00. `n` works whether the clock is running or paused, and Space goes on at the pace that you had.

### Rough ground
About one attempt in three comes down on rough ground, and neither the pull nor earlier ground tells you which. A touch there collects half the grams, rounded down.

The probe's camera sees the ground in its first second under 20 m, minutes before you can. The chart's title says `ground unseen`, `ground smooth` or `ground ROUGH`, by the last report. Until a report shows the ground, the band and each `!` allow for both kinds, while the two columns of "If you send now" suppose that it's smooth.

A retreat that reaches the probe after it has seen rough ground is a hop, even if you haven't heard yet. The next attempt then starts at rest in a hover at 10 m, over smooth ground. Any other retreat starts again from the top, over new ground.

### The replay
After each attempt, a replay puts what you knew beside what was really happening, including the ground. It also says when the camera saw the ground, and when you heard. Its recording has to travel too, so the mission skips ahead by one signal's delay before it opens.

## What's proved
The proofs are about the game's state, and the figures that it hands to the screens. A "delay" is the time that a signal takes one way.

- **Nothing comes early.** Every report is true, and arrives exactly one delay after it's made. Nothing that the probe has done since affects what you know, and nor does ground that hasn't been reported. During a flight, the screen is given only your reports, your commands and the clock.
- **Commands can't be recalled.** Each reaches the probe exactly one delay after you send it, in the order sent, and the probe gets no others. Nothing takes a flight back to an earlier moment.
- **The prediction doesn't lie.** On either ground, the real height, speed and fuel stay inside it, and no abort comes before it says that one may, until a command that you send later reaches the probe. The range of heights never narrows while the probe is sure to be there. Once it may have left, only the weakest pull's side is a bound.
- **A row that looks safe is safe.** If you send that command and nothing more, the probe doesn't abort before it has touched or retreated, or before your answer to the report of its stop could reach it. A stop is a hover under 1 cm/s. The fuel that's left by then may be too little to land.
- **The probe keeps its limits.** Whatever you send, it never goes on past one, takes a sample over a speed limit or runs dry. It leaves only for a retreat, a touch or a limit, and never aborts for ground that's smooth.
- **Skipping is like waiting.** A skip stops just where this page says, and leaves the same flight and pace as waiting would. It never passes the news of the outcome, and does nothing after that or outside a flight.
- **The camera, the hop and the fuel figures work as this page says.** The camera is never wrong, and the next attempt is offered exactly when the log shows more fuel than its figure.
- **The replay is true.** It opens only once you've heard the outcome, and holds the real flight and just what you knew in each second. Moving through it changes neither.

The compiler also keeps the real flight, pull and ground from the live panels, the prediction and the warnings, and stops any screen from starting a flight, running one ahead or making up a report.

The game checks for overflow and bad indexes as it runs, and that an attempt starts with fuel to spare and is logged and replayed only once it's over. The proofs cover the calls that pass those checks.

## What's only tested
- **The drawing and the keys.** Tests fly whole attempts by their keys, and compare the panels, the charts and the replay with a plain model. The briefings, the log, the summary, the options and quitting are tested by example. Under 80 by 24, tests cover only the title bar, the keys and the clock, and that the game can be drawn.
- **The physics and the scoring.** Examples check how the probe falls, brakes and burns, what comes first within a second, and what a touch collects. The model shares the game's physics, and some of its wording.
- **The mission.** Tests check the order of the sites, the outcome and fuel that the log records, how the ground is chosen, and the game's balance. They also find each fuel figure to be within 0.1 kg of the cheapest landing with one hover.
- **That the advice is useful.** Tests check a row's heights, grams and "save the site", that a `!` comes only where the band would turn red, and that the band is narrow and seldom red. They also check that no report takes a safe row away unless `n` stopped just before.

To check it all, run `stet prove --thorough`, and then `stet test --thorough --scripts`.
