# Minutes Old Telemetry

A mission control game for the terminal. The probe Magpie is falling toward the asteroid Tarry, and signals take two to four minutes each way. Every reading is already old, and every command arrives later still.

    stet build
    tmp/main                  # a new asteroid
    tmp/main --seed 7         # the same asteroid every time
    tmp/main --ground rough   # practice on one kind of ground, rough or smooth

It's laid out for 80 by 24 or more, in a font that has braille dots. In a smaller terminal, the title bar asks you to enlarge it.

## How to play
Touch three sites as softly as you can, on one 45 kg tank of fuel. A softer touch collects more.

| Key | What it does |
|-|-|
| `p` | Proceed: the probe falls, faster and faster. |
| `h` | Hover: it brakes slowly, and then holds its height on fuel. |
| `r` | Retreat: the attempt ends, but you can try the site again if enough fuel is left. |
| `n` | Next: skip to the next event, and pause there. |
| Space, `+`, `-` | Pause, hurry or slow the clock. |
| Enter | Go on to the next screen. |
| ←, →, Home, End | Move through a replay. |
| Page Up, Page Down | Scroll the mission log. |
| `q`, Ctrl-C | Quit. Nothing is saved, but the game prints how to fly the same asteroid again. |

The clock runs on while a terminal is frozen, and keys wait until it takes output again, even Space.

The probe aborts by itself, and the site is lost, if it's over 30 cm/s under 20 m, over 15 cm/s under 5 m above rough ground, or down to 2 kg of fuel. An attempt needs more than 4.0 kg at Heron Flats, 5.0 kg at Kettle Crater and 6.0 kg at The Chimney, or the mission ends. One that follows a hop needs less, as "Rough ground" says.

You know the asteroid's pull only roughly, so the prediction is a band between the weakest pull and the strongest. Where the probe may abort, the band is red and the ground line under it has a `!`. The panel at the bottom says what each key would do under those two. A pull that changes can do worse than either, so a command has a `!` if the probe may abort all the same. A hover also has one if the probe may abort before you could hear that it has stopped and get a command back to it. Send a hover that stops low, see where it really stopped, and drop again from there. Each stop costs fuel.

After each attempt, a replay puts what you knew beside what was really happening.

## Skipping the waiting
During a flight, `n` moves the clock at once to the next event, and pauses it there. It stops when:
- one of your commands reaches the probe;
- it's your last chance: a row of "If you send now" looks safe, with no ABORT, no "too late" and no `!`, but wouldn't a second later if no report came and you sent nothing. A row that becomes safe again can make another stop;
- a report arrives that changes what the status line says the probe is doing, as from "braking" to "hovering", or to an outcome;
- the first report that shows the ground arrives. The camera saw it minutes earlier, but a stop then would tell you before any signal could.

Several events in one second make one stop. If there's none in the next 2:00, the clock moves exactly 2:00. `n` works whether the clock is running or paused, and Space goes on at the pace that you had. The probe flies on and burns fuel just as if you had waited.

## Rough ground
About one attempt in three comes down on rough ground, and neither the pull nor earlier ground tells you which. The probe's camera sees the ground once it's under 20 m, minutes before you can. The chart's title says `ground unseen`, `ground smooth` or `ground ROUGH`, by the last report.

Above rough ground the probe aborts if it's over 15 cm/s under 5 m, and a touch collects half the grams, rounded down. Until a report shows the ground, the band and each `!` allow for both kinds. The panel's two columns suppose smooth ground until a report says rough.

A retreat that reaches the probe after it has seen rough ground is a hop, even if you haven't heard yet. It costs the same 1 kg, and the next attempt starts in a hover at 10 m, over smooth ground and under a new pull. That attempt needs more than 3.1 kg at Heron Flats, 3.7 kg at Kettle Crater and 4.3 kg at The Chimney. Any other retreat starts again from the top, over new ground.

The replay says when the camera saw the ground, and when you heard.

## What's proved
The proofs are about the game's state, and the figures that it hands to the screens. Below, "what you know" is the reports that have reached you and the commands that you've sent, and a "delay" is the time that a signal takes one way.

Four things that these rules rest on are only tested:
- all drawing, so that each screen shows those figures and nothing more;
- that each key asks for the right thing, and that quick keys act in order;
- the physics, which is how fast the probe falls, brakes and burns fuel;
- that the log records each attempt's real outcome and fuel.

The rules:
- **Nothing early.** No report reaches you before its signal could have. Each one is true, and none is late or lost. Nothing that the probe did in the last delay affects what you know. During a flight, the screen is given only what you know and the state of the clock.
- **The ground.** The camera is never wrong, and sees the ground in the first second under 20 m. Until that report arrives, what you know is the same whether the ground is smooth or rough.
- **The hop.** A retreat is a hop if the probe has seen rough ground, and never otherwise. After a hop, the next attempt starts in a hover at rest at 10 m, over smooth ground. Any other starts from the top, with the ground unseen.
- **Commands.** Each command reaches the probe exactly one delay after you send it, in the order sent, and the probe gets no others. Nothing changes or recalls a command, or takes a flight back to an earlier moment.
- **Skipping.** A skip pauses the clock at the next event, or exactly 2:00 on if there's none by then. So it never skips a second in which a row looks safe, but wouldn't a second later with no new report or command. Events go only by what you knew in that second. A skip sends nothing, keeps the pace, and leaves just the same flight as waiting would. It never passes the news of the outcome, and does nothing after that or outside a flight.
- **The prediction.** On either ground, the real height, speed and fuel stay inside it until a command that you send later reaches the probe, which takes at least one delay. Until then, the probe never aborts before the prediction says that it may. While the probe is sure to be there, the range of heights never narrows as it looks further ahead. Once the probe may have left, the prediction says only that it's gone, or else no higher, no slower and no fuller than under the weakest pull.
- **"If you send now".** If a row has no ABORT, no "too late" and no `!`, and you send that command and nothing more, the probe doesn't abort before it has touched, stopped or retreated, on either ground. A stop is a hover that has slowed to under 1 cm/s. After such a hover, it doesn't abort before a command that you send on hearing of the stop could reach it. The fuel that's left by then may be too little to land. The row's heights, grams and "save the site" are only tested.
- **Fuel for an attempt.** The next site is offered if the log shows more fuel than that site needs, and never otherwise. That's its lower figure just after a hop, and its usual one at any other time. That doesn't mean that it's enough to land.
- **Safety.** Whatever you send, the probe never goes on past any of the three safety limits, never takes a sample at over 30 cm/s (15 on rough ground), and never runs dry. It leaves only for a retreat, a touch or a limit, and never aborts for ground that's smooth.
- **The replay.** It opens only once you've heard the outcome, and the clock skips one more delay so that the recording has had time to arrive. It holds the real flight, and just what you knew at the end of each second. Moving through it changes neither.

The compiler keeps the real flight, the real pull and the real ground from the live panels, the prediction and the warnings. The limits in package.stet stop any screen from starting a flight, running one ahead or making up a report.

## What's only tested
Tests fly whole attempts by their keys, with planned and generated orders, and read the screen back against a plain model. They fly over both kinds of ground, and after a hop. They cover the gauges, the ground, each dot of the charts, the `!` under each red column, the commands in flight, the "If you send now" panel, and both sides and the timeline of the replay. They also check that the real probe stays on the band that's drawn, as far as the chart's top, that it hasn't aborted where that's blue, and that an abort still to be heard of is marked in red, unless it's in the green cell of the last report. Some of the flights start low on fuel, and check that "save the site" leads to another try. The model shares the game's physics and some of its wording, which have example tests of their own.

Planned and generated flights are also flown side by side, by one player who presses `n` and one who waits. They have to see the same screen at each of the model's stops, and the same replay and log. Another test checks that no row stops looking safe unless `n` stopped just before, even in a second that brings a report.

Other tests search for the greatest height and the least fuel at which a row looks safe, and fly it under pulls that change. They also check that each site's fuel figure is within 0.1 kg of its cheapest landing by one hover and one proceed under the weakest pull, on smooth ground, and the same of its figure after a hop, by one proceed. The briefing, the summary and the retreat's row are checked against those figures to the milligram. A stronger pull or rough ground takes more, so an attempt that's offered may still be impossible to land.

Also only tested: that the prediction is narrow enough, and red seldom enough, to be useful; that a row has a `!` only if the band would turn red; the briefings and the log; the line that's printed on quitting; how often the ground is rough, that nothing foretells it, and `--ground`; the half sample; the order of a second's events; that a touch's speed is rounded up; the scoring, the fuel that's carried to the next attempt, the order of the sites and the game's balance. The two cases in "If you send now" are examples and not bounds, so a touch can be softer or harder than both. Under 80 by 24, the tests check only that every screen asks for a larger terminal, that the title bar is unbroken, that the keys and the clock work, and that the game can be drawn and quit.

## What's checked at run time
Overflow and indexes, and that an attempt starts with fuel to spare and is logged and replayed only once it's over. The proofs cover the calls that pass those checks.
