# Minutes Old Telemetry

A mission control game for the terminal. The probe Magpie is falling toward the asteroid Tarry, and signals take two to four minutes each way. Every reading is already old, and every command arrives later still.

    stet build
    tmp/main                  # a new asteroid
    tmp/main --seed 7         # the same asteroid every time
    tmp/main --ground rough   # practice on one kind of ground, rough or smooth

It's laid out for 80 by 24 or more, in a font that has braille dots. In a smaller terminal, the title bar asks you to enlarge it.

## How to play
Touch three sites as softly as you can, on one 45 kg tank of fuel. A softer touch collects more.

| Key | What it does |
|-|-|
| `p` | Proceed: the probe falls, faster and faster. |
| `h` | Hover: it brakes slowly, and then holds its height on fuel. |
| `r` | Retreat: the attempt ends, but you can try the site again if enough fuel is left. |
| `n` | Next: skip to the next event, and pause there. |
| Space, `+`, `-` | Pause, hurry or slow the clock. |
| Enter | Go on to the next screen. |
| ←, →, Home, End | Move through a replay. |
| `q` | Quit. Nothing is saved. |

The probe aborts by itself, and the site is lost, if it's over 30 cm/s under 20 m, over 15 cm/s under 5 m above rough ground, or down to 2 kg of fuel. An attempt needs more than 4.0 kg at Heron Flats, 5.0 kg at Kettle Crater and 6.0 kg at The Chimney, or the mission ends.

You know the asteroid's pull only roughly, so the prediction is a band between the weakest pull and the strongest. Where the probe may abort, the band is red and the ground line under it has a `!`. The panel at the bottom says what each key would do under those two. A pull that changes can do worse than either, so a command has a `!` if the probe may abort all the same. Send a hover that stops low, see where it really stopped, and drop again from there. Each stop costs fuel.

After each attempt, a replay puts what you knew beside what was really happening.

## Skipping the waiting
During a flight, `n` moves the clock at once to the next event, and pauses it there. It stops when:
- one of your commands reaches the probe;
- a report arrives that changes what the status line says the probe is doing, as from "braking" to "hovering", or to an outcome;
- the first report that shows the ground arrives. The camera saw it minutes earlier, but a stop then would tell you before any signal could.

Several events in one second make one stop. If there's none in the next 2:00, the clock moves exactly 2:00. `n` works whether the clock is running or paused, and Space goes on at the pace that you had. The probe flies on and burns fuel just as if you had waited.

## Rough ground
About one attempt in three comes down on rough ground, and neither the pull nor earlier ground tells you which. The probe's camera sees the ground once it's under 20 m, minutes before you can. The chart's title says `ground unseen`, `ground smooth` or `ground ROUGH`, by the last report.

Above rough ground the probe aborts if it's over 15 cm/s under 5 m, and a touch collects half the grams, rounded down. Until a report shows the ground, the band and each `!` allow for both kinds. The panel's two columns suppose smooth ground until a report says rough.

A retreat that reaches the probe after it has seen rough ground is a hop, even if you haven't heard yet. It costs the same 1 kg, and the next attempt starts in a hover at 10 m, over smooth ground and under a new pull. That attempt needs the site's usual fuel. Any other retreat starts again from the top, over new ground.

The replay says when the camera saw the ground, and when you heard.

## What's proved
The proofs are about the game's state and the figures that it hands to the screens. They stop there: all drawing is only tested.

- **Nothing early.** Mission control never holds a report before its signal could have arrived. Each report is true, and every one that could have arrived has. If two probes flew alike until one delay ago, under the same commands, mission control holds just the same for both. During a flight, the screen is given that, as it is now, along with the clock's pace. The replay opens only once the outcome has been heard. The clock then skips one delay, so that the recording has had time to arrive.
- **The ground.** The camera is never wrong, and sees the ground in the first second under 20 m. Until its report arrives, mission control holds just the same on either kind, given the same start, pull and commands. That the screens then look the same, the briefing included, is only tested.
- **The hop.** A retreat is a hop just when the probe has seen rough ground. An attempt starts in a hover at rest at 10 m over smooth ground if the log ends in a hop, and otherwise from the top with the ground unseen.
- **Commands.** In each second, the probe gets just the commands that were sent one delay before, in the order that they were sent. A flight opens with nothing sent, and only a request to send adds a command. Nothing changes or removes one, or takes a flight back to an earlier moment. That each key press makes just the right request is only tested.
- **Skipping.** A skip pauses the clock at the first event after the present second, or exactly 2:00 on if there's none by then. Events go only by what you've sent and what has reached you. It sends nothing, keeps the pace and never passes the news of the outcome. It leaves just the same flight, real probe and all, as waiting for that second would. Once the outcome is heard, or outside a flight, it changes nothing. That `n` asks for a skip, that quick keys act in order and that the screen looks the same as after waiting are only tested.
- **The prediction.** On either ground, the real height, speed and fuel are inside it from the last report until one delay after now, whatever you send. Beyond that they stay inside it until a command that you send later reaches the probe. For as long as that holds, the probe never aborts before the prediction says that it may have. Its range of heights never narrows while the probe is sure to be there. Once the probe may have left, only the weakest pull's side is a bound, and only if the probe is still there.
- **"If you send now".** If a row has no ABORT, no "too late" and no `!`, and you send that command and nothing more, the probe doesn't abort before it has touched, stopped or retreated, on either ground. A stop is a hover that has slowed to under 1 cm/s, a figure that's only tested, and a probe that stays there can still run low on fuel. That the `!` errs no further than the band's red is only tested.
- **Fuel for an attempt.** The next site is offered just when the fuel in the log is more than that site needs. That a retreat's row foretells this is only tested.
- **Safety.** Whatever you send, the probe never goes on past any of the three safety limits, never takes a sample at over 30 cm/s (15 on rough ground), and never runs dry. It leaves only for a retreat, a touch or a limit, and never aborts for ground that's smooth.
- **The replay.** It holds the real flight, and all that mission control had heard and sent, and moving through it changes neither. Looking back to any second gives just what mission control held at the end of that second. That each side of the screen shows the right second is only tested.

The compiler keeps the real flight, the real pull and the real ground from the live panels, the prediction and the warnings. The limits in package.stet stop any screen from starting a flight, running one ahead or making up a report.

## What's only tested
Tests fly whole attempts by their keys, with planned and generated orders, and read the screen back against a plain model. They fly over both kinds of ground, and after a hop. They cover the gauges, the ground, each dot of the charts, the `!` under each red column, the commands in flight, the "If you send now" panel, and both sides and the timeline of the replay. They also check that the real probe stays on the band that's drawn, as far as the chart's top, that it hasn't aborted where that's blue, and that an abort still to be heard of is marked in red, unless it's in the green cell of the last report. Some of the flights start low on fuel, and check that "save the site" leads to another try. The model shares the game's physics and some of its wording, which have example tests of their own.

Planned and generated flights are also flown side by side, by one player who presses `n` and one who waits. They have to see the same screen at each of the model's stops, and the same replay and log.

Other tests search for the greatest height and the least fuel at which a row looks safe, and fly it under pulls that change. They also check that each site's fuel figure is within 0.1 kg of its cheapest landing by one hover and one proceed under the weakest pull. A stronger pull takes more, so an attempt on little more than the figure may still be impossible to land.

Also only tested: that the prediction is narrow enough, and red seldom enough, to be useful; the briefings and the log; how often the ground is rough, that nothing foretells it, and `--ground`; the half sample; the order of a second's events; that a touch's speed is rounded up; the scoring, the fuel that's carried to the next attempt, the order of the sites and the game's balance. The two cases in "If you send now" are examples and not bounds, so a touch can be softer or harder than both. Under 80 by 24, the tests check only that every screen asks for a larger terminal, that the keys and the clock work, and that the game can be drawn and quit.

## What's checked at run time
Overflow and indexes, and that an attempt starts with fuel to spare and is logged and replayed only once it's over. The proofs cover the calls that pass those checks.
