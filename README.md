# Minutes Old Telemetry

A mission control game for the terminal. The probe Magpie is falling toward the asteroid Tarry, and signals take two to four minutes each way. Every reading is already old, and every command arrives later still.

    stet build
    tmp/main              # a new asteroid
    tmp/main --seed 7     # the same asteroid every time

It's laid out for 80 by 24 or more, in a font that has braille dots.

## How to play
Touch three sites as softly as you can, on one tank of fuel. A softer touch collects more.

| Key | What it does |
|-|-|
| `p` | Proceed: the probe falls, faster and faster. |
| `h` | Hover: it brakes slowly, and then holds its height on fuel. |
| `r` | Retreat: the attempt ends, but you can try the site again. |
| Space, `+`, `-` | Pause, hurry or slow the clock. |
| Enter | Go on to the next screen. |
| ←, →, Home, End | Move through a replay. |
| `q` | Quit. Nothing is saved. |

The probe aborts by itself, and the site is lost, if it's over 30 cm/s under 20 m, or down to 2 kg of fuel.

You know the asteroid's pull only roughly, so the prediction is a band between the weakest pull and the strongest. The panel at the bottom says what each key would do under those two. Send a hover that stops low, see where it really stopped, and drop again from there. There isn't enough fuel to be sure every time.

After each attempt, a replay puts what you knew beside what was really happening.

## What's proved
- Mission control never holds a report before its signal could have arrived. Each report is true, and the newest that could have arrived has. The recording for the replay is held back by the same delay.
- In each second, the probe gets just the commands that were sent one delay before, in the order that they were sent. Nothing changes or removes a command once it's sent.
- From the last report until now, the real height, speed and fuel are inside the prediction, and its range of heights never narrows. Once the probe may have left, only the weakest pull's side is a bound, and only if the probe is still there.
- Whatever you send, the probe never goes on past a safety limit, never takes a sample at over 30 cm/s, and never runs dry. It leaves only for a retreat, a touch or a limit.

The live panels and the prediction are given only the reports received, the commands sent and the site's published figures. The compiler keeps the real flight and the real pull from them.

## What's only tested
The screens and keys, including how a prediction is worded and drawn; that the prediction is narrow enough to be useful; the "If you send now" panel, whose two cases are examples and not bounds; that the replay matches what you saw at the time; the figures of the physics; the scoring, the order of the sites and the game's balance. Overflow and indexes are checked at run time, and the proofs cover the calls that pass those checks.
