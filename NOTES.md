# Notes

## Open questions
- Until a report shows the ground, the retreat's row supposes smooth ground, and so goes by the usual fuel figure. It can read "end the mission" twice, though the retreat turns out to be a hop that leaves enough. With `--seed 7 --ground rough`, retreat at once 33 times, and then hover at T+8:20 and retreat at T+12:30. Should the row say that it may be a hop?

## Rules that must always hold
1. I never see anything before its signal could have reached me.
2. My commands arrive one signal delay after I send them, in the order that I sent them, and I can't take one back.
3. The prediction uses only the reports that I've received and the commands that I've sent, along with the briefing's figures for the site.
4. The prediction doesn't lie: the real probe is inside it, and while the probe is sure to be there, its range of heights only widens as it looks further past the last report.
5. The probe keeps the safety limits that it announced, whatever I send, and gives up for no other reason.
6. The replay shows what I really knew at each moment, beside what really happened.
7. If a row of "If you send now" shows no ABORT, no "too late" and no `!`, and I send that command and nothing more, the probe doesn't abort before it has touched, stopped or retreated.
8. The warnings use only what I've received and sent, and the briefing's figures.
9. Until the report of the ground arrives, every screen is the same whether it's smooth or rough.
10. The probe never goes on at over 15 cm/s under 5 m above rough ground, and never aborts for ground that's smooth.
11. On either ground, the real probe is inside the prediction, no abort comes without red on the band, and a row that looks safe is safe.
12. After `n`, the screen and the rest of the flight are just as if I had waited for that second and paused.
13. `n` sends no command, and never moves the clock back, or on by more than 2:00.
14. If I send a hover that looks safe and nothing more, the probe doesn't abort before my answer to the report of its stop could reach it.
15. `n` never carries me through the last second in which a row looks safe, and where it stops tells me nothing early.
16. An attempt is offered exactly when I have more than the figure announced for it.

## Other rules
- Proceed lets the probe fall, hover brakes it and holds it, and retreat ends the attempt without using up the site.
- The probe can't be lost. Its safety limits always save it, and what the player can lose is a site, its sample and fuel.
- About one attempt in three is over rough ground, by the seed and apart from the pull and earlier ground. `--ground` fixes it and leaves the pulls alone. Only the summary and the line that's printed on quitting show the option, which they do even if no ground was ever seen.
- The camera sees the ground in the first second that ends under 20 m, even if the probe aborts in that second. The Descent panel's title says `ground unseen`, `ground smooth` or `ground ROUGH`, by the last report.
- If several things happen in one second, the 30 cm/s limit comes first, then the rough ground's limit, then a touch, then fuel.
- Until a report shows the ground, the band, the gauges' ranges and each `!` allow for both kinds. The two columns of "If you send now" suppose smooth ground until a report says rough, even for "too late".
- A retreat that reaches the probe after it has seen rough ground is a hop, whether or not the player has heard. The next attempt starts in a hover at rest at 10 m, over smooth ground, even under `--ground rough`. Any other retreat, even from that hover, starts again from the top over new ground.
- A hop that leaves too little fuel still reads "hopped to smooth ground", and the mission ends.
- The replay shows the ground on each side, and says throughout when the camera saw it and when the player heard, if it ever did. After a hop, it saw smooth ground at T+0:00.
- The replay waits for its signal too: the mission clock skips ahead by one delay before it opens.
- Only the range of heights must widen. The range of speeds closes up as a hover takes hold, and the band closes on the ground.
- The chart zooms by the last report, so a low hover that may drift upward can run off its top.
- The probe reports every 15 seconds, and its readings are exact.
- Past the chart's "arrival" line, the prediction supposes that nothing more is sent.
- The band is red from the first second at which the probe may have aborted. That errs toward a warning, so the end of a fast drop can be red even though every pull would touch down. The cell that holds the last report stays green.
- With or without color, the ground line has a `!` under each column in which the band has red, live and in the replay's "What you knew". A command's letter keeps its cell.
- A row of "If you send now" with no ABORT or "too late" gets a red `!` after the command's name if sending it, and nothing more, would turn the band red before the probe is sure to have touched or retreated. For a hover, it looks as far as the arrival of a command that's sent in the second that the stop is heard of. That supposes the latest stop that the prediction allows, told by the first report made at or after it. Even a repeated hover stops no sooner than it has acted, which is a second after it arrives. The red may be past the chart's edge. The mark errs toward a warning just as the red does. While a row is marked, the panel's lower border says `! may abort`.
- An attempt opens when the report of the probe's release arrives, so the probe has been falling, or after a hop hovering, for one delay by then.
- An attempt ends when the report of its outcome arrives. Until then commands can still be sent, and a probe that has left ignores them.
- Every press of `p`, `h` or `r` is a command, even a repeat, and even while paused. Of those sent in one second, a retreat is final, and otherwise the last decides.
- Where commands share a cell of the lane, the chart or the timeline, its letter is a retreat if there is one, and otherwise the newest. The list under the lane has as many of the newest as fit.
- The clock runs at 10, 30 or 100 times real time. A flight starts at 30, and a replay at 100.
- `n` stops for a command in the second that it leaves "Commands in flight", even if it's a repeat or the probe has already left.
- A row that reads "end the mission" counts as looking safe, so `n` stops for its last chance too. Pressed at a last chance, `n` goes on and gives it up.
- After a hop the first report already shows the ground, so `n` makes no stop for it.
- When `n` stops at the outcome, the title bar says `paused`, as at any other stop. If you wait for the outcome it shows the pace, since Space no longer works by then.
- A touch at up to 8 cm/s collects a site's full sample, which shrinks steadily to a tenth at 30 cm/s. On rough ground it collects half of those grams, rounded down, and only the log adds "on rough ground".
- A touch's speed is rounded up to a whole cm/s wherever it's shown. Its grams go by the exact speed, and the Speed gauge rounds to the nearest.
- A hovering probe drifts by up to half a centimeter a second, and drifting onto the ground counts as a touch.
- The tank holds 45 kg. Leaving burns 1 kg, whatever the reason.
- An attempt needs more than 4.0 kg at Heron Flats, 5.0 kg at Kettle Crater and 6.0 kg at The Chimney, or just after a hop 3.1, 3.7 and 4.3 kg. Otherwise the mission ends "Out of fuel", and the summary gives the figure that ended it. A mission that has used all three sites is complete whatever is left.
- That goes by the exact fuel, though the screens round it to the nearest 0.1 kg. So "4.0 kg left" may be just enough for Heron Flats, or just too little.
- A retreat reads "save the site" or "end the mission" by this site's usual figure. Once a report says rough, it reads "hop to smooth" or "end the mission" by the figure after a hop.
- Each briefing gives both figures for its site, and the usual one for each site still to come.
- Each attempt meets a different pull, even at the same site.
- The top row is one unbroken bar in reverse video, on every screen and at every size.
- With fewer than 80 columns or 24 rows, every title bar says `ENLARGE TO 80 BY 24` in place of the game's name, as far as it fits. The rest of the bar gives way to it, and the keys and the clock work as ever.
- On `q` or Ctrl-C, the summary's "To fly this asteroid again" line goes to standard output once the terminal has been put back. They exit with 0 and 130. A signal, a bad option or a missing terminal prints no such line.
