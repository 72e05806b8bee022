# Notes

## Rules that must always hold
1. I never learn anything before its signal could have reached me, from a screen or from where `n` stops. So until the report of the ground arrives, every screen is the same whether it's smooth or rough.
2. My commands arrive one signal delay after I send them, in the order that I sent them, and I can't take one back.
3. The prediction and the warnings use only the reports that I've received, the commands that I've sent and the briefing's figures for the site.
4. The prediction doesn't lie, on either ground. The real probe is inside it, and no abort comes without red on the band. While the probe is sure to be there, the range of heights only widens as it looks further past the last report.
5. The probe keeps the three safety limits that it announced, whatever I send, and gives up for no other reason. So it never aborts for ground that's smooth.
6. The replay shows what I really knew at each moment, beside what really happened.
7. A row of "If you send now" that looks safe is safe, on either ground. If I send its command and nothing more, the probe doesn't abort before it has touched or retreated, or before my answer to the report of its stop could reach it.
8. After `n`, the screen and the rest of the flight are just as if I had waited for that second and paused. So `n` sends no command.
9. `n` never moves the clock back, on by more than 2:00, or through the last second in which a row looks safe.
10. An attempt is offered exactly when I have more fuel than the figure announced for it.

## Other rules
### The probe
- The probe can't be lost. What the player can lose is a site, its sample and fuel.
- It reports every 15 seconds, and its readings are exact.
- Each attempt meets a different pull, even at the same site.
- A hovering probe drifts by up to half a centimeter a second, and drifting onto the ground counts as a touch.
- If several things happen in one second, the 30 cm/s limit comes first, then the rough ground's limit, then a touch, then fuel.
- The camera sees the ground even in a second that ends in an abort.
- A touch at up to 8 cm/s collects a site's full sample, which shrinks steadily to a tenth at 30 cm/s.

### Commands and the clock
- An attempt opens when the report of the probe's release arrives, so the probe has been falling, or after a hop hovering, for one delay by then.
- An attempt ends when the report of its outcome arrives. Until then commands can be sent, and a probe that has left ignores them.
- Every press of `p`, `h` or `r` is a command, even a repeat, and even while paused. Of those sent in one second, a retreat is final, and otherwise the last decides.
- The clock runs at 10, 30 or 100 times real time. A flight starts at 30, and a replay at 100.
- `n` stops for a command in the second that it leaves "Commands in flight", even if it's a repeat or the probe has already left.
- A row that reads "end the mission" counts as looking safe, so `n` stops for its last chance too. Pressed at a last chance, `n` goes on and gives it up.
- After a hop the first report already shows the ground, so `n` makes no stop for it.
- When `n` stops at the outcome, the title bar says `paused`. If you wait for the outcome it shows the pace, since Space no longer works by then.

### The flight's panels
- Only the range of heights must widen. The range of speeds closes up as a hover takes hold, and the band closes on the ground.
- The chart zooms by the last report, so a low hover that may drift upward can run off its top.
- Past the chart's "arrival" line, the prediction supposes that nothing more is sent.
- Until a report shows the ground, the gauges' ranges allow for both kinds.
- The band is red from the first second at which the probe may have aborted. That errs toward a warning, so the end of a fast drop can be red even though every pull would touch down. The cell that holds the last report stays green.
- The ground line has its `!` marks with or without color, and in the replay's "What you knew" too. A command's letter keeps its cell among them.
- Where commands share a cell of the lane, the chart or the timeline, its letter is a retreat if there is one, and otherwise the newest. The list under the lane has as many of the newest as fit.
- A touch's speed is rounded up to a whole cm/s wherever it's shown, though its grams go by the exact speed. The Speed gauge rounds to the nearest.

### "If you send now"
- A row with no ABORT or "too late" gets its `!` if sending the command, and nothing more, would turn the band red before the probe is sure to have touched or retreated, even past the chart's edge. While a row is marked, the panel's lower border says `! may abort`.
- A hover's mark supposes the latest stop that the prediction allows, told by the first report made at or after it, and answered in the second that it's heard of. Even a repeated hover stops no sooner than it has acted, which is a second after it arrives.
- A retreat reads "save the site" or "end the mission" by the site's fuel figure from the top. Once a report says rough, it reads "hop to smooth" or "end the mission" by the figure after a hop.
- Over unseen ground, the retreat's row supposes smooth ground, even for "too late", and says nothing of a hop. So it can read "end the mission" twice, though the retreat turns out to be a hop that leaves enough.

### Between attempts
- The replay gives its times for the sighting of the ground throughout, or not at all if the camera never saw it. After a hop, it saw smooth ground at T+0:00.
- Each briefing gives both fuel figures for its site, and the one from the top for each site still to come.
- An attempt is offered by the exact fuel, though the screens round it to the nearest 0.1 kg. So "4.0 kg left" may be just enough for Heron Flats, or just too little.
- With too little fuel the mission ends "Out of fuel", and the summary gives the figure that ended it. A mission that has used all three sites is complete whatever is left.
- Only the log adds "on rough ground" to a touch.
- A hop reads "hopped to smooth ground" even if it ends the mission.

### The command and the terminal
- `--ground` doesn't change a seed's pulls, or the smooth ground after a hop. Only the summary and the line that's printed on quitting show the option, which they do even if no ground was ever seen.
- The top row is one unbroken bar in reverse video, on every screen and at every size.
- In a terminal that's too small, `ENLARGE TO 80 BY 24` takes the place of the game's name, as far as it fits. The rest of the bar gives way to it, and the game goes on.
- On `q` or Ctrl-C, the "To fly this asteroid again" line goes to standard output once the terminal has been put back. They exit with 0 and 130. A signal, `--help`, a bad option or a missing terminal prints no such line.
