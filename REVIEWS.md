# Reviews

## 2027-01-08, at 244dd98
**No bug found.**

### What was tried
- The built program in a terminal: a whole mission with its replays, 37 retreats until the fuel ran out, and a hover that empties the tank, at 300 by 90 and ×100.
- Keys: 16 games of random keys, each typed in bursts and one at a time, which gave the same screens. Also 3,000 commands in one second, a held key, capitals, Alt and a paste.
- The three paces against a real clock, every kind of screen resized from 1 by 1 to 500 by 150 and back, Ctrl-Z, a hangup, no terminal and bad options.
- About 69,000 rows of "If you send now", from 1,500 flights at every site, on both grounds and on full and low tanks. Each command was sent, and flown to its end. No unmarked "save the site" or "stop at" in both columns ended in an abort before it came true. Where the columns supposed the right ground, an unmarked touch got at most 2 g less than both.

### For the owner to decide
Each of these is a gap that README.md or NOTES.md names, and that can cost a player a site or the mission. `r n n n Enter Enter`, typed as an attempt opens, is "a quick retreat" below.

1. **An attempt can be offered that can't land on rough ground.** With `--seed 7 --ground rough`, make 36 quick retreats. Heron Flats "needs more than 4.0 kg", and is offered on 4.7 kg. No timing of one hover and one proceed lands it, and a retreat ends the mission. Seeds 1 to 8 are all like that, and all can be landed on smooth ground. The figures suppose smooth ground, which no screen says. Should they allow for rough ground, or the briefing say so?
2. **A hover that looks safe can lose the site before you hear that it has stopped.** In that same attempt with `--ground smooth`, the hover's row at T+4:00 reads "stop at 176 m / stop at 160 m", with no `!`. Send it, and wait. When "hovering" is reported at T+9:30, every row is already "too late", and the probe aborts low on fuel at T+10:02. The instructions say to see where it stopped, and then drop. Should the row be marked if the fuel won't last that long?
3. **A hop can end the mission, though the landing that's left is cheap.** With `--seed 7 --ground rough`, make 32 quick retreats, and then hover at T+8:40 and retreat at T+14:15. The row reads "hop to smooth / end the mission". The probe "hopped to smooth ground" with 3.9 kg, and the mission ends "Out of fuel". A landing from a hop burns about 1.3 kg, for 4:00 of hover and the drop, so it would have stayed over the 2 kg limit. Should an attempt after a hop need less than one from the top?
4. **`n` can skip the last chance to act.** With `--seed 7`, three presses reach T+8:00, where a hover would "stop at 45 m / stop at 23 m". The fourth reaches T+10:00, where every row is "too late" and the site is lost. That's as the ticket asks, and the band was red by then. Should `n` also stop before the last safe command goes?
5. **`n` stops at the report of the ground, and not when the camera sees it,** as the ticket words it. This is the open question in NOTES.md. The reviewer agrees with the choice, since SPEC.md lets nothing show before its signal could have arrived.
