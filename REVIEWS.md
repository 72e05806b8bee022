# Reviews

## 2027-01-08, at 244dd98
**No bug found.**

### What was tried
- The built program in a terminal: a whole mission with its replays, 37 retreats until the fuel ran out, and a hover that empties the tank, at 300 by 90 and ×100.
- Keys: 16 games of random keys, each typed in bursts and one at a time, which gave the same screens. Also 3,000 commands in one second, a held key, capitals, Alt and a paste.
- The three paces against a real clock, every kind of screen resized from 1 by 1 to 500 by 150 and back, Ctrl-Z, a hangup, no terminal and bad options.
- About 69,000 rows of "If you send now", from 1,500 flights at every site, on both grounds and on full and low tanks. Each command was sent, and flown to its end. No unmarked "save the site" or "stop at" in both columns ended in an abort before it came true. Where the columns supposed the right ground, an unmarked touch got at most 2 g less than both.

### For the owner to decide
Each of these is a gap that README.md or NOTES.md names, and that can cost a player a site or the mission. `r n n n Enter Enter`, typed as an attempt opens, is "a quick retreat" below.

1. **An attempt can be offered that can't land on rough ground.** With `--seed 7 --ground rough`, make 36 quick retreats. Heron Flats "needs more than 4.0 kg", and is offered on 4.7 kg. No timing of one hover and one proceed lands it, and a retreat ends the mission. Seeds 1 to 8 are all like that, and all can be landed on smooth ground. The figures suppose smooth ground, which no screen says. Should they allow for rough ground, or the briefing say so?
2. **A hover that looks safe can lose the site before you hear that it has stopped.** In that same attempt with `--ground smooth`, the hover's row at T+4:00 reads "stop at 176 m / stop at 160 m", with no `!`. Send it, and wait. When "hovering" is reported at T+9:30, every row is already "too late", and the probe aborts low on fuel at T+10:02. The instructions say to see where it stopped, and then drop. Should the row be marked if the fuel won't last that long?
3. **A hop can end the mission, though the landing that's left is cheap.** With `--seed 7 --ground rough`, make 32 quick retreats, and then hover at T+8:40 and retreat at T+14:15. The row reads "hop to smooth / end the mission". The probe "hopped to smooth ground" with 3.9 kg, and the mission ends "Out of fuel". A landing from a hop burns about 1.3 kg, for 4:00 of hover and the drop, so it would have stayed over the 2 kg limit. Should an attempt after a hop need less than one from the top?
4. **`n` can skip the last chance to act.** With `--seed 7`, three presses reach T+8:00, where a hover would "stop at 45 m / stop at 23 m". The fourth reaches T+10:00, where every row is "too late" and the site is lost. That's as the ticket asks, and the band was red by then. Should `n` also stop before the last safe command goes?
5. **`n` stops at the report of the ground, and not when the camera sees it,** as the ticket words it. This is the open question in NOTES.md. The reviewer agrees with the choice, since SPEC.md lets nothing show before its signal could have arrived.

## 2027-01-08, at 6ea60f8
**One bug found, which is only cosmetic.** None was found in the game's rules or figures.

### The bug
1. **The title bar is drawn as stray solid blocks.**
   - Input: run `tmp/main --seed 7` at 80 by 24, press Enter and Space, and look at the top row. The briefing has the same fault.
   - Right answer: one unbroken bar in reverse video. That's the style that src/view.stet gives the row and each of its labels, and nobody would choose the patches.
   - What it did: only the gaps are reversed, at columns 1, 23, 24, 64, 65 and 80, and the words are not. Under 80 columns, `ENLARGE TO 80 BY 24` is reversed while the other words still aren't. The screen's plain text doesn't show this, but `tmux capture-pane -e -N -p` does. With `█` for a reversed space:

         █MINUTES OLD TELEMETRY██Heron Flats, 2:00 each way             ██T+2:00  paused█

### What was tried
This looked where the review above didn't, and used the built program except for the last item.
- 69 whole missions, with 245 attempts and every outcome, beside the physics rewritten in Python and given the game's pulls and ground. The readings and ranges on about 17,000 live screens and 2,450 moments of replay agreed with it. So did each replay's times, each line of the log and each summary, and no reading was cut short. A mission planned with the real pulls brought home all 600 g.
- 34 keys and terminal replies that could pass for a command or swallow one, such as F1, F3, the keypad, Ctrl-H, a mouse report and broken UTF-8. None sent anything, or lost the key after it.
- Four spellings of Home and End, stepping back from a replay's start, `NO_COLOR`, `LANG=C` and four other settings of `TERM`. The terminal was put back after `q`, Ctrl-C, SIGINT, SIGQUIT and SIGTERM.
- README.md's gap of an abort "in the green cell of the last report". Running out of fuel in a hover at 0.7 m lost the `!` only within the last 15 seconds, when every row was already "too late". That can't hurt a player.
- The draws for 5,000 attempts: 33% were rough, no two had the same pulls, and the ground didn't go with the first pull or with the ground before.

### For the owner to decide
The five questions above are still open. These three are new.

1. **A long log scrolls only by keys that nothing names.** At 80 by 24, the summary shows the last 12 attempts. Touch Heron Flats, and retreat 16 times at Kettle Crater, and the touch is out of sight. There's a scroll bar, but ↑ does nothing. Page Up works, and is in neither the line of keys nor README.md. Should it be named, or the arrows work?
2. **One stray key loses something for good.** A second Enter at "The attempt is over" closes the replay, and no key brings it back. `q` ends a mission at once, and only the summary shows the seed, so a game that was started without `--seed` can't be flown again. README.md does say "Nothing is saved". Should the seed be printed on quitting, or the briefing reopen the last replay?
3. **While the terminal takes no output, the clock runs on but keys wait.** With `--seed 7`, type Enter, `h` and `+`, and stop reading the program's output, as a frozen terminal would. Space, typed 40 seconds later, acted only when reading began again 10 seconds after that. It paused at T+84:40, against T+68:40 on a working terminal. Should the clock wait too?
