// These tests run the real main on a fake terminal. Time is simulated, so waiting takes no time.
import sockets { FakeSignals }
import system { FakeEnv, FakeLog, FakeStdin, FakeStdout }
import unix { FakeTerminal }
import extra/tui
import ./keyboard

with Env = FakeEnv.new(),
  Log = FakeLog.new(),
  Signals = FakeSignals.new(),
  Stdin = FakeStdin { input: [], stays_open: true },
  Stdout, Console = FakeStdout.new(),
  Terminal = FakeTerminal.new()

fn set_arguments(take arguments: List<Text>) {
  Env.arguments = arguments
  Env.trusts_arguments = true
}

test "q quits, and the terminal is put back" {
  // If the q were lost, the program would rightly keep running.
  run_as_written()
  Stdin.after(2s, "q")
  expect main() == 0 and Terminal.mode is :normal
  expect Stdout.out.contains("Heron Flats")
}

test "Ctrl-C isn't a success" {
  run_as_written()
  Stdin.after(1s, "\x03")
  expect main() == 130
}

test "the terminal is put back after SIGTERM" {
  run_as_written()  // If the signal were lost, the program would rightly keep running.
  Signals.after(1s, :term)
  _ = main()
  expect Terminal.mode is :normal and Signals.exit_signal == :term
  expect not has_offered_seed()
}

test "it says so if there's no terminal" {
  Terminal.attached = false
  expect main() == 1 and Log.lines.any(line => line.contains("can't use the terminal"))
  expect not has_offered_seed()
}

// What a terminal shows just before the program gives it back.
fn last_screen() -> tui.Frame {
  var pane = tui.Pane.new(80, 24, 0)
  _ = pane.push(Stdout.out.cut_bytes("\x1b[?1049l").0)
  pane.frame(0)
}

test "the band's warning shows without color" {
  run_as_written()
  set_arguments(["--seed", "7"])
  Env.vars["NO_COLOR"] = "1"
  Stdin.after(1s, "\r")
  Stdin.after(11050ms, "q")
  expect main() == 0
  screen = last_screen()
  expect screen.runs().all(row => row.all(run => run.style.color is :usual))
  expect screen.text().contains("T+7:00") and screen.text().contains("▀!!!!")
  expect screen.text().count("!") == 4
}

test "a terminal that shrinks is asked to grow, without a key being pressed" {
  run_as_written()
  Terminal.after(1s, 80, 23)
  Signals.after(1s, :winch)
  Stdin.after(2s, "q")
  expect main() == 0
  expect last_screen().text().starts_with(" ENLARGE TO 80 BY 24    Briefing")
}

test "--ground fixes the ground" {
  run_as_written()
  (word, shown) = each(("smooth", "ground smooth"), ("rough", "ground ROUGH"))
  set_arguments(["--seed", "7", "--ground", word])
  Stdin.after(1s, "\r+")
  Stdin.after(10s, "q")
  expect main() == 0 and last_screen().text().contains(shown)
}

test "any other ground is refused" {
  set_arguments(["--ground", each("rocky", "", "ROUGH", "unseen")])
  expect main() == 2 and Log.lines[0].contains("--ground")
  expect not has_offered_seed()
}

// What's left on the ordinary screen once the program has given the terminal back.
fn parting_words() -> Text {
  var pane = tui.Pane.new(80, 24, 0)
  _ = pane.push(Stdout.out)
  pane.frame(0).text().trim()
}

fn has_offered_seed() -> Bool {
  Stdout.out.contains("To fly this") or Log.lines.any(line => line.contains("To fly this"))
}

test "q in a flight says how to fly the asteroid again" {
  run_as_written()
  set_arguments(["--seed", "7"])
  Stdin.after(1s, "\r")
  Stdin.after(2s, "q")
  expect main() == 0
  expect parting_words() == "To fly this asteroid again, start the game with --seed 7"
}

test "Ctrl-C in the first briefing says so too, with the ground" {
  run_as_written()
  set_arguments(["--seed", "7", "--ground", "rough"])
  Stdin.after(1s, "\x03")
  expect main() == 130
  expect parting_words() == "To fly this asteroid again, use --seed 7 --ground rough"
}

// Runs a game of its own, in which the keys are typed at once. Returns its exit code.
fn play(keys: Str, quit_key: Str) -> u8 {
  Stdout.out = []
  Stdin.after(1s, keys)
  Stdin.after(2s, quit_key)
  main()
}

test "however and wherever I quit a new asteroid, the seed that's printed flies it again" {
  run_as_written()
  (quit_key, exit_code) = each(("q", 0), ("\x03", 130))
  (retreat, abort) = ("\rrnnn", "\r{"n".repeat(20)}\r\r")
  (keys, words) = each(
    (Text("x"), "How to fly"),
    (Text("\rnnn"), "Commands in flight"),
    (Text(retreat), "The attempt is over"),
    ("{retreat}\r {keyboard.end}", "Replay of"),
    (abort, "Site 2 of 3"),
    (abort.repeat(3), "Mission complete"),
  )
  expect play(keys, quit_key) == exit_code and Terminal.mode is :normal
  first = last_screen().text()
  expect first.contains(words)

  line = parting_words()
  seed = try line.strip_prefix("To fly this asteroid again, start the game with --seed ")
  set_arguments(["--seed", seed])
  expect play(keys, quit_key) == exit_code
  expect last_screen().text() == first and parting_words() == line
}
