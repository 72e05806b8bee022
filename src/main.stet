// minutes-old
//
// A mission control game in which every reading is already old, and every command arrives later
// still.
import cli
import io
import screen_io { ScreenIo }
import terminal
import unix
import extra/term_ui as ui
import ./app { App }
import ./asteroid { Ground }
import ./game_loop
import ./wording

// Land a probe on an asteroid that's minutes away by radio.
data Options {
  seed: u64?,       // fly the same asteroid as in an earlier game
  ground: Ground?,  // practice on one kind of ground
}

Options is cli.Cli { ground as "--ground" }

// How long the program has to finish after a signal such as SIGTERM.
const time_to_stop = 5s

// Takes over the terminal, runs the view until it ends, and then puts the terminal back. Returns
// how it ended, and the signal that stopped it, if one did.
fn run_on_screen(edit app: App) -> (ui.Ending, unix.SignalKind?) {
  terminal.full_screen(time_to_stop, screen => with ScreenIo = screen.io() {
    ui.run(
      edit app,
      ui.Options { uses_mouse: false },
      (edit draft, edit provider) => with ui.View = edit provider { game_loop.pass(edit draft) },
    )
  })
}

fn main() -> u8 {
  options = cli.read<Options>("minutes-old") catch e { return cli.report(e) }
  seed = options.seed else u64(Random.below(1_000_000))
  var app = App.new(seed, options.ground)
  (ending, received) = run_on_screen(edit app) catch e {
    return io.report(1, "minutes-old: can't use the terminal: {e}")
  }

  // If a signal stopped the program, it exits by that signal once main has returned.
  match received {
    some(signal) => Signals.exit_with_signal(signal)
    none => Console.print(wording.how_to_fly_again(seed, options.ground))
  }

  match ending {
    :quit => 0
    :interrupted => 130  // as a shell reports Ctrl-C
  }
}
