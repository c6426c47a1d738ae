// round-clock
//
// The wall clock for a language exchange evening.
import cli
import io
import screen_io { ScreenIo }
import terminal
import extra/term_ui as ui
import ./app { App }
import ./evening { Evening }
import ./keys { Keys }
import ./room { Room }
import ./tally { Tally }
import ./view

type Minutes = Int where it >= 1

// Pairs the people at a language exchange, and times their rounds.
data Options {
  minutes: Minutes = 12,  // the length of a round, which switches languages halfway
}

Options is cli.Cli { minutes as "-m --minutes" }

// How long the program has to finish after a signal such as SIGTERM.
const time_to_stop = 5s

// Takes over the terminal, runs the view until it ends, and then puts the terminal back.
fn run_on_screen(edit app: App) -> ui.Ending {
  screen_options = ui.Options { uses_mouse: false, uses_alt: false }
  (ending, received) = terminal.full_screen(time_to_stop, screen => with ScreenIo = screen.io() {
    ui.run(edit app, screen_options, (edit draft, edit provider) => with ui.View = edit provider {
      view.show(edit draft)
    })
  })

  // If a signal stopped the program, it exits by that signal once main has returned.
  if received is some(signal) { Signals.exit_with_signal(signal) }
  ending
}

fn main() -> u8 {
  options = cli.read<Options>("round-clock") catch e { return cli.report(e) }
  var app = App { evening: Evening(Room(), Tally {}, 1m * options.minutes), keys: Keys() }
  ending = run_on_screen(edit app) catch e {
    return io.report(1, "round-clock: can't use the terminal: {e}")
  }

  match ending {
    :quit => 0
    :interrupted => 130  // as a shell reports Ctrl-C
  }
}
