// round-clock [--minutes N] [--folder DIR]
//
// The wall clock for a language exchange evening.
import cli
import io
import screen_io { ScreenIo }
import system
import terminal
import extra/term_ui as ui
import ./app { App }
import ./evening { Evening }
import ./room
import ./tally_file { Saved }
import ./view

// No table gets round what's proved of the ones that the evening opens.
claim never uses room.Room.open_table except [evening.Evening.open_tables]

// No time gets round what's proved of a tick.
claim never uses evening.Evening.advance except [app.App.tick]

type Minutes = Int where it >= 1

// Pairs the people at a language exchange, and times their rounds.
data Options {
  minutes: Minutes = 12,  // the length of a round, which switches languages halfway
  folder: cli.File?,      // where the tally is kept, in place of ./language-table
}

Options is cli.Cli { minutes as "-m --minutes", folder as "--folder DIR" }

// How long the program has to finish after a signal such as SIGTERM.
const time_to_stop = 5s
const save_interval = 5s

type Failure { message: LogLine }

// `saved` is what the file holds, or none after a failure has left that in doubt.
type State { app: App, saved: Saved?, save_problem: Text? = none }

fn State.snapshot(self) -> Saved { Saved.of(@app.evening.room, @app.evening.tally, @app.keys) }

fn State.save_changes(edit self, folder: Path) {
  current = @snapshot()
  if @saved == current { return }
  @saved = none
  current.save(folder)
  @saved = current
}

// The evening goes on after a failure, with a warning, and the save is tried again.
fn State.autosave(edit self, folder: Path) {
  if ui.every("save", save_interval) {
    @save_problem = none
    @save_changes(folder) catch e { @save_problem = "The tally isn't being saved: {e}" }
  }

  if @save_problem is some(problem) { ui.text(problem, style: ui.theme().error) }
}

fn load(folder: Path, round_length: Duration) -> State {
  saved = tally_file.load(folder)
  (room, tally, keys) = saved.restore()
  State { app: App { evening: Evening(room, tally, round_length), keys }, saved }
}

// People who are talking don't watch the wall, so the bell rings at each new round and each switch.
fn ring_at_changes(evening: Evening) {
  if ui.has_changed("bell", "{evening.round} {evening.half()}") { ScreenIo.write("\x07") }
}

// Takes over the terminal, runs the view until it ends, and then puts the terminal back.
fn run_on_screen(edit state: State, folder: Path) -> ui.Ending {
  screen_options = ui.Options { uses_mouse: false, uses_alt: false }
  (ending, received) = terminal.full_screen(time_to_stop, screen => with ScreenIo = screen.io() {
    ui.run(edit state, screen_options, (edit draft, edit provider) => with ui.View = edit provider {
      view.show(edit draft.app)
      ring_at_changes(draft.app.evening)
      draft.autosave(folder)
    })
  })

  // If a signal stopped the program, it exits by that signal once main has returned.
  if received is some(signal) { Signals.exit_with_signal(signal) }
  ending
}

fn run(folder: Path, round_length: Duration) -> ui.Ending {
  io.make_folders(folder) catch e {
    fail Failure { message: "can't make the tally's folder: {e}" }
  }

  // Two clocks on one folder would each overwrite the other's tally.
  _lock = io.lock("{folder}/", 0s) catch e {
    if e.reason is :busy {
      fail Failure { message: "another clock is already using this tally" }
    }

    fail Failure { message: "can't lock the tally's folder: {e}" }
  }

  var state = load(folder, round_length) catch e {
    fail Failure { message: "can't use tally.json: {system.unquoted_line(e.reason)}" }
  }

  ending = run_on_screen(edit state, folder) catch e {
    save_at_exit(edit state, folder)
    fail Failure { message: "can't use the terminal: {e}" }
  }

  save_at_exit(edit state, folder)
  ending
}

fn save_at_exit(edit state: State, folder: Path) {
  state.save_changes(folder) catch e {
    Console.print(state.snapshot().to_json())
    fail Failure { message: "can't save the tally, so it's printed above: {e}" }
  }
}

pub fn main() -> u8 {
  options = cli.read<Options>("round-clock") catch e { return cli.report(e) }
  folder: Path = if options.folder is some(chosen) { chosen.path() } else { "language-table" }
  ending = run(folder, 1m * options.minutes) catch failure {
    return io.report(1, "round-clock: {failure.message}")
  }

  match ending {
    :quit => 0
    :interrupted => 130  // as a shell reports Ctrl-C
  }
}
