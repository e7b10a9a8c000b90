// plaza
//
// Runs the game on the terminal until the player quits, and saves each best time as it's set.
import cli
import io
import screen_io { ScreenIo }
import terminal
import extra/term_ui as ui
import ./app { App }
import ./record_file
import ./records { Records }
import ./view

// Skate across a plaza that tree roots have buckled, without pushing.
data Options is cli.Cli {}

// How long the program has to finish after a signal such as SIGTERM.
const time_to_stop = 5s

// `saved` is the records as they were when they were last loaded or saved.
type State { app: App, saved: Records, warning: Text = "" }

fn State.save_changes(edit self) {
  if @app.records == @saved { return }
  record_file.save(@app.records)
  (@saved, @warning) = (@app.records, "")
}

// This runs once after each finish, since a wait for the disk would freeze a lap. A save that fails
// is tried again after the next finish, and on the way out.
fn autosave(edit state: State) {
  if state.app.phase is :finished(_) and ui.after("save", 0s) {
    state.save_changes() catch e { state.warning = "Your times aren't saved: {e}" }
  }
}

// Takes over the terminal, runs the view until it ends, and then puts the terminal back.
fn run_on_screen(edit state: State) -> ui.Ending {
  options = ui.Options { uses_mouse: false }
  (ending, received) = terminal.full_screen(time_to_stop, screen => with ScreenIo = screen.io() {
    ui.run(edit state, options, (edit draft, edit provider) => with ui.View = edit provider {
      view.show(edit draft.app)
      autosave(edit draft)
      if not draft.warning.is_empty() { view.warn(draft.warning) }
    })
  })

  // If a signal stopped the program, it exits by that signal once main has returned.
  if received is some(signal) { Signals.exit_with_signal(signal) }
  ending
}

fn main() -> u8 {
  _ = cli.read<Options>("plaza") catch e { return cli.report(e) }
  path = record_file.path() catch e { return io.report(2, "plaza: {e}") }
  saved = record_file.load() catch e {
    return io.report(1, "plaza: can't read the best times in {path}: {e}")
  }

  var state = State { app: App(saved), saved }
  ending = run_on_screen(edit state) catch e {
    return io.report(1, "plaza: can't use the terminal: {e}")
  }

  state.save_changes() catch e { return io.report(1, "plaza: can't save the best times: {e}") }
  match ending {
    :quit => 0
    :interrupted => 130  // as a shell reports Ctrl-C
  }
}
