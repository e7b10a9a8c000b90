// plaza
//
// Runs the game on the terminal until the player quits, and saves each best time as it's set.
import cli
import io
import screen_io { ScreenIo }
import terminal
import extra/term_ui as ui
import ./app { App }
import ./record_file
import ./view

// Skate across a plaza that tree roots have buckled, without pushing.
data Options is cli.Cli {}

// How long the program has to finish after a signal such as SIGTERM.
const time_to_stop = 5s

// `save_failure` says why the latest finish left some best times unsaved, if it did.
type State { app: App, save_failure: Text? = none }

// The lap gets its verdict whether or not it could be saved.
fn State.save_and_judge(edit self) {
  attempt = record_file.read_and_save(@app.times_to_save())
  @app.judge(attempt.found)
  @save_failure = attempt.failure
}

// Saves what's still waiting, which includes a finish that the player quit before it was judged.
fn State.save_on_quitting(edit self) {
  if @app.phase is :judging { @save_and_judge() }
  if @save_failure is not none { record_file.save(@app.records) }
}

fn State.warn_if_unsaved(self) {
  if @save_failure is some(reason) { view.warn("Your times aren't saved: {reason}") }
}

// This runs once after each finish, since a wait for the disk would freeze a lap. A save that fails
// is tried again after the next finish, and on the way out.
fn autosave(edit state: State) {
  if state.app.phase is :judging and ui.after("save", 0s) { state.save_and_judge() }
}

// Takes over the terminal, runs the view until it ends, and then puts the terminal back.
fn run_on_screen(edit state: State) -> ui.Ending {
  options = ui.Options { uses_mouse: false }
  (ending, received) = terminal.full_screen(time_to_stop, screen => with ScreenIo = screen.io() {
    ui.run(edit state, options, (edit draft, edit provider) => with ui.View = edit provider {
      view.show(edit draft.app)
      autosave(edit draft)
      draft.warn_if_unsaved()
    })
  })

  // If a signal stopped the program, it exits by that signal once main has returned.
  if received is some(signal) { Signals.exit_with_signal(signal) }
  ending
}

fn main() -> u8 {
  _ = cli.read<Options>("plaza") catch e { return cli.report(e) }
  path = record_file.path() catch e { return io.report(2, "plaza: {e}") }
  saved = record_file.load() catch e {
    return io.report(1, "plaza: can't read the best times in {path}: {e}")
  }

  var state = State { app: App(saved) }
  ending = run_on_screen(edit state) catch e {
    return io.report(1, "plaza: can't use the terminal: {e}")
  }

  state.save_on_quitting() catch e { return io.report(1, "plaza: can't save the best times: {e}") }

  match ending {
    :quit => 0
    :interrupted => 130  // as a shell reports Ctrl-C
  }
}
