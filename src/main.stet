// plaza
//
// Runs the game on the terminal until the player quits, and saves each best time as it's set.
import cli
import io
import screen_io { ScreenIo }
import terminal
import extra/term_ui as ui
import ./app { App }
import ./record_file
import ./records { Records }
import ./view

// Skate across a plaza that tree roots have buckled, without pushing.
data Options is cli.Cli {}

// How long the program has to finish after a signal such as SIGTERM.
const time_to_stop = 5s

// `saved` is the times that were in the file when this copy last read or wrote it.
type State { app: App, saved: Records, warning: Text = "" }

// Returns none if there's nothing new to save. A new ghost always comes with a new time.
fn State.unsaved_times(self) -> Records? {
  times = @app.times_to_save()
  if times.adds_to(@saved) { times } else { none }
}

// Returns the times that the file held just before. They're read even if nothing needs saving, or
// if the save fails.
fn State.try_to_save(edit self) -> Records {
  // The file may have been replaced or deleted, so only reading it can say what it lacks.
  @saved = record_file.load()
  times = @unsaved_times() else return @saved
  var found: Records? = none
  {
    record_file.save_and_read(times, edit found)
    @saved = times
  } catch e {
    (@saved, @warning) = (Records.new(), "Your times aren't saved: {e}")
  }

  found else record_file.load()
}

fn State.save_and_judge(edit self) {
  found = @try_to_save() catch e {
    (@saved, @warning) = (Records.new(), "Your times aren't saved: {e}")
    Records.new()
  }

  @app.judge(found)
  @saved.merge(found)
  if @unsaved_times() is none { @warning = "" }
}

// Saves what's still waiting, which includes a finish that the player quit before it was judged.
fn State.save_on_quitting(edit self) {
  if @app.phase is :judging { @save_and_judge() }
  if @unsaved_times() is some(times) { record_file.save(times) }
}

// This runs once after each finish, since a wait for the disk would freeze a lap. A save that fails
// is tried again after the next finish, and on the way out.
fn autosave(edit state: State) {
  if state.app.phase is :judging and ui.after("save", 0s) { state.save_and_judge() }
}

// Takes over the terminal, runs the view until it ends, and then puts the terminal back.
fn run_on_screen(edit state: State) -> ui.Ending {
  options = ui.Options { uses_mouse: false }
  (ending, received) = terminal.full_screen(time_to_stop, screen => with ScreenIo = screen.io() {
    ui.run(edit state, options, (edit draft, edit provider) => with ui.View = edit provider {
      view.show(edit draft.app)
      autosave(edit draft)
      if not draft.warning.is_empty() { view.warn(draft.warning) }
    })
  })

  // If a signal stopped the program, it exits by that signal once main has returned.
  if received is some(signal) { Signals.exit_with_signal(signal) }
  ending
}

fn main() -> u8 {
  _ = cli.read<Options>("plaza") catch e { return cli.report(e) }
  path = record_file.path() catch e { return io.report(2, "plaza: {e}") }
  saved = record_file.load() catch e {
    return io.report(1, "plaza: can't read the best times in {path}: {e}")
  }

  var state = State { app: App(saved), saved }
  ending = run_on_screen(edit state) catch e {
    return io.report(1, "plaza: can't use the terminal: {e}")
  }

  state.save_on_quitting() catch e { return io.report(1, "plaza: can't save the best times: {e}") }

  match ending {
    :quit => 0
    :interrupted => 130  // as a shell reports Ctrl-C
  }
}
