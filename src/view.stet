// Runs the game's clock, and puts the keys, the header and the right screen together.
import extra/term_ui as ui
import ./app { App }
import ./controls { handle_keys }
import ./header
import ./lap_screen
import ./results
import ./skater { ticks_per_second }
import ./widgets { bad }

// The game moves by the same number of ticks in every frame. So a terminal that can't keep up slows
// the game and its clock together, and doesn't skip ground that the player never saw.
const ticks_per_frame = 2
const frame_time = 1s * ticks_per_frame / ticks_per_second

// This runs again after every key or timer, so the state may only change inside a handler.
pub fn show(edit app: App) {
  handle_keys(edit app)
  if app.phase is :riding and ui.every("frame", frame_time) {
    for _ in 0..ticks_per_frame { app.tick() }
  }

  header.show(app)
  match app.phase {
    :ready | :riding | :paused => lap_screen.show(app)
    :judging | :finished(_) | :stalled => results.show(app)
  }

  ui.key_help()
}

pub fn warn(message: Str) { ui.text(message, style: bad) }
