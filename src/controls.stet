// What each key does, on each screen.
import extra/term_ui as ui
import ./app { App }

// A terminal doesn't say when a key is released, so a stance is held until the other is asked for.
pub fn handle_keys(edit app: App) {
  match app.phase {
    :ready => {
      if ui.is_pressed(:enter, help: "roll in") { app.go() }
      stage = app.lap.plaza.stage
      if stage > 1 and ui.is_pressed(:left, help: "earlier stage") { app.choose_stage(stage - 1) }
      if stage < app.records.newest_stage() and ui.is_pressed(:right, help: "later stage") {
        app.choose_stage(stage + 1)
      }
    }
    :riding => {
      if ui.is_pressed(:up, help: "stand") or is_letter_pressed('w') { app.make_move(:stand) }
      if ui.is_pressed(:down, help: "crouch") or is_letter_pressed('s') { app.make_move(:crouch) }
      if ui.is_pressed(:char(' '), help: "jump") { app.make_move(:jump) }
      if is_letter_pressed('p', help: "pause") { app.pause() }
      if is_letter_pressed('r', help: "restart") { app.restart() }
    }
    :paused => {
      if is_letter_pressed('p', help: "carry on") or ui.is_pressed(:enter) { app.go() }
      if is_letter_pressed('r', help: "restart") { app.restart() }
    }
    :judging => {}
    :finished(_) => {
      if ui.is_pressed(:enter, help: "let the roots grow") { app.next_lap() }
      if is_letter_pressed('r', help: "ride this stage again") { app.restart() }
    }
    :stalled => if ui.is_pressed(:enter, help: "try again") or is_letter_pressed('r') {
      app.restart()
    }
  }

  ghost_help = if app.shows_ghost { "hide ghost" } else { "show ghost" }
  if app.phase is :ready | :riding | :paused and is_letter_pressed('g', help: ghost_help) {
    app.toggle_ghost()
  }

  if is_letter_pressed('q', help: "quit") { ui.quit() }
}

// A capital does the same, in case Caps Lock is on. The key help lists only the small letter.
fn is_letter_pressed(letter: Char, help: Str = "") -> Bool {
  ui.is_pressed(:char(letter), help: help) or ui.is_pressed(:char(letter.upper_ascii()))
}
