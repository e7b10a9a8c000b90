// What the screen shows, and what each key does.
import extra/term_ui as ui
import ./app { App }
import ./plaza
import ./scene

// This runs again after every key or timer, so the state may only change inside a handler.
pub fn show(edit app: App) {
  ui.label("Buckled Plaza")
  ui.canvas((edit frame) => scene.draw(edit frame, app.plaza, plaza.start))
  if ui.is_pressed(:char('q'), help: "quit") { ui.quit() }
  ui.key_help()
}
