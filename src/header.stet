// The top row of every screen.
import extra/term_ui as ui
import extra/tui { Style }
import ./app { App }
import ./wording { kmh, seconds }

const item_gap = 3

// The speed and the clock are always shown. The other items are left out whole until the rest fit.
pub fn show(app: App) {
  bold = Style { bold: true }
  title = "Buckled Plaza"
  stage = "Stage {app.lap.plaza.stage} of {app.records.newest_stage()}"
  best = if app.records.best_ticks.get(app.lap.plaza.stage) is some(ticks) {
    "Best {seconds(ticks)}"
  } else {
    "No time yet"
  }

  speed = "{kmh(app.lap.skater.speed())} km/h".pad_start(9)
  clock = seconds(app.lap.ticks).pad_start(7)
  ui.with_size(height: :fixed(1), (columns, _) => ui.row(gap: item_gap, () => {
    if fits([title, stage, best, speed, clock], columns) { ui.label(title, style: bold) }
    if fits([stage, speed, clock], columns) { ui.label(stage) }
    if fits([stage, best, speed, clock], columns) { ui.label(best) }
    ui.label(speed, style: bold, align: :right, width: :fill)
    ui.label(clock, style: bold)
  }))
}

// The header's items are ASCII, so a byte is a column.
fn fits(items: [Str], columns: Size) -> Bool {
  items.sum(item => item.size) + item_gap * (items.size - 1) <= columns
}
