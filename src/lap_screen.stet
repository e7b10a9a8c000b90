// The screen before and during a lap: the plaza, the status lines and the trace so far.
import extra/term_ui as ui
import ./app { App }
import ./lap { Lap }
import ./scene
import ./skater { Landing, ticks_per_second }
import ./widgets { bad, good, number_line, speed_chart, time_style }
import ./wording { kmh, millimeters, seconds }

// How long a landing is reported for.
const landing_ticks = 3 * ticks_per_second / 2

pub fn show(app: App) {
  figure = if app.shows_ghost { app.ghost?.skater_at(app.lap.ticks) } else { none }
  ui.canvas((edit frame) => scene.draw(edit frame, app.lap.plaza, app.lap.skater, figure))
  status(app)
  ghost_status(app)
  speed_chart(app.lap, :percent(22))
}

fn status(app: App) {
  if app.phase is :paused {
    ui.label("Paused.")
  } else if app.phase is :riding {
    riding_status(app.lap)
  } else if app.lap.plaza.most_lifted() is some((i, lift)) {
    number_line("The roots have grown. Hump {i + 1} has risen most, by {millimeters(lift)}.")
  } else {
    ui.label("No pushing! Stand up (↑) in each hollow, and crouch (↓) over each crest.")
  }
}

fn riding_status(current: Lap) {
  if current.last_landing is some((landing, tick)) and current.ticks - tick < landing_ticks {
    number_line(landing_report(landing), style: if landing.slope is :downward { good } else { bad })
  } else if current.skater.speed() < 0 {
    ui.label("Rolling back! Stand up in the hollow and crouch as you turn, or restart (r).")
  } else if current.skater.stance is :crouched {
    ui.label("Crouched. Stand up in the next hollow, or jump for the back of a hump.")
  } else {
    ui.label("Standing. Crouch over the next crest.")
  }
}

fn landing_report(landing: Landing) -> Text {
  if landing.is_put_back {
    return "Too slow to land there! You're back where you jumped."
  }

  place = match landing.slope {
    :downward => "Landed down the slope"
    :level => "Landed flat"
    :rising => "Landed uphill"
  }

  "{place}, and kept {kmh(landing.speed_after)} of {kmh(landing.speed_before)} km/h."
}

// This keeps its row when it has nothing to say, so that the picture doesn't move during a lap.
fn ghost_status(app: App) {
  if not app.records.best_ticks.has(app.lap.plaza.stage) { return }
  if app.ghost is none and app.phase is :ready {
    ui.label("This best time has no ghost. Beat it to leave one.")
  } else if app.ghost is some(rival) and rival.latest_gap(app.lap) is some((i, gap)) {
    number_line("Hump {i + 1}: {gap_text(gap)}", style: time_style(gap))
  } else {
    ui.label("")
  }
}

fn gap_text(gap: Int) -> Text {
  if gap == 0 { return "level" }
  if gap > 0 { "{seconds(gap)} behind" } else { "{seconds(-gap)} ahead" }
}
