// What the screen shows, and what each key does.
import bytes { encode_to, try_decode }
import extra/term_ui as ui
import extra/tui { Style }
import ./app { App, LastLapGap }
import ./chart
import ./ghost { lost_most, won_most }
import ./lap { Lap }
import ./records { Verdict }
import ./scene
import ./skater { Landing, ticks_per_second }
import ./speed_trace { gave_most, took_most }
import ./wording { kmh, millimeters, seconds, shortened, signed_kmh, signed_seconds }

// The game moves by the same number of ticks in every frame. So a terminal that can't keep up slows
// the game and its clock together, and doesn't skip ground that the player never saw.
const ticks_per_frame = 2
const frame_time = 1s * ticks_per_frame / ticks_per_second

// How long a landing is reported for.
const landing_ticks = 3 * ticks_per_second / 2

const header_gap = 3
const difference_gap = 3

// These rows name the humps that won and lost the most time, and head the differences.
const rows_above_table = 3

// The results keep this many rows for the speed trace and its heading.
const least_trace_rows = 4

const good = Style { color: :green, bold: true }
const bad = Style { color: :red, bold: true }

// This runs again after every key or timer, so the state may only change inside a handler.
pub fn show(edit app: App) {
  handle_keys(edit app)
  if app.phase is :riding and ui.every("frame", frame_time) {
    for _ in 0..ticks_per_frame { app.tick() }
  }

  header(app)
  if app.phase is :judging | :finished(_) | :stalled {
    results(app)
  } else {
    figure = if app.shows_ghost { app.ghost?.skater_at(app.lap.ticks) } else { none }
    ui.canvas((edit frame) => scene.draw(edit frame, app.lap.plaza, app.lap.skater, figure))
    status(app)
    ghost_status(app)
    speed_chart(app.lap, :percent(22))
  }

  ui.key_help()
}

pub fn warn(message: Str) { ui.text(message, style: bad) }

// A terminal doesn't say when a key is released, so a stance is held until the other is asked for.
fn handle_keys(edit app: App) {
  match app.phase {
    :ready => {
      if ui.is_pressed(:enter, help: "roll in") { app.go() }
      stage = app.lap.plaza.stage
      if stage > 1 and ui.is_pressed(:left, help: "earlier stage") { app.choose_stage(stage - 1) }
      if stage < app.records.newest_stage() and ui.is_pressed(:right, help: "later stage") {
        app.choose_stage(stage + 1)
      }
    }
    :riding => {
      if ui.is_pressed(:up, help: "stand") or is_letter_pressed('w') { app.make_move(:stand) }
      if ui.is_pressed(:down, help: "crouch") or is_letter_pressed('s') { app.make_move(:crouch) }
      if ui.is_pressed(:char(' '), help: "jump") { app.make_move(:jump) }
      if is_letter_pressed('p', help: "pause") { app.pause() }
      if is_letter_pressed('r', help: "restart") { app.restart() }
    }
    :paused => {
      if is_letter_pressed('p', help: "carry on") or ui.is_pressed(:enter) { app.go() }
      if is_letter_pressed('r', help: "restart") { app.restart() }
    }
    :judging => {}
    :finished(_) => {
      if ui.is_pressed(:enter, help: "let the roots grow") { app.next_lap() }
      if is_letter_pressed('r', help: "ride this stage again") { app.restart() }
    }
    :stalled => if ui.is_pressed(:enter, help: "try again") or is_letter_pressed('r') {
      app.restart()
    }
  }

  ghost_help = if app.shows_ghost { "hide ghost" } else { "show ghost" }
  if app.phase is :ready | :riding | :paused and is_letter_pressed('g', help: ghost_help) {
    app.toggle_ghost()
  }

  if is_letter_pressed('q', help: "quit") { ui.quit() }
}

// A capital does the same, in case Caps Lock is on. The key help lists only the small letter.
fn is_letter_pressed(letter: Char, help: Str = "") -> Bool {
  ui.is_pressed(:char(letter), help: help) or ui.is_pressed(:char(letter.upper_ascii()))
}

// The speed and the clock are always shown. The other items are left out whole until the rest fit.
fn header(app: App) {
  bold = Style { bold: true }
  title = "Buckled Plaza"
  stage = "Stage {app.lap.plaza.stage} of {app.records.newest_stage()}"
  best = if app.records.best_ticks.get(app.lap.plaza.stage) is some(ticks) {
    "Best {seconds(ticks)}"
  } else {
    "No time yet"
  }

  speed = "{kmh(app.lap.skater.speed())} km/h".pad_start(9)
  clock = seconds(app.lap.ticks).pad_start(7)
  ui.with_size(height: :fixed(1), (columns, _) => ui.row(gap: header_gap, () => {
    if fits([title, stage, best, speed, clock], columns) { ui.label(title, style: bold) }
    if fits([stage, speed, clock], columns) { ui.label(stage) }
    if fits([stage, best, speed, clock], columns) { ui.label(best) }
    ui.label(speed, style: bold, align: :right, width: :fill)
    ui.label(clock, style: bold)
  }))
}

// The header's items are ASCII, so a byte is a column.
fn fits(items: [Str], columns: Size) -> Bool {
  items.sum(item => item.size) + header_gap * (items.size - 1) <= columns
}

fn status(app: App) {
  match app.phase {
    :ready if app.lap.plaza.most_lifted() is some((i, lift)) =>
      number_line("The roots have grown. Hump {i + 1} has risen most, by {millimeters(lift)}.")
    :ready => ui.label("No pushing! Stand up (↑) in each hollow, and crouch (↓) over each crest.")
    :riding => riding_status(app.lap)
    :paused => ui.label("Paused.")
    :judging => number_line("Across in {seconds(app.lap.ticks)}.", style: good)
    :finished(verdict) =>
      number_line("Across in {seconds(app.lap.ticks)}. {verdict_text(verdict)}", style: good)
    :stalled => ui.label("Stalled.", style: bad)
  }
}

// This keeps its row when it has nothing to say, so that the picture doesn't move during a lap.
fn ghost_status(app: App) {
  if not app.records.best_ticks.has(app.lap.plaza.stage) { return }
  if app.ghost is none and app.phase is :ready {
    ui.label("This best time has no ghost. Beat it to leave one.")
  } else if app.ghost is some(rival) and rival.latest_gap(app.lap) is some((i, gap)) {
    number_line("Hump {i + 1}: {gap_text(gap)}", style: time_style(gap))
  } else {
    ui.label("")
  }
}

fn gap_text(gap: Int) -> Text {
  if gap == 0 { return "level" }
  if gap > 0 { "{seconds(gap)} behind" } else { "{seconds(-gap)} ahead" }
}

fn time_style(ticks_lost: Int) -> Style {
  if ticks_lost == 0 { Style {} } else if ticks_lost > 0 { bad } else { good }
}

fn verdict_text(verdict: Verdict) -> Text {
  match verdict {
    :first => "That's the time to beat on this stage."
    :ahead(margin) => "That's a new best for this stage, by {seconds(margin)}!"
    :behind(0) => "That ties this stage's best."
    :behind(margin) => "That's {seconds(margin)} behind this stage's best."
  }
}

fn last_lap_text(gap: LastLapGap) -> Text {
  if gap.ticks_lost == 0 { return "The same time as your last lap." }
  pace = if gap.ticks_lost > 0 { "slower" } else { "faster" }
  "{seconds(gap.ticks_lost.abs())} {pace} than your last lap ({seconds(gap.last_ticks)})."
}

// The last lap's line gets a row only if all the other results can spare one. That's measured below
// the line, so it's kept for the next pass. A `with_size` around the summary would need no state,
// but it would fill, and so give the verdict's rows to the keys on a very low screen.
fn results(app: App) {
  ui.with_state("results", "", false, try_decode<Bool>, encode_to<Bool>, (edit has_spare_row) => {
    gap = if has_spare_row { app.last_lap_gap() } else { none }
    summary(app, gap)
    line_rows = if gap is none { 0 } else { 1 }
    has_spare_row = details(app) + line_rows > 0

    // A change makes the view run again before it's painted.
    _ = ui.has_changed("room", "{has_spare_row}")
  })
}

fn summary(app: App, last_lap_gap: LastLapGap?) {
  gains = app.lap.speed_trace.gains()
  ui.column(padding: (0, 1), () => {
    status(app)
    if last_lap_gap is some(gap) {
      number_line(last_lap_text(gap), style: time_style(gap.ticks_lost))
    }

    number_line(
      if gave_most(gains) is some(i) {
        "▲ Hump {i + 1} gave the most: {signed_kmh(gains[i])} km/h."
      } else {
        "No hump gave any speed."
      }
    )

    number_line(
      if took_most(gains) is some(i) {
        "▼ Hump {i + 1} took the most: {signed_kmh(gains[i])} km/h."
      } else {
        "No hump took any speed."
      }
    )
  })
}

// Draws the rest of the results. Returns the rows that it could spare, or minus those it lacks.
fn details(app: App) -> Int {
  differences = app.time_differences() else return speed_results(app.lap)
  var spare_rows = 0
  ui.with_size((columns, rows) => {
    grid = Grid(differences, columns)
    time_results(differences, grid, rows - least_trace_rows)
    _ = speed_results(app.lap)
    spare_rows = rows - least_trace_rows - rows_above_table - grid.rows()
  })

  spare_rows
}

// Draws as many of its lines as there are `rows` for.
fn time_results(differences: [Int], grid: Grid, rows: Int) {
  if rows < 2 { return }
  number_line(
    if won_most(differences) is some(i) {
      "Won most time on hump {i + 1}: {seconds(-differences[i])}."
    } else {
      "Won time on no hump."
    }
  )

  number_line(
    if lost_most(differences) is some(i) {
      "Lost most time on hump {i + 1}: {seconds(differences[i])}."
    } else {
      "Lost time on no hump."
    }
  )

  if rows <= rows_above_table { return }
  ui.label("Each hump's time minus the ghost's, so + is slower:", style: Style { dim: true })
  difference_table(differences, grid, rows - rows_above_table)
}

// The differences, laid out for a width.
type Grid { cells: List<Text>, per_row: Size }

fn Grid.new(differences: [Int], columns: Size) -> Grid {
  amounts = differences.map(difference => signed_seconds(difference))
  widest = amounts.map(amount => amount.size).max() else panic("a plaza has humps")
  cells = List.filled_by(amounts.size, i => "{i + 1}: ".pad_start(4) + amounts[i].pad_start(widest))
  Grid { per_row: (columns + difference_gap) / (cells[0].size + difference_gap), cells }
}

fn Grid.rows(self) -> Int {
  if @per_row == 0 { 0 } else { @cells.size.ceil_div(@per_row) }
}

fn difference_table(differences: [Int], grid: Grid, rows: Int) {
  Grid { cells, per_row } = grid
  for row in 0..min(grid.rows(), rows) {
    ui.row(
      gap: difference_gap,
      () => for i in row * per_row..min((row + 1) * per_row, cells.size) {
        ui.label(cells[i], style: time_style(differences[i]))
      },
    )
  }
}

// Returns the rows that it could spare, or minus those it lacks.
fn speed_results(ended: Lap) -> Int {
  number_line(
    "Speed across the plaza, at most {kmh(ended.top_speed)} km/h, and each hump's gain:",
    style: Style { dim: true },
  )

  var rows_with_heading = 0
  ui.with_size((_, rows) => {
    speed_chart(ended, :fill)
    rows_with_heading = rows + 1
  })

  rows_with_heading - least_trace_rows
}

// Like a label, but it's never cut short in the middle of a number.
fn number_line(text: Str, style: Style = Style {}) {
  ui.with_size(height: :fixed(1), (columns, _) => ui.label(shortened(text, columns), style: style))
}

fn speed_chart(current: Lap, height: ui.Length) {
  ui.canvas(
    height: height,
    (edit frame) => chart.draw(edit frame, current.plaza, current.speed_trace),
  )
}

fn riding_status(current: Lap) {
  if current.last_landing is some((landing, tick)) and current.ticks - tick < landing_ticks {
    number_line(landing_report(landing), style: if landing.slope is :downward { good } else { bad })
  } else if current.skater.speed() < 0 {
    ui.label("Rolling back! Stand up in the hollow and crouch as you turn, or restart (r).")
  } else if current.skater.stance is :crouched {
    ui.label("Crouched. Stand up in the next hollow, or jump for the back of a hump.")
  } else {
    ui.label("Standing. Crouch over the next crest.")
  }
}

fn landing_report(landing: Landing) -> Text {
  if landing.is_put_back {
    return "Too slow to land there! You're back where you jumped."
  }

  place = match landing.slope {
    :downward => "Landed down the slope"
    :level => "Landed flat"
    :rising => "Landed uphill"
  }

  "{place}, and kept {kmh(landing.speed_after)} of {kmh(landing.speed_before)} km/h."
}
