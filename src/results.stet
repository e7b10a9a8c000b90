// The screen after a lap: the verdict, what each hump won or lost, and the whole trace.
import bytes { encode_to, try_decode }
import extra/term_ui as ui
import extra/tui { Style }
import ./app { App, LastLapGap }
import ./ghost { lost_most, won_most }
import ./lap { Lap }
import ./records { Verdict }
import ./speed_trace { gave_most, took_most }
import ./widgets { bad, good, number_line, speed_chart, time_style }
import ./wording { kmh, seconds, signed_kmh, signed_seconds }

const difference_gap = 3

// These rows name the humps that won and lost the most time, and head the differences.
const rows_above_table = 3

// The results keep this many rows for the speed trace and its heading.
const least_trace_rows = 4

// The last lap's line gets a row only if all the other results can spare one. That's measured below
// the line, so it's kept for the next pass. A `with_size` around the summary would need no state,
// but it would fill, and so give the verdict's rows to the keys on a very low screen.
pub fn show(app: App) {
  ui.with_state("results", "", false, try_decode<Bool>, encode_to<Bool>, (edit has_spare_row) => {
    gap = if has_spare_row { app.last_lap_gap() } else { none }
    summary(app, gap)
    line_rows = if gap is none { 0 } else { 1 }
    has_spare_row = details(app) + line_rows > 0

    // A change makes the view run again before it's painted.
    _ = ui.has_changed("room", "{has_spare_row}")
  })
}

fn summary(app: App, last_lap_gap: LastLapGap?) {
  gains = app.lap.speed_trace.gains()
  ui.column(padding: (0, 1), () => {
    outcome_line(app)
    if last_lap_gap is some(gap) {
      number_line(last_lap_text(gap), style: time_style(gap.ticks_lost))
    }

    number_line(
      if gave_most(gains) is some(i) {
        "▲ Hump {i + 1} gave the most: {signed_kmh(gains[i])} km/h."
      } else {
        "No hump gave any speed."
      }
    )

    number_line(
      if took_most(gains) is some(i) {
        "▼ Hump {i + 1} took the most: {signed_kmh(gains[i])} km/h."
      } else {
        "No hump took any speed."
      }
    )
  })
}

fn outcome_line(app: App) {
  across = "Across in {seconds(app.lap.ticks)}."
  if app.phase is :stalled {
    ui.label("Stalled.", style: bad)
  } else if app.phase is :finished(verdict) {
    number_line("{across} {verdict_text(verdict)}", style: good)
  } else {
    number_line(across, style: good)
  }
}

fn verdict_text(verdict: Verdict) -> Text {
  match verdict {
    :first => "That's the time to beat on this stage."
    :ahead(margin) => "That's a new best for this stage, by {seconds(margin)}!"
    :behind(0) => "That ties this stage's best."
    :behind(margin) => "That's {seconds(margin)} behind this stage's best."
  }
}

fn last_lap_text(gap: LastLapGap) -> Text {
  if gap.ticks_lost == 0 { return "The same time as your last lap." }
  pace = if gap.ticks_lost > 0 { "slower" } else { "faster" }
  "{seconds(gap.ticks_lost.abs())} {pace} than your last lap ({seconds(gap.last_ticks)})."
}

// Draws the rest of the results. Returns the rows that it could spare, or minus those it lacks.
fn details(app: App) -> Int {
  differences = app.time_differences() else return speed_results(app.lap)
  var spare_rows = 0
  ui.with_size((columns, rows) => {
    grid = Grid(differences, columns)
    time_results(differences, grid, rows - least_trace_rows)
    _ = speed_results(app.lap)
    spare_rows = rows - least_trace_rows - rows_above_table - grid.rows()
  })

  spare_rows
}

// Draws as many of its lines as there are `rows` for.
fn time_results(differences: [Int], grid: Grid, rows: Int) {
  if rows < 2 { return }
  number_line(
    if won_most(differences) is some(i) {
      "Won most time on hump {i + 1}: {seconds(-differences[i])}."
    } else {
      "Won time on no hump."
    }
  )

  number_line(
    if lost_most(differences) is some(i) {
      "Lost most time on hump {i + 1}: {seconds(differences[i])}."
    } else {
      "Lost time on no hump."
    }
  )

  if rows <= rows_above_table { return }
  ui.label("Each hump's time minus the ghost's, so + is slower:", style: Style { dim: true })
  difference_table(differences, grid, rows - rows_above_table)
}

// The differences, laid out for a width.
type Grid { cells: List<Text>, per_row: Size }

fn Grid.new(differences: [Int], columns: Size) -> Grid {
  amounts = differences.map(difference => signed_seconds(difference))
  widest = amounts.map(amount => amount.size).max() else panic("a plaza has humps")
  cells = List.filled_by(amounts.size, i => "{i + 1}: ".pad_start(4) + amounts[i].pad_start(widest))
  Grid { per_row: (columns + difference_gap) / (cells[0].size + difference_gap), cells }
}

fn Grid.rows(self) -> Int {
  if @per_row == 0 { 0 } else { @cells.size.ceil_div(@per_row) }
}

fn difference_table(differences: [Int], grid: Grid, rows: Int) {
  Grid { cells, per_row } = grid
  for row in 0..min(grid.rows(), rows) {
    ui.row(
      gap: difference_gap,
      () => for i in row * per_row..min((row + 1) * per_row, cells.size) {
        ui.label(cells[i], style: time_style(differences[i]))
      },
    )
  }
}

// Returns the rows that it could spare, or minus those it lacks.
fn speed_results(ended: Lap) -> Int {
  number_line(
    "Speed across the plaza, at most {kmh(ended.top_speed)} km/h, and each hump's gain:",
    style: Style { dim: true },
  )

  var rows_with_heading = 0
  ui.with_size((_, rows) => {
    speed_chart(ended, :fill)
    rows_with_heading = rows + 1
  })

  rows_with_heading - least_trace_rows
}
