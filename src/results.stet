// The screen after a lap: the verdict, what each hump won or lost, and the whole trace.
import bytes { encode_to, try_decode }
import extra/term_ui as ui
import extra/tui { Style }
import ./app { App, LastLapGap }
import ./ghost { lost_most, won_most }
import ./lap { Lap }
import ./records { Verdict }
import ./speed_trace { gave_most, took_most }
import ./widgets { bad, good, number_line, speed_chart, time_style }
import ./wording { kmh, seconds, signed_kmh, signed_seconds }

const difference_gap = 3

// The time results have these rows above their table: two that name the humps that won and lost the
// most, and a heading.
const naming_rows = 2
const rows_above_table = naming_rows + 1

// The speed trace keeps a heading, and a chart with one row of bars over its two of labels.
const trace_heading_rows = 1
const least_chart_rows = 3

// How the rows below the summary are shared out. The chart takes whatever is left.
data Layout {
  names_humps: Bool = false,
  table_rows: Int? = none,  // none if there's no room for a row under the table's heading
  // How many rows are over once every result has its own. It's negative if any is left out.
  spare_rows: Int,
}

// With no time results, the trace's heading is above these rows, and only the chart is in them.
fn Layout.new(rows: Size, grid: Grid?) -> Layout {
  whole_table = grid?.rows() else return Layout { spare_rows: rows - least_chart_rows }
  for_times = rows - trace_heading_rows - least_chart_rows
  for_table = for_times - rows_above_table
  Layout {
    names_humps: for_times >= naming_rows,
    table_rows: if for_table > 0 { min(whole_table, for_table) } else { none },
    spare_rows: for_table - whole_table,
  }
}

// The last lap's line gets a row only if all the other results can spare one. That's measured below
// the line, so it's kept for the next pass. A `with_size` around the summary would need no state,
// but it would fill, and so give the verdict's rows to the keys on a very low screen.
pub fn show(app: App) {
  ui.with_state("results", "", false, try_decode<Bool>, encode_to<Bool>, (edit has_spare_row) => {
    gap = if has_spare_row { app.last_lap_gap() } else { none }
    summary(app, gap)
    differences = app.time_differences()

    // Out here, the heading gets its row before the keys do.
    if differences is none { trace_heading(app.lap) }
    ui.with_size((columns, rows) => {
      grid = differences.map(each => Grid(each, columns))
      layout = Layout(rows, grid)
      if grid is some(shown) {
        time_results(shown, layout)
        trace_heading(app.lap)
      }

      speed_chart(app.lap, :fill)
      line_rows = if gap is none { 0 } else { 1 }
      has_spare_row = layout.spare_rows + line_rows > 0
    })

    // A change makes the view run again before it's painted.
    _ = ui.has_changed("room", "{has_spare_row}")
  })
}

fn summary(app: App, last_lap_gap: LastLapGap?) {
  gains = app.lap.speed_trace.gains()
  ui.column(padding: (0, 1), () => {
    outcome_line(app)
    if last_lap_gap is some(gap) {
      number_line(last_lap_text(gap), style: time_style(gap.ticks_lost))
    }

    number_line(
      if gave_most(gains) is some(i) {
        "▲ Hump {i + 1} gave the most: {signed_kmh(gains[i])} km/h."
      } else {
        "No hump gave any speed."
      }
    )

    number_line(
      if took_most(gains) is some(i) {
        "▼ Hump {i + 1} took the most: {signed_kmh(gains[i])} km/h."
      } else {
        "No hump took any speed."
      }
    )
  })
}

fn outcome_line(app: App) {
  across = "Across in {seconds(app.lap.ticks)}."
  if app.phase is :stalled {
    ui.label("Stalled.", style: bad)
  } else if app.phase is :finished(verdict) {
    number_line("{across} {verdict_text(verdict)}", style: good)
  } else {
    number_line(across, style: good)
  }
}

fn verdict_text(verdict: Verdict) -> Text {
  match verdict {
    :first => "That's the time to beat on this stage."
    :ahead(margin) => "That's a new best for this stage, by {seconds(margin)}!"
    :behind(0) => "That ties this stage's best."
    :behind(margin) => "That's {seconds(margin)} behind this stage's best."
  }
}

fn last_lap_text(gap: LastLapGap) -> Text {
  if gap.ticks_lost == 0 { return "The same time as your last lap." }
  pace = if gap.ticks_lost > 0 { "slower" } else { "faster" }
  "{seconds(gap.ticks_lost.abs())} {pace} than your last lap ({seconds(gap.last_ticks)})."
}

fn time_results(grid: Grid, layout: Layout) {
  if layout.names_humps { name_humps(grid.differences) }
  if layout.table_rows is some(rows) { difference_table(grid, rows) }
}

fn name_humps(differences: [Int]) {
  number_line(
    if won_most(differences) is some(i) {
      "Won most time on hump {i + 1}: {seconds(-differences[i])}."
    } else {
      "Won time on no hump."
    }
  )

  number_line(
    if lost_most(differences) is some(i) {
      "Lost most time on hump {i + 1}: {seconds(differences[i])}."
    } else {
      "Lost time on no hump."
    }
  )
}

// The differences, laid out for a width.
type Grid { differences: List<Int>, cells: List<Text>, per_row: Size }

fn Grid.new(differences: [Int], columns: Size) -> Grid {
  amounts = differences.map(difference => signed_seconds(difference))
  widest = amounts.map(amount => amount.size).max() else panic("a plaza has humps")
  cells = List.filled_by(amounts.size, i => "{i + 1}: ".pad_start(4) + amounts[i].pad_start(widest))
  Grid {
    per_row: (columns + difference_gap) / (cells[0].size + difference_gap),
    cells,
    differences,
  }
}

fn Grid.rows(self) -> Int {
  if @per_row == 0 { 0 } else { @cells.size.ceil_div(@per_row) }
}

fn difference_table(grid: Grid, rows: Int) {
  Grid { differences, cells, per_row } = grid
  ui.label("Each hump's time minus the ghost's, so + is slower:", style: Style { dim: true })
  for row in 0..rows {
    ui.row(
      gap: difference_gap,
      () => for i in row * per_row..min((row + 1) * per_row, cells.size) {
        ui.label(cells[i], style: time_style(differences[i]))
      },
    )
  }
}

fn trace_heading(ended: Lap) {
  number_line(
    "Speed across the plaza, at most {kmh(ended.top_speed)} km/h, and each hump's gain:",
    style: Style { dim: true },
  )
}
