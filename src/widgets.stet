// What the lap's screen and the results both draw with.
import extra/term_ui as ui
import extra/tui { Style }
import ./chart
import ./lap { Lap }
import ./wording { shortened }

pub const good = Style { color: :green, bold: true }
pub const bad = Style { color: :red, bold: true }

pub fn time_style(ticks_lost: Int) -> Style {
  if ticks_lost == 0 { Style {} } else if ticks_lost > 0 { bad } else { good }
}

// Like a label, but it's never cut short in the middle of a number.
pub fn number_line(text: Str, style: Style = Style {}) {
  ui.with_size(height: :fixed(1), (columns, _) => ui.label(shortened(text, columns), style: style))
}

pub fn speed_chart(current: Lap, height: ui.Length) {
  ui.canvas(
    height: height,
    (edit frame) => chart.draw(edit frame, current.plaza, current.speed_trace),
  )
}
