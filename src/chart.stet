// Draws the speed trace: bars of speed along the plaza, over each hump's number and gain.
import extra/tui { Frame, Style }
import ./picture { blocks }
import ./plaza { Plaza }
import ./speed_trace { Trace, gave_most, sample_spacing, took_most }
import ./units { Length, Speed, meter }
import ./wording { signed_kmh }

const label_rows = 2

// A bar is full at this speed, or at the fastest of the trace's samples if that's more. The lap's
// top speed may be higher than any sample.
const usual_full_bar_speed = 10 * meter

pub fn draw(edit frame: Frame, place: Plaza, record: Trace) {
  gains = record.gains()
  bar_rows = max(frame.rows - label_rows, 0)
  full_bar_speed = max(record.speeds.max() else 0, usual_full_bar_speed)
  for i, hump in place.humps {
    (left, right) = (column_of(hump.from, frame), column_of(hump.to, frame))
    style = gain_style(gains.get(i))
    for column in left..right {
      speed = record.speeds.get(column * plaza.finish / frame.columns / sample_spacing) else break
      draw_bar(edit frame, column, bar_rows, speed * bar_rows * 8 / full_bar_speed, style)
    }

    mark = if gave_most(gains) == i { "▲" } else if took_most(gains) == i { "▼" } else { "" }
    label_style = Style { ..style, bold: not mark.is_empty(), reverse: not mark.is_empty() }
    frame.put(left, bar_rows, "│", Style { dim: true })

    // A number that was cut, or ran into the next, would be misread, so one without room is left
    // out. A mark without room is covered by the next hump's line.
    number = "{i + 1}"
    if number.size < right - left { frame.put(left + 1, bar_rows, number + mark, label_style) }
    if gains.get(i) is some(gain) and signed_kmh(gain).size <= right - left {
      frame.put(left, bar_rows + 1, signed_kmh(gain), style)
    }
  }
}

fn column_of(x: Length, frame: Frame) -> Int { x * frame.columns / plaza.finish }

// A hump has no gain until it's been crossed.
fn gain_style(gain: Speed?) -> Style {
  known = gain else return Style {}
  Style { color: if known >= 0 { :green } else { :red } }
}

fn draw_bar(edit frame: Frame, column: Int, rows: Int, eighths: Int, style: Style) {
  for row in 0..rows {
    frame.put(column, rows - 1 - row, blocks[(eighths - 8 * row).clamp(0, 8)], style)
  }
}
