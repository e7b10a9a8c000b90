import ./riders { Rider, ride }

// A column is half a meter wide, so it shows every second speed.
const columns = plaza.finish / (2 * sample_spacing)
const rows = 12

fn chart_of(place: Plaza, record: Trace) -> Frame {
  var frame = Frame.new((columns, rows + label_rows))
  draw(edit frame, place, record)
  frame
}

// In eighths of a row.
fn bar_height(frame: Frame, column: Int) -> Int {
  frame.text().lines().first_items(rows).sum(line => {
    cell = line.char_list().get(column) else ' '
    " ▁▂▃▄▅▆▇█".char_list().find(cell) else panic("{cell} isn't part of a bar")
  })
}

test "each bar is as high as the speed at its place, and there's none where the rider never got" {
  place = Plaza(each(1, 10))
  record = ride(place, each(Rider.good, :still)).speed_trace
  fastest_sample = record.speeds.sorted().last() else panic("it has no speeds")
  frame = chart_of(place, record)
  for column in 0..columns {
    speed = record.speeds.get(2 * column) else 0
    expect bar_height(frame, column) == 8 * rows * speed / max(fastest_sample, 10 * meter)
  }
}

test "a hump's gain is green, and its loss is red" {
  place = Plaza(1)
  record = ride(place, :good).speed_trace
  runs = chart_of(place, record).runs()[rows + 1]
  expect runs.any(run => run.text.contains("+")) and runs.any(run => run.text.contains("-"))
  for run in runs {
    if run.text.contains("+") { expect run.style.color == :green }
    if run.text.contains("-") { expect run.style.color == :red }
  }
}

test "at any width, a hump has its whole number if that fits, and then its mark if that does too" {
  place = Plaza(each(1, 10, plaza.last_stage))
  record = each(Trace.new(), ride(place, :good).speed_trace)
  gains = record.gains()
  for width in 24..=100 {
    var frame = Frame.new((width, label_rows))
    draw(edit frame, place, record)
    row = frame.text().lines()[0]
    cells = "{row}{" ".repeat(width - row.char_count())}".split_text("│")[1..].map(each => "{each}")
    expect cells.size == place.humps.size
    for i, cell in cells {
      mark = if gave_most(gains) == i { "▲" } else if took_most(gains) == i { "▼" } else { "" }
      labels: List<Text> = ["{i + 1}{mark}", "{i + 1}", ""]
      expect labels.first_where(label => label.char_count() <= cell.char_count()) == cell.trim_end()
    }
  }
}
