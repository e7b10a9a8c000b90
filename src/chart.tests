import ./riders { pump, ride }

// A column is half a meter wide, so it shows every second speed.
const columns = plaza.finish / (2 * sample_spacing)
const rows = 12

fn chart_of(place: Plaza, record: Trace) -> Frame {
  var frame = Frame.new((columns, rows + label_rows))
  draw(edit frame, place, record)
  frame
}

// In eighths of a row.
fn bar_height(frame: Frame, column: Int) -> Int {
  frame.text().lines().first_items(rows).sum(line => {
    cell = line.char_list().get(column) else ' '
    " ▁▂▃▄▅▆▇█".char_list().find(cell) else panic("{cell} isn't part of a bar")
  })
}

test "each bar is as high as the speed at its place, and there's none where the rider never got" {
  place = Plaza(each(1, 10))
  is_pumping = each(true, false)
  record = ride(place, current => if is_pumping { pump(current) } else { :crouch }).speed_trace
  top = record.speeds.sorted().last() else panic("it has no speeds")
  frame = chart_of(place, record)
  for column in 0..columns {
    speed = record.speeds.get(2 * column) else 0
    expect bar_height(frame, column) == 8 * rows * speed / max(top, 10 * meter)
  }
}

test "a hump's gain is green, and its loss is red" {
  place = Plaza(1)
  record = ride(place, current => pump(current)).speed_trace
  runs = chart_of(place, record).runs()[rows + 1]
  expect runs.any(run => run.text.contains("+")) and runs.any(run => run.text.contains("-"))
  for run in runs {
    if run.text.contains("+") { expect run.style.color == :green }
    if run.text.contains("-") { expect run.style.color == :red }
  }
}
