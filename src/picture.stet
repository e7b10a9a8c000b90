// A picture drawn in block characters, with two pixels to a cell.
//
// Solid things are drawn in a cell's ink and the backdrop in its background, so the picture can
// still be read on a terminal without colors.
import extra/tui { Frame, Style }

// One of the terminal's 256 colors.
pub type Shade = u8

// A cell that's full of this shade is drawn see-through, so the ghost stands out even without
// colors.
pub const ghost_shade: Shade = 93

// A block that fills this many eighths of a cell, from the bottom.
pub const blocks = [" ", "▁", "▂", "▃", "▄", "▅", "▆", "▇", "█"]

data Cell {
  backdrop: Shade,
  upper: Shade? = none,
  lower: Shade? = none,
  // A finer edge than pixels can draw. It's shown if the cell has no pixels.
  edge: Edge? = none,
}

data Edge { eighths: Int, shade: Shade }

// Whatever is drawn outside a picture is clipped.
pub type Picture { pub readonly columns: Size, pub readonly rows: Size, cells: List<Cell> }

pub fn Picture.new(columns: Size, rows: Size, backdrop: fn(Int, Int) -> Shade) -> Picture {
  cells = List.filled_by(columns * rows, i => Cell { backdrop: backdrop(i % columns, i / columns) })
  Picture { columns, rows, cells }
}

// Rows and pixels are counted up from the bottom.
fn Picture.index(self, column: Int, row: Int) -> Int? {
  if 0 <= column < @columns and 0 <= row < @rows { row * @columns + column } else { none }
}

pub fn Picture.set_pixel(edit self, column: Int, y: Int, shade: Shade) {
  edit cell = @cells[@index(column, y.floor_div(2)) else return]
  if y.floor_mod(2) == 1 { cell.upper = shade } else { cell.lower = shade }
}

// Fills a column up to a height in eighths of a cell. `shade_at` colors each pixel by its y.
pub fn Picture.fill_column(edit self, column: Int, eighths: Int, shade_at: fn(Int) -> Shade) {
  whole_rows = eighths.floor_div(8)
  for y in 0..2 * min(whole_rows, @rows) { @set_pixel(column, y, shade_at(y)) }
  if eighths.floor_mod(8) > 0 and @index(column, whole_rows) is some(i) {
    @cells[i].edge = Edge { eighths: eighths.floor_mod(8), shade: shade_at(2 * whole_rows) }
  }
}

pub fn Picture.has_pixel(self, shade: Shade, from_row: Size) -> Bool {
  @cells[min(from_row, @rows) * @columns..].any(cell => cell.upper == shade or cell.lower == shade)
}

pub fn Picture.paint(self, edit frame: Frame) {
  for i, cell in @cells {
    (glyph, ink, paper) = cell.look()
    style = Style { color: :numbered(ink), background: :numbered(paper) }
    frame.put(i % @columns, @rows - 1 - i / @columns, glyph, style)
  }
}

// Returns the cell's character, its ink and its background.
fn Cell.look(self) -> (Str, Shade, Shade) {
  under = if @edge is some(edge) and edge.eighths >= 3 { some(edge.shade) } else { none }
  if @upper == ghost_shade and @lower == ghost_shade { return ("▒", ghost_shade, @backdrop) }
  match (@upper, @lower) {
    (some(upper), some(lower)) => (if upper == lower { "█" } else { "▀" }, upper, lower)
    (some(upper), none) => ("▀", upper, under else @backdrop)
    (none, some(lower)) => ("▄", lower, @backdrop)
    (none, none) if @edge is some(edge) => (blocks[edge.eighths], edge.shade, @backdrop)
    (none, none) => (" ", @backdrop, @backdrop)
  }
}

test "pixels and edges become blocks, and what's outside is clipped" {
  var picture = Picture(4, 2, (_, _) => 0), frame = Frame.new((4, 2))
  picture.fill_column(0, 11, _ => 1)
  picture.fill_column(1, 99, _ => 1)
  picture.set_pixel(2, 0, 1)
  picture.set_pixel(3, 3, 1)
  picture.set_pixel(4, 0, 1)
  picture.set_pixel(3, -1, 1)
  picture.paint(edit frame)
  expect frame.text().lines().map(line => line.trim_end()) == ["▃█ ▀", "██▄"]
}
