// The plaza, seen from the side.
import extra/tui { Frame }
import ./picture { Picture, Shade }
import ./plaza { Plaza }
import ./units { Length, centimeter }

// Heights are stretched, so that the humps are easy to read.
const column_width = 22 * centimeter
const pixel_height = 14 * centimeter

// From the horizon upward.
const sky: [Shade; 5] = [223, 188, 153, 117, 111]
const pale_tile: Shade = 230
const dark_tile: Shade = 240

// `left` is the plaza's column at the left edge, and `floor` is the pixel of the hollows' floor.
data Camera { left: Int, floor: Int }

// `focus` is kept a fifth of the way across, to leave room for what's coming.
pub fn draw(edit frame: Frame, plaza: Plaza, focus: Length) {
  camera = Camera { left: focus.floor_div(column_width) - frame.columns / 5, floor: frame.rows / 2 }

  var picture = Picture(frame.columns, frame.rows, (_, row) => sky[row * sky.size / frame.rows])
  draw_tiles(edit picture, camera, plaza)
  picture.paint(edit frame)
}

fn draw_tiles(edit picture: Picture, camera: Camera, plaza: Plaza) {
  for column in 0..picture.columns {
    place = camera.left + column
    eighths = 4 * camera.floor + 4 * plaza.ground_at(place * column_width).height / pixel_height
    picture.fill_column(column, eighths, y => tile(place, eighths / 4 - y))
  }
}

// The paving has a dark rim, and below that, bands that wave.
fn tile(place: Int, depth: Int) -> Shade {
  if depth <= 1 { return dark_tile }
  wave = [0, 0, 0, 1, 1, 2, 2, 2, 1, 1][place.floor_mod(10)]
  if (depth - 2 + wave) % 5 < 3 { pale_tile } else { dark_tile }
}
