// The plaza, the rider and the ghost, seen from the side.
import extra/tui { Frame, Style }
import ./picture { Picture, Shade, ghost_shade }
import ./plaza { Plaza }
import ./skater { Skater }
import ./units { centimeter }

// Heights are stretched, so that the humps are easy to read.
const column_width = 22 * centimeter
const pixel_height = 15 * centimeter

// From the horizon upward.
const sky: [Shade; 5] = [224, 189, 153, 153, 117]
const leaves: [Shade; 2] = [108, 151]
const trunk: Shade = 181
const root: Shade = 94
const pale_tile: Shade = 230
const gray_tile: Shade = 247
const dark_tile: Shade = 238

// From standing to a full crouch.
const poses: [[Str; 8]; 3] = [
  ["  HH ", "  ff ", " sss ", "f ssf", "  ss ", "  pp ", " p p ", " p p "],
  ["     ", "  HH ", "  ff ", "fsssf", " sss ", " ppp ", " p p ", " p p "],
  ["     ", "     ", "     ", "   HH", " ssff", "sss  ", "ppppf", " p p "],
]

const flag = [
  "#o#o#", "o#o#o", "#o#o#", "#    ", "#    ", "#    ", "#    ", "#    ", "#    ", "#    ", "#    ",
]

table sprite_shade(letter: u8) -> Shade? {
  'H'  => 220  // helmet
  'f'  => 173  // face and hands
  's'  => 160  // shirt
  'p'  => 18   // pants
  '#'  => 16
  'o'  => 231
  else => none
}

const board: Shade = 202

// `left` is the plaza's column at the left edge, and `floor` is the pixel of the hollows' floor.
data Camera { left: Int, floor: Int }

pub fn draw(edit frame: Frame, place: Plaza, rider: Skater, ghost: Skater?) {
  // The rider stays a fifth of the way across, to leave room for what's coming. The camera only
  // rises if their head would leave the picture.
  rider_column = frame.columns / 5
  lift = rider_height(place, rider) / pixel_height
  camera = Camera {
    left: rider.x().floor_div(column_width) - rider_column,
    floor: min(max(frame.rows - 9, 4), 2 * frame.rows - 10 - lift),
  }

  var picture = Picture(frame.columns, frame.rows, (column, row) => {
    tree(place, camera.left + column, row - camera.floor.floor_div(2))
      else sky[row * sky.size / frame.rows]
  })

  draw_ground(edit picture, camera, place)
  draw_sprite(edit picture, plaza.finish / column_width - camera.left, camera.floor, flag)
  if ghost is some(figure) {
    draw_rider(edit picture, camera, place, figure, tint: ghost_shade)
  }

  // The cues cover the bottom row.
  is_ghost_in_view = picture.has_pixel(ghost_shade, from_row: 1)
  draw_rider(edit picture, camera, place, rider)
  picture.paint(edit frame)
  if ghost is some(figure) and not is_ghost_in_view {
    draw_ghost_mark(edit frame, camera.position_of(place, figure))
  }

  draw_cues(edit frame, camera, place)
}

// Returns the column and the pixel of the middle of the board.
fn Camera.position_of(self, place: Plaza, rider: Skater) -> (Int, Int) {
  (rider.x().floor_div(column_width) - @left, @floor + rider_height(place, rider) / pixel_height)
}

fn rider_height(place: Plaza, rider: Skater) -> Int {
  clearance = if rider.motion is :flying(flight) { flight.clearance } else { 0 }
  place.ground_at(rider.x()).height + clearance + pixel_height / 2
}

// A tree stands behind each crest. `row` is counted from the hollows' floor.
fn tree(place: Plaza, column: Int, row: Int) -> Shade? {
  for i, hump in place.humps {
    across = column - hump.crest / column_width
    up = row - 10 - i % 2
    if across * across + 11 * up * up < 110 {
      return leaves[if up + across / 5 > 0 { 1 } else { 0 }]
    }

    if across.abs() <= 1 and up < 0 { return trunk }
  }

  none
}

fn draw_ground(edit picture: Picture, camera: Camera, place: Plaza) {
  for column in 0..picture.columns {
    along = camera.left + column
    eighths = 4 * camera.floor + 4 * place.ground_at(along * column_width).height / pixel_height
    picture.fill_column(column, eighths, y => {
      if eighths / 4 - y <= 1 { return dark_tile }
      if is_root(place, along, y - camera.floor) { root } else { tile(along, y - camera.floor) }
    })
  }
}

// A root is seen end on, and is thicker under a higher hump.
fn is_root(place: Plaza, column: Int, y: Int) -> Bool {
  place.humps.any(hump => {
    radius = hump.height * 2 / 5
    across = (column - hump.crest / column_width) * pixel_height / 2
    up = y * pixel_height
    across * across + up * up <= radius * radius
  })
}

// The paving is laid in bands that wave.
fn tile(column: Int, y: Int) -> Shade {
  wave = [0, 0, 0, 0, 1, 1, 2, 2, 3, 3, 3, 3, 2, 2, 1, 1][column.floor_mod(16)]
  if (y + wave).floor_mod(4) < 2 { pale_tile } else { gray_tile }
}

// With a `tint`, the whole figure is that one shade.
fn draw_rider(
  edit picture: Picture,
  camera: Camera,
  place: Plaza,
  rider: Skater,
  tint: Shade? = none,
) {
  (column, y) = camera.position_of(place, rider)
  pose = poses[rider.depth * poses.size / (skater.stroke_ticks + 1)]
  draw_sprite(edit picture, column - 2, y + 1, pose, tint)

  // The board lies along the ground, and is level in the air.
  sine = if rider.motion is :rolling(roll) { place.ground_at(roll.x).tangent.up } else { 0 }
  for offset in -3..=3 {
    tilt = (offset * sine * 3 / 2 + units.one / 2).floor_div(units.one)
    picture.set_pixel(column + offset, y + tilt, tint else board)
  }
}

fn draw_sprite(edit picture: Picture, left: Int, bottom: Int, rows: [Str], tint: Shade? = none) {
  for row, letters in rows {
    for column, letter in letters.bytes {
      if sprite_shade(letter) is some(shade) {
        picture.set_pixel(left + column, bottom + rows.size - 1 - row, tint else shade)
      }
    }
  }
}

// Says on which side of the picture the ghost is.
fn draw_ghost_mark(edit frame: Frame, position: (Int, Int)) {
  (column, y) = position
  style = Style { color: :numbered(231), background: :numbered(ghost_shade), bold: true }
  if column < 0 {
    frame.put(0, 0, "← ghost", style)
  } else if column >= frame.columns {
    frame.put(frame.columns - 7, 0, "ghost →", style)
  } else if y >= frame.rows {
    frame.put(frame.columns / 2, 0, "ghost above", style)
  } else {
    frame.put(frame.columns / 2, frame.rows - 2, "ghost below", style)
  }
}

// The bottom row shows which key belongs where.
fn draw_cues(edit frame: Frame, camera: Camera, place: Plaza) {
  row = frame.rows - 1
  style = Style { color: :numbered(231), background: :numbered(236), bold: true }
  frame.put(0, row, " ".repeat(frame.columns), style)
  for i, hump in place.humps {
    frame.put(hump.from / column_width - camera.left, row, "↑", style)
    crest = hump.crest / column_width - camera.left
    frame.put(crest, row, "↓", style)

    // At an edge of the screen, half of a number would be misread.
    (number, column) = ("{i + 1}", crest + 2)
    if 0 <= column <= frame.columns - number.size { frame.put(column, row, number, style) }
  }
}
