import ./riders { Rider, ride_with_path }

fn path_of(rider: Rider) -> List<Skater> {
  ride_with_path(Plaza(1), current => rider.moves(current)).1
}

fn drawn(size: (Int, Int), rider: Skater, ghost: Skater?) -> Frame {
  var frame = Frame.new(size)
  draw(edit frame, Plaza(1), rider, ghost)
  frame
}

// Returns the column and the row of each cell that shows any of these shades.
fn cells_with(frame: Frame, shades: [Shade]) -> List<(Int, Int)> {
  var cells = List<(Int, Int)>()
  for row, runs in frame.runs() {
    var column = 0
    for run in runs {
      colors = [run.style.color, run.style.background]
      has_shade = shades.any(shade => colors.has(:numbered(shade)))
      for _ in run.text.chars {
        if has_shade { cells.push((column, row)) }
        column += 1
      }
    }
  }

  cells
}

const rider_shades: [Shade; 5] = [220, 173, 160, 18, board]

test "the ghost has a shade of its own, and is drawn behind the rider" {
  path = path_of(:jumping)
  for tick in 0..path.size by 50 {
    alone = drawn((80, 16), path[tick], none)
    expect cells_with(alone, [ghost_shade]).is_empty()
    expect drawn((80, 16), path[tick], path[tick]).runs() == alone.runs()
  }
}

test "the ghost is drawn with its own place, height and crouch" {
  (waiting, path) = (Skater.new(), path_of(:jumping))
  for ghost in path.filter(each => 0 < each.x() < 7 * units.meter) {
    columns_ahead = ghost.x() / column_width - waiting.x().floor_div(column_width)
    as_rider = cells_with(drawn((80, 20), ghost, none), rider_shades)
    expect cells_with(drawn((80, 20), waiting, ghost), [ghost_shade])
      == as_rider.map(((column, row)) => (column + columns_ahead, row))
  }
}

test "either the ghost or a mark on its side can be seen" {
  (pumping, jumping) = (path_of(:good), path_of(:jumping))
  var marks = Set<Text>()

  // Six rows is the lowest picture that shows the rider's board, which the sides are judged by
  // here.
  for size in [(80, 16), (24, 16), (80, 6)] {
    for tick in 0..pumping.size by 7 {
      (rolling, flying, later) = (pumping[tick], jumping[tick], jumping[tick + 60])
      for (rider, ghost) in [(rolling, flying), (flying, rolling), (flying, later)] {
        frame = drawn(size, rider, ghost)
        higher = rider_height(Plaza(1), ghost) > rider_height(Plaza(1), rider)
        sides = [
          if ghost.x() < rider.x() { "← ghost" } else { "ghost →" },
          if higher { "ghost above" } else { "ghost below" },
        ]

        if frame.text().contains("ghost") {
          mark = sides.first_where(side => frame.text().contains(side)) else panic("{frame.text()}")
          expect cells_with(frame, [ghost_shade]).size == mark.char_count()
          marks.add(mark)
        } else if (ghost.x() - rider.x()).abs() > 7 * column_width {
          expect not cells_with(frame, [ghost_shade]).is_empty()
        }
      }
    }
  }

  expect marks.size == 4
}

test "a crest's number is whole in the strip if it fits, and is left out if it doesn't" {
  (place, columns) = (Plaza(1), each(24, 80))
  for left in -40..plaza.finish / column_width {
    var frame = Frame.new((columns, 1))
    draw_cues(edit frame, Camera { left, floor: 0 }, place)
    var whole = List<Text>()
    for i, hump in place.humps {
      (number, column) = ("{i + 1}", hump.crest / column_width - left + 2)
      if 0 <= column and column + number.size <= columns { whole.push(number) }
    }

    expect frame.text().words().filter(word => word.to_int() is not none).map(word => "{word}")
      == whole
  }
}
