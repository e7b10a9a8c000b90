// What fits on a screen of each size, and what's left out of one that's too small.
import ./app { best_times }
import ./plaza
import ./riders { by_keys, one_hop }
import ./view { Game, against, right, slowest }
import ./wording { kmh, seconds }

test "a screen of any size can be drawn" (columns: u8, rows: u8) {
  var game = Game(size: (Int(columns), Int(rows)))
  game.press("\r ")
  game.ride(:still, until: 500)
}

// At 80 by 24

test "at 80 columns, nothing that's said before, during or after a lap is cut short" {
  stage = each(1, 2, plaza.last_stage)
  var game = Game(stage, best_times([(stage, each(1, slowest))]))
  for key in ["\r", "p", "r", "\r", " "] {
    game.press(key)
    game.expect_whole_lines()
  }

  // A slow lap meets each piece of advice, and ends in the longest verdict.
  for ticks in 0..4000 by 50 {
    game.ride(:dawdling, until: ticks)
    game.expect_whole_lines()
  }

  // On the last stage this rider is too slow to pump out of the first hollow, so it begins again.
  if stage == plaza.last_stage { game.press("r\r") } else { game.ride(:dawdling, until: 100_000) }
  is_stalling = each(false, true)
  if is_stalling {
    game.press("s")
    game.ride(:still)
  } else {
    game.finish(:good)
  }

  game.expect_whole_lines()
  expect game.screen.contains(if is_stalling { "Stalled" } else { "That's" })
}

test "all fourteen differences fit beside a warning, even after a lap of over 1,000 s" {
  var game = against(:good)
  game.ride(:dawdling, until: 100_000)
  game.finish(:good)
  game.draw(warning: "Your times aren't saved. ".repeat(6))
  game.expect_whole_lines()
  expect game.differences().size == 14 and game.screen.contains("│14")
  expect game.last_lap_line() is not none
}

// The header

test "a narrow header leaves out the title, then the best time, then the stage" {
  (columns, items) = each(
    (80, "Buckled Plaza, Stage 12 of 12, No time yet, 15.8 km/h, 1.18 s"),
    (60, "Stage 12 of 12, No time yet, 15.8 km/h, 1.18 s"),
    (50, "Stage 12 of 12, No time yet, 15.8 km/h, 1.18 s"),
    (40, "Stage 12 of 12, 15.8 km/h, 1.18 s"),
    (24, "15.8 km/h, 1.18 s"),
  )
  var game = Game(12, best_times([(11, 3000)]), (columns, 24))
  game.press("\r")
  game.wait(1180ms)
  expect game.header_items().join(", ") == items
}

test "at any width from 24 up, the header has as many whole items as fit" {
  (stage, best) = each((1, 999), (12, 12_345), (plaza.last_stage, slowest))
  var game = Game(stage, best_times([(stage, best)]))
  game.ride(:dawdling, until: each(0, 118, 1000, 100_000))
  expect game.app.phase == :riding
  title = "Buckled Plaza"
  stages = "Stage {stage} of {game.app.records.newest_stage()}"
  record = "Best {seconds(best)}"
  gauges: List<Text> = ["{kmh(game.app.lap.skater.speed())} km/h", seconds(game.app.lap.ticks)]
  choices: List<List<Text>> = [[title, stages, record], [stages, record], [stages], []]

  // Items are three columns apart, and the gauges have room for "10.0 km/h" and "10.00 s".
  gauges_width = max(gauges[0].size, 9) + 3 + max(gauges[1].size, 7)
  for columns in 24..=100 {
    game.resize(columns, 10)
    shown = choices.first_where(items => items.sum(item => item.size + 3) + gauges_width <= columns)
      else panic("the gauges don't fit")
    expect game.header_items() == shown + gauges
  }
}

// Whole numbers

// Each number keeps its sign.
fn numbers_in(text: Str) -> List<Text> {
  var spaced = ""
  for char in text.chars {
    if char is not '0'..='9' | '.' { spaced.push(' ') }
    if char is '0'..='9' | '.' | '+' | '-' { spaced.push_char(char) }
  }

  spaced.words()
    .filter(word => word.bytes.any(byte => byte.is_digit()))
    .map(word => "{word.trim_chars(".")}")
}

// The numbers of the trace's humps and of the strip's crests go by their places, so chart.tests and
// scene.tests check those.
fn Game.expect_whole_numbers(edit self) {
  @resize(200)
  wide = @screen.lines().map(line => "{line}")
  known = Set.of(wide.flat_map(line => numbers_in(line)))
  for rows in [1, 2, 3, 4, 5, 6, 8, 12, 24] {
    for columns in 24..80 {
      @resize(columns, rows)
      for row, line in @screen.lines() {
        numbers = numbers_in(line)
        expect numbers.all(number => known.has(number))
        (start, some(_)) = line.cut_text("…") else continue

        // The header's items move with the width, and it ends with the clock.
        if row == 0 {
          expect numbers.last() == numbers_in(wide[0]).last()
          continue
        }

        expect numbers.is_empty() or wide.any(whole => {
          whole.starts_with(start.trim_end())
            and numbers_in(whole).strip_prefix(numbers) is not none
        })
      }
    }
  }
}

test "from 24 columns up, every number is whole or left out, before, during and after a lap" {
  set_time_limit(120s)
  var game = against(:good)
  match each(0..9) {
    0 => game.press(right)
    1 => game.ride(by_keys(one_hop), until: 1020)
    2 => game.ride(:jumping, until: 2000)
    3 => {
      game.ride(:late, until: 2000)
      game.press("p")
    }
    4 => game.ride(:recovering)
    5 => game.finish(:recovering)
    6 => game.ride(by_keys("120j"))
    7 => game.finish(:jumping)
    else => game = Game(plaza.last_stage, best_times([(plaza.last_stage, slowest)]))
  }

  game.expect_whole_numbers()
}

// The rows below the header that have words, which leaves out the strip and the trace.
fn Game.sentences(self) -> Text {
  @screen.lines()[1..]
    .filter(line => not line.contains("│"))
    .filter(line => line.contains(":") or line.bytes.any(byte => byte.is_letter()))
    .join("\n")
}

test "a smaller screen leaves numbers out whole, and keeps the keys in view" {
  var game = against(:good)
  if each(true, false) { game.finish(:recovering) } else { game.ride(:recovering, until: 6000) }
  (numbers, differences) = (Set.of(numbers_in(game.sentences())), game.differences())
  for rows in [3, 7, 8, 12, 14, 16, 24] {
    for columns in 1..80 {
      game.resize(columns, rows)
      expect numbers_in(game.sentences()).all(number => numbers.has(number))
      expect differences.strip_prefix(game.differences()) is not none
      if columns >= 24 and rows >= 12 { expect game.screen.contains("quit") }
    }
  }
}

test "a narrow trace leaves out a hump's number if it doesn't fit, and keeps it if its mark doesn't" {
  var game = Game()
  game.finish(:good)
  (columns, row) = each(
    (40, "│1│2 │3 │4│5 │6▲│7 │8 │9│10 │11│12│ │14▼"),
    (30, "│1│2│3│4│5│6│7│8│9│10│ │ │ │14"),
    (25, "││2│3││5│6│7││9│ │ │ │ │"),
  )
  game.resize(columns)
  expect game.screen.lines().first_where(line => line.contains("│"))?.trim_end() == row
}

test "a narrow screen leaves out the hump that has risen most, and a landing's speed, whole" {
  var grown = Game(), landed = Game()
  grown.finish(:good)
  grown.press("\r")
  grown.resize(29)
  expect grown.screen.lines().has("The roots have grown. Hump …")
  landed.ride(by_keys(one_hop), until: 1020)
  wide = copy landed.screen
  report =
    wide.lines().first_where(line => line.starts_with("Landed uphill")) else panic("it didn't land")
  expect report.ends_with(" of 15.0 km/h.")
  landed.resize(34)
  expect landed.screen.lines().has("{report.trim_suffix("15.0 km/h.")}…")
}

test "a narrow screen leaves the last lap's numbers out whole" {
  var game = against(:good)
  game.finish(:recovering)
  for columns in 1..=44 {
    game.resize(columns, 80)
    whole: List<Text> = ["67.35", "22.36"]
    shown = if columns < 6 { 0 } else if columns < 41 { 1 } else { 2 }
    expect numbers_in(game.screen.lines()[3]) == whole.first_items(shown)
  }
}

// Low screens

// Returns the rows that have words or numbers, which leaves out the trace's bars.
fn Game.written_lines(self) -> List<Text> {
  @screen.lines()
    .filter(line => line.bytes.any(byte => byte.is_letter() or byte.is_digit()))
    .map(line => "{line}")
}

test "the last lap's line is the first to go on a low screen, and changes no other result" {
  has_ghost = each(true, false)
  var game = Game(saved: best_times(if has_ghost { [] } else { [(1, 2000)] }))
  game.finish(:good)

  // This one has the same best time and ghost, but no last lap.
  var restarted = Game(saved: game.app.records)
  restarted.finish(:recovering)
  game.press("r")
  game.finish(:recovering)

  // At 40 columns the keys take two rows, and the differences seven.
  (columns, line, rows_with_ghost, rows_without) = each(
    (80, "67.35 s slower than your last lap (22.36 s).", 18, 12),
    (40, "67.35 s slower than your last lap (…", 23, 13),
  )

  // The screen shrinks to nothing, and grows again.
  for step in -24..=24 {
    rows = step.abs()
    game.resize(columns, rows)
    restarted.resize(columns, rows)
    if rows < if has_ghost { rows_with_ghost } else { rows_without } {
      expect game.screen == restarted.screen
    } else {
      var expected = restarted.written_lines()
      expected.insert(2, line)
      expect game.written_lines() == expected and game.screen.contains("▃")
      expect game.differences().size == if has_ghost { 14 } else { 0 }
    }
  }
}

test "a very low screen shows the verdict before the keys" {
  var game = against(:good)
  game.finish(:late)
  game.resize(80, 4)
  expect game.screen.contains("That's 1.00 s behind this stage's best.")
}
