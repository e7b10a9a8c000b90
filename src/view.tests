// A Game runs the whole view with no terminal. The tests of each part of the screen use it.
import ./app { best_times, waiting_on }
import ./plaza { Stage }
import ./records { Records }
import ./riders { Rider }

pub const up = "\x1b[A"
pub const down = "\x1b[B"
pub const right = "\x1b[C"
pub const left = "\x1b[D"

// The longest time that the file can hold.
pub const slowest = 1 << 56

pub data Game { app: App, session: ui.Session, screen: Text = "" }

// Waits on this stage, with these best times.
pub fn Game.new(
  stage: Stage = 1,
  saved: Records = Records.new(),
  size: (Int, Int) = (80, 24),
) -> Game {
  showing(waiting_on(stage, saved), size)
}

pub fn showing(take state: App, size: (Int, Int) = (80, 24)) -> Game {
  var game = Game { app: state, session: ui.Session.new(size) }
  game.draw()
  game
}

// Waits on stage 1, where this rider has just set the best time, and so left a ghost.
pub fn against(rider: Rider) -> Game {
  var game = Game()
  game.finish(rider)
  game.press("r")
  game
}

pub fn Game.draw(edit self, warning: Str? = none) {
  edit state = @app
  @screen = @session
    .render((edit provider) => with ui.View = edit provider {
      show(edit state)
      if warning is some(message) { warn(message) }
    })
    .text()
}

pub fn Game.press(edit self, keys: Str) {
  @session.send_keys(keys)
  @draw()
}

pub fn Game.resize(edit self, columns: Int, rows: Int = 24) {
  @session.resize((columns, rows))
  @draw()
}

pub fn Game.wait(edit self, time: Duration) {
  for _ in 0..time.ms() / frame_time.ms() {
    @session.advance(frame_time)
    @draw()
  }
}

// This and `finish` do what app.tests says, and draw only the screen that they end on.
pub fn Game.ride(edit self, rider: Rider, until: Int? = none) {
  app.ride(edit @app, rider, until)
  @draw()
}

pub fn Game.finish(edit self, rider: Rider, found: Records = Records.new()) {
  app.finish(edit @app, rider, found)
  @draw()
}

pub fn Game.judge(edit self, found: Records = Records.new()) {
  @app.judge(found)
  @draw()
}

// Unlike `ride`, this goes through the keys and draws every frame, so it's slow. It presses an
// arrow for the good rider at every third frame, until the lap is over.
pub fn Game.pump_by_arrows(edit self) {
  @press("\r")
  while @app.phase is :riding {
    @press(if Rider.good.moves(@app.lap).has(:stand) { up } else { down })
    @wait(3 * frame_time)
  }
}

// The items are at least two spaces apart.
pub fn Game.header_items(self) -> List<Text> {
  @screen.lines()[0]
    .split_text("  ")
    .map(item => "{item.trim()}")
    .filter(item => not item.is_empty())
}

pub fn Game.expect_whole_lines(self) {
  expect @screen.lines().filter(line => line.contains("…")).is_empty()
}

// Returns each hump's number and difference, as in "4: +32.29 s".
pub fn Game.differences(self) -> List<Text> {
  @screen.lines()
    .filter(line => line.trim().get(0) is some(first) and first.is_digit() and line.contains(":"))
    .flat_map(line => line.words().list().chunks(3).map(cell => cell.join(" ")))
}

// Returns the line about the last lap, which has to be just under the verdict.
pub fn Game.last_lap_line(self) -> Text? {
  lines = @screen.lines()
  row = try lines.find_where(line => line.contains("last lap"))
  expect lines[row - 1].starts_with("Across in")
  "{lines[row].trim_end()}"
}

test "the clock waits for Enter, keeps real time, and stops for a pause" {
  var game = Game()
  game.wait(1s)
  expect game.screen.contains("0.00 s") and game.screen.contains("No pushing")
  game.press("\r")
  game.wait(1s)
  expect game.screen.contains("1.00 s")
  game.press("p")
  game.wait(1s)
  expect game.screen.contains("1.00 s") and game.screen.contains("Paused")
  game.press("p")
  game.wait(1s)
  expect game.screen.contains("2.00 s")
  game.press("r")
  expect game.screen.contains("0.00 s") and game.app.phase == :ready
}

test "a ghost, shown or hidden, never changes how my lap rides" {
  (stage, best) = each((1, Rider.jumping), (2, :late), (plaza.last_stage, :good))
  saved = best_times([(plaza.last_stage, slowest)])
  var alone = Game(stage, saved), raced = Game(stage, saved)
  alone.pump_by_arrows()
  expect alone.app.phase == :judging
  raced.finish(best)
  for keys in ["r", "rg"] {
    var racing = showing(raced.app)
    racing.press(keys)
    expect racing.app.ghost is not none
    racing.pump_by_arrows()
    expect racing.app.lap == alone.app.lap
  }
}
