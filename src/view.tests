// A Session runs the view with no terminal.
import ./app { best_times, waiting_on }
import ./lap { Lap, Move }
import ./plaza { Plaza, Stage }
import ./records { Records }
import ./riders { Rider, by_keys, finishers, good_keys, one_hop, ride, ride_with_path }
import ./speed_trace { gave_most, took_most }
import ./units { centimeter }
import ./wording { kmh, seconds, signed_kmh }

const up = "\x1b[A"
const down = "\x1b[B"
const right = "\x1b[C"
const left = "\x1b[D"

type Game { app: App, session: ui.Session, screen: Text = "" }

// Waits on this stage, with these best times.
fn Game.new(stage: Stage = 1, saved: Records = Records.new(), size: (Int, Int) = (80, 24)) -> Game {
  showing(waiting_on(stage, saved), size)
}

fn showing(take state: App, size: (Int, Int) = (80, 24)) -> Game {
  var game = Game { app: state, session: ui.Session.new(size) }
  game.draw()
  game
}

// Waits on stage 1, where this rider has just set the best time, and so left a ghost.
fn against(rider: Rider) -> Game {
  var game = Game()
  game.finish(rider)
  game.press("r")
  game
}

fn Game.draw(edit self, warning: Str? = none) {
  edit state = @app
  @screen = @session
    .render((edit provider) => with ui.View = edit provider {
      show(edit state)
      if warning is some(message) { warn(message) }
    })
    .text()
}

fn Game.press(edit self, keys: Str) {
  @session.send_keys(keys)
  @draw()
}

fn Game.resize(edit self, columns: Int, rows: Int = 24) {
  @session.resize((columns, rows))
  @draw()
}

fn Game.wait(edit self, time: Duration) {
  for _ in 0..time.ms() / frame_time.ms() {
    @session.advance(frame_time)
    @draw()
  }
}

// This and `finish` do what app.tests says, and draw only the screen that they end on.
fn Game.ride(edit self, rider: Rider, until: Int? = none) {
  app.ride(edit @app, rider, until)
  @draw()
}

fn Game.finish(edit self, rider: Rider, found: Records = Records.new()) {
  app.finish(edit @app, rider, found)
  @draw()
}

fn Game.judge(edit self, found: Records = Records.new()) {
  @app.judge(found)
  @draw()
}

// Unlike `ride`, this goes through the keys and draws every frame, so it's slow. It presses an
// arrow for the good rider at every third frame, until the lap is over.
fn Game.pump_by_arrows(edit self) {
  @press("\r")
  while @app.phase is :riding {
    @press(if Rider.good.moves(@app.lap).has(:stand) { up } else { down })
    @wait(3 * frame_time)
  }
}

test "the clock waits for Enter, keeps real time, and stops for a pause" {
  var game = Game()
  game.wait(1s)
  expect game.screen.contains("0.00 s") and game.screen.contains("No pushing")
  game.press("\r")
  game.wait(1s)
  expect game.screen.contains("1.00 s")
  game.press("p")
  game.wait(1s)
  expect game.screen.contains("1.00 s") and game.screen.contains("Paused")
  game.press("p")
  game.wait(1s)
  expect game.screen.contains("2.00 s")
  game.press("r")
  expect game.screen.contains("0.00 s") and game.app.phase == :ready
}

test "Enter carries on after a pause, as p does" {
  var game = Game()
  for key in ["\r", "p", "\r"] {
    game.press(key)
    game.wait(1s)
  }

  expect game.header_items().last() == "2.00 s" and game.app.phase == :riding
}

test "the arrows or w and s change the stance, and Space jumps" {
  var game = Game()
  game.press("\r" + each(up, "w"))
  expect game.screen.contains("Standing")
  game.press(each(down, "s"))
  expect game.screen.contains("Crouched")
  game.press(" ")
  game.wait(1s)
  expect game.screen.contains("Landed down the slope")
}

// Draws this state on a new screen, and presses one key.
fn pressing(key: Str, state: App) -> Game {
  var game = showing(state)
  game.press(key)
  game
}

test "on every screen, each capital letter does just what its small letter does" {
  var game = against(:good)
  match each(0..7) {
    0 => {}
    1 => game.press("\r")
    2 => game.press("\rw")
    3 => game.press("\rp")
    4 => game.ride(:late)
    5 => game.finish(:late)
    else => game.ride(:still)
  }

  for letter in "abcdefghijklmnopqrstuvwxyz".chars {
    small = pressing("{letter}", game.app)
    capital = pressing("{letter}".upper_ascii(), game.app)
    expect capital.screen == small.screen and capital.app == small.app
    expect capital.session.has_quit() == small.session.has_quit()
  }
}

test "the header shows the rider's speed, and the results show the highest" {
  var game = Game()
  game.finish(:good)
  expect game.screen.lines()[0].contains(" {kmh(game.app.lap.skater.speed())} km/h")
  expect game.screen.contains("at most {kmh(game.app.lap.top_speed)} km/h")
}

test "the results' top speed counts a flight from the ramp, and leaves the gains as they were" {
  var game = Game()
  game.ride(by_keys("120j"), until: 167)
  expect game.header_items().has("18.4 km/h") and game.app.lap.skater.motion is :flying(_)
  game.ride(:still)
  expect game.screen.contains("Stalled") and game.screen.contains("84.79 s")
  expect game.screen.contains("at most 18.4 km/h")
  expect game.screen.lines()[22].words().list() == ["-1.2", "-1.1", "-13.4"]
}

// Rides until the lap is over, and expects the results to give the highest speed that the header
// could have shown, after any key or tick. Returns the lap as it was at that moment. It has to look
// between a move and its tick, which `ride` can't.
fn Game.expect_top_speed(edit self, choose: fn(Lap) -> List<Move>) -> Lap {
  var fastest = copy @app.lap
  @app.go()
  while @app.phase is :riding {
    moves: List<Move> = if @app.lap.ticks < 6000 { choose(@app.lap) } else { [:crouch] }
    for move in moves {
      @app.make_move(move)
      if @app.lap.skater.speed().abs() > fastest.skater.speed().abs() { fastest = @app.lap }
    }

    @app.tick()
    if @app.lap.skater.speed().abs() > fastest.skater.speed().abs() { fastest = @app.lap }
  }

  @draw()
  expect @screen.contains("at most {kmh(fastest.skater.speed())} km/h")
  fastest
}

test "whatever is pressed, the results' top speed is the highest at any moment" (
  stage: Stage,
  steps: List<(Move, u8)>,
) {
  var game = Game(stage, best_times([(stage, 3000)])), rest = steps[..], waited = 0
  _ = game.expect_top_speed(_ => {
    (move, wait) = rest.first() else return [:crouch]
    (rest, waited) = if waited < wait { (rest, waited + 1) } else { (rest[1..], 0) }
    [move]
  })
}

test "the top speed can be at the very moment of a jump" {
  var game = Game()
  fastest = game.expect_top_speed(current => [if current.ticks == 200 { :jump } else { :crouch }])
  expect fastest.ticks == 200 and fastest.skater.motion is :flying(_)
}

test "the top speed can be on the way back, over ground that was ridden before" {
  var game = Game(plaza.last_stage, best_times([(plaza.last_stage, 3000)]))
  fastest = game.expect_top_speed(current => {
    if current.skater.speed() < 0 { Rider.good.moves(current) } else { [:stand] }
  })

  expect fastest.skater.speed() < 0
}

// The items are at least two spaces apart.
fn Game.header_items(self) -> List<Text> {
  @screen.lines()[0]
    .split_text("  ")
    .map(item => "{item.trim()}")
    .filter(item => not item.is_empty())
}

test "a narrow header leaves out the title, then the best time, then the stage" {
  (columns, items) = each(
    (80, "Buckled Plaza, Stage 12 of 12, No time yet, 15.8 km/h, 1.18 s"),
    (60, "Stage 12 of 12, No time yet, 15.8 km/h, 1.18 s"),
    (50, "Stage 12 of 12, No time yet, 15.8 km/h, 1.18 s"),
    (40, "Stage 12 of 12, 15.8 km/h, 1.18 s"),
    (24, "15.8 km/h, 1.18 s"),
  )
  var game = Game(12, best_times([(11, 3000)]), (columns, 24))
  game.press("\r")
  game.wait(1180ms)
  expect game.header_items().join(", ") == items
}

// The longest time that the file can hold.
const slowest = 1 << 56

test "at any width from 24 up, the header has as many whole items as fit" {
  (stage, best) = each((1, 999), (12, 12_345), (plaza.last_stage, slowest))
  var game = Game(stage, best_times([(stage, best)]))
  game.ride(:dawdling, until: each(0, 118, 1000, 100_000))
  expect game.app.phase == :riding
  title = "Buckled Plaza"
  stages = "Stage {stage} of {game.app.records.newest_stage()}"
  record = "Best {seconds(best)}"
  gauges: List<Text> = ["{kmh(game.app.lap.skater.speed())} km/h", seconds(game.app.lap.ticks)]
  choices: List<List<Text>> = [[title, stages, record], [stages, record], [stages], []]

  // Items are three columns apart, and the gauges have room for "10.0 km/h" and "10.00 s".
  gauges_width = max(gauges[0].size, 9) + 3 + max(gauges[1].size, 7)
  for columns in 24..=100 {
    game.resize(columns, 10)
    shown = choices.first_where(items => items.sum(item => item.size + 3) + gauges_width <= columns)
      else panic("the gauges don't fit")
    expect game.header_items() == shown + gauges
  }
}

fn Game.expect_whole_lines(self) {
  expect @screen.lines().filter(line => line.contains("…")).is_empty()
}

test "at 80 columns, nothing that's said before, during or after a lap is cut short" {
  stage = each(1, 2, plaza.last_stage)
  var game = Game(stage, best_times([(stage, each(1, slowest))]))
  for key in ["\r", "p", "r", "\r", " "] {
    game.press(key)
    game.expect_whole_lines()
  }

  // A slow lap meets each piece of advice, and ends in the longest verdict.
  for ticks in 0..4000 by 50 {
    game.ride(:dawdling, until: ticks)
    game.expect_whole_lines()
  }

  // On the last stage this rider is too slow to pump out of the first hollow, so it begins again.
  if stage == plaza.last_stage { game.press("r\r") } else { game.ride(:dawdling, until: 100_000) }
  is_stalling = each(false, true)
  if is_stalling {
    game.press("s")
    game.ride(:still)
  } else {
    game.finish(:good)
  }

  game.expect_whole_lines()
  expect game.screen.contains(if is_stalling { "Stalled" } else { "That's" })
}

test "the advice for rolling back fits in 80 columns" {
  var game = Game()
  (_, path) = ride_with_path(Plaza(1), current => Rider.still.moves(current))
  game.ride(:still, until: path.find_where(each => each.speed() < 0))
  expect game.screen.contains("Rolling back!") and game.screen.contains("or restart (r).")
}

test "a rider who's put back after a hop is told why" {
  var game = Game(2, best_times([(1, 3000)]))
  hop = ride(Plaza(2), :hopping).moves[0]
  game.ride(:still, until: hop.tick)
  game.press(" ")
  game.wait(1s)
  expect game.screen.contains("You're back where you jumped")
}

test "a hop further up a climb lands uphill, even if the board would bounce back down" {
  var game = Game(10, best_times([(9, 3000)]))
  game.ride(:still, until: 1304)
  game.press(" ")
  game.wait(580ms)
  expect game.screen.contains("13.62 s")
  expect game.screen.contains("Too slow to land there! You're back where you jumped.")
  rider = game.app.lap.skater
  expect rider.motion is :rolling(_) and rider.speed() == 0
  expect (rider.x() - 2942 * centimeter).abs() <= centimeter / 2
}

test "a landing is reported for 1.5 s" {
  var game = Game()
  game.ride(by_keys(one_hop), until: 1153)
  expect game.app.lap.last_landing is some((_, 1004))
  expect game.screen.lines().has("Landed uphill, and kept 14.4 of 15.0 km/h.")
  game.ride(:still, until: 1154)
  expect game.screen.lines().has("Standing. Crouch over the next crest.")
  expect not game.screen.contains("Landed")
}

test "a hop back down a climb lands down the slope" {
  var game = Game(10, best_times([(9, 3000)]))
  game.ride(:still, until: 1324)
  game.press(" ")
  game.wait(1s)
  expect game.screen.contains("Landed down the slope, and kept 4.1 of 10.2 km/h.")
}

test "a lap gets no verdict until it's judged, and then the stages that were found can be chosen" {
  var game = Game()
  game.pump_by_arrows()
  game.press("\rr")
  expect game.screen.contains("Across in 2") and not game.screen.contains("That")
  game.judge(best_times([(5, 2100)]))
  game.press("r" + right.repeat(4))
  expect game.screen.contains("Stage 5 of 6   Best 21.00 s")
  game.press(right + right)
  expect game.screen.contains("Stage 6 of 6   No time yet")
}

test "after a finish, Enter lets the roots grow, and r keeps them as they were" {
  var game = Game()
  game.finish(:good)
  game.press("r")
  expect game.app.lap == Lap(Plaza(1))
  game.finish(:good)
  game.press("\r")
  expect game.screen.contains("Stage 2")
    and game.screen.contains("Hump 12 has risen most, by 121 mm")
}

test "a hump's rise is given in millimeters, until it's under one" {
  (stage, rise) = each((66, "1 mm"), (67, "under 1 mm"))
  game = Game(stage, best_times([(67, 3000)]))
  expect game.screen.lines().has("The roots have grown. Hump 12 has risen most, by {rise}.")
}

test "a lap is compared with the best on its own stage" {
  var game = Game()
  game.finish(:late)
  expect game.screen.contains("the time to beat")
  game.press("r")
  game.finish(:good)
  best = "Best {seconds(game.app.lap.ticks)}"
  expect game.screen.contains("a new best") and game.screen.contains(best)

  // The second stage happens to be faster, which says nothing about the first.
  game.press("\r")
  expect game.screen.contains("Stage 2 of 2") and game.screen.contains("No time yet")
  game.finish(:good)
  expect game.screen.contains("the time to beat") and not game.screen.contains(best)
  game.press("r" + left)
  expect game.screen.contains("Stage 1 of 3") and game.screen.contains(best)
  game.finish(:good)
  expect game.screen.contains("That ties")
  game.press("r")
  game.finish(:late)
  expect game.screen.contains("behind this stage's best") and game.screen.contains(best)
}

test "the verdict on the screen has this lap's time, and its margin from the best before it" {
  var game = Game()
  game.finish(:late)
  slow = game.app.lap.ticks
  expect game.screen.contains("Across in {seconds(slow)}. That's the time to beat on this stage.")
  game.press("r")
  game.finish(:good)
  fast = game.app.lap.ticks
  margin = seconds(slow - fast)
  expect game.screen.contains(
    "Across in {seconds(fast)}. That's a new best for this stage, by {margin}!"
  )

  game.press("r")
  game.finish(:late)
  game.wait(1s)
  expect game.screen.contains(
    "Across in {seconds(slow)}. That's {margin} behind this stage's best."
  )
}

test "r begins the same stage afresh from a ride, a pause or a stall, and keeps the best times" {
  var game = Game()
  game.finish(:good)
  game.press("\r")
  times = copy game.app.records
  game.press("\r")
  game.press(" ")
  game.wait(1s)
  match each(0..3) {
    0 => {}
    1 => game.press("p")
    else => game.ride(:still)
  }

  game.press("r")
  expect game.app.phase == :ready and game.app.lap == Lap(Plaza(2))
  expect game.app.records == times
}

test "finishing an earlier stage leads to the one after it, and the last stage leads to itself" {
  (stage, next) = each((1, 2), (plaza.last_stage, plaza.last_stage))
  var game = Game(stage, best_times([(plaza.last_stage, 3000)]))
  game.finish(:good)
  expect game.app.phase is :finished(_)
  game.press("\r")
  expect game.app.phase == :ready and game.app.lap == Lap(Plaza(next))
}

test "only stages that have been reached can be chosen, and not during a lap" {
  var game = Game()
  game.finish(:good)
  game.press("r" + right + right + right)
  expect game.app.lap.plaza.stage == 2
  game.press(left + left + left)
  expect game.app.lap.plaza.stage == 1
  game.press("\r" + right)
  expect game.app.lap.plaza.stage == 1 and game.app.phase == :riding
}

test "the roots don't grow after a stall" {
  var game = Game()
  game.ride(:still)
  expect game.screen.contains("Stalled") and game.screen.contains("No hump gave")
  game.press("\r")
  expect game.screen.contains("Stage 1") and game.app.phase == :ready
}

test "the results name the humps that gave and took the most, and mark them on the trace" {
  var game = Game()
  game.finish(:good)
  gains = game.app.lap.speed_trace.gains()
  best = gave_most(gains) else panic("no hump gave")
  worst = took_most(gains) else panic("no hump took")
  expect game.screen.contains("Hump {best + 1} gave the most: +{kmh(gains[best])} km/h")
  expect game.screen.contains("Hump {worst + 1} took the most: -{kmh(gains[worst])} km/h")
  expect game.screen.contains("│{best + 1}▲") and game.screen.contains("│{worst + 1}▼")
  expect game.screen.contains("│14")
  expect game.screen.lines()[22].words().map(word => "{word}")
    == gains.map(gain => "{signed_kmh(gain).trim()}")
}

test "a screen of any size can be drawn" (columns: u8, rows: u8) {
  var game = Game(size: (Int(columns), Int(rows)))
  game.press("\r ")
  game.ride(:still, until: 500)
}

test "any keys can be pressed on any screen, and the best times are kept" (
  size: (u8, u8),
  steps: List<(u8, u8)>,
) {
  keys = ["\r", up, down, left, right, " ", "p", "r", "g"]
  var game = Game(3, best_times([(2, 1)]), (Int(size.0) % 100, Int(size.1) % 30))
  for (key, wait) in steps.first_items(30) {
    game.press(keys[key % keys.size])
    for _ in 0..wait { game.app.tick() }
    game.app.judge(Records.new())
  }

  expect game.app.records.best_ticks.get(2) == 1
}

fn Game.ghost_figure(self) -> skater.Skater {
  @app.ghost?.skater_at(@app.lap.ticks) else panic("there's no ghost")
}

fn Game.draws_figure(self) -> Bool { @screen.contains("▒") }

fn Game.draws_mark(self) -> Bool { @screen.contains("← ghost") or @screen.contains("ghost →") }

fn centimeters(rider: skater.Skater) -> Int { (rider.x() + centimeter / 2) / centimeter }

test "the ghost rides on my clock, and pauses and restarts with me" {
  var game = against(:good)
  game.ride(:late, until: 1000)
  expect (centimeters(game.app.lap.skater), centimeters(game.ghost_figure())) == (3963, 4012)
  expect game.draws_figure() and not game.draws_mark()
  game.press("p")
  paused = copy game.screen
  game.wait(1s)
  expect game.screen == paused and game.draws_figure()
  game.press("r")
  expect game.ghost_figure() == skater.Skater.new()
}

test "a ghost of the very lap that I ride is hidden exactly behind me" {
  var game = against(by_keys(good_keys))
  game.ride(by_keys(good_keys), until: each(500, 1000, 1500, 2000))
  shown = copy game.screen
  game.press("g")
  expect game.app.ghost is not none and shown.contains("g hide ghost")
  expect game.screen == shown.replace("g hide ghost", "g show ghost")
}

test "a ghost that's out of view has a mark at that side" {
  var ahead = against(:late), behind = against(:good)
  ahead.ride(:good, until: 2000)
  expect (centimeters(ahead.app.lap.skater), centimeters(ahead.ghost_figure())) == (11153, 10530)
  expect ahead.screen.lines()[1].starts_with("← ghost") and not ahead.draws_figure()
  behind.ride(:recovering, until: 2000)
  expect centimeters(behind.app.lap.skater) == 1631
  expect behind.screen.lines()[1].ends_with("ghost →") and not behind.draws_figure()
}

test "g hides or shows the figure and its mark, and that lasts" {
  var game = against(:good)
  match each(0..3) {
    0 => {}
    1 => game.press("\r")
    else => game.press("\rp")
  }

  expect game.screen.lines()[23].contains("g hide ghost")
  game.press("g")
  expect game.screen.lines()[23].contains("g show ghost")
  game.finish(:late)
  game.press("g\r" + left)
  game.ride(:recovering, until: each(1000, 2000))
  expect not game.draws_figure() and not game.draws_mark()
  game.press("g")
  expect game.draws_figure() or game.draws_mark()
}

test "only a new best replaces the ghost, and only on its own stage" {
  var game = Game()
  expect game.app.ghost is none
  game.finish(:late)
  late = copy game.app.lap
  game.press("r")
  game.finish(:jumping)
  game.press("r")
  game.ride(:good, until: 2200)
  game.press("r")
  game.ride(:still)
  game.press("r")
  expect game.app.ghost?.lap == late

  game.finish(:good)
  best = copy game.app.lap
  game.press("r")

  // This lap ties, by other moves.
  game.press("\rws")
  game.finish(:good)
  expect game.screen.contains("That ties") and game.app.lap != best
  game.press("\r")
  expect game.app.lap.plaza.stage == 2 and game.app.ghost is none
  game.press(left)
  expect game.app.ghost?.lap == best
}

test "a ghost, shown or hidden, never changes how my lap rides" {
  (stage, best) = each((1, Rider.jumping), (2, :late), (plaza.last_stage, :good))
  saved = best_times([(plaza.last_stage, slowest)])
  var alone = Game(stage, saved), raced = Game(stage, saved)
  alone.pump_by_arrows()
  expect alone.app.phase == :judging
  raced.finish(best)
  for keys in ["r", "rg"] {
    var racing = showing(raced.app)
    racing.press(keys)
    expect racing.app.ghost is not none
    racing.pump_by_arrows()
    expect racing.app.lap == alone.app.lap
  }
}

// Returns the line that gives the gap.
fn Game.gap(self) -> Text? {
  line = try @screen.lines().first_where(each => each.starts_with("Hump "))
  "{line.trim_end()}"
}

test "the gap is shown from each crossing until the next, with or without the figure" {
  (rider, best, from, words) = each(
    (Rider.late, Rider.good, 373, "Hump 1: level"),
    (:late, :good, 1122, "Hump 5: 0.14 s behind"),
    (:jumping, :good, 1064, "Hump 5: 0.44 s ahead"),
    (:jumping, :good, 1664, "Hump 9: 0.10 s behind"),
    (:late, :jumping, 1122, "Hump 5: 0.58 s behind"),
  )
  var game = against(best)
  game.press(each("", "g"))
  game.ride(rider, until: from - 1)
  expect if from == 373 { game.gap() is none } else { game.gap() is some(gap) and gap != words }
  for ticks in [from, from + 100] {
    game.ride(rider, until: ticks)
    expect game.gap() == words
  }

  game.press("p")
  expect game.gap() == words and game.screen.contains("Paused.")
  game.press("r")
  expect game.gap() is none
}

test "rolling back doesn't rewrite the gap, and advice and landing reports stay in view" {
  var game = against(:good)
  game.ride(:recovering, until: 2000)
  expect game.gap() == "Hump 3: 2.35 s behind"
  var said = Set<Text>()
  for ticks in 2000..4000 by 20 {
    game.ride(:recovering, until: ticks)
    expect game.gap() == "Hump 3: 2.35 s behind"
    for words in ["Rolling back!", "Crouched.", "Standing."] {
      if game.screen.contains(words) { said.add(words) }
    }
  }

  expect said.size == 3
  game.press("r")
  game.ride(:jumping, until: 1064)
  expect game.gap() is not none and game.screen.contains("Landed ")
}

const no_ghost = "This best time has no ghost. Beat it to leave one."

test "with no time there's no gap, and a time without a ghost says so before the lap" {
  has_time = each(false, true)
  var game = Game(saved: best_times(if has_time { [(1, 2336)] } else { [] }))
  expect game.screen.contains(no_ghost) == has_time and game.screen.contains("No pushing!")
  game.ride(:good, until: 1000)
  expect not game.screen.contains(no_ghost) and game.gap() is none
  expect not game.draws_figure() and not game.draws_mark()
  game.finish(:good)
  game.press("r")
  expect not game.screen.contains(no_ghost)
}

// Returns each hump's number and difference, as in "4: +32.29 s".
fn Game.differences(self) -> List<Text> {
  @screen.lines()
    .filter(line => line.trim().get(0) is some(first) and first.is_digit() and line.contains(":"))
    .flat_map(line => line.words().list().chunks(3).map(cell => cell.join(" ")))
}

fn numbered(amounts: Str) -> List<Text> {
  words = amounts.words().list()
  List.filled_by(words.size, i => "{i + 1}: {words[i]} s")
}

fn Game.expect_results_of_late_against_good(self) {
  expect @screen.contains("That's 1.00 s behind this stage's best.")
  expect @differences() == numbered(
    "0.00 +0.02 +0.03 +0.04 +0.05 +0.06 +0.08 +0.07 +0.09 +0.12 +0.11 +0.10 +0.11 +0.12"
  )
  expect @screen.contains("Won time on no hump.")
  expect @screen.contains("Lost most time on hump 10: 0.12 s.")
}

fn Game.has_time_results(self) -> Bool {
  ["Won ", "Lost ", "ghost"].any(words => @screen.contains(words)) or not @differences().is_empty()
}

test "the results give each hump's time minus the ghost's" {
  var game = against(:good)
  game.finish(:late)
  game.expect_results_of_late_against_good()
}

test "the results name the humps that won and lost the most time, with or without the figure" {
  (rider, best, verdict, won, lost) = each(
    (
      Rider.jumping,
      Rider.good,
      "2.23 s behind",
      "most time on hump 2: 0.12 s",
      "most time on hump 14: 0.55 s",
    ),
    (
      :good,
      :late,
      "a new best for this stage, by 1.00 s!",
      "most time on hump 10: 0.12 s",
      "time on no hump",
    ),
    (:good, :good, "That ties", "time on no hump", "time on no hump"),
  )
  var game = against(best)
  game.press(each("", "g"))
  game.finish(rider)
  for words in [verdict, "Won {won}.", "Lost {lost}."] { expect game.screen.contains(words) }
}

test "at 80 by 24, the differences add up to the margin, beside all the other results" {
  ((rider, ticks), (best, best_ticks)) = (each(finishers), each(finishers))
  var game = against(best), alone = Game()
  game.finish(rider)
  alone.finish(rider)
  cells = game.differences()
  expect cells.size == 14
  expect cells.sum(cell => cell.words().get(1)?.replace(".", "").to_int() else panic("{cell}"))
    == ticks - best_ticks
  if rider is :recovering and best is :good {
    expect cells[3] == "4: +32.29 s" and cells[5] == "6: +29.58 s"
  }

  // These rows have the humps that gave and took, the top speed, the humps' gains and the keys.
  game.expect_whole_lines()
  for row in [3, 4, 6, 21, 22, 23] { expect game.screen.lines().has(alone.screen.lines()[row]) }
}

test "a faster lap that another copy saved takes the place of the ghost that I raced" {
  var game = against(:jumping)
  other = against(:good)
  game.finish(:late, other.app.records)
  game.expect_results_of_late_against_good()
  game.press("r")
  expect game.app.ghost == other.app.ghost
}

test "there are no time results for a first time, a stall or a best time without a ghost" {
  var game = Game()
  game.finish(:late)
  expect not game.has_time_results()
  game.press("r")
  game.ride(:still)
  expect game.screen.contains("Stalled") and not game.has_time_results()

  // Nor are there any until the file has been read, which may hold a time with no ghost.
  game.press("r")
  game.ride(:good)
  expect game.app.phase == :judging and not game.has_time_results()
  game.judge(best_times([(1, 2300)]))
  expect game.screen.contains("by 0.64 s!") and not game.has_time_results()
}

// The rows below the header that have words, which leaves out the strip and the trace.
fn Game.sentences(self) -> Text {
  @screen.lines()[1..]
    .filter(line => not line.contains("│"))
    .filter(line => line.contains(":") or line.bytes.any(byte => byte.is_letter()))
    .join("\n")
}

test "a smaller screen leaves numbers out whole, and keeps the keys in view" {
  var game = against(:good)
  if each(true, false) { game.finish(:recovering) } else { game.ride(:recovering, until: 6000) }
  (numbers, differences) = (Set.of(numbers_in(game.sentences())), game.differences())
  for rows in [3, 7, 8, 12, 14, 16, 24] {
    for columns in 1..80 {
      game.resize(columns, rows)
      expect numbers_in(game.sentences()).all(number => numbers.has(number))
      expect differences.strip_prefix(game.differences()) is not none
      if columns >= 24 and rows >= 12 { expect game.screen.contains("quit") }
    }
  }
}

test "a narrow trace leaves out a hump's number if it doesn't fit, and keeps it if its mark doesn't" {
  var game = Game()
  game.finish(:good)
  (columns, row) = each(
    (40, "│1│2 │3 │4│5 │6▲│7 │8 │9│10 │11│12│ │14▼"),
    (30, "│1│2│3│4│5│6│7│8│9│10│ │ │ │14"),
    (25, "││2│3││5│6│7││9│ │ │ │ │"),
  )
  game.resize(columns)
  expect game.screen.lines().first_where(line => line.contains("│"))?.trim_end() == row
}

test "a narrow screen leaves out the hump that has risen most, and a landing's speed, whole" {
  var grown = Game(), landed = Game()
  grown.finish(:good)
  grown.press("\r")
  grown.resize(29)
  expect grown.screen.lines().has("The roots have grown. Hump …")
  landed.ride(by_keys(one_hop), until: 1020)
  wide = copy landed.screen
  report =
    wide.lines().first_where(line => line.starts_with("Landed uphill")) else panic("it didn't land")
  expect report.ends_with(" of 15.0 km/h.")
  landed.resize(34)
  expect landed.screen.lines().has("{report.trim_suffix("15.0 km/h.")}…")
}

// Each number keeps its sign.
fn numbers_in(text: Str) -> List<Text> {
  var spaced = ""
  for char in text.chars {
    if char is not '0'..='9' | '.' { spaced.push(' ') }
    if char is '0'..='9' | '.' | '+' | '-' { spaced.push_char(char) }
  }

  spaced.words()
    .filter(word => word.bytes.any(byte => byte.is_digit()))
    .map(word => "{word.trim_chars(".")}")
}

// The numbers of the trace's humps and of the strip's crests go by their places, so chart.tests and
// scene.tests check those.
fn Game.expect_whole_numbers(edit self) {
  @resize(200)
  wide = @screen.lines().map(line => "{line}")
  known = Set.of(wide.flat_map(line => numbers_in(line)))
  for rows in [1, 2, 3, 4, 5, 6, 8, 12, 24] {
    for columns in 24..80 {
      @resize(columns, rows)
      for row, line in @screen.lines() {
        numbers = numbers_in(line)
        expect numbers.all(number => known.has(number))
        (start, some(_)) = line.cut_text("…") else continue

        // The header's items move with the width, and it ends with the clock.
        if row == 0 {
          expect numbers.last() == numbers_in(wide[0]).last()
          continue
        }

        expect numbers.is_empty() or wide.any(whole => {
          whole.starts_with(start.trim_end())
            and numbers_in(whole).strip_prefix(numbers) is not none
        })
      }
    }
  }
}

test "from 24 columns up, every number is whole or left out, before, during and after a lap" {
  set_time_limit(120s)
  var game = against(:good)
  match each(0..8) {
    0 => game.press(right)
    1 => game.ride(by_keys(one_hop), until: 1020)
    2 => game.ride(:jumping, until: 2000)
    3 => {
      game.ride(:late, until: 2000)
      game.press("p")
    }
    4 => game.ride(:recovering)
    5 => game.finish(:recovering)
    6 => game.ride(by_keys("120j"))
    else => game = Game(plaza.last_stage, best_times([(plaza.last_stage, slowest)]))
  }

  game.expect_whole_numbers()
}

test "all fourteen differences fit beside a warning, even after a lap of over 1,000 s" {
  var game = against(:good)
  game.ride(:dawdling, until: 100_000)
  game.finish(:good)
  game.draw(warning: "Your times aren't saved. ".repeat(6))
  game.expect_whole_lines()
  expect game.differences().size == 14 and game.screen.contains("│14")
  expect game.last_lap_line() is not none
}

// Returns the line about the last lap, which has to be just under the verdict.
fn Game.last_lap_line(self) -> Text? {
  lines = @screen.lines()
  row = try lines.find_where(line => line.contains("last lap"))
  expect lines[row - 1].starts_with("Across in")
  "{lines[row].trim_end()}"
}

test "the results say how I did against my last lap, and the differences stay against the best" {
  var game = Game()
  game.finish(:good)
  expect game.last_lap_line() is none
  game.press("r")
  game.finish(:jumping)
  expect game.screen.contains("That's 2.23 s behind this stage's best.")
  expect game.last_lap_line() == "2.23 s slower than your last lap (22.36 s)."
  game.press("r")
  game.finish(:late)
  expect game.last_lap_line() == "1.23 s faster than your last lap (24.59 s)."
  game.expect_results_of_late_against_good()
}

test "the last lap's line is shown even when it has the verdict's margin" {
  var game = against(:late)
  game.finish(:late)
  expect game.screen.contains("That ties this stage's best.")
  expect game.last_lap_line() == "The same time as your last lap."
  game.press("r")
  game.finish(:good)
  expect game.screen.contains("That's a new best for this stage, by 1.00 s!")
  expect game.last_lap_line() == "1.00 s faster than your last lap (23.36 s)."
}

test "a hundredth of a second is slower or faster than my last lap" {
  var game = against(by_keys(good_keys))
  game.finish(by_keys(good_keys.replace("2166s", "2170s")))
  expect game.screen.contains("Across in 22.37 s.")
  expect game.last_lap_line() == "0.01 s slower than your last lap (22.36 s)."
  game.press("r")
  game.finish(by_keys(good_keys))
  expect game.last_lap_line() == "0.01 s faster than your last lap (22.37 s)."
}

test "a stall or an abandoned lap gets no line, and doesn't make the game forget my last lap" {
  var game = against(:jumping)
  game.ride(:still)
  expect game.screen.contains("Stalled") and game.last_lap_line() is none
  game.press("r")
  game.ride(:good, until: 500)
  game.press("r")
  expect game.last_lap_line() is none
  game.finish(:late)
  expect game.last_lap_line() == "1.23 s faster than your last lap (24.59 s)."
}

test "my last lap outlasts a look at another stage, and another copy's lap doesn't replace it" {
  var game = Game()
  game.finish(:jumping)
  game.press("\r" + left)
  game.finish(:late, against(:good).app.records)
  expect game.screen.contains("That's 1.00 s behind this stage's best.")
  expect game.last_lap_line() == "1.23 s faster than your last lap (24.59 s)."
}

test "there's no line if my last lap was on another stage" {
  var game = Game()
  game.finish(:good)
  game.press("\r")
  game.finish(:good)
  expect game.screen.contains("the time to beat") and game.last_lap_line() is none
}

// Returns the rows that have words or numbers, which leaves out the trace's bars.
fn Game.written_lines(self) -> List<Text> {
  @screen.lines()
    .filter(line => line.bytes.any(byte => byte.is_letter() or byte.is_digit()))
    .map(line => "{line}")
}

test "the last lap's line is the first to go on a low screen, and changes no other result" {
  has_ghost = each(true, false)
  var game = Game(saved: best_times(if has_ghost { [] } else { [(1, 2000)] }))
  game.finish(:good)

  // This one has the same best time and ghost, but no last lap.
  var restarted = Game(saved: game.app.records)
  restarted.finish(:recovering)
  game.press("r")
  game.finish(:recovering)

  // At 40 columns the keys take two rows, and the differences seven.
  (columns, line, rows_with_ghost, rows_without) = each(
    (80, "67.35 s slower than your last lap (22.36 s).", 18, 12),
    (40, "67.35 s slower than your last lap (…", 23, 13),
  )

  // The screen shrinks to nothing, and grows again.
  for step in -24..=24 {
    rows = step.abs()
    game.resize(columns, rows)
    restarted.resize(columns, rows)
    if rows < if has_ghost { rows_with_ghost } else { rows_without } {
      expect game.screen == restarted.screen
    } else {
      var expected = restarted.written_lines()
      expected.insert(2, line)
      expect game.written_lines() == expected and game.screen.contains("▃")
      expect game.differences().size == if has_ghost { 14 } else { 0 }
    }
  }
}

test "a very low screen shows the verdict before the keys" {
  var game = against(:good)
  game.finish(:late)
  game.resize(80, 4)
  expect game.screen.contains("That's 1.00 s behind this stage's best.")
}

test "a narrow screen leaves the last lap's numbers out whole" {
  var game = against(:good)
  game.finish(:recovering)
  for columns in 1..=44 {
    game.resize(columns, 80)
    whole: List<Text> = ["67.35", "22.36"]
    shown = if columns < 6 { 0 } else if columns < 41 { 1 } else { 2 }
    expect numbers_in(game.screen.lines()[3]) == whole.first_items(shown)
  }
}
