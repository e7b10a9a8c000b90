import ./app { best_times }
import ./lap { Move }
import ./plaza { Stage }
import ./riders { Rider, by_keys, finishers, good_keys }
import ./view { Game, against, left }

// The verdict

test "the verdict on the screen has this lap's time, and its margin from the best before it" {
  var game = Game()
  game.finish(:late)
  slow = game.app.lap.ticks
  expect game.screen.contains("Across in {seconds(slow)}. That's the time to beat on this stage.")
  game.press("r")
  game.finish(:good)
  fast = game.app.lap.ticks
  margin = seconds(slow - fast)
  expect game.screen.contains(
    "Across in {seconds(fast)}. That's a new best for this stage, by {margin}!"
  )

  game.press("r")
  game.finish(:late)
  game.wait(1s)
  expect game.screen.contains(
    "Across in {seconds(slow)}. That's {margin} behind this stage's best."
  )
}

test "a lap is compared with the best on its own stage" {
  var game = Game()
  game.finish(:late)
  expect game.screen.contains("the time to beat")
  game.press("r")
  game.finish(:good)
  best = "Best {seconds(game.app.lap.ticks)}"
  expect game.screen.contains("a new best") and game.screen.contains(best)

  // The second stage happens to be faster, which says nothing about the first.
  game.press("\r")
  expect game.screen.contains("Stage 2 of 2") and game.screen.contains("No time yet")
  game.finish(:good)
  expect game.screen.contains("the time to beat") and not game.screen.contains(best)
  game.press("r" + left)
  expect game.screen.contains("Stage 1 of 3") and game.screen.contains(best)
  game.finish(:good)
  expect game.screen.contains("That ties")
  game.press("r")
  game.finish(:late)
  expect game.screen.contains("behind this stage's best") and game.screen.contains(best)
}

// Speed

test "the results name the humps that gave and took the most, and mark them on the trace" {
  var game = Game()
  game.finish(:good)
  gains = game.app.lap.speed_trace.gains()
  best = gave_most(gains) else panic("no hump gave")
  worst = took_most(gains) else panic("no hump took")
  expect game.screen.contains("Hump {best + 1} gave the most: +{kmh(gains[best])} km/h")
  expect game.screen.contains("Hump {worst + 1} took the most: -{kmh(gains[worst])} km/h")
  expect game.screen.contains("│{best + 1}▲") and game.screen.contains("│{worst + 1}▼")
  expect game.screen.contains("│14")
  expect game.screen.lines()[22].words().map(word => "{word}")
    == gains.map(gain => "{signed_kmh(gain).trim()}")
}

test "the header shows the rider's speed, and the results show the highest" {
  var game = Game()
  game.finish(:good)
  expect game.screen.lines()[0].contains(" {kmh(game.app.lap.skater.speed())} km/h")
  expect game.screen.contains("at most {kmh(game.app.lap.top_speed)} km/h")
}

test "a jump on the ramp counts for the results' top speed, and the gains begin at its foot" {
  var game = Game()
  game.ride(by_keys("120j"), until: 167)
  expect game.header_items().has("18.4 km/h") and game.app.lap.skater.motion is :flying(_)
  game.ride(:still)
  expect game.screen.contains("Stalled") and game.screen.contains("84.79 s")
  expect game.screen.contains("at most 18.4 km/h")
  expect game.screen.lines()[22].words().list() == ["-1.2", "-1.1", "-13.4"]
}

// Rides until the lap is over, and expects the results to give the highest speed that the header
// could have shown, after any key or tick. Returns the lap as it was at that moment. It has to look
// between a move and its tick, which `ride` can't.
fn Game.expect_top_speed(edit self, choose: fn(Lap) -> List<Move>) -> Lap {
  var fastest = copy @app.lap
  @app.go()
  while @app.phase is :riding {
    moves: List<Move> = if @app.lap.ticks < 6000 { choose(@app.lap) } else { [:crouch] }
    for move in moves {
      @app.make_move(move)
      if @app.lap.skater.speed().abs() > fastest.skater.speed().abs() { fastest = @app.lap }
    }

    @app.tick()
    if @app.lap.skater.speed().abs() > fastest.skater.speed().abs() { fastest = @app.lap }
  }

  @draw()
  expect @screen.contains("at most {kmh(fastest.skater.speed())} km/h")
  fastest
}

test "whatever is pressed, the results' top speed is the highest at any moment" (
  stage: Stage,
  steps: List<(Move, u8)>,
) {
  var game = Game(stage, best_times([(stage, 3000)])), rest = steps[..], waited = 0
  _ = game.expect_top_speed(_ => {
    (move, wait) = rest.first() else return [:crouch]
    (rest, waited) = if waited < wait { (rest, waited + 1) } else { (rest[1..], 0) }
    [move]
  })
}

test "the top speed can be at the very moment of a jump" {
  var game = Game()
  fastest = game.expect_top_speed(current => [if current.ticks == 200 { :jump } else { :crouch }])
  expect fastest.ticks == 200 and fastest.skater.motion is :flying(_)
}

test "the top speed can be on the way back, over ground that was ridden before" {
  var game = Game(plaza.last_stage, best_times([(plaza.last_stage, 3000)]))
  fastest = game.expect_top_speed(current => {
    if current.skater.speed() < 0 { Rider.good.moves(current) } else { [:stand] }
  })

  expect fastest.skater.speed() < 0
}

// Each hump's time

fn numbered(amounts: Str) -> List<Text> {
  words = amounts.words().list()
  List.filled_by(words.size, i => "{i + 1}: {words[i]} s")
}

fn Game.expect_results_of_late_against_good(self) {
  expect @screen.contains("That's 1.00 s behind this stage's best.")
  expect @differences() == numbered(
    "0.00 +0.02 +0.03 +0.04 +0.05 +0.06 +0.08 +0.07 +0.09 +0.12 +0.11 +0.10 +0.11 +0.12"
  )
  expect @screen.contains("Won time on no hump.")
  expect @screen.contains("Lost most time on hump 10: 0.12 s.")
}

fn Game.has_time_results(self) -> Bool {
  ["Won ", "Lost ", "ghost"].any(words => @screen.contains(words)) or not @differences().is_empty()
}

test "the results give each hump's time minus the ghost's" {
  var game = against(:good)
  game.finish(:late)
  game.expect_results_of_late_against_good()
}

test "the results name the humps that won and lost the most time, with or without the figure" {
  (rider, best, verdict, won, lost) = each(
    (
      Rider.jumping,
      Rider.good,
      "2.23 s behind",
      "most time on hump 2: 0.12 s",
      "most time on hump 14: 0.55 s",
    ),
    (
      :good,
      :late,
      "a new best for this stage, by 1.00 s!",
      "most time on hump 10: 0.12 s",
      "time on no hump",
    ),
    (:good, :good, "That ties", "time on no hump", "time on no hump"),
  )
  var game = against(best)
  game.press(each("", "g"))
  game.finish(rider)
  for words in [verdict, "Won {won}.", "Lost {lost}."] { expect game.screen.contains(words) }
}

test "at 80 by 24, the differences add up to the margin, beside all the other results" {
  ((rider, ticks), (best, best_ticks)) = (each(finishers), each(finishers))
  var game = against(best), alone = Game()
  game.finish(rider)
  alone.finish(rider)
  cells = game.differences()
  expect cells.size == 14
  expect cells.sum(cell => cell.words().get(1)?.replace(".", "").to_int() else panic("{cell}"))
    == ticks - best_ticks
  if rider is :recovering and best is :good {
    expect cells[3] == "4: +32.29 s" and cells[5] == "6: +29.58 s"
  }

  // These rows have the humps that gave and took, the top speed, the humps' gains and the keys.
  game.expect_whole_lines()
  for row in [3, 4, 6, 21, 22, 23] { expect game.screen.lines().has(alone.screen.lines()[row]) }
}

test "a faster lap that another copy saved takes the place of the ghost that I raced" {
  var game = against(:jumping)
  other = against(:good)
  game.finish(:late, other.app.records)
  game.expect_results_of_late_against_good()
  game.press("r")
  expect game.app.ghost == other.app.ghost
}

test "there are no time results for a first time, a stall or a best time without a ghost" {
  var game = Game()
  game.finish(:late)
  expect not game.has_time_results()
  game.press("r")
  game.ride(:still)
  expect game.screen.contains("Stalled") and not game.has_time_results()

  // Nor are there any until the file has been read, which may hold a time with no ghost.
  game.press("r")
  game.ride(:good)
  expect game.app.phase == :judging and not game.has_time_results()
  game.judge(best_times([(1, 2300)]))
  expect game.screen.contains("by 0.64 s!") and not game.has_time_results()
}

// The last lap

test "the results say how I did against my last lap, and the differences stay against the best" {
  var game = Game()
  game.finish(:good)
  expect game.last_lap_line() is none
  game.press("r")
  game.finish(:jumping)
  expect game.screen.contains("That's 2.23 s behind this stage's best.")
  expect game.last_lap_line() == "2.23 s slower than your last lap (22.36 s)."
  game.press("r")
  game.finish(:late)
  expect game.last_lap_line() == "1.23 s faster than your last lap (24.59 s)."
  game.expect_results_of_late_against_good()
}

test "the last lap's line is shown even when it has the verdict's margin" {
  var game = against(:late)
  game.finish(:late)
  expect game.screen.contains("That ties this stage's best.")
  expect game.last_lap_line() == "The same time as your last lap."
  game.press("r")
  game.finish(:good)
  expect game.screen.contains("That's a new best for this stage, by 1.00 s!")
  expect game.last_lap_line() == "1.00 s faster than your last lap (23.36 s)."
}

test "a hundredth of a second is slower or faster than my last lap" {
  var game = against(by_keys(good_keys))
  game.finish(by_keys(good_keys.replace("2166s", "2170s")))
  expect game.screen.contains("Across in 22.37 s.")
  expect game.last_lap_line() == "0.01 s slower than your last lap (22.36 s)."
  game.press("r")
  game.finish(by_keys(good_keys))
  expect game.last_lap_line() == "0.01 s faster than your last lap (22.37 s)."
}

test "a stall or an abandoned lap gets no line, and doesn't make the game forget my last lap" {
  var game = against(:jumping)
  game.ride(:still)
  expect game.screen.contains("Stalled") and game.last_lap_line() is none
  game.press("r")
  game.ride(:good, until: 500)
  game.press("r")
  expect game.last_lap_line() is none
  game.finish(:late)
  expect game.last_lap_line() == "1.23 s faster than your last lap (24.59 s)."
}

test "my last lap outlasts a look at another stage, and another copy's lap doesn't replace it" {
  var game = Game()
  game.finish(:jumping)
  game.press("\r" + left)
  game.finish(:late, against(:good).app.records)
  expect game.screen.contains("That's 1.00 s behind this stage's best.")
  expect game.last_lap_line() == "1.23 s faster than your last lap (24.59 s)."
}

test "there's no line if my last lap was on another stage" {
  var game = Game()
  game.finish(:good)
  game.press("\r")
  game.finish(:good)
  expect game.screen.contains("the time to beat") and game.last_lap_line() is none
}
