import ./app { best_times }
import ./plaza { Plaza }
import ./riders { Rider, by_keys, good_keys, one_hop, ride, ride_with_path }
import ./units { centimeter, meter }
import ./view { Game, against, left }

// The status line

test "a hump's rise is given in millimeters, until it's under one" {
  (stage, rise) = each((66, "1 mm"), (67, "under 1 mm"))
  game = Game(stage, best_times([(67, 3000)]))
  expect game.screen.lines().has("The roots have grown. Hump 12 has risen most, by {rise}.")
}

test "the advice for rolling back fits in 80 columns" {
  var game = Game()
  (_, path) = ride_with_path(Plaza(1), current => Rider.still.moves(current))
  game.ride(:still, until: path.find_where(each => each.speed() < 0))
  expect game.screen.contains("Rolling back!") and game.screen.contains("or restart (r).")
}

test "a landing's report names its slope, and the speed that was kept" {
  (slope, start) = each(
    (skater.Slope.downward, "Landed down the slope"),
    (:level, "Landed flat"),
    (:rising, "Landed uphill"),
  )
  expect landing_report(Landing { slope, speed_before: 5 * meter, speed_after: 2 * meter })
    == "{start}, and kept 7.2 of 18.0 km/h."
}

test "a landing is reported for 1.5 s" {
  var game = Game()
  game.ride(by_keys(one_hop), until: 1153)
  expect game.app.lap.last_landing is some((_, 1004))
  expect game.screen.lines().has("Landed uphill, and kept 14.4 of 15.0 km/h.")
  game.ride(:still, until: 1154)
  expect game.screen.lines().has("Standing. Crouch over the next crest.")
  expect not game.screen.contains("Landed")
}

test "a hop back down a climb lands down the slope" {
  var game = Game(10, best_times([(9, 3000)]))
  game.ride(:still, until: 1324)
  game.press(" ")
  game.wait(1s)
  expect game.screen.contains("Landed down the slope, and kept 4.1 of 10.2 km/h.")
}

test "a rider who's put back after a hop is told why" {
  var game = Game(2, best_times([(1, 3000)]))
  hop = ride(Plaza(2), :hopping).moves[0]
  game.ride(:still, until: hop.tick)
  game.press(" ")
  game.wait(1s)
  expect game.screen.contains("You're back where you jumped")
}

test "a hop further up a climb lands uphill, even if the board would bounce back down" {
  var game = Game(10, best_times([(9, 3000)]))
  game.ride(:still, until: 1304)
  game.press(" ")
  game.wait(580ms)
  expect game.screen.contains("13.62 s")
  expect game.screen.contains("Too slow to land there! You're back where you jumped.")
  rider = game.app.lap.skater
  expect rider.motion is :rolling(_) and rider.speed() == 0
  expect (rider.x() - 2942 * centimeter).abs() <= centimeter / 2
}

// The ghost's figure

fn Game.ghost_figure(self) -> skater.Skater {
  @app.ghost?.skater_at(@app.lap.ticks) else panic("there's no ghost")
}

fn Game.draws_figure(self) -> Bool { @screen.contains("▒") }

fn Game.draws_mark(self) -> Bool { @screen.contains("← ghost") or @screen.contains("ghost →") }

fn centimeters(rider: skater.Skater) -> Int { (rider.x() + centimeter / 2) / centimeter }

test "the ghost rides on my clock, and pauses and restarts with me" {
  var game = against(:good)
  game.ride(:late, until: 1000)
  expect (centimeters(game.app.lap.skater), centimeters(game.ghost_figure())) == (3963, 4012)
  expect game.draws_figure() and not game.draws_mark()
  game.press("p")
  paused = copy game.screen
  game.wait(1s)
  expect game.screen == paused and game.draws_figure()
  game.press("r")
  expect game.ghost_figure() == skater.Skater.new()
}

test "a ghost of the very lap that I ride is hidden exactly behind me" {
  var game = against(by_keys(good_keys))
  game.ride(by_keys(good_keys), until: each(500, 1000, 1500, 2000))
  shown = copy game.screen
  game.press("g")
  expect game.app.ghost is not none and shown.contains("g hide ghost")
  expect game.screen == shown.replace("g hide ghost", "g show ghost")
}

test "a ghost that's out of view has a mark at that side" {
  var ahead = against(:late), behind = against(:good)
  ahead.ride(:good, until: 2000)
  expect (centimeters(ahead.app.lap.skater), centimeters(ahead.ghost_figure())) == (11153, 10530)
  expect ahead.screen.lines()[1].starts_with("← ghost") and not ahead.draws_figure()
  behind.ride(:recovering, until: 2000)
  expect centimeters(behind.app.lap.skater) == 1631
  expect behind.screen.lines()[1].ends_with("ghost →") and not behind.draws_figure()
}

test "g hides or shows the figure and its mark, and that lasts" {
  var game = against(:good)
  match each(0..3) {
    0 => {}
    1 => game.press("\r")
    else => game.press("\rp")
  }

  expect game.screen.lines()[23].contains("g hide ghost")
  game.press("g")
  expect game.screen.lines()[23].contains("g show ghost")
  game.finish(:late)
  game.press("g\r" + left)
  game.ride(:recovering, until: each(1000, 2000))
  expect not game.draws_figure() and not game.draws_mark()
  game.press("g")
  expect game.draws_figure() or game.draws_mark()
}

test "only a new best replaces the ghost, and only on its own stage" {
  var game = Game()
  expect game.app.ghost is none
  game.finish(:late)
  late = copy game.app.lap
  game.press("r")
  game.finish(:jumping)
  game.press("r")
  game.ride(:good, until: 2200)
  game.press("r")
  game.ride(:still)
  game.press("r")
  expect game.app.ghost?.lap == late

  game.finish(:good)
  best = copy game.app.lap
  game.press("r")

  // This lap ties, by other moves.
  game.press("\rws")
  game.finish(:good)
  expect game.screen.contains("That ties") and game.app.lap != best
  game.press("\r")
  expect game.app.lap.plaza.stage == 2 and game.app.ghost is none
  game.press(left)
  expect game.app.ghost?.lap == best
}

// The gap to the ghost

// Returns the line that gives the gap.
fn Game.gap(self) -> Text? {
  line = try @screen.lines().first_where(each => each.starts_with("Hump "))
  "{line.trim_end()}"
}

test "the gap is shown from each crossing until the next, with or without the figure" {
  (rider, best, from, words) = each(
    (Rider.late, Rider.good, 373, "Hump 1: level"),
    (:late, :good, 1122, "Hump 5: 0.14 s behind"),
    (:jumping, :good, 1064, "Hump 5: 0.44 s ahead"),
    (:jumping, :good, 1664, "Hump 9: 0.10 s behind"),
    (:late, :jumping, 1122, "Hump 5: 0.58 s behind"),
  )
  var game = against(best)
  game.press(each("", "g"))
  game.ride(rider, until: from - 1)
  expect if from == 373 { game.gap() is none } else { game.gap() is some(gap) and gap != words }
  for ticks in [from, from + 100] {
    game.ride(rider, until: ticks)
    expect game.gap() == words
  }

  game.press("p")
  expect game.gap() == words and game.screen.contains("Paused.")
  game.press("r")
  expect game.gap() is none
}

test "rolling back doesn't rewrite the gap, and advice and landing reports stay in view" {
  var game = against(:good)
  game.ride(:recovering, until: 2000)
  expect game.gap() == "Hump 3: 2.35 s behind"
  var said = Set<Text>()
  for ticks in 2000..4000 by 20 {
    game.ride(:recovering, until: ticks)
    expect game.gap() == "Hump 3: 2.35 s behind"
    for words in ["Rolling back!", "Crouched.", "Standing."] {
      if game.screen.contains(words) { said.add(words) }
    }
  }

  expect said.size == 3
  game.press("r")
  game.ride(:jumping, until: 1064)
  expect game.gap() is not none and game.screen.contains("Landed ")
}

const no_ghost = "This best time has no ghost. Beat it to leave one."

test "with no time there's no gap, and a time without a ghost says so before the lap" {
  has_time = each(false, true)
  var game = Game(saved: best_times(if has_time { [(1, 2336)] } else { [] }))
  expect game.screen.contains(no_ghost) == has_time and game.screen.contains("No pushing!")
  game.ride(:good, until: 1000)
  expect not game.screen.contains(no_ghost) and game.gap() is none
  expect not game.draws_figure() and not game.draws_mark()
  game.finish(:good)
  game.press("r")
  expect not game.screen.contains(no_ghost)
}
