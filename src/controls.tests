import ./app { best_times }
import ./lap { Lap }
import ./plaza { Plaza }
import ./view { Game, against, down, left, right, showing, up }
import ./records { Records }

test "the arrows or w and s change the stance, and Space jumps" {
  var game = Game()
  game.press("\r" + each(up, "w"))
  expect game.screen.contains("Standing")
  game.press(each(down, "s"))
  expect game.screen.contains("Crouched")
  game.press(" ")
  game.wait(1s)
  expect game.screen.contains("Landed down the slope")
}

test "Enter carries on after a pause, as p does" {
  var game = Game()
  for key in ["\r", "p", "\r"] {
    game.press(key)
    game.wait(1s)
  }

  expect game.header_items().last() == "2.00 s" and game.app.phase == :riding
}

test "r begins the same stage afresh from a ride, a pause or a stall, and keeps the best times" {
  var game = Game()
  game.finish(:good)
  game.press("\r")
  times = copy game.app.records
  game.press("\r")
  game.press(" ")
  game.wait(1s)
  match each(0..3) {
    0 => {}
    1 => game.press("p")
    else => game.ride(:still)
  }

  game.press("r")
  expect game.app.phase == :ready and game.app.lap == Lap(Plaza(2))
  expect game.app.records == times
}

test "after a finish, Enter lets the roots grow, and r keeps them as they were" {
  var game = Game()
  game.finish(:good)
  game.press("r")
  expect game.app.lap == Lap(Plaza(1))
  game.finish(:good)
  game.press("\r")
  expect game.screen.contains("Stage 2")
    and game.screen.contains("Hump 12 has risen most, by 121 mm")
}

test "finishing an earlier stage leads to the one after it, and the last stage leads to itself" {
  (stage, next) = each((1, 2), (plaza.last_stage, plaza.last_stage))
  var game = Game(stage, best_times([(plaza.last_stage, 3000)]))
  game.finish(:good)
  expect game.app.phase is :finished(_)
  game.press("\r")
  expect game.app.phase == :ready and game.app.lap == Lap(Plaza(next))
}

test "the roots don't grow after a stall" {
  var game = Game()
  game.ride(:still)
  expect game.screen.contains("Stalled") and game.screen.contains("No hump gave")
  game.press("\r")
  expect game.screen.contains("Stage 1") and game.app.phase == :ready
}

test "only stages that have been reached can be chosen, and not during a lap" {
  var game = Game()
  game.finish(:good)
  game.press("r" + right + right + right)
  expect game.app.lap.plaza.stage == 2
  game.press(left + left + left)
  expect game.app.lap.plaza.stage == 1
  game.press("\r" + right)
  expect game.app.lap.plaza.stage == 1 and game.app.phase == :riding
}

test "a lap gets no verdict until it's judged, and then the stages that were found can be chosen" {
  var game = Game()
  game.pump_by_arrows()
  game.press("\rr")
  expect game.screen.contains("Across in 2") and not game.screen.contains("That")
  game.judge(best_times([(5, 2100)]))
  game.press("r" + right.repeat(4))
  expect game.screen.contains("Stage 5 of 6   Best 21.00 s")
  game.press(right + right)
  expect game.screen.contains("Stage 6 of 6   No time yet")
}

// Draws this state on a new screen, and presses one key.
fn pressing(key: Str, state: App) -> Game {
  var game = showing(state)
  game.press(key)
  game
}

test "on every screen, each capital letter does just what its small letter does" {
  var game = against(:good)
  match each(0..7) {
    0 => {}
    1 => game.press("\r")
    2 => game.press("\rw")
    3 => game.press("\rp")
    4 => game.ride(:late)
    5 => game.finish(:late)
    else => game.ride(:still)
  }

  for letter in "abcdefghijklmnopqrstuvwxyz".chars {
    small = pressing("{letter}", game.app)
    capital = pressing("{letter}".upper_ascii(), game.app)
    expect capital.screen == small.screen and capital.app == small.app
    expect capital.session.has_quit() == small.session.has_quit()
  }
}

test "any keys can be pressed on any screen, and the best times are kept" (
  size: (u8, u8),
  steps: List<(u8, u8)>,
) {
  keys = ["\r", up, down, left, right, " ", "p", "r", "g"]
  var game = Game(3, best_times([(2, 1)]), (Int(size.0) % 100, Int(size.1) % 30))
  for (key, wait) in steps.first_items(30) {
    game.press(keys[key % keys.size])
    for _ in 0..wait { game.app.tick() }
    game.app.judge(Records.new())
  }

  expect game.app.records.best_ticks.get(2) == 1
}
