import ./riders { Rider }

// These times have no ghosts.
pub fn best_times(times: [(Stage, Ticks)]) -> Records {
  var result = Records.new()
  for (stage, ticks) in times { _ = result.add(stage, ticks) }
  result
}

// A game that has just started with these times, and is waiting on this stage.
pub fn waiting_on(stage: Stage, saved: Records = Records.new()) -> App {
  var game = App(saved)
  game.choose_stage(stage)
  expect game.lap.plaza.stage == stage
  game
}

// Throughout the tests, to `ride` is to roll in or carry on, until the lap is over or its clock
// reads `until`. That leaves a lap which has crossed the line waiting for its verdict.
pub fn ride(edit game: App, rider: Rider, until: Int? = none) {
  ride_by(edit game, current => rider.moves(current), until)
}

// The same, for a test that watches the lap or has a rider of its own.
pub fn ride_by(edit game: App, choose: fn(Lap) -> List<Move>, until: Int? = none) {
  game.go()
  expect game.phase == :riding
  while game.phase is :riding and not (until is some(ticks) and game.lap.ticks >= ticks) {
    for move in choose(game.lap) { game.make_move(move) }
    game.tick()
  }
}

// To `finish` is to ride across the line and get a verdict. `found` stands for what the file holds.
pub fn finish(edit game: App, rider: Rider, found: Records = Records.new()) {
  ride(edit game, rider)
  expect game.phase == :judging and game.last_lap_gap() is none
  game.judge(found)
}

test "each finish is compared with the one before it, whether or not that was a best" {
  var game = App(Records.new())
  finish(edit game, :good)
  expect game.last_lap_gap() is none
  game.restart()
  finish(edit game, :jumping)
  expect game.last_lap_gap() == LastLapGap { last_ticks: 2236, ticks_lost: 223 }
  game.restart()
  finish(edit game, :late)
  expect game.last_lap_gap() == LastLapGap { last_ticks: 2459, ticks_lost: -123 }
  game.restart()
  finish(edit game, :late)
  expect game.last_lap_gap() == LastLapGap { last_ticks: 2336, ticks_lost: 0 }
}

test "a finish isn't compared with a last lap on another stage, but does take its place" {
  var game = App(Records.new())
  finish(edit game, :jumping)
  game.next_lap()
  finish(edit game, :good)
  expect game.phase == :finished(:first) and game.last_lap_gap() is none
  game.restart()
  game.choose_stage(1)
  finish(edit game, :late)
  expect game.phase == :finished(:ahead(123)) and game.last_lap_gap() is none
  game.restart()
  finish(edit game, :good)
  expect game.last_lap_gap() == LastLapGap { last_ticks: 2336, ticks_lost: -100 }
}

test "a stall or an abandoned lap on another stage leaves the last lap as it was" {
  var game = App(Records.new())
  finish(edit game, :jumping)
  game.next_lap()
  if each(true, false) {
    ride(edit game, :still)
    expect game.phase == :stalled and game.last_lap_gap() is none
  } else {
    ride(edit game, :still, until: 1)
  }

  game.restart()
  game.choose_stage(1)
  finish(edit game, :late)
  expect game.last_lap_gap() == LastLapGap { last_ticks: 2459, ticks_lost: -123 }
}
