import ./riders { Rider, pump }

// Rolls in, rides until the lap is over, and has it judged as it would be with no other copy
// running.
fn App.ride(edit self, choose: fn(Lap) -> Move) {
  @go()
  while @phase is :riding {
    @make_move(choose(@lap))
    @tick()
  }

  expect @last_lap_gap() is none
  @judge(Records.new())
}

// Rides the same stage again.
fn App.finish(edit self, rider: Rider) {
  @restart()
  @ride(current => rider.moves(current)[0])
}

test "each finish is compared with the one before it, whether or not that was a best" {
  var game = App(Records.new())
  game.finish(:good)
  expect game.last_lap_gap() is none
  game.finish(:jumping)
  expect game.last_lap_gap() == LastLapGap { last_ticks: 2236, ticks_lost: 223 }
  game.finish(:late)
  expect game.last_lap_gap() == LastLapGap { last_ticks: 2459, ticks_lost: -123 }
  game.finish(:late)
  expect game.last_lap_gap() == LastLapGap { last_ticks: 2336, ticks_lost: 0 }
}

test "a finish isn't compared with a last lap on another stage, but does take its place" {
  var game = App(Records.new())
  game.finish(:jumping)
  game.next_lap()
  game.ride(current => pump(current))
  expect game.phase == :finished(:first) and game.last_lap_gap() is none
  game.restart()
  game.choose_stage(1)
  game.finish(:late)
  expect game.phase == :finished(:ahead(123)) and game.last_lap_gap() is none
  game.finish(:good)
  expect game.last_lap_gap() == LastLapGap { last_ticks: 2336, ticks_lost: -100 }
}

test "a stall or an abandoned lap on another stage leaves the last lap as it was" {
  var game = App(Records.new())
  game.finish(:jumping)
  game.next_lap()
  if each(true, false) {
    game.ride(_ => :crouch)
    expect game.phase == :stalled
  } else {
    game.go()
    game.tick()
  }

  game.restart()
  game.choose_stage(1)
  game.finish(:late)
  expect game.last_lap_gap() == LastLapGap { last_ticks: 2459, ticks_lost: -123 }
}
