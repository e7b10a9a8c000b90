import sim
import system { FakeDisk, FakeEnv, FakeLog }
import tasks
import ./ghost { Recording }
import ./lap { TimedMove }
import ./plaza { Plaza, Stage }
import ./records { Ticks }

with Env = FakeEnv { vars: Map.of_pairs([("XDG_STATE_HOME", "/state")]), arguments: [] },
  Fs, Disk, FileInfo, FileControl = FakeDisk.new(),
  Log = FakeLog.new()

// The file doesn't look inside a recording, so any JSON can stand for one.
fn named(name: Str) -> Recording { Frozen.of(json.encode_raw("{name}")) }

// Each time has a ghost of its own.
fn records_of(times: [(Int, Int)]) -> Records {
  var result = Records.new()
  for (stage, ticks) in times { _ = result.add(stage, ticks, named("{ticks} on {stage}")) }
  result
}

test "what's saved is loaded" (laps: Map<Stage, (Ticks, List<TimedMove>?)>) {
  run_as_written()
  var saved = Records.new()
  for stage, (ticks, moves) in laps {
    _ = saved.add(stage, ticks, moves.map(each => Frozen.of(json.encode_raw(each))))
  }

  expect load() == Records.new()
  save(saved)
  expect load() == saved
}

test "copies that save at the same time keep the faster time on each stage" {
  run_as_written()
  copies = [
    records_of([(1, 2300), (2, 2100)]),
    records_of([(1, 2200), (2, 2400)]),
    records_of([(3, 2000)]),
  ]
  _ = tasks.map(copies, ours => save(ours))
  expect load() == records_of([(1, 2200), (2, 2100), (3, 2000)])
}

test "a ghost goes with the faster time, and of equal times the one that was saved first stands" {
  run_as_written()
  first_ghost = each(none, some(named("first")))
  second_ghost = each(none, some(named("second")))
  second_ticks = each(2199, 2200, 2201)
  var first = Records.new(), second = Records.new()
  _ = first.add(1, 2200, first_ghost)
  _ = second.add(1, second_ticks, second_ghost)
  save(first)
  save(second)
  expect load() == if second_ticks < 2200 { second } else { first }
}

test "a save with nothing to add leaves the file as it is" {
  run_as_written()
  text = `{"best_ticks": [[2, 2100], [1, 2200]]}`
  io.make_private_folders(folder())
  io.save(path(), text)
  save(records_of([(1, each(2200, 2300))]))
  expect io.read_text(path()) == text
}

test "a crash or a failing disk during a save leaves the old times or the new ones" {
  (before, after) = (records_of([(1, 2300)]), records_of([(1, 2200), (2, 2100)]))
  save(before)
  simulate(() => sim.with_crashes(() => {
    save(after) catch _ {}
  }))

  Disk.restart(Sim.below(9))
  expect load() == before or load() == after
}

test "a damaged file is refused, and never overwritten" {
  run_as_written()
  damaged = each(
    "",
    "\{",
    `{"best_ticks":[[0,2000]]}`,
    `{"best_ticks":[[1,0]]}`,
    `{"best_ticks":[[1,5],[1,9]]}`,
    `{"best_ticks":[],"more":1}`,
  )
  io.make_folders(folder())
  io.save(path(), damaged)
  expect load() fails json.Error { .. }
  expect save(records_of([(1, 2200)])) fails json.Error { .. }
  expect io.read_text(path()) == damaged
}

test "a file that has only times is read, with the stage that it reached" {
  run_as_written()
  io.make_private_folders(folder())
  io.save(path(), `{"best_ticks":[[1,2243]]}`)
  expect load().best_ticks == Map.of_pairs([(1, 2243)]) and load().ghosts.is_empty()
  expect load().newest_stage() == 2
}

test "a ghost that's written out as players have it saved crosses its stage in its time" {
  run_as_written()
  ticks = [
    160, 261, 361, 461, 559, 652, 743, 830, 920, 1007, 1096, 1184, 1259, 1324, 1388, 1456, 1517,
    1574, 1642, 1711, 1781, 1848, 1904, 1955, 2007, 2060, 2114, 2166,
  ]
  moves = List.filled_by(ticks.size, i => {
    move = if i % 2 == 0 { "stand" } else { "crouch" }
    "\{\"tick\":{ticks[i]},\"move\":\"{move}\"}"
  })

  io.make_private_folders(folder())
  io.save(path(), `{"best_ticks":[[1,2236]],"ghosts":[[1,[` + moves.join(",") + "]]]}")
  expect load().ghost_on(Plaza(1))?.lap.ticks == 2236
}
