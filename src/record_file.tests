import sim
import system { FakeDisk, FakeEnv, FakeLog }
import tasks

with Env = FakeEnv { vars: Map.of_pairs([("XDG_STATE_HOME", "/state")]), arguments: [] },
  Fs, Disk, FileInfo, FileControl = FakeDisk.new(),
  Log = FakeLog.new()

fn records_of(times: [(Int, Int)]) -> Records {
  var result = Records.new()
  for (stage, ticks) in times { _ = result.add(stage, ticks) }
  result
}

test "what's saved is loaded" (saved: Records) {
  run_as_written()
  expect load() == Records.new()
  save(saved)
  expect load() == saved
}

test "copies that save at the same time keep the faster time on each stage" {
  run_as_written()
  copies = [
    records_of([(1, 2300), (2, 2100)]),
    records_of([(1, 2200), (2, 2400)]),
    records_of([(3, 2000)]),
  ]
  _ = tasks.map(copies, ours => save(ours))
  expect load() == records_of([(1, 2200), (2, 2100), (3, 2000)])
}

test "a crash or a failing disk during a save leaves the old times or the new ones" {
  (before, after) = (records_of([(1, 2300)]), records_of([(1, 2200), (2, 2100)]))
  save(before)
  simulate(() => sim.with_crashes(() => {
    save(after) catch _ {}
  }))

  Disk.restart(Sim.below(9))
  expect load() == before or load() == after
}

test "a damaged file is refused, and never overwritten" {
  run_as_written()
  damaged = each(
    "",
    "\{",
    `{"best_ticks":[[0,2000]]}`,
    `{"best_ticks":[[1,0]]}`,
    `{"best_ticks":[[1,5],[1,9]]}`,
    `{"best_ticks":[],"more":1}`,
  )
  io.make_folders(folder())
  io.save(path(), damaged)
  expect load() fails json.Error { .. }
  expect save(records_of([(1, 2200)])) fails json.Error { .. }
  expect io.read_text(path()) == damaged
}

test "a file that the game really wrote is read, with the stage that it reached" {
  run_as_written()
  io.make_private_folders(folder())
  io.save(path(), `{"best_ticks":[[1,2243]]}`)
  expect load() == records_of([(1, 2243)]) and load().newest_stage() == 2
}
