// These tests run the real main on a fake terminal. Time is simulated, so waiting takes no time.
import sockets { FakeSignals }
import system { FakeDisk, FakeEnv, FakeLog, FakeStdin, FakeStdout }
import unix { FakeTerminal }
import ./plaza { Plaza }
import ./riders { pump, ride }

with Env = FakeEnv { vars: Map.of_pairs([("HOME", "/home")]), arguments: [] },
  Fs, Disk, FileInfo, FileControl = FakeDisk.new(),
  Log = FakeLog.new(),
  Signals = FakeSignals.new(),
  Stdin = FakeStdin { input: [], stays_open: true },
  Stdout, Console = FakeStdout.new(),
  Terminal = FakeTerminal.new()

test "q quits, and the terminal is put back" {
  // If the q were lost, the program would rightly keep running.
  run_as_written()
  Stdin.after(2s, "q")
  expect main() == 0 and Terminal.mode is :normal
  expect Stdout.out.contains("Buckled")
}

test "Ctrl-C isn't a success" {
  run_as_written()
  Stdin.after(1s, "\x03")
  expect main() == 130
}

test "the terminal is put back after SIGTERM" {
  run_as_written()  // If the signal were lost, the program would rightly keep running.
  Signals.after(1s, :term)
  _ = main()
  expect Terminal.mode is :normal and Signals.exit_signal == :term
}

test "it says so if there's no terminal" {
  Terminal.attached = false
  expect main() == 1 and Log.lines.any(line => line.contains("can't use the terminal"))
}

// Rolls in after a second, and then presses each key when a good rider would. The lap is over
// within 30 seconds.
fn type_a_lap() {
  Stdin.after(1s, "\r")
  _ = ride(Plaza(1), current => {
    move = pump(current)
    if (move is :stand) != (current.skater.stance is :standing) {
      Stdin.after(1s + 10ms * current.ticks, if move is :stand { "w" } else { "s" })
    }

    move
  })
}

test "a best time is saved, and the next run begins on the grown plaza" {
  run_as_written()
  type_a_lap()
  Signals.after(30s, :term)
  _ = main()
  expect record_file.load().best_ticks.get(1) is some(ticks) and 2200 < ticks < 2300
  expect App(record_file.load()).lap.plaza.stage == 2
}

test "a time that can't be saved is reported on the screen, and again at the end" {
  run_as_written()
  Fs.free_bytes = 0
  type_a_lap()
  Stdin.after(30s, "q")
  expect main() == 1 and Stdout.out.contains("saved:")
  expect Log.lines.any(line => line.contains("can't save the best times"))
}

test "it won't start on records that it can't read" {
  run_as_written()
  record_file.save(Records.new())
  io.save(record_file.path(), "shopping list")
  expect main() == 1 and Log.lines.any(line => line.contains("records.json"))
}
