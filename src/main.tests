// These tests run the real main on a fake terminal. Time is simulated, so waiting takes no time.
import sockets { FakeSignals }
import system { FakeDisk, FakeEnv, FakeLog, FakeStdin, FakeStdout }
import tasks
import unix { FakeTerminal }
import ./plaza { Plaza }
import ./riders { pump, ride }

with Env = FakeEnv { vars: Map.of_pairs([("HOME", "/home")]), arguments: [] },
  Fs, Disk, FileInfo, FileControl = FakeDisk.new(),
  Log = FakeLog.new(),
  Signals = FakeSignals.new(),
  Stdin = FakeStdin { input: [], stays_open: true },
  Stdout, Console = FakeStdout.new(),
  Terminal = FakeTerminal.new()

test "q quits, and the terminal is put back" {
  // If the q were lost, the program would rightly keep running.
  run_as_written()
  Stdin.after(2s, "q")
  expect main() == 0 and Terminal.mode is :normal
  expect Stdout.out.contains("Buckled")
}

test "Ctrl-C isn't a success" {
  run_as_written()
  Stdin.after(1s, "\x03")
  expect main() == 130
}

test "the terminal is put back after SIGTERM" {
  run_as_written()  // If the signal were lost, the program would rightly keep running.
  Signals.after(1s, :term)
  _ = main()
  expect Terminal.mode is :normal and Signals.exit_signal == :term
}

test "it says so if there's no terminal" {
  Terminal.attached = false
  expect main() == 1 and Log.lines.any(line => line.contains("can't use the terminal"))
}

// Rolls in on the first stage, and then presses each key when a good rider would. The lap is over
// within 30 seconds.
fn type_a_lap(start: Duration = 1s, lead_ms: Int = 120) {
  Stdin.after(start, "\r")
  _ = ride(Plaza(1), current => {
    move = pump(current, lead_ms)
    if (move is :stand) != (current.skater.stance is :standing) {
      Stdin.after(start + 10ms * current.ticks, if move is :stand { "w" } else { "s" })
    }

    move
  })
}

test "a best time is saved, and the next run begins on the grown plaza" {
  run_as_written()
  type_a_lap()
  Signals.after(30s, :term)
  _ = main()
  expect record_file.load().best_ticks.get(1) is some(ticks) and 2200 < ticks < 2300
  expect App(record_file.load()).lap.plaza.stage == 2
}

test "each best time is saved as soon as it's set" {
  run_as_written()
  type_a_lap(1s, lead_ms: 30)
  Stdin.after(31s, "r")
  type_a_lap(32s)
  Stdin.after(63s, "q")
  (code, first, second) = tasks.all(() => main(), () => saved_after(30s), () => saved_after(62s))
  expect code == 0 and second < first
}

fn saved_after(time: Duration) -> Int {
  _ = tasks.sleep(time)
  record_file.load().best_ticks.get(1) else panic("it isn't saved")
}

test "a time that can't be saved is reported on the screen, and again at the end" {
  run_as_written()
  Fs.free_bytes = 0
  type_a_lap()
  Stdin.after(30s, "q")
  expect main() == 1 and Stdout.out.contains("saved:")
  expect Log.lines.any(line => line.contains("can't save the best times"))
}

test "it won't start on records that it can't read" {
  run_as_written()
  record_file.save(Records.new())
  io.save(record_file.path(), "shopping list")
  expect main() == 1 and Log.lines.any(line => line.contains("records.json"))
}
