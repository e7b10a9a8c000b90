// These tests run the real main on a fake terminal. Time is simulated, so waiting takes no time.
import file_details
import json
import sockets { FakeSignals }
import system { FakeDisk, FakeEnv, FakeLog, FakeStdin, FakeStdout }
import tasks
import unix { FakeTerminal }
import extra/tui
import ./app { best_times, waiting_on }
import ./ghost { recording_of }
import ./plaza { Plaza, Stage }
import ./records { Records, Ticks }
import ./riders { Rider, by_keys, good_keys, many_hops, moves_of, ride, ride_by }
import ./wording { seconds }

with Env = FakeEnv { vars: Map.of_pairs([("HOME", "/home")]), arguments: [] },
  Fs, Disk, FileInfo, FileControl = FakeDisk.new(),
  Log = FakeLog.new(),
  Signals = FakeSignals.new(),
  Stdin = FakeStdin { input: [], stays_open: true },
  Stdout, Console = FakeStdout.new(),
  Terminal = FakeTerminal.new()

// A copy that has just started on the file as it is now, and has chosen stage 1.
fn started() -> State { State { app: waiting_on(1, record_file.load()) } }

// Such a copy, just as this rider has crossed the line.
fn at_the_line(rider: Rider) -> State {
  var state = started()
  app.ride(edit state.app, rider)
  state
}

// Like `app.finish`, but the verdict comes from the file.
fn State.finish(edit self, rider: Rider) {
  app.ride(edit @app, rider)
  @save_and_judge()
}

// Starts the stage again, and says whether its best time and its ghost are this rider's.
fn State.races(take self, rider: Rider) -> Bool {
  @app.restart()
  best = ride(Plaza(1), rider)
  @app.records.best_ticks.get(1) == best.ticks and @app.ghost?.lap == best
}

test "q quits, and the terminal is put back" {
  // If the q were lost, the program would rightly keep running.
  run_as_written()
  Stdin.after(2s, "q")
  expect main() == 0 and Terminal.mode is :normal
  expect Stdout.out.contains("Buckled")
}

test "Ctrl-C isn't a success" {
  run_as_written()
  Stdin.after(1s, "\x03")
  expect main() == 130
}

test "the terminal is put back after SIGTERM" {
  run_as_written()  // If the signal were lost, the program would rightly keep running.
  Signals.after(1s, :term)
  _ = main()
  expect Terminal.mode is :normal and Signals.exit_signal == :term
}

test "it says so if there's no terminal" {
  Terminal.attached = false
  expect main() == 1 and Log.lines.any(line => line.contains("can't use the terminal"))
}

test "it says so if there's neither HOME nor XDG_STATE_HOME" {
  Env.vars = Map()
  expect main() == 2 and Log.lines == ["plaza: HOME: it isn't set"]
}

// Rolls in on the first stage, and then presses this rider's keys for standing and crouching. They
// come only between frames, so that the game rides exactly the lap that's planned here.
fn type_a_lap(start: Duration, rider: Rider, keys: (Str, Str) = ("w", "s")) {
  Stdin.after(start, "\r")
  planned = ride_by(Plaza(1), current => {
    if current.ticks % 2 == 0 { rider.moves(current) } else { [] }
  })

  for timed in planned.moves {
    Stdin.after(start + 10ms * timed.tick + 5ms, if timed.move is :stand { keys.0 } else { keys.1 })
  }
}

test "a best time is saved, and the next run begins on the grown plaza" {
  run_as_written()
  type_a_lap(1s, :good)
  Signals.after(30s, :term)
  _ = main()
  expect record_file.load().best_ticks.get(1) is some(ticks) and 2200 < ticks < 2300
  expect App(record_file.load()).lap.plaza.stage == 2
  expect record_file.load().ghosts.keys() == [1]
}

test "the first lap in README.md goes as it says" {
  run_as_written()
  type_a_lap(1s, by_keys("""
    160w 260s 360w 460s 560w 650s 740w 830s 920w 1010s 1100w 1180s 1260w 1320s 1390w 1460s 1520w
    1570s 1640w 1710s 1780w 1850s 1900w 1960s 2010w 2060s 2110w 2170s
    """))
  Stdin.after(30s, "q")
  (screen, exit_code) = tasks.all(
    () => {
      _ = tasks.sleep(29s)
      shown_so_far().frame(0).text()
    },
    () => main(),
  )

  expect exit_code == 0 and screen.contains("""
    Across in 23.24 s. That's the time to beat on this stage.
    ▲ Hump 6 gave the most: +2.6 km/h.
    ▼ Hump 14 took the most: -3.6 km/h.
    """)
}

test "each best time is saved as soon as it's set" {
  run_as_written()
  type_a_lap(1s, :pumping(30))
  Stdin.after(31s, "r")
  type_a_lap(32s, :good)
  Stdin.after(63s, "q")
  (code, first, second) = tasks.all(() => main(), () => saved_after(30s), () => saved_after(62s))
  expect code == 0 and second < first
}

test "with Caps Lock on, I can ride the same lap, restart, hide the ghost, pause and quit" {
  run_as_written()
  Terminal.rows = 10
  type_a_lap(1s, :good)
  Stdin.after(31s, "R")
  type_a_lap(32s, :good, ("W", "S"))
  for i, key in ["R", "\r", "G", "P", "P", "Q"] { Stdin.after(62s + 1s * i, key) }

  // If Q did nothing, the program would keep running.
  Stdin.after(70s, "\x03")
  (screens, exit_code) = tasks.all(
    () => {
      _ = tasks.sleep(60_500ms)
      List.filled_by(6, _ => {
        _ = tasks.sleep(1s)
        shown_so_far().frame(0).text()
      })
    },
    () => main(),
  )

  for i, words in ["That ties", "roll in", "g hide ghost", "g show ghost", "Paused.", "p pause"] {
    expect screens[i].contains(words)
  }

  expect exit_code == 0
}

fn saved_after(time: Duration) -> Int {
  _ = tasks.sleep(time)
  record_file.load().best_ticks.get(1) else panic("it isn't saved")
}

test "a time that can't be saved is reported on the screen, and again at the end" {
  run_as_written()
  Fs.free_bytes = 0
  type_a_lap(1s, :good)
  Stdin.after(30s, "q")
  expect main() == 1 and Stdout.out.contains("saved:")
  expect Log.lines.any(line => line.contains("can't save the best times"))
}

test "it won't start on records that it can't read" {
  run_as_written()
  record_file.save(Records.new())
  io.save(record_file.path(), "shopping list")
  expect main() == 1 and Log.lines.any(line => line.contains("records.json"))
}

// Does what another copy of the game does when it sets these times.
fn save_elsewhere(times: [(Stage, Ticks)]) { record_file.save(best_times(times)) }

// Puts a file with just these times in the place of the one that's there.
fn replace_file(times: [(Stage, Ticks)]) {
  io.remove(record_file.path())
  save_elsewhere(times)
}

// `screens` has everything that was shown from just before the finish, however briefly, and
// `results` is the last of those.
data Finish { exit_code: u8, screens: List<Text>, results: Text }

// Runs the game, rides stage 1 in 23.04 s and quits. `meanwhile` is called partway through the lap.
fn finish_after<E>(meanwhile: fn() fails E) -> Finish {
  Terminal.rows = 10  // A low screen is quicker to draw.
  Stdin.after(500ms, "\x1b[D".repeat(3))
  type_a_lap(1s, :improving)
  Stdin.after(30s, "q")
  (screens, exit_code) = tasks.all(
    () => {
      _ = tasks.sleep(10s)
      meanwhile()
      _ = tasks.sleep(14s)
      watch_screen(5s)
    },
    () => main(),
  )

  results = screens.last() else panic("nothing was drawn")
  Finish { exit_code, screens, results }
}

fn shown_so_far() -> tui.Pane {
  var pane = tui.Pane.new(Terminal.columns, Terminal.rows, 0)
  _ = pane.push(Stdout.out)
  pane
}

// Returns the screen as it is after each escape sequence that's sent in this time.
fn watch_screen(time: Duration) -> List<Text> {
  var pane = shown_so_far()
  seen = Stdout.out.size
  _ = tasks.sleep(time)
  Stdout.out[seen..].split(0x1b).filter(piece => not piece.is_empty()).map(piece => {
    _ = pane.push(concat(["\x1b", piece]))
    pane.frame(0).text()
  })
}

test "a lap is judged against what another copy saved during it, and that copy's times are shown" {
  run_as_written()
  save_elsewhere([(1, 9000)])
  finish = finish_after(() => save_elsewhere([(1, 2000), (5, 2100)]))
  expect finish.results.contains("Across in 23.04 s. That's 3.04 s behind this stage's best.")
  expect finish.results.contains("Stage 1 of 6") and finish.results.contains("Best 20.00 s")
  expect record_file.load().best_ticks == Map.of_pairs([(1, 2000), (5, 2100)])
}

test "a lap ties with another copy's time, or beats it by the difference" {
  run_as_written()
  (theirs, verdict) = each(
    (some(2304), "That ties this stage's best."),
    (some(2500), "That's a new best for this stage, by 1.96 s!"),
    (none, "That's a new best for this stage, by 66.96 s!"),
  )
  save_elsewhere([(1, 9000)])
  finish = finish_after(() => if theirs is some(ticks) { save_elsewhere([(1, ticks)]) })
  expect finish.results.contains("Across in 23.04 s. {verdict}")
  expect finish.exit_code == 0 and record_file.load().best_ticks.get(1) == 2304
}

test "if the file is damaged during a lap, it's left alone, and the lap is judged without it" {
  run_as_written()
  save_elsewhere([(1, 9000)])
  finish = finish_after(() => io.save(record_file.path(), "shopping list"))
  expect finish.results.contains("That's a new best for this stage, by 66.96 s!")
  expect finish.results.contains("Your times aren't saved")
  expect finish.exit_code == 1 and io.read_text(record_file.path()) == "shopping list"
}

// In each of these, the file can still be read.
type Trouble = no_trouble | full_disk | read_only_folder

fn Trouble.begin(self) {
  match self {
    :no_trouble => {}
    :full_disk => Fs.free_bytes = 0
    :read_only_folder => file_details.chmod("/home/.local/state/buckled-plaza", 0x140)  // r-x
  }
}

fn on_stage_1(time: Ticks?) -> List<(Stage, Ticks)> {
  if time is some(ticks) { [(1, ticks)] } else { [] }
}

test "whoever set the best time, and whether or not it can save, no screen gives a false best" {
  run_as_written()
  set_time_limit(120s)
  known: Ticks? = each(none, some(2000), some(9000))
  theirs: Ticks? = each(none, some(1900), some(2304), some(2305))
  trouble = each(Trouble.all)
  save_elsewhere(on_stage_1(known))
  finish = finish_after(() => {
    save_elsewhere(on_stage_1(theirs) + [(5, 2100)])
    trouble.begin()
  })

  to_beat = [known, theirs].filter_map(time => time).min()
  verdict = match to_beat {
    none => "That's the time to beat"
    some(2304) => "That ties"
    some(best) if best < 2304 => "That's {seconds(2304 - best)} behind"
    some(best) => "That's a new best for this stage, by {seconds(best - 2304)}!"
  }

  best = min(to_beat else 2304, 2304)
  expect finish.results.contains(verdict)
  expect finish.results.contains("Stage 1 of 6   Best {seconds(best)}")
  for screen in finish.screens {
    expect screen.contains(verdict) or not screen.contains("That")
    expect best == 2304 or not screen.contains("Best 23.04 s")
  }

  // There's only something to warn of if the lap really is the best.
  is_unsaved = to_beat != best and trouble is not :no_trouble
  expect finish.results.contains("Your times aren't saved") == is_unsaved
  expect finish.exit_code == if is_unsaved { 1 } else { 0 }
  expect record_file.load().best_ticks.get(1) == if is_unsaved { to_beat } else { some(best) }
}

test "best times outlast a file that's replaced by an older one, or deleted, during a slower lap" {
  run_as_written()
  is_deleted = each(false, true)
  save_elsewhere([(1, 2000), (3, 2000)])
  var state = at_the_line(:good)
  if is_deleted { io.remove(record_file.path()) } else { replace_file([(1, 9000)]) }
  state.save_and_judge()
  expect state.screen(24).contains("That's 2.36 s behind this stage's best.")
  expect record_file.load().best_ticks == Map.of_pairs([(1, 2000), (3, 2000)])
  expect state.save_failure is none
}

test "if a replaced file can't be mended, the game warns, and exits with 1" {
  run_as_written()
  save_elsewhere([(1, 2000), (3, 2000)])
  finish = finish_after(() => {
    replace_file([(1, 9000)])
    Fs.free_bytes = 0
  })

  expect finish.results.contains("That's 3.04 s behind this stage's best.")
  expect finish.results.contains("Your times aren't saved") and finish.exit_code == 1
}

test "a replaced file gets my best back with its ghost, and keeps its own faster times" {
  run_as_written()
  var other = started()
  other.finish(:late)
  save_elsewhere([(2, 2100)])
  replacement = io.read(record_file.path())
  io.remove(record_file.path())
  var first = started()
  first.finish(:good)

  var state = at_the_line(:jumping)
  io.save(record_file.path(), replacement)
  state.save_and_judge()
  expect record_file.load().best_ticks == Map.of_pairs([(1, 2236), (2, 2100)])
  expect started().races(:good)
}

// A time, and the text of its ghost.
type Entry = (Int, Text)

fn entry_on(times: Records, stage: Int) -> Entry? {
  (try times.best_ticks.get(stage), "{times.ghosts.get(stage)?.text() else ""}")
}

// Has these times on stages 1 and 2. Their ghosts only say whose they are.
fn times_of(owner: Str, times: [Int?]) -> Records {
  var result = Records.new()
  for i, time in times {
    ticks = time else continue
    _ = result.add(i + 1, ticks, Frozen.of(json.encode_raw("{owner} on {i + 1}")))
  }

  result
}

test "whatever becomes of the file, a finish leaves every best time in it, or else warns" {
  run_as_written()
  known = times_of("ours", [each(none, some(2000), some(9000)), each(none, some(2100))])
  theirs = times_of("theirs", [
    each(none, some(1900), some(2000), some(2236), some(9500)),
    each(none, some(2000), some(2100), some(2200)),
  ])
  trouble = each(Trouble.all)
  record_file.save(known)
  var state = at_the_line(:good)
  io.remove(record_file.path())
  if theirs != Records.new() { record_file.save(theirs) }
  trouble.begin()

  // Of equal times, the earliest in this list stands.
  lap: Entry = (2236, "{recording_of(state.app.lap).text()}")
  fastest = [1, 2].map(stage => {
    entries = [entry_on(theirs, stage), entry_on(known, stage), if stage == 1 { lap } else { none }]
    entries.filter_map(entry => entry).min_by(entry => entry.0)
  })

  is_complete = fastest == [1, 2].map(stage => entry_on(theirs, stage))
  changes = Fs.changes_tried
  state.save_and_judge()
  if is_complete { expect Fs.changes_tried == changes }
  is_unsaved = not is_complete and trouble is not :no_trouble
  expect state.screen(24).contains("Your times aren't saved") == is_unsaved
  expect (state.save_failure is not none) == is_unsaved

  // A slower lap tries again.
  if is_unsaved {
    expect record_file.load() == theirs
    Fs.free_bytes = 1_000_000
    file_details.chmod("/home/.local/state/buckled-plaza", 0x1c0)  // rwx
    state.app.restart()
    state.finish(:late)
    expect state.save_failure is none
  }

  expect [1, 2].map(stage => entry_on(record_file.load(), stage)) == fastest
}

test "a slower lap warns of a damaged file too, and the times are saved again once it's gone" {
  run_as_written()
  save_elsewhere([(1, 2000)])
  var state = at_the_line(:good)
  io.save(record_file.path(), "shopping list")
  state.save_and_judge()
  expect state.app.phase == :finished(:behind(236)) and state.screen(24).contains("aren't saved")
  expect io.read_text(record_file.path()) == "shopping list"

  io.remove(record_file.path())
  state.app.restart()
  state.finish(:good)
  expect state.save_failure is none and record_file.load().best_ticks.get(1) == 2000
}

test "whichever call on the disk fails, a lap never ties with itself, and quitting saves it" {
  run_as_written()
  save_elsewhere([(1, 9000)])
  waiting = at_the_line(:good)
  var verdicts = List<app.Phase>(), has_warned_after_writing = false
  for calls_before in 0..100 {
    replace_file([(1, 2500)])
    var state = copy waiting
    Fs.failing_calls = [calls_before]
    state.save_and_judge()
    Fs.failing_calls = []
    verdicts.push(state.app.phase)
    if record_file.load().best_ticks.get(1) == 2236 and state.save_failure is not none {
      has_warned_after_writing = true
    }

    state.save_on_quitting()
    expect record_file.load().best_ticks.get(1) == 2236
  }

  // Only if the very first read fails is the lap judged without the file.
  verdicts.dedup()
  expect verdicts == [:finished(:ahead(9000 - 2236)), :finished(:ahead(2500 - 2236))]
  expect has_warned_after_writing
}

test "a finish that never gets its turn at the file is judged by what's there when it gives up" {
  run_as_written()
  save_elsewhere([(1, 9000)])
  var state = at_the_line(:good)
  save_elsewhere([(1, 2500)])
  (contents, verdict, reason) = each(
    (`{"best_ticks":[[1,2300]]}`, records.Verdict.ahead(64), some("denied")),
    (`{"best_ticks":[[1,2000]]}`, :behind(236), none),
    ("shopping list", :ahead(9000 - 2236), some("JSON")),
  )

  // The save has to wait for its turn, and is then refused. The file changes while it waits.
  turns = Disk.draft_in_turn.calls.size
  Disk.draft_in_turn.answer_next(:failed(:busy))
  Disk.draft_in_turn.answer_next(:failed(:denied))
  _ = tasks.all(
    () => state.save_and_judge(),
    () => {
      while Disk.draft_in_turn.calls.size == turns { _ = tasks.sleep(1us) }
      Fs.write_file("/home/.local/state/buckled-plaza/records.json", contents)
    },
  )

  expect state.app.phase == :finished(verdict) and io.read_text(record_file.path()) == contents
  expect if reason is some(words) {
    state.save_failure?.contains(words) == true
  } else {
    state.save_failure is none
  }
}

test "a lap that isn't judged yet when the player quits is saved with its ghost" {
  run_as_written()
  var state = at_the_line(:good)
  state.save_on_quitting()
  expect record_file.load().best_ticks.get(1) == 2236
  expect record_file.load().ghosts.get(1) == recording_of(state.app.lap)
}

test "quitting puts a deleted file back only for a finish that's still waiting to be judged" {
  run_as_written()
  save_elsewhere([(1, 2000)])
  var state = at_the_line(:good)
  is_judged = each(true, false)
  if is_judged { state.save_and_judge() }
  io.remove(record_file.path())
  state.save_on_quitting()
  expect io.exists(record_file.path()) == not is_judged
  expect is_judged or record_file.load().best_ticks.get(1) == 2000
}

test "of copies that finish together, just one is told that the fastest time is its own best" {
  run_as_written()
  save_elsewhere([(1, 9000)])
  copies = [Rider.good, :late, :good].map(rider => at_the_line(rider))
  simulate(only: [], () => {
    phases = tasks.map(copies, waiting => {
      var state = copy waiting
      state.save_and_judge()
      state.app.phase
    })

    expect [phases[0], phases[2]].count(phase => phase is :finished(:ahead(_))) == 1
    expect phases.count(phase => phase == :finished(:behind(0))) == 1
  })

  expect record_file.load().best_ticks.get(1) == 2236
}

// Runs the game, chooses stage 1 and quits.
fn expect_no_ghost(best: Str) {
  Stdin.after(1s, "\x1b[D")
  Stdin.after(3s, "q")
  (screens, exit_code) = tasks.all(() => watch_screen(2s), () => main())
  screen = screens.last() else panic("nothing was drawn")
  expect exit_code == 0 and screen.contains("Best {best}")
  expect screen.contains("This best time has no ghost. Beat it to leave one.")
}

test "a ghost is kept between runs, and a slower lap leaves it" {
  run_as_written()
  var first = started()
  first.finish(:good)
  expect first.app.time_differences() is none
  var second = started()
  second.finish(:late)
  expect second.app.time_differences() == [0, 2, 3, 4, 5, 6, 8, 7, 9, 12, 11, 10, 11, 12]
  expect second.races(:good) and started().races(:good)
}

test "a lap from the keyboard is compared with the saved ghost, and takes its place" {
  run_as_written()
  var first = started()
  first.finish(:late)
  finish = finish_after(() => {})
  expect finish.results.contains("That's a new best for this stage, by 0.32 s!")
  expect started().app.ghost?.lap.ticks == 2304
}

test "the results compare me with a faster lap that another copy saved during mine" {
  run_as_written()
  var ours = started()
  ours.finish(:jumping)
  ours.app.restart()
  app.ride(edit ours.app, :late)
  var theirs = started()
  theirs.finish(:good)
  ours.save_and_judge()
  expect ours.app.phase == :finished(:behind(100))
  expect ours.app.time_differences() == [0, 2, 3, 4, 5, 6, 8, 7, 9, 12, 11, 10, 11, 12]
  expect ours.races(:good)
}

test "a time that's saved without a ghost counts, and gets one only when it's beaten" {
  run_as_written()
  record_file.save(Records.new())
  io.save(record_file.path(), `{"best_ticks":[[1,2336]]}`)
  expect_no_ghost("23.36 s")
  var state = started()
  state.finish(:late)
  expect state.app.phase == :finished(:behind(0)) and started().app.ghost is none
  state.app.restart()
  state.finish(:good)
  expect state.app.phase == :finished(:ahead(100)) and state.app.time_differences() is none
  expect state.races(:good) and started().races(:good)
}

test "a ghost that's damaged, or whose time was changed, is missing, and the time is kept" {
  run_as_written()
  var state = started()
  state.finish(:good)
  (from, to, best) = each(
    ("[1,2236]", "[1,2000]", "20.00 s"),
    ("[1,2236]", "[1,2500]", "25.00 s"),
    ("crouch", "push", "22.36 s"),
    ("crouch", "stand", "22.36 s"),
  )
  io.save(record_file.path(), io.read_text(record_file.path()).replace(from, to))
  expect_no_ghost(best)
}

test "a time whose saved moves don't cross the stage is kept, and its ghost is missing" {
  run_as_written()

  // Players have such times, from a version in which these hops paid off.
  var saved = Records.new()
  _ = saved.add(1, 2153, Frozen.of(json.encode_raw(moves_of(many_hops))))
  record_file.save(saved)
  expect_no_ghost("21.53 s")
  expect record_file.load() == saved
}

test "a ghost that can't be saved is raced, and is saved with its time on quitting" {
  run_as_written()
  var state = started()
  state.finish(:late)
  free_bytes = replace(edit Fs.free_bytes, 0)
  state.app.restart()
  state.finish(:good)
  expect state.screen(24).contains("Your times aren't saved")
  expect state.races(:good) and started().races(:late)
  Fs.free_bytes = free_bytes
  state.save_on_quitting()
  expect started().races(:good)
}

// Crosses the line in the good rider's time, but with two more moves, which cancel out.
const tying = by_keys("0w 0s {good_keys}")

test "of equal times, the one that was saved first stands, even if the other was ridden first" {
  run_as_written()
  var ours = at_the_line(tying), theirs = started()
  expect ours.app.lap.ticks == 2236
  free_bytes = replace(edit Fs.free_bytes, 0)
  ours.save_and_judge()
  Fs.free_bytes = free_bytes
  expect not ours.races(:good)
  theirs.finish(:good)
  ours.app.restart()
  ours.finish(:late)
  expect ours.app.ghost?.lap == theirs.app.lap and ours.save_failure is none
  expect ours.races(:good) and started().races(:good)
}

test "of copies that finish together, the ghost is the lap that was told it's the best" {
  run_as_written()
  save_elsewhere([(1, 9000)])
  copies = [at_the_line(:good), at_the_line(tying), at_the_line(:late)]
  simulate(only: [], () => {
    apps = tasks.map(copies, waiting => {
      var state = copy waiting
      state.save_and_judge()
      state.app
    })

    winner = if apps[0].phase is :finished(:ahead(_)) { 0 } else { 1 }
    expect started().app.ghost?.lap == apps[winner].lap
    expect apps[1 - winner].ghost?.lap == apps[winner].lap
  })
}

// Returns the screen as it's drawn at 80 columns, with any warning.
fn State.screen(take self, rows: Int) -> Text {
  var session = ui.Session.new((80, rows))
  edit state = self
  session
    .render((edit provider) => with ui.View = edit provider {
      view.show(edit state.app)
      state.warn_if_unsaved()
    })
    .text()
}

test "my last lap isn't kept between runs" {
  run_as_written()
  var first = started()
  first.finish(:jumping)
  var second = started()
  second.finish(:late)
  screen = second.screen(24)
  expect screen.contains("a new best for this stage, by 1.23 s!")
    and not screen.contains("last lap")
}

test "a lap that another copy saves during mine isn't my last lap" {
  run_as_written()
  var ours = started()
  ours.finish(:jumping)
  ours.app.next_lap()
  ours.app.choose_stage(1)
  app.ride(edit ours.app, :late)
  var theirs = started()
  theirs.finish(:good)
  ours.save_and_judge()
  expect ours.screen(24).contains(
    "That's 1.00 s behind this stage's best.\n1.23 s faster than your last lap (24.59 s).\n"
  )
}

test "a lap that couldn't be saved is my last lap, and its line gives way on a low screen" {
  run_as_written()
  Fs.free_bytes = 0
  var state = started()
  state.finish(:good)
  state.app.restart()
  state.finish(:recovering)
  screen = state.screen(24)
  expect screen.lines()[3] == "67.35 s slower than your last lap (22.36 s)."
  expect screen.lines()[10..13].join("\n").count(" s") == 14
  for words in ["█", "│14▼", "+2.2 -4.0", "q quit", "Your times aren't saved", "disk is full"] {
    expect screen.contains(words)
  }

  expect not screen.contains("…")

  // With 12 rows, there's no room for the last lap's line or for the time results.
  expect state.screen(12).trim_end() == """
    Buckled Plaza   Stage 1 of 2   Best 22.36 s                  31.8 km/h   89.71 s

    Across in 89.71 s. That's 67.35 s behind this stage's best.
    ▲ Hump 6 gave the most: +10.8 km/h.
    ▼ Hump 14 took the most: -4.0 km/h.

    Speed across the plaza, at most 36.5 km/h, and each hump's gain:
    │1   │2   │3    │4   │5    │6▲   │7   │8    │9   │10    │11   │12   │13  │14▼
    -1.4 -1.2 -1.1  +0.6 +0.3  +10.8 -0.1 +2.2  +1.7 +1.9   +2.3  -0.2  +2.2 -4.0
    enter let the roots grow  r ride this stage again  q quit
    Your times aren't saved: "/home/.local/state/buckled-plaza/records.json": the
    disk is full
    """
}

test "two laps from the keyboard are compared, if the line fits beside the warning" {
  run_as_written()
  set_time_limit(120s)
  Fs.free_bytes = 0
  (rows, fits) = each((24, true), (20, true), (19, false))
  Terminal.rows = rows
  type_a_lap(1s, :good)
  Stdin.after(31s, "r")
  type_a_lap(32s, :good)
  Stdin.after(63s, "q")
  (screens, _) = tasks.all(
    () => {
      _ = tasks.sleep(54s)
      watch_screen(5s)
    },
    () => main(),
  )

  results = screens.last() else panic("nothing was drawn")
  expect results.contains("That ties") and results.contains("Your times aren't saved")
  expect results.contains("The same time as your last lap.") == fits
  expect fits or screens.all(screen => not screen.contains("last lap"))
}
