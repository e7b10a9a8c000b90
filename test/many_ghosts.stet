// Times the built program, PROGRAM, as it starts and as it finishes a lap, with ghosts on 1,000
// stages.
import exec
import io
import json
import net
import settings
import tasks
import extra/tui
import /src/ghost { recording_of }
import /src/lap { Lap }
import /src/plaza { Plaza }
import /src/records { Records }

const stages = 1000
const time_allowed = 500ms

// Keeps still until `from_tick`, and then pumps across the stage.
fn pumped(stage: plaza.Stage, from_tick: Int = 0) -> Lap {
  var current = Lap(Plaza(stage))
  while current.outcome is none {
    speed = current.skater.speed()
    ahead = current.plaza.ground_at(current.skater.x() + speed * 120 / 1000)
    is_standing = current.ticks >= from_tick and ahead.tangent.up * speed > 0
    current.make_move(if is_standing { :stand } else { :crouch })
    current.tick()
  }

  current
}

// The first stage's ghost is slow, so that a lap there beats it and has to be saved.
fn many_ghosts() -> Records {
  var all = Records.new()
  for stage in 1..=stages {
    best = pumped(stage, if stage == 1 { 3000 } else { 0 })
    _ = all.add(stage, best.ticks, recording_of(best))
  }

  all
}

// Plays the program's output on `screen`, which is a terminal emulator, until that's as wanted.
fn wait_until(terminal: net.Conn, edit screen: tui.Pane, is_wanted: fn(Str) -> Bool) {
  while not is_wanted(screen.frame(0).text()) {
    output = tasks.limit_waits(20s, () => terminal.next()) catch _ { none }
    _ = screen.push(output else panic("it stopped at {screen.frame(0).text()}"))
  }
}

// The header ends with the clock, as in "22.36 s".
fn clock(text: Str) -> Int? {
  words = (try text.lines().first()).words().list()
  (try words.get(words.size - 2)).replace(".", "").to_int()
}

// Keys go by the game's own clock, so a slow machine doesn't spoil the rhythm.
fn type_lap(terminal: net.Conn, edit screen: tui.Pane, plan: Lap) {
  terminal.add("\r".bytes)
  for timed in plan.moves {
    wait_until(
      terminal,
      edit screen,
      text => clock(text) is some(ticks) and ticks >= timed.tick - 1,
    )
    terminal.add(if timed.move is :stand { "w".bytes } else { "s".bytes })
  }
}

fn check_time(what: Str, since: MonotonicTime) {
  taken = Clock.monotonic() - since
  Console.print("{what} took {taken}")
  if taken >= time_allowed { panic("{what} took {taken}") }
}

fn play() {
  program = settings.program("PROGRAM") else panic("PROGRAM isn't set")
  options = exec.Start {
    input: :terminal,
    output: :terminal,
    rows: 24,
    columns: 80,
    settings: [
      exec.EnvVar { name: "XDG_STATE_HOME", value: "." },
      exec.EnvVar { name: "HOME", value: "." },
    ],
    input_permit: exec.any_input(),
  }

  started_at = Clock.monotonic()
  :started(child) = exec.start(program, options) else panic("it didn't start")
  terminal = Exec.stream(child, :input) else panic("it has no terminal")
  var screen = tui.Pane.new(80, 24, 0)
  wait_until(terminal, edit screen, text => text.contains("Stage {stages + 1} of"))
  check_time("starting", started_at)
  for stage in reverse 1..=stages {
    terminal.add("\x1b[D".bytes)
    wait_until(terminal, edit screen, text => text.contains("Stage {stage} of"))
  }

  type_lap(terminal, edit screen, pumped(1))
  var last_riding_frame = Clock.monotonic()
  wait_until(terminal, edit screen, text => {
    if text.contains("pause") and not text.contains("Across") {
      last_riding_frame = Clock.monotonic()
    }

    text.contains("new best") and text.contains("Won most time")
  })

  check_time("finishing", last_riding_frame)
  terminal.add("q".bytes)

  // Read to the end, since it can't end while the terminal's buffer is full.
  while tasks.limit_waits(10s, () => terminal.next()) is not none {}
  if not exec.wait_for_end(child) is :exited(0) { panic("it didn't end cleanly") }
}

fn main() {
  io.make_folders("buckled-plaza")
  io.save("buckled-plaza/records.json", json.encode(many_ghosts()))
  play()
  saved = json.decode_saved<Records>(io.read("buckled-plaza/records.json"))
  for stage in 1..=stages {
    if saved.ghost_on(Plaza(stage)) is none { panic("stage {stage} has lost its ghost") }
  }
}
