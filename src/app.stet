// The state of the game. This module knows nothing about the screen.
import ./lap { Lap, Move }
import ./plaza { Plaza, Stage }

pub type Phase = ready | riding | paused | over

pub type App { pub readonly lap: Lap, pub readonly phase: Phase = :ready }

pub fn App.new() -> App { App { lap: Lap(Plaza(1)) } }

// Rolls off the ramp, or carries on after a pause.
pub fn App.go(edit self) {
  if @phase is :ready | :paused { @phase = :riding }
}

pub fn App.pause(edit self) {
  if @phase is :riding { @phase = :paused }
}

pub fn App.make_move(edit self, move: Move) {
  if @phase is :riding { @lap.make_move(move) }
}

pub fn App.tick(edit self) {
  if @phase is not :riding { return }
  @lap.tick()
  if @lap.outcome is not none { @phase = :over }
}

// Goes back to the top of the ramp, on the same stage.
pub fn App.restart(edit self) { @wait_at(@lap.plaza.stage) }

// The roots grow after a lap that was finished.
pub fn App.next_lap(edit self) {
  stage = @lap.plaza.stage
  @wait_at(if @lap.outcome == some(:finished) { plaza.stage_after(stage) } else { stage })
}

fn App.wait_at(edit self, stage: Stage) { (@lap, @phase) = (Lap(Plaza(stage)), :ready) }
