// The state of the game. This module knows nothing about the screen.
import ./lap { Lap, Move }
import ./plaza { Plaza }

pub type Phase = ready | riding | paused | over

pub type App { pub readonly lap: Lap, pub readonly phase: Phase = :ready }

pub fn App.new() -> App { App { lap: Lap(Plaza.new()) } }

// Rolls off the ramp, or carries on after a pause.
pub fn App.go(edit self) {
  if @phase is :ready | :paused { @phase = :riding }
}

pub fn App.pause(edit self) {
  if @phase is :riding { @phase = :paused }
}

pub fn App.make_move(edit self, move: Move) {
  if @phase is :riding { @lap.make_move(move) }
}

pub fn App.tick(edit self) {
  if @phase is not :riding { return }
  @lap.tick()
  if @lap.outcome is not none { @phase = :over }
}

// Goes back to the top of the ramp.
pub fn App.restart(edit self) { (@lap, @phase) = (Lap(Plaza.new()), :ready) }
