// The state of the game. This module knows nothing about the screen.
import ./lap { Lap, Move, is_fair_change, is_fresh }
import ./plaza { Plaza, Stage }
import ./records { Records, Verdict }

pub type Phase = ready | riding | paused | finished(Verdict) | stalled

pub type App {
  pub readonly records: Records,
  pub readonly lap: Lap,
  pub readonly phase: Phase = :ready,
}
  // No key gives the rider free speed: a lap goes on by its rules, or begins again from rest.
  claim every method { is_fair_change(old @lap, @lap) or is_fresh(@lap) }

pub fn App.new(take saved: Records) -> App {
  App { lap: Lap(Plaza(saved.newest_stage())), records: saved }
}

// Rolls off the ramp, or carries on after a pause.
pub fn App.go(edit self) {
  if @phase is :ready | :paused { @phase = :riding }
}

pub fn App.pause(edit self) {
  if @phase is :riding { @phase = :paused }
}

pub fn App.make_move(edit self, move: Move) {
  if @phase is :riding { @lap.make_move(move) }
}

pub fn App.tick(edit self) {
  // Only a finish sets a time, and it counts on the stage that was ridden and no other.
  claim @lap.plaza == old @lap.plaza
  claim if old @phase is :riding and @lap.outcome == some(:finished) {
    @records.best_ticks.get(@lap.plaza.stage)
      == min((old @records).best_ticks.get(@lap.plaza.stage) else @lap.ticks, @lap.ticks)
  } else {
    @records == old @records
  }

  claim every other: Stage {
    other == @lap.plaza.stage
      or @records.best_ticks.get(other) == (old @records).best_ticks.get(other)
  }

  if @phase is not :riding { return }
  @lap.tick()
  outcome = @lap.outcome else return
  @phase = match outcome {
    :finished => :finished(@records.add(@lap.plaza.stage, @lap.ticks))
    :stalled => :stalled
  }
}

// Goes back to the top of the ramp, on the same stage.
pub fn App.restart(edit self) { @wait_at(@lap.plaza.stage) }

// The roots grow after a lap that was finished.
pub fn App.next_lap(edit self) {
  if @phase is :finished(_) { @wait_at(plaza.stage_after(@lap.plaza.stage)) }
}

// Before a lap, the player can go to any stage that the roots have reached.
pub fn App.choose_stage(edit self, wanted: Int) {
  if @phase is :ready and 1 <= wanted <= @records.newest_stage() { @wait_at(wanted) }
}

fn App.wait_at(edit self, stage: Stage) { (@lap, @phase) = (Lap(Plaza(stage)), :ready) }
