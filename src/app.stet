// The state of the game. This module knows nothing about the screen.
import ./lap { Lap, Move, is_fair_change, is_fresh }
import ./plaza { Plaza, Stage }
import ./records { Records, Verdict, is_verdict_on }

pub type Phase = ready | riding | paused | finished(Verdict) | stalled

pub type App {
  pub readonly records: Records,
  pub readonly lap: Lap,
  pub readonly phase: Phase = :ready,
}
  // No key gives the rider free speed: a lap goes on by its rules, or begins again from rest.
  claim every method { is_fair_change(old @lap, @lap) or is_fresh(@lap) }

  // **Only riding changes the best times.**
  claim every method except [tick] { identical(@records, old @records) }

  // The phase, which chooses the screen, is true to the lap.
  claim match @phase {
    :ready => is_fresh(@lap)
    :riding | :paused => @lap.outcome is none
    :finished(_) => @lap.outcome == some(:finished) and @records.best_ticks.has(@lap.plaza.stage)
    :stalled => @lap.outcome == some(:stalled)
  }

  // No stage is ridden before the roots have grown to it.
  claim @records.has_reached(@lap.plaza.stage)

// The type's claims make that a fresh lap, on this stage's ground.
spec fn App.is_ready_on(self, stage: Int) -> Bool { @phase is :ready and @lap.plaza.stage == stage }

pub fn App.new(take saved: Records) -> App {
  claim result.records == saved and result.is_ready_on(saved.newest_stage())

  App { lap: Lap(Plaza(saved.newest_stage())), records: saved }
}

// Rolls off the ramp, or carries on after a pause.
pub fn App.go(edit self) {
  claim @lap == old @lap
  claim @phase == if old @phase is :ready | :paused { :riding } else { old @phase }

  if @phase is :ready | :paused { @phase = :riding }
}

pub fn App.pause(edit self) {
  claim @lap == old @lap
  claim @phase == if old @phase is :riding { :paused } else { old @phase }

  if @phase is :riding { @phase = :paused }
}

pub fn App.make_move(edit self, move: Move) {
  claim is_fair_change(old @lap, @lap) and @lap.ticks == old @lap.ticks and @phase == old @phase
  claim if @phase is not :riding { @lap == old @lap }

  if @phase is :riding { @lap.make_move(move) }
}

pub fn App.tick(edit self) {
  // Only a finish sets a time, and it counts on the stage that was ridden and no other.
  claim @lap.plaza == old @lap.plaza
  claim if old @phase is :riding and @lap.outcome == some(:finished) {
    @records.best_ticks.get(@lap.plaza.stage)
      == min((old @records).best_ticks.get(@lap.plaza.stage) else @lap.ticks, @lap.ticks)
  } else {
    @records == old @records
  }

  claim every other: Stage {
    other == @lap.plaza.stage
      or @records.best_ticks.get(other) == (old @records).best_ticks.get(other)
  }

  // The clock runs just while riding, and the ride goes on until the lap is over.
  claim if old @phase is :riding {
    is_fair_change(old @lap, @lap) and @lap.ticks == old @lap.ticks + 1 and @phase is not :paused
  } else {
    self == old self
  }

  // **The verdict** compares this lap's time with what was the best on its own stage.
  claim if old @phase is :riding and @phase is :finished(verdict) {
    is_verdict_on(verdict, @lap.ticks, (old @records).best_ticks.get(@lap.plaza.stage))
  }

  if @phase is not :riding { return }
  @lap.tick()
  outcome = @lap.outcome else return
  @phase = match outcome {
    :finished => :finished(@records.add(@lap.plaza.stage, @lap.ticks))
    :stalled => :stalled
  }
}

// Goes back to the top of the ramp, on the same stage.
pub fn App.restart(edit self) {
  claim @is_ready_on(old @lap.plaza.stage)

  @wait_at(@lap.plaza.stage)
}

// The roots grow after a lap that was finished.
pub fn App.next_lap(edit self) {
  claim if old @phase is :finished(_) {
    @is_ready_on(min(old @lap.plaza.stage + 1, plaza.last_stage))
  } else {
    self == old self
  }

  if @phase is :finished(_) { @wait_at(plaza.stage_after(@lap.plaza.stage)) }
}

// Before a lap, the player can go to any stage that the roots have reached.
pub fn App.choose_stage(edit self, wanted: Int) {
  claim if old @phase is :ready
      and 1 <= wanted <= plaza.last_stage
      and @records.has_reached(wanted) {
    @is_ready_on(wanted)
  } else {
    self == old self
  }

  if @phase is :ready and 1 <= wanted <= @records.newest_stage() { @wait_at(wanted) }
}

fn App.wait_at(edit self, stage: Stage) {
  proved require @records.has_reached(stage)
  claim @is_ready_on(stage)

  (@lap, @phase) = (Lap(Plaza(stage)), :ready)
}
