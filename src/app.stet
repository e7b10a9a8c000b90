// The state of the game. This module knows nothing about the screen.
import ./ghost { Ghost, recording_of, replay }
import ./lap { Lap, Move, is_fair_change, is_fresh }
import ./plaza { Plaza, Stage }
import ./records { Records, Ticks, Verdict, faster, is_verdict_on, standing_ghost }

// A lap that has crossed the line is `judging` until the file has been read, since another copy of
// the game may have saved a faster time.
pub type Phase = ready | riding | paused | judging | finished(Verdict) | stalled

data LapTime { stage: Stage, ticks: Size }

// `ticks_lost` is this lap's time minus the last one's, so it's negative for a faster lap.
pub data LastLapGap { last_ticks: Size, ticks_lost: Int }

pub type App {
  pub readonly records: Records,
  pub readonly lap: Lap,
  pub readonly phase: Phase = :ready,
  // The best lap on this stage. After a finish, it's the one that the verdict was judged against.
  pub readonly ghost: Ghost?,
  pub readonly shows_ghost: Bool = true,
  // The latest lap that was finished before this one. It's never saved.
  last_lap: LapTime? = none,
}
  // No key gives the rider free speed: a lap goes on by its rules, or begins again from rest.
  claim every method { is_fair_change(old @lap, @lap) or is_fresh(@lap) }

  // **Only a finished lap changes the best times.** It waits to be judged, and nothing else gives
  // it a verdict.
  claim every method except [judge] {
    identical(@records, old @records)
      and (if old @phase is :judging { self == old self })
      and (if @phase is :finished(_) {
        @phase == old @phase and @lap == old @lap and @ghost == old @ghost
      })
  }

  // The phase, which chooses the screen, is true to the lap.
  claim match @phase {
    :ready => is_fresh(@lap)
    :riding | :paused => @lap.outcome is none
    :judging => @lap.outcome == some(:finished)
    :finished(_) => @lap.outcome == some(:finished) and @records.best_ticks.has(@lap.plaza.stage)
    :stalled => @lap.outcome == some(:stalled)
  }

  // No stage is ridden before the roots have grown to it.
  claim @records.has_reached(@lap.plaza.stage)

  // **The ghost is the one that's kept with this stage's best time,** or else the verdict's.
  claim if @phase is :finished(verdict) {
    if @ghost is some(rival) {
      rival.lap.plaza == @lap.plaza
        and Ticks.of(rival.lap.ticks) is some(best)
        and is_verdict_on(verdict, @lap.ticks, best)
    }
  } else {
    @ghost == @records.ghost_on(@lap.plaza)
  }

  claim every method except [toggle_ghost] { @shows_ghost == old @shows_ghost }

  // A finished lap becomes the last lap when another begins, and nothing else replaces it.
  claim every method {
    @last_lap
      == if old @lap.outcome == some(:finished) and @lap != old @lap {
        some(LapTime { stage: old @lap.plaza.stage, ticks: old @lap.ticks })
      } else {
        old @last_lap
      }
  }

// The type's claims make that a fresh lap, on this stage's ground.
spec fn App.is_ready_on(self, stage: Int) -> Bool { @phase is :ready and @lap.plaza.stage == stage }

pub fn App.new(take saved: Records) -> App {
  claim result.records == saved and result.is_ready_on(saved.newest_stage())
  claim result.last_lap is none

  place = Plaza(saved.newest_stage())
  App { ghost: saved.ghost_on(place), lap: Lap(place), records: saved }
}

// Rolls off the ramp, or carries on after a pause.
pub fn App.go(edit self) {
  claim @lap == old @lap
  claim @phase == if old @phase is :ready | :paused { :riding } else { old @phase }

  if @phase is :ready | :paused { @phase = :riding }
}

pub fn App.pause(edit self) {
  claim @lap == old @lap
  claim @phase == if old @phase is :riding { :paused } else { old @phase }

  if @phase is :riding { @phase = :paused }
}

pub fn App.toggle_ghost(edit self) {
  claim @lap == old @lap and @phase == old @phase and @ghost == old @ghost
  claim (@shows_ghost != old @shows_ghost) == (@phase is :ready | :riding | :paused)

  if @phase is :ready | :riding | :paused { @shows_ghost = not @shows_ghost }
}

pub fn App.make_move(edit self, move: Move) {
  claim is_fair_change(old @lap, @lap) and @lap.ticks == old @lap.ticks and @phase == old @phase
  claim if @phase is not :riding { @lap == old @lap }

  if @phase is :riding { @lap.make_move(move) }
}

pub fn App.tick(edit self) {
  claim @lap.plaza == old @lap.plaza

  // The clock runs just while riding, and the ride goes on until the lap is over.
  claim if old @phase is :riding {
    is_fair_change(old @lap, @lap) and @lap.ticks == old @lap.ticks + 1 and @phase is not :paused
  } else {
    self == old self
  }

  if @phase is not :riding { return }
  @lap.tick()
  outcome = @lap.outcome else return
  @phase = match outcome {
    :finished => :judging
    :stalled => :stalled
  }
}

// The best times, counting a lap that's still waiting to be judged.
pub fn App.times_to_save(self) -> Records {
  claim every stage: Stage {
    result.best_ticks.get(stage) == faster(@records.best_ticks.get(stage), @new_time_on(stage))
  }

  claim every stage: Stage {
    result.ghosts.get(stage)
      == if @is_new_best(stage, @records.best_ticks.get(stage)) {
        some(recording_of(@lap))
      } else {
        @records.ghosts.get(stage)
      }
  }

  var times = copy @records
  if @phase is :judging {
    _ = times.add(@lap.plaza.stage, @lap.ticks, recording_of(@lap))
  }

  times
}

// Only a finish sets a time, and it counts on the stage that was ridden and no other.
spec fn App.new_time_on(self, stage: Stage) -> Int? {
  if @phase is :judging and stage == @lap.plaza.stage { @lap.ticks } else { none }
}

spec fn App.is_new_best(self, stage: Stage, best: Ticks?) -> Bool {
  @new_time_on(stage) is some(ticks) and (best is none or best is some(before) and ticks < before)
}

// `found` is what the file held just before this lap was saved.
pub fn App.judge(edit self, found: Records) {
  claim @lap == old @lap
  claim if old @phase is not :judging { self == old self }

  // **The verdict** compares this lap's time with the faster of the two bests on its own stage.
  spec known = (old @records).best_ticks.get(old @lap.plaza.stage)
  spec saved = found.best_ticks.get(old @lap.plaza.stage)
  claim if old @phase is :judging {
    @phase is :finished(verdict) and is_verdict_on(verdict, @lap.ticks, faster(known, saved))
  }

  // The ghost is left as the lap that set that time, whichever one was raced.
  claim if old @phase is :judging {
    if standing_ghost(old @records, found, @lap.plaza.stage) is some(recording)
        and faster(known, saved) is some(best) {
      @ghost == replay(recording, @lap.plaza, best)
    } else {
      @ghost is none
    }
  }

  // **No lap is called the best if a time as fast was already saved.**
  claim if old @phase is :judging and saved is some(best) and best <= @lap.ticks {
    @phase is :finished(:behind(_))
  }

  // Each stage is left with the fastest of the time that was known, the one found and this lap's.
  claim if old @phase is :judging {
    every stage: Stage {
      @records.best_ticks.get(stage) == faster(
        faster((old @records).best_ticks.get(stage), found.best_ticks.get(stage)),
        (old self).new_time_on(stage),
      )
    }
  }

  // **Each time keeps its own lap's ghost.** This lap leaves one only if it beats both bests.
  claim if old @phase is :judging {
    every stage: Stage {
      best = faster((old @records).best_ticks.get(stage), found.best_ticks.get(stage))
      @records.ghosts.get(stage)
        == if (old self).is_new_best(stage, best) {
          some(recording_of(@lap))
        } else {
          standing_ghost(old @records, found, stage)
        }
    }
  }

  if @phase is not :judging { return }
  @records.merge(found)
  @ghost = @records.ghost_on(@lap.plaza)
  @phase = :finished(@records.add(@lap.plaza.stage, @lap.ticks, recording_of(@lap)))
}

// The time that each hump won or lost, against the lap that the verdict was judged against.
pub fn App.time_differences(self) -> List<Int>? {
  claim (result is not none) == (@phase is :finished(_) and @ghost is not none)

  // **The differences add up to exactly the verdict's margin.**
  claim if result is some(differences) {
    @phase is :finished(:ahead(won)) and differences.sum() == -won
      or @phase is :finished(:behind(lost)) and differences.sum() == lost
  }

  if @phase is :finished(_) { @ghost?.differences(@lap) } else { none }
}

// How a finish compares with the last lap, if that was on the same stage.
pub fn App.last_lap_gap(self) -> LastLapGap? {
  // **A time is never compared with one from another stage.**
  claim (result is not none)
    == (@phase is :finished(_) and @last_lap is some(last) and last.stage == @lap.plaza.stage)

  // **The margin is exactly the difference between the two laps' times.**
  claim if result is some(gap) {
    @last_lap?.ticks == gap.last_ticks and gap.last_ticks + gap.ticks_lost == @lap.ticks
  }

  last = try @last_lap
  if @phase is not :finished(_) or last.stage != @lap.plaza.stage { return none }
  LastLapGap { last_ticks: last.ticks, ticks_lost: @lap.ticks - last.ticks }
}

// Goes back to the top of the ramp, on the same stage.
pub fn App.restart(edit self) {
  claim old @phase is :judging or @is_ready_on(old @lap.plaza.stage)

  if @phase is not :judging { @wait_at(@lap.plaza.stage) }
}

// The roots grow after a lap that was finished.
pub fn App.next_lap(edit self) {
  claim if old @phase is :finished(_) {
    @is_ready_on(min(old @lap.plaza.stage + 1, plaza.last_stage))
  } else {
    self == old self
  }

  if @phase is :finished(_) { @wait_at(plaza.stage_after(@lap.plaza.stage)) }
}

// Before a lap, the player can go to any stage that the roots have reached.
pub fn App.choose_stage(edit self, wanted: Int) {
  claim if old @phase is :ready
      and 1 <= wanted <= plaza.last_stage
      and @records.has_reached(wanted) {
    @is_ready_on(wanted)
  } else {
    self == old self
  }

  if @phase is :ready and 1 <= wanted <= @records.newest_stage() { @wait_at(wanted) }
}

fn App.wait_at(edit self, stage: Stage) {
  proved require @records.has_reached(stage) and @phase is not :judging
  claim @is_ready_on(stage)

  if @phase is :finished(_) {
    @last_lap = LapTime { stage: @lap.plaza.stage, ticks: @lap.ticks }
  }

  (@lap, @phase) = (Lap(Plaza(stage)), :ready)
  @ghost = @records.ghost_on(@lap.plaza)
}
