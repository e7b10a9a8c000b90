// The best time on each stage, and its ghost. Times on different stages are never compared.
import json { Json }
import ./ghost { Ghost, Recording }
import ./plaza { Plaza, Stage }

pub type Ticks = Int where 1 <= it <= 1 << 56

pub type Records {
  pub readonly best_ticks: Map<Stage, Ticks>,
  // A time may have none, since early versions of the game saved only times.
  pub readonly ghosts: Map<Stage, Recording> = Map(),
}

pub Records is Json { is_saved = true }

pub fn Records.new() -> Records { Records { best_ticks: Map() } }

// `ahead` and `behind` hold the difference from the best time before this one. A tie is behind
// by 0.
pub type Verdict = first | ahead(Size) | behind(Size)

// `best` is the stage's best time before this one.
pub spec fn is_verdict_on(verdict: Verdict, ticks: Int, best: Ticks?) -> Bool {
  before = best else return verdict is :first
  match verdict {
    :first => false
    :ahead(margin) => ticks < before and margin == before - ticks
    :behind(margin) => ticks >= before and margin == ticks - before
  }
}

pub fn Records.add(edit self, stage: Stage, ticks: Ticks, recording: Recording? = none) -> Verdict {
  // **Only the same stage.** A time is judged by that stage's best, and changes no other.
  claim is_verdict_on(result, ticks, (old @best_ticks).get(stage))
  claim @best_ticks.get(stage) == faster((old @best_ticks).get(stage), ticks)
  claim every other: Stage {
    other == stage or @best_ticks.get(other) == (old @best_ticks).get(other)
  }

  // No best time is lost, or gets slower.
  claim every kept, best in old @best_ticks { @best_ticks.get(kept) is some(now) and now <= best }

  // **The ghost changes just when its time does,** and becomes that lap's.
  claim every other: Stage {
    @ghosts.get(other)
      == if other == stage and result is not :behind(_) {
        recording
      } else {
        (old @ghosts).get(other)
      }
  }

  previous = @best_ticks.get(stage)
  if previous is some(best) and best <= ticks { return :behind(ticks - best) }
  @put(stage, ticks, recording)
  if previous is some(best) { :ahead(best - ticks) } else { :first }
}

// Keeps the faster time on each stage, with its ghost. Of equal times, the saved one stands.
pub fn Records.merge(edit self, saved: Records) {
  claim every stage: Stage {
    @best_ticks.get(stage) == faster((old @best_ticks).get(stage), saved.best_ticks.get(stage))
  }

  claim every stage: Stage { @ghosts.get(stage) == standing_ghost(old self, saved, stage) }

  for stage, ticks in saved.best_ticks {
    if @best_ticks.get(stage) is some(best) and best < ticks { continue }
    @put(stage, ticks, saved.ghosts.get(stage))
  }
}

// Whether any of these times is missing from `saved`, or is faster than the one there.
pub fn Records.adds_to(self, saved: Records) -> Bool {
  claim result == any stage: Stage {
    faster(@best_ticks.get(stage), saved.best_ticks.get(stage)) != saved.best_ticks.get(stage)
  }

  @best_ticks.any(
    (stage, ticks) => not (saved.best_ticks.get(stage) is some(best) and best <= ticks)
  )
}

// A time and its ghost are only ever replaced together.
fn Records.put(edit self, stage: Stage, ticks: Ticks, recording: Recording?) {
  @best_ticks[stage] = ticks
  if recording is some(moves) { @ghosts[stage] = moves } else { _ = @ghosts.swap_remove(stage) }
}

// The ghost that goes with the faster time, or with the saved one if they're equal.
pub spec fn standing_ghost(ours: Records, saved: Records, stage: Stage) -> Recording? {
  theirs = saved.best_ticks.get(stage)
  if theirs is not none and faster(ours.best_ticks.get(stage), theirs) == theirs {
    saved.ghosts.get(stage)
  } else {
    ours.ghosts.get(stage)
  }
}

pub spec fn faster(a: Ticks?, b: Ticks?) -> Ticks? {
  if a is some(first) and b is some(second) { min(first, second) } else { a else b }
}

// A saved ghost that doesn't cross its stage in exactly its time counts as missing.
pub fn Records.ghost_on(self, place: Plaza) -> Ghost? {
  claim if result is some(found) {
    found.lap.plaza == place and @best_ticks.get(place.stage) == found.lap.ticks
  }

  ghost.replay(try @ghosts.get(place.stage), place, try @best_ticks.get(place.stage))
}

// The roots have grown one stage past the latest that was finished.
pub fn Records.newest_stage(self) -> Stage {
  claim every stage: Stage { (stage <= result) == @has_reached(stage) }

  plaza.stage_after(@best_ticks.keys().max() else return 1)
}

pub spec fn Records.has_reached(self, stage: Int) -> Bool {
  stage == 1 or any finished, _ in @best_ticks { stage <= finished + 1 }
}

test "a time is compared with its own stage's best, and a tie doesn't beat it" {
  var records = Records.new()
  expect records.newest_stage() == 1
  expect records.add(2, 2000) == :first
  expect records.add(1, 2500) == :first
  expect records.add(1, 2400) == :ahead(100)
  expect records.add(1, 2400) == :behind(0)
  expect records.add(2, 2100) == :behind(100)
  expect records.best_ticks == Map.of_pairs([(1, 2400), (2, 2000)]) and records.newest_stage() == 3
}
