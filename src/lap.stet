// One ride across the plaza, against the clock.
import json { Json }
import ./plaza { Plaza }
import ./skater { Landing, Skater, is_at_start, is_fair_jump, is_fair_tick, ticks_per_second }
import ./speed_trace { Trace, adds_hollows, adds_speeds }
import ./units { Speed, centimeter }

// A board that stays slower than this for so long has stalled. One that's only turning round on a
// slope is slow for much less time.
const crawl = 15 * centimeter
const stall_ticks = 3 * ticks_per_second / 2

// These are all that a player can do. There's no push.
pub type Move = crouch | stand | jump

// `tick` is what the clock read when the move was made.
pub data TimedMove { tick: Size, move: Move }

pub TimedMove is Json { is_saved = true }

pub type Outcome = finished | stalled

pub type Lap {
  pub readonly plaza: Plaza,
  pub readonly skater: Skater,
  pub readonly ticks: Size = 0,
  pub readonly outcome: Outcome? = none,
  pub readonly speed_trace: Trace = Trace.new(),
  // The highest speed so far, in any direction.
  pub readonly top_speed: Speed = 0,
  // With the tick at which it happened.
  pub readonly last_landing: (Landing, Size)? = none,
  // Each move that changed anything, which is all that it takes to ride this lap again.
  pub readonly moves: List<TimedMove> = [],
  // The tick at which each hump so far was crossed.
  pub readonly crossings: List<Size> = [],
  crawling_ticks: Size = 0,
}
  claim (@outcome == some(:finished)) == (@skater.x() >= plaza.finish)
  claim every method { is_fair_change(old self, self) }

  // **The top speed is the highest that the rider has had,** after any move or tick.
  claim @top_speed >= @skater.speed().abs()
  claim every method { @top_speed == max(old @top_speed, @skater.speed().abs()) }

  // A finished lap has a gain for every hump, and no lap has one for a hump that isn't there.
  claim match @outcome {
    none => @speed_trace.hollows.size <= @plaza.humps.size
    some(:finished) => @speed_trace.hollows.size == @plaza.humps.size + 1
    some(:stalled) => @speed_trace.hollows.size <= @plaza.humps.size + 1
  }

  // The last hump is crossed just as the lap finishes.
  claim if @outcome == some(:finished) {
    @crossings.size == @plaza.humps.size and @crossings.last() == @ticks
  } else {
    @crossings.size < @plaza.humps.size
  }

// All that can happen to a lap. **The ground never moves,** the board only moves as the clock runs,
// and its speed only changes by the rules of a tick or of a jump.
pub spec fn is_fair_change(before: Lap, after: Lap) -> Bool {
  if after.plaza != before.plaza { return false }
  if before.outcome is not none { return after == before }
  (place, was, now) = (before.plaza, before.skater, after.skater)
  if after.ticks == before.ticks + 1 {
    return is_fair_tick(place, was, now) and is_traced(before, after) and is_timed(before, after)
  }

  after.ticks == before.ticks
    and after.outcome is none
    and after.speed_trace == before.speed_trace
    and after.crossings == before.crossings
    and (now.motion == was.motion and now.depth == was.depth or is_fair_jump(place, was, now))
}

// **The trace is of the ride.** Each tick records where it left the rider, and a stall then ends
// the furthest hump with no speed.
spec fn is_traced(before: Lap, after: Lap) -> Bool {
  (was, now, motion) = (before.speed_trace, after.speed_trace, after.skater.motion)
  if not adds_speeds(was.speeds, now.speeds, motion) { return false }
  if after.outcome is not some(:stalled) {
    return adds_hollows(was.hollows, now.hollows, after.plaza, motion)
  }

  now.hollows.last() == 0
    and adds_hollows(was.hollows, now.hollows[..now.hollows.size - 1], after.plaza, motion)
}

// A hump is crossed at the tick that first reaches the hollow after it, and that's never rewritten.
spec fn is_timed(before: Lap, after: Lap) -> Bool {
  (was, now, humps, x) = (before.crossings, after.crossings, after.plaza.humps, after.skater.x())
  was.is_prefix_of(now)
    and now.size <= humps.size
    and (now.size == humps.size or x < humps[now.size].to)
    and every i in was.size..now.size { now[i] == after.ticks and x >= humps[i].to }
}

// Nothing is left over from an earlier lap.
pub spec fn is_fresh(current: Lap) -> Bool {
  is_at_start(current.skater)
    and current.ticks == 0
    and current.outcome is none
    and current.speed_trace.speeds.is_empty()
    and current.speed_trace.hollows.is_empty()
    and current.top_speed == 0
    and current.last_landing is none
    and current.moves.is_empty()
    and current.crossings.is_empty()
    and current.crawling_ticks == 0
}

pub fn Lap.new(take place: Plaza) -> Lap {
  claim result.plaza == place and is_fresh(result)

  Lap { plaza: place, skater: Skater.new() }
}

pub fn Lap.make_move(edit self, move: Move) {
  claim @plaza == old @plaza and @ticks == old @ticks and @outcome == old @outcome

  // Only a jump moves the board, and one from a crouch on the ground is never refused.
  claim if move is :jump
      and @outcome is none
      and old @skater.motion is :rolling(_)
      and old @skater.depth > 0 {
    is_fair_jump(@plaza, old @skater, @skater)
  } else {
    @skater.motion == old @skater.motion and @skater.depth == old @skater.depth
  }

  // A move is recorded, unless the lap is just as it would be without it.
  claim self == old self or @moves == old @moves + [TimedMove { tick: @ticks, move }]

  if @outcome is not none { return }
  before = @skater
  match move {
    :crouch => @skater.take_stance(:crouched)
    :stand => @skater.take_stance(:standing)
    :jump => @skater.jump(@plaza)
  }

  @top_speed = max(@top_speed, @skater.speed().abs())
  if @skater != before { @moves.push(TimedMove { tick: @ticks, move }) }
}

pub fn Lap.tick(edit self) {
  // The ground never moves during a lap, and the clock counts each tick until the lap is over.
  claim @plaza == old @plaza
  claim if old @outcome is none {
    @ticks == old @ticks + 1
  } else {
    @ticks == old @ticks and @outcome == old @outcome
  }

  claim @moves == old @moves

  if @outcome is not none { return }
  @ticks += 1
  if @skater.step(@plaza) is some(landing) { @last_landing = (landing, @ticks) }
  @top_speed = max(@top_speed, @skater.speed().abs())
  @speed_trace.record(@plaza, @skater)
  while @plaza.humps.get(@crossings.size) is some(hump) and @skater.x() >= hump.to {
    @crossings.push(@ticks)
  }

  @crawling_ticks = if @skater.speed().abs() < crawl { @crawling_ticks + 1 } else { 0 }
  if @skater.x() >= plaza.finish {
    @outcome = :finished
  } else if @crawling_ticks >= stall_ticks {
    @outcome = :stalled
    @speed_trace.record_stall()
  }
}
