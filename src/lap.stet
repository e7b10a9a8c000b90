// One ride across the plaza, against the clock.
import ./plaza { Plaza }
import ./skater { Landing, Skater, ticks_per_second }
import ./speed_trace { Trace }
import ./units { centimeter }

// A board that stays slower than this for so long has stalled. One that's only turning round on a
// slope is slow for much less time.
const crawl = 15 * centimeter
const stall_ticks = 3 * ticks_per_second / 2

// These are all that a player can do. There's no push.
pub type Move = crouch | stand | jump

pub type Outcome = finished | stalled

pub type Lap {
  pub readonly plaza: Plaza,
  pub readonly skater: Skater,
  pub readonly ticks: Size = 0,
  pub readonly outcome: Outcome? = none,
  pub readonly speed_trace: Trace = Trace.new(),
  // With the tick at which it happened.
  pub readonly last_landing: (Landing, Size)? = none,
  crawling_ticks: Size = 0,
}

pub fn Lap.new(take place: Plaza) -> Lap { Lap { plaza: place, skater: Skater.new() } }

pub fn Lap.make_move(edit self, move: Move) {
  claim @plaza == old @plaza and @ticks == old @ticks and @outcome == old @outcome

  if @outcome is not none { return }
  match move {
    :crouch => @skater.take_stance(:crouched)
    :stand => @skater.take_stance(:standing)
    :jump => @skater.jump(@plaza)
  }
}

pub fn Lap.tick(edit self) {
  // The ground never moves during a lap, and the clock counts each tick until the lap is over.
  claim @plaza == old @plaza
  claim if old @outcome is none {
    @ticks == old @ticks + 1
  } else {
    @ticks == old @ticks and @outcome == old @outcome
  }

  claim if old @outcome is none {
    (@outcome == some(:finished)) == (@skater.x() >= plaza.finish)
  }

  if @outcome is not none { return }
  @ticks += 1
  if @skater.step(@plaza) is some(landing) { @last_landing = (landing, @ticks) }
  @speed_trace.record(@plaza, @skater)
  @crawling_ticks = if @skater.speed().abs() < crawl { @crawling_ticks + 1 } else { 0 }
  if @skater.x() >= plaza.finish {
    @outcome = :finished
  } else if @crawling_ticks >= stall_ticks {
    @outcome = :stalled
    @speed_trace.record_stall()
  }
}
