// Players for the tests.
import ./lap { Lap, Move }
import ./plaza { Plaza }
import ./units { meter }

// Stands up through each hollow and crouches over each crest, starting `lead_ms` before it. A
// stroke is centered when that's 120.
pub fn pump(current: Lap, lead_ms: Int = 120) -> Move {
  speed = current.skater.speed()
  ahead = current.plaza.ground_at(current.skater.x() + speed * lead_ms / 1000)
  if ahead.tangent.up * speed > 0 { :stand } else { :crouch }
}

// Pumps, but jumps `lead_ms` before each crest, after crouching for `crouch_ms`. A full crouch
// takes
// 240.
pub fn jump_at_crests(current: Lap, lead_ms: Int, crouch_ms: Int = 240) -> Move {
  (x, speed) = (current.skater.x(), current.skater.speed())
  if current.skater.motion is :flying(_) or speed <= 0 { return pump(current) }
  hump = current.plaza.humps.first_where(each => x < each.crest) else return pump(current)
  ms_to_crest = (hump.crest - x) * 1000 / speed
  if ms_to_crest <= lead_ms { return :jump }
  if ms_to_crest <= lead_ms + crouch_ms { :crouch } else { pump(current) }
}

// Keeps still until the board rolls back, jumps once on the way down, and then pumps.
pub fn recover(current: Lap) -> Move {
  if current.last_landing is not none { return pump(current) }
  if current.skater.speed() < -meter { :jump } else { :crouch }
}

// Keeps still, but hops when it's about to run out of speed on the way up a hump.
pub fn hop_when_slow(current: Lap) -> Move {
  is_climbing = current.plaza.ground_at(current.skater.x()).tangent.up > 0
  is_slow = meter < current.skater.speed() < 3 * meter / 2
  if is_climbing and is_slow and current.last_landing is none { :jump } else { :crouch }
}

// Rides until the lap is over, or for two minutes.
pub fn ride(place: Plaza, choose: fn(Lap) -> Move) -> Lap {
  var current = Lap(place)
  while current.outcome is none and current.ticks < 12_000 {
    current.make_move(choose(current))
    current.tick()
  }

  current
}

// Four laps of stage 1, with their times.
pub table Rider | ticks: Int {
  good          | 2236
  late          | 2336
  jumping       | 2459
  recovering    | 8971
}

pub fn Rider.move(self, current: Lap) -> Move {
  match self {
    :good => pump(current)
    :late => pump(current, 60)
    :jumping => jump_at_crests(current, 400)
    :recovering => recover(current)
  }
}
