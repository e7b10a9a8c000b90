// Players for the tests.
import ./lap { Lap, Move }
import ./plaza { Plaza }

// Stands up through each hollow and crouches over each crest, starting `lead_ms` before it. A
// stroke is centered when that's 120.
pub fn pump(current: Lap, lead_ms: Int = 120) -> Move {
  speed = current.skater.speed()
  ahead = current.plaza.ground_at(current.skater.x() + speed * lead_ms / 1000)
  if ahead.tangent.up * speed > 0 { :stand } else { :crouch }
}

// Rides until the lap is over, or for two minutes.
pub fn ride(place: Plaza, choose: fn(Lap) -> Move) -> Lap {
  var current = Lap(place)
  while current.outcome is none and current.ticks < 12_000 {
    current.make_move(choose(current))
    current.tick()
  }

  current
}
