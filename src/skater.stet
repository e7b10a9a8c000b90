// How the board moves. There's no push: gravity, friction and the rider's legs are the only forces.
import ./plaza { Plaza }
import ./units { Length, Speed, centimeter, meter, one }

pub const ticks_per_second = 100

// In micrometers a second, each second.
const gravity = 9_810_000
const rolling_friction = 60_000

// The air takes 1/125 of the speed for each meter.
const drag_distance = 125 * meter

// A full stroke of the legs, from standing to a crouch or back, moves the body by 48 cm.
pub const stroke_ticks = 24
const rise_per_tick = 2 * centimeter

pub type Stance = standing | crouched

// How many ticks of a stroke the rider is below standing.
pub type Depth = Int where 0 <= it <= stroke_ticks

// The speed is along the surface, and is negative when rolling back.
pub data Roll { x: Length, speed: Speed }

// `stance` is what the player asked for, and `depth` follows it.
pub type Skater {
  pub readonly motion: Roll,
  pub readonly stance: Stance,
  pub readonly depth: Depth,
}

// The rider begins at rest on the ramp, crouched and ready for the first hollow.
pub fn Skater.new() -> Skater {
  Skater { motion: Roll { x: plaza.start, speed: 0 }, stance: :crouched, depth: stroke_ticks }
}

pub fn Skater.x(self) -> Length { @motion.x }

// Energy is counted as the square of the speed that it would give on the floor of a hollow.
pub fn Skater.energy(self, place: Plaza) -> Int { @motion.energy(place) }

fn Roll.energy(self, place: Plaza) -> Int {
  @speed * @speed + 2 * gravity * place.ground_at(@x).height
}

pub fn Skater.take_stance(edit self, stance: Stance) {
  claim @motion == old @motion

  @stance = stance
}

// Moves on by one tick.
pub fn Skater.step(edit self, place: Plaza) {
  // **No free speed.** Unless the legs move, speed is only ever bought with height.
  claim if @depth == old @depth { @energy(place) <= (old self).energy(place) }

  depth = match @stance {
    :standing => max(@depth - 1, 0)
    :crouched => min(@depth + 1, stroke_ticks)
  }

  rise = (@depth - depth) * rise_per_tick
  @depth = depth
  speed = pumped(@motion.speed, place.ground_at(@motion.x).bend, rise)
  @motion = Roll { x: @motion.x, speed }.rolled(place)
}

// On a curve, a body that moves toward the center speeds up, as a spinning dancer does by pulling
// their arms in. The center is above a hollow and below a crest.
fn pumped(speed: Speed, bend: Int, rise: Length) -> Speed {
  // **Pumping works,** but not on flat ground, from rest or with still legs.
  claim if bend == 0 or rise == 0 or speed == 0 { result == speed }
  claim if speed > 0 and (bend > 0 and rise > 0 or bend < 0 and rise < 0) { result >= speed }
  claim if speed > 0 and (bend > 0 and rise < 0 or bend < 0 and rise > 0) { result <= speed }

  speed + speed * (bend * rise / meter) / one
}

// The new speed comes from the change in height, and not from a sum of accelerations, whose errors
// could add up to free speed.
fn Roll.rolled(self, place: Plaza) -> Roll {
  claim result.energy(place) <= @energy(place)

  here = place.ground_at(@x)
  speed = slowed(@speed, rolling_friction)
  average = speed - gravity * here.tangent.up / one / (2 * ticks_per_second)
  x = @x + average * here.tangent.across / one / ticks_per_second
  squared = speed * speed + 2 * gravity * (here.height - place.ground_at(x).height)

  // The board can't climb that far, so it stops here and will roll back.
  if squared < 0 { return Roll { x: @x, speed: 0 } }
  Roll { x, speed: if average < 0 { -squared.isqrt() } else { squared.isqrt() } }
}

// Returns what's left of a speed after a tick of this friction, and of the air's.
fn slowed(speed: Speed, friction: Size) -> Speed {
  claim result * result <= speed * speed

  loss = (friction + speed * speed / drag_distance) / ticks_per_second
  if speed < 0 { min(speed + loss, 0) } else { max(speed - loss, 0) }
}
