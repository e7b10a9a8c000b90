// How the board moves. There's no push: gravity, friction and the rider's legs are the only forces.
part skater_landing, skater_rules

import ./plaza { Ground, Plaza, Tangent }
import ./units { Length, Speed, centimeter, meter, one }

pub const ticks_per_second = 100

// In micrometers a second, each second.
const gravity = 9_810_000
const rolling_friction = 60_000

// The air takes 1/125 of the speed for each meter.
const drag_distance = 125 * meter

// A full stroke of the legs, from standing to a crouch or back, moves the body by 48 cm.
pub const stroke_ticks = 24
const rise_per_tick = 2 * centimeter

pub type Stance = standing | crouched

// How many ticks of a stroke the rider is below standing.
pub type Depth = Int where 0 <= it <= stroke_ticks

// The upward speed that a jump from a full crouch adds.
const full_spring = 280 * centimeter

// The speed is along the surface, and is negative when rolling back.
pub data Roll { x: Length, speed: Speed }

// How the board left the ground: a crest threw it off, or the rider jumped from this crouch.
pub type Launch = thrown_off | jumped(Depth)

pub data Flight {
  x: Length,
  clearance: Size,  // above the ground
  across: Speed,
  up: Speed,
  takeoff: Roll,  // without the jump's spring
  launch: Launch,
  // The energy that crouching over a hollow since the jump would have cost on the ground. It's paid
  // at the landing, unless that's on a downward slope.
  crouch_cost: Size = 0,
}

pub type Motion = rolling(Roll) | flying(Flight)

// `stance` is what the player asked for, and `depth` follows it.
pub type Skater {
  pub readonly motion: Motion,
  pub readonly stance: Stance,
  pub readonly depth: Depth,
}

// The rider begins at rest on the ramp, crouched and ready for the first hollow.
pub fn Skater.new() -> Skater {
  claim is_at_start(result)

  Skater {
    motion: :rolling(Roll { x: plaza.start, speed: 0 }),
    stance: :crouched,
    depth: stroke_ticks,
  }
}

pub fn Skater.x(self) -> Length {
  claim result == position(@motion)

  match @motion {
    :rolling(roll) => roll.x
    :flying(flight) => flight.x
  }
}

// This is negative when the board is going back toward the start.
pub fn Skater.speed(self) -> Speed {
  claim is_square_root(result.abs(), speed_squared(@motion))

  match @motion {
    :rolling(roll) => roll.speed
    :flying(flight) => if flight.across < 0 { -flight.speed() } else { flight.speed() }
  }
}

fn Flight.speed(self) -> Speed { (@across * @across + @up * @up).isqrt() }

// Energy is counted as the square of the speed that it would give on the floor of a hollow.
pub fn Skater.energy(self, place: Plaza) -> Int {
  claim result == energy_of(place, @motion)

  match @motion {
    :rolling(roll) => roll.energy(place)
    :flying(flight) => flight.energy(place)
  }
}

// The same, without what a jump has only lent the board until it lands.
pub fn Skater.lasting_energy(self, place: Plaza) -> Int {
  claim result == lasting_energy_of(place, @motion)
  claim if @motion is :flying(flight) { result <= max(roll_energy(place, flight.takeoff), 0) }

  :flying(flight) = @motion else return @energy(place)

  // A board that couldn't have rolled this far would be put back at rest.
  min(@energy(place), flight.earned_energy(place) else 0)
}

pub fn Skater.take_stance(edit self, stance: Stance) {
  claim @motion == old @motion and @depth == old @depth and @stance == stance

  @stance = stance
}

// A jump straightens the legs all at once, so it's as strong as the crouch was deep.
pub fn Skater.jump(edit self, place: Plaza) {
  claim if old @motion is :flying(_) or old @depth == 0 {
    self == old self
  } else {
    is_fair_jump(place, old self, self)
  }

  :rolling(roll) = @motion else return
  if @depth == 0 { return }
  var flight = roll.launched(place.ground_at(roll.x), :jumped(@depth))
  flight.up += full_spring * @depth / stroke_ticks
  self = Skater { motion: :flying(flight), stance: :standing, depth: 0 }
}

// Moves on by one tick, and returns the landing if a flight has ended.
pub fn Skater.step(edit self, place: Plaza) -> Landing? {
  claim has_no_free_speed(place, old self, self)
  claim jump_pays_only_downhill(place, old self, self)
  claim climbs_no_higher_by_jumping(place, old self, self)
  claim lands_along_surface(place, old self, self)

  // The legs follow the stance, by one tick of a stroke.
  claim @stance == old @stance
  claim @depth == (old @depth + if @stance is :crouched { 1 } else { -1 }).clamp(0, stroke_ticks)

  // Each tick in the air adds what its stroke would have cost, and nothing takes any off.
  claim if old @motion is :flying(flight) and @motion is :flying(later) {
    later.crouch_cost == cost_after_tick(place, flight, old @depth - @depth)
  }

  claim if old @motion is :rolling(_) and @motion is :flying(thrown) {
    thrown.launch is :thrown_off and thrown.crouch_cost == 0
  }

  // Every flight ends by the rule of `Flight.landing`, with its last tick's stroke counted too, and
  // the player is told of just that.
  claim if old @motion is :flying(flight) and @motion is :rolling(roll) {
    charged = Flight { ..flight, crouch_cost: cost_after_tick(place, flight, old @depth - @depth) }
    result is some(landing)
      and landing == charged.landing(place.ground_at(flight.x), flight.earned_energy(place))
      and roll.speed == landing.speed_after
      and roll.x == if landing.is_put_back { flight.takeoff.x } else { flight.x }
  } else {
    result is none
  }

  depth = match @stance {
    :standing => max(@depth - 1, 0)
    :crouched => min(@depth + 1, stroke_ticks)
  }

  rise = (@depth - depth) * rise_per_tick
  @depth = depth
  match @motion {
    :rolling(roll) => {
      bend = place.ground_at(roll.x).bend
      speed = pumped(roll.speed, bend, rise)
      proof pump_keeps_to_limit(roll.speed, speed, bend, old @depth - depth)
      @motion = Roll { x: roll.x, speed }.advanced(place, depth)
    }
    :flying(before) => {
      flight = Flight {
        ..before,
        crouch_cost: before.crouch_cost + before.stroke_cost(place, rise),
      }

      next = flight.flown(place) else {
        landing = flight.landing(place.ground_at(flight.x), flight.earned_energy(place))
        x = if landing.is_put_back { flight.takeoff.x } else { flight.x }
        @motion = :rolling(Roll { x, speed: landing.speed_after })
        return landing
      }

      @motion = :flying(next)
    }
  }

  none
}

// On a curve, a body that moves toward the center speeds up, as a spinning dancer does by pulling
// their arms in. The center is above a hollow and below a crest.
fn pumped(speed: Speed, bend: Int, rise: Length) -> Speed {
  // **Pumping works,** but not on flat ground, from rest or with still legs.
  claim if bend == 0 or rise == 0 or speed == 0 { result == speed }

  // The change is along the motion or against it, whichever way the board rolls.
  spec gain = if speed < 0 { speed - result } else { result - speed }
  claim if bend * rise > 0 { gain >= 0 } else { gain <= 0 }

  // It's in proportion to the speed, the curve and the stroke, and rounding only makes it smaller.
  spec exact = speed.abs() * (bend * rise).abs()
  claim gain.abs() * meter * one <= exact
  claim (gain.abs() + 1) * meter * one + speed.abs() * meter > exact

  // On the plaza's curves, a tick of a stroke changes the speed by at most a fiftieth.
  claim if bend.abs() <= one and rise.abs() <= rise_per_tick { 50 * gain.abs() <= speed.abs() }

  speed + speed * (bend * rise / meter) / one
}

fn Roll.energy(self, place: Plaza) -> Int {
  claim result == roll_energy(place, self)

  @speed * @speed + height_energy(place.ground_at(@x).height)
}

fn Flight.energy(self, place: Plaza) -> Int {
  @across * @across + @up * @up + height_energy(place.ground_at(@x).height + @clearance)
}

// The energy that a fall from this height turns into speed.
fn height_energy(height: Length) -> Int { 2 * gravity * height }

fn Roll.advanced(self, place: Plaza, depth: Depth) -> Motion {
  claim energy_of(place, result) <= roll_energy(place, self)
  claim if result is :flying(flight) { flight.takeoff == self }

  ground = place.ground_at(@x)
  if is_thrown_off(ground, @speed, depth)
      and @launched(ground, :thrown_off).flown(place) is some(flight) {
    return :flying(flight)
  }

  :rolling(@rolled(place))
}

// A crest throws the board off when it curves away too sharply for the speed. Bent knees soak some
// of that up, so the limit runs from 1.2 times gravity when standing to 2.4 in a full crouch.
fn is_thrown_off(ground: Ground, speed: Speed, depth: Depth) -> Bool {
  lift = speed * speed / meter * -ground.bend / one
  lift > gravity * 12 * (stroke_ticks + depth) / (10 * stroke_ticks)
}

// The new speed comes from the change in height, and not from a sum of accelerations, whose errors
// could add up to free speed.
fn Roll.rolled(self, place: Plaza) -> Roll {
  claim energy_over(place.ground_at(result.x), :rolling(result))
    <= energy_over(place.ground_at(@x), :rolling(self))

  here = place.ground_at(@x)
  speed = slowed(@speed, rolling_friction)
  average = speed - gravity * here.tangent.up / one / (2 * ticks_per_second)
  x = @x + average * here.tangent.across / one / ticks_per_second
  squared = speed * speed + height_energy(here.height - place.ground_at(x).height)

  // The board can't climb that far, so it stops here and will roll back.
  if squared < 0 { return Roll { x: @x, speed: 0 } }
  Roll { x, speed: if average < 0 { -squared.isqrt() } else { squared.isqrt() } }
}

// Rolls on with still legs until it has reached `x`. Returns none if it runs out of speed first.
fn Roll.coasted_to(self, place: Plaza, x: Length) -> Roll? {
  claim if result is some(there) { roll_energy(place, there) <= roll_energy(place, self) }

  direction = (x - @x).sign()
  var roll = self
  while (x - roll.x) * direction > 0 {
    if roll.speed * direction <= 0 { return none }
    roll = roll.rolled(place)
  }

  roll
}

fn Roll.launched(self, ground: Ground, launch: Launch) -> Flight {
  claim energy_over(ground, :flying(result)) <= energy_over(ground, :rolling(self))

  tangent = ground.tangent
  proof splitting_adds_nothing(@speed, tangent.across, tangent.up)
  Flight {
    x: @x,
    clearance: 0,
    across: @speed * tangent.across / one,
    up: @speed * tangent.up / one,
    takeoff: self,
    launch,
  }
}

// Returns none if this tick would take the board into the ground. It then lands where it is, since
// lifting it back out would be free height.
fn Flight.flown(self, place: Plaza) -> Flight? {
  claim if result is some(next) {
    energy_over(place.ground_at(next.x), :flying(next))
      <= energy_over(place.ground_at(@x), :flying(self))
  }

  fall = gravity / ticks_per_second
  across = slowed(@across, 0)
  x = @x + across / ticks_per_second
  y = place.ground_at(@x).height + @clearance + (@up - fall / 2).floor_div(ticks_per_second)
  clearance = try Size.of(y - place.ground_at(x).height)
  Flight { ..self, x, clearance, across, up: @up - fall }
}

// Returns what's left of a speed after a tick of this friction, and of the air's.
fn slowed(speed: Speed, friction: Size) -> Speed {
  claim result * result <= speed * speed

  loss = (friction + speed * speed / drag_distance) / ticks_per_second
  if speed < 0 { min(speed + loss, 0) } else { max(speed - loss, 0) }
}

// Turns what `pumped` claims of a speed into the limit on energy that `has_no_free_speed` sets.
proof fn pump_keeps_to_limit(before: Int, after: Int, bend: Int, rise: Int) {
  require -one <= bend <= one and -1 <= rise <= 1

  spec gain = if before < 0 { before - after } else { after - before }

  require bend * rise > 0 or gain <= 0
  require gain.abs() * meter * one <= before.abs() * (bend * (rise * rise_per_tick)).abs()

  spec limit = pumping_limit(before.abs(), bend, rise)
  claim after * after <= limit * limit and 50 * limit <= 51 * before.abs()
}

proof fn rounding_shrinks(n: Int) { claim (n / one) * (n / one) * one * one <= n * n }

proof fn splitting_adds_nothing(speed: Int, cosine: Int, sine: Int) {
  require cosine * cosine + sine * sine <= one * one
  claim (speed * cosine / one) * (speed * cosine / one)
      + (speed * sine / one) * (speed * sine / one)
    <= speed * speed

  rounding_shrinks(speed * cosine)
  rounding_shrinks(speed * sine)
}
