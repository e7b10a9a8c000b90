// The rules of motion, in the terms that claims use. None of this is built. It repeats some of
// the code's arithmetic on purpose, so that one slip can't change both.
part of skater

pub spec fn position(motion: Motion) -> Int {
  match motion {
    :rolling(roll) => roll.x
    :flying(flight) => flight.x
  }
}

pub spec fn speed_squared(motion: Motion) -> Int {
  match motion {
    :rolling(roll) => roll.speed * roll.speed
    :flying(air) => air.across * air.across + air.up * air.up
  }
}

// Rounded down.
pub spec fn is_square_root(root: Int, square: Int) -> Bool {
  root >= 0 and root * root <= square < (root + 1) * (root + 1)
}

spec fn energy_over(ground: Ground, motion: Motion) -> Int {
  clearance = if motion is :flying(flight) { flight.clearance } else { 0 }
  speed_squared(motion) + 2 * gravity * (ground.height + clearance)
}

pub spec fn energy_of(place: Plaza, motion: Motion) -> Int {
  energy_over(place.ground_at(position(motion)), motion)
}

// In the air, that's no more than a landing on level ground may keep, before it pays for any
// crouch.
pub spec fn lasting_energy_of(place: Plaza, motion: Motion) -> Int {
  :flying(flight) = motion else return energy_of(place, motion)
  min(energy_of(place, motion), flight.earned_energy(place) else 0)
}

spec fn roll_energy(place: Plaza, roll: Roll) -> Int { energy_of(place, :rolling(roll)) }

spec fn is_within(energy: Int, earned: Int?) -> Bool { earned is some(most) and energy <= most }

// **After a jump, a crouch over a hollow costs what it would on the ground below,** at the speed
// that rolling there would have left, after the crouches before it. `rise` is -1 for crouching.
spec fn cost_after_tick(place: Plaza, flight: Flight, rise: Int) -> Int {
  below = place.ground_at(flight.x)
  is_charged = flight.launch is :jumped(_) and rise == -1 and below.bend > 0
  if not is_charged { return flight.crouch_cost }
  earned = flight.earned_energy(place) else return flight.crouch_cost
  speed = max(earned - flight.crouch_cost - 2 * gravity * below.height, 0).isqrt()
  slower = pumped(speed, below.bend, -rise_per_tick)
  flight.crouch_cost + speed * speed - slower * slower
}

// At rest and crouched, at the top of the ramp.
pub spec fn is_at_start(rider: Skater) -> Bool {
  rider.motion is :rolling(roll)
    and roll.x == plaza.start
    and roll.speed == 0
    and rider.stance is :crouched
    and rider.depth == stroke_ticks
}

pub spec fn is_fair_tick(place: Plaza, before: Skater, after: Skater) -> Bool {
  has_no_free_speed(place, before, after)
    and lands_along_surface(place, before, after)
    and jump_pays_only_downhill(place, before, after)
    and climbs_no_higher_by_jumping(place, before, after)
}

// **No free speed.** In a tick, speed is bought with height, or pumped out of a curve by the legs.
spec fn has_no_free_speed(place: Plaza, before: Skater, after: Skater) -> Bool {
  // Being put back at rest returns a height that the board already had, and none of its speed.
  if before.motion is :flying(flight)
      and after.motion == :rolling(Roll { x: flight.takeoff.x, speed: 0 }) {
    return true
  }

  :rolling(roll) =
    before.motion else return energy_of(place, after.motion) <= energy_of(place, before.motion)

  ground = place.ground_at(roll.x)
  limit = pumping_limit(roll.speed.abs(), ground.bend, before.depth - after.depth)
  allowed = limit * limit + 2 * gravity * ground.height
  -1 <= before.depth - after.depth <= 1
    and 50 * limit <= 51 * roll.speed.abs()
    and energy_of(place, after.motion) <= allowed
    and if after.motion is :flying(flight) { roll_energy(place, flight.takeoff) <= allowed }
}

// The most that a tick's stroke can make of a speed. `rise` is 1 for standing up, -1 for crouching
// and 0 for still legs. It's more than the speed only for rising in a hollow or sinking on a crest,
// and then by the stroke's 2 cm as a share of the curve's radius.
spec fn pumping_limit(speed: Int, bend: Int, rise: Int) -> Int {
  if bend * rise <= 0 { speed } else { speed + speed * bend.abs() / (50 * one) }
}

// A jump leaves the ground where the board was and with the motion that it had. The legs add speed
// straight up and no other way, 2.8 m/s from a full crouch, and are then straight.
pub spec fn is_fair_jump(place: Plaza, before: Skater, after: Skater) -> Bool {
  :rolling(roll) = before.motion else return false
  :flying(flight) = after.motion else return false
  tangent = place.ground_at(roll.x).tangent
  spring = 280 * centimeter * before.depth / stroke_ticks
  before.depth > 0
    and after.depth == 0
    and flight.takeoff == roll
    and flight.launch == :jumped(before.depth)
    and flight.crouch_cost == 0
    and flight.x == roll.x
    and flight.clearance == 0
    and flight.across == roll.speed * tangent.across / one
    and flight.up == roll.speed * tangent.up / one + spring
}

spec fn speed_along(flight: Flight, tangent: Tangent) -> Int {
  (flight.across * tangent.across + flight.up * tangent.up) / one
}

// The ground falls by at least 1 in 20, in the direction that the board is flying across the plaza.
// If it's flying straight up and down, that's the direction that it will roll in.
spec fn lands_downhill(flight: Flight, tangent: Tangent) -> Bool {
  is_forward = flight.across > 0 or flight.across == 0 and speed_along(flight, tangent) >= 0
  if is_forward { 20 * tangent.up <= -one } else { 20 * tangent.up >= one }
}

// **A landing keeps just the motion along the surface,** and all of that on a downward slope.
spec fn lands_along_surface(place: Plaza, before: Skater, after: Skater) -> Bool {
  :flying(flight) = before.motion else return true
  :rolling(roll) = after.motion else return true
  tangent = place.ground_at(flight.x).tangent
  along = speed_along(flight, tangent)
  if lands_downhill(flight, tangent) { return roll.x == flight.x and roll.speed == along }
  roll.x == flight.x and (0 <= roll.speed <= along or along <= roll.speed <= 0)
    or roll.x == flight.takeoff.x and roll.speed == 0
}

// **A jump pays off only on a downward slope.** Anywhere else, the board has no more energy than it
// had before the jump, whether as speed or as height. `Flight.earned_energy` is stricter still.
spec fn jump_pays_only_downhill(place: Plaza, before: Skater, after: Skater) -> Bool {
  :flying(flight) = before.motion else return true
  match after.motion {
    :flying(later) => later.takeoff == flight.takeoff and later.launch == flight.launch
    :rolling(roll) => lands_downhill(flight, place.ground_at(flight.x).tangent)
      or roll_energy(place, roll) <= roll_energy(place, flight.takeoff)
  }
}

// **A jump into a climb never pays off.** This is the harm, however slopes are told apart: if the
// ground rises at all ahead of a flight, it ends with no more speed and height than it began with.
spec fn climbs_no_higher_by_jumping(place: Plaza, before: Skater, after: Skater) -> Bool {
  :flying(flight) = before.motion else return true
  :rolling(roll) = after.motion else return true
  rises_ahead = flight.across * place.ground_at(flight.x).tangent.up > 0
  not rises_ahead or roll_energy(place, roll) <= roll_energy(place, flight.takeoff)
}
