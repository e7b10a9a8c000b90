// What a landing keeps. On a downward slope, that's all the motion along the surface. Elsewhere:
// 1. The board may have no more energy than it has earned by rolling (`earned_energy`).
// 2. Any crouch in the air over a hollow (`stroke_cost`) is paid for out of what it would keep.
// 3. If what it earned doesn't cover the height and the crouch (`energy_left`), it's put back.
part of skater

// A slope gentler than 1 in 20 counts as level.
const level_limit = one / 20

// As the board meets it, so flying back toward the start turns a rising slope into a downward one.
pub type Slope = downward | level | rising

// A board that lands where it couldn't have rolled to, and not on a downward slope, is put back at
// rest where it took off.
pub data Landing {
  slope: Slope,
  speed_before: Speed,
  speed_after: Speed,
  is_put_back: Bool = false,
}

fn Flight.landing(self, ground: Ground, earned_energy: Int?) -> Landing {
  // **A landing keeps just the motion along the surface.** It keeps all of that on a downward
  // slope, and anywhere else unless it would leave more energy than the board has earned, or
  // there's a crouch to pay for.
  spec along = speed_along(self, ground.tangent)
  spec is_downhill = lands_downhill(self, ground.tangent)
  spec potential = 2 * gravity * ground.height
  claim 0 <= result.speed_after <= along or along <= result.speed_after <= 0
  claim if is_downhill
      or @crouch_cost == 0 and is_within(along * along + potential, earned_energy) {
    result.speed_after == along
  }

  claim (result.slope is :downward) == is_downhill
  claim result.is_put_back
    == not (is_downhill or is_within(potential + @crouch_cost, earned_energy))
  claim if result.is_put_back {
    result.speed_after == 0
  } else {
    is_downhill or is_within(result.speed_after * result.speed_after + potential, earned_energy)
  }

  // **A flat or uphill landing pays for the crouch,** out of the speed that it would have kept.
  claim if not is_downhill and earned_energy is some(earned) {
    left = min(along * along, earned - potential) - @crouch_cost
    is_square_root(result.speed_after.abs(), max(left, 0))
  }

  // No landing makes the board faster than it was in the air.
  claim result.speed_after * result.speed_after <= @across * @across + @up * @up

  kept = (@across * ground.tangent.across + @up * ground.tangent.up) / one
  proof projecting_adds_nothing(@across, @up, ground.tangent.across, ground.tangent.up)

  // A flight straight up and down has no direction, so it goes by the way that the board will roll.
  slope = slope_met(ground.tangent, if @across == 0 { kept } else { @across })
  speed_before = @speed()
  if slope is :downward { return Landing { slope, speed_before, speed_after: kept } }

  // Stopping dead up there would keep the height, which could be enough to get over the hump.
  left = @energy_left(ground, earned_energy)
    else return Landing { slope, speed_before, speed_after: 0, is_put_back: true }

  // The legs give way, so the board keeps no more than is left. Otherwise a hop onto each crest
  // would climb it for nothing. A landing that keeps less than that still pays for its crouch.
  speed = min(left, max(kept * kept - @crouch_cost, 0)).isqrt()
  Landing { slope, speed_before, speed_after: if kept < 0 { -speed } else { speed } }
}

// The energy that the board has earned here, before it pays for any crouch in the air. After a
// jump, that's what it would have had by rolling here with still legs, or none if it would never
// have got this far. If a crest threw it off, it's what it had then.
fn Flight.earned_energy(self, place: Plaza) -> Int? {
  claim if result is some(energy) { energy <= roll_energy(place, @takeoff) }

  :jumped(depth) = @launch else return @takeoff.energy(place)

  // A jump also stands the rider up. Over a crest that has its cost, or each hop would make room
  // for another crouch.
  crest_bend = min(place.ground_at(@takeoff.x).bend, 0)
  speed = pumped(@takeoff.speed, crest_bend, depth * rise_per_tick)
  prove speed.abs() <= @takeoff.speed.abs()
  prove speed * speed <= @takeoff.speed * @takeoff.speed
  there = try Roll { x: @takeoff.x, speed }.coasted_to(place, @x)
  there.energy(place)
}

// The energy that a tick's stroke would have cost on the ground below. If a crouch over a hollow
// were free, each hop would make room for standing up there again.
fn Flight.stroke_cost(self, place: Plaza, rise: Length) -> Size {
  claim if rise == -rise_per_tick { @crouch_cost + result == cost_after_tick(place, self, -1) }

  ground = place.ground_at(@x)
  if @launch is :thrown_off or rise >= 0 or ground.bend <= 0 { return 0 }

  // A board that would have stopped short of here has no speed left to lose.
  left = @energy_left(ground, @earned_energy(place)) else return 0
  speed = left.isqrt()
  slower = pumped(speed, ground.bend, rise)
  speed * speed - slower * slower
}

// What's left of the `earned` energy for speed on this ground, after paying for the height and for
// the crouching so far. Returns none if the board can't pay, and so would have stopped short.
fn Flight.energy_left(self, ground: Ground, earned: Int?) -> Int? {
  left = (try earned) - height_energy(ground.height) - @crouch_cost
  if left >= 0 { left } else { none }
}

fn slope_met(tangent: Tangent, speed: Speed) -> Slope {
  climb = if speed < 0 { -tangent.up } else { tangent.up }
  if climb <= -level_limit { :downward } else if climb < level_limit { :level } else { :rising }
}

// This is the Cauchy-Schwarz inequality, with rounding.
proof fn projecting_adds_nothing(x: Int, y: Int, cosine: Int, sine: Int) {
  require cosine * cosine + sine * sine <= one * one
  claim ((x * cosine + y * sine) / one) * ((x * cosine + y * sine) / one) <= x * x + y * y

  spec along = x * cosine + y * sine
  spec normal = y * cosine - x * sine
  rounding_shrinks(along)

  // The motion splits into a part along the surface and a part into it, which is dropped.
  prove along * along + normal * normal == (cosine * cosine + sine * sine) * (x * x + y * y)
  prove normal * normal >= 0
}
