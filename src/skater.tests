import ./wording { kmh }

fn rolling_at(x: Length, speed: Speed, stance: Stance) -> Skater {
  Skater {
    motion: :rolling(Roll { x, speed }),
    stance,
    depth: if stance is :crouched { stroke_ticks } else { 0 },
  }
}

// Returns the energy after a stroke's time, which is spent half before `x` and half after it.
fn energy_after_stroke(x: Length, from: Stance, to: Stance, direction: Int = 1) -> Int {
  place = Plaza(1)
  var skater = rolling_at(x - direction * 60 * centimeter, direction * 5 * meter, from)
  skater.take_stance(to)
  for _ in 0..stroke_ticks { _ = skater.step(place) }
  skater.energy(place)
}

test "standing up in a hollow gains speed, and crouching there loses it, rolling either way" {
  hollow = Plaza(1).humps[each(1..14)].from
  direction = each(1, -1)
  still = energy_after_stroke(hollow, :standing, :standing, direction)
  expect energy_after_stroke(hollow, :crouched, :standing, direction) > still * 108 / 100
  expect energy_after_stroke(hollow, :standing, :crouched, direction) < still * 92 / 100
}

test "crouching over a crest gains speed, and standing up there loses it, rolling either way" {
  crest = Plaza(1).humps[each(0..14)].crest
  direction = each(1, -1)
  still = energy_after_stroke(crest, :standing, :standing, direction)
  expect energy_after_stroke(crest, :standing, :crouched, direction) > still * 104 / 100
  expect energy_after_stroke(crest, :crouched, :standing, direction) < still * 96 / 100
}

test "pumping on level ground does nothing" {
  level = plaza.finish + 10 * meter
  expect energy_after_stroke(level, :crouched, :standing)
    == energy_after_stroke(level, :standing, :standing)
}

test "rising by a hundredth of the hollow's radius adds a hundredth to the speed, either way" {
  expect pumped(5 * meter, one / 2, 2 * centimeter) == 505 * centimeter
  expect pumped(-5 * meter, one / 2, 2 * centimeter) == -505 * centimeter
}

test "the ramp gives the speed of a fall from its height, less a little friction" {
  place = Plaza(1)
  var skater = Skater.new()
  while skater.x() < 0 { _ = skater.step(place) }

  // A fall of 1.352 m gives 5.15 m/s.
  expect 490 * centimeter < skater.speed() < 515 * centimeter
}

test "a board that can't clear a hump rolls back" {
  place = Plaza(1)
  var skater = rolling_at(0, 2 * meter, :standing)
  for _ in 0..300 {
    _ = skater.step(place)
    expect skater.x() < place.humps[0].crest
  }

  expect skater.speed() < 0
}

// Steps until the board lands.
fn Skater.fly(edit self, place: Plaza) -> Landing {
  for _ in 0..500 {
    if @step(place) is some(landing) { return landing }
  }

  panic("it never landed")
}

test "a jump on level ground lasts over half a second, and gains nothing" {
  place = Plaza(1)
  var skater = rolling_at(plaza.finish, 5 * meter, :crouched)
  skater.jump(place)
  landing = skater.fly(place)
  expect landing.slope == :level and 480 * centimeter < landing.speed_after < 5 * meter
  expect 270 * centimeter < skater.x() - plaza.finish < 290 * centimeter
}

test "a landing keeps the part of the motion that runs along the surface" {
  // The ground falls 3 in 4, so its tangent is (0.8, -0.6).
  ground = Ground { height: 0, tangent: Tangent.of_slope(-3 * one / 4), bend: 0 }
  for (across, up, kept) in [(40, -30, 50), (40, 0, 32), (0, -50, 30), (-30, -40, 0)] {
    flight = Flight {
      x: 0,
      clearance: 0,
      across: across * meter,
      up: up * meter,
      takeoff: Roll { x: 0, speed: 0 },
      launch: :thrown_off,
    }

    expect flight.landing(ground, earned_energy: none).speed_after == kept * meter
  }
}

test "of all the jumps along the plaza, many gain, and each of those lands on a downward slope" {
  place = Plaza(1)
  speed = each(3, 5, 7) * meter
  var gains = 0
  for x in 0..plaza.finish by 50 * centimeter {
    var skater = rolling_at(x, speed, :crouched)
    before = skater.energy(place)
    skater.jump(place)
    landing = skater.fly(place)

    if skater.energy(place) > before {
      gains += 1
      expect landing.slope == :downward
    }
  }

  expect gains >= 10
}

// The slope is measured here, from where the board went and how high the ground is, so that a
// landing which the game misjudges isn't skipped.
test "a hop onto ground that rises ahead never gains, and is never called downward" {
  place = Plaza(each(1, 10, plaza.last_stage))
  direction = each(1, -1)
  var climbs = 0
  for x in -3 * meter..plaza.finish by 47 * centimeter {
    for speed in [5, 20, 50, 100, 150, 300, 600].map(each => each * centimeter) {
      for depth in [8, stroke_ticks] {
        var hopper = Skater { ..rolling_at(x, direction * speed, :crouched), depth }
        before = hopper.energy(place)
        hopper.jump(place)
        while hopper.motion is :flying(_) {
          touchdown = hopper.x()
          landing = hopper.step(place) else continue
          ahead = touchdown + (touchdown - x).sign() * centimeter
          if place.ground_at(ahead).height <= place.ground_at(touchdown).height { continue }
          expect hopper.energy(place) <= before and landing.slope is not :downward
          climbs += 1
        }
      }
    }
  }

  expect climbs > 1000
}

// Whether the board gets to the far side of `crest`, if the rider keeps still from now on.
fn Skater.coasts_past(edit self, place: Plaza, crest: Length, direction: Int) -> Bool {
  for _ in 0..3 * ticks_per_second {
    if (@x() - crest) * direction > 0 { return true }
    if @speed() * direction < 0 { return false }
    _ = @step(place)
  }

  false
}

test "a hop never gets a slow rider over a hump, either way, unless it lands on a downward slope" {
  place = Plaza(each(1, 10, plaza.last_stage))
  direction = each(1, -1)
  var tried = 0
  for hump in place.humps {
    for distance in 0..3 * meter by 10 * centimeter {
      for speed in 0..5 * meter by 25 * centimeter {
        var skater = rolling_at(hump.crest - direction * distance, direction * speed, :crouched)
        if skater.energy(place) >= 2 * gravity * hump.height { continue }
        skater.jump(place)
        if skater.fly(place).slope is :downward { continue }
        expect not skater.coasts_past(place, hump.crest, direction)
        tried += 1
      }
    }
  }

  expect tried > 500
}

// How a rider who keeps still gets to a place, if they do. The energy is from just before it.
type Arrival = arrived(energy: Int) | stopped_short | thrown_off

fn arrival(rider: Skater, place: Plaza, x: Length) -> Arrival {
  direction = (x - rider.x()).sign()
  var still = copy rider
  loop {
    energy = still.energy(place)
    _ = still.step(place)
    if direction == 0 or (still.x() - x) * direction >= 0 { return :arrived(energy) }
    if still.motion is :flying(_) { return :thrown_off }
    if still.speed() * direction <= 0 { return :stopped_short }
  }
}

// Jumps, and expects to land no better off than `still` is by rolling to the same place. Returns
// false if there's nothing to compare, as when the jump lands on a downward slope and may pay off.
fn Skater.hops_for_nothing(edit self, place: Plaza, still: Skater) -> Bool {
  takeoff = @x()
  @jump(place)
  landing = @fly(place)
  if landing.slope is :downward { return false }
  if landing.is_put_back {
    expect @motion == :rolling(Roll { x: takeoff, speed: 0 })
    return false
  }

  rolled = arrival(still, place, @x())
  expect rolled is not :stopped_short
  :arrived(energy) = rolled else return false
  expect @energy(place) <= energy
  true
}

test "a hop that lands flat or uphill is never further on or faster than keeping still" {
  place = Plaza(each(1, 10, plaza.last_stage))
  direction = each(1, -1)
  var compared = 0
  for x in -3 * meter..plaza.finish by 83 * centimeter {
    for speed in 0..10 * meter by 70 * centimeter {
      for depth in [1, 8, stroke_ticks] {
        still = rolling_at(x, direction * speed, :crouched)
        var hopper = Skater { ..still, depth }
        if hopper.hops_for_nothing(place, still) { compared += 1 }
      }
    }
  }

  expect compared > 2000
}

test "a hop doesn't undo a crouch for free: both, on the way up a hump, never beat standing still" {
  place = Plaza(each(1, 10, plaza.last_stage))
  direction = each(1, -1)
  var compared = 0
  for hump in place.humps {
    for distance in meter..3 * meter by 25 * centimeter {
      for (speed, crouch_ticks) in [(4, 4), (4, 12), (4, 24), (6, 4), (6, 12)] {
        still = rolling_at(hump.crest - direction * distance, direction * speed * meter, :standing)
        var hopper = copy still
        hopper.take_stance(:crouched)
        for _ in 0..crouch_ticks { _ = hopper.step(place) }
        if hopper.hops_for_nothing(place, still) { compared += 1 }
      }
    }
  }

  expect compared > 100
}

// Rides out of a hollow's curve, with `legs` called at every tick. Returns the energy just before
// and just after `exit`, unless the board turns back or a jump lands on a downward slope.
fn Skater.energies_at(
  take self,
  place: Plaza,
  exit: Length,
  legs: fn(edit Skater, Int),
) -> (Int, Int)? {
  direction = (exit - @x()).sign()
  var tick = 0, before = 0
  while (exit - @x()) * direction > 0 or @motion is :flying(_) {
    if @speed() * direction <= 0 { return none }
    before = @energy(place)
    legs(edit self, tick)
    if @step(place) is some(landing) and landing.slope is :downward { return none }
    tick += 1
  }

  (before, @energy(place))
}

test "no hops in a hollow beat the best single stand, wherever the rider crouches and stands" {
  place = Plaza(each(1, plaza.last_stage))
  hollow = place.humps[each(1, 3, 9)].from
  direction = each(1, -1)
  entering = rolling_at(hollow - direction * meter, direction * each(4, 6) * meter, :crouched)
  exit = hollow + direction * 150 * centimeter
  var best = 0, compared = 0
  for stand_at in 0..30 {
    (before, _) = entering.energies_at(place, exit, (edit rider, tick) => {
      if tick == stand_at { rider.take_stance(:standing) }
    }) else panic("it didn't get through")

    best = max(best, before)
  }

  for stand_at in 0..20 by 2 {
    for first_hop in stand_at + 14..stand_at + 24 {
      for (hops, period, crouch_ticks) in [(1, 12, 8), (1, 8, 4), (3, 6, 4), (5, 4, 2)] {
        (_, after) = entering.energies_at(place, exit, (edit rider, tick) => {
          since = tick - first_hop
          is_hopping = 0 <= since < hops * period
          if is_hopping and since % period == 0 { rider.jump(place) }
          is_crouching = tick < stand_at or is_hopping and since % period < crouch_ticks
          rider.take_stance(if is_crouching { :crouched } else { :standing })
        }) else continue

        expect after <= best
        compared += 1
      }
    }
  }

  expect compared > 100
}

// Flies until the board lands, and crouches at the ticks that `is_crouching` picks. Also returns
// each place where the rider sank over a hollow.
fn Skater.fly_with_legs(
  edit self,
  place: Plaza,
  is_crouching: fn(Int) -> Bool,
) -> (Landing, List<Length>) {
  var sank_at = List<Length>()
  for tick in 0..500 {
    (x, depth) = (@x(), @depth)
    @take_stance(if is_crouching(tick) { :crouched } else { :standing })
    landing = @step(place)
    if @depth > depth and place.ground_at(x).bend > 0 { sank_at.push(x) }
    if landing is some(landed) { return (landed, sank_at) }
  }

  panic("it never landed")
}

// The energy that a rider on the ground loses, by sinking for a tick at each of these places.
fn loss_on_ground(from: Roll, place: Plaza, sank_at: [Length]) -> Int? {
  var roll = from, loss = 0
  for spot in sank_at {
    if (spot - roll.x) * from.speed > 0 { roll = try roll.coasted_to(place, spot) }

    // The last tick may have rolled past the spot, so the speed there comes from the energy.
    ground = place.ground_at(spot)
    speed = (try Size.of(roll.energy(place) - 2 * gravity * ground.height)).isqrt()
    lost = speed * speed - pumped(speed, ground.bend, -rise_per_tick).pow(2)
    roll.speed = (try Size.of(roll.speed * roll.speed - lost)).isqrt() * from.speed.sign()
    loss += lost
  }

  loss
}

test "a crouch in the air costs what it would on the ground, over a hollow and if the jump fails" {
  place = Plaza(each(1, 10, plaza.last_stage))
  direction = each(1, -1)

  // The rider crouches at once, late, for one tick, or again and again.
  (start, period, crouch_ticks) = each((0, 500, 500), (20, 500, 500), (3, 500, 1), (0, 8, 4))
  var charged = 0, free = 0
  for x in -3 * meter..plaza.finish by 83 * centimeter {
    for speed in [2, 4, 6, 9].map(each => direction * each * meter) {
      for depth in [1, 8, stroke_ticks] {
        var still = Skater { ..rolling_at(x, speed, :crouched), depth }
        still.jump(place)
        var busy = copy still
        plain = still.fly(place)
        (landing, sank_at) = busy.fly_with_legs(
          place,
          tick => tick >= start and (tick - start) % period < crouch_ticks,
        )

        if plain.slope is :downward or plain.is_put_back or sank_at.is_empty() {
          expect landing == plain and busy.motion == still.motion
          free += 1
          continue
        }

        // A board that's left at rest has paid all that it can.
        if landing.speed_after == 0 { continue }

        // The rider on the ground stands up too, which has its cost over a crest.
        stood = pumped(speed, min(place.ground_at(x).bend, 0), depth * rise_per_tick)
        loss = loss_on_ground(Roll { x, speed: stood }, place, sank_at) else panic("it stopped")

        // The two differ a little, since that rider loses less to the air once they've slowed.
        cost = still.energy(place) - busy.energy(place)
        expect busy.x() == still.x() and (cost - loss).abs() <= loss / 50 + 2 * speed.abs()
        charged += 1
      }
    }
  }

  expect charged > 50 and free > 500
}

test "a hop that ends higher than its speed could have climbed goes back to where it began" {
  // If they stayed where they land, the first would have gained height, and the second would get
  // over the crest.
  (stage, x, speed) =
    each((1, 12_530 * centimeter, 150 * centimeter), (10, 2916 * centimeter, 275 * centimeter))
  place = Plaza(stage)
  var skater = rolling_at(x, speed, :crouched)
  skater.jump(place)
  expect skater.fly(place).is_put_back
  expect skater.motion == :rolling(Roll { x, speed: 0 })
}

test "a hop that lands uphill doesn't clear a hump that friction would have stopped the board on" {
  place = Plaza(1)
  crest = place.humps[13].crest
  var still = rolling_at(12_506 * centimeter, 370 * centimeter, :crouched)
  var hopper = copy still
  expect not still.coasts_past(place, crest, 1)
  hopper.jump(place)
  expect hopper.fly(place).slope == :rising
  expect not hopper.coasts_past(place, crest, 1)
}

test "a hop toward the start, up the far side of a hump, lands uphill" {
  place = Plaza(1)
  x = 13_040 * centimeter
  var skater = rolling_at(x, -50 * centimeter, :crouched)
  skater.jump(place)
  landing = skater.fly(place)
  expect landing.slope == :rising and landing.is_put_back
  expect skater.motion == :rolling(Roll { x, speed: 0 })
}

test "a hop straight up lands downward, on either side of a hump, and rolls down it" {
  place = Plaza(1)
  (x, direction) = each((12_540 * centimeter, -1), (13_040 * centimeter, 1))
  var skater = rolling_at(x, 0, :crouched)
  skater.jump(place)
  expect skater.fly(place).slope == :downward
  expect skater.x() == x and skater.speed().sign() == direction and kmh(skater.speed()) == "3.1"
}

fn is_thrown_by_first_crest(speed: Speed, stance: Stance) -> Bool {
  place = Plaza(1)
  var skater = rolling_at(place.humps[0].crest - centimeter, speed, stance)
  _ = skater.step(place)
  skater.motion is :flying(_)
}

test "a fast board is thrown off a crest, and a crouch holds it down for longer" {
  expect not is_thrown_by_first_crest(7 * meter, :standing)
  expect is_thrown_by_first_crest(10 * meter, :standing)
  expect not is_thrown_by_first_crest(10 * meter, :crouched)
  expect is_thrown_by_first_crest(13 * meter, :crouched)
}
