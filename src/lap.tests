import ./riders { Rider, by_keys, finishers, many_hops, one_hop, ride, ride_by, ride_with_path }
import ./units { centimeter, meter }
import ./wording { kmh }

test "pumping in rhythm crosses the plaza, and better timing is faster" {
  good = ride(Plaza(1), :good)
  lead_ms = each(0, 270)
  sloppy = ride(Plaza(1), :pumping(lead_ms))
  expect good.outcome == :finished and sloppy.outcome == :finished
  expect good.ticks + 2 * ticks_per_second < sloppy.ticks
}

test "a rider who keeps still, crouched or standing, stalls in the first third" {
  ended = ride(Plaza(1), each(Rider.still, by_keys("0w")))
  expect ended.outcome == :stalled and ended.skater.x() < plaza.finish / 3
}

test "pumping the wrong way round, mashing keys or hopping all the time doesn't get across" {
  backward = ride_by(Plaza(1), current => [
    if Rider.good.moves(current).has(:stand) { :crouch } else { :stand },
  ])
  mashing =
    ride_by(Plaza(1), current => [if current.ticks / 10 % 2 == 0 { :crouch } else { :stand }])
  hopping = ride_by(Plaza(1), current => [if current.skater.depth == 24 { :jump } else { :crouch }])
  for ended in [backward, mashing, hopping] { expect ended.outcome != :finished }
}

test "a rider who has rolled back can pump out of the hollow and finish" {
  var has_rolled_back = false
  ended = ride_by(Plaza(1), current => {
    if current.skater.speed() < -meter { has_rolled_back = true }
    if has_rolled_back { Rider.good.moves(current) } else { [] }
  })

  expect has_rolled_back and ended.outcome == :finished
}

test "a jump that's aimed at the back of the first hump beats pumping alone" {
  pumped = ride(Plaza(1), :good)
  var slope: skater.Slope? = none
  jumped = ride_by(Plaza(1), current => {
    if slope is none { slope = current.last_landing.map(landed => landed.0.slope) }
    x = current.skater.x()
    if 2 * meter < x < 3 * meter {
      [:crouch]
    } else if 3 * meter <= x < 4 * meter {
      [:jump]
    } else {
      Rider.good.moves(current)
    }
  })

  expect slope == :downward and jumped.outcome == :finished and jumped.ticks < pumped.ticks
}

test "hops that all land flat or uphill don't beat pumping alone" {
  takeoffs = [270, 1170, 2070, 2970, 3890, 4860, 5790, 6660].map(x => x * centimeter)
  var slopes = List<skater.Slope>()
  hopped = ride_by(Plaza(1), current => {
    if current.last_landing is some((landing, tick)) and tick == current.ticks {
      slopes.push(landing.slope)
    }

    x = current.skater.x()
    takeoff = takeoffs.first_where(at => -40 * centimeter <= x - at < 12 * centimeter)
    if takeoff is some(at) {
      if x < at { [:crouch] } else { [:jump] }
    } else {
      Rider.good.moves(current)
    }
  })

  expect slopes.size >= takeoffs.size and not slopes.first_items(takeoffs.size).has(:downward)
  expect hopped.outcome == :finished
  expect hopped.ticks >= ride(Plaza(1), :good).ticks
}

fn on_fourth_crest(keys: Str) -> Lap {
  (place, rider) = (Plaza(1), by_keys(keys))
  (_, path) = ride_with_path(place, current => rider.moves(current))
  tick = path.find_where(each => each.x() >= place.humps[3].crest) else panic("it stopped short")
  ride(place, rider, until: tick)
}

test "a hop in a hollow with a crouch in the air is no faster than the best single stand" {
  (hopped, stood) = (on_fourth_crest(one_hop), on_fourth_crest("978w"))
  expect hopped.outcome is none and hopped.last_landing is some((Landing { slope: :rising, .. }, _))
  expect kmh(stood.skater.speed()) == "5.7"
  expect hopped.skater.speed() <= stood.skater.speed()
}

test "a lap of such hops doesn't beat pumping alone" {
  ended = ride(Plaza(1), by_keys(many_hops))
  expect ended.outcome == :stalled or ended.ticks > ride(Plaza(1), :good).ticks
}

test "whatever is pressed, a lap that's then left alone comes to an end" (
  stage: plaza.Stage,
  moves: List<(Move, u8)>,
) {
  var current = Lap(Plaza(stage))
  for (move, wait) in moves {
    current.make_move(move)
    for _ in 0..wait % 64 { current.tick() }
  }

  for _ in 0..120 * ticks_per_second {
    if current.outcome is not none { break }
    current.tick()
  }

  expect current.outcome is not none
}

test "every stage can be crossed by pumping alone" {
  place = Plaza(each(2, 3, 5, 8, 13, 21, 50, 200, plaza.last_stage))
  expect ride(place, :good).outcome == :finished
}

test "the first stage's rhythm still works at the next, and fails as the roots grow" {
  first = ride(Plaza(1), :good)
  rhythm = Rider.pressing(first.moves)
  (same, next) = (ride(Plaza(1), rhythm), ride(Plaza(2), rhythm))
  (later, much_later) = (ride(Plaza(5), rhythm), ride(Plaza(15), rhythm))
  expect same == first
  expect next.outcome == :finished and later.outcome == :finished
  expect 0 < ticks_lost(next) < ticks_lost(later)
  expect much_later.outcome == :stalled
}

// Compared with a rider who watches the ground.
fn ticks_lost(ended: Lap) -> Int { ended.ticks - ride(ended.plaza, :good).ticks }

test "a lap records its moves in order, and leaves out those that change nothing" {
  var current = Lap(Plaza(1))
  current.make_move(:crouch)
  current.tick()
  for move in [Move.jump, :jump, :stand, :crouch] { current.make_move(move) }
  expect current.moves == [TimedMove { tick: 1, move: :jump }, TimedMove { tick: 1, move: :crouch }]
}

test "a hump is crossed when the hollow after it is first reached, even in the air" {
  (rider, ticks) = each(finishers)
  (ended, path) = ride_with_path(Plaza(1), current => rider.moves(current))
  expect ended.ticks == ticks
  expect ended.crossings
    == ended.plaza.humps.filter_map(hump => path.find_where(each => each.x() >= hump.to))
}
