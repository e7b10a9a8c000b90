import ./lap { Lap }
import ./riders { Rider, ride, ride_by, ride_with_path }
import ./units { Length, meter }

test "a finished lap has a speed for every place and a gain for every hump" {
  record = ride(Plaza(1), :good).speed_trace
  expect record.speeds.size == plaza.finish / sample_spacing + 1
  expect record.gains().size == Plaza(1).humps.size

  // The gains add up to the change from the first speed to the last.
  change = record.speeds[record.speeds.size - 1] - record.speeds[0]
  expect (record.gains().sum() - change).abs() < centimeter
}

test "the one hump that's pumped the wrong way round is the one that took the most" {
  place = Plaza(1)
  botched = each(3, 4, 5, 8, 9, 12)
  hump = place.humps[botched]
  ended = ride_by(place, current => {
    x = current.skater.x()
    if hump.from < x < hump.to {
      if x < hump.crest { [:crouch] } else { [:stand] }
    } else {
      Rider.good.moves(current)
    }
  })

  expect took_most(ended.speed_trace.gains()) == botched
}

test "without pumping no hump gives anything, and the one that stops the board takes the most" {
  ended = ride(Plaza(1), :still)
  gains = ended.speed_trace.gains()
  furthest = (ended.speed_trace.speeds.size - 1) * sample_spacing
  expect gave_most(gains) is none
  expect took_most(gains) == ended.plaza.humps.find_where(hump => furthest < hump.to)
}

// Pumps, but jumps over the hollow before this hump.
fn jump_over_hollow(current: Lap, hump: Size) -> List<lap.Move> {
  distance = current.plaza.humps[hump].from - current.skater.x()
  if not 0 < distance < 4 * meter { return Rider.good.moves(current) }
  if distance < meter { [:jump] } else { [:crouch] }
}

test "a board that flies over a hollow is credited as if it had rolled, and pays for its landing" {
  place = Plaza(1)

  // In the last case, crouching too early costs the hump before even more than the landing does.
  (hump, worst) = each((4, 4), (8, 8), (12, 11))
  (ended, path) = ride_with_path(place, current => jump_over_hollow(current, hump))
  rider = first_at(path, place.humps[hump].from) else panic("it never got there")
  rolled = ride_by(place, current => {
    jump_over_hollow(current, hump).map(move => if move is :jump { :crouch } else { move })
  })

  // That's more than its speed, since it has height. The two riders pass the hollow out of step, so
  // they may differ by two ticks of friction.
  credited = ended.speed_trace.hollows[hump]
  expect rider.motion is :flying(_) and credited > rider.speed()
  expect 0 <= rolled.speed_trace.hollows[hump] - credited < 15 * centimeter / 10
  gains = ended.speed_trace.gains()
  expect gains[hump] < min(0, rolled.speed_trace.gains()[hump] - meter / 2)
  expect took_most(gains) == worst
}

test "a jump that overshoots a hump, or is still in the air at the finish, doesn't make it the best" {
  place = Plaza(1)
  (hump, rider) = each((9, Rider.good), (13, :pumping(30)))
  takeoff = place.humps[hump].crest - meter
  ended = ride_by(place, current => {
    distance = takeoff - current.skater.x()
    if 0 < distance < 5 * meter / 2 {
      [:crouch]
    } else if -meter < distance <= 0 {
      [:jump]
    } else {
      rider.moves(current)
    }
  })

  plain = ride(place, rider)
  expect ended.outcome == :finished and ended.ticks > plain.ticks
  expect gave_most(ended.speed_trace.gains()) == gave_most(plain.speed_trace.gains())
}

// The speed that the rider would have after falling to the floor of the hollows. What counts during
// a jump is checked against a rolling rider above.
fn speed_after_fall(rider: Skater, place: Plaza) -> F64 {
  if rider.motion is :flying(flight) and flight.launch is :jumped(_) {
    return F64(rider.lasting_energy(place)).sqrt()
  }

  clearance = if rider.motion is :flying(flight) { flight.clearance } else { 0 }
  height = F64(place.ground_at(rider.x()).height + clearance)
  (F64(rider.speed()).powi(2) + 2.0 * 9.81e6 * height).sqrt()
}

fn first_at(log: [Skater], x: Length) -> Skater? { log.first_where(rider => rider.x() >= x) }

test "the trace agrees with a log of the ride, through jumps, rolling back and a stall" {
  place = Plaza(each(1, 10))
  style = each(0..4)
  (ended, log) = ride_with_path(place, current => match style {
    0 => Rider.leaping(400, 100).moves(current)
    1 => jump_over_hollow(current, 4)
    2 => Rider.recovering.moves(current)
    else => Rider.still.moves(current)
  })

  places = List.filled_by(plaza.finish / sample_spacing + 1, i => i * sample_spacing)
  expect ended.speed_trace.speeds
    == places.filter_map(x => first_at(log, x)).map(rider => rider.speed().abs())

  gains = ended.speed_trace.gains()
  for i, hump in place.humps {
    entered = first_at(log, hump.from) else {
      expect i >= gains.size
      continue
    }

    left_with = first_at(log, hump.to).map(rider => speed_after_fall(rider, place))
    if left_with is none and ended.outcome is none { continue }
    expect (F64(gains[i]) - ((left_with else 0.0) - speed_after_fall(entered, place))).abs() < 4.0
  }
}

test "a tie goes to the earlier hump" {
  expect gave_most([1, 3, -2, 3, -2]) == 1 and took_most([1, 3, -2, 3, -2]) == 2
}
