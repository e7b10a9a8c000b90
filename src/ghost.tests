import ./lap { Move }
import ./riders { Rider, hop_when_slow, pump, ride }
import ./units { centimeter }

fn ghost_of(finished: Lap) -> Ghost {
  replay(recording_of(finished), finished.plaza, finished.ticks) else panic("it has no ghost")
}

// Makes the `extra` moves, each after its wait, and lets `choose` make the rest. If that finishes
// the lap, its ghost has to be the same at every tick.
fn ride_and_replay(place: Plaza, extra: [(Move, u8)], choose: fn(Lap) -> Move) -> Lap {
  var current = Lap(place), rest = extra, waited = 0
  var path: List<Skater> = [current.skater]
  while current.outcome is none and current.ticks < 20_000 {
    current.make_move(choose(current))
    while rest.first() is some((move, wait)) and wait <= waited {
      current.make_move(move)
      (rest, waited) = (rest[1..], 0)
    }

    current.tick()
    waited += 1
    path.push(current.skater)
  }

  ghost = replay(recording_of(current), place, current.ticks)
  expect (ghost is not none) == (current.outcome == :finished)
  if ghost is some(found) {
    expect found.lap == current
    for tick, rider in path { expect found.skater_at(tick) == rider }
    expect found.skater_at(current.ticks + 500) == current.skater
  }

  current
}

test "a ghost rides as its lap did, through jumps and rolling back, and waits at the finish" {
  rider = each(Rider.all)
  expect ride_and_replay(Plaza(1), [], current => rider.move(current)).outcome == :finished
}

test "a ghost is put back where its lap was" {
  var was_put_back = false
  ended = ride_and_replay(Plaza(2), [], current => {
    if current.last_landing is some((landing, _)) and landing.is_put_back { was_put_back = true }
    if was_put_back { pump(current) } else { hop_when_slow(current) }
  })

  expect was_put_back and ended.outcome == :finished
}

test "whatever is pressed, even within one tick, the ghost is that lap" (
  stage: plaza.Stage,
  extra: List<(Move, u8)>,
) {
  _ = ride_and_replay(Plaza(stage), extra, current => pump(current))
}

test "the ghost of a lap that rolled back is at 27.43 m after 10 s, and 16.31 m after 20 s" {
  ghost = ghost_of(ride(Plaza(1), current => Rider.recovering.move(current)))
  (ticks, place) = each((1000, 2743), (2000, 1631))
  expect (ghost.skater_at(ticks).x() - place * centimeter).abs() <= centimeter / 2
}

test "a recording is no ghost for another time or another stage" {
  recording = recording_of(ride(Plaza(1), current => pump(current)))
  (stage, ticks) = each((1, 1), (1, 2000), (1, 2235), (1, 2237), (1, 1 << 56), (2, 2236))
  expect replay(recording, Plaza(stage), ticks) is none
}

test "a recording that's damaged, or that stalls, is no ghost" {
  text = each(
    "[]",
    "null",
    `"moves"`,
    `[{"tick":-1,"move":"stand"}]`,
    `[{"tick":5,"move":"push"}]`,
    `[{"tick":9,"move":"stand"},{"tick":5,"move":"crouch"}]`,
    `[{"tick":72057594037927936,"move":"jump"}]`,
  )
  recording = Frozen.of(json.decode<json.RawJson>(text))

  // A rider who keeps still stalls at 89.06 s.
  expect replay(recording, Plaza(1), each(2236, 8906, 1 << 56)) is none
}

test "of equal humps the earliest is named, and a level hump neither won nor lost" {
  expect won_most([0, -3, 5, -3, 5]) == 1 and lost_most([0, -3, 5, -3, 5]) == 2
  expect won_most([0, 1]) is none and lost_most([0, -1]) is none
}
