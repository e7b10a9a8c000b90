import ./lap { Move }
import ./riders { Rider, by_steps, finishers, ride, ride_with_path }
import ./units { centimeter }

fn ghost_of(finished: Lap) -> Ghost {
  replay(recording_of(finished), finished.plaza, finished.ticks) else panic("it has no ghost")
}

// If this rider finishes the lap, its ghost has to be the same at every tick.
fn ride_and_replay(place: Plaza, choose: fn(Lap) -> List<Move>) -> Lap {
  (ended, path) = ride_with_path(place, choose, until: 20_000)
  ghost = replay(recording_of(ended), place, ended.ticks)
  expect (ghost is not none) == (ended.outcome == :finished)
  if ghost is some(found) {
    expect found.lap == ended
    for tick, rider in path { expect found.skater_at(tick) == rider }
    expect found.skater_at(ended.ticks + 500) == ended.skater
  }

  ended
}

test "a ghost rides as its lap did, through jumps and rolling back, and waits at the finish" {
  (rider, _) = each(finishers)
  expect ride_and_replay(Plaza(1), current => rider.moves(current)).outcome == :finished
}

test "a ghost is put back where its lap was" {
  var was_put_back = false
  ended = ride_and_replay(Plaza(2), current => {
    if current.last_landing is some((landing, _)) and landing.is_put_back { was_put_back = true }
    rider: Rider = if was_put_back { :good } else { :hopping }
    rider.moves(current)
  })

  expect was_put_back and ended.outcome == :finished
}

test "whatever is pressed, even within one tick, the ghost is that lap" (
  stage: plaza.Stage,
  extra: List<(Move, u8)>,
) {
  meddler = by_steps(extra)
  _ = ride_and_replay(Plaza(stage), current => Rider.good.moves(current) + meddler.moves(current))
}

test "the ghost of a lap that rolled back is at 27.43 m after 10 s, and 16.31 m after 20 s" {
  ghost = ghost_of(ride(Plaza(1), :recovering))
  (ticks, place) = each((1000, 2743), (2000, 1631))
  expect (ghost.skater_at(ticks).x() - place * centimeter).abs() <= centimeter / 2
}

test "a recording is no ghost for another time or another stage" {
  recording = recording_of(ride(Plaza(1), :good))
  (stage, ticks) = each((1, 1), (1, 2000), (1, 2235), (1, 2237), (1, 1 << 56), (2, 2236))
  expect replay(recording, Plaza(stage), ticks) is none
}

test "a recording that's damaged, or that stalls, is no ghost" {
  text = each(
    "[]",
    "null",
    `"moves"`,
    `[{"tick":-1,"move":"stand"}]`,
    `[{"tick":5,"move":"push"}]`,
    `[{"tick":9,"move":"stand"},{"tick":5,"move":"crouch"}]`,
    `[{"tick":72057594037927936,"move":"jump"}]`,
  )
  recording = Frozen.of(json.decode<json.RawJson>(text))

  // A rider who keeps still stalls at 89.06 s.
  expect replay(recording, Plaza(1), each(2236, 8906, 1 << 56)) is none
}

test "of equal humps the earliest is named, and a level hump neither won nor lost" {
  expect won_most([0, -3, 5, -3, 5]) == 1 and lost_most([0, -3, 5, -3, 5]) == 2
  expect won_most([0, 1]) is none and lost_most([0, -1]) is none
}
