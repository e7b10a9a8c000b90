// Saved times were set on this ground with this physics. A change that moves these numbers makes
// them unfair to compare with, so it has to set the saved records aside too.
import ./lap { Lap, Move }
import ./plaza { Plaza, Stage }
import ./riders { hop_when_slow, jump_at_crests, pump, recover, ride }
import ./units { centimeter, meter }

test "a stage rides exactly as it did when its times were saved" {
  expect [1, 2, 10].map(stage => ride(Plaza(stage), current => pump(current)).ticks)
    == [2236, 2161, 2133]
}

type Style =
  | pumping
  | jumping(lead_ms: Int, crouch_ms: Int)
  | hopping
  | hopping_at(tick: Int)
  | recovering
  | keeping_still

fn Style.move(self, current: Lap) -> Move {
  match self {
    :pumping => pump(current)
    :jumping(lead_ms, crouch_ms) => jump_at_crests(current, lead_ms, crouch_ms)
    :hopping => hop_when_slow(current)
    :hopping_at(tick) => if current.ticks == tick { :jump } else { :crouch }
    :recovering => recover(current)
    :keeping_still => :crouch
  }
}

// `path` is a hash of the rider's position, speed and depth at every tick. It notices a change
// that's too small to move this lap's time, but could move another's.
data Pinned { stage: Stage, style: Style, ticks: Int, path: Int }

const pinned_laps = [
  Pinned { stage: 1, style: :jumping(400, 240), ticks: 2459, path: 35231431 },
  Pinned { stage: 1, style: :jumping(500, 100), ticks: 2925, path: 328934391 },
  Pinned { stage: 10, style: :jumping(0, 240), ticks: 2083, path: 870780874 },
  Pinned { stage: 10, style: :jumping(400, 100), ticks: 2388, path: 131186612 },
  Pinned { stage: plaza.last_stage, style: :pumping, ticks: 2285, path: 886549066 },
  Pinned { stage: 2, style: :hopping, ticks: 8423, path: 672275831 },
  Pinned { stage: 10, style: :hopping_at(1304), ticks: 9017, path: 3272393 },
  Pinned { stage: 1, style: :recovering, ticks: 8971, path: 641126548 },
  Pinned { stage: 1, style: :keeping_still, ticks: 8906, path: 385583131 },
]

fn hashed(hash: Int, numbers: [Int]) -> Int {
  var result = hash
  for number in numbers {
    result = (result * 1_000_003 + number).floor_mod(999_999_937)
  }

  result
}

test "laps with jumps, flights off crests, rolling back and a stall ride exactly as they did" {
  pinned = pinned_laps[each(0..pinned_laps.size)]
  var path = 0
  ended = ride(Plaza(pinned.stage), current => {
    path = hashed(path, [current.skater.x(), current.skater.speed(), current.skater.depth])
    pinned.style.move(current)
  })

  expect (ended.ticks, path) == (pinned.ticks, pinned.path)
}

type Event =
  | full_jump
  | partial_jump
  | backward_jump
  | thrown_off
  | downward_landing
  | level_landing
  | rising_landing
  | put_back
  | stall

fn event_between(before: Lap, move: Move, after: Lap) -> Event? {
  if after.outcome == :stalled { return :stall }
  if after.last_landing is some((landing, tick)) and tick == after.ticks {
    if landing.is_put_back { return :put_back }
    return match landing.slope {
      :downward => :downward_landing
      :level => :level_landing
      :rising => :rising_landing
    }
  }

  if before.skater.motion is :flying(_) or after.skater.motion is :rolling(_) { return none }
  if move is not :jump or before.skater.depth == 0 { return :thrown_off }
  if before.skater.speed() < 0 { return :backward_jump }
  if before.skater.depth == 24 { :full_jump } else { :partial_jump }
}

// A part of the physics that no pinned lap meets could change unnoticed.
test "the pinned laps meet every kind of takeoff and landing, and a stall" {
  var seen = Set<Event>()
  for pinned in pinned_laps {
    var current = Lap(Plaza(pinned.stage))
    while current.outcome is none {
      (before, move) = (copy current, pinned.style.move(current))
      current.make_move(move)
      current.tick()
      if event_between(before, move, current) is some(event) { seen.add(event) }
    }
  }

  expect seen == Set.of(Event.all)
}

test "the ground is exactly as it was, from the first stage to the last" {
  var hash = 0
  for stage in [1, 2, 3, 10, 100, 10_000, plaza.last_stage] {
    place = Plaza(stage)
    for x in plaza.start - 5 * meter..plaza.finish + meter by 13 * centimeter {
      ground = place.ground_at(x)
      hash = hashed(hash, [ground.height, ground.tangent.across, ground.tangent.up, ground.bend])
    }
  }

  expect hash == 435199123
}
