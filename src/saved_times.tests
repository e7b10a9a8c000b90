// Saved times were set on this ground with this physics. A change that moves these numbers makes
// them unfair to compare with, so it has to set the saved records aside too.
import json
import ./ghost { replay }
import ./lap { Lap }
import ./plaza { Plaza, Stage }
import ./riders {
  Rider, by_keys, finishers, good_keys, many_hops, moves_of, ride, ride_by, ride_with_path,
}
import ./units { centimeter, meter }

test "the good rider takes the pinned time on three stages" {
  expect [1, 2, 10].map(stage => ride(Plaza(stage), :good).ticks) == [2236, 2161, 2133]
}

// `path` is a hash of the rider's position, speed and depth at every tick. It notices a change
// that's too small to move this lap's time, but could move another's.
data Pinned { stage: Stage, rider: Rider, ticks: Int, path: Int }

const pinned_laps = [
  Pinned { stage: 1, rider: :jumping, ticks: 2459, path: 35231431 },
  Pinned { stage: 1, rider: :leaping(500, 100), ticks: 2925, path: 328934391 },
  Pinned { stage: 10, rider: :leaping(0, 240), ticks: 2083, path: 870780874 },
  Pinned { stage: 10, rider: :leaping(400, 100), ticks: 2388, path: 131186612 },
  Pinned { stage: plaza.last_stage, rider: :good, ticks: 2285, path: 886549066 },
  Pinned { stage: 2, rider: :hopping, ticks: 8423, path: 672275831 },
  Pinned { stage: 10, rider: by_keys("1304j 1305s"), ticks: 9017, path: 3272393 },
  Pinned { stage: 1, rider: :recovering, ticks: 8971, path: 641126548 },
  Pinned { stage: 1, rider: :still, ticks: 8906, path: 385583131 },
]

fn hashed(hash: Int, numbers: [Int]) -> Int {
  var result = hash
  for number in numbers {
    result = (result * 1_000_003 + number).floor_mod(999_999_937)
  }

  result
}

fn Pinned.expect_same(self) {
  (ended, path) = ride_with_path(Plaza(@stage), current => @rider.moves(current))
  numbers = path[..ended.ticks].flat_map(each => [each.x(), each.speed(), each.depth])
  expect (ended.ticks, hashed(0, numbers)) == (@ticks, @path)
}

test "laps with jumps, flights off crests, rolling back and a stall keep to their pinned paths" {
  pinned_laps[each(0..pinned_laps.size)].expect_same()
}

test "a lap that pays for crouching in the air keeps to its pinned path" {
  Pinned { stage: 1, rider: by_keys(many_hops), ticks: 1665, path: 838881433 }.expect_same()
}

// The moves of each of the `finishers`, written out as a player's saved ghosts would be.
const saved_ghosts: [Str; 4] = [
  good_keys,
  """
    166w 268s 368w 468s 567w 661s 753w 842s 934w 1024s 1116w 1207s 1285w 1353s 1422w 1493s 1557w
    1619s 1692w 1767s 1843w 1915s 1977w 2033s 2090w 2148s 2208w 2267s
    """,
  """
    160w 198s 231j 260s 357w 388s 422j 451s 544w 566s 600j 629s 714w 732s 766j 796s 882w 900s 935j
    964s 1052w 1071s 1108j 1138s 1218w 1229s 1256j 1285s 1353w 1365s 1397j 1427s 1498w 1507s 1537j
    1567s 1652w 1673s 1708j 1738s 1830w 1851s 1884j 1914s 1991w 2002s 2029j 2058s 2127w 2140s
    2172j 2201s 2282w 2297s 2332j 2362s
    """,
  """
    1364j 1390s 1526w 1733s 1943w 2135s 2328w 2482s 2637w 2811s 2966w 3127s 3288w 3476s 3665w
    3841s 4016w 4194s 4383w 4614s 4863w 5063s 5246w 5427s 5599w 5741s 5875w 5995s 6114w 6227s
    6337w 6438s 6538w 6716s 6876w 6977s 7078w 7179s 7277w 7371s 7463w 7551s 7641w 7729s 7819w
    7908s 7984w 8049s 8115w 8182s 8244w 8302s 8371w 8441s 8512w 8579s 8636w 8688s 8740w 8793s
    8848w 8901s
    """,
]

test "saved ghosts cross in their pinned times" {
  i = each(0..finishers.size)
  recording = Frozen.of(json.encode_raw(moves_of(saved_ghosts[i])))
  expect replay(recording, Plaza(1), finishers[i].1) is not none
}

type Event =
  | full_jump
  | partial_jump
  | backward_jump
  | thrown_off
  | downward_landing
  | level_landing
  | rising_landing
  | put_back
  | stall

fn Pinned.event_between(self, before: Lap, after: Lap) -> Event? {
  if after.outcome == :stalled { return :stall }
  if after.last_landing is some((landing, tick)) and tick == after.ticks {
    if landing.is_put_back { return :put_back }
    return match landing.slope {
      :downward => :downward_landing
      :level => :level_landing
      :rising => :rising_landing
    }
  }

  if before.skater.motion is :flying(_) or after.skater.motion is :rolling(_) { return none }
  if not @rider.moves(before).has(:jump) or before.skater.depth == 0 { return :thrown_off }
  if before.skater.speed() < 0 { return :backward_jump }
  if before.skater.depth == 24 { :full_jump } else { :partial_jump }
}

// A part of the physics that no pinned lap meets could change unnoticed.
test "the pinned laps meet every kind of takeoff and landing, and a stall" {
  var seen = Set<Event>()
  for pinned in pinned_laps {
    var before = Lap(Plaza(pinned.stage))
    ended = ride_by(Plaza(pinned.stage), current => {
      if pinned.event_between(before, current) is some(event) { seen.add(event) }
      before = current
      pinned.rider.moves(current)
    })

    if pinned.event_between(before, ended) is some(event) { seen.add(event) }
  }

  expect seen == Set.of(Event.all)
}

test "the ground keeps its pinned shape, from the first stage to the last" {
  var hash = 0
  for stage in [1, 2, 3, 10, 100, 10_000, plaza.last_stage] {
    place = Plaza(stage)
    for x in plaza.start - 5 * meter..plaza.finish + meter by 13 * centimeter {
      ground = place.ground_at(x)
      hash = hashed(hash, [ground.height, ground.tangent.across, ground.tangent.up, ground.bend])
    }
  }

  expect hash == 435199123
}
