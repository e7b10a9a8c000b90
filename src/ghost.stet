// A best lap, ridden again from its recorded moves.
import json
import ./lap { Lap, TimedMove }
import ./plaza { Plaza }
import ./skater { Skater }

// A lap's moves, as they're saved. They aren't decoded until their stage is chosen, so many ghosts
// are quick to load, and a damaged one can't make the times unreadable.
pub type Recording = Frozen<json.RawJson>

pub fn recording_of(finished: Lap) -> Recording {
  claim json.try_decode<List<TimedMove>>(result.text()) == finished.moves

  Frozen.of(json.encode_raw(finished.moves))
}

// `lap` is the ride as it ended, and `path` has the rider at each tick of it.
pub type Ghost { pub readonly lap: Lap, path: Frozen<List<Skater>> }
  claim @lap.outcome == some(:finished)

// Returns none unless the recording crosses this plaza in exactly this time.
pub fn replay(recording: Recording, place: Plaza, ticks: Size) -> Ghost? {
  claim if result is some(ghost) { ghost.lap.plaza == place and ghost.lap.ticks == ticks }

  moves = json.decode_saved<List<TimedMove>>(recording.text()) catch _ { return none }
  var current = Lap(place), next = 0
  var path: List<Skater> = [current.skater]
  while current.outcome is none and current.ticks < ticks {
    while moves.get(next) is some(timed) and timed.tick == current.ticks {
      current.make_move(timed.move)
      next += 1
    }

    current.tick()
    path.push(current.skater)
  }

  if current.outcome != some(:finished) or current.ticks != ticks { return none }
  Ghost { lap: current, path: Frozen.of(path) }
}

// Once its lap is over, a ghost waits at the finish.
pub fn Ghost.skater_at(self, ticks: Size) -> Skater { @path[min(ticks, @lap.ticks)] }

// Returns the index of the hump that this lap crossed last, and how far its clock was behind the
// ghost's there.
pub fn Ghost.latest_gap(self, current: Lap) -> (Size, Int)? {
  require current.plaza == @lap.plaza
  claim (result is none) == current.crossings.is_empty()
  claim if result is some((i, gap)) {
    i == current.crossings.size - 1 and gap == current.crossings[i] - @lap.crossings[i]
  }

  i = try Size.of(current.crossings.size - 1)
  (i, current.crossings[i] - @lap.crossings[i])
}

// Each hump's time in this lap, minus the ghost's.
pub fn Ghost.differences(self, finished: Lap) -> List<Int> {
  require finished.plaza == @lap.plaza and finished.outcome == some(:finished)
  claim result.size == @lap.plaza.humps.size
  claim every i, difference in result {
    difference
      == finished.crossings[i]
        - @lap.crossings[i]
        - if i == 0 { 0 } else { finished.crossings[i - 1] - @lap.crossings[i - 1] }
  }

  // **No time goes missing between the humps.**
  claim result.sum() == finished.ticks - @lap.ticks

  var differences = List<Int>(), gap_before = 0
  for i, crossing in finished.crossings {
    gap = crossing - @lap.crossings[i]
    differences.push(gap - gap_before)
    gap_before = gap
  }

  differences
}

// Returns the index of the earliest hump that won the most time, unless none won any.
pub fn won_most(differences: [Int]) -> Size? {
  claim (result is none) == differences.all(each => each >= 0)
  claim if result is some(i) {
    i < differences.size
      and differences.all(each => each >= differences[i])
      and differences[..i].all(each => each > differences[i])
  }

  i = try differences.find_min_by(each => each)
  if differences[i] < 0 { i } else { none }
}

// Returns the index of the earliest hump that lost the most time, unless none lost any.
pub fn lost_most(differences: [Int]) -> Size? {
  claim (result is none) == differences.all(each => each <= 0)
  claim if result is some(i) {
    i < differences.size
      and differences.all(each => each <= differences[i])
      and differences[..i].all(each => each < differences[i])
  }

  i = try differences.find_max_by(each => each)
  if differences[i] > 0 { i } else { none }
}
