// A record of a lap's speed along the plaza, and of what each hump gave or took.
//
// A place is recorded when it's first reached, so rolling back never rewrites the trace.
import ./plaza { Plaza }
import ./skater {
  Motion, Skater, energy_of, is_square_root, lasting_energy_of, position, speed_squared,
}
import ./units { Speed, centimeter }

pub const sample_spacing = 25 * centimeter

pub type Trace {
  // From the foot of the ramp on.
  pub readonly speeds: List<Speed> = [],
  // The speed at the bottom of each hollow. Those are all at one height, so the difference between
  // two is what the hump between them gave.
  pub readonly hollows: List<Speed> = [],
}

pub fn Trace.new() -> Trace { Trace {} }

pub fn Trace.record(edit self, place: Plaza, rider: Skater) {
  claim adds_speeds(old @speeds, @speeds, rider.motion)
  claim adds_hollows(old @hollows, @hollows, place, rider.motion)

  // A jump pays off only by landing, so no hump is credited with one that's still in the air.
  claim if rider.motion is :flying(flight) {
    every i in (old @hollows).size..@hollows.size {
      @hollows[i] * @hollows[i] <= energy_of(place, :rolling(flight.takeoff))
    }
  }

  reached = min(rider.x(), plaza.finish)
  speed = rider.speed().abs()
  while @speeds.size * sample_spacing <= reached { @speeds.push(speed) }

  // A board that flies over a hollow is credited with its height, but not with its jump.
  while @hollows.size <= place.humps.size
      and reached >= (place.humps.get(@hollows.size)?.from else plaza.finish) {
    @hollows.push(rider.lasting_energy(place).isqrt())
  }
}

// Nothing is rewritten. The rider's speed is added for each place that's now been reached, and for
// no other.
pub spec fn adds_speeds(before: [Speed], after: [Speed], motion: Motion) -> Bool {
  reached = min(position(motion), plaza.finish)
  before.is_prefix_of(after)
    and after.size * sample_spacing > reached
    and every i in before.size..after.size {
      i * sample_spacing <= reached and is_square_root(after[i], speed_squared(motion))
    }
}

// The same for the hollows, with the speed that the rider's lasting energy would give on the
// floor of one.
pub spec fn adds_hollows(before: [Speed], after: [Speed], place: Plaza, motion: Motion) -> Bool {
  before.is_prefix_of(after)
    and not has_reached_hollow(place, after.size, motion)
    and every i in before.size..after.size {
      has_reached_hollow(place, i, motion)
        and is_square_root(after[i], lasting_energy_of(place, motion))
    }
}

// Hump i lies between hollows i and i + 1.
spec fn has_reached_hollow(place: Plaza, i: Int, motion: Motion) -> Bool {
  i == 0 and position(motion) >= 0
    or 1 <= i <= place.humps.size and position(motion) >= place.humps[i - 1].to
}

// The hump that was never cleared took all the speed that there was.
pub fn Trace.record_stall(edit self) {
  claim @speeds == old @speeds and @hollows == old @hollows + [0]

  @hollows.push(0)
}

// One for each hump so far. It's negative where a hump took speed.
pub fn Trace.gains(self) -> List<Speed> {
  claim result.size == max(@hollows.size - 1, 0)
  claim every i, gain in result { gain == @hollows[i + 1] - @hollows[i] }

  List.filled_by(max(@hollows.size - 1, 0), i => @hollows[i + 1] - @hollows[i])
}

// Returns the index of the hump that gave the most, unless none gave anything.
pub fn gave_most(gains: [Speed]) -> Size? {
  claim (result is none) == gains.all(gain => gain <= 0)
  claim if result is some(i) { i < gains.size and gains.all(gain => gain <= gains[i]) }

  i = try gains.find_max_by(gain => gain)
  if gains[i] > 0 { i } else { none }
}

// Returns the index of the hump that took the most, unless none took anything.
pub fn took_most(gains: [Speed]) -> Size? {
  claim (result is none) == gains.all(gain => gain >= 0)
  claim if result is some(i) { i < gains.size and gains.all(gain => gain >= gains[i]) }

  i = try gains.find_min_by(gain => gain)
  if gains[i] < 0 { i } else { none }
}
