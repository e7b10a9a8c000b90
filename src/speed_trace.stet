// A record of a lap's speed along the plaza, and of what each hump gave or took.
//
// A place is recorded when it's first reached, so rolling back never rewrites the trace.
import ./plaza { Plaza }
import ./skater { Skater }
import ./units { Speed, centimeter }

pub const sample_spacing = 25 * centimeter

pub type Trace {
  // From the foot of the ramp on.
  pub readonly speeds: List<Speed> = [],
  // The speed at the bottom of each hollow. Those are all at one height, so the difference between
  // two is what the hump between them gave.
  pub readonly hollows: List<Speed> = [],
}

pub fn Trace.new() -> Trace { Trace {} }

pub fn Trace.record(edit self, place: Plaza, rider: Skater) {
  reached = min(rider.x(), plaza.finish)
  while @speeds.size * sample_spacing <= reached { @speeds.push(rider.speed().abs()) }

  // A board that flies over a hollow is credited with its height.
  next = @hollows.size
  if next <= place.humps.size and reached >= (place.humps.get(next)?.from else plaza.finish) {
    @hollows.push(rider.energy(place).isqrt())
  }
}

// The hump that was never cleared took all the speed that there was.
pub fn Trace.record_stall(edit self) { @hollows.push(0) }

// One for each hump so far. It's negative where a hump took speed.
pub fn Trace.gains(self) -> List<Speed> {
  claim result.size == max(@hollows.size - 1, 0)
  claim every i, gain in result { gain == @hollows[i + 1] - @hollows[i] }

  List.filled_by(max(@hollows.size - 1, 0), i => @hollows[i + 1] - @hollows[i])
}

// Returns the index of the hump that gave the most, unless none gave anything.
pub fn gave_most(gains: [Speed]) -> Size? {
  claim (result is none) == gains.all(gain => gain <= 0)
  claim if result is some(i) { i < gains.size and gains.all(gain => gain <= gains[i]) }

  i = try gains.find_max_by(gain => gain)
  if gains[i] > 0 { i } else { none }
}

// Returns the index of the hump that took the most, unless none took anything.
pub fn took_most(gains: [Speed]) -> Size? {
  claim (result is none) == gains.all(gain => gain >= 0)
  claim if result is some(i) { i < gains.size and gains.all(gain => gain >= gains[i]) }

  i = try gains.find_min_by(gain => gain)
  if gains[i] < 0 { i } else { none }
}
