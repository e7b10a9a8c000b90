// The shape of the ground: a ramp to roll in on, a row of humps, and level tiles past the finish.
//
// Positions are measured from the foot of the ramp, and heights from the floor of the hollows.
import ./units { Length, centimeter, meter, one }

pub const start = -520 * centimeter
pub const finish = 133 * meter

// The ramp is a parabola, with this radius at its foot.
const ramp_radius = 10 * meter

// How far the roots have grown. The last stage would take most of a year of nonstop laps to reach.
pub const last_stage = 1_000_000
pub type Stage = Int where 1 <= it <= last_stage

pub fn stage_after(stage: Stage) -> Stage {
  claim result == if stage == last_stage { stage } else { stage + 1 }

  min(stage + 1, last_stage)
}

// The roots do half of all their growing in this many stages, and slow down from there on.
const half_grown = 6

// Where a root lifts the tiles at the first stage and by how much, in centimeters. As it grows, its
// crest moves along by up to `creep`, and gets higher by up to `rise`.
data Root { crest: Int, height: Int, creep: Int, rise: Int }

const roots = [
  Root { crest: 450, height: 55, creep: 40, rise: 35 },
  Root { crest: 1350, height: 68, creep: -120, rise: 45 },
  Root { crest: 2250, height: 68, creep: 150, rise: 25 },
  Root { crest: 3150, height: 74, creep: -130, rise: 55 },
  Root { crest: 4100, height: 85, creep: 110, rise: 25 },
  Root { crest: 5100, height: 102, creep: -160, rise: 45 },
  Root { crest: 6000, height: 34, creep: 170, rise: 80 },
  Root { crest: 6900, height: 74, creep: -70, rise: 25 },
  Root { crest: 7750, height: 74, creep: 130, rise: 45 },
  Root { crest: 8800, height: 108, creep: 170, rise: 45 },
  Root { crest: 9900, height: 97, creep: -160, rise: 25 },
  Root { crest: 10850, height: 40, creep: -30, rise: 85 },
  Root { crest: 11800, height: 85, creep: 150, rise: 25 },
  Root { crest: 12800, height: 108, creep: -90, rise: 40 },
]

// A hump runs from the bottom of one hollow to the bottom of the next.
pub data Hump { from: Length, crest: Length, to: Length, height: Length } where from < crest < to

pub type Plaza { pub readonly stage: Stage, pub readonly humps: List<Hump> }
  // **A stage is the same each time.**
  claim @humps == humps_at(@stage)

  // The humps follow each other from the ramp to the finish.
  claim @humps.size > 0 and @humps[0].from == 0 and @humps[@humps.size - 1].to == finish
  claim every i in 1..@humps.size { @humps[i].from == @humps[i - 1].to }
  claim every hump in @humps { is_gentle(hump) and hump.to <= finish }

// No side is so short or so high that it curves more tightly than a radius of a meter.
spec fn is_gentle(hump: Hump) -> Bool {
  hump.crest - hump.from >= 310 * centimeter
    and hump.to - hump.crest >= 310 * centimeter
    and 0 <= hump.height <= 155 * centimeter
}

pub fn Plaza.new(stage: Stage) -> Plaza {
  claim result.stage == stage

  Plaza { stage, humps: humps_at(stage) }
}

// The ground depends on nothing but the stage.
fn humps_at(stage: Stage) -> List<Hump> uses nothing {
  crests = roots.map(root => root.crest * centimeter + grown(root.creep, stage))
  List.filled_by(roots.size, i => Hump {
    from: if i == 0 { 0 } else { (crests[i - 1] + crests[i]) / 2 },
    crest: crests[i],
    to: if i == roots.size - 1 { finish } else { (crests[i] + crests[i + 1]) / 2 },
    height: roots[i].height * centimeter + grown(roots[i].rise, stage),
  })
}

fn grown(full_centimeters: Int, stage: Stage) -> Length {
  claim min(0, full_centimeters * centimeter) <= result <= max(0, full_centimeters * centimeter)

  full_centimeters * centimeter * (stage - 1) / (stage - 1 + half_grown)
}

// Returns the index of the hump that has risen most since the stage before, and by how much.
pub fn Plaza.most_lifted(self) -> (Size, Length)? {
  before = Plaza(try Stage.of(@stage - 1))
  lifts = List.filled_by(@humps.size, i => @humps[i].height - before.humps[i].height)
  i = try lifts.find_max_by(lift => lift)
  (i, lifts[i])
}

// The direction of the surface toward the finish, as a cosine and a sine.
pub type Tangent { pub readonly across: Int, pub readonly up: Int }
  // It's rounded toward zero, so that splitting a speed by it never makes the speed larger.
  claim @across >= 0 and @across * @across + @up * @up <= one * one

pub fn Tangent.of_slope(slope: Int) -> Tangent {
  up = slope * one / (one * one + slope * slope).isqrt()
  Tangent { across: (one * one - up * up).isqrt(), up }
}

// `bend` is the curvature, in millionths per meter. It's positive in a hollow, and negative over a
// crest.
pub data Ground { height: Length, tangent: Tangent, bend: Int }

// `slope_change` is how much the slope grows in a meter.
fn Ground.new(height: Length, slope: Int, slope_change: Int) -> Ground {
  claim result.height == height and result.bend.abs() <= slope_change.abs()

  tangent = Tangent.of_slope(slope)
  cosine_cubed = tangent.across * tangent.across / one * tangent.across / one
  Ground { height, tangent, bend: slope_change * cosine_cubed / one }
}

pub fn Plaza.ground_at(self, x: Length) -> Ground {
  // No curve is tighter than a radius of a meter, which limits what a pump can give.
  claim -one <= result.bend <= one
  claim if x >= finish { result.height == 0 and result.bend == 0 }

  if x < 0 {
    return Ground(x * x / (2 * ramp_radius), x * one / ramp_radius, meter * one / ramp_radius)
  }

  hump = @humps.first_where(each => x < each.to) else return Ground(0, 0, 0)
  hump.ground_at(x)
}

// Each side of a hump is the curve 3t² - 2t³, where t runs from 0 in the hollow to 1 at the crest.
// It's level at both ends, and bends most there.
fn Hump.ground_at(self, x: Length) -> Ground {
  claim if is_gentle(self) and @from <= x < @to { -one <= result.bend <= one }

  foot = if x < @crest { @from } else { @to }
  run = @crest - foot
  t = (x - foot) * one / run
  steepness = 6 * @height * one / run

  // A gentle side has a steepness of at most 3, and a run of over 3 meters.
  prove if is_gentle(self) and @from <= x < @to { -one <= steepness * (one - 2 * t) / run <= one }

  Ground(
    @height * (t * t * (3 * one - 2 * t) / (one * one)) / one,
    steepness * t / one * (one - t) / one,
    steepness * (one - 2 * t) / run,
  )
}
