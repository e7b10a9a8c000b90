// The players that the tests use, and how they ride a lap on its own. app.tests has them ride one
// in the game.
import ./lap { Lap, Move, TimedMove }
import ./plaza { Plaza }
import ./skater { Skater }
import ./units { meter }

pub type Rider =
  | good                                   // pumps, with each stroke centered
  | late                                   // pumps 60 ms later than that
  | pumping(lead_ms: Int)                  // pumps with some other timing
  | improving                              // is late for 15 s, and then good
  | jumping                                // pumps, and jumps 400 ms before each crest
  | leaping(lead_ms: Int, crouch_ms: Int)  // does that with some other timing
  | recovering                             // rolls back, jumps once, and then pumps
  | hopping                                // hops once, as it runs out of speed
  | dawdling                               // rocks in a hollow, too slowly to leave it
  | still                                  // presses nothing, and so stalls
  | pressing(List<TimedMove>)              // makes just these moves

// Four riders who cross stage 1, with their times.
pub const finishers: List<(Rider, Int)> = [
  (:good, 2236),
  (:late, 2336),
  (:jumping, 2459),
  (:recovering, 8971),
]

// The moves to make before the lap's next tick.
pub fn Rider.moves(self, current: Lap) -> List<Move> {
  match self {
    :good => [pump(current)]
    :late => [pump(current, 60)]
    :pumping(lead_ms) => [pump(current, lead_ms)]
    :improving => [pump(current, if current.ticks < 1500 { 64 } else { 120 })]
    :jumping => [jump_at_crests(current, 400, 240)]
    :leaping(lead_ms, crouch_ms) => [jump_at_crests(current, lead_ms, crouch_ms)]
    :recovering => [recover(current)]
    :hopping => [hop_when_slow(current)]
    :dawdling => dawdle(current)
    :still => []
    :pressing(moves) => moves.filter(timed => timed.tick == current.ticks).map(timed => timed.move)
  }
}

// Stands up through each hollow and crouches over each crest, starting `lead_ms` before it. A
// stroke is centered when that's 120.
fn pump(current: Lap, lead_ms: Int = 120) -> Move {
  speed = current.skater.speed()
  ahead = current.plaza.ground_at(current.skater.x() + speed * lead_ms / 1000)
  if ahead.tangent.up * speed > 0 { :stand } else { :crouch }
}

// Pumps, but jumps `lead_ms` before each crest, after crouching for `crouch_ms`. It takes 240 ms to
// crouch fully.
fn jump_at_crests(current: Lap, lead_ms: Int, crouch_ms: Int) -> Move {
  (x, speed) = (current.skater.x(), current.skater.speed())
  if current.skater.motion is :flying(_) or speed <= 0 { return pump(current) }
  hump = current.plaza.humps.first_where(each => x < each.crest) else return pump(current)
  ms_to_crest = (hump.crest - x) * 1000 / speed
  if ms_to_crest <= lead_ms { return :jump }
  if ms_to_crest <= lead_ms + crouch_ms { :crouch } else { pump(current) }
}

// Keeps still until the board rolls back, jumps once on the way down, and then pumps.
fn recover(current: Lap) -> Move {
  if current.last_landing is not none { return pump(current) }
  if current.skater.speed() < -meter { :jump } else { :crouch }
}

// Keeps still, but hops when it's about to run out of speed on the way up a hump.
fn hop_when_slow(current: Lap) -> Move {
  is_climbing = current.plaza.ground_at(current.skater.x()).tangent.up > 0
  is_slow = meter < current.skater.speed() < 3 * meter / 2
  if is_climbing and is_slow and current.last_landing is none { :jump } else { :crouch }
}

// Pumps only while the board is slow.
fn dawdle(current: Lap) -> List<Move> {
  if current.skater.energy(current.plaza) < 5 * meter * meter { [pump(current)] } else { [] }
}

// Each key follows the clock's hundredths at which it's pressed, and j is Space: "976w 996j 996s".
pub fn moves_of(keys: Str) -> List<TimedMove> {
  keys.words().map(word => TimedMove {
    tick: word[..word.size - 1].to_int() else panic("{word} has no time"),
    move: match word[word.size - 1..] {
      "w" => :stand
      "s" => :crouch
      "j" => :jump
      else => panic("{word} has no key")
    },
  })
}

pub fn by_keys(keys: Str) -> Rider { :pressing(moves_of(keys)) }

// Makes each move once it has waited so many ticks since the one before.
pub fn by_steps(steps: [(Move, u8)]) -> Rider {
  var tick = 0
  :pressing(steps.map(((move, wait)) => {
    tick += wait
    TimedMove { tick, move }
  }))
}

// The good rider's lap of stage 1, which takes 22.36 s.
pub const good_keys = """
  160w 261s 361w 461s 559w 652s 743w 830s 920w 1007s 1096w 1184s 1259w 1324s 1388w 1456s 1517w
  1574s 1642w 1711s 1781w 1848s 1904w 1955s 2007w 2060s 2114w 2166s
  """

// Stands up in the hollow before hump 4, hops, crouches in the air and stands up again.
pub const one_hop = "976w 996j 996s 1004w"

// A lap with fourteen such hops. It would take 21.53 s if a crouch in the air were free.
pub const many_hops = """
  144w 164j 164s 172w 178j 178s 182j 182s 190w 262s 360w 382j 382s 386w 388j 388s 392w 394j 394s
  398w 460s 554w 576j 576s 580w 582j 582s 586w 588j 588s 592w 650s 738w 760j 760s 764w 766j 766s
  770w 822s 912w 934j 934s 938w 940j 940s 944w 992s 1082w 1166s 1226w 1248j 1248s 1252w 1296s
  1364w 1422s 1478w 1532s 1600w 1660s 1726w 1786s 1838w 1890s 1944w 1982s 2040w 2074s 2102w
  2122s 2134w 2146s 2150w
  """

const two_minutes = 12_000

// Rides until the lap is over, or its clock reads `until`.
pub fn ride(place: Plaza, rider: Rider, until: Int = two_minutes) -> Lap {
  ride_by(place, current => rider.moves(current), until)
}

// The same, for a test that watches the lap or has a rider of its own.
pub fn ride_by(place: Plaza, choose: fn(Lap) -> List<Move>, until: Int = two_minutes) -> Lap {
  var current = Lap(place)
  while current.outcome is none and current.ticks < until {
    for move in choose(current) { current.make_move(move) }
    current.tick()
  }

  current
}

// Also returns the skater as they were at each reading of the clock, from 0 to the last.
pub fn ride_with_path(
  place: Plaza,
  choose: fn(Lap) -> List<Move>,
  until: Int = two_minutes,
) -> (Lap, List<Skater>) {
  var path = List<Skater>()
  ended = ride_by(place, current => {
    path.push(current.skater)
    choose(current)
  }, until)

  path.push(ended.skater)
  (ended, path)
}
