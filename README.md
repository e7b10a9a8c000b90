# Skating the Buckled Plaza

A skateboarding game for the terminal. Tree roots have lifted a tiled plaza into fourteen humps, and
you cross it without pushing: stand up in each hollow, and crouch over each crest. Each time that you
finish, the roots grow a stage, and your old rhythm fits a little less.

    stet build
    tmp/main

It looks best with 256 colors and at least 80 columns by 24 rows. Down to 24 columns, every number is
whole or left out, and the header keeps the speed and the clock.

| Key | |
|-|-|
| Enter | Roll in. After a finish, let the roots grow. |
| ↑ or w | Stand up. The strip under the plaza shows where. |
| ↓ or s | Crouch. Tap it, since a stance lasts until you change it. |
| Space | Jump, from a crouch. Aim for the far side of a hump. |
| ← → | Before a lap, choose any stage that you've reached, to beat its best time. |
| g | Hide or show the ghost. |
| r, p, q | Ride the same stage again, pause, quit. |

A capital letter does the same as its small one, so Caps Lock does no harm.

A jump pays off only if it lands on a downward slope. If it lands flat or uphill, any crouching that
you did in the air over a hollow costs what it would have cost on the ground below you. That used to
be free, and the best times from then are all kept. A ghost that no longer crosses in exactly its time
counts as missing, until you beat that time.

The trace along the bottom shows your speed, and what each hump gave or took in km/h. ▲ and ▼ mark
the most of each. A good first lap takes about 23 seconds.

The lap that sets a stage's best time becomes its ghost, a purple figure that rides beside you the
next time. After each hump you're told how far ahead or behind you are, and the results show the
seconds that each hump won or lost. A time from before there were ghosts has none until you beat it.

Under the verdict, the results say how much faster or slower you were than your last lap, which is
the latest that you finished since starting the game. There's no such line if that lap was on another
stage, or if the screen is too low for all the results.

Best times and their ghosts are saved in `buckled-plaza/records.json`, under `$XDG_STATE_HOME` or
`~/.local/state`. Copies of the game that run at the same time share it. Whenever one finishes a lap,
it picks up the others' times, and puts back any best time that the file has lost. So to take the roots
back to the first stage, quit every copy, and then delete the file. Once this version has saved, one
from before there were ghosts refuses the file, and leaves it alone.

If `records.json` is a link that leads out of its folder, the game refuses it as "access is denied",
and doesn't start. To keep the times elsewhere, link the `buckled-plaza` folder instead.

## What's proved
These hold for every move and every tick. They're about the values that the game works out. Reading
the keys, drawing the screen and using the file are only tested.

**Speed**
- A lap begins at rest on the ramp, and the board only moves as the clock runs.
- Apart from a jump, you gain speed only by losing height, by standing up in a hollow or by crouching
  over a crest, whichever way you're rolling.
- A pump adds at most 2% to your speed in a tick, which is a hundredth of a second. The gentler the
  curve, the lower that limit. On level tiles or in the air it adds nothing.
- A jump needs a crouch on the ground. It adds speed only straight up, in proportion to the crouch,
  and 2.8 m/s at most.
- A landing keeps no more than the motion along the surface, and all of that on a downward slope. A
  slope is downward if it falls by at least 1 in 20 in the direction that the board was flying, or
  in either direction after a hop straight up.
- A jump that lands anywhere else leaves you with no more speed and height together than you had
  before it. That includes all ground that rises ahead of you, even if you bounce back.
- Such a jump also pays for every tick of crouching in the air over a hollow, or is left at rest. The
  price is what the pump's formula takes on the ground below, and any other stroke in the air is free.
  That the formula is given the speed of a board rolling there is only tested.

**Stages and times**
- A stage always has the same ground, and that doesn't change as a lap is ridden.
- Restarting begins a fresh lap on the same stage, choosing a stage begins one there, and letting the
  roots grow begins one on the next stage, if there is one. Each keeps the best times.
- No stage can be ridden before it's been reached.
- A lap sets a time only by finishing, and only on the stage that was ridden. No other lap can begin
  until it has its verdict.
- The verdict and its margin come from the faster of two bests on that stage: the one that this copy
  of the game knew, and the one that it found in the file. So a lap is never called the best if a
  time as fast was found.
- After a finish, this copy has the fastest time for every stage, out of its own, those that it found
  and the new lap's. None of its best times is ever lost or made slower.

**The ghost**
- A lap records every move that changes it. Those moves become the stage's ghost if the lap is the
  new best, and never otherwise.
- When this copy takes in the file's times, each keeps its own ghost, or its lack of one. Of equal
  times, the file's stands.
- The ghost that you race is replayed from the moves that are kept with that stage's best time. That
  it crosses the stage in exactly that time is checked at every replay.
- A hump is crossed at the tick that first reaches the hollow after it, and that's never rewritten.
  The gap is your clock minus the ghost's at your latest crossing.
- The results use the ghost of the time that the verdict was judged against. Each difference is your
  time on a hump minus that ghost's, and they add up to exactly the verdict's margin.
- The humps that are picked as winning and losing the most time have the smallest and the largest
  difference. Of equal ones, the earliest is picked.
- Hiding or showing the ghost leaves your lap and the ghost as they were.

**The last lap**
- The game starts with no last lap. A lap that you finish becomes the last lap when you begin another.
  Nothing else replaces it: not a stall, an abandoned lap or another copy's time.
- A finish is compared with the last lap if both were on the same stage, and never otherwise. The
  margin is exactly the difference between their times.

**The trace**
- Every 25 cm, it records your speed when you first get there, and never rewrites it. So it leaves out
  your speed over ground that you ride again after rolling back.
- It does the same at each hollow that you roll through. If you fly over one, your height counts as
  speed, and only an upper limit is proved: it never counts for more than you had before taking off.
- A hump's gain is the speed at the hollow after it minus the speed at the hollow before it. A
  finished lap has a gain for every hump. After a stall, the furthest hump ends at no speed.
- The humps that are picked as giving and taking the most have the largest and the smallest gain.
- The lap's top speed is kept apart from the trace. It's exactly the highest that you've had after any
  move or tick, wherever you were and whichever way you were going.

Overflow and indexes are checked at run time, and the proofs are about calls that pass those checks.

## What's only tested
- **That you get the speed that you've earned.** For rolling, flying and landing flat or uphill, the
  proofs only set upper limits. The pump's formula is proved, but that a ride really gains by it is
  tested. So are friction, how far the board goes in a tick, being thrown off a crest, when a lap
  stalls, and when you're put back where you jumped.
- **The ground's shape.** The proofs take its heights, slopes and curves as given. That they agree
  with each other is tested, as is that the roots grow slowly and spoil an old rhythm, and that a
  sample of stages up to the last can be crossed.
- **That a hop which lands flat or uphill is no faster than rolling,** and doesn't get you over a
  hump that you're too slow for. The proofs alone would let a jump skip friction. Both are tested on
  three stages. That hops in a hollow never beat the best single stand is tested on two, and that the
  trace counts a jump over a hollow as if you had rolled is tested on one.
- **That saved times stay fair.** The file doesn't say which physics set them. Instead,
  src/saved_times.tests pins the ground, and every tick of laps with each kind of takeoff and
  landing. A change that none of those laps meets would pass it. Times from earlier versions are
  kept, though some flat and uphill landings kept more then, and any crouch in the air was free.
- **That a replay is the very lap that was recorded,** at every tick, so that a real ghost is never
  taken for a missing one. That's tested with jumps, rolling back, being put back and random keys. So
  are the figure keeping to your clock, and that your lap rides the same with a ghost as without.
- **That 1,000 ghosts are quick.** test/many_ghosts.stet times the built game's start and a finish.
- **That times and ghosts are saved, and found again at each finish.** That's tested with a crash,
  several copies at once, a file that's replaced or deleted during a lap, and a disk that's full or
  read-only.
- **The keys and the screen:** that each key makes its move, that the words and bars show the proved
  values, that no number is cut, and that the last lap's line pushes no other result off the screen.

## The code
| In src/ | |
|-|-|
| units, plaza, skater | The ground at each stage, and the physics |
| skater_landing | What a landing keeps |
| skater_rules | The rules of motion that the physics is proved to keep |
| lap, speed_trace | One timed ride, and its trace |
| ghost | A best lap ridden again, and how another compares with it |
| records, record_file | Best times and their ghosts, and their file |
| app, main | The game's state, and the terminal |
| view, controls | The clock and the choice of screen, and the keys |
| header, lap_screen, results, widgets | The parts of the screen |
| scene, picture, chart, wording | Drawing |
