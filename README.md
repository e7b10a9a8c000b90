# Skating the Buckled Plaza

This is a skateboarding game for the terminal. Tree roots have lifted a tiled plaza into fourteen
humps, and you race the clock across it without ever pushing. You get your speed by pumping, which
means standing up in each hollow and crouching over each crest. Each time that you finish, the roots
grow a stage, and your old rhythm fits a little less.

## A first lap
Build the game and start it from this folder. It looks best with 256 colors and at least 80 columns by
24 rows.

    stet build
    tmp/main

With no saved times, you begin on stage 1, at the top of a ramp. The clock is at the top right, and
this advice is under the plaza:

    No pushing! Stand up (↑) in each hollow, and crouch (↓) over each crest.

Press Enter to roll in. Then tap w as you reach each ↑ in the strip under the plaza, and s as you
reach each ↓. In this lap, each key comes when the clock reads so many seconds:

    hump     1     2     3     4     5     6     7     8     9    10    11    12    13    14
    w      1.6   3.6   5.6   7.4   9.2  11.0  12.6  13.9  15.2  16.4  17.8  19.0  20.1  21.1
    s      2.6   4.6   6.5   8.3  10.1  11.8  13.2  14.6  15.7  17.1  18.5  19.6  20.6  21.7

That lap's results begin like this. Yours will differ with your timing.

    Across in 23.24 s. That's the time to beat on this stage.
    ▲ Hump 6 gave the most: +2.6 km/h.
    ▼ Hump 14 took the most: -3.6 km/h.

Press Enter to go on to stage 2, or q to quit. If you run out of speed on the way, r starts again.

## How to play
| Key | What it does |
|-|-|
| Enter | It rolls you in, or carries on after a pause. After a finish, it lets the roots grow. |
| ↑ or w | You stand up. |
| ↓ or s | You crouch. A tap is enough, since a stance lasts until you change it. |
| Space | You jump, if you're crouched. |
| ← and → | Before a lap, they choose any stage that you've reached. |
| g | It hides or shows the ghost. |
| r | It starts the same stage again. |
| p | It pauses, or carries on. |
| q | It quits. |

A capital letter does the same as its small one, so Caps Lock does no harm.

**Aim a jump at the far side of a hump,** since it pays off only if it lands on a downward slope. If it
lands flat or uphill, any crouching that you did in the air over a hollow costs what it would have cost
on the ground below you.

**The trace** along the bottom shows your speed, and what each hump gave or took in km/h. The marks ▲
and ▼ show which gave and took the most.

**The ghost** is a purple figure that rides beside you. It's the lap that set the stage's best time, and
only a faster one replaces it. After each hump you're told how far ahead or behind you are, and the
results show the seconds that each hump won or lost.

**The results** begin with a verdict, which compares your time with the stage's best. The next line
compares it with your last lap, which is the latest that you finished since starting the game. There's
no such line if that lap was on another stage.

## Where your times are kept
Best times and their ghosts are saved in `buckled-plaza/records.json`, under `$XDG_STATE_HOME` or else
`~/.local/state`. The game won't start if neither that variable nor `HOME` is set.

Copies of the game that run at the same time share the file. Whenever one finishes a lap, it picks up
the others' times, and puts back any best time that the file has lost. So to take the roots back to the
first stage, quit every copy, and then delete the file.

To keep the times elsewhere, make the `buckled-plaza` folder a link. If `records.json` itself is a link
that leads out of its folder, the game says "access is denied", and doesn't start.

### If you have times from an earlier version
They're all kept, though some may be hard to beat. In earlier versions, some flat and uphill landings
kept more speed, and any crouch in the air was free.

The earliest versions saved no ghosts, and a ghost that no longer crosses in exactly its time counts as
missing. Such a stage gets a ghost when you beat its time. Once this version has saved, a version
without ghosts refuses the file, and leaves it alone.

## What's proved, and what's only tested
The proofs are about the values that the game works out, and they cover every move and every tick.
Overflow and indexes are checked as the game runs, and the proofs are about calls that pass those
checks. To check the proofs and run the tests, use these commands:

    stet prove --thorough
    stet test --thorough --scripts

### It's proved that
- **You never get speed for nothing.** A lap starts at rest. Apart from a jump, you speed up only by
  losing height or by pumping on a curve, which adds at most 2% in a hundredth of a second.
- **A jump pays off only on a downward slope.** It adds at most 2.8 m/s, straight up, and a landing
  keeps no more than the motion along the surface. A downward slope keeps all of that. Anywhere else,
  you end with no more speed and height together than you had before it, and any crouching in the air
  over a hollow is paid for out of your speed.
- **Times are compared fairly.** A stage always has the same ground, and can't be ridden before it's
  reached. Only a finish sets a time, and only on its own stage.
- **The verdict is true.** It uses the faster of the best that the game knew and the best that it found
  in the file. No best time that the running game knows is ever lost or made slower.
- **A time keeps its own ghost.** A lap's moves become the ghost just when it sets a best time, and
  hiding or showing the ghost leaves your lap alone. That a ghost crosses in exactly its time is
  checked at every replay.
- **The comparisons are exact.** The fourteen differences add up to the verdict's margin. The gap to
  the ghost and the margin to your last lap are the true differences between the times.
- **The trace follows the ride.** It records your speed when you first reach each place. The humps
  that are picked for their gain or their time have the largest and the smallest, and the top speed is
  the highest that you had.

### It's only tested that
- **You get the speed that you've earned.** The proofs mostly set upper limits. Tests check that a ride
  really gains by pumping, and they cover friction, how far the board goes in a tick, being thrown off
  a crest, stalling and being put back where you jumped.
- **A hop that lands flat or uphill is no faster than rolling.** The proofs alone would let it skip
  friction. On up to three stages, tests compare a rolling rider with such hops, with the price of a
  crouch in the air, and with what the trace records for a jump over a hollow.
- **The ground has the right shape.** Its heights, slopes and curves agree, the roots grow slowly and
  spoil an old rhythm, and a sample of stages up to the last can be crossed.
- **Saved times stay fair.** The file doesn't say which physics set them, so src/saved_times.tests pins
  the ground, and laps with each kind of takeoff and landing. A change that none of those laps meets
  would pass.
- **A ghost rides just as its lap did,** keeps to your clock, and doesn't change how you ride.
- **Times and ghosts are saved and found again,** even with a crash, several copies at once, a failing
  disk, or a file that's replaced or deleted. With 1,000 ghosts, the game still starts and finishes
  quickly.
- **The keys and the screen work.** Each key makes its move, the words and bars show the proved values,
  and no number is cut.

## The code
NOTES.md has the game's other rules. A module's tests are beside it, in a .tests file of the same name.

| In src/ | What's there |
|-|-|
| units, plaza | The units, and the ground at each stage |
| skater, skater_landing | The physics, and what a landing keeps |
| skater_rules | The rules of motion that the physics is proved to keep |
| lap, speed_trace | One timed ride, and its trace |
| ghost | A best lap ridden again, and how another compares with it |
| records, record_file | Best times and their ghosts, and their file |
| app, main | The game's state, and the terminal that it runs on |
| view, controls | The clock and the choice of screen, and the keys |
| header, lap_screen, results, widgets | The parts of the screen, and what they share |
| scene, picture, chart, wording | The drawing of the plaza, the trace and the numbers |
| riders.tests | The players that the tests use |
| saved_times.tests, small_screens.tests | Tests of the pinned laps, and of what fits on a screen |

The scripts in test/ run the built game on a terminal.
