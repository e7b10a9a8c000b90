# Skating the Buckled Plaza

A skateboarding game for the terminal. Tree roots have lifted a tiled plaza into fourteen humps, and
you cross it without pushing: stand up in each hollow, and crouch over each crest. Each time that you
finish, the roots grow a stage, and your old rhythm fits a little less.

    stet build
    tmp/main

It looks best with 256 colors and at least 80 columns by 24 rows. A narrower header leaves items out,
and keeps the speed and the clock whole down to 24 columns.

| Key | |
|-|-|
| Enter | Roll in. After a finish, let the roots grow. |
| ↑ or w | Stand up. The strip under the plaza shows where. |
| ↓ or s | Crouch. Tap it, since a stance lasts until you change it. |
| Space | Jump, from a crouch. Aim for the far side of a hump. |
| ← → | Before a lap, choose any stage that you've reached, to beat its best time. |
| g | Hide or show the ghost. |
| r, p, q | Ride the same stage again, pause, quit. |

The trace along the bottom shows your speed, and what each hump gave or took in km/h. ▲ and ▼ mark
the most of each. A good first lap takes about 23 seconds.

The lap that sets a stage's best time becomes its ghost, a purple figure that rides beside you the
next time. After each hump you're told how far ahead or behind you are, and the results show the
seconds that each hump won or lost. A time from before there were ghosts has none until you beat it.

Under the verdict, the results say how much faster or slower you were than your last lap, which is
the latest that you finished since starting the game. There's no such line if that lap was on another
stage, or if the screen is too low for all the results.

Best times and their ghosts are saved in `buckled-plaza/records.json`, under `$XDG_STATE_HOME` or
`~/.local/state`. Delete that file to take the roots back to the first stage. Copies of the game that
run at the same time share it, and each picks up the others' times whenever it finishes a lap. Once
this version has saved, one from before there were ghosts refuses the file, and leaves it alone.

If `records.json` is a link that leads out of its folder, the game refuses it as "access is denied",
and doesn't start. To keep the times elsewhere, link the `buckled-plaza` folder instead.

## What's proved
These hold for every move and every tick, in the game's state (`App`) and all that's inside it.

**Speed**
- A lap begins at rest on the ramp, and the board only moves as the clock runs.
- In a tick, speed is gained only by losing height, by standing up in a hollow or by crouching over
  a crest, whichever way you're rolling. A pump adds at most its 2 cm as a share of the curve's
  radius, which is never over 2%. On level tiles or in the air it adds nothing.
- A jump needs a crouch on the ground. It adds speed straight up and no other way, in proportion to
  the crouch, and 2.8 m/s at most.
- A landing keeps no more than the motion along the surface, and all of that on a downward slope.
  That's ground which falls the way that the board was flying, or either way after a hop straight up.
- After a jump that lands anywhere else, the board has no more speed and height together than it
  had before the jump. That includes all ground that rises ahead of it, even if it bounces back. At
  worst it's put back where it jumped, at rest.

**Stages and times**
- A stage always has the same ground, and that doesn't change as a lap is ridden.
- Restarting, choosing a stage and letting the roots grow each begin a fresh lap and keep the best
  times. That lap is on the same stage, the chosen one and the next one (if there is one). No stage
  can be ridden before it's been reached.
- A lap sets a time only by finishing, and only on the stage that was ridden. No other lap can begin
  until it's been judged.
- The verdict and its margin come from the faster of two bests on that stage: the one that this copy
  knew, and the one that was found in the file. So a lap is never called the best if a time as fast
  was found. All the times that were found are taken in. Finding them is only tested.
- Adding or merging times never loses a best time or makes one slower.

**The ghost**
- A lap records every move that changes it. Those moves become the stage's ghost just when the lap
  beats both the best that this copy knew and the one that was found in the file.
- Adding or merging times keeps each with its own ghost, or its lack of one. Of equal times, the one
  from the file stands.
- The ghost that you race is replayed from the moves that are kept with that stage's best time. That
  it crosses the stage in exactly that time is checked at every replay.
- A hump is crossed at the tick that first reaches the hollow after it, and that's never rewritten.
  The gap is your clock minus the ghost's at your latest crossing.
- After a finish, the ghost is the one kept with the time that the verdict was judged against. Each
  difference is your time on a hump minus that ghost's, and they add up to exactly the verdict's margin.
- Of those differences, the ones picked as winning and losing the most are the smallest and the
  largest, and the earliest of equal ones.
- Hiding or showing the ghost leaves your lap and the ghost as they were.

**The last lap**
- The game starts with no last lap. A finished lap becomes it when another begins, and nothing else
  replaces it: not a stall, an abandoned lap or another copy's time.
- A finish is compared with it just when both were on the same stage, and the margin is exactly the
  difference between their times.

**The trace**
- Each place has the speed of the tick that first reached it, and is never rewritten.
- So has each hollow, with the board's height counted as speed. A jump that's still in the air never
  counts for more than the board had before it.
- A hump's gain is the difference between its two hollows, a stall ends the furthest hump at no
  speed, and a finished lap has a gain for every hump.
- Of those gains, the ones picked as giving and taking the most are the largest and the smallest.

## What's only tested
- **That you get the speed that you've earned.** For a rolling or flying board, the proofs only set
  upper limits. The pump's formula is proved, but that a ride really gains by it is tested. So are
  friction, how far the board goes in a tick, being thrown off a crest and when a lap stalls.
- **The ground's shape.** The proofs take its heights, slopes and curves as given. That they agree
  with each other is tested, as is that the roots grow slowly and spoil an old rhythm, and that a
  sample of stages up to the last can be crossed.
- **That a hop which lands flat or uphill is no faster than rolling,** and doesn't get you over a
  hump that you're too slow for. That's tested on three stages. So, on one, is that the trace counts
  a jump over a hollow as if you had rolled. The proofs alone would let a jump skip friction.
- **That saved times stay fair.** The file doesn't say which physics set them. Instead,
  src/saved_times.tests pins the ground, and every tick of laps with each kind of takeoff and
  landing. A change that none of those laps meets would pass it. Times from earlier versions are
  kept, though some flat and uphill landings kept more then.
- **That a replay is the very lap that was recorded,** at every tick, so that a real ghost is never
  taken for a missing one. That's tested with jumps, rolling back, being put back and random keys. So
  are the figure keeping to your clock, and that your lap rides the same with a ghost as without.
- **That 1,000 ghosts are quick.** test/many_ghosts.stet times the built game's start and a finish.
- **The keys, the screen and saving,** including through a crash or with several copies at once.
  That includes reading the file at each finish, even when the disk is full or read-only.
  So the verdict, the gap, the differences, the last lap's margin and the trace are proved as values,
  and their words and bars are tested. So is that the last lap's line displaces no other result.

Overflow and indexes are checked at run time, and the proofs are about calls that pass those checks.

## The code
| In src/ | |
|-|-|
| units, plaza, skater | The ground at each stage, and the physics |
| skater_rules | The rules of motion that the physics is proved to keep |
| lap, speed_trace | One timed ride, and its trace |
| ghost | A best lap ridden again, and how another compares with it |
| records, record_file | Best times and their ghosts, and their file |
| app, view, main | The game's state, its keys and screens, and the terminal |
| scene, picture, chart, wording | Drawing |
