# Notes

## Open questions
- **Should a crouch in the air also cost when a crest threw me off?** The ticket charges it only for
  a jump, and keeps every other lap as it was. So after being thrown off, it's still free. Charging it
  would be another change to the physics, and could cost some saved times their ghosts.

## Rules that must always hold
1. **No free speed.** I only gain speed from a slope, or by changing my stance against the ground.
2. **Pumping works.** Standing up in a hollow or crouching over a crest speeds me up, and doing it
   the other way round slows me down.
3. **A landing keeps just the motion along the surface.**
4. **A jump pays off only if I land on a downward slope.** One that lands on ground rising ahead of
   me never leaves me with more speed and height together than I had. One that lands flat or uphill
   never pays off, whatever I do with my legs in the air.
5. **The roots grow between laps, and never during one.** A stage is the same each time I ride it.
6. **My time is compared only with times on the same stage,** and a best time is never lost or
   replaced by a slower one. I'm never told that a lap is my best when a time as fast was already
   saved for that stage, in a file that can be read. Each finish leaves every best time that the game
   knows in the file, or else I'm warned.
7. **The trace names the humps that really gave and took the most.**
8. **A ghost is the very lap that set that stage's best time.** A time is never paired with another
   lap's ghost, with several copies, a failed save or a crash.
9. **The fourteen differences add up to exactly the verdict's margin.**
10. **A ghost, shown or hidden, never changes how my lap rides.**
11. **The last lap's line gives exactly the difference between the two laps' times.**
12. **That line changes nothing else.** The verdict, the hump differences, the best times and the
    ghosts are just as they would be without it.
13. **The results' top speed is never below a speed that the header showed in that lap.**

## Other rules
- A lap begins at rest and crouched, on a ramp 1.35 m high. That slope is the only speed given.
- Standing up or crouching takes 0.24 s, and gains most when it's centered on the hollow or crest.
- The wheels and the air take a little speed all the time.
- A jump is as strong as the crouch was deep, and leaves the rider standing. Space does nothing when
  standing or in the air. The stance can be changed in the air, which never gains anything.
- When a jump lands flat or uphill, any crouching in the air over a hollow, or over the ramp's curve,
  costs the energy that it would have cost on the ground below. That comes off what the landing would
  have kept, however hard it was. Any other change of stance in the air is free.
- A fast board is thrown off a sharp crest, and lands as a jump does, but with no crouch to pay for. A
  crouch holds it down longer.
- A slope gentler than 1 in 20 counts as level. A landing's slope is judged in the direction that the
  board was flying across the plaza, whichever way it then rolls. A flight straight up and down has
  no direction, so it's judged by the way that the board rolls, and any real slope is downward.
- A flat or uphill landing keeps the motion along the surface, but no more speed than rolling there
  would have, friction and all. If the jump began on a crest's curve, it also pays for standing up
  there. A rider who couldn't have rolled there, with the same crouching over hollows, is put back at
  rest where they jumped, and is told so.
- A payoff means speed or height. A little time saved in the air is allowed.
- A board that can't clear a hump rolls back, and can be pumped out of the hollow. After 1.5 s at
  under 0.15 m/s it has stalled, which sets no time and doesn't grow the roots.
- Any stage that has been reached can be ridden again. Finishing an earlier one leads to the stage
  after it, and grows nothing new.
- The times that have been saved so far are kept, including those from when some flat or uphill
  landings kept more, or when any crouch in the air was free. A later change to the ground or the
  physics has to set saved times and their ghosts aside.
- Roots raise their humps and shift their crests, quickly at first and ever more slowly. They stop
  at stage 1,000,000.
- The clock counts hundredths of a second of the game, so a slow terminal slows both together. A tie
  doesn't beat a best time.
- A hump's gain is the change in speed from the hollow before it to the hollow after it, each when
  first reached. A board in the air there is credited with its height, but after a jump with no more
  than rolling there would have left it. So a landing, good or bad, counts for the hump that it's on,
  with any crouch that it pays for. The hump that stalls a lap takes all the speed it was entered with.
- The results' top speed is my highest at any moment of the lap: on the ramp or the plaza, on the ground
  or in the air, going either way, and on ground that I ride again. So it can be above all the bars.
- At 24 columns or more, the speed and the clock are shown whole. A header that doesn't fit leaves out
  the title, then the best time, then the stage. At 80 columns, no advice or result is cut short.
- At 24 columns or more, every number is whole or left out, before, during and after a lap. That
  includes a crest's number at either end of the strip under the plaza.
- In the trace, a hump's number stays wherever it fits whole, even if its ▲ or ▼ doesn't. A number
  that's left out takes its mark with it. A gain that's too wide for its hump is left out too.
- After every finish, whatever its verdict, the file gets each stage's fastest time, out of those in it
  and those that this copy knows, with its ghost. A finish with nothing to add writes nothing. Quitting
  saves only what's still waiting to be saved.
- If the records can't be read, the game doesn't start, and leaves the file alone. If they can't be
  saved, it says so, tries again after each finish and at the end, and exits with 1 if that fails.
- A finish is judged against the faster of the best that this copy knows and the best that's in the
  file just before the lap is saved, even if that save fails. From then on, this copy shows all the
  times that it found there, and offers the stages that they reach.
- If the file can't be read at a finish, the lap is judged by the times that this copy knows, and the
  file is left alone. Those times then count as not saved, whether or not the lap beat one.
- A lap never waits for the disk while it's being ridden. The results do, and if another copy is
  holding the file, that can take 2 s.

## Other rules, for the ghost
- Only a lap that sets a best time leaves a ghost. A tie, a slower lap, a stall and an abandoned lap
  leave none and replace none. A faster time that has no ghost leaves the stage without one.
- A ghost is saved in one piece with its time, so the rules for saving times cover it. Of equal times,
  the one that was saved first stands, with its ghost or its lack of one.
- A saved ghost that can't be understood, or doesn't cross its stage in exactly its time, counts as
  missing, and the time is kept. Before a lap, the game says if the best time has no ghost.
- The ghost rides on my clock, with the place, height and crouch that its lap had then. It waits at
  the finish just as it crossed the line, even in the air. It's drawn behind me.
- If none of the ghost is in the picture, a mark says on which side it is. On a low screen that can be
  above or below.
- The key g works before a lap, while riding and while paused, even on a stage with no ghost, and lasts
  until I quit. It hides only the figure and its mark, and none of the words.
- A hump is crossed when the hollow after it is first reached, on the ground or in the air, and hump 14
  at the finish. Rolling back or being put back rewrites nothing. The gap at the latest crossing has a
  line of its own, which stays while paused.
- A hump's time runs from the crossing before it, or from the start for hump 1. The results give mine
  minus the ghost's, and name the humps that won and lost the most, or the earliest of equal ones.
- The results compare me with the lap that the verdict was judged against, which may not be the one
  that I raced. If that lap has no ghost, or mine stalled, there are no time results.
- At 80 by 24, the results show all fourteen differences. On a smaller screen, the time results get
  only the rows that the other results can spare, and a number that doesn't fit is left out whole.
- With ordinary ghosts on 1,000 stages, starting and finishing each take under half a second.

## Other rules, for the last lap
- After a finish, a line under the verdict says how much faster or slower I was than my last lap, and
  what that took, or that the time was the same. It comes with the verdict, even if their margins match.
- My last lap is the latest that I finished before this one in this run of this copy, whether or not
  it set a best time or could be saved. It's never saved, so a run's first finish has no line.
- If my last lap was on another stage, there's no line, by rule 6. Only finishing a lap replaces it,
  and visiting another stage doesn't.
- A stall or an abandoned lap gets no line, and leaves my last lap as it was.
- At 80 by 24, the line fits with all the other results and a warning. It's shown only if every other
  result still has its rows, with one for the trace's bars. A number that doesn't fit is left out whole.
