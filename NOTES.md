# Notes

## Rules that must always hold
1. **No free speed.** I only gain speed from a slope, or by changing my stance against the ground.
2. **Pumping works.** Standing up in a hollow or crouching over a crest speeds me up, and doing it
   the other way round slows me down.
3. **A landing keeps just the motion along the surface.**
4. **A jump pays off only if I land on a downward slope.** One that lands flat or uphill never leaves
   me with more speed and height together than I had, whatever I do with my legs in the air. A little
   time saved in the air isn't a payoff.
5. **The roots grow between laps, and never during one.** A stage is the same each time I ride it, so
   a change to the ground or the physics has to set the saved times and their ghosts aside.
6. **My time is compared only with times on the same stage,** and a best time is never lost or
   replaced by a slower one. I'm never told that a lap is my best when a time as fast was already
   saved for that stage, in a file that can be read. Each finish leaves every best time that the game
   knows in the file, or else I'm warned.
7. **The trace names the humps that really gave and took the most.**
8. **A ghost is the very lap that set that stage's best time.** A time is never paired with another
   lap's ghost, with several copies, a failed save or a crash.
9. **The fourteen differences add up to exactly the verdict's margin.**
10. **A ghost, shown or hidden, never changes how my lap rides.**
11. **The last lap's line gives exactly the difference between the two laps' times,** and has no
    effect on the verdict, the hump differences, the best times or the ghosts.
12. **The results' top speed is never below a speed that the header showed in that lap.**

## Other rules
These are the rules that neither SPEC.md nor README.md gives.

### Riding
- A lap begins in a crouch, on a ramp 1.35 m high.
- Standing up or crouching takes 0.24 s, and gains most when it's centered on the hollow or crest.
- The wheels and the air take a little speed all the time.
- A jump is as strong as the crouch was deep, and leaves me standing. Space does nothing when I'm
  standing or in the air. I can change my stance in the air, which never gains anything.
- A fast board is thrown off a sharp crest, and a crouch holds it down longer. It lands as a jump
  does, except that a crouch in the air is free.
- A slope gentler than 1 in 20 counts as level. A landing's slope is judged in the direction that the
  board was flying across the plaza, whichever way it then rolls. A flight straight up and down is
  judged by the way that the board rolls, so any real slope is downward.
- A jump that lands flat or uphill keeps the motion along the surface, but no more speed than rolling
  there would have, friction and all. If it began on a crest's curve, it pays for standing up there.
  The cost of crouching in the air over a hollow, or over the ramp's curve, then comes off what's
  left, however hard the landing was. Any other change of stance in the air is free. If I couldn't
  have rolled there with the same crouching, I'm put back at rest where I jumped, and am told so.
- A board that can't clear a hump rolls back, and can be pumped out of the hollow. After 1.5 s at
  under 0.15 m/s it has stalled, which sets no time and doesn't grow the roots.
- The clock counts hundredths of a second of the game, so a slow terminal slows both together.
- Roots raise their humps and shift their crests, quickly at first and ever more slowly. They stop at
  stage 1,000,000. Finishing an earlier stage leads to the one after it, and grows nothing new.

### The trace and the results
- The trace has my speed every 25 cm, from when I first got there, so rolling back never rewrites it.
- A hump's gain is the change in speed from the hollow before it to the hollow after it, each when
  first reached. A board in the air there is credited with its height, but after a jump with no more
  than rolling there would have left it. So a landing, good or bad, counts for the hump that it's on,
  with any crouch that it pays for. The hump that stalls a lap takes all the speed it was entered with.
- The results' top speed is my highest at any moment of the lap: on the ramp or the plaza, on the ground
  or in the air, going either way, and on ground that I ride again. So it can be above all the bars.
- The last lap's line comes with the verdict, even if their margins match. It gives that lap's time,
  or says that the two were the same. A stall or an abandoned lap gets no line.
- Only finishing a lap replaces my last lap, whether or not it sets a best time or can be saved.

### The ghost
- A tie doesn't beat a best time, so it leaves no ghost. A faster time that has no ghost leaves the
  stage without one.
- A saved ghost that can't be understood, or doesn't cross its stage in exactly its time, counts as
  missing, and the time is kept. Before a lap, the game says if the best time has no ghost.
- The ghost rides on my clock, with the place, height and crouch that its lap had then. It waits at
  the finish just as it crossed the line, even in the air. It's drawn behind me.
- If none of the ghost is in the picture, a mark says on which side it is. On a low screen that can be
  above or below.
- The key g works before a lap, while riding and while paused, even on a stage with no ghost, and lasts
  until I quit. It hides only the figure and its mark, and none of the words.
- A hump is crossed when the hollow after it is first reached, on the ground or in the air, and hump 14
  at the finish. Rolling back or being put back rewrites nothing. The gap at the latest crossing has a
  line of its own, which stays while paused.
- A hump's time runs from the crossing before it, or from the start for hump 1. The results give mine
  minus the ghost's, and name the humps that won and lost the most, or the earliest of equal ones.
- The results compare me with the lap that the verdict was judged against, which may not be the one
  that I raced. If that lap has no ghost, or mine stalled, there are no time results.

### Small screens
- At 80 by 24, no advice or result is cut short, and all the results fit beside a warning.
- On a lower screen, the last lap's line goes first. The time results then get only the rows that the
  other results can spare, which keep one for the trace's bars.
- From 24 columns up, the speed and the clock are always shown whole. A header that doesn't fit leaves
  out the title, then the best time, then the stage.
- From 24 columns up, every number is whole or left out, before, during and after a lap. That includes
  a crest's number at either end of the strip, and a gain that's too wide for its hump. In the trace, a
  hump's number stays wherever it fits, even if its ▲ or ▼ doesn't, and takes its mark with it if it
  goes. In the results' lines and differences, numbers are whole or left out at any width.

### Saving
- If the file can't be read at the start, the game doesn't start, and leaves the file alone.
- A finish is judged against the faster of the best that this copy knows and the best that's in the
  file just before the lap is saved, even if that save fails. From then on, this copy shows all the
  times that it found there, and offers the stages that they reach.
- Whatever the verdict, the file then gets each stage's fastest time, in one piece with its ghost. Of
  equal times, the one that was saved first stands, with its ghost or its lack of one. A finish with
  nothing to add writes nothing.
- If the file can't be read at a finish, it's left alone, and the lap is judged by the times that this
  copy knows. Those then count as not saved, whether or not the lap beat one.
- While any times aren't saved, the game says so, and tries again after each finish. Quitting saves
  only what's still waiting, and exits with 1 if that fails.
- A lap never waits for the disk while it's being ridden. The results do, and if another copy is
  holding the file, that can take 2 s. With ordinary ghosts on 1,000 stages, starting and finishing
  each take under half a second.
