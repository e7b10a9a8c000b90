# Notes

## Open questions
- **What does a hop up onto a crest keep?** The spec says that a landing keeps the motion along the
  surface, and also that jumps pay off only on a downward slope. By the first rule alone, hopping
  onto each crest gains height for nothing, and in a trial it was the fastest way across. So on
  level or rising ground the legs give way after the landing: the board keeps the motion along the
  surface, but no more speed than it would have had by rolling there. If rolling would
  never have got that high, the board stops dead.
- **How can a time be beaten, if the roots grow after every lap?** Any stage that has been reached
  can be ridden again, exactly as it was.

## Rules that must always hold
1. **No free speed.** I only gain speed from a slope, or by changing my stance against the ground.
2. **Pumping works.** Standing up in a hollow or crouching over a crest speeds me up, and doing it
   the other way round slows me down.
3. **A landing keeps just the motion along the surface.**
4. **A jump pays off only if I land on a downward slope.**
5. **The roots grow between laps, and never during one.** A stage is the same each time I ride it.
6. **My time is compared only with times on the same stage,** and a best time is never lost or
   replaced by a slower one.
7. **The trace names the humps that really gave and took the most.**
