# Reviews

## 2027-01-09, at c720362
A second review of the same code, where the first didn't look. One small bug, in the physics. The
first review's bug, below, is still there.

### Bug: a small hop in a hollow pays off, though it lands flat or uphill
- **Input:** on stage 1, press Enter, and then only w at 9.76 s, Space and s together at 9.96 s, and
  w at 10.04 s. That's standing up in the hollow before hump 4, a hop, a crouch in the air, and
  standing up again.
- **Right answer:** the rider is no faster than pumping without the hop could make them. SPEC.md says
  "Jumps pay off only when the board lands along a downward slope", and so does rule 4 in NOTES.md.
  The same trick over a crest was mended as a bug in 6f60fe1. With no hop, the best time to stand up
  is 9.78 s, and that crosses hump 4's crest at 5.7 km/h.
- **What it did:** it said "Landed uphill, and kept 14.8 of 15.0 km/h.", and crossed the crest at
  6.0 km/h. With a second hop, it was 6.1.
- **It sets best times.** The lap below has 14 hops, which all land flat or uphill, and the built game
  saved it as 21.53 s. The fastest lap that my search found with no jump was 22.11 s, though that
  search wasn't exhaustive. Each key follows the clock's hundredths, and j is Space.

      144w 164j 164s 172w 178j 178s 182j 182s 190w 262s 360w 382j 382s 386w 388j 388s 392w 394j 394s
      398w 460s 554w 576j 576s 580w 582j 582s 586w 588j 588s 592w 650s 738w 760j 760s 764w 766j 766s
      770w 822s 912w 934j 934s 938w 940j 940s 944w 992s 1082w 1166s 1226w 1248j 1248s 1252w 1296s
      1364w 1422s 1478w 1532s 1600w 1660s 1726w 1786s 1838w 1890s 1944w 1982s 2040w 2074s 2102w
      2122s 2134w 2146s 2150w

- **It takes quick fingers.** A script pressed these keys. With s 0.02 s after Space, the first input
  gives only 5.8 km/h, and with 0.08 s I found no gain. No claim is false, since each landing keeps
  to its limit.

### For the owner to decide
1. **Whether that bug is worth mending.** NOTES.md also says that a change of stance in the air "gains
   and loses nothing", and that a change to the physics has to set saved times and ghosts aside.
2. **A narrow screen cuts numbers before and during a lap.** NOTES.md promises whole numbers only in
   the header and the results. On stage 2, 29 columns give "The roots have grown. Hump 1…" for hump
   12. At 34 columns, the landing above reads "Landed uphill, and kept 14.8 of 1…".
3. **On a small screen, the warning that times aren't saved crowds out the plaza.** It stays for the
   next lap, and wraps. At 24 by 16 it took five rows, and left two for the picture and its strip.

### What I tried
- **Searching for the fastest keys,** on a scratch copy of the physics: with no jumps, with only flat
  or uphill landings, and with any jumps. I rode the bug's keys in the built game, on a terminal.
- **Real failures of a save:** a limit on file size that stopped the write, and nine kills during or
  just after a save of 300,000 times. The file was always whole, and the game warned of the failed write.
- **A copy frozen in mid-save, and then killed.** Another copy warned that the file was busy, rode on
  at full speed, and saved its time and ghost when it quit.
- **The version from before ghosts, running beside this one.** Its time was kept without a ghost. Once
  this one had saved, it warned, exited with 1 and left the file alone, as README.md says.
- **The terminal:** Ctrl-Z and `fg` in a shell, Ctrl-\, Escape, pasted text, the arrows' other codes,
  and the results with a warning at seven sizes. The clock kept real time at 320 by 90, and ran at
  three quarters of that at 500 by 140. Capital letters do nothing, so Caps Lock turns off w and s.
- **Starting up:** no `HOME`, no `TERM`, unknown arguments, and an `XDG_STATE_HOME` that's relative,
  isn't a folder, or has a space, an accent or `..` in it.
- I didn't try a real full disk, a power cut, or a folder that the user may not write to.

## 2027-01-09, at e9eddf0
One small bug, in the drawing. I found no wrong time, verdict, ghost or last lap's line, and no panic.

### Bug: a narrow screen cuts hump numbers in half
- **Input:** with no saved times, finish stage 1 on a screen of 40 columns by 24 rows.
- **Right answer:** each hump's number under the trace is whole, or is left out. NOTES.md says of the
  results that on a smaller screen "a number that doesn't fit is left out whole".
- **What it did:** it labels hump 13 as hump 1. At 25 columns, humps 10 to 14 all read "1". On stage 1
  some number is cut at 40 columns and at every width from 24 to 37, and none from 41 to 80.

      40 columns   │1│2 │3 │4│5 │6▲│7 │8 │9│10 │11│12│1│14▼
      30 columns   │1│2│3│4│5│6│7│8│9│10│1│1│1│14
      25 columns   ││2│3││5│6│7││9│1│1│1│1│1

### For the owner to decide
These may be deliberate, so I don't count them as bugs.
1. **If the file is replaced by an older one during a run, best times can go without a warning.** I
   started with 20.00 s on stages 1 and 3. During a lap, I replaced the file with one that had only
   90.00 s on stage 1. My 22.38 s was "2.38 s behind this stage's best", and q exited with 0. The file
   was left with just the 90.00 s, so it had neither the old bests nor the lap that beat its time.
2. **Deleting the file doesn't reset the roots if a running copy then sets a best.** I deleted it
   during such a lap, and the old times of other stages were written back. README.md says to delete
   it, and doesn't say to quit first. With 1, whether the times come back depends on the next lap.
3. **"At most … km/h" can be well under the speed that was ridden.** It counts each place only when
   it's first reached, so it misses any speed over ground that's ridden again after rolling back. One
   finished lap of random keys on stage 50 reached 32.8 km/h, and its trace's highest was 23.8.
4. **A lap on another stage costs the last lap's line,** as in NOTES.md's open question. I finished
   stages 1, 2 and 1, and the third lap had no line. A player who always lets the roots grow never
   sees one.

### What I tried
- **The built game on a terminal:** laps across stages, ties, bursts of keys, stopping the process in
  mid-lap, resizing, three copies finishing together, and pipes in place of a terminal.
- **Saving:** a file cut short during a lap and then mended, followed by q, Ctrl-C, SIGHUP, SIGINT,
  SIGTERM or closing the terminal. The time was saved after each. Also a new home, an empty
  `XDG_STATE_HOME`, a linked folder or file, a dangling link, and a folder moved or removed in mid-lap.
- **Odd files:** nine unusable ghosts, which all kept their time, and five files cut short or with
  a broken list, which were refused. It starts within a second on 20,000 ghosts or 1,000,000 times.
- **30,000 laps with random timing and jumps,** on six stages from the first to the last. All 9,941
  that finished replayed as exactly the same lap.
- **The results at 8 widths and 0 to 35 rows,** with and without a ghost. After a sudden resize, each
  screen was the same as one drawn afresh.
- I didn't try a real full disk or a crash during a save, which the project's tests simulate.
