# Reviews

## 2027-01-09, at e9eddf0
One small bug, in the drawing. I found no wrong time, verdict, ghost or last lap's line, and no panic.

### Bug: a narrow screen cuts hump numbers in half
- **Input:** with no saved times, finish stage 1 on a screen of 40 columns by 24 rows.
- **Right answer:** each hump's number under the trace is whole, or is left out. NOTES.md says of the
  results that on a smaller screen "a number that doesn't fit is left out whole".
- **What it did:** it labels hump 13 as hump 1. At 25 columns, humps 10 to 14 all read "1". On stage 1
  some number is cut at 40 columns and at every width from 24 to 37, and none from 41 to 80.

      40 columns   │1│2 │3 │4│5 │6▲│7 │8 │9│10 │11│12│1│14▼
      30 columns   │1│2│3│4│5│6│7│8│9│10│1│1│1│14
      25 columns   ││2│3││5│6│7││9│1│1│1│1│1

### For the owner to decide
These may be deliberate, so I don't count them as bugs.
1. **If the file is replaced by an older one during a run, best times can go without a warning.** I
   started with 20.00 s on stages 1 and 3. During a lap, I replaced the file with one that had only
   90.00 s on stage 1. My 22.38 s was "2.38 s behind this stage's best", and q exited with 0. The file
   was left with just the 90.00 s, so it had neither the old bests nor the lap that beat its time.
2. **Deleting the file doesn't reset the roots if a running copy then sets a best.** I deleted it
   during such a lap, and the old times of other stages were written back. README.md says to delete
   it, and doesn't say to quit first. With 1, whether the times come back depends on the next lap.
3. **"At most … km/h" can be well under the speed that was ridden.** It counts each place only when
   it's first reached, so it misses any speed over ground that's ridden again after rolling back. One
   finished lap of random keys on stage 50 reached 32.8 km/h, and its trace's highest was 23.8.
4. **A lap on another stage costs the last lap's line,** as in NOTES.md's open question. I finished
   stages 1, 2 and 1, and the third lap had no line. A player who always lets the roots grow never
   sees one.

### What I tried
- **The built game on a terminal:** laps across stages, ties, bursts of keys, stopping the process in
  mid-lap, resizing, three copies finishing together, and pipes in place of a terminal.
- **Saving:** a file cut short during a lap and then mended, followed by q, Ctrl-C, SIGHUP, SIGINT,
  SIGTERM or closing the terminal. The time was saved after each. Also a new home, an empty
  `XDG_STATE_HOME`, a linked folder or file, a dangling link, and a folder moved or removed in mid-lap.
- **Odd files:** nine unusable ghosts, which all kept their time, and five files cut short or with
  a broken list, which were refused. It starts within a second on 20,000 ghosts or 1,000,000 times.
- **30,000 laps with random timing and jumps,** on six stages from the first to the last. All 9,941
  that finished replayed as exactly the same lap.
- **The results at 8 widths and 0 to 35 rows,** with and without a ghost. After a sudden resize, each
  screen was the same as one drawn afresh.
- I didn't try a real full disk or a crash during a save, which the project's tests simulate.
