# Reviews

"The salsa class" is the one that the page opens with: 8 leaders, 11 followers, a step of 2, and
30 minutes of 3:00.

## 2027-01-09, after picking a step (5656517)

One small bug, in the bell. No partner, wait, step or count was wrong.

### What was tried

All of it was on the built site in desktop Chromium, and none on a real phone.

- **The timer,** against a separate model of the rules: 60 classes from 1 by 1 to 60 by 60, with 200
  random actions each. They mixed entries, picks, taking back, pausing, skipping, going back, sleeps
  and starting over. The call, the drawing, the list, the step, the tab and "So far" always agreed.
- **The page,** through 1,200 random edits, suggestions and sorts. The cards, the grid, the figures
  and the address agreed with a model too. Classes that lack a role, bad links and 29 odd ways of
  typing a time were all handled sensibly.
- **Things that meet:** a press just after a change, a change while the list of steps or "End the
  class?" is open, picking by keyboard, and reloading during a class.
- **Sizes:** 300 new circles in 1,080 rounds of 60 by 60, where the slowest press took 70 ms, and
  screens from 320 by 568 up.

### Bugs

1. **Pausing just as a round ends loses that change's bell.**
   - **Input:** Run a class of 1 minute at 0:10 per partner, with the bell on. Pause and resume once
     in round 1, and click "Pause" again 40 ms after that round ends. Then resume.
   - **Right answer:** The bell rings once for round 2. README.md lets it be missed only if the sound
     is suspended, or the page learns of the change five seconds late. It does ring if the press at
     that moment is "A leader arrives".
   - **What it did:** It went on to "Round 2 of 6" in silence, and didn't ring on "Resume" either.
     That was so in three tries of three on the real clock, and in neither of two tries at 110 ms.
   - **To see it every time:** Start the salsa class with `handSetClock` and `listenToTheBell` from
     test/support/timer.mjs. At 0:01, add 1,050 to `ms` and click "Pause" in the same script. `tones`
     stays empty. In the last round, the bell that ends the class is lost in the same way.

### For the owner to decide

Each was seen, and none is counted as a bug.

1. **Should "Start over" ask first?** It takes the place of "Pause" as the last round ends. So a press
   that's meant as a pause, and comes a moment late, starts round 1 running at once. The entries and
   "So far" are gone, with no way back.
2. **Should the timer repeat a new circle's call that nobody saw?** In round 1 of the salsa class,
   enter a follower's arrival, and let the device sleep until round 3 has just begun. The call is
   "Change partners! Followers move 1 place clockwise", to dancers who still stand in the old circle.
   Only the drawing shows the new one. Skipping rounds in a sleep was accepted before there were
   entries.
3. **May a picked step be a trap?** README.md asks this too. The ticket says that any step from 1 to
   60 can be picked, and that it stays through other entries. In round 3 of the salsa class, enter a
   leader's arrival, pick 3, and enter a follower's arrival. The step becomes 1, with a note, and only
   20 of the 60 can be picked. At 320 by 568, the end of that note has to be scrolled to.
4. **Should a class survive a reload?** The page asks first, but then the round, the entries and
   "So far" are lost. That was also accepted before there were entries.
5. **Is a class that's paused and put back to round 1 still under way?** With no entries, it counts
   as not started: it takes none until "Start" is pressed, and closes without asking.
6. **Must the page fit a screen that's 320 wide?** The salsa class is 329 wide there, so it slides
   sideways, and the timer can open with its top 16 pixels out of sight. It fits at 375.
