# Reviews

"The salsa class" is the one that the page opens with: 8 leaders, 11 followers, a step of 2, and
30 minutes of 3:00.

The bugs in both reviews of 5656517 have since been fixed, and the owner has answered their
questions. "Start over" asks first, an open timer prints the plan, and a pick may not be a trap. In
all else, the page stays as it is.

## 2027-01-09, after picking a step (5656517)

One small bug, in the bell. No partner, wait, step or count was wrong.

### What was tried

All of it was on the built site in desktop Chromium, and none on a real phone.

- **The timer,** against a separate model of the rules: 60 classes from 1 by 1 to 60 by 60, with 200
  random actions each. They mixed entries, picks, taking back, pausing, skipping, going back, sleeps
  and starting over. The call, the drawing, the list, the step, the tab and "So far" always agreed.
- **The page,** through 1,200 random edits, suggestions and sorts. The cards, the grid, the figures
  and the address agreed with a model too. Classes that lack a role, bad links and 29 odd ways of
  typing a time were all handled sensibly.
- **Things that meet:** a press just after a change, a change while the list of steps or "End the
  class?" is open, picking by keyboard, and reloading during a class.
- **Sizes:** 300 new circles in 1,080 rounds of 60 by 60, where the slowest press took 70 ms, and
  screens from 320 by 568 up.

### Bugs

1. **Pausing just as a round ends loses that change's bell.**
   - **Input:** Run a class of 1 minute at 0:10 per partner, with the bell on. Pause and resume once
     in round 1, and click "Pause" again 40 ms after that round ends. Then resume.
   - **Right answer:** The bell rings once for round 2. README.md lets it be missed only if the sound
     is suspended, or the page learns of the change five seconds late. It does ring if the press at
     that moment is "A leader arrives".
   - **What it did:** It went on to "Round 2 of 6" in silence, and didn't ring on "Resume" either.
     That was so in three tries of three on the real clock, and in neither of two tries at 110 ms.
   - **To see it every time:** Start the salsa class with `handSetClock` and `listenToTheBell` from
     test/support/timer.mjs. At 0:01, add 1,050 to `ms` and click "Pause" in the same script. `tones`
     stays empty. In the last round, the bell that ends the class is lost in the same way.

### For the owner to decide

Each was seen, and none is counted as a bug.

1. **Should "Start over" ask first?** It takes the place of "Pause" as the last round ends. So a press
   that's meant as a pause, and comes a moment late, starts round 1 running at once. The entries and
   "So far" are gone, with no way back.
2. **Should the timer repeat a new circle's call that nobody saw?** In round 1 of the salsa class,
   enter a follower's arrival, and let the device sleep until round 3 has just begun. The call is
   "Change partners! Followers move 1 place clockwise", to dancers who still stand in the old circle.
   Only the drawing shows the new one. Skipping rounds in a sleep was accepted before there were
   entries.
3. **May a picked step be a trap?** README.md asks this too. The ticket says that any step from 1 to
   60 can be picked, and that it stays through other entries. In round 3 of the salsa class, enter a
   leader's arrival, pick 3, and enter a follower's arrival. The step becomes 1, with a note, and only
   20 of the 60 can be picked. At 320 by 568, the end of that note has to be scrolled to.
4. **Should a class survive a reload?** The page asks first, but then the round, the entries and
   "So far" are lost. That was also accepted before there were entries.
5. **Is a class that's paused and put back to round 1 still under way?** With no entries, it counts
   as not started: it takes none until "Start" is pressed, and closes without asking.
6. **Must the page fit a screen that's 320 wide?** The salsa class is 329 wide there, so it slides
   sideways, and the timer can open with its top 16 pixels out of sight. It fits at 375.

## 2027-01-09, a second look at the same code (5656517)

Three small bugs, all in what's drawn. No partner, wait, step or count was wrong. The bug and the
questions above are still open.

### What was tried

All of it was on the built site in desktop Chromium. Touch and high contrast were emulated.

- **The wording** of the three findings, the gallery and the spotlight, against a model that walks
  the dancers round. It agreed for every class up to 7 by 7 with steps up to 8, and for 300 random
  ones up to the limits.
- **Mouse, touch and keys:** double clicks, held keys, Escape in an open list, Undo after changing the
  time, and turning a phone during a class.
- **Pictures and measurements:** the timer in 30 window sizes, dark mode, high contrast, large type,
  and where the followers are drawn in round 1,079.
- **The browser:** leaving a class and coming Back, links with repeated or stray parts, plain http,
  the wake lock, and printing in dark mode, just after a swap and with the timer open.
- **A whole class** of 45 by 60, through each of 1,080 rounds on a hand-set clock. Every bell rang
  once, and the page's heap stayed at about 12 MB.

### Bugs

1. **A countdown of ten minutes or more is cut off in a window that's nearly square.**
   - **Input:** Open `?minutes=60&seconds=900` in a window of 960 by 940, which is about half of a
     1920 by 1080 screen. Run the class, and start it.
   - **Right answer:** The whole countdown and call are in sight. README.md says that they are on a
     screen as small as 320 by 568.
   - **What it did:** 14:47 showed as "14:4", and the call as "F4, F8 and F11 sit", until the timer
     was scrolled sideways. It fitted again at 9:59. A countdown of 10:00 also ran off the edge at
     1000 by 900, 884 by 800 and 841 by 701, but not at 1024 by 768.
2. **In high contrast, the page shows through the timer.**
   - **Input:** Turn on forced colors, as Windows' contrast themes do. In DevTools, that's Rendering,
     and then "forced-colors: active". Run the salsa class at 1280 by 800, and go on to round 2.
   - **Right answer:** The timer hides the page, as it does otherwise, so that there's one circle and
     one call to read.
   - **What it did:** The timer had no background. Round 2's circle was drawn over a paler one of
     round 1, and the page's "F4, F8 and F11 sit out" could be read along with the timer's "F2, F6 and
     F9 sit out". The tabs and the call lay over the page's own text. A dark theme shows through too.
3. **In high contrast, the chosen step has no readable name.**
   - **Input:** With forced colors on, look at "Every step, side by side" for the salsa class.
   - **Right answer:** The chosen tile says "2 places", as each other tile gives its step.
   - **What it did:** Those words were white on white, or black on near black in a dark theme.

### For the owner to decide

Each was seen, and none is counted as a bug.

1. **Is the circle enough to tell a large class who sits out?** README.md cuts the list short because
   the circle shows them all. With 45 leaders and 60 followers, the call ends "and 7 others", and the
   dancers' tags are in type of 4 or 5 pixels on a phone. Even the salsa class gets 7 pixels in a
   window of 960 by 970, where the timer's circle shrinks to a quarter of the width.
2. **Should the timer print?** With it open, the salsa class prints the timer on one sheet, and then
   two blank ones, with no dance cards or grid. "So far" for 20 by 23 prints in pale gray, with F6's
   row split between two sheets.
3. **Should "Go back a round" return to the last round once the class is over?** In round 10 of the
   salsa class, "Skip ahead a round" ends it at once, with no bell. Going back then starts round 9,
   so it takes another skip to undo that slip.
4. **Should the timer say when it can't keep the screen on?** On a plain http host, the browser has
   no wake lock. The class runs with no warning, and README.md says that a locked phone may not ring.
5. **Should a damaged link say so?** README.md accepts that it doesn't. One that picks up a
   sentence's period, and ends in `step=3.`, opens with a step of 2, and so with other partners.
