# Everyone Gets a Dance

This is a web page for the teacher of a partner dance class, in which leaders and followers rarely
turn up in equal numbers. It works out who meets whom and who sits out as the dancers move round a
circle. It warns when a step would trap people in small loops, and says whether there's time for
everyone to meet and whether swapping roles would help. Then it runs the class from a full-screen
timer, which carries on as dancers arrive and leave.

## Opening it

The page is written in Stet, whose pages are experimental, and it has only been tried in Chromium.
It needs no server of its own, and the built site works from any folder of a static host.

    stet run --watch    # serves it at http://127.0.0.1:8080 (needs Node 22.15 or later)
    stet release        # writes the site to site/dist
    stet prove          # proves the claims
    stet test           # runs the tests. With --scripts, it also tries the built site in Chromium

AGENTS.md tells a programmer where things are.

## Planning a class and running it

The page opens with a salsa class of 8 leaders and 11 followers, who practice for 30 minutes at 3:00
per partner. Its *step* is 2, which is how many places the followers move at each change. That step
is *complete*, which means that every leader meets every follower within a *cycle*, the rounds that
it takes to get back to the start. A step that isn't complete is a *trap*.

Suppose that a twelfth follower turns up.

1. Press the plus beside "Followers". The first finding now says "Trapped in 2 small loops".
2. Press "Move 1 place instead". The step is complete again, but the second finding says "Practice
   ends 2 rounds before everyone has met".
3. Press "Change every 2:30". It now says "There's time for everyone to meet, by round 12". The
   address ends in `?leaders=8&followers=12&minutes=30&seconds=150&step=1`, so a link or a bookmark
   brings this class back.

You can play or step through the rounds in the circle, and click a dancer to follow them. Further
down, the page shows every step side by side, the round in which each couple meets, and each
dancer's partners and rest. Now run the class.

4. Press "Run the class", and then "Start". The timer shows "Round 1 of 12", counts down from 2:30
   and says "F3, F6, F9 and F12 sit out."
5. Open "Arrive or leave", and press "A leader arrives". It lists "L9 arrives in round 2".
6. Let the round run out. The bell rings, the circle is shown, and the call is "Change partners!"
   with "New circle: L9 joins. F12 and L1 start at the top."
7. Open "So far". L9 has had 1 dance, 0 waits and 1 partner.
8. Close the timer with the cross in its corner, and answer "End it". The page still has 8 leaders.

## The rules

### The five numbers

- **The limits** are 60 dancers in each role, 60 places, 180 minutes, and 0:10 to 30:00 per partner.
  A number in a link that's outside them is replaced by its default, without a warning.
- **The time per partner** is written with a colon, as in "2:30", or as minutes, so "2.5" is 2:30
  and "30" is 30 minutes. A time with two or more digits after a point or a comma is refused, with a
  hint to use a colon, since "2.30" could mean 2:30 or 2:18.
- **Only whole rounds count,** and a change takes no time. A practice that's shorter than the time
  per partner is one short round. A full cycle's rest is still counted in whole rounds.

### The circle and its step

- **The larger role moves** clockwise, or the followers do if the roles are even. These dancers are
  the *movers*. The other role and the waiting spots stay put, and a waiting spot counts as a place.
- **Equal waiting is promised only for a complete step.** With 8 leaders, 12 followers and a step of
  3, four followers never leave the waiting spots. The page allows such a step, calls it a trap and
  names whoever would never dance.
- **A class that lacks a role** has no complete step, since nobody dances.
- **The step that's offered in place of a trap** is complete, and shorter than a lap. It's the
  nearest to the teacher's once whole laps are taken off, or the shorter of two that are as near. So
  round 12 spots, 24 places gets 1 and 20 gets 7. A complete step is kept, however long it is.
- **A swap of roles helps** if it leaves fewer people waiting in each round. If the step would be a
  trap in the smaller circle, the swap comes with the step that would be offered there.
- **A long list is cut short.** When ten or more sit out, or would never dance, the page and the
  timer name the first eight and count the rest, as in "and 2 others". The circle shows them all.

### The timer and its bell

- **The plan can't be changed during a class,** though who's in the room can. Opening the timer
  withdraws a swap's Undo for good, and going Back to another class closes the timer.
- **The timer goes by the device's clock,** even through a phone's sleep. So a sleep, or a clock
  that's set forward, can skip rounds that the dancers never changed for.
- **Going back a round** calls no change. The circle shows where everyone should stand.
- **A round that runs out rings once,** even if a press is how the page learns of it. So "Pause",
  skipping or going back just after a round's end rings that round's bell, and none of its own.
- **A bell that was missed isn't rung late.** It's missed if the browser had suspended the page's
  sound, or if the page learns of the change five seconds or more after it. During a class, the page
  asks for its sound back at each press of the timer's controls, and on each return to the tab.
- **The timer asks for the screen to be kept on** while it runs. On plain http the screen isn't kept
  on, and there's no warning. A phone that's locked or in another app may stop the page or its
  sound. There's then no bell until that's back, though the rounds go on.

### Arriving and leaving

- **An entry** says that a leader or a follower arrives, that a dancer leaves, or that one comes
  back. Entries take effect together at the next change, which forms a new circle. Until then
  they're listed, and each can be taken back. A dancer has at most one entry at a change, so if they
  think better of it, it's taken back.
- **Everyone keeps their number,** even while away, and a newcomer takes their role's lowest unused
  one. If F12 and F13 are to arrive and F12 is taken back, F13 stays F13, and the next newcomer is
  F12. Whatever would need a number past 60 or leave a role empty is refused, with the reason.
- **The new circle** is laid out as the page would lay out its counts. Each role stands clockwise in
  the order of its numbers, and those who stay put begin at the top.
- **The mover at the top** is the one that gives the fewest dancers who sit out on both sides of the
  change, then the fewest couples who stay together, then the fewest waits for whoever in the new
  circle waits most, then the most different couples, and then the lowest number. Waits and couples
  are counted over the whole practice, as if no more entries will come. Skipped rounds count as
  danced.
- **The call for a new circle** gives no places to move. It says that there's a new circle, who
  joins, who leaves and which couple is at the top, and it stays up for the circle's first round.
- **"Arrive or leave" gives way to "Circle"** when the clock or a skip takes the class on into a new
  circle, even past its first round, unless that would hide the reason for a refusal in that same
  press. Going back switches no tab, and "So far" is never switched away from.
- **"So far"** has each dancer's dances, waits and different partners, up to and including the
  current round. Those who have left are marked, and a round away is neither a dance nor a wait.

### A new circle's step

- **A new circle's step is always complete.** It's the teacher's *pick*, or the planned step if
  there's no pick. If that would be a trap there, it's the step that the page would offer instead.
- **The teacher can pick a step** from 1 to 60 places while an entry is due at the next change, when
  "Arrive or leave" shows the new circle's step. The mover at the top is chosen again for it, and
  the "Next" call follows at once. A trap can't be picked, and the list of steps says so.
- **A pick stays** while other entries for that change are made or taken back, even if it's the step
  that the plan would give. Taking back the last entry drops it. It's for that circle alone, so a
  later one gets its step from the plan.
- **If another entry makes the pick a trap,** the entry is still taken, and "Arrive or leave" shows
  the step that's used instead and says why. The pick is used again if a further entry for that
  change, or taking one back, makes it complete.

### When entries and picks can be made

- **They can be made while the class is under way,** except in the last round. They never alter the
  current round or an earlier one, the countdown, the bell or the number of rounds. The page and its
  address keep the plan, with its own counts and step.
- **They go by the clock.** One that's made just after a round has begun, even before the screen
  shows it, is for the change after that.
- **They belong to the round in which they take effect,** so going back and forward shows the same
  rounds. Nothing can be entered, taken back or picked while an entry is due later than the next
  round.

### Ending a class

- **A class is under way** from its start until its last round is over, even while it's paused. If
  it's paused and put back to round 1, it counts as not started, unless it has had entries. Then
  it's still under way, and keeps them.
- **The timer isn't saved.** Closing it or reloading the page loses the round, the entries, the
  picks and "So far". So while a class is under way, the timer asks before it's closed or the page
  is left.
- **"Start over"** drops all entries and picks, and begins the planned class again. It always asks
  first, since it takes the place of "Pause" at the last bell. Declining, or Escape, changes
  nothing, even if the key is held down.

### Screens and paper

- **The timer never has to be scrolled sideways** in a window from 320 pixels wide. The countdown is
  sized for the whole time per partner, so it keeps its size as it runs down. If the window is wider
  than it's tall, and under 568 pixels wide, "Arrive or leave" and "So far" go below the buttons.
- **The page itself may not fit the narrowest phones.** The salsa class's page is 329 pixels wide on
  a screen of 320, so it slides sideways there.
- **In high contrast,** the page and the timer take the theme's colors, though the dancers in the
  circle keep theirs. The chosen step's tile has a thick border, and those whom a spotlight dims are
  drawn hollow. In any colors, the timer hides the page.
- **A printout** has all that the dance cards and "Who meets whom" list on the screen. Each dancer's
  row wraps and stays on one sheet, and each entry is headed by its round or its follower.
- **Printing with the timer open** gives the same printout of the plan, without entries or picks,
  and the class goes on. The timer and "So far" can't be printed.

## What's proved

**The proofs cover the working out, in site/src/rules, and not the screen.** That the page asks
about the right dancer and round, and shows or calls the answer in the right place, is only tested.
So is what the timer does at each press and tick, apart from the last two points here.

These are proved for every class and step that the page accepts. The functions that work out the
figures never panic, except that a clock that's wrong by millions of years could overflow the timer.

- **Partners** (rotation.stet). In every round, each dancer has exactly one partner or one waiting
  spot. Partners have different roles, are each other's partner and have their spot to themselves,
  as does someone who waits. The movers go on by the step, and the others stay put. Those who are
  listed as sitting out are just those without a partner, and are always of the larger role.
- **Waiting spots** (circle.stet). There's one for each spare dancer, and any two stretches of the
  same length have as many, give or take one. No two are side by side unless they outnumber the
  couples.
- **Cycles and loops** (cycle.stet). A step is called complete just when both roles are there and
  every leader meets every follower within its cycle, which ends when the movers are first back
  where they began. Nobody has the same partner twice in a cycle, and later rounds repeat it. Each
  loop lists just its own dancers, whose leaders and followers all meet, and who never dance with
  anyone else.
- **Waits, cards and the grid** (cards.stet). Over the cycle of a complete step, each mover waits
  once for each waiting spot, and nobody else waits. A dance card's partners, dances, waits,
  partners met and waits in a row are those of its rounds, and the range of waits runs from the
  fewest that a mover has to the most. The grid has each couple's first round and how often they
  dance in the practice, and marks them as never meeting only if they don't in a whole cycle.
- **Advice** (advice.stet). The count of couples counts each once, and with both roles it reaches
  every possible couple just when the cycle of a complete step is over. The step that's offered for
  a trap, or with a swap, is the one that the rules above give. Swaps are offered just when another
  split of the same dancers has fewer waiting. Each keeps everyone in the class, cuts the waiting
  and says how many change roles, and the last leaves at most one waiting. An even class is told
  that one swap would break its loops just when that's so, within the limit of 60.
- **The plan and its times** (plan.stet, timing.stet). The class has the five numbers that it was
  given, and only an empty one is refused. Its rounds fit in the practice, one more wouldn't, and
  the rest is the time to spare. A suggested time fits all the rounds that are needed. A suggested
  practice couldn't be a minute shorter, nor a suggested time per partner five seconds longer.
- **Keeping time** (stopwatch.stet). The timer keeps pace with the clock while it runs, stands still
  while it's paused, and loses nothing if the clock is set back. Its countdown is the time left in
  the round, rounded up to a second. A class is under way just when the rules above say, though that
  the timer knows of its entries is only tested. A bell is due just when a round has ended since the
  timer last looked, and less than five seconds ago. An extra look neither loses it nor makes it due
  twice.

These are proved for a class that's being run, whatever is entered, taken back or picked, and in
whichever rounds. They're in attendance.stet and its parts, unless another file is named.

- **Each round** (lineup.stet). Each dancer who's present has exactly one partner or one waiting
  spot, and nobody who's away has either. Each role stands in the order of its numbers, and those
  who stay put have the spots that the page would give them. The couple who are named as at the top
  are there, and those who are listed as sitting out are just those who wait.
- **New circles** (also new_circle.stet). There's one just when the dancers differ from the round
  before. Its step and its mover at the top are those that the rules above give. For as long as it
  lasts, its movers go on by that step at each change, and the others stay put.
- **What's left alone.** Making an entry, taking it back or picking a step never alters the current
  round, an earlier one or the number of rounds. It never panics, and if it's refused it alters
  nothing.
- **Entries** (also roster.stet). One puts just its own dancer in or out, from the next round on. A
  newcomer has the lowest number that nobody in their role has had or is due to have. No role is
  ever empty, and no number is past 60. An entry, or taking one back, is refused only for that, in
  the last round, while one is due later than the next round, or if it doesn't apply, as when the
  dancer has already left. Those that are listed are just the ones that are still to come.
- **Picks.** One sets the step of the circle that's due and of no other, and puts nobody in or out.
  It's remembered through other entries for that change, and dropped with the last of them. It's
  refused just when it would be a trap, no entry is due at the next change, or one is due later than
  that.
- **"So far"** (also tally.stet). It has just those who have come by the current round, marks those
  who aren't in it, and counts their dances, waits and partners as the rules above say.

Two rules are proved of the page's own handlers, by Stet's experimental model of pages.

- **Starting over** (app.stet) comes only after a yes to a question from that same press. That it's
  the right question, and that no other code clears the class, is only tested.
- **The clock** (views/class_timer.stet) is read by the timer in just one place, which is the one
  that rings. That this rings when a bell is due is only tested.

## What's only tested

A view has to pass the rules only what they accept, such as a dancer who's in the class or a number
that's within its limits. That's checked as the page runs, so a slip would panic, and not give a
wrong answer. Everything below is only tested.

- **What's drawn or said** is read back by page tests, as are the fields and their limits, times
  such as "2:30" and "2.30", and the address. That includes which findings and buttons are shown,
  the offer of 1 place when a complete step strings waits together, the minutes of rest, the timer's
  calls, the list of steps with its traps and its note, and the reasons for refusals. One test holds
  a class with spare leaders to what its mirror image is told, and another runs the example above.
- **The most waits in a row for a whole class** is compared with a plain model that walks the
  dancers round one place at a time, for every complete step up to 13 with up to 12 in each role,
  and for generated classes. Partners, loops, the grid and the count of couples are compared with it
  too.
- **Entries and picks** are tested to be taken only while a class is under way, to go by the clock,
  to leave the countdown and the bell alone, to switch to "Circle", and to go when the timer starts
  over or closes. Taking back a round's only entry is tested to leave no trace, and random mixes are
  compared with a plain model that tries every mover at the top and walks the whole practice.
- **The timer's questions** are tested with declining, double clicks, held keys and any number of
  Escapes. Tests also check that nothing but its own controls changes the class while it's open. A
  phone's Back button hasn't been tried.
- **The bell and the screen** are tested against a fake device, with generated presses around a
  round's end. In Chromium, scripts in test/ check that the bell rings on time in a hidden tab
  (real_timer.mjs, and slow/hidden_tab.mjs), after a late pause (late_pause.mjs) and after the sound
  was suspended (lost_sound.mjs). No test checks that a real screen stays awake.
- **The timer's layout** is tested in fixed and generated sizes from 320 pixels wide, and with a
  desktop's scrollbars (narrow_window.mjs), but only at the usual size of text and in one browser's
  fonts. The countdown and a new circle's call are in sight on a screen of 320 by 568. The buttons
  may need scrolling to there, and so may the end of a call that names dozens of dancers.
- **Speed** is tested with entries and picks early, midway and late in 1,080 rounds of 60 by 60
  (many_entries.mjs). A press may not take a second, and the slowest takes about 0.1 s on a desktop.
- **Printouts** are read back from PDFs on A4, A5 and sideways Letter, for classes from one couple
  to the limits (printout.mjs), and whatever the timer shows or asks (timer_printout.mjs). Neither
  script opens the browser's own print preview.
- **High contrast** is measured in a forced light and dark theme, for each word in sight, the
  circle's marks and the timer's bar (high_contrast.mjs). That script also checks that the timer
  hides the page. Windows' own themes haven't been tried.
- **Working from any folder** is tested by opening, changing and reloading a class at five
  addresses, such as /dance/ and /index.html (any_folder.mjs).

## Stet's parts

The page uses Stet's look, icons, extra/data_table for the dance cards and "So far", and the dialog,
tabs and toasts widgets. It leaves these:

- **extra/data_table for "Who meets whom".** That's a heat map with headings on both edges and
  nothing to sort or search, so it's a plain `<table>`.
- **A dialog or a sheet for entries and "So far".** Either would cover the countdown or put its
  buttons out of reach, so they're tabs that take the circle's place.
- **widgets/combobox for choosing who leaves, or a step.** Its keyboard would cover a phone's
  countdown, so each is a plain `<select>`, as the spotlight's is.
- **widgets/shortcuts and widgets/tooltips.** Every control is a labeled field or button that the
  keyboard already reaches, and nothing is kept for hovering.
