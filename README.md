# Everyone Gets a Dance

A partner rotation calculator for dance classes. Enter how many leaders and followers turned up,
the practice time, the time per partner and how many places to move at each change. The page shows
who meets whom and who sits out.

- **Watch the circle.** Play or step through the rounds, and click a dancer to follow them.
- **Read the three findings:** whether the step is complete or traps people in small loops, whether
  there's time for everyone to meet, and whether swapping roles would help. Their buttons make the
  changes that they suggest.
- **Look further down** for every step side by side, the round in which each couple meets, and each
  dancer's partners and rest.
- **Run the class** from a full-screen timer that rings at each change. It carries on as dancers
  arrive, leave and come back, lets the teacher pick each new circle's step, and shows how each dancer
  has fared so far.

The class is kept in the address, so a link or a bookmark brings it back. There's no server,
and the built site works from any folder of a static host.

It's written in Stet, whose pages are experimental. It has only been tried in Chromium.

    stet run --watch    # serves it at http://127.0.0.1:8080 (needs Node 22.15 or later)
    stet prove          # proves the claims
    stet test           # runs the tests. With --scripts, it also tries the built site in Chromium
    stet release        # writes the site to site/dist

## Where the brief was open

- **Equal waiting is promised only for a complete step.** It can't hold for every step: with 8
  leaders, 12 followers and a step of 3, four followers never leave the waiting spots. The page
  allows such a step, calls it a trap and names whoever would never dance (or the first eight,
  if there are ten or more).
- **The larger role moves,** clockwise, and the smaller one stays put, so the waiting spots stay
  put too. When the roles are even, the followers move. A waiting spot counts as a place.
- **Only whole rounds count,** and a change takes no time. A practice that's shorter than the time
  per partner is one short round. A full cycle's rest is still counted in whole rounds.
- **A swap helps** if it leaves fewer people waiting in each round. If the step would be a trap in
  the smaller circle, the swap comes with one that's complete there.
- **The step that's offered** in place of a trap is complete, and shorter than a lap. Whole laps come
  off the teacher's step, and it's the nearest to what's left, or the shorter of two that are as
  near. So round 12 spots, 24 places gets 1 and 20 gets 7. For a swap, the spots are those of the
  circle after it. A step of the teacher's own that's complete is kept, however long it is.
- **The time per partner** is written with a colon, as in "2:30", or as minutes, so "2.5" is 2:30 and
  "30" is 30 minutes. A time with two or more digits after a point or a comma is refused, with a hint
  to use a colon, since "2.30" could mean 2:30 or 2:18.
- **A class that lacks a role** has no complete step, since nobody dances.
- **The limits** are 60 dancers in each role, 60 places, 180 minutes, and 0:10 to 30:00 per partner.
  A number in a link that's outside them is replaced by its default, without a warning.
- **A long list of those who sit out is cut short,** since the circle shows them all. When ten or
  more do, the page and the timer name eight "and 2 others".
- **The timer** isn't saved, so while a class is running or paused, it asks before it's closed or
  the page is left.
- **"Start over" always asks first,** since it takes the place of "Pause" at the last bell. Declining,
  or Escape, changes nothing, even if the key is held down.
- **The timer goes by the device's clock,** even through a phone's sleep. So a sleep, or a clock
  that's set forward, can skip rounds that the dancers never changed for.
- **The plan can't be changed during a class,** though who's in the room can. Opening the timer
  withdraws a swap's Undo for good, and going Back to another class closes the timer.
- **A round that runs out rings once,** even if a press is how the page learns of it. So "Pause",
  skipping or going back just after a round's end rings that round's bell. They ring none of their own.
- **A bell that was missed isn't rung late.** It's missed if the browser had suspended the page's
  sound, or if the page learns of the change five seconds or more after it, as after a sleep. During
  a class, the page asks for its sound back at each press of the timer's controls, and on each return
  to the tab.
- **A printout** has all that the dance cards and "Who meets whom" list on the screen. Each dancer's
  row wraps and stays on one sheet, and each entry is headed by its round or its follower.
- **Printing with the timer open** gives just what the page prints with it closed, and the class goes
  on. That's the plan, without entries or picks. The timer and "So far" can't be printed.
- **The timer never has to be scrolled sideways** in a window from 320 pixels wide. The countdown is
  sized for the whole time per partner, so it keeps its size as it runs down. If the window is wider
  than it's tall, and under 568 pixels wide, "Arrive or leave" and "So far" go below the buttons.
- **In high contrast,** the page and the timer take the theme's colors, though the dancers in the
  circle keep theirs. The chosen step's tile has a thick border, and those whom a spotlight dims are
  drawn hollow. In any colors, the timer hides the page.
- **Going back a round** on the timer calls no change. The circle shows where everyone should stand.

## Arriving and leaving during a class

- **An entry** says that a leader or a follower arrives, that a dancer leaves, or that one comes
  back. It can be made while the class is running or paused, except in the last round. Entries take
  effect together at the next change. Until then they're listed, and each can be taken back. They
  never alter the current round or an earlier one, the countdown, the bell or the number of rounds.
- **Everyone keeps their number,** even while away, and a newcomer takes their role's lowest unused
  one. Whatever would need a number past 60 or leave a role empty is refused, with the reason.
- **The new circle** is laid out as the page would lay out its counts. Unless the teacher picks its
  step, that's the planned one if it's complete there, and otherwise the one that the page would
  offer. Each role stands clockwise in the order of its numbers, and those who stay put begin at the
  top.
- **The mover at the top** is the one that gives the fewest dancers who sit out on both sides of the
  change, then the fewest couples who stay together, then the fewest waits for whoever in the new
  circle waits most, then the most different couples, and then the lowest number. Waits and couples
  are counted over the whole practice, as if no more entries will come. Skipped rounds count as
  danced.
- **The call** for that change gives no places to move. It says that there's a new circle, who joins,
  who leaves and which couple is at the top, and stays up for the circle's first round.
- **"So far"** has each dancer's dances, waits and different partners, up to and including the
  current round. Those who have left are marked, and a round away is neither a dance nor a wait.
- **An entry belongs to the round in which it takes effect,** so going back and forward shows the
  same rounds. Nothing can be entered or taken back while one is due later than the next round.
- **"Start over" and closing the timer** drop all entries. The page and its address keep the plan.

Where the ticket was open:

- **Taking back an arrival renumbers nobody.** If F12 and F13 are to arrive and F12 is taken back,
  F13 stays F13, and the next newcomer is F12.
- **A dancer has at most one entry at a change.** If they think better of it, it's taken back.
- **An entry goes by the clock.** One that's made just after a round has begun, even before the screen
  shows it, is for the change after that.
- **A class that has had entries is still under way when it's paused and put back to round 1,** so it
  keeps them, takes more and asks before it's closed.

## Picking the new circle's step

- **While an entry is due at the next change,** "Arrive or leave" shows the new circle's step, and the
  teacher can pick another, from 1 to 60 places. The mover at the top is chosen again for it, and the
  "Next" call follows at once. A pick never alters the current round, an earlier one or the countdown.
- **The pick stays** while other entries for that change are made or taken back. Taking back the last
  one drops it. It's for that circle alone, so a later one gets its step from the plan.
- **Like an entry,** it belongs to the round in which it takes effect, goes by the clock and can be
  changed just when entries can. "Start over" and closing the timer drop it. The page and its address
  keep the planned step.
- **"Arrive or leave" gives way to "Circle"** when the class moves on into a new circle, unless that
  would hide the reason for a refusal made in that same press.

**A picked step may not be a trap,** since every new circle's step has to be complete.

- **A step that would be a trap in the new circle can't be picked,** and the list of steps says so.
- **If another entry makes the pick a trap,** the entry is still taken. The circle gets the step that
  the page would offer in the pick's place, and "Arrive or leave" shows that one and says why. The
  pick is used again if a further entry for that change, or taking one back, makes it complete.

Where the ticket was open:

- **A pick is a pick even if it's the step that the plan would give,** as when the teacher picks 3 and
  then 2 again. It stays through other entries, as any other does.
- **The class moves on** by the clock or by skipping ahead, even if a sleep takes it past the circle's
  first round. Going back switches no tab, and "So far" is never switched away from.

## The rules, and what's proved

**The proofs cover the working out, in site/src/rules, and not the screen.** That the page asks about
the right dancer and round, and shows or calls the answer in the right place, is only tested. So is
what the timer does at each press and tick, such as ringing and asking before it closes, apart from
the two rules in the last table.

These are proved for every class and step that the page accepts. The first three are the brief's.
"Movers" are the dancers who go round the circle.

| Rule | Where |
|-|-|
| In every round, each dancer has exactly one partner or one waiting spot. Partners have different roles, are each other's partner and have their spot to themselves. So does someone who waits. | rotation.stet |
| A step is called complete if, and only if, both roles are there and every leader meets every follower within its cycle. The cycle ends when the movers are first back where they began. | cycle.stet |
| Over the cycle of a complete step, dancers in the same role wait equally often: once for each waiting spot in the larger role, and never in the smaller. | cards.stet |
| The waiting spots are spread around the circle. There's one for each spare dancer, and any two stretches of the same length have as many, give or take one. No two are side by side unless they outnumber the couples. | circle.stet |
| At each change the larger role, or the followers in an even class, goes on by the step's number of places, and the other role stays put. | circle.stet, rotation.stet |
| Those who are listed as sitting out are just those who have no partner, and they're always of the larger role. | rotation.stet |
| Nobody has the same partner twice in a cycle, and later rounds repeat it. | cycle.stet |
| Each loop lists just its own dancers. Its leaders and followers all meet, and nobody ever dances with someone from another loop. | cycle.stet |
| A dance card has the dancer's partner in each round. Its dances, waits, partners met and waits in a row are those of these rounds. | cards.stet |
| The range of waits runs from the fewest to the most that any dancer of the moving role has. | cards.stet |
| The grid has the first round in which each couple dance, and how often they do in the practice. A couple are marked as never meeting only if they don't meet in a whole cycle. | cards.stet |
| The count of couples who meet counts each once. In a class with both roles, it reaches every possible couple just when the cycle of a complete step is over. | advice.stet |
| The step that's offered as a way out of a trap, or with a swap, is complete. It's the teacher's own if that's complete. Otherwise it's shorter than a lap, and the nearest to the teacher's once whole laps are taken off, or the shorter of two. | advice.stet |
| Swaps are offered just when some other split of the same dancers has fewer people waiting. Each one keeps everyone in the class, cuts the waiting and says how many change roles. The last leaves at most one person waiting. | advice.stet |
| An even class is told that one swap would break its loops just when that's so, within the limit of 60. | advice.stet |
| The rounds that are counted fit in the practice, one more wouldn't, and the rest is the time to spare. | timing.stet |
| A suggested time fits all the rounds that are needed. A suggested practice couldn't be a minute shorter, nor a suggested time per partner five seconds longer. | timing.stet |
| The timer keeps pace with the clock while it runs, and stands still while it's paused. A clock that's set back takes no time off it. Its countdown is the time left in the round, rounded up to a second. | stopwatch.stet |
| A bell is due just when a round has ended since the timer last looked, and less than five seconds ago. An extra look, as at a pause, neither loses a round's bell nor makes it due twice. That it then rings is only tested. | stopwatch.stet |
| A class counts as under way from its start until its last round is over, even while it's paused. If it's paused and put back to round 1, it counts as not started. The exception for a class that has had entries is only tested. | stopwatch.stet |
| The class that's worked out has the five numbers that it was given, and only an empty one is refused. | plan.stet |

The functions that work out these figures are also proved never to panic, apart from the
stopwatch's own sums, which a clock that's wrong by millions of years could overflow.

These are proved for a class that's being run, whatever is entered, taken back or picked, and in
whichever rounds. The first four are the ones that the owner said must hold, but for two parts that
are only tested: that a pick leaves the countdown alone, and that the timer shows and calls the step
that's danced.

| Rule | Where |
|-|-|
| In every round, each dancer who's present has exactly one partner or one waiting spot, and nobody who's away has either. | lineup.stet |
| Making an entry, taking it back or picking a step never alters the current round, an earlier one or the number of rounds. It never panics, and one that's refused alters nothing. | attendance.stet |
| Every new circle's step is complete. It's the teacher's pick, or the planned step if there's no pick. If that would be a trap, it's the step that the page would offer instead. No other mover at the top would do better by the list under "The mover at the top". | attendance.stet, new_circle.stet |
| A circle keeps the step of its first round for as long as it lasts, and its movers go on by that step at each change. | attendance.stet |
| A pick sets the step of the circle that's due and of no other, and puts nobody in or out. It's remembered through other entries for that change, but isn't used while they make it a trap. It's dropped when the last of them is taken back. | attendance.stet |
| A pick is refused just when it would be a trap, no entry is due at the next change, or one is due later than that. | attendance.stet |
| There's a new circle just when the dancers differ from the round before. At any other change, the movers go on by the step and the others stay put. | attendance.stet, lineup.stet |
| Each role stands clockwise in the order of its numbers, and those who stay put have the spots that the page would give them. The couple who are named as at the top are there, and those who are listed as sitting out are just those who wait. | lineup.stet |
| An entry puts just its own dancer in or out, from the next round on. A newcomer has the lowest number that nobody in their role has had or is due to have, so never that of someone who has left. | attendance.stet |
| No role is ever empty, and no number is past 60. An entry, or taking one back, is refused only for that, in the last round, while an entry is due later than the next round, or if it doesn't apply, as when the dancer has already left. | roster.stet, attendance.stet |
| The entries that are listed are just the arrivals, leavings and returns that are still to come. | attendance.stet |
| "So far" has just those who have come by the current round, and marks those who aren't in it. Its dances, waits and different partners are those of the rounds up to and including it, and a round away is neither a dance nor a wait. | attendance.stet, tally.stet |

Two rules are proved of the page's own handlers, by Stet's experimental model of pages.

| Rule | Where |
|-|-|
| The timer starts a class over only after a yes to a question from that same press. That it's the right question, and that no other code clears the class, is only tested. | app.stet |
| The timer reads the clock in just one place, which is the one that rings. That this rings when it should is only tested. | class_timer.stet |

## What's checked as it runs

That a view passes the rules only what they accept, such as a dancer who's in the class or a number
that's within its limits. A slip there would panic, and not give a wrong answer.

## What's only tested

- Everything that's drawn or said, including which finding and which buttons are shown, the fields
  and their limits, the minutes of rest on the cards, and the timer's controls and calls. Page tests
  read these back, and one holds a class with spare leaders to what its mirror image is told.
- The most waits in a row for a whole class, which the step's finding and the gallery show. It's
  compared with a plain model that walks the dancers round one place at a time, for every complete
  step up to 13 with up to 12 in each role, and for generated classes. Partners, loops, the grid and
  the count of couples are compared with that model too.
- That the timer takes entries and picks only while a class is under way, gives them the clock's
  round, keeps its countdown and bell, and drops them when it starts over or closes.
- That declining "Start over" keeps the class, and that no double click or held key gets past it.
- The list of steps, its marking of traps, and the note when a pick has given way.
- The switch to "Circle", by the clock, by skipping, and in a press that comes just after a change.
- The reason that's given for a refusal, the call for a new circle, and that the countdown and that
  call are in sight on a screen as small as 320 by 568. The buttons below them may need scrolling to
  there, and so may the end of a call that names dozens of dancers.
- That the countdown, the call and each tab fit across the window, in fixed and generated sizes from
  320 pixels wide, and with a desktop's scrollbars in test/narrow_window.mjs. That's at the usual size
  of text, and in this one browser's fonts.
- That taking back a round's only entry leaves no trace. Random mixes of entries, picks, taking back
  and going back are compared with a plain model, which keeps lists of entries and picks, tries every
  mover at the top and walks the whole practice.
- That entries and picks don't stall the timer. test/many_entries.mjs makes them early, midway and
  late in 1,080 rounds of 60 by 60, and fails if a press takes a second. The slowest takes about 0.1 s
  on a desktop.
- The offer of 1 place, when a complete step strings waits together.
- Reading and writing times such as "2:30", refusing "2.30", and keeping the class in the address.
- That nothing but the timer's own controls changes the class while it's open, and that Escape asks
  "End the class?" and dismisses it however often it's pressed. A phone's Back button hasn't been
  tried.
- The printout. test/printout.mjs prints classes from one couple to the limits on A4, A5 and sideways
  Letter, and finds each row of both tables in the PDF, whole, labeled and with nothing printed over
  it. test/timer_printout.mjs checks that the sheets are the same whatever the timer shows or asks,
  and that the class is undisturbed. Neither opens the browser's own print preview.
- High contrast. test/high_contrast.mjs forces a light and a dark theme in Chromium, and measures the
  contrast of each word in sight, the circle's marks and the timer's bar. It also checks that the
  timer looks the same with the page taken away. Windows' own themes haven't been tried.
- That the site works from any folder. test/any_folder.mjs serves the built site at five addresses,
  such as /dance/ and /index.html, and opens, changes and reloads a class at each in Chromium.
- When the bell rings and when the screen is kept on, against a fake device. test/real_timer.mjs
  and slow/hidden_tab.mjs also check that Chromium rings on time in a hidden tab.
  test/lost_sound.mjs suspends Chromium's sound, and listens for the next bell and for a late one.
  Generated presses, and those in test/late_pause.mjs, come just before and after a round's end.
  No test checks that a real screen stays awake. **A phone that's locked or in another app may stop
  the page or its sound,** and then there's no bell until that's back, though the rounds go on.

## Stet's parts

The page uses the starter's look, icons, extra/data_table for the dance cards and "So far", and the
dialog, tabs and toasts widgets. It leaves these:

- **extra/data_table for "Who meets whom".** That's a heat map with headings on both edges and
  nothing to sort or search, so it's a plain `<table>`.
- **A dialog or a sheet for entries and "So far".** Either would cover the countdown or put its
  buttons out of reach, so they're tabs that take the circle's place.
- **widgets/combobox for choosing who leaves, or a step.** Its keyboard would cover a phone's
  countdown, so each is a plain `<select>`, as the spotlight's is.
- **widgets/shortcuts and widgets/tooltips.** Every control is a labeled field or button that the
  keyboard already reaches, and nothing is kept for hovering.
