# Everyone Gets a Dance

A partner rotation calculator for dance classes. Enter how many leaders and followers turned up,
the practice time, the time per partner and how many places to move at each change. The page shows
who meets whom and who sits out.

- **Watch the circle.** Play or step through the rounds, and click a dancer to follow them.
- **Read the three findings:** whether the step is complete or traps people in small loops, whether
  there's time for everyone to meet, and whether swapping roles would help. Their buttons make the
  changes that they suggest.
- **Look further down** for every step side by side, the round in which each couple meets, and each
  dancer's partners and rest.
- **Run the class** from a full-screen timer that rings at each change.

The class is kept in the address, so a link or a bookmark brings it back. There's no server,
and the built site works from any folder of a static host.

It's written in Stet, whose pages are experimental. It has only been tried in Chromium.

    stet run --watch    # serves it at http://127.0.0.1:8080 (needs Node 22.15 or later)
    stet prove          # proves the claims
    stet test           # runs the tests. With --scripts, it also tries the built site in Chromium
    stet release        # writes the site to site/dist

## Where the brief was open

- **Equal waiting is promised only for a complete step.** It can't hold for every step: with 8
  leaders, 12 followers and a step of 3, four followers never leave the waiting spots. The page
  allows such a step, calls it a trap and names whoever would never dance.
- **The larger role moves,** clockwise, and the smaller one stays put, so the waiting spots stay
  put too. When the roles are even, the followers move. A waiting spot counts as a place.
- **Only whole rounds count,** and a change takes no time. A practice that's shorter than the time
  per partner is one short round.
- **A swap helps** if it leaves fewer people waiting in each round. If the smaller circle would turn
  the step into a trap, the swap comes with the nearest step that's complete.
- **A class that lacks a role** has no complete step, since nobody dances.
- **The limits** are 60 dancers in each role, 60 places, 180 minutes, and 0:10 to 30:00 per partner.
  A number in a link that's outside them is replaced by its default.
- **The timer** isn't saved, so it asks before it's closed or the page is left.

## The rules, and what's proved

The rules are in site/src/rules, which has no vars or views. These are proved for every class and
step that the page accepts. The first three are the brief's.

| Rule | Where |
|-|-|
| In every round, each dancer has exactly one partner or one waiting spot. Partners have different roles, are each other's partner and have their spot to themselves. So does someone who waits. | rotation.stet |
| A step is called complete if, and only if, both roles are there and every leader meets every follower within its cycle. The cycle ends when the movers are first back where they began. | cycle.stet |
| Over the cycle of a complete step, dancers in the same role wait equally often: once for each waiting spot in the larger role, and never in the smaller. | cards.stet |
| Nobody ever dances with someone from another loop. | cycle.stet |
| The step that's offered as a way out of a trap is complete. | advice.stet |
| Swaps are offered just when some other split of the same dancers has fewer people waiting. Each one keeps everyone in the class, cuts the waiting and has a complete step. | advice.stet |
| The rounds that are counted fit in the practice, and one more wouldn't. A time that's suggested for some number of rounds fits at least that many. | timing.stet |

## What's only tested

- That the waiting spots are spread evenly, which is tried for every size of circle and number of
  waiting spots.
- The other figures and lists: the count of couples, the grid of meetings, who's in each loop,
  partners met and waits in a row. The first three are compared with a plain model that walks the
  dancers round one place at a time, and the others with answers that were worked out by hand.
- Everything that's drawn or said, the fields and the timer's controls. Page tests read these back.
- When the bell rings and when the screen is kept on, against a fake device. No test listens to the
  sound or checks that a real screen stays awake, and a browser may ring late in a hidden tab.

## Stet's parts

The page uses the starter's look, icons, extra/data_table for the dance cards, and the dialog, tabs
and toasts widgets. It leaves these:

- **extra/data_table for "Who meets whom".** That's a heat map with headings on both edges and
  nothing to sort or search, so it's a plain `<table>`.
- **widgets/shortcuts and widgets/tooltips.** Every control is a labeled field or button that the
  keyboard already reaches, and nothing is kept for hovering.
