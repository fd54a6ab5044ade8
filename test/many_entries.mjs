#!/usr/bin/env node
// A page test's clock stands still while the page works, so this times entries and picks on the
// built site.
import assert from "node:assert/strict"
import { stop } from "./support/chromium.mjs"
import { choose, choosing, clicking } from "./support/page.mjs"
import { handSetClock, listed, newStep, round, startClass } from "./support/timer.mjs"

// How long a script keeps the page busy, up to laying out what it then shows.
const timing = script => `(async () => {
  const start = performance.now();
  ${script}
  await new Promise(resolve => setTimeout(resolve))
  document.body.getBoundingClientRect()
  return performance.now() - start
})()`

// F60 leaves and comes back by turns, in each of these rounds of the largest class, and each new
// circle's step is picked.
async function theTimerDoesNotStall(rounds) {
  const tab = await startClass("?leaders=60&followers=60&step=7&minutes=180&seconds=10", handSetClock)
  let slowest = 0, reached = 1
  async function time(what, script = clicking(what)) {
    const ms = await tab.run(timing(script), { awaitPromise: true })
    assert.ok(ms < 1000, `"${what}" held up the countdown for ${ms} ms`)
    slowest = Math.max(slowest, ms)
  }

  for (const [index, number] of rounds.entries()) {
    const verb = index % 2 ? "comes back" : "leaves"
    await tab.run(`ms += ${number - reached} * 10_000`)
    await tab.expectSoon(round, `Round ${number} of 1080`)
    await time("Arrive or leave")
    await choose(tab, `[aria-label='Who ${verb}?']`, "F60")
    await time(`F60 ${verb}`)
    await tab.expectSoon(listed, [`F60 ${verb} in round ${number + 1}`])
    await tab.expectSoon(newStep, "7")
    await time("59 places", choosing("#new-step", 59))
    await tab.expectSoon(newStep, "59")
    for (const label of ["So far", "Skip ahead a round", "Circle"]) await time(label)
    reached = number + 1
  }

  console.log(`The slowest press took ${Math.round(slowest)} ms.`)
  await tab.close()
}

try {
  await theTimerDoesNotStall([1, 2, 540, 541, 1078, 1079])
} finally {
  await stop()
}
