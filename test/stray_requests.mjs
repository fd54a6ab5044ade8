#!/usr/bin/env node
// This makes requests on the built site that its controls didn't mean to offer: entries for a change
// that has already come, and a pick of a step that's disabled.
import { stop } from "./support/chromium.mjs"
import { choose, click, clicking, text, waitFor } from "./support/page.mjs"
import { handSetClock, listed, newStep, round, startClass } from "./support/timer.mjs"

const reason = text(".entries .alert")

async function anEntryNeverAltersARoundThatHasBegunByTheClock() {
  const tab = await startClass("", handSetClock)
  await click(tab, "Arrive or leave")
  await waitFor(tab, ".entries")
  await tab.run(`ms += 180_000; ${clicking("A follower arrives")}`)
  await tab.expectSoon(`[${round}, ${listed}]`, ["Round 2 of 10", ["F12 arrives in round 3"]])
  await tab.run(`ms += 180_000; ${clicking("Take back: F12 arrives")}`)
  await tab.expectSoon(reason, "The round has changed, and that entry has already taken effect.")
  await tab.close()
}

// The list has to go back to the step that's danced.
async function aTrapIsRefusedEvenIfItIsChosen() {
  const tab = await startClass("", handSetClock)
  await click(tab, "Arrive or leave")
  await click(tab, "A leader arrives")
  await choose(tab, "#new-step", 11)
  await tab.expectSoon(`[${reason}, ${newStep}]`, ["Moving 11 places would trap people in small loops.", "2"])
  await tab.close()
}

try {
  await anEntryNeverAltersARoundThatHasBegunByTheClock()
  await aTrapIsRefusedEvenIfItIsChosen()
} finally {
  await stop()
}
