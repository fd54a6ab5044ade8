#!/usr/bin/env node
// A page test's clock stands still while the page works, so this times entries on the built site.
import assert from "node:assert/strict"
import { stop } from "./support/chromium.mjs"
import { handSetClock, startClass } from "./support/timer.mjs"

// `press` gives how long the page was busy, up to laying out what it then shows.
const controls = `
  window.press = async label => {
    const button = [...document.querySelectorAll(".timer button:enabled")]
      .find(it => (it.ariaLabel ?? it.textContent) === label)
    const start = performance.now()
    button.click()
    await new Promise(resolve => setTimeout(resolve))
    document.body.getBoundingClientRect()
    return performance.now() - start
  }
  window.choose = (label, value) => {
    const select = document.querySelector(\`select[aria-label="\${label}"]\`)
    select.value = value
    select.dispatchEvent(new Event("change", { bubbles: true }))
  }
`
const round = `document.querySelector(".board h2").textContent`
const listed = `[...document.querySelectorAll(".entries li span")].map(it => it.textContent)`

async function anEntryNeverAltersARoundThatHasBegunByTheClock() {
  const tab = await startClass("", handSetClock + controls)
  await tab.run(`press("Arrive or leave")`)
  await tab.run(`ms += 180_000; press("A follower arrives")`)
  await tab.expectSoon(`[${round}, ${listed}]`, ["Round 2 of 10", ["F12 arrives in round 3"]])
  await tab.run(`ms += 180_000; press("Take back: F12 arrives")`)
  await tab.expectSoon(
    `document.querySelector(".entries .alert").textContent`,
    "The round has changed, and that entry has already taken effect.",
  )
  await tab.close()
}

// F60 leaves and comes back by turns, in each of these rounds of the largest class.
async function theTimerDoesNotStall(rounds) {
  const largest = "?leaders=60&followers=60&step=7&minutes=180&seconds=10"
  const tab = await startClass(largest, handSetClock + controls)
  let slowest = 0, reached = 1
  async function press(label) {
    const ms = await tab.run(`press("${label}")`, { awaitPromise: true })
    assert.ok(ms < 1000, `"${label}" held up the countdown for ${ms} ms`)
    slowest = Math.max(slowest, ms)
  }

  for (const [index, number] of rounds.entries()) {
    const verb = index % 2 ? "comes back" : "leaves"
    await tab.run(`ms += ${number - reached} * 10_000`)
    await tab.expectSoon(round, `Round ${number} of 1080`)
    await press("Arrive or leave")
    await tab.run(`choose("Who ${verb}?", "F60")`)
    await press(`F60 ${verb}`)
    await tab.expectSoon(listed, [`F60 ${verb} in round ${number + 1}`])
    for (const label of ["So far", "Skip ahead a round", "Circle"]) await press(label)
    reached = number + 1
  }

  console.log(`The slowest press took ${Math.round(slowest)} ms.`)
  await tab.close()
}

try {
  await anEntryNeverAltersARoundThatHasBegunByTheClock()
  await theTimerDoesNotStall([1, 2, 540, 541, 1078, 1079])
} finally {
  await stop()
}
