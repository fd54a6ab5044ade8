#!/usr/bin/env node
// A page test's clock stands still while the page works, so this times entries and picks on the
// built site.
import assert from "node:assert/strict"
import { stop } from "./support/chromium.mjs"
import { handSetClock, startClass } from "./support/timer.mjs"

// `press` and `pick` give how long the page was busy, up to laying out what it then shows.
const controls = `
  async function timed(act) {
    const start = performance.now()
    act()
    await new Promise(resolve => setTimeout(resolve))
    document.body.getBoundingClientRect()
    return performance.now() - start
  }
  window.press = label => {
    const button = [...document.querySelectorAll(".timer button:enabled")]
      .find(it => (it.ariaLabel ?? it.textContent) === label)
    return timed(() => button.click())
  }
  window.pick = step => timed(() => choose("#new-step", step))
  window.choose = (selector, value) => {
    const select = document.querySelector(selector)
    select.value = value
    select.dispatchEvent(new Event("change", { bubbles: true }))
  }
`
const round = `document.querySelector(".board h2").textContent`
const listed = `[...document.querySelectorAll(".entries li span")].map(it => it.textContent)`
const step = `document.querySelector("#new-step").value`

async function anEntryNeverAltersARoundThatHasBegunByTheClock() {
  const tab = await startClass("", handSetClock + controls)
  await tab.run(`press("Arrive or leave")`)
  await tab.run(`ms += 180_000; press("A follower arrives")`)
  await tab.expectSoon(`[${round}, ${listed}]`, ["Round 2 of 10", ["F12 arrives in round 3"]])
  await tab.run(`ms += 180_000; press("Take back: F12 arrives")`)
  await tab.expectSoon(
    `document.querySelector(".entries .alert").textContent`,
    "The round has changed, and that entry has already taken effect.",
  )
  await tab.close()
}

// The list disables a trap, so this forces one. The list has to go back to the step that's danced.
async function aTrapIsRefusedEvenIfItIsChosen() {
  const tab = await startClass("", handSetClock + controls)
  for (const press of [`press("Arrive or leave")`, `press("A leader arrives")`, `pick(11)`]) {
    await tab.run(press, { awaitPromise: true })
  }

  await tab.expectSoon(
    `[document.querySelector(".entries .alert").textContent, ${step}]`,
    ["Moving 11 places would trap people in small loops.", "2"],
  )
  await tab.close()
}

// F60 leaves and comes back by turns, in each of these rounds of the largest class, and each new
// circle's step is picked.
async function theTimerDoesNotStall(rounds) {
  const largest = "?leaders=60&followers=60&step=7&minutes=180&seconds=10"
  const tab = await startClass(largest, handSetClock + controls)
  let slowest = 0, reached = 1
  async function time(call) {
    const ms = await tab.run(call, { awaitPromise: true })
    assert.ok(ms < 1000, `${call} held up the countdown for ${ms} ms`)
    slowest = Math.max(slowest, ms)
  }
  const press = label => time(`press("${label}")`)

  for (const [index, number] of rounds.entries()) {
    const verb = index % 2 ? "comes back" : "leaves"
    await tab.run(`ms += ${number - reached} * 10_000`)
    await tab.expectSoon(round, `Round ${number} of 1080`)
    await press("Arrive or leave")
    await tab.run(`choose("[aria-label='Who ${verb}?']", "F60")`)
    await press(`F60 ${verb}`)
    await tab.expectSoon(listed, [`F60 ${verb} in round ${number + 1}`])
    await tab.expectSoon(step, "7")
    await time("pick(59)")
    await tab.expectSoon(step, "59")
    for (const label of ["So far", "Skip ahead a round", "Circle"]) await press(label)
    reached = number + 1
  }

  console.log(`The slowest press took ${Math.round(slowest)} ms.`)
  await tab.close()
}

try {
  await anEntryNeverAltersARoundThatHasBegunByTheClock()
  await aTrapIsRefusedEvenIfItIsChosen()
  await theTimerDoesNotStall([1, 2, 540, 541, 1078, 1079])
} finally {
  await stop()
}
