#!/usr/bin/env node
// A page test's clock never jumps and its timers are never late, so this runs the built site's
// timer in real time in Chromium.
import { expectTonesOnTime, listenToTheBell } from "./support/bell.mjs"
import { stop } from "./support/chromium.mjs"
import { clicking } from "./support/page.mjs"
import { countdown, handSetClock, round, startClass } from "./support/timer.mjs"

async function keepsItsPlaceWhenTheClockIsSetBack() {
  const tab = await startClass("?minutes=30&seconds=180", handSetClock)
  await tab.run("ms += 600_000")
  await tab.expectSoon(`[${round}, ${countdown}]`, ["Round 4 of 10", "2:00"])
  await tab.run("ms -= 3_600_000; reads = 0")
  await tab.expectSoon("reads > 5", true)
  await tab.run("ms += 10_000")
  await tab.expectSoon(`[${round}, ${countdown}]`, ["Round 4 of 10", "1:50"])
  await tab.close()
}

// The worst that a browser could do to a hidden page's timers, which is never to run them.
const stopHiddenTimers = `
  for (const name of ["setTimeout", "setInterval"]) {
    const set = window[name]
    window[name] = (run, ...rest) => set((...args) => document.hidden || run(...args), ...rest)
  }
`

// In sight, the page's timers and the sound both keep time, and still each bell rings just once.
async function ringsEachBellOnTime({ isHidden }) {
  const tab = await startClass("?minutes=1&seconds=10", listenToTheBell + stopHiddenTimers)
  let start
  for (const next of [2, 3, 4, 5]) {
    start = await tab.run(`${clicking("Skip ahead a round")}; Date.now()`)
    await tab.expectSoon(round, `Round ${next} of 6`)
  }

  if (isHidden) await tab.hide()
  await expectTonesOnTime(tab, start, [10, 10, 20, 20, 20, 20])
  await tab.close()
}

try {
  await keepsItsPlaceWhenTheClockIsSetBack()
  await ringsEachBellOnTime({ isHidden: false })
  await ringsEachBellOnTime({ isHidden: true })
} finally {
  await stop()
}
