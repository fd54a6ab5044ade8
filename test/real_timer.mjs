#!/usr/bin/env node
// A page test's clock never jumps, so this runs the built site's timer in real time in Chromium.
import { stop } from "./support/chromium.mjs"
import { startClass } from "./support/timer.mjs"

const round = `document.querySelector(".board h2").textContent`
const countdown = `document.querySelector(".countdown").textContent`

// This clock moves only when it's told to, and counts how often it's read.
const handSetClock = "Object.assign(window, { ms: 1.8e12, reads: 0 }); Date.now = () => (reads++, ms)"

async function keepsItsPlaceWhenTheClockIsSetBack() {
  const tab = await startClass("?minutes=30&seconds=180", handSetClock)
  await tab.run("ms += 600_000")
  await tab.expectSoon(`[${round}, ${countdown}]`, ["Round 4 of 10", "2:00"])
  await tab.run("ms -= 3_600_000; reads = 0")
  await tab.expectSoon("reads > 5", true)
  await tab.run("ms += 10_000")
  await tab.expectSoon(`[${round}, ${countdown}]`, ["Round 4 of 10", "1:50"])
  await tab.close()
}

try {
  await keepsItsPlaceWhenTheClockIsSetBack()
} finally {
  await stop()
}
