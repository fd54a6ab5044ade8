#!/usr/bin/env node
// This presses "Pause" around a round's end on the built site, before the page has looked at the
// clock, and counts the bell's tones. Two call a change, and four end the class.
import assert from "node:assert/strict"
import { setTimeout as sleep } from "node:timers/promises"
import { stop } from "./support/chromium.mjs"
import { button, click, handSetClock, listenToTheBell, startClass } from "./support/timer.mjs"

const board = `[...document.querySelectorAll(".board :is(h2, .countdown, .primary)")].map(it => it.textContent)`

const keepTheSound = `
  window.AudioContext = class extends AudioContext {
    constructor() { window.sound = super() }
  }
`

// The sound needs a moment to start.
async function startSalsa() {
  const tab = await startClass("", handSetClock + listenToTheBell + keepTheSound)
  await tab.expectSoon("sound.state", "running")
  return tab
}

const pauseAfter = (tab, ms) => tab.run(`ms += ${ms}; ${button("Pause")}.click()`)

// Any other bell would have rung by the timer's next look at the clock.
async function expectBoard(tab, shown, tones) {
  await tab.expectSoon(board, shown)
  await tab.expectSoon("tones.length", tones)
  await sleep(600)
  assert.equal(await tab.run("tones.length"), tones)
}

async function ringsAtALatePause({ hasBell }) {
  const tab = await startSalsa()
  if (!hasBell) await tab.run(`document.querySelector(".board [role=switch]").click()`)
  await pauseAfter(tab, 180_050)
  await expectBoard(tab, ["Round 2 of 10", "3:00", "Resume"], hasBell ? 2 : 0)
  await click(tab, "Resume")
  await expectBoard(tab, ["Round 2 of 10", "3:00", "Pause"], hasBell ? 2 : 0)

  // The rounds between are slept through.
  await tab.run("ms += 9 * 180_000 - 1050")
  await tab.expectSoon(board, ["Round 10 of 10", "0:01", "Pause"])
  await pauseAfter(tab, 1050)
  await expectBoard(tab, ["Round 10 of 10", "0:00", "Start over"], hasBell ? 6 : 0)
  assert.equal(await tab.run(`document.querySelectorAll("dialog[open]").length`), 1)
  await tab.close()
}

async function keepsTheBellThroughAnEarlyPause() {
  const tab = await startSalsa()
  await pauseAfter(tab, 179_950)
  await tab.run("ms += 1000")
  await expectBoard(tab, ["Round 1 of 10", "0:01", "Resume"], 0)
  await click(tab, "Resume")
  await tab.run("ms += 100")
  await expectBoard(tab, ["Round 2 of 10", "3:00", "Pause"], 2)
  await tab.close()
}

async function ringsNoBellThatWasSleptThrough() {
  const tab = await startSalsa()
  await pauseAfter(tab, 190_000)
  await click(tab, "Resume")
  await expectBoard(tab, ["Round 2 of 10", "2:50", "Pause"], 0)
  await tab.close()
}

try {
  await ringsAtALatePause({ hasBell: true })
  await ringsAtALatePause({ hasBell: false })
  await keepsTheBellThroughAnEarlyPause()
  await ringsNoBellThatWasSleptThrough()
} finally {
  await stop()
}
