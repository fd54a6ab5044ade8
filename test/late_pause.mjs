#!/usr/bin/env node
// This presses "Pause" around a round's end on the built site, before the page has looked at the
// clock, and counts the bell's tones.
import assert from "node:assert/strict"
import { expectToHear, listenToTheBell, startClassWithSound } from "./support/bell.mjs"
import { stop } from "./support/chromium.mjs"
import { click, clicking } from "./support/page.mjs"
import { board } from "./support/timer.mjs"

// The salsa class's calls, in the rounds that are reached here.
const change = "Change partners!"
const sitOut = { 1: "F4, F8 and F11 sit out.", 2: "F2, F6 and F9 sit out.", 10: "F1, F4 and F8 sit out." }

const startSalsa = () => startClassWithSound("", listenToTheBell)
const pauseAfter = (tab, ms) => tab.run(`ms += ${ms}; ${clicking("Pause")}`)

async function expectBoard(tab, shown, tones) {
  await tab.expectSoon(board, shown)
  await expectToHear(tab, "tones.length", tones)
}

async function ringsAtALatePause({ hasBell }) {
  const tab = await startSalsa()
  if (!hasBell) await click(tab, "Ring at each change")
  await pauseAfter(tab, 180_050)
  await expectBoard(tab, ["Round 2 of 10", "3:00", sitOut[2], "Resume"], hasBell ? 2 : 0)
  await click(tab, "Resume")
  await expectBoard(tab, ["Round 2 of 10", "3:00", change, "Pause"], hasBell ? 2 : 0)

  // The rounds between are slept through.
  await tab.run("ms += 9 * 180_000 - 1050")
  await tab.expectSoon(board, ["Round 10 of 10", "0:01", sitOut[10], "Pause"])
  await pauseAfter(tab, 1050)
  await expectBoard(tab, ["Round 10 of 10", "0:00", "That's the last dance!", "Start over"], hasBell ? 6 : 0)
  assert.equal(await tab.run(`document.querySelectorAll("dialog[open]").length`), 1)
  await tab.close()
}

async function keepsTheBellThroughAnEarlyPause() {
  const tab = await startSalsa()
  await pauseAfter(tab, 179_950)
  await tab.run("ms += 1000")
  await expectBoard(tab, ["Round 1 of 10", "0:01", sitOut[1], "Resume"], 0)
  await click(tab, "Resume")
  await tab.run("ms += 100")
  await expectBoard(tab, ["Round 2 of 10", "3:00", change, "Pause"], 2)
  await tab.close()
}

async function ringsNoBellThatWasSleptThrough() {
  const tab = await startSalsa()
  await pauseAfter(tab, 190_000)
  await click(tab, "Resume")
  await expectBoard(tab, ["Round 2 of 10", "2:50", sitOut[2], "Pause"], 0)
  await tab.close()
}

try {
  await ringsAtALatePause({ hasBell: true })
  await ringsAtALatePause({ hasBell: false })
  await keepsTheBellThroughAnEarlyPause()
  await ringsNoBellThatWasSleptThrough()
} finally {
  await stop()
}
