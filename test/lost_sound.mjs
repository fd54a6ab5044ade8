#!/usr/bin/env node
// A browser may suspend a page's sound, as for a phone call. This does that to the built site in
// Chromium, and listens to what comes out.
import assert from "node:assert/strict"
import { setTimeout as sleep } from "node:timers/promises"
import { expectToHear, startClassWithSound } from "./support/bell.mjs"
import { stop } from "./support/chromium.mjs"
import { click } from "./support/page.mjs"
import { round } from "./support/timer.mjs"

// A prelude that counts in `bells` how often the page's sound breaks a silence. For a moment after a
// suspension, the analyser still holds what was played before it.
const listenToTheSpeaker = `
  window.bells = 0
  window.AudioContext = class extends AudioContext {
    constructor() {
      super()
      const ear = new AnalyserNode(this, { fftSize: 512 }), samples = new Float32Array(512)
      ear.connect(this.destination)
      Object.defineProperty(this, "destination", { value: ear })
      let wasLoud = false, staleUntil = 0
      setInterval(() => {
        if (this.state !== "running") staleUntil = this.currentTime + 0.05
        ear.getFloatTimeDomainData(samples)
        const isLoud = this.currentTime > staleUntil && samples.some(sample => sample !== 0)
        if (isLoud && !wasLoud) bells++
        wasLoud = isLoud
      }, 20)
    }
  }
`

const startTwelveRounds = () => startClassWithSound("?minutes=2&seconds=10", listenToTheSpeaker)

async function suspend(tab) {
  await tab.run("sound.suspend()")
  await tab.expectSoon("sound.state", "suspended")
}

async function goOn(tab, seconds, number) {
  await tab.run(`ms += ${seconds * 1000}`)
  await tab.expectSoon(round, `Round ${number} of 12`)
}

// A suspended sound would be silent whatever the page did, so it has to be back first.
async function expectBells(tab, count) {
  await tab.expectSoon("sound.state", "running")
  await expectToHear(tab, "bells", count)
}

async function ringsAgainAfterPauseAndResume() {
  const tab = await startTwelveRounds()
  await suspend(tab)
  await goOn(tab, 10, 2)
  await click(tab, "Pause")
  await click(tab, "Resume")
  await expectBells(tab, 0)
  await goOn(tab, 10, 3)
  await expectBells(tab, 1)
  await tab.close()
}

// Each of these misses the bell for round 2, or the end of it, and then gets the sound back.
const waysToMissABell = {
  async "suspended in a hidden tab"(tab) {
    await tab.hide()
    await suspend(tab)
    await goOn(tab, 10, 2)
    await tab.show()
  },
  async "suspended, and the page learns of the change only on its return"(tab) {
    await tab.hide()
    await suspend(tab)
    await tab.run(`addEventListener("visibilitychange", () => ms += 10_000, { capture: true, once: true })`)
    await tab.show()
  },
  async "suspended, and given back by the browser itself"(tab) {
    await suspend(tab)
    await goOn(tab, 10, 2)
    await tab.run("sound.resume()")
  },
  async "suspended while it rings"(tab) {
    await goOn(tab, 10, 2)
    await tab.expectSoon("bells", 1)
    await suspend(tab)
    await sleep(200)
    await tab.run("bells = 0")
    await click(tab, "Pause")
    await click(tab, "Resume")
  },
  async "asleep until late in the round"(tab) {
    await goOn(tab, 17, 2)
  },
}

async function ringsTheNextBellButNotTheMissedOne(miss) {
  const tab = await startTwelveRounds()
  const start = await tab.run("ms")
  await miss(tab)
  await expectBells(tab, 0)
  await goOn(tab, 20 - (await tab.run("ms") - start) / 1000, 3)
  await expectBells(tab, 1)
  await tab.close()
}

try {
  await ringsAgainAfterPauseAndResume()
  for (const [way, miss] of Object.entries(waysToMissABell)) {
    await ringsTheNextBellButNotTheMissedOne(miss).catch(error => assert.fail(`${way}: ${error.message}`))
  }
} finally {
  await stop()
}
