// Listens for the timer's bell. Two tones call a change, and four end the class.
import assert from "node:assert/strict"
import { setTimeout as sleep } from "node:timers/promises"
import { handSetClock, startClass } from "./timer.mjs"

// A prelude that notes in `tones` when each of the bell's tones is started.
export const listenToTheBell = `
  window.tones = []
  OscillatorNode.prototype.start = function (when) {
    tones.push(Date.now())
    AudioScheduledSourceNode.prototype.start.call(this, when)
  }
`

const keepTheSound = `
  window.AudioContext = class extends AudioContext {
    constructor() { window.sound = super() }
  }
`

// The class has a hand-set clock, and its sound is in `sound`. That needs a moment to start.
export async function startClassWithSound(query, prelude) {
  const tab = await startClass(query, handSetClock + keepTheSound + prelude)
  await tab.expectSoon("sound.state", "running")
  return tab
}

// Waits for a count of tones or bells to be reached, and then listens for a stray one. That would
// have begun within a second, since the timer looks at the clock several times in each.
export async function expectToHear(tab, counter, count) {
  await tab.expectSoon(counter, count)
  await sleep(1000)
  assert.equal(await tab.run(counter), count)
}

// Each tone is due that many seconds after `start`.
export async function expectTonesOnTime(tab, start, dueSeconds) {
  await expectToHear(tab, "tones.length", dueSeconds.length)
  const late = (await tab.run("tones")).map((ms, index) => (ms - start) / 1000 - dueSeconds[index])
  assert.ok(late.every(seconds => Math.abs(seconds) < 4), `the tones were late by ${late} seconds`)
}
