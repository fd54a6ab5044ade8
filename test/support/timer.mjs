// Starts a class on the built site, and listens for its bell.
import assert from "node:assert/strict"
import { setTimeout as sleep } from "node:timers/promises"
import { openTab } from "./chromium.mjs"

export async function startClass(query, prelude) {
  return runTheClass(await openTab("/", query, prelude))
}

export async function runTheClass(tab) {
  for (const selector of [".run", ".buttons .primary"]) {
    await tab.expectSoon(`document.querySelector("${selector}") !== null`, true)
    await tab.run(`document.querySelector("${selector}").click()`)
  }

  await tab.expectSoon(`document.querySelector(".buttons .primary").textContent`, "Pause")
  return tab
}

// JavaScript for the button with this label, in the timer or in a question that it asks.
export const button = label => `[...document.querySelectorAll("dialog button:enabled")]
  .find(it => (it.ariaLabel ?? it.textContent) === "${label}")`

export async function click(tab, label) {
  await tab.expectSoon(`${button(label)} !== undefined`, true)
  await tab.run(`${button(label)}.click()`)
}

// This clock moves only when it's told to, and counts how often it's read.
export const handSetClock =
  "Object.assign(window, { ms: 1.8e12, reads: 0 }); Date.now = () => (reads++, ms);"

// A prelude that notes when each of the bell's tones is started.
export const listenToTheBell = `
  window.tones = []
  OscillatorNode.prototype.start = function (when) {
    tones.push(Date.now())
    AudioScheduledSourceNode.prototype.start.call(this, when)
  }
`

// Each tone is due that many seconds after `start`. Two call a change, and four end the class.
export async function expectTones(tab, start, dueSeconds) {
  await tab.expectSoon("tones.length", dueSeconds.length)

  // A bell that was rung twice would have been by now.
  await sleep(1000)
  assert.equal(await tab.run("tones.length"), dueSeconds.length)
  const late = (await tab.run("tones")).map((ms, index) => (ms - start) / 1000 - dueSeconds[index])
  assert.ok(late.every(seconds => Math.abs(seconds) < 4), `the tones were late by ${late} seconds`)
}
