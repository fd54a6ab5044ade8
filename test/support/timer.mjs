// Starts a class on the built site, and reads its timer.
import { click, element, openClass, text, texts } from "./page.mjs"

export const panes = ["Circle", "Arrive or leave", "So far"]

export const round = text(".board h2")
export const countdown = text(".countdown")
export const listed = texts(".entries li span")
export const newStep = `${element("#new-step")}.value`
const mainButton = text(".buttons .primary")

// The round, the countdown, the first line of the call and the main button.
export const board = texts(".timer:modal .board :is(h2, .countdown, .loud, .primary)")

// A prelude for a clock that moves only when it's told to, and counts how often it's read.
export const handSetClock =
  "Object.assign(window, { ms: 1.8e12, reads: 0 }); Date.now = () => (reads++, ms);"

export async function runTheClass(tab) {
  await click(tab, "Run the class")
  await click(tab, "Start")
  await tab.expectSoon(mainButton, "Pause")
  return tab
}

export async function startClass(query, prelude) {
  return runTheClass(await openClass(query, prelude))
}
