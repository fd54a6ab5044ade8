#!/usr/bin/env node
// This prints the built site to PDF in Chromium while its timer is open, and reads that back.
import assert from "node:assert/strict"
import { stop } from "./support/chromium.mjs"
import { click, element, openClass, texts } from "./support/page.mjs"
import { a4, a5, readSheets, sidewaysLetter } from "./support/pdf.mjs"
import { board, handSetClock, panes, runTheClass } from "./support/timer.mjs"

const textOf = sheets => sheets.map(sheet => sheet.words.map(word => word.text).join(" "))

// A sheet that looks blank may have all its words, under something else, so the drawings are compared.
async function expectPrintout(tab, paper, expected, when) {
  const sheets = readSheets(await tab.print(paper))
  assert.deepEqual(textOf(sheets), textOf(expected), `the printout's words differ ${when}`)
  assert.ok(sheets.every((sheet, at) => sheet.drawing === expected[at].drawing), `it looks different ${when}`)
}

async function printsThePlanFromEachTab() {
  const tab = await openClass("", handSetClock)
  const plan = readSheets(await tab.print(a4)), text = textOf(plan).join(" ")
  assert.ok(plan.every(sheet => sheet.words.length > 0) && !text.includes("L9"))
  assert.match(text, /R1 L1 R2 L3 R3 L4 R4 L6 R5 L7 R6 wait R7 L2 R8 wait R9 L5 R10 wait F2 /)

  await runTheClass(tab)
  await tab.run("ms += 370_000")
  await click(tab, "Arrive or leave")
  await click(tab, "A leader arrives")
  await tab.run(`window.fades = 0; addEventListener("animationstart", it => it.pseudoElement || fades++, true)`)
  for (const pane of panes) {
    await click(tab, pane)
    await expectPrintout(tab, a4, plan, `from "${pane}"`)
  }

  await tab.run("ms += 180_000")
  await tab.expectSoon(board, ["Round 4 of 10", "2:50", "F3 and F9 sit out.", "Pause"])
  await tab.expectSoon(texts(".news"), ["New circle: L9 joins. F4 and L1 start at the top."])
  assert.equal(await tab.run("fades"), 0)
  await tab.close()
}

// All that the teacher would notice if printing changed it.
const classroom = `[
  [...document.querySelectorAll("dialog:modal")].map(it => it.innerText),
  [...document.querySelectorAll("dialog, dialog *")].map(it => it.scrollTop),
  document.activeElement.outerHTML,
  scrollY,
]`

// A class of three rounds, through each thing that the timer can show or ask.
const presses = [
  "Start", "Arrive or leave", "A leader arrives", "Pause", "Close the timer", "Keep going", "Resume",
  "Skip ahead a round", "So far", "Skip ahead a round", "Skip ahead a round", "Start over", "Not now",
]

async function printsTheSameWhateverTheTimerShows(query, paper, [width, height], media) {
  const tab = await openClass(`?minutes=9&${query}`, handSetClock)
  await tab.resize(width, height)
  await tab.emulate({ ...media, "prefers-reduced-motion": "reduce" })
  const plan = readSheets(await tab.print(paper))
  await tab.run(`${element(".run")}.scrollIntoView()`)
  await click(tab, "Run the class")
  await expectPrintout(tab, paper, plan, `before the start, at ?${query}`)
  for (const label of presses) {
    await click(tab, label)
    await tab.run(`document.querySelectorAll(".timer, .figures, .entries .scroller").forEach(it => it.scrollTop = 20)`)
    const before = await tab.run(classroom)
    await expectPrintout(tab, paper, plan, `after "${label}", at ?${query}`)
    await tab.expectSoon(classroom, before)
  }

  await tab.close()
}

try {
  await printsThePlanFromEachTab()
  await printsTheSameWhateverTheTimerShows("", a4, [1280, 800], { "forced-colors": "active" })
  await printsTheSameWhateverTheTimerShows("leaders=20&followers=23", a5, [960, 940], { "prefers-color-scheme": "dark" })
  await printsTheSameWhateverTheTimerShows("leaders=1&followers=1", sidewaysLetter, [320, 568], {})
} finally {
  await stop()
}
