#!/usr/bin/env node
// This prints the built site to PDF in Chromium while its timer is open, and reads that back.
import assert from "node:assert/strict"
import { openTab, stop } from "./support/chromium.mjs"
import { readSheets } from "./support/pdf.mjs"
import { click, handSetClock, runTheClass } from "./support/timer.mjs"

const a4 = [8.27, 11.69]
const panes = ["Circle", "Arrive or leave", "So far"]
const texts = selector => `[...document.querySelectorAll("${selector}")].map(it => it.textContent)`
const board = texts(".timer:modal .board :is(h2, .countdown, .loud, .primary)")

async function openClass(query) {
  const tab = await openTab("/", query, handSetClock)
  await tab.expectSoon(`document.querySelector("#cards tbody .partner") !== null`, true)
  return tab
}

const textOf = sheets => sheets.map(sheet => sheet.words.map(word => word.text).join(" "))

// A sheet that looks blank may have all its words, under something else, so the drawings are compared.
async function expectPrintout(tab, paper, expected, when) {
  const sheets = readSheets(await tab.print(paper))
  assert.deepEqual(textOf(sheets), textOf(expected), `the printout's words differ ${when}`)
  assert.ok(sheets.every((sheet, at) => sheet.drawing === expected[at].drawing), `it looks different ${when}`)
}

async function printsThePlanFromEachTab() {
  const tab = await openClass("")
  const plan = readSheets(await tab.print(a4)), text = textOf(plan).join(" ")
  assert.ok(plan.every(sheet => sheet.words.length > 0) && !text.includes("L9"))
  assert.match(text, /R1 L1 R2 L3 R3 L4 R4 L6 R5 L7 R6 wait R7 L2 R8 wait R9 L5 R10 wait F2 /)

  await runTheClass(tab)
  await tab.run("ms += 370_000")
  await click(tab, "Arrive or leave")
  await click(tab, "A leader arrives")
  for (const pane of panes) {
    await click(tab, pane)
    await expectPrintout(tab, a4, plan, `from "${pane}"`)
  }

  await tab.run("ms += 180_000")
  await tab.expectSoon(board, ["Round 4 of 10", "2:50", "F3 and F9 sit out.", "Pause"])
  await tab.expectSoon(texts(".news"), ["New circle: L9 joins. F4 and L1 start at the top."])
  await tab.close()
}

try {
  await printsThePlanFromEachTab()
} finally {
  await stop()
}
