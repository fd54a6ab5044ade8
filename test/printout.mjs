#!/usr/bin/env node
// A page test has the print styles but no sheets of paper, so this prints the built site to PDF in
// Chromium, and reads that back.
import assert from "node:assert/strict"
import { openTab, stop } from "./support/chromium.mjs"
import { readPages } from "./support/pdf.mjs"

const a4 = [8.27, 11.69]

async function openClass(query) {
  const tab = await openTab("/", query)
  await tab.expectSoon(`document.querySelector("#cards tbody .partner") !== null`, true)
  return tab
}

async function printedText(query) {
  const tab = await openClass(query)
  const pages = readPages(await tab.print(a4))
  await tab.close()
  return pages.flat().map(word => word.text).join(" ")
}

async function printsEveryRoundOfALongPractice() {
  const [, cards] = (await printedText("?minutes=60")).split("Dance cards")
  assert.equal(cards.match(/\bR\d+ (L\d|wait)/g)?.length, 11 * 20)
  assert.match(cards, /R18 L2 R19 wait R20 L5 F2 /)
}

async function printsEveryCoupleOfALargeClass() {
  const text = await printedText("?leaders=30&followers=36&step=1")
  const [, grid] = text.split(/Who meets whom|Dance cards/)
  assert.equal(grid.match(/\bF\d+ \(?\d+/g)?.length, 1080)
  assert.match(grid, / L1 [^L]* F36 2 L2 /)
  assert.match(grid, / L30 [^L]* F36 \(36\) /)
}

try {
  await printsEveryRoundOfALongPractice()
  await printsEveryCoupleOfALargeClass()
} finally {
  await stop()
}
