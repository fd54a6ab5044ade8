#!/usr/bin/env node
// A page test has the print styles but no sheets of paper, so this prints the built site to PDF in
// Chromium, and reads that back.
import assert from "node:assert/strict"
import { stop } from "./support/chromium.mjs"
import { click, openClass } from "./support/page.mjs"
import { a4, a5, readSheets, sidewaysLetter } from "./support/pdf.mjs"

// In points.
const smallestType = 6

async function printedText(query) {
  const tab = await openClass(query)
  const sheets = readSheets(await tab.print(a4))
  await tab.close()
  return sheets.flatMap(sheet => sheet.words).map(word => word.text).join(" ")
}

async function printsEveryRoundOfALongPractice() {
  const [, cards] = (await printedText("?minutes=60")).split("Dance cards")
  assert.equal(cards.match(/\bR\d+ (L\d|wait)/g)?.length, 11 * 20)
  assert.match(cards, /R18 L2 R19 wait R20 L5 F2 /)
}

async function printsEveryCoupleOfALargeClass() {
  const text = await printedText("?leaders=30&followers=36&step=1")
  const [, grid] = text.split(/Who meets whom|Dance cards/)
  assert.equal(grid.match(/\bF\d+ \(?\d+/g)?.length, 1080)
  assert.match(grid, / L1 [^L]* F36 2 L2 /)
  assert.match(grid, / L30 [^L]* F36 \(36\) /)
}

// Each row on the screen, as its dancer and then each entry after the heading of its column.
const rowsOnScreen = `[...document.querySelectorAll(":is(#meetings, #cards) tbody tr")].map(row => {
  const headings = row.closest("table").tHead.rows[0].cells
  return [...row.cells].map((cell, at) => (at > 0 ? headings[at].textContent : "") + cell.textContent)
})`

const withoutSpaces = texts => texts.join("").replace(/\s/g, "")

// A word's ink reaches at least this far.
const right = word => word.x + word.text.length * word.size * 0.4
const top = word => word.y - word.size * 0.7

function isReadable(word, words, [width, height]) {
  const overlaps = other =>
    other.x < right(word) && word.x < right(other) && top(other) < word.y && top(word) < other.y
  const isOnPaper = word.x > 0 && top(word) > 0 && right(word) < width * 72 && word.y < height * 72
  return isOnPaper && word.size >= smallestType && words.filter(overlaps).length === 1
}

// Every row has to be whole on one sheet, in the screen's order, and readable.
async function printsAllThatTheScreenLists(query, paper, buttons = []) {
  const tab = await openClass(query)
  for (const label of buttons) await click(tab, label)
  const rows = (await tab.run(rowsOnScreen)).map(withoutSpaces)
  const sheets = readSheets(await tab.print(paper))
    .map(({ words }) => words.filter(word => isReadable(word, words, paper)).map(word => word.text))
    .map(withoutSpaces)
  await tab.close()

  assert.ok(rows.length > 0)
  let unread = sheets.join("\f")
  for (const row of rows) {
    assert.ok(unread.includes(row), `/${query} on ${paper.join(" by ")} inches lacks the row ${row}`)
    unread = unread.slice(unread.indexOf(row) + row.length)
  }
}

const extremeClasses = [
  "?leaders=60&followers=60&step=1&minutes=180&seconds=10",
  "?leaders=60&followers=60&step=60&minutes=180&seconds=10",
  "?leaders=1&followers=60&step=1&minutes=180&seconds=180",
  "?leaders=3&followers=59&step=1&minutes=180&seconds=10",
  "?leaders=60&followers=1&step=7&minutes=1&seconds=1800",
  "?leaders=1&followers=1",
  "?leaders=0&followers=5",
]

try {
  for (const paper of [a4, a5, sidewaysLetter]) {
    await printsAllThatTheScreenLists("", paper)
    await printsAllThatTheScreenLists("?leaders=23&followers=37", paper, ["Full cycle, 37 rounds", "Waits"])
    await printsAllThatTheScreenLists("?leaders=17&followers=19&seconds=45", paper, ["Leaders (17)"])
    for (const query of extremeClasses) await printsAllThatTheScreenLists(query, paper)
  }

  await printsEveryRoundOfALongPractice()
  await printsEveryCoupleOfALargeClass()
} finally {
  await stop()
}
