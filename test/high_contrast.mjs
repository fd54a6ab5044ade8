#!/usr/bin/env node
// A page test can't force colors, as Windows' contrast themes do. This does that to the built site
// in Chromium, and looks at the pixels.
import assert from "node:assert/strict"
import { stop } from "./support/chromium.mjs"
import { click, element, openClass, texts } from "./support/page.mjs"
import { contrast, pointsIn, readPicture } from "./support/png.mjs"
import { board, handSetClock, panes, runTheClass } from "./support/timer.mjs"

// WCAG's least contrasts, for text and for drawings.
const [readable, discernible] = [4.5, 3]

async function openInTheme(query, theme, colors = "active") {
  const tab = await openClass(query, handSetClock)
  await tab.resize(1280, 800)
  await tab.emulate({ "forced-colors": colors, "prefers-color-scheme": theme, "prefers-reduced-motion": "reduce" })
  return tab
}

// The window has to look just the same with the page taken away from behind the timer.
async function expectThePageHidden(tab, where) {
  const setPage = visibility => tab.run(`
    ${element(".page")}.style.visibility = "${visibility}"
    ${element(".timer")}.style.visibility = "visible"
  `)
  const withPage = await tab.screenshot()
  await setPage("hidden")
  assert.ok(withPage.equals(await tab.screenshot()), `the page shows through ${where}`)
  await setPage("")
}

async function theChosenStepCanBeRead(theme) {
  const tab = await openInTheme("", theme)
  const name = element(".tile[aria-pressed=true] b")
  assert.equal(await tab.run(`${name}.scrollIntoView({ block: "center" }); ${name}.textContent`), "2 places")
  const { luminance } = readPicture(await tab.screenshot())
  const box = await tab.run(`${name}.getBoundingClientRect().toJSON()`)
  const ratio = contrast([...pointsIn(box)].map(point => luminance(...point)))
  assert.ok(ratio >= readable, `"2 places" has a contrast of ${ratio} in a ${theme} theme`)
  await tab.close()
}

async function roundTwoHasOneCircleAndOneCall(theme) {
  const tab = await runTheClass(await openInTheme("", theme))
  await tab.run("ms += 186_000")
  await tab.expectSoon(board, ["Round 2 of 10", "2:54", "F2, F6 and F9 sit out.", "Pause"])
  await tab.expectSoon(texts(".room .token:is([style*='rotate(0deg)'], [style*='rotate(360deg)'])"), ["L1", "F10"])
  for (const pane of panes) {
    await click(tab, pane)
    await expectThePageHidden(tab, `"${pane}" in a ${theme} theme`)
  }

  await tab.close()
}

// A phone that's narrower than the page lets it slide about behind the timer.
async function theTimerHidesThePageOnAnyScreen(theme, colors) {
  for (const [width, height, isPhone] of [[960, 940, false], [320, 568, true], [568, 320, true]]) {
    const tab = await openInTheme("", theme, colors)
    await tab.resize(width, height, { isPhone })
    await tab.run(`${element(".run")}.scrollIntoView()`)
    await runTheClass(tab)
    for (const pane of panes) {
      await click(tab, pane)
      await expectThePageHidden(tab, `"${pane}" at ${width} by ${height}, ${theme}, forced-colors: ${colors}`)
    }

    await tab.close()
  }
}

// Each piece of text that's in sight, with its box. A disabled control is meant to be faint.
const wordsInSight = `[...document.querySelectorAll("body :not(:disabled, :disabled *, .sr-only)")]
  .flatMap(element => [...element.childNodes])
  .filter(node => node instanceof Text && node.data.trim())
  .flatMap(node => {
    const range = new Range()
    range.selectNode(node)
    const isInSight = ({ x, y, width, height }) =>
      [0.2, 0.8].every(part => document.elementFromPoint(x + width / 2, y + height * part) === node.parentElement)
    return [...range.getClientRects()].filter(isInSight).map(box => [node.data, box.toJSON()])
  })`

async function faintWords(tab) {
  const { luminance } = readPicture(await tab.screenshot())
  const words = await tab.run(wordsInSight)
  assert.ok(words.length > 0)
  return words
    .filter(([, box]) => contrast([...pointsIn(box)].map(point => luminance(...point))) < readable)
    .map(([text]) => text)
}

// A mark is measured against what's there when it's taken away.
async function faintMarks(tab, selectors) {
  const withAll = readPicture(await tab.screenshot()), faint = []
  for (const selector of selectors) {
    const mark = element(selector)
    const box = await tab.run(`${mark}.style.visibility = "hidden"; ${mark}.getBoundingClientRect().toJSON()`)
    const without = readPicture(await tab.screenshot())
    await tab.run(`${mark}.style.visibility = ""`)
    const ratioAt = point => contrast([withAll.luminance(...point), without.luminance(...point)])
    if (![...pointsIn(box)].some(point => ratioAt(point) >= discernible)) faint.push(selector)
  }

  return faint
}

async function allThatShowsCanBeRead(theme) {
  const faint = new Set()
  async function look(tab, marks = []) {
    for (const it of [...await faintWords(tab), ...await faintMarks(tab, marks)]) faint.add(it)
  }

  // The chosen step is complete, then one that strings waits together, and then a trap.
  for (const query of ["", "?step=4", "?followers=12&step=3"]) {
    const tab = await openInTheme(query, theme)
    await tab.resize(1280, 2600)
    await look(tab, [".floor .paths", ".spot.waiting rect", ".spot.waiting g", "[aria-pressed=true] svg"])
    await tab.run(`${element("[data-dancer=F1]")}.dispatchEvent(new MouseEvent("click", { bubbles: true }))`)
    await click(tab, "Next round")
    await look(tab, [".trail"])
    await tab.close()
  }

  const tab = await runTheClass(await openInTheme("?minutes=6", theme))
  await look(tab, [".room .paths", ".room .spot.waiting g", "progress"])
  for (const label of ["Arrive or leave", "A leader arrives", "Skip ahead a round", "So far", "Close the timer"]) {
    await click(tab, label)
    await look(tab)
  }

  await tab.close()
  assert.deepEqual([...faint], [], `these are too faint in a ${theme} theme: ${[...faint].join(", ")}`)
}

// Those who sit down or get up change color on the way round.
async function everyTagHasItsColorByTheEndOfAGlide() {
  const tab = await runTheClass(await openInTheme("", "light"))
  await tab.emulate({ "forced-colors": "active", "prefers-reduced-motion": "no-preference" })
  const colors = `[...document.querySelectorAll(".room .token > *")].map(it => getComputedStyle(it).fill)`
  const onArrival = await tab.run(`new Promise(done => {
    addEventListener("transitionend", it => it.propertyName === "transform" && done(${colors}), true)
    ms += 180_000
  })`, { awaitPromise: true })
  await tab.screenshot()
  assert.deepEqual(onArrival, await tab.run(colors), "some tags were still changing color")
  await tab.close()
}

try {
  for (const theme of ["light", "dark"]) {
    await roundTwoHasOneCircleAndOneCall(theme)
    await theChosenStepCanBeRead(theme)
    await allThatShowsCanBeRead(theme)
    await theTimerHidesThePageOnAnyScreen(theme, "active")
  }

  await theTimerHidesThePageOnAnyScreen("light", "none")
  await everyTagHasItsColorByTheEndOfAGlide()
} finally {
  await stop()
}
